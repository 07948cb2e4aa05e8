// Goes around the staff's screens. The server refuses their queries to anyone else.
import router
import ../../src/account
import ./layout { Layout }

pub view DeskLayout(children: view()) in Layout {
  live me = await Server.account.me()

  if @me is some(me) and me.is_staff {
    <nav class="desk-nav" aria-label="Staff desk">
      <a href="/desk" aria-current={current_in("")}>"Readiness"</a>
      <a href="/desk/due" aria-current={current_in("due")}>"Due for a check"</a>
      <a href="/desk/questions" aria-current={current_in("questions")}>"All questions"</a>
      <a href="/desk/preview" aria-current={current_in("preview")}>"Preview"</a>
      if me.may_record_level {
        <a href="/desk/level" aria-current={current_in("level")}>"Record the level"</a>
      }
      <a href="/desk/people" aria-current={current_in("people")}>"People"</a>
    </nav>
  }
  children()
}

fn current_in(section: Str) -> Literal? {
  if (router.segments().get(1) else "") == section { "page" } else { none }
}
