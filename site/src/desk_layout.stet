// Goes around the staff's screens. The server refuses their queries to anyone else.
import ../../src/account
import ./layout { Layout, current_in }

pub view DeskLayout(children: view()) in Layout {
  live me = await Server.account.me()

  if @me is some(me) and me.is_staff {
    <nav class="desk-nav" aria-label="Staff desk">
      <a href="/desk" aria-current={current_in("", depth: 1)}>"Readiness"</a>
      <a href="/desk/due" aria-current={current_in("due", depth: 1)}>"Due for a check"</a>
      <a href="/desk/questions" aria-current={current_in("questions", depth: 1)}>"All questions"</a>
      <a href="/desk/preview" aria-current={current_in("preview", depth: 1)}>"Preview"</a>
      if me.may_record_level {
        <a href="/desk/level" aria-current={current_in("level", depth: 1)}>"Record the level"</a>
      }
      <a href="/desk/people" aria-current={current_in("people", depth: 1)}>"People"</a>
    </nav>
  }
  children()
}
