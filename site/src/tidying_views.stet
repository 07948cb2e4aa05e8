// The staff's tools for keeping the board in order.
import calls
import editing { Draft }
import icons { Icon }
import router
import widgets/dialog
import widgets/menus { Menu, MenuItem, MenuLink }
import ../../src/board { Entry }
import ../../src/questions { Asked, Wording }
import ../../src/tidying
import ./ask_screen { TopicOptions }
import ./layout { Field }

pub view QuestionMenu(entry: Entry) {
  live decision = calls.deciding_on(Asked { id: entry.id, text: entry.text })
  var is_rewording = false

  fn confirm_take_down() {
    is_sure = await dialog.confirm(
      "Take this question down?",
      detail: "The public will no longer see it or its answers. You can put it back later.",
      accept: "Take it down",
      is_destructive: true,
    )
    if is_sure { take_down(@decision.seen) }
  }

  <Menu>
    view label() {
      "Manage question"
      <Icon name={icons.chevron_down}/>
    }
    <MenuLink href="/questions/{entry.id}">"See its public page"</MenuLink>
    <MenuItem on.click={@is_rewording = true}>"Reword"</MenuItem>
    <MenuItem on.click={await confirm_take_down()}>"Take down"</MenuItem>
  </Menu>
  if @is_rewording {
    <RewordDialog entry={entry} on.close={@is_rewording = false}/>
  }
}

// This is outside the view, which goes as soon as its question does.
action take_down(seen: calls.Seen<Asked>) {
  skip if running

  await Server.tidying.take_down(seen)
  router.replace("/desk/questions")
}

view RewordDialog(entry: Entry, on.close) {
  var draft = Draft.of(Wording { text: entry.text, topic: entry.topic })

  <dialog.Dialog aria-label="Reword the question" on.close={on.close()}>
    <h2>"Reword the question"</h2>
    <form
      edits={edit @draft}
      key={entry.id}
      on.submit={
        await Server.tidying.reword(entry.id, form)
        on.close()
      }
    >
      <p class="muted">"Its answers and followers stay, so keep its meaning."</p>
      <Field label="Question" value={edit @draft.text} required/>
      <label>"Topic" <select value={edit @draft.topic}><TopicOptions/></select></label>
      <footer>
        <button type="button" on.click={on.close()}>"Cancel"</button>
        <button class="primary">"Save wording"</button>
      </footer>
    </form>
  </dialog.Dialog>
}

pub view TakenDownList(taken_down: [Asked]) {
  <section>
    <h2>"Taken down"</h2>
    <ul class="list taken-down">
      for question in taken_down {
        <li>
          <div class="written">{question.text}</div>
          <button
            class="small"
            aria-label="Put back: {question.text}"
            on.click={await Server.tidying.put_back(question.id)}
          >
            "Put back"
          </button>
        </li>
      }
    </ul>
  </section>
}
