// The staff's tools for keeping the board in order.
import calls
import editing { Draft }
import icons { Icon }
import router
import text_search
import widgets/combobox
import widgets/dialog
import widgets/menus { Menu, MenuItem, MenuLink }
import ../../src/board { Entry }
import ../../src/coverage
import ../../src/questions { Asked, Wording }
import ../../src/tidying
import ./ask_screen { TopicOptions }
import ./layout { Field }

pub view QuestionMenu(entry: Entry) {
  live decision = calls.deciding_on(Asked { id: entry.id, text: entry.text })
  var is_rewording = false
  var is_merging = false

  fn confirm_take_down() {
    is_sure = await dialog.confirm(
      "Take this question down?",
      detail: "The public will no longer see it or its answers. You can put it back later.",
      accept: "Take it down",
      is_destructive: true,
    )
    if is_sure { take_down(@decision.seen) }
  }

  <Menu>
    view label() {
      "Manage question"
      <Icon name={icons.chevron_down}/>
    }
    <MenuLink href="/questions/{entry.id}">"See its public page"</MenuLink>
    <MenuItem on.click={@is_rewording = true}>"Reword"</MenuItem>
    <MenuItem on.click={@is_merging = true}>"Merge into another"</MenuItem>
    <MenuItem on.click={await confirm_take_down()}>"Take down"</MenuItem>
  </Menu>
  if @is_rewording {
    <RewordDialog entry={entry} on.close={@is_rewording = false}/>
  }
  if @is_merging {
    <MergeDialog duplicate={@decision.seen} on.close={@is_merging = false}/>
  }
}

// These two are outside the views, which go as soon as their question does.
action take_down(seen: calls.Seen<Asked>) {
  skip if running

  await Server.tidying.take_down(seen)
  router.replace("/desk/questions")
}

action merge(duplicate: calls.Seen<Asked>, kept_id: Text) {
  skip if running

  await Server.tidying.merge(duplicate, kept_id)
  router.replace("/desk/questions/{kept_id}")
}

view RewordDialog(entry: Entry, on.close) {
  var draft = Draft.of(Wording { text: entry.text, topic: entry.topic })

  <dialog.Dialog aria-label="Reword the question" on.close={on.close()}>
    <h2>"Reword the question"</h2>
    <form
      edits={edit @draft}
      key={entry.id}
      on.submit={
        await Server.tidying.reword(entry.id, form)
        on.close()
      }
    >
      <p class="muted">"Its answers and followers stay, so keep its meaning."</p>
      <Field label="Question" value={edit @draft.text} required/>
      <label>"Topic" <select value={edit @draft.topic}><TopicOptions/></select></label>
      <footer>
        <button type="button" on.click={on.close()}>"Cancel"</button>
        <button class="primary">"Save wording"</button>
      </footer>
    </form>
  </dialog.Dialog>
}

view MergeDialog(duplicate: calls.Seen<Asked>, on.close) {
  var typed = ""
  live listed = Server.coverage.list()
  live options = @listed
    ?.filter(it => it.id != duplicate.value.id and text_search.contains(it.text, @typed))
    .map(it => combobox.Option { value: it.id, label: it.text })

  <dialog.Dialog aria-label="Merge a duplicate" on.close={on.close()}>
    <h2>"Merge a duplicate"</h2>
    <form on.submit={merge(duplicate, form)}>
      <p class="written muted">
        "“{duplicate.value.text}” will leave the board, and its followers will move. This can't be undone."
      </p>
      <label>
        "Question to keep"
        <combobox.SearchableSelect
          name="kept_id"
          options={@options}
          on.search={@typed = value}
          required
        />
      </label>
      <footer>
        <button type="button" on.click={on.close()}>"Cancel"</button>
        <button class="primary">"Merge"</button>
      </footer>
    </form>
  </dialog.Dialog>
}

pub view TakenDownList(taken_down: [Asked]) {
  <section>
    <h2>"Taken down"</h2>
    <ul class="list taken-down">
      for question in taken_down {
        <li>
          <div class="written">{question.text}</div>
          <button
            class="small"
            aria-label="Put back: {question.text}"
            on.click={await Server.tidying.put_back(question.id)}
          >
            "Put back"
          </button>
        </li>
      }
    </ul>
  </section>
}
