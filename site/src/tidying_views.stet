// The staff's tools for keeping the board in order.
import calls
import editing { Draft }
import icons { Icon }
import router
import text_search
import widgets/combobox
import widgets/dialog
import widgets/menus { Menu, MenuItem, MenuLink }
import ../../src/access { Asker }
import ../../src/board { Entry }
import ../../src/coverage
import ../../src/questions { Asked, Wording }
import ../../src/tidying { TakenDown }
import ./ask_screen { TopicOptions }
import ./layout { Field }
import ./unread_changes

pub view QuestionMenu(entry: Entry) {
  live decision = calls.deciding_on(Asked { id: entry.id, text: entry.text })
  var is_rewording = false
  var is_merging = false

  fn confirm_take_down() {
    is_sure = await dialog.confirm(
      "Take this question down?",
      detail: "The public will no longer see it or its answers. You can put it back later.",
      accept: "Take it down",
      is_destructive: true,
    )
    if is_sure { take_down(@decision.seen) }
  }

  <Menu>
    view label() {
      "Manage question"
      <Icon name={icons.chevron_down}/>
    }
    <MenuLink href="/questions/{entry.id}">"See its public page"</MenuLink>
    <MenuItem on.click={@is_rewording = true}>"Reword"</MenuItem>
    <MenuItem on.click={@is_merging = true}>"Merge into another"</MenuItem>
    <MenuItem on.click={await confirm_take_down()}>"Take down"</MenuItem>
  </Menu>
  if @is_rewording {
    <RewordDialog entry={entry} on.close={@is_rewording = false}/>
  }
  if @is_merging {
    <MergeDialog duplicate={@decision.seen} on.close={@is_merging = false}/>
  }
}

// These two are outside the views, which go as soon as their question does.
action take_down(seen: calls.Seen<Asked>) {
  skip if running

  await Server.tidying.take_down(seen)
  router.replace("/desk/questions")
}

action merge(duplicate: calls.Seen<Asked>, choice: Text) {
  skip if running

  kept = from_choice(choice)

  // allow(unchecked-edit): this is the wording that was picked, which no refresh changes.
  await Server.tidying.merge(duplicate, calls.Seen.of(kept))
  router.replace("/desk/questions/{kept.id}")
}

// An option's value has the wording as well as the id. The field goes on showing the wording that
// was picked, so that's the one which the server has to check.
fn to_choice(id: Str, text: Str) -> Text { "{id} {text}" }

fn from_choice(choice: Str) -> Asked {
  (id, text) = choice.cut(' ')
  Asked { id, text: text else panic("every option's value came from to_choice") }
}

view RewordDialog(entry: Entry, on.close) {
  var draft = Draft.of(Wording { text: entry.text, topic: entry.topic })
  live changes = unread_changes.watch(entry.text, "reword")

  fn save(change: calls.Edit<Wording>) {
    @changes.check()
    await Server.tidying.reword(entry.id, change)
    await on.close()
  }

  <dialog.Dialog aria-label="Reword the question" on.close={on.close()}>
    <h2>"Reword the question"</h2>
    <form id="reword" edits={edit @draft} key={entry.id} on.submit={await save(form)}>
      <p class="muted">"Its answers and followers stay, so keep its meaning."</p>
      <Field label="Question" value={edit @draft.text} required/>
      <label>"Topic" <select value={edit @draft.topic}><TopicOptions/></select></label>
      <footer>
        <button type="button" on.click={on.close()}>"Cancel"</button>
        <button class="primary">"Save wording"</button>
      </footer>
    </form>
  </dialog.Dialog>
}

view MergeDialog(duplicate: calls.Seen<Asked>, on.close) {
  var typed = ""
  live listed = Server.coverage.list()
  live options = @listed
    ?.filter(it => it.id != duplicate.value.id and text_search.contains(it.text, @typed))
    .map(it => combobox.Option { value: to_choice(it.id, it.text), label: it.text })

  <dialog.Dialog aria-label="Merge a duplicate" on.close={on.close()}>
    <h2>"Merge a duplicate"</h2>
    <form on.submit={merge(duplicate, form)}>
      <p class="written muted">
        "“{duplicate.value.text}” will leave the board, and its followers will move. This can't be undone."
      </p>
      <label>
        "Question to keep"
        <combobox.SearchableSelect
          name="choice"
          options={@options}
          on.search={@typed = value}
          required
        />
      </label>
      <footer>
        <button type="button" on.click={on.close()}>"Cancel"</button>
        <button class="primary">"Merge"</button>
      </footer>
    </form>
  </dialog.Dialog>
}

pub view AskerLink(asker: Asker) {
  "from " <a href="/desk/people?account_id={asker.id}">{asker.name}</a>
}

pub view TakenDownList(taken_down: [TakenDown]) {
  <section>
    <h2>"Taken down"</h2>
    <ul class="list taken-down">
      for question in taken_down {
        <li>
          <div>
            <p class="written">{question.text}</p>
            <small><AskerLink asker={question.asker}/></small>
          </div>
          <button
            class="small"
            aria-label="Put back: {question.text}"
            on.click={await Server.tidying.put_back(question.id)}
          >
            "Put back"
          </button>
        </li>
      }
    </ul>
  </section>
}
