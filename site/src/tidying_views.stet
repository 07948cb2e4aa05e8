// The staff's tools for keeping the board in order.
import calls { Seen }
import editing { Draft }
import form_state
import icons { Icon }
import router
import text_search
import widgets/combobox
import widgets/dialog
import widgets/menus { Menu, MenuItem, MenuLink }
import ../../share/as_read { QuestionAsRead }
import ../../share/topics { Topic }
import ../../src/access { Asker }
import ../../src/coverage { Coverage }
import ../../src/questions { Wording }
import ../../src/tidying { TakenDown }
import ./ask_screen { TopicOptions }
import ./layout { Field }
import ./stops/own_changes
import ./stops/unread_changes { form_tracker, tracker }

pub view QuestionMenu(question: QuestionAsRead, topic: Topic) {
  live changes = tracker(question)
  var is_rewording = false
  var is_merging = false

  fn confirm_take_down() {
    is_sure = await dialog.confirm(
      "Take this question down?",
      detail: "The public will no longer see it or its answers. You can put it back later.",
      accept: "Take it down",
      is_destructive: true,
    )
    if is_sure { take_down(@changes) }
  }

  <Menu>
    view label() {
      "Manage question"
      <Icon name={icons.chevron_down}/>
    }
    <MenuLink href="/questions/{question.id}">"See its public page"</MenuLink>
    <MenuItem on.click={@is_rewording = true}>"Reword"</MenuItem>
    <MenuItem on.click={@is_merging = true}>"Merge into another"</MenuItem>
    <MenuItem on.click={await confirm_take_down()}>"Take down"</MenuItem>
  </Menu>
  if @is_rewording {
    <RewordDialog question={question} topic={topic} on.close={@is_rewording = false}/>
  }
  if @is_merging {
    <MergeDialog duplicate={question} changes={@changes} on.close={@is_merging = false}/>
  }
}

// These two are outside the views, which go as soon as their question does.
action take_down(changes: tracker<QuestionAsRead>) {
  skip if running

  await Server.tidying.take_down(changes.seen_or_stop()) catch e { await changes.explain(e) }
  router.replace("/desk/questions")
}

action open_kept(id: Text) { router.replace("/desk/questions/{id}") }

// An option's value has the wording as well as the id. The field goes on showing the wording that
// was picked, so that's the one which the server has to check.
fn to_option(question: Coverage) -> combobox.Option {
  combobox.Option { value: "{question.id} {question.text}", label: question.text }
}

view RewordDialog(question: QuestionAsRead, topic: Topic, on.close) {
  var draft = Draft.of(Wording { text: question.wording, topic })
  live changes = form_tracker(question, "reword", @draft.value() is not none)

  fn save(change: calls.Edit<Wording>) {
    (seen, text) = (@changes.seen_or_stop().value, form_state.typed(change).text)
    await Server.tidying.reword(seen.id, change) catch e { await @changes.explain(e) }
    own_changes.note_rewording(seen, text)
    await on.close()
  }

  <dialog.Dialog aria-label="Reword the question" on.close={on.close()}>
    <h2>"Reword the question"</h2>
    <form
      id="reword"
      edits={edit @draft}
      key={question.id}
      on.submit={
        @changes.note_press()
        await save(form)
      }
    >
      <p class="muted">"Its answers and followers stay, so keep its meaning."</p>
      <Field label="Question" value={edit @draft.text} required/>
      <label>"Topic" <select value={edit @draft.topic}><TopicOptions/></select></label>
      <footer>
        <button type="button" on.click={on.close()}>"Cancel"</button>
        <button class="primary">"Save wording"</button>
      </footer>
    </form>
  </dialog.Dialog>
}

view MergeDialog(duplicate: QuestionAsRead, changes: tracker<QuestionAsRead>, on.close) {
  var typed = ""
  var reworded_pick: combobox.Option? = none
  live listed = Server.coverage.list()
  live options = @listed
    ?.filter(it => it.id != duplicate.id and text_search.contains(it.text, @typed))
    .map(it => to_option(it))

  fn merge(choice: Text) {
    (kept_id, some(picked)) = choice.cut(' ') else panic("every option's value came from to_option")

    // allow(unchecked-edit): this is the wording that was picked, which no refresh changes.
    kept_wording = Seen.of(Text(picked))
    await Server.tidying.merge(changes.seen_or_stop(), kept_id, kept_wording) catch e {
      // The page has caught up by now. The stop quotes the very wording that it puts in the field,
      // which may be newer than the server's refusal.
      if e.field == as_read.kept_wording_field
          and @listed?.first_where(it => it.id == kept_id) is some(now)
          and now.text != picked {
        @reworded_pick = to_option(now)
        fail unread_changes.stop(as_read.news_of_rewording(now.text))
      }

      await changes.explain(e)
    }

    open_kept(kept_id)
  }

  <dialog.Dialog aria-label="Merge a duplicate" on.close={on.close()}>
    <h2>"Merge a duplicate"</h2>
    // allow(unchecked-edit): the field only picks a question.
    <form on.submit={await merge(form)}>
      <p class="written muted">
        "“{duplicate.wording}” will leave the board, and its followers will move. This can't be undone."
      </p>
      <label>
        "Question to keep"
        <combobox.SearchableSelect
          key={@reworded_pick?.value}
          name="choice"
          initial={@reworded_pick}
          options={@options}
          on.search={@typed = value}
          required
        />
      </label>
      <footer>
        <button type="button" on.click={on.close()}>"Cancel"</button>
        <button class="primary">"Merge"</button>
      </footer>
    </form>
  </dialog.Dialog>
}

pub view AskerLink(asker: Asker) {
  "from " <a href="/desk/people?account_id={asker.id}">{asker.name}</a>
}

pub view TakenDownList(taken_down: [TakenDown]) {
  <section>
    <h2>"Taken down"</h2>
    <ul class="list taken-down">
      for question in taken_down {
        <li>
          <div>
            <p class="written">{question.text}</p>
            <small><AskerLink asker={question.asker}/></small>
          </div>
          <button
            class="small"
            aria-label="Put back: {question.text}"
            on.click={await Server.tidying.put_back(question.id)}
          >
            "Put back"
          </button>
        </li>
      }
    </ul>
  </section>
}
