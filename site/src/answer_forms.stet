// The forms that add an answer and edit one.
import calls { Edit }
import drafts
import editing { Draft }
import form_state
import icons { Icon }
import widgets/toasts
import ../../share/answer_content { Content }
import ../../share/as_read { AnswerAsRead }
import ../../share/levels { Level }
import ../../src/answers
import ../../src/workbench { Workbench }
import ./stops/own_changes
import ./stops/ticks { keep_both, ticked_in }
import ./stops/unread_changes { form_tracker, part_of, tracker }

pub fn levels_answered(bench: Workbench, except_by: Int? = none) -> List<Level> {
  others = bench.answers.filter(answer => answer.as_read.number != except_by)
  Level.all.filter(level => others.any(answer => answer.as_read.content.levels.has(level)))
}

pub view NewAnswerForm(bench: Workbench, suggested: Level?) {
  live changes = tracker(bench.question)
  live taken = levels_answered(bench)
  var draft = Draft<Content>.blank().preset((edit new) => {
    if suggested is some(level) and not @taken.has(level) { new.levels.push(Draft.of(level)) }
  })

  // A stored draft is named by this, so after a rewording it's only listed, and isn't put back in
  // the form. A rewording that comes while the form is open stops one save instead.
  var begun_under = copy bench.question

  // If a colleague takes the last level, what's been typed here stays.
  if @taken.size == Level.all.size and @draft.text.text().is_empty() {
    <p class="empty">"Every level has an answer."</p>
    return
  }

  <form
    class="card full"
    edits={edit @draft}
    key={bench.entry.id}
    on.submit={
      // The mutation is given `form` itself, so that a reloaded page can tell if it was saved.
      (question, typed) = (@changes.seen_or_stop(), @draft.value())
      await Server.answers.add(question, form) catch e { await @changes.explain(e) }
      if typed is some(content) { own_changes.note_new_answer(question.value, content) }
      form.reset()
      @begun_under = @changes.known()
      toasts.show("Your answer is saved.", kind: :success)
    }
  >
    <AnswerFields
      label="New answer"
      has_focus={suggested is not none}
      draft={edit @draft}
      taken={@taken}
      current={bench.bulletin?.level}
    />
    <drafts.Autosave name="new answer to {@begun_under.wording} {@begun_under.rewordings}"/>
    <footer><button class="primary">"Save answer"</button></footer>
  </form>
}

pub view AnswerEditor(bench: Workbench, answer: AnswerAsRead, on.close) {
  live taken = levels_answered(bench, except_by: answer.number)
  live form_id: HtmlName = "answer-{answer.number}"
  live ticking = ticks.merger(answer.content, on.retick: keep_both(edit @draft, value))
  var draft = Draft.of(@ticking.for_form)
  live changes = form_tracker(answer.at_any_level(), @form_id, @draft.value() is not none)

  fn save(from_form: Edit<Content>) {
    seen = @changes.seen_or_stop()
    question = part_of(seen, it => it.question)
    change = @ticking.edit_to_send(seen.value.content, from_form)
    await Server.answers.update(question, answer.number, change) catch e {
      await @changes.explain(e)
    }

    own_changes.note_edit(seen.value, form_state.typed(change))
    await on.close()
  }

  <form
    id={@form_id}
    edits={edit @draft}
    key={answer.number}
    on.submit={
      // If a colleague's change has left no level, that's said before the form asks for one.
      if @draft.levels.is_empty() { _ = @changes.seen_or_stop() }
      @changes.note_press()
      await save(form)
    }
  >
    <AnswerFields
      label="Answer"
      has_focus={true}
      draft={edit @draft}
      taken={@taken}
      current={bench.bulletin?.level}
    />
    <footer>
      <button class="primary">"Save changes"</button>
      <button type="button" on.click={on.close()}>"Cancel"</button>
    </footer>
  </form>
}

view AnswerFields(
  label: Str,
  has_focus: Bool,
  edit draft: Draft<Content>,
  taken: [Level],
  current: Level?,
) {
  live ticked = ticked_in(@draft)

  <div>
    <label>
      {label} <textarea rows="4" value={edit @draft.text} required autofocus={has_focus}></textarea>
    </label>
  </div>
  <fieldset>
    <legend>"It holds for"</legend>
    <div class="ticks">
      for level in Level.all {
        <label class="tick level-{level.name}">
          // A box stays usable while it's ticked, in case a colleague has just taken its level.
          <input
            type="checkbox"
            aria-label="{label} for {level.title}"
            value={level}
            checked={edit @draft.levels}
            disabled={taken.has(level) and not @ticked.has(level)}
          />
          <span>
            {level.title}
            if taken.has(level) { " (answered)" }
          </span>
        </label>
      }
    </div>
  </fieldset>
  if current is some(level) and @ticked.has(level) {
    <p class="hint">
      <Icon name={icons.eye}/>"The level is {level.title}, so this is public as soon as you save."
    </p>
  } else if not @ticked.is_empty() {
    <p class="hint muted">
      <Icon name={icons.eye_off}/>"Only staff will see this until a ticked level is in force."
    </p>
  }
}
