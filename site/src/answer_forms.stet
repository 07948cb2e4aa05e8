// The forms that add an answer and edit one.
import calls
import drafts
import editing { Draft }
import form_state
import icons { Icon }
import widgets/toasts
import ../../share/answer_as_read { AnswerAsRead }
import ../../share/levels { Level }
import ../../src/answer_sheet { Content }
import ../../src/answers { Workbench }
import ./as_read
import ./unread_changes

pub fn levels_answered(bench: Workbench, except_by: Int? = none) -> List<Level> {
  others = bench.answers.filter(answer => answer.saved.number != except_by)
  Level.all.filter(level => others.any(answer => answer.saved.content.levels.has(level)))
}

pub view NewAnswerForm(bench: Workbench, suggested: Level?) {
  live changes = unread_changes.watch(as_read.question_of(bench))
  live taken = levels_answered(bench)
  var draft = Draft<Content>.blank().preset((edit new) => {
    if suggested is some(level) and not @taken.has(level) { new.levels.push(Draft.of(level)) }
  })

  // A stored draft is named by this, so after a rewording it's only listed, and isn't put back in
  // the form. A rewording that comes while the form is open stops one save instead.
  var begun_under = as_read.question_of(bench)

  // If a colleague takes the last level, what's been typed here stays.
  if @taken.size == Level.all.size and @draft.text.text().is_empty() {
    <p class="empty">"Every level has an answer."</p>
    return
  }

  <form
    class="card full"
    edits={edit @draft}
    key={bench.entry.id}
    on.submit={
      // The mutation is given `form` itself, so that a reloaded page can tell if it was saved.
      (question, typed) = (@changes.check(), @draft.value())
      await Server.answers.add(as_read.seen_question(question), form) catch e {
        await @changes.explain(e)
      }
      if typed is some(content) { unread_changes.note_own(:wrote(question.id, content, 0)) }
      form.reset()
      @begun_under = @changes.known()
      toasts.show("Your answer is saved.", kind: :success)
    }
  >
    <AnswerFields
      label="New answer"
      has_focus={suggested is not none}
      draft={edit @draft}
      taken={@taken}
      current={bench.bulletin?.level}
    />
    <drafts.Autosave name="new answer to {@begun_under.wording} {@begun_under.rewordings}"/>
    <footer><button class="primary">"Save answer"</button></footer>
  </form>
}

pub view AnswerEditor(bench: Workbench, answer: AnswerAsRead, on.close) {
  live changes = unread_changes.watch(as_read.at_any_level(answer))
  live taken = levels_answered(bench, except_by: answer.number)
  var draft = Draft.of(as_read.content_of(answer))

  // The form's own stop shows the answer's change, but not the question's.
  task follow_own_stop {
    run while unread_changes.has_stopped_itself("answer-{answer.number}")

    AnswerAsRead { words, levels, revision, .. } = answer
    @changes.count_as_read(AnswerAsRead { ..@changes.known(), words, levels, revision })
  }

  fn save(change: calls.Edit<Content>) {
    (seen, content) = (@changes.check(), form_state.typed(change))
    question = as_read.seen_question(as_read.question_in(seen))
    await Server.answers.update(question, seen.number, change) catch e { await @changes.explain(e) }
    if content != as_read.content_of(seen) {
      unread_changes.note_own(:wrote(seen.question_id, content, seen.revision + 1))
    }

    await on.close()
  }

  <form
    id="answer-{answer.number}"
    edits={edit @draft}
    key={answer.number}
    on.submit={await save(form)}
  >
    <AnswerFields
      label="Answer"
      has_focus={true}
      draft={edit @draft}
      taken={@taken}
      current={bench.bulletin?.level}
    />
    <footer>
      <button class="primary">"Save changes"</button>
      <button type="button" on.click={on.close()}>"Cancel"</button>
    </footer>
  </form>
}

view AnswerFields(
  label: Str,
  has_focus: Bool,
  edit draft: Draft<Content>,
  taken: [Level],
  current: Level?,
) {
  live ticked = Level.all.filter(level => @draft.levels.value()?.has(level) == true)

  <div>
    <label>
      {label} <textarea rows="4" value={edit @draft.text} required autofocus={has_focus}></textarea>
    </label>
  </div>
  <fieldset>
    <legend>"It holds for"</legend>
    <div class="ticks">
      for level in Level.all {
        <label class="tick level-{level.name}">
          // A box stays usable while it's ticked, in case a colleague has just taken its level.
          <input
            type="checkbox"
            aria-label="{label} for {level.title}"
            value={level}
            checked={edit @draft.levels}
            disabled={taken.has(level) and not @ticked.has(level)}
          />
          <span>
            {level.title}
            if taken.has(level) { " (answered)" }
          </span>
        </label>
      }
    </div>
  </fieldset>
  if current is some(level) and @ticked.has(level) {
    <p class="hint">
      <Icon name={icons.eye}/>"The level is {level.title}, so this is public as soon as you save."
    </p>
  } else if not @ticked.is_empty() {
    <p class="hint muted">
      <Icon name={icons.eye_off}/>"Only staff will see this until a ticked level is in force."
    </p>
  }
}
