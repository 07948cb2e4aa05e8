// Where scientists see all of a question's answers, and write them.
import widgets/dialog
import widgets/menus { Menu, MenuItem }
import widgets/relative_time { RelativeTime }
import ../../share/as_read { AnswerAsRead }
import ../../share/levels { Level }
import ../../src/answers
import ../../src/workbench { SignedAnswer, Workbench }
import ./answer_forms { AnswerEditor, NewAnswerForm, levels_answered }
import ./check_views { LastCheck }
import ./connection { OldLevelWarning }
import ./desk_layout { DeskLayout }
import ./entry_card { EntryDetails }
import ./level_views { LevelBadge }
import ./still_holds { StillHolds }
import ./stops/own_changes
import ./stops/places { places }
import ./stops/tracked { LastRead }
import ./stops/unread_changes { tracker }
import ./tidying_views { AskerLink, QuestionMenu }

// `level` is one to tick in the form for a new answer.
view WorkbenchScreen(id: Text, level: Level? = none) at "/desk/questions/{id}" in DeskLayout {
  live bench = await Server.workbench.one(id)
  live memory = places(@bench.answers.flat_map(it => at_each_level(it.as_read)))

  <title>{@bench.entry.text}</title>
  <OldLevelWarning bulletin={@bench.bulletin}/>
  <header>
    <hgroup>
      <h1 class="written">{@bench.entry.text}</h1>
      <p><EntryDetails entry={@bench.entry}/>" · "<AskerLink asker={@bench.asker}/></p>
    </hgroup>
    <QuestionMenu question={@bench.question} topic={@bench.entry.topic}/>
  </header>
  <CoverageStrip bench={@bench}/>
  <div class="workbench">
    <div class="stack">
      if @bench.answers.is_empty() { <p class="empty">"No answers have been written yet."</p> }
      // allow(old-index): the place only shows that a card has moved, and nothing is found by it.
      for place, answer in @bench.answers key answer.as_read.number {
        <AnswerCard
          bench={@bench}
          answer={answer}
          place={place}
          start={@memory.card_start(answer.as_read)}
        />
      }
    </div>
    <NewAnswerForm bench={@bench} suggested={level}/>
  </div>
}

fn at_each_level(answer: AnswerAsRead) -> List<(Level, AnswerAsRead)> {
  answer.content.levels.map(level => (level, copy answer))
}

view CoverageStrip(bench: Workbench) {
  <ol class="scale strip" aria-label="Which levels have an answer">
    for level in Level.all {
      is_answered = levels_answered(bench).has(level)
      <li class="level-tile level-{level.name}" class.is-missing={not is_answered}>
        <strong>
          {level.title}
          if bench.bulletin?.level == level { " (now)" }
        </strong>
        <small>
          if is_answered { "Answered" } else { "No answer" }
        </small>
      </li>
    }
  </ol>
}

view AnswerCard(bench: Workbench, answer: SignedAnswer, place: Int, start: LastRead<AnswerAsRead>) {
  // These outlast the buttons, which go while the editor is open.
  live for_confirming = tracker(answer.as_read, start: start)
  live for_deleting_or_splitting = tracker(answer.as_read.at_any_level(), start: LastRead {
    ..start,
    value: start.value.at_any_level(),
  })

  live ticked = answer.as_read.content.levels
  live is_public = bench.bulletin is some(current) and @ticked.has(current.level)
  var is_editing = false

  <article class="card stack saved-answer" tabindex="-1">
    if @is_editing {
      <AnswerEditor bench={bench} answer={answer.as_read} on.close={@is_editing = false}/>
    } else {
      <div class="row">
        for level in Level.all if @ticked.has(level) { <LevelBadge level={level}/> }
        <span class="status end" class.primary={@is_public}>
          if @is_public { "Public now" } else { "Prepared, not public" }
        </span>
      </div>
      <p class="written">{answer.as_read.content.text}</p>
      <div class="row">
        <small class="muted">
          "{answer.author} · " <RelativeTime at={answer.saved_at} is_past={true}/>
        </small>
        <AnswerButtons
          answer={answer.as_read}
          changes={@for_deleting_or_splitting}
          is_public={@is_public}
          on.open_editor={@is_editing = true}
        />
      </div>
      <LevelChecks answer={answer} changes={@for_confirming} place={place}/>
    }
  </article>
}

view LevelChecks(answer: SignedAnswer, changes: tracker<AnswerAsRead>, place: Int) {
  var picked: List<Level> = []
  live all = answer.checks.map(it => it.level)
  live chosen = @all.filter(level => @all.size == 1 or @picked.has(level))

  <ul class="checks">
    for check in answer.checks {
      <li>
        if @all.size == 1 {
          <b>{check.level.title}</b>
        } else {
          <label>
            <input
              type="checkbox"
              aria-label="Confirm for {check.level.title}"
              checked={@picked.has(check.level)}
              on.change={
                if checked {
                  @picked.push(check.level)
                } else {
                  @picked.retain(it => it != check.level)
                }
              }
            />
            <b>{check.level.title}</b>
          </label>
        }
        if check.reasons.is_empty() {
          <span class="badge not-due">"Not due"</span>
        } else {
          <span class="badge primary is-due">"Due"</span>
        }
        <div><LastCheck check={check}/></div>
      </li>
    }
  </ul>
  <div class="row">
    <StillHolds
      changes={changes}
      chosen={@chosen}
      place={place}
      aria-label="Still holds: the answer for {levels.in_words(@all)}"
    />
    if @all.size > 1 {
      <small class="muted">"Tick the levels that you've checked."</small>
    }
  </div>
}

view AnswerButtons(
  answer: AnswerAsRead,
  changes: tracker<AnswerAsRead>,
  is_public: Bool,
  on.open_editor,
) {
  live ticked = Level.all.filter(level => answer.content.levels.has(level))
  live name = "the answer for {levels.in_words(@ticked)}"

  fn delete() {
    detail = if is_public {
      "The public can see it now. The question will await an answer again."
    } else {
      "This can't be undone."
    }

    is_sure = await dialog.confirm(
      "Delete {@name}?",
      detail: detail,
      accept: "Delete it",
      is_destructive: true,
    )
    if not is_sure { return }
    await Server.answers.delete(changes.seen_or_stop()) catch e { await changes.explain(e) }
  }

  fn split_off(level: Level) {
    seen = changes.seen_or_stop()
    await Server.answers.split_off(seen, level) catch e { await changes.explain(e) }
    own_changes.note_split(seen.value, level)
  }

  <div class="row end">
    <button class="small" aria-label="Edit {@name}" on.click={on.open_editor()}>"Edit"</button>
    if @ticked.size > 1 {
      <Menu class="small" aria-label="Split {@name}">
        view label() { "Split" }
        for level in @ticked {
          <MenuItem on.click={await split_off(level)}>"Give {level.title} its own copy"</MenuItem>
        }
      </Menu>
    }
    <button class="small" aria-label="Delete {@name}" on.click={await delete()}>"Delete"</button>
  </div>
}
