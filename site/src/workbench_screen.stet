// Where scientists see all of a question's answers, and write them.
import calls
import widgets/dialog
import widgets/menus { Menu, MenuItem }
import widgets/relative_time { RelativeTime }
import ../../share/levels { Level }
import ../../src/answers { SavedAnswer, SignedAnswer, Workbench }
import ./answer_forms { AnswerEditor, NewAnswerForm, levels_answered }
import ./check_views { LastCheck }
import ./connection { OldLevelWarning }
import ./desk_layout { DeskLayout }
import ./entry_card { EntryDetails }
import ./level_views { LevelBadge }
import ./tidying_views { AskerLink, QuestionMenu }

// `level` is one to tick in the form for a new answer.
view WorkbenchScreen(id: Text, level: Level? = none) at "/desk/questions/{id}" in DeskLayout {
  live bench = await Server.answers.workbench(id)

  <title>{@bench.entry.text}</title>
  <OldLevelWarning bulletin={@bench.bulletin}/>
  <header>
    <hgroup>
      <h1 class="written">{@bench.entry.text}</h1>
      <p><EntryDetails entry={@bench.entry}/>" · "<AskerLink asker={@bench.asker}/></p>
    </hgroup>
    <QuestionMenu entry={@bench.entry}/>
  </header>
  <CoverageStrip bench={@bench}/>
  <div class="workbench">
    <div class="stack">
      if @bench.answers.is_empty() { <p class="empty">"No answers have been written yet."</p> }
      for answer in @bench.answers key answer.saved.number {
        <AnswerCard bench={@bench} answer={answer}/>
      }
    </div>
    <NewAnswerForm bench={@bench} suggested={level}/>
  </div>
}

view CoverageStrip(bench: Workbench) {
  <ol class="scale strip" aria-label="Which levels have an answer">
    for level in Level.all {
      is_answered = levels_answered(bench).has(level)
      <li class="level-tile level-{level.name}" class.is-missing={not is_answered}>
        <strong>
          {level.title}
          if bench.bulletin?.level == level { " (now)" }
        </strong>
        <small>
          if is_answered { "Answered" } else { "No answer" }
        </small>
      </li>
    }
  </ol>
}

view AnswerCard(bench: Workbench, answer: SignedAnswer) {
  live ticked = answer.saved.content.levels
  live is_public = bench.bulletin is some(current) and @ticked.has(current.level)
  var is_editing = false

  <article class="card stack saved-answer" tabindex="-1">
    if @is_editing {
      <AnswerEditor bench={bench} saved={answer.saved} on.close={@is_editing = false}/>
    } else {
      <div class="row">
        for level in Level.all if @ticked.has(level) { <LevelBadge level={level}/> }
        <span class="status end" class.primary={@is_public}>
          if @is_public { "Public now" } else { "Prepared, not public" }
        </span>
      </div>
      <p class="written">{answer.saved.content.text}</p>
      <div class="row">
        <small class="muted">
          "{answer.author} · " <RelativeTime at={answer.saved_at} is_past={true}/>
        </small>
        <AnswerButtons
          saved={answer.saved}
          is_public={@is_public}
          on.open_editor={@is_editing = true}
        />
      </div>
      <LevelChecks answer={answer}/>
    }
  </article>
}

view LevelChecks(answer: SignedAnswer) {
  <ul class="checks">
    for check in answer.checks {
      <li>
        <b>{check.level.title}</b>
        if check.reasons.is_empty() {
          <span class="badge not-due">"Not due"</span>
        } else {
          <span class="badge primary is-due">"Due"</span>
        }
        <div><LastCheck check={check}/></div>
      </li>
    }
  </ul>
}

view AnswerButtons(saved: SavedAnswer, is_public: Bool, on.open_editor) {
  live ticked = Level.all.filter(level => saved.content.levels.has(level))
  live name = "the answer for {levels.in_words(@ticked)}"
  live decision = calls.deciding_on(saved)

  fn delete() {
    detail = if is_public {
      "The public can see it now. The question will await an answer again."
    } else {
      "This can't be undone."
    }

    is_sure = await dialog.confirm(
      "Delete {@name}?",
      detail: detail,
      accept: "Delete it",
      is_destructive: true,
    )
    if is_sure { await Server.answers.delete(@decision.seen) }
  }

  <div class="row end">
    <button class="small" aria-label="Edit {@name}" on.click={on.open_editor()}>"Edit"</button>
    if @ticked.size > 1 {
      <Menu class="small" aria-label="Split {@name}">
        view label() { "Split" }
        for level in @ticked {
          <MenuItem on.click={await Server.answers.split_off(@decision.seen, level)}>
            "Give {level.title} its own copy"
          </MenuItem>
        }
      </Menu>
    }
    <button class="small" aria-label="Delete {@name}" on.click={await delete()}>"Delete"</button>
  </div>
}
