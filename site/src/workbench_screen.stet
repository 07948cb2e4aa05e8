// Where scientists see all of a question's answers, and write them.
import calls
import widgets/dialog
import widgets/relative_time { RelativeTime }
import ../../share/levels { Level }
import ../../src/answers { SignedAnswer, Workbench }
import ./answer_forms { AnswerEditor, NewAnswerForm, levels_answered }
import ./desk_layout { DeskLayout }
import ./entry_card { EntryDetails }
import ./level_views { LevelBadge }

// `level` is one to tick in the form for a new answer.
view WorkbenchScreen(id: Text, level: Level? = none) at "/desk/questions/{id}" in DeskLayout {
  live bench = await Server.answers.workbench(id)

  <title>{@bench.entry.text}</title>
  <header>
    <hgroup>
      <h1 class="written">{@bench.entry.text}</h1>
      <p><EntryDetails entry={@bench.entry}/></p>
    </hgroup>
  </header>
  <CoverageStrip bench={@bench}/>
  <div class="workbench">
    <div class="stack">
      if @bench.answers.is_empty() { <p class="empty">"No answers have been written yet."</p> }
      for answer in @bench.answers key answer.saved.number {
        <AnswerCard bench={@bench} answer={answer}/>
      }
    </div>
    <NewAnswerForm bench={@bench} suggested={level}/>
  </div>
}

view CoverageStrip(bench: Workbench) {
  <ol class="scale strip" aria-label="Which levels have an answer">
    for level in Level.all {
      is_answered = levels_answered(bench).has(level)
      <li class="level-tile level-{level.name}" class.is-missing={not is_answered}>
        <strong>
          {level.title}
          if bench.bulletin?.level == level { " (now)" }
        </strong>
        <small>
          if is_answered { "Answered" } else { "No answer" }
        </small>
      </li>
    }
  </ol>
}

view AnswerCard(bench: Workbench, answer: SignedAnswer) {
  live ticked = answer.saved.content.levels
  live name = "the answer for {levels.in_words(@ticked)}"
  live is_public = bench.bulletin is some(current) and @ticked.has(current.level)
  live decision = calls.deciding_on(answer.saved)
  var is_editing = false

  fn delete() {
    detail = if @is_public {
      "The public can see it now. The question will await an answer again."
    } else {
      "This can't be undone."
    }

    if await dialog.confirm(
      "Delete {@name}?",
      detail: detail,
      accept: "Delete it",
      is_destructive: true,
    ) {
      await Server.answers.delete(@decision.seen)
    }
  }

  <article class="card stack saved-answer" tabindex="-1">
    if @is_editing {
      <AnswerEditor bench={bench} saved={answer.saved} on.close={@is_editing = false}/>
    } else {
      <div class="row">
        for level in Level.all if @ticked.has(level) { <LevelBadge level={level}/> }
        <span class="status end" class.primary={@is_public}>
          if @is_public { "Public now" } else { "Prepared, not public" }
        </span>
      </div>
      <p class="written">{answer.saved.content.text}</p>
      <div class="row">
        <small class="muted">
          "{answer.author} · " <RelativeTime at={answer.saved_at} is_past={true}/>
        </small>
        <button class="small end" aria-label="Edit {@name}" on.click={@is_editing = true}>
          "Edit"
        </button>
        <button class="small" aria-label="Delete {@name}" on.click={await delete()}>
          "Delete"
        </button>
      </div>
    }
  </article>
}
