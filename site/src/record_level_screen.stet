// Where the duty officer records the level.
import widgets/dialog
import widgets/toasts
import ../../share/as_read { LevelAsRead }
import ../../share/levels { Level }
import ../../src/alert { Bulletin, LevelNote }
import ../../src/coverage { Coverage }
import ../../src/due_list
import ./desk_layout { DeskLayout }
import ./level_views { LevelBanner }
import ./stops/own_changes
import ./stops/unread_changes { part_of, tracker }

view RecordLevelScreen() at "/desk/level" in DeskLayout {
  live bulletin = await Server.alert.to_replace()
  live questions = await Server.coverage.list()
  live due_counts = await Server.due_list.counts()

  <title>"Record the level"</title>
  <h1>"Record the level"</h1>
  <LevelBanner bulletin={@bulletin}/>
  <LevelForm bulletin={@bulletin} questions={@questions} due_counts={@due_counts}/>
}

view LevelForm(bulletin: Bulletin?, questions: [Coverage], due_counts: [Int]) {
  live changes = tracker(LevelAsRead { number: bulletin?.number else 0, level: bulletin?.level })

  // Returns false if the officer thinks better of it.
  fn record(level: Level, note: LevelNote) -> Bool {
    is_sure = await dialog.confirm(
      "Record the level as {level.title}?",
      detail: "Everyone will see the answers for {level.title} straight away. {gaps_at(level, questions)} {due_at(level, due_counts)}",
      accept: "Record {level.title}",
    )
    if not is_sure { return false }

    seen = @changes.seen_or_stop()
    await Server.alert.record(part_of(seen, it => it.number), level, note) catch e {
      await @changes.explain(e)
    }

    own_changes.note_record(seen.value, level)
    toasts.show("The level is recorded as {level.title}.", kind: :success)
    true
  }

  // allow(unchecked-edit): the fields start blank, and `changes` catches a newer record.
  <form class="full" on.submit={if await record(form) { form.reset() }}>
    <fieldset name="level">
      <legend>"What's the level now?"</legend>
      <div class="scale">
        for level in Level.all {
          <LevelChoice level={level} questions={questions} due_counts={due_counts}/>
        }
      </div>
    </fieldset>
    <label>
      "Note for the public"
      <textarea name="note" rows="3" placeholder="What has been observed? (optional)"></textarea>
    </label>
    <footer><button class="primary">"Record this level"</button></footer>
  </form>
}

view LevelChoice(level: Level, questions: [Coverage], due_counts: [Int]) {
  <label class="level-tile level-{level.name}">
    <span class="row">
      <input type="radio" name="level" value={level.name} aria-label={level.title} required/>
      <strong>{level.title}</strong>
    </span>
    <small class="gap-count">{gaps_at(level, questions)}</small>
    <small class="due-count">{due_at(level, due_counts)}</small>
  </label>
}

fn gaps_at(level: Level, questions: [Coverage]) -> Text {
  count = questions.count(it => it.missing.has(level))
  if count == 0 { return "Every question has an answer." }
  "{count.with_noun("question", "questions")} would await an answer."
}

fn due_at(level: Level, due_counts: [Int]) -> Text {
  count = due_counts[Int(level)]
  if count == 0 { return "No answer is due for a check." }
  "{count.with_noun("answer is", "answers are")} due for a check."
}
