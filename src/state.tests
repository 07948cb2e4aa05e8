// These tests break each rule in `State.rules` on purpose. The mutations never do, so nothing else
// would notice if a rule were weakened or removed.
import ../share/answer_content { Content }
import ./answer_sheet { Answer, EarlierWords }
import ./wordings

// Dee has recorded Normal. Of Ann's questions, she follows the trail and Cy follows the water,
// which Sam has answered for Watch. One has been taken down, and one merged.
fn sample_state() -> State {
  var sample = State {}
  sample.level_records.insert(1, record_by("dee", :normal))
  for id in ["water", "trail", "roof"] { set_status(edit sample, id, :listed) }
  sample.follows.insert(("trail", "ann"), Follow {})
  sample.follows.insert(("water", "cy"), Follow {})
  set_status(edit sample, "rude", :taken_down)
  set_status(edit sample, "again", :merged("water"))
  sample.put_sheet("water", sheet_of(answer_by("sam", "Boil it.", [:watch])))
  sample
}

fn answer_by(
  author_id: Str,
  text: Str,
  levels: List<Level>,
  saved_at: Moment = Moment.epoch(),
) -> Answer {
  Answer(Content { text, levels }, check_by(author_id, saved_at: saved_at))
}

// This comes after the sample's one record.
fn check_by(author_id: Str, saved_at: Moment = Moment.epoch()) -> Check {
  Check { signature: Signature { author_id, saved_at }, level_records: 1, rewordings: 0 }
}

fn sheet_of(answer: Answer) -> Sheet {
  var sheet = Sheet {}
  number = sheet.new_number()
  sheet.put(number, answer) catch _ { panic("the sheet is empty") }
  sheet
}

fn question_by(asker_id: Str) -> Question {
  Question { text: "Is it safe?", topic: :other, asker_id, asked_at: Moment.epoch() }
}

fn record_by(officer_id: Str, level: Level = :watch) -> LevelRecord {
  LevelRecord { level, note: "", officer_id, recorded_at: Moment.epoch() }
}

// Returns whether the rules let this person make this edit to the sample.
fn is_allowed(user_id: Str, role: Role, make_edit: fn(edit State)) -> Bool {
  is_allowed_on(sample_state(), user_id, role, make_edit)
}

fn is_allowed_on(before: State, user_id: Str, role: Role, make_edit: fn(edit State)) -> Bool {
  var after = copy before, tx = saved_state.fake_tx(user_id, Moment.epoch(), role.rank())
  make_edit(edit after)
  saved_state.run_rules(before, after, edit tx)
  tx.broken_rule is none
}

test "only staff can set someone else's name" {
  expect is_allowed("ann", :resident, db => db.names.put("ann", "Ann"))
  expect not is_allowed("bo", :resident, db => db.names.put("ann", "Ann"))
  expect is_allowed("bo", :scientist, db => db.names.put("ann", "Ann"))
}

test "the level's history is never rewritten" {
  expect not is_allowed("dee", :admin, db => db.level_records.put(1, record_by("dee")))
  expect not is_allowed("dee", :admin, db => db.level_records.remove(1))
  expect not is_allowed("dee", :admin, db => db.level_records.put(each(0, 3), record_by("dee")))
}

test "only a duty officer records the level, and in their own name" {
  expect is_allowed("dee", :duty_officer, db => db.level_records.put(2, record_by("dee")))
  expect not is_allowed("sam", :scientist, db => db.level_records.put(2, record_by("sam")))
  expect not is_allowed("dee", :duty_officer, db => db.level_records.put(2, record_by("sam")))
}

test "nobody asks in someone else's name" {
  expect is_allowed("bo", :resident, db => db.questions.put("ash", question_by("bo")))
  expect not is_allowed("bo", :admin, db => db.questions.put("ash", question_by("ann")))
}

test "each person chooses what they follow" {
  expect is_allowed("bo", :resident, db => db.follows.put(("trail", "bo"), Follow {}))
  expect is_allowed("ann", :resident, db => db.follows.remove(("trail", "ann")))
  expect not is_allowed("bo", :admin, db => db.follows.put(("water", "ann"), Follow {}))
  expect not is_allowed("bo", :admin, db => db.follows.remove(("trail", "ann")))
}

test "only staff write answers" {
  expect is_allowed("sam", :scientist, db => db.put_sheet("water", Sheet {}))
  expect not is_allowed("ann", :resident, db => db.put_sheet("water", Sheet {}))
}

fn may_tia_save(answer: Answer) -> Bool {
  is_allowed("tia", :scientist, db => db.put_sheet("water", sheet_of(answer)))
}

test "a level's name and time change only with its words, and to those of whoever changed them" {
  (both, later) = (Content { text: "Boil it.", levels: [:watch, :warning] }, Moment.epoch() + 1h)
  expect may_tia_save(
    answer_by("sam", "Boil it.", [:watch]).revised(both, check_by("tia"), :normal)
  )
  expect may_tia_save(answer_by("tia", "Don't drink it.", [:watch]))

  expect not may_tia_save(answer_by("tia", "Boil it.", [:watch, :warning]))
  expect not may_tia_save(answer_by("sam", "Boil it.", [:watch], saved_at: later))
  expect not may_tia_save(answer_by("sam", "Boil it.", [:watch, :warning]))
  expect not may_tia_save(answer_by("sam", "Don't drink it.", [:watch]))
  expect not may_tia_save(answer_by("tia", "Don't drink it.", [:watch], saved_at: later))

  // These have the right checks, so only their names are at fault.
  for (text, checker, signer) in [("Boil it.", "sam", "tia"), ("Don't drink it.", "tia", "sam")] {
    expect not may_tia_save(Answer { ..answer_by(checker, text, [:watch]), author_id: signer })
  }
}

test "a new check is the caller's, and is made now" {
  own = check_by("tia")
  var answer = answer_by("tia", "Don't drink it.", [:watch])
  expect may_tia_save(answer)
  answer.checks[:watch] = each(
    check_by("sam"),
    check_by("tia", saved_at: Moment.epoch() + 1h),
    Check { ..own, level_records: 2 },
    Check { ..own, level_records: none },
    Check { ..own, rewordings: 1 },
    Check { ..own, confirmed_under: "water?" },
  )
  expect not may_tia_save(answer)
}

test "a confirming is the caller's too, and is under the question's wording" {
  answer = answer_by("sam", "Boil it.", [:watch])
  own = Check { ..check_by("tia"), confirmed_under: "water?" }
  expect may_tia_save(answer.confirmed([:watch], own))
  forged = each(
    check_by("tia"),
    Check { ..check_by("sam"), confirmed_under: "water?" },
    Check { ..own, confirmed_under: "trail?" },
    Check { ..own, level_records: 2 },
  )
  expect not may_tia_save(answer.confirmed([:watch], forged))
}

// Returns whether Tia may put one answer in the place of another, at Normal.
fn may_tia_replace(saved: Answer, answer: Answer) -> Bool {
  var before = sample_state()
  before.put_sheet("water", sheet_of(saved))
  is_allowed_on(before, "tia", :scientist, db => db.put_sheet("water", sheet_of(answer)))
}

fn Answer.having_said(self, level: Level, text: Str, signature: Signature) -> Answer {
  var answer = copy self
  answer.earlier_words[level] = EarlierWords { text, signature }
  answer
}

test "a level's earlier words are its own, and were on show" {
  (public, draft) =
    (answer_by("sam", "Boil it.", [:normal]), answer_by("sam", "Boil it.", [:watch]))
  (next, by_sam) = (answer_by("tia", "Don't.", [:normal, :watch]), check_by("sam").signature)
  rewritten = next.having_said(:normal, "Boil it.", by_sam)
  expect may_tia_replace(public, rewritten) and may_tia_replace(rewritten, rewritten)

  expect not may_tia_replace(draft, next.having_said(:watch, "Boil it.", by_sam))
  expect not may_tia_replace(public, next.having_said(:watch, "Boil it.", by_sam))
  expect not may_tia_replace(public, next.having_said(:normal, "Drink it.", by_sam))
  for forged in [check_by("tia"), check_by("sam", saved_at: Moment.epoch() + 1h)] {
    expect not may_tia_replace(public, next.having_said(:normal, "Boil it.", forged.signature))
  }

  // These leave the answer's words alone.
  expect not may_tia_replace(rewritten, next) and not may_tia_replace(next, rewritten)
}

test "every rewording is counted, and nothing else is" {
  (text, rewordings) = (each("WATER", "Ferry?"), each(0..=2))
  question = Question { ..question_by("ann"), text: QuestionText(text), rewordings }
  expect is_allowed("sam", :scientist, db => db.questions.put("water", question))
    == (rewordings == if text == "WATER" { 0 } else { 1 })
}

test "only staff change a question once it's asked" {
  reworded = Question { ..question_by("ann"), text: "Is it unsafe?", rewordings: 1 }
  expect is_allowed("sam", :scientist, db => db.questions.put("water", reworded))
  expect not is_allowed("ann", :resident, db => db.questions.put("water", reworded))
  expect not is_allowed("ann", :resident, db => db.questions.remove("water"))
}

fn set_status(edit db: State, id: Str, status: QuestionStatus) {
  db.questions.put(id, Question { ..question_by("ann"), text: QuestionText("{id}?"), status })
}

fn set_text(edit db: State, id: Str, text: QuestionText) {
  var question = db.questions.get(id) else question_by("ann")
  if wordings.essence(text) != wordings.essence(question.text) { question.rewordings += 1 }
  db.questions.put(id, Question { ..question, text })
}

test "no change puts the same words on the board twice" {
  expect is_allowed("ann", :scientist, db => set_text(edit db, "water", "WATER"))
  expect not is_allowed("ann", :scientist, db => set_text(edit db, each("trail", "new"), "WATER"))
  expect not is_allowed("ann", :scientist, db => {
    for id in ["trail", "roof"] { set_text(edit db, id, "Ferry?") }
  })

  expect not is_allowed("ann", :scientist, db => {
    set_status(edit db, "rude", :listed)
    set_text(edit db, "water", "Rude?")
  })
}

test "no question is added in the words of another, even one that's off the board" {
  expect is_allowed("ann", :resident, db => set_text(edit db, "new", "Ferry?"))
  expect not is_allowed("ann", :admin, db => set_text(edit db, "new", each("RUDE", "AGAIN")))
}

// Merges the trail into the water, as the mutation would.
fn merge_trail(edit db: State) {
  set_status(edit db, "trail", :merged("water"))
  db.follows.remove(("trail", "ann"))
  db.follows.put(("water", "ann"), Follow { moved_from: "trail" })
}

test "a merge may move a follower, but not invent one" {
  (follower_id, is_merged) = (each("ann", "bo"), each(true, false))
  is_kept = is_allowed("sam", :scientist, db => {
    if is_merged { merge_trail(edit db) }
    db.follows.put(("water", follower_id), Follow { moved_from: "trail" })
  })

  expect is_kept == (follower_id == "ann" and is_merged)
}

test "a merge can't drop a follower or leave one behind, even the one who makes it" {
  merger_id = each("sam", "ann", "cy")
  expect is_allowed(merger_id, :scientist, db => merge_trail(edit db))
  for dropped_id in ["ann", "cy"] {
    expect not is_allowed(merger_id, :scientist, db => {
      merge_trail(edit db)
      db.follows.remove(("water", dropped_id))
    })
  }

  expect not is_allowed(merger_id, :scientist, db => set_status(edit db, "trail", :merged("water")))
  expect not is_allowed(merger_id, :scientist, db => {
    merge_trail(edit db)
    db.follows.put(("trail", "ann"), Follow {})
  })
}

test "a merge is into another question that's listed, and is final" {
  expect is_allowed("sam", :scientist, db => set_status(edit db, "roof", :merged("water")))
  kept_id = each("roof", "rude", "again", "nothing")
  expect not is_allowed("sam", :scientist, db => set_status(edit db, "roof", :merged(kept_id)))
  expect not is_allowed(
    "sam",
    :scientist,
    db => set_status(edit db, "again", each(:listed, :merged("trail"))),
  )
}

test "no answer is lost or changed off the board" {
  answer = answer_by("sam", "Yes.", [:normal])
  expect is_allowed("sam", :scientist, db => db.put_sheet("roof", sheet_of(answer)))
  expect not is_allowed(
    "sam",
    :scientist,
    db => db.put_sheet(each("rude", "again", "nothing"), sheet_of(answer)),
  )
  expect is_allowed("sam", :scientist, db => set_status(edit db, "water", :taken_down))
  expect not is_allowed("sam", :scientist, db => db.questions.remove("water"))
  expect not is_allowed("cy", :scientist, db => {
    set_status(edit db, "water", :merged("trail"))
    db.follows.remove(("water", "cy"))
    db.follows.put(("trail", "cy"), Follow { moved_from: "water" })
  })
}

test "each person chooses whether they get mail" {
  expect is_allowed("ann", :resident, db => db.wants_mail.put("ann", false))
  expect not is_allowed("bo", :admin, db => db.wants_mail.put("ann", false))
}
