// Writing answers, which only staff do.
import calls { Edit, Seen }
import server/backend { Now, Staff, Tx }
import ../share/answer_as_read { AnswerAsRead }
import ../share/levels { Level }
import ../share/reasons { Reason }
import ./access { Asker, ShownCheck }
import ./account
import ./alert { Bulletin }
import ./answer_sheet { Answer, Check, Content, Levels, Reading, Replaced, Sheet, Signature }
import ./board { Entry }
import ./due_rules { History }
import ./follower_mail
import ./questions { Asked }
import ./state { Question, State }

// What a decision about an answer depends on.
pub data SavedAnswer { question: Asked, number: Int, content: Content }

// The level is due for a check unless `reasons` is empty.
pub data LevelCheck { key level: Level, last: ShownCheck, reasons: List<Reason> }

pub data SignedAnswer {
  saved: SavedAnswer,
  author: Text,
  saved_at: Moment,
  checks: List<LevelCheck>,
  as_read: AnswerAsRead,
}

pub data Workbench {
  bulletin: Bulletin?,
  entry: Entry,
  rewordings: Int = 0,
  asker: Asker,
  answers: List<SignedAnswer>,
}

// A question with all of its answers, from the calmest level up.
export query workbench(staff: Staff, db: State, now: Now, id: Text) -> Workbench {
  (question, history) = (access.listed_question(db, id), due_rules.history(db))
  var answers = access.sheet(db, staff, id).answers.map((number, answer) => SignedAnswer {
    saved: SavedAnswer {
      question: Asked { id, text: question.text },
      number,
      content: answer.content,
    },
    author: account.name_of(db, answer.author_id),
    saved_at: answer.saved_at,
    checks: Level.all
      .filter(level => answer.holds_for(level))
      .map(level => level_check(db, history, question, answer, level, now)),
    as_read: to_confirm(history, id, question, number, answer),
  })

  answers.sort_by(it => it.saved.content.levels.map(level => level.number()).sorted())
  Workbench {
    bulletin: alert.in_force(db),
    entry: board.entry(db, history, id, question),
    rewordings: question.rewordings,
    asker: access.asker(db, staff, question),
    answers,
  }
}

pub fn level_check(
  db: State,
  history: History,
  question: Question,
  answer: Answer,
  level: Level,
  now: Moment,
) -> LevelCheck {
  check = answer.reading_at(level).check
  LevelCheck {
    level,
    last: access.shown_check(db, check),
    reasons: history.reasons(level, check, question.rewordings, now),
  }
}

pub fn to_confirm(
  history: History,
  question_id: Str,
  question: Question,
  number: Int,
  answer: Answer,
) -> AnswerAsRead {
  AnswerAsRead {
    question_id,
    wording: question.text,
    rewordings: question.rewordings,
    number,
    words: answer.content.text,
    levels: answer.content.levels,
    revision: answer.revision,
    in_force: history.latest?.record.level,
    in_force_since: history.latest?.number else 0,
  }
}

// What the public would read at this level.
spec fn reading(db: State, question_id: Str, level: Level) -> Reading? {
  access.open_sheet(db, question_id).reading_at(level)
}

// The caller has written and checked these words, after every record and rewording so far.
spec fn signed_now(db: State, question_id: Str, text: Text, tx: Tx) -> Reading? {
  signature = Signature { author_id: tx.user_id, saved_at: tx.now }
  rewordings = try db.questions.row(question_id)?.rewordings
  check = Check { signature, level_records: db.level_records.size(), rewordings }
  Reading { text, signature, check }
}

// The same, in place of words that the level had. It keeps those if the answer was on show.
spec fn rewritten_now(before: Reading?, own: Reading?, was_on_show: Bool) -> Reading? {
  Reading { text, signature, .. } = try before
  Reading { ..try own, replaced: if was_on_show { Replaced { text, signature } } else { none } }
}

spec fn saved_content(db: State, question_id: Str, number: Int) -> Content? {
  access.open_sheet(db, question_id).answers.get(number)?.content
}

// `over` fails unless the edit began from `seen`.
spec fn is_edit_of(change: Edit<Content>, seen: Content, made: Content) -> Bool {
  made == (change.over(seen) catch _ { return false })
}

export mutation add(
  staff: Staff,
  edit db: State,
  edit tx: Tx,
  question: Seen<Asked>,
  content: Content,
) {
  spec id = question.value.id
  claim db.sheets.differs_only_at(old db.sheets, id)

  // The words reach just the levels that were ticked, and replace nobody's.
  claim if succeeds {
    question.value.is_current(old db) and every level: Level {
      if content.levels.has(level) {
        reading(old db, id, level) is none
          and reading(db, id, level) == signed_now(db, id, content.text, old tx)
      } else {
        reading(db, id, level) == reading(old db, id, level)
      }
    }
  }

  var sheet = sheet_to_write(db, staff, question)
  number = sheet.new_number()
  check = db.new_check(question.value.id, tx.user_id, tx.now)
  put(db, edit sheet, number, Answer(content, check))
  save(edit db, edit tx, question.value.id, sheet)
}

export mutation update(
  staff: Staff,
  edit db: State,
  edit tx: Tx,
  question: Seen<Asked>,
  number: Int,
  change: Edit<Content>,
) -> Content {
  spec id = question.value.id
  claim db.sheets.differs_only_at(old db.sheets, id)

  // The caller saw both the words and the levels that they replace. Their words reach just the
  // levels that they ticked, and take none from another answer.
  claim if succeeds {
    question.value.is_current(old db)
      and saved_content(old db, id, number) is some(seen)
      and is_edit_of(change, seen, result)
      and every level: Level {
        (was, now) = (reading(old db, id, level), reading(db, id, level))
        own = signed_now(db, id, result.text, old tx)
        was_on_show = (old db).level() is some(in_force) and seen.levels.has(in_force)
        match (seen.levels.has(level), result.levels.has(level)) {
          (true, true) => now
            == if result.text == seen.text { was } else { rewritten_now(was, own, was_on_show) }
          (false, true) => was is none and now == own
          (true, false) => now is none
          (false, false) => now == was
        }
      }
  }

  var sheet = sheet_to_write(db, staff, question)
  saved = numbered(sheet, number)
  content = change.over(saved.content)
  if content != saved.content {
    check = db.new_check(question.value.id, tx.user_id, tx.now)
    put(db, edit sheet, number, saved.revised(content, check, db.level()))
    save(edit db, edit tx, question.value.id, sheet)
  }

  content
}

export mutation delete(staff: Staff, edit db: State, edit tx: Tx, seen: Seen<SavedAnswer>) {
  spec id = seen.value.question.id
  claim db.sheets.differs_only_at(old db.sheets, id)

  // The caller saw the answer as it was, and only its levels are left without one.
  claim if succeeds {
    seen.value.question.is_current(old db)
      and saved_content(old db, id, seen.value.number) == seen.value.content
      and every level: Level {
        reading(db, id, level)
          == if seen.value.content.levels.has(level) { none } else { reading(old db, id, level) }
      }
  }

  var sheet = sheet_to_decide_on(db, staff, seen)
  sheet.remove(seen.value.number)
  save(edit db, edit tx, seen.value.question.id, sheet)
}

// This is one change, so the level is never without an answer, as it would be after unticking it.
export mutation split_off(
  staff: Staff,
  edit db: State,
  edit tx: Tx,
  seen: Seen<SavedAnswer>,
  level: Level,
) {
  spec id = seen.value.question.id
  claim db.sheets.differs_only_at(old db.sheets, id)
  claim if succeeds { seen.value.question.is_current(old db) }
  claim every other: Level { reading(db, id, other) == reading(old db, id, other) }

  var sheet = sheet_to_decide_on(db, staff, seen)
  if not sheet.split_off(seen.value.number, level) {
    fail calls.invalid("{level.title} doesn't share that answer with another level.")
  }

  save(edit db, edit tx, seen.value.question.id, sheet)
}

// The question is on the board, and neither it, the answer nor the level has changed.
pub spec fn is_still_true(db: State, seen: AnswerAsRead) -> Bool {
  records = db.level_records
  db.questions.row(seen.question_id) is some(question)
    and question.status is :listed
    and question.text == seen.wording
    and question.rewordings == seen.rewordings
    and access.open_sheet(db, seen.question_id).answers.get(seen.number) is some(answer)
    and answer.content.text == seen.words
    and answer.content.levels == seen.levels
    and answer.revision == seen.revision
    and if seen.in_force is some(level) {
      1 <= seen.in_force_since <= records.size()
        and due_rules.stayed_at(records, level, seen.in_force_since, records.size())
    } else {
      records.size() == 0 or db.level() is none
    }
}

// "Still holds".
export mutation confirm(
  staff: Staff,
  edit db: State,
  edit tx: Tx,
  seen: Seen<AnswerAsRead>,
  chosen: Levels,
) {
  spec read_id = seen.value.question_id
  claim identical(db, State { ..old db, sheets: db.sheets })
  claim db.sheets.differs_only_at(old db.sheets, read_id)
  claim follower_mail.announce never called and follower_mail.write_to never called

  // The caller read all that they vouch for, and only the chosen levels' checks change.
  claim if succeeds {
    is_still_true(old db, seen.value) and every level: Level {
      (was, now) = (reading(old db, read_id, level), reading(db, read_id, level))
      if chosen.has(level) {
        seen.value.levels.has(level)
          and was is some(before)
          and before.text == seen.value.words
          and signed_now(db, read_id, before.text, old tx) is some(own)
          and now == Reading {
            ..before,
            check: Check { ..own.check, confirmed_under: seen.value.wording },
          }
      } else {
        now == was
      }
    }
  }

  (id, number) = (seen.value.question_id, seen.value.number)
  question = access.listed_question(db, id)
  var sheet = access.sheet(db, staff, id)
  answer = numbered(sheet, number)
  check_still_true(seen, to_confirm(due_rules.history(db), id, question, number, answer))
  if chosen.first_where(level => not answer.holds_for(level)) is some(stray) {
    fail calls.invalid("That answer isn't for {stray.title}.")
  }

  check = Check { ..db.new_check(id, tx.user_id, tx.now), confirmed_under: question.text }
  sheet.confirm(number, chosen, check)
  spec confirmed = sheet
  db.put_sheet(id, sheet)
  prove identical(access.open_sheet(db, id), confirmed)
}

fn check_still_true(seen: Seen<AnswerAsRead>, current: AnswerAsRead) {
  claim succeeds == (seen.value == current)

  seen.check_unchanged(current, message: current.news_since(seen.value))
}

fn sheet_to_write(db: State, staff: Staff, question: Seen<Asked>) -> Sheet {
  _ = questions.as_seen(db, question)
  access.sheet(db, staff, question.value.id)
}

fn sheet_to_decide_on(db: State, staff: Staff, seen: Seen<SavedAnswer>) -> Sheet {
  sheet = sheet_to_write(db, staff, Seen.of(seen.value.question))
  saved = numbered(sheet, seen.value.number)
  seen.check_unchanged(SavedAnswer { ..seen.value, content: saved.content })
  sheet
}

fn numbered(sheet: Sheet, number: Int) -> Answer {
  sheet.answers.get(number) else fail calls.not_found("That answer has been deleted.")
}

// Puts the answer on the sheet, or tells the caller who got there first.
fn put(db: State, edit sheet: Sheet, number: Int, answer: Answer) {
  sheet.put(number, answer) catch taken {
    rival = account.name_of(db, taken.rival.author_id)
    shared = levels.in_words(answer.content.levels.filter(level => taken.rival.holds_for(level)))
    fail calls.invalid(
      "{rival} has already answered for {shared}. Untick {shared}, or edit that answer."
    )
  }
}

// Followers are told only if what the public can read has changed.
fn save(edit db: State, edit tx: Tx, question_id: Str, take sheet: Sheet) {
  claim identical(access.open_sheet(db, question_id), old sheet)
  claim identical(db, State { ..old db, sheets: db.sheets })
  claim db.sheets.differs_only_at(old db.sheets, question_id)

  history = due_rules.history(db)
  shown_before = access.public_answer(db, history, question_id)
  db.put_sheet(question_id, sheet)
  if access.public_answer(db, history, question_id)?.text != shown_before?.text {
    follower_mail.announce(edit tx, :answer_changed(question_id))
  }
}
