// Adding, editing, splitting and deleting answers, which only staff do.
import calls { Edit, Seen }
import server/backend { Staff, Tx }
import ../share/as_read { AnswerAsRead, QuestionAsRead }
import ../share/answer_content { Content }
import ../share/levels { Level }
import ./access
import ./account
import ./answer_sheet { Answer, Check, EarlierWords, Reading, Sheet, Signature }
import ./due_rules { History }
import ./follower_mail
import ./questions
import ./state { Question, State }

pub fn to_read(
  history: History,
  question_id: Str,
  question: Question,
  number: Int,
  answer: Answer,
) -> AnswerAsRead {
  AnswerAsRead {
    question: questions.to_read(question_id, question),
    number,
    content: answer.content,
    revision: answer.revision,
    in_force: history.latest?.record.level,
    in_force_since: history.latest?.number else 0,
  }
}

// What the public would read at this level.
pub spec fn reading(db: State, question_id: Str, level: Level) -> Reading? {
  access.open_sheet(db, question_id).reading_at(level)
}

// The caller has written and checked these words, after every record and rewording so far.
pub spec fn signed_now(db: State, question_id: Str, text: Text, tx: Tx) -> Reading? {
  signature = Signature { author_id: tx.user_id, saved_at: tx.now }
  rewordings = try db.questions.row(question_id)?.rewordings
  check = Check { signature, level_records: db.level_records.size(), rewordings }
  Reading { text, signature, check }
}

// The same, in place of words that the level had. It keeps those if the answer was on show.
spec fn rewritten_now(before: Reading?, own: Reading?, was_on_show: Bool) -> Reading? {
  Reading { text, signature, .. } = try before
  Reading {
    ..try own,
    earlier_words: if was_on_show { EarlierWords { text, signature } } else { none },
  }
}

spec fn saved_content(db: State, question_id: Str, number: Int) -> Content? {
  access.open_sheet(db, question_id).answers.get(number)?.content
}

// `over` fails unless the edit began from `seen`.
spec fn is_edit_of(change: Edit<Content>, seen: Content, made: Content) -> Bool {
  made == (change.over(seen) catch _ { return false })
}

export mutation add(
  staff: Staff,
  edit db: State,
  edit tx: Tx,
  question: Seen<QuestionAsRead>,
  content: Content,
) {
  spec id = question.value.id
  claim db.sheets.differs_only_at(old db.sheets, id)

  // The words reach just the levels that were ticked, and replace nobody's.
  claim if succeeds {
    questions.is_current(old db, question.value) and every level: Level {
      if content.levels.has(level) {
        reading(old db, id, level) is none
          and reading(db, id, level) == signed_now(db, id, content.text, old tx)
      } else {
        reading(db, id, level) == reading(old db, id, level)
      }
    }
  }

  var sheet = sheet_to_write(db, staff, question)
  number = sheet.new_number()
  check = db.new_check(question.value.id, tx.user_id, tx.now)
  put(db, edit sheet, number, Answer(content, check))
  save(edit db, edit tx, question.value.id, sheet)
}

export mutation update(
  staff: Staff,
  edit db: State,
  edit tx: Tx,
  question: Seen<QuestionAsRead>,
  number: Int,
  change: Edit<Content>,
) -> Content {
  spec id = question.value.id
  claim db.sheets.differs_only_at(old db.sheets, id)

  // The caller saw both the words and the levels that they replace. Their words reach just the
  // levels that they ticked, and take none from another answer.
  claim if succeeds {
    questions.is_current(old db, question.value)
      and saved_content(old db, id, number) is some(seen)
      and is_edit_of(change, seen, result)
      and every level: Level {
        (was, now) = (reading(old db, id, level), reading(db, id, level))
        own = signed_now(db, id, result.text, old tx)
        was_on_show = (old db).level() is some(in_force) and seen.levels.has(in_force)
        match (seen.levels.has(level), result.levels.has(level)) {
          (true, true) => now
            == if result.text == seen.text { was } else { rewritten_now(was, own, was_on_show) }
          (false, true) => was is none and now == own
          (true, false) => now is none
          (false, false) => now == was
        }
      }
  }

  var sheet = sheet_to_write(db, staff, question)
  saved = numbered(sheet, number)
  content = change.over(saved.content)
  if content != saved.content {
    check = db.new_check(question.value.id, tx.user_id, tx.now)
    put(db, edit sheet, number, saved.revised(content, check, db.level()))
    save(edit db, edit tx, question.value.id, sheet)
  }

  content
}

export mutation delete(staff: Staff, edit db: State, edit tx: Tx, seen: Seen<AnswerAsRead>) {
  spec id = seen.value.question.id
  claim db.sheets.differs_only_at(old db.sheets, id)

  // The caller saw the answer as it was, and only its levels are left without one.
  claim if succeeds {
    questions.is_current(old db, seen.value.question)
      and saved_content(old db, id, seen.value.number) == seen.value.content
      and every level: Level {
        reading(db, id, level)
          == if seen.value.content.levels.has(level) { none } else { reading(old db, id, level) }
      }
  }

  var sheet = sheet_to_decide_on(db, staff, seen)
  sheet.remove(seen.value.number)
  save(edit db, edit tx, seen.value.question.id, sheet)
}

// This is one change, so the level is never without an answer, as it would be after unticking it.
export mutation split_off(
  staff: Staff,
  edit db: State,
  edit tx: Tx,
  seen: Seen<AnswerAsRead>,
  level: Level,
) {
  spec id = seen.value.question.id
  claim db.sheets.differs_only_at(old db.sheets, id)
  claim if succeeds { questions.is_current(old db, seen.value.question) }
  claim every other: Level { reading(db, id, other) == reading(old db, id, other) }

  var sheet = sheet_to_decide_on(db, staff, seen)
  if not sheet.split_off(seen.value.number, level) {
    fail calls.invalid("{level.title} doesn't share that answer with another level.")
  }

  save(edit db, edit tx, seen.value.question.id, sheet)
}

fn sheet_to_write(db: State, staff: Staff, question: Seen<QuestionAsRead>) -> Sheet {
  _ = questions.as_seen(db, question)
  access.sheet(db, staff, question.value.id)
}

// The wording, the words and the levels have to be as they were read.
fn sheet_to_decide_on(db: State, staff: Staff, seen: Seen<AnswerAsRead>) -> Sheet {
  sheet = sheet_to_write(db, staff, Seen.of(seen.value.question))
  saved = numbered(sheet, seen.value.number)
  seen.check_unchanged(AnswerAsRead { ..seen.value, content: saved.content })
  sheet
}

pub fn numbered(sheet: Sheet, number: Int) -> Answer {
  sheet.answers.get(number) else fail calls.not_found("That answer has been deleted.")
}

// Puts the answer on the sheet, or tells the caller who got there first.
fn put(db: State, edit sheet: Sheet, number: Int, answer: Answer) {
  sheet.put(number, answer) catch taken {
    rival = account.name_of(db, taken.rival.author_id)
    shared = levels.in_words(answer.content.levels.filter(level => taken.rival.holds_for(level)))
    fail calls.invalid(
      "{rival} has already answered for {shared}. Untick {shared}, or edit that answer."
    )
  }
}

// Followers are told only if what the public can read has changed.
fn save(edit db: State, edit tx: Tx, question_id: Str, take sheet: Sheet) {
  claim identical(access.open_sheet(db, question_id), old sheet)
  claim identical(db, State { ..old db, sheets: db.sheets })
  claim db.sheets.differs_only_at(old db.sheets, question_id)

  history = due_rules.history(db)
  shown_before = access.public_answer(db, history, question_id)
  db.put_sheet(question_id, sheet)
  if access.public_answer(db, history, question_id)?.text != shown_before?.text {
    follower_mail.announce(edit tx, :answer_changed(question_id))
  }
}
