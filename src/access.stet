// Who may see and do what. Queries and mutations get their rows from these functions, and don't
// test the caller themselves. An export that takes `Staff` has already turned residents away.
import calls
import server/backend { Staff, Tx, User }
import server/members { Member }
import server/private_rows { Private }
import ../share/levels { Level }
import ./account
import ./answer_sheet { Check, EarlierWords, Reading, Sheet, Signature }
import ./due_rules { History }
import ./roles { Role }
import ./state { Question, State }

pub fn is_staff(user: User) -> Bool { user.role >= Role.scientist.rank() }

pub fn may_record_level(rank: Int) -> Bool { rank >= Role.duty_officer.rank() }

pub fn check_may_record_level(staff: Staff) {
  if not may_record_level(staff.role) {
    fail calls.forbidden("Only a duty officer can record the alert level.")
  }
}

// A duty officer outranks a scientist, but isn't in charge of their account.
pub fn may_manage(staff: Staff, member: Member) -> Bool {
  member.role < Role.scientist.rank() or (staff.role >= Role.admin.rank() and member.id != staff.id)
}

pub fn check_may_manage(staff: Staff, tx: Tx, member_id: Str) {
  if tx.members.get(member_id) is some(member) and not may_manage(staff, member) {
    fail calls.forbidden("Only an admin can change a colleague's account, and nobody their own.")
  }
}

// ## Questions

const questions_a_day = 10

// Questions are public at once, so this keeps one account from flooding the board.
pub fn check_may_ask(db: State, user: User, now: Moment) {
  if is_staff(user) { return }
  own = db.questions.all_with_key(it => it.asker, user.id).values()
  if own.count(question => now - question.asked_at < 24h) >= questions_a_day {
    fail calls.invalid(
      "You've asked {questions_a_day} questions in a day. Please ask again tomorrow."
    )
  }
}

// The questions on the public board with their ids, oldest first.
pub fn listed_questions(db: State) -> List<(Text, Question)> {
  claim every (id, question) in result {
    db.questions.row(id) == question and question.status is :listed
  }

  claim every id: Text {
    if db.is_listed(id) {
      any found in result { found.0 == id }
    }
  }

  claim every j in 0..result.size {
    every i in 0..j { result[i].0 < result[j].0 }
  }

  db.questions.all().to_list().filter(((_, question)) => question.status is :listed)
}

pub fn taken_down_questions(db: State, _staff: Staff) -> List<(Text, Question)> {
  db.questions.all().to_list().filter(((_, question)) => question.status is :taken_down)
}

// People choose their own names, so only the id says whose account it is.
pub data Asker { id: Text, name: Text }

pub fn asker(db: State, _staff: Staff, question: Question) -> Asker {
  Asker { id: question.asker_id, name: account.name_of(db, question.asker_id) }
}

pub fn listed_question(db: State, id: Str) -> Question {
  if db.questions.get(id) is some(question) and question.status is :listed { return question }
  fail calls.not_found("That question isn't on the board.")
}

// ## Followers
// Anyone may know how many follow a question, but not who they are.

pub fn follower_count(db: State, question_id: Str) -> Int { db.follows.count_under(question_id) }

pub fn followed_by(db: State, user: User) -> List<Text> {
  db.follows.all_with_key(it => it.follower, user.id).keys().map(key => key.0)
}

pub fn followed_questions(db: State, user: User) -> List<(Text, Question)> {
  db.questions.get_all(followed_by(db, user)).filter(((_, question)) => question.status is :listed)
}

pub fn wants_mail(db: State, user_id: Str) -> Bool { db.wants_mail.get(user_id) else true }

pub fn followers_to_mail(db: State, question_id: Str) -> Set<Text> {
  claim every follower_id: Text {
    result.has(follower_id)
      == (db.follows.row((question_id, follower_id)) is not none and wants_mail(db, follower_id))
  }

  wanting_mail(db, db.follows.keys_in(:under(question_id)))
}

// This includes those whose questions are taken down.
pub fn all_followers_to_mail(db: State) -> Set<Text> { wanting_mail(db, db.follows.keys_in(:all)) }

fn wanting_mail(db: State, follows: [(Text, Text)]) -> Set<Text> {
  claim every follower_id: Text {
    result.has(follower_id)
      == (wants_mail(db, follower_id) and any key in follows { key.1 == follower_id })
  }

  Set.of(follows.map(key => key.1).filter(follower_id => wants_mail(db, follower_id)))
}

// ## Answers

// main.stet limits which functions may reach this.
pub fn open_sheet(db: State, question_id: Str) -> Sheet {
  claim if db.sheets.row(question_id) is some(saved) {
    identical(saved, Private(saved.owner, result))
  } else {
    identical(result, Sheet {})
  }

  stored = db.sheets.get(question_id) else return Sheet {}
  stored.read(private_rows.read_as(stored.owner)) else panic("the reader is for the row's owner")
}

// A search does this for every question, so it doesn't copy the other levels' answers.
fn open_reading(db: State, question_id: Str, level: Level) -> Reading? {
  claim identical(result, open_sheet(db, question_id).reading_at(level))

  try db.sheets.read(question_id, stored => {
    opened = stored.read(private_rows.read_as(stored.owner))
      else panic("the reader is for the row's owner")
    opened.reading_at(level)
  })
}

// Staff see the answers for every level.
pub fn sheet(db: State, _staff: Staff, question_id: Str) -> Sheet { open_sheet(db, question_id) }

pub data ShownCheck { checker: Text, checked_at: Moment }

pub fn shown_check(db: State, check: Check) -> ShownCheck {
  Signature { author_id, saved_at } = check.signature
  ShownCheck { checker: account.name_of(db, author_id), checked_at: saved_at }
}

// An answer without the other levels that it's ticked for.
// Of the reasons why it may be due, it has only the one that the public is shown.
pub data ShownAnswer {
  level: Level,
  text: Text,
  author: Text,
  saved_at: Moment,
  confirmed: ShownCheck?,
  has_level_been_higher: Bool,
}

fn answer_at(db: State, history: History, question_id: Str, level: Level) -> ShownAnswer? {
  Reading { text, signature, check, earlier_words: _ } = try open_reading(db, question_id, level)
  ShownAnswer {
    level,
    text,
    author: account.name_of(db, signature.author_id),
    saved_at: signature.saved_at,
    confirmed: if is_confirmed_as_worded(db, question_id, check) {
      shown_check(db, check)
    } else {
      none
    },
    has_level_been_higher: history.has_risen_above(level, check),
  }
}

// Under other words, "Checked by" would vouch for a question that its checker never read.
fn is_confirmed_as_worded(db: State, question_id: Str, check: Check) -> Bool {
  wording = check.confirmed_under else return false
  question = db.questions.get(question_id) else return false
  question.rewordings == check.rewordings or question.text == wording
}

pub fn previewed_answer(
  db: State,
  _staff: Staff,
  history: History,
  question_id: Str,
  level: Level,
) -> ShownAnswer? {
  answer_at(db, history, question_id, level)
}

// Everyone else gets only this, and can't choose the level.
pub fn public_answer(db: State, history: History, question_id: Str) -> ShownAnswer? {
  claim is_right_to_show(db, question_id, result)
  claim if history.is_of(db.level_records) { has_right_checks(db, question_id, result) }

  answer_at(db, history, question_id, try db.level())
}

// This is a type of its own, so that a page can't draw it as an answer.
pub data ShownEarlierWords { text: Text, author: Text, saved_at: Moment }

// What the public answer said before. It's apart from the answer, so that no list or search has it.
pub fn public_earlier_words(db: State, question_id: Str) -> ShownEarlierWords? {
  claim are_right_earlier_words(db, question_id, result)

  EarlierWords { text, signature } =
    try open_reading(db, question_id, try db.level())?.earlier_words
  ShownEarlierWords {
    text,
    author: account.name_of(db, signature.author_id),
    saved_at: signature.saved_at,
  }
}

// What's shown was written for this question and ticked for the level that was last recorded. And
// nothing is shown only if there's no such answer.
pub spec fn is_right_to_show(db: State, question_id: Str, shown: ShownAnswer?) -> Bool {
  record = db.level_records.row(db.level_records.size()) else return shown is none
  written = open_sheet(db, question_id).answers
  if shown is some(seen) {
    seen.level == record.level and any _, answer in written {
      answer.content.text == seen.text and answer.holds_for(record.level)
    }
  } else {
    every _, answer in written { not answer.holds_for(record.level) }
  }
}

// They're just what the answer for the level that was last recorded has saved for that level, under
// their own name and time. There are none only if it has saved none, or there's no such answer.
pub spec fn are_right_earlier_words(
  db: State,
  question_id: Str,
  shown: ShownEarlierWords?,
) -> Bool {
  record = db.level_records.row(db.level_records.size()) else return shown is none
  written = open_sheet(db, question_id).answers
  if shown is some(seen) {
    any _, answer in written {
      answer.holds_for(record.level)
        and answer.earlier_words.get(record.level) is some(saved)
        and seen.text == saved.text
        and seen.saved_at == saved.signature.saved_at
        and seen.author == (db.names.row(saved.signature.author_id) else "")
    }
  } else {
    every _, answer in written {
      not answer.holds_for(record.level) or not answer.earlier_words.has(record.level)
    }
  }
}

// It has the caution just if the level has risen above its own since its check. It has a checker
// just if its check was a confirming, and the question hasn't been reworded since or is back as it
// was.
pub spec fn has_right_checks(db: State, question_id: Str, shown: ShownAnswer?) -> Bool {
  seen = shown else return true
  check = open_sheet(db, question_id).reading_at(seen.level)?.check else return false
  is_vouched_for = check.confirmed_under is some(wording)
    and db.questions.row(question_id) is some(question)
    and (question.rewordings == check.rewordings or question.text == wording)
  seen.has_level_been_higher == due_rules.has_risen_since(db.level_records, seen.level, check)
    and (seen.confirmed is not none) == is_vouched_for
    and if seen.confirmed is some(by) {
      by.checked_at == check.signature.saved_at
        and by.checker == (db.names.row(check.signature.author_id) else "")
    }
}
