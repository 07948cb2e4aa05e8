// Proves that the public's queries give away nothing about the answers for other levels. Nothing
// calls this code. Add a function here for each new query that the public may use on questions.
import server/backend { User }
import ../share/levels { Level }
import ../share/topics { Topic }
import ./access
import ./answer_sheet { Reading, Sheet }
import ./board { Order }
import ./due_rules { History }
import ./follower_mail
import ./following
import ./questions
import ./state { Question, State }

spec fn without_earlier_words(sheet: Sheet, level: Level) -> Reading? {
  Reading { ..try sheet.reading_at(level), earlier_words: none }
}

// Whether a question's sheet and `other` say the same at the level in force. They may differ in
// every other way, even in what they said before, and in every way at all if no level has been
// recorded.
spec fn agrees_now(db: State, id: Str, other: Sheet) -> Bool {
  record = db.level_records.row(db.level_records.size()) else return true
  without_earlier_words(access.open_sheet(db, id), record.level)
    == without_earlier_words(other, record.level)
}

// Only a question's own page may depend on this.
spec fn agrees_on_earlier_words(db: State, id: Str, other: Sheet) -> Bool {
  record = db.level_records.row(db.level_records.size()) else return true
  access.open_sheet(db, id).reading_at(record.level)?.earlier_words
    == other.reading_at(record.level)?.earlier_words
}

fn change_secret(edit db: State, id: Text, other: Sheet) {
  proved require agrees_now(db, id, other)
  claim identical(db, State { ..old db, sheets: db.sheets })
  claim identical(access.open_sheet(db, id), other) and db.sheets.differs_only_at(old db.sheets, id)
  claim every asked_id: Text {
    access.public_answer(db, due_rules.history(db), asked_id)
      == access.public_answer(old db, due_rules.history(old db), asked_id)
  }

  spec was = db
  db.put_sheet(id, other)
  prove every asked_id: Text {
    access.public_answer(db, due_rules.history(db), asked_id)
      == access.public_answer(was, due_rules.history(was), asked_id)
  } by {
    answers_agree(db, was, asked_id)
  }
}

proof fn answers_agree(first: State, second: State, id: Text) {
  require identical(first, State { ..second, sheets: first.sheets })
  require if first.level() is some(level) {
    without_earlier_words(access.open_sheet(first, id), level)
      == without_earlier_words(access.open_sheet(second, id), level)
  }

  claim access.public_answer(first, due_rules.history(first), id)
    == access.public_answer(second, due_rules.history(second), id)
}

proof fn earlier_words_agree(first: State, second: State, id: Text) {
  require identical(first, State { ..second, sheets: first.sheets })
  require if first.level() is some(level) {
    access.open_sheet(first, id).reading_at(level)?.earlier_words
      == access.open_sheet(second, id).reading_at(level)?.earlier_words
  }

  claim access.public_earlier_words(first, id) == access.public_earlier_words(second, id)
}

// A refusal could give a secret away too, so it's compared like a reply.
type Outcome<T, E> = replied(T) | refused(E)

fn outcome<T, E>(query: fn() -> T fails E) -> Outcome<T, E> {
  :replied(query() catch refusal { return :refused(refusal) })
}

proof fn entries_agree(first: State, second: State, history: History, listed: [(Text, Question)]) {
  require identical(first.follows, second.follows)
  require every id: Text {
    access.public_answer(first, history, id) == access.public_answer(second, history, id)
  }

  claim identical(board.entries(first, history, listed), board.entries(second, history, listed))
}

// This covers the count, the order and any search, as well as the answers.
pub fn board_keeps_secret(
  edit db: State,
  id: Text,
  other: Sheet,
  words: Text,
  topic: Topic?,
  order: Order,
  page: Int,
) -> ProofOnly<Bool> fails nothing {
  proved require agrees_now(db, id, other)
  claim result

  before =
    outcome(() => board.list(db, words: words, topic: topic, order: order, wanted_page: page))
  spec was = db
  change_secret(edit db, id, other)

  // The search, the order and the paging are all worked out from these entries.
  proof entries_agree(was, db, due_rules.history(db), access.listed_questions(db))
  after = outcome(() => board.list(db, words: words, topic: topic, order: order, wanted_page: page))
  proof_only(identical(before, after))
}

pub fn question_keeps_secret(
  edit db: State,
  id: Text,
  other: Sheet,
  asked_id: Text,
) -> ProofOnly<Bool> fails nothing {
  proved require agrees_now(db, id, other) and agrees_on_earlier_words(db, id, other)
  claim result

  before = outcome(() => board.one(db, asked_id))
  spec was = db
  change_secret(edit db, id, other)
  prove every kept_id: Text {
    access.public_earlier_words(db, kept_id) == access.public_earlier_words(was, kept_id)
  } by {
    earlier_words_agree(db, was, kept_id)
  }

  after = outcome(() => board.one(db, asked_id))
  proof_only(identical(before, after))
}

pub fn following_keeps_secret(edit db: State, id: Text, other: Sheet, user: User) -> ProofOnly<Bool>
    fails nothing {
  proved require agrees_now(db, id, other)
  claim result

  before = outcome(() => following.list(user, db))
  spec was = db
  change_secret(edit db, id, other)
  proof entries_agree(was, db, due_rules.history(db), access.followed_questions(db, user))
  after = outcome(() => following.list(user, db))
  proof_only(identical(before, after))
}

pub fn merge_mail_keeps_secret(
  edit db: State,
  id: Text,
  other: Sheet,
  duplicate_id: Text,
  kept_id: Text,
) -> ProofOnly<Bool> fails nothing {
  proved require agrees_now(db, id, other)
  claim result

  before = follower_mail.audience_of_merge(db, duplicate_id, kept_id)
  change_secret(edit db, id, other)
  after = follower_mail.audience_of_merge(db, duplicate_id, kept_id)
  proof_only(every follower_id: Text { before.has(follower_id) == after.has(follower_id) })
}

pub fn suggestions_keep_secret(
  edit db: State,
  id: Text,
  other: Sheet,
  user: User,
  typed: Text,
) -> ProofOnly<Bool> fails nothing {
  claim result

  before = outcome(() => questions.similar(user, db, typed))
  db.put_sheet(id, other)
  after = outcome(() => questions.similar(user, db, typed))
  proof_only(identical(before, after))
}
