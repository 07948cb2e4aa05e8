// Asking a question.
import calls { Seen }
import server/backend { Tx, User }
import ../share/as_read { QuestionAsRead }
import ../share/topics { Topic }
import ./access
import ./search
import ./state { Follow, Question, QuestionText, State }

pub data Wording { text: QuestionText, topic: Topic }

pub fn to_read(id: Str, question: Question) -> QuestionAsRead {
  QuestionAsRead { id, wording: question.text, rewordings: question.rewordings }
}

// The question is on the board, in just these words.
pub spec fn is_worded(db: State, id: Str, wording: Str) -> Bool {
  db.is_listed(id) and db.questions.row(id)?.text == wording
}

pub spec fn is_current(db: State, seen: QuestionAsRead) -> Bool {
  is_worded(db, seen.id, seen.wording)
}

// Returns the question, unless its wording isn't the one that the caller read. Their answer or
// their decision may then no longer fit.
pub fn as_worded(db: State, id: Str, wording: Seen<Text>) -> Question {
  saved = access.listed_question(db, id)
  wording.check_unchanged(saved.text, message: as_read.news_of_rewording(saved.text))
  saved
}

pub fn as_seen(db: State, seen: Seen<QuestionAsRead>) -> Question {
  as_worded(db, seen.value.id, Seen.of(seen.value.wording))
}

// The questions that these words lead to, after any merges. Each is listed or taken down, and only
// what an earlier release saved can give two different ones.
pub fn leads(db: State, text: Str) -> List<(Text, Question)> {
  claim every id: Text {
    if db.has_words(id, text) and db.is_listed(id) {
      any lead in result { lead.0 == id and lead.1.status is :listed }
    }
  }

  db.questions.get_all(db.ids_worded(text).map(id => db.surviving_id(id)))
}

// The asker follows their question, or the earlier one if it's been asked before. Returns its id.
export mutation ask(user: User, edit db: State, edit tx: Tx, wording: Wording) -> Text {
  id = if db.ids_worded(wording.text).is_empty() {
    add(edit db, edit tx, user, wording)
  } else {
    leads(db, wording.text).first_where(it => it.1.status is :listed)?.0
      else fail calls.invalid("The observatory has taken that question down.")
  }

  db.follows.put((id, tx.user_id), Follow {})
  id
}

fn add(edit db: State, edit tx: Tx, user: User, wording: Wording) -> Text {
  access.check_may_ask(db, user, tx.now)
  id = tx.new_id()
  Wording { text, topic } = wording
  db.questions.insert(id, Question { text, topic, asker_id: tx.user_id, asked_at: tx.now })
  id
}

pub data Suggestion { key id: Text, text: Text }

const most_suggestions = 4

// The questions that share the most words with what's being typed.
export query similar(_user: User, db: State, typed: Text) -> List<Suggestion> {
  keywords = search.keywords(typed)
  var scored = access.listed_questions(db).map(((id, question)) => {
    (search.count_found(keywords, question.text), Suggestion { id, text: question.text })
  })

  scored.retain(((score, _)) => score > 0)
  scored.sort_by(((score, _)) => -score)
  scored.truncate(most_suggestions)
  scored.map(((_, suggestion)) => suggestion)
}
