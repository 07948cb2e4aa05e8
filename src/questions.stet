// Asking a question.
import calls { Seen }
import server/backend { Tx, User }
import ../share/answer_as_read
import ../share/topics { Topic }
import ./access
import ./search
import ./state { Follow, Question, QuestionText, State }

pub data Wording { text: QuestionText, topic: Topic }
pub data Asked { key id: Text, text: Text }

// The question is on the board, in just these words.
pub spec fn Asked.is_current(self, db: State) -> Bool {
  db.is_listed(@id) and db.questions.row(@id)?.text == @text
}

// Returns the question, unless it's been reworded since the caller read it. Their answer or their
// decision may then no longer fit.
pub fn as_seen(db: State, seen: Seen<Asked>) -> Question {
  saved = access.listed_question(db, seen.value.id)
  seen.check_unchanged(
    Asked { id: seen.value.id, text: saved.text },
    message: answer_as_read.news_of_rewording(saved.text),
  )

  saved
}

// The questions that these words lead to, after any merges. Each is listed or taken down, and only
// what an earlier release saved can give two different ones.
pub fn leads(db: State, text: Str) -> List<(Text, Question)> {
  claim every id: Text {
    if db.has_words(id, text) and db.is_listed(id) {
      any lead in result { lead.0 == id and lead.1.status is :listed }
    }
  }

  db.questions.get_all(db.ids_worded(text).map(id => db.surviving_id(id)))
}

// The asker follows their question, or the earlier one if it's been asked before. Returns its id.
export mutation ask(user: User, edit db: State, edit tx: Tx, wording: Wording) -> Text {
  id = if db.ids_worded(wording.text).is_empty() {
    add(edit db, edit tx, user, wording)
  } else {
    leads(db, wording.text).first_where(it => it.1.status is :listed)?.0
      else fail calls.invalid("The observatory has taken that question down.")
  }

  db.follows.put((id, tx.user_id), Follow {})
  id
}

fn add(edit db: State, edit tx: Tx, user: User, wording: Wording) -> Text {
  access.check_may_ask(db, user, tx.now)
  id = tx.new_id()
  Wording { text, topic } = wording
  db.questions.insert(id, Question { text, topic, asker_id: tx.user_id, asked_at: tx.now })
  id
}

const most_suggestions = 4

// The questions that share the most words with what's being typed.
export query similar(_user: User, db: State, typed: Text) -> List<Asked> {
  keywords = search.keywords(typed)
  var scored = access.listed_questions(db).map(((id, question)) => {
    (search.count_found(keywords, question.text), Asked { id, text: question.text })
  })

  scored.retain(((score, _)) => score > 0)
  scored.sort_by(((score, _)) => -score)
  scored.truncate(most_suggestions)
  scored.map(((_, suggestion)) => suggestion)
}
