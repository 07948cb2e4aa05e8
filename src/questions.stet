// Asking a question.
import calls
import unicode
import server/backend { Tx, User }
import ../share/topics { Topic }
import ./access
import ./state { Question, QuestionText, State }

pub data Wording { text: QuestionText, topic: Topic }

// Returns the question's id. If it's on the board already, that's the id of the earlier one.
export mutation ask(user: User, edit db: State, edit tx: Tx, wording: Wording) -> Text {
  if find_same(db, wording.text) is some(id) { return id }

  access.check_may_ask(db, user, tx.now)
  id = tx.new_id()
  Wording { text, topic } = wording
  db.questions.insert(id, Question { text, topic, asker_id: tx.user_id, asked_at: tx.now })
  id
}

fn find_same(db: State, text: Str) -> Text? {
  wanted = essence(text)
  access.listed_questions(db).first_where(((_, question)) => essence(question.text) == wanted)?.0
}

// What's left of a question without its capitals, its spacing and its question marks.
fn essence(text: Str) -> Text {
  plain = unicode.name_key(text).replace("?", "")
  plain.words().list().join(" ")
}

expect essence("Is the  TRAIL open ?") == essence("is the trail open")
expect essence("Is road 1 open?") != essence("Is road 2 open?")
