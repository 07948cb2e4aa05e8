// The public board. Its queries don't take the caller, so staff see just what a visitor does.
import ../share/topics { Topic }
import ./access
import ./alert { Bulletin }
import ./state { Question, State }

pub data Entry { key id: Text, text: Text, topic: Topic, asked_at: Moment }

// The level comes in the same reply as the questions, so that a screen can't pair one level's
// banner with another's answers.
pub data Board { bulletin: Bulletin?, entries: List<Entry> }
pub data SingleEntry { bulletin: Bulletin?, entry: Entry }

fn entry(id: Str, question: Question) -> Entry {
  Entry { id, text: question.text, topic: question.topic, asked_at: question.asked_at }
}

export query list(db: State) -> Board by anyone {
  entries = access.listed_questions(db).map(((id, question)) => entry(id, question))
  Board { bulletin: alert.in_force(db), entries }
}

export query one(db: State, id: Text) -> SingleEntry by anyone {
  SingleEntry { bulletin: alert.in_force(db), entry: entry(id, access.listed_question(db, id)) }
}
