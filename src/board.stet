// The public board. Its queries don't take the caller, so staff see just what a visitor does.
import ../share/topics { Topic }
import ./access
import ./alert { Bulletin }
import ./state { Question, State }

pub data Entry { key id: Text, text: Text, topic: Topic, asked_at: Moment, followers: Int }

// The level comes in the same reply as the questions, so that a screen can't pair one level's
// banner with another's answers.
pub data Board { bulletin: Bulletin?, entries: List<Entry> }
pub data SingleEntry { bulletin: Bulletin?, entry: Entry }

pub fn entry(db: State, id: Str, question: Question) -> Entry {
  Question { text, topic, asked_at, .. } = question
  Entry { id, text, topic, asked_at, followers: access.follower_count(db, id) }
}

// The most followed come first, and then the oldest.
pub fn entries(db: State) -> List<Entry> {
  oldest_first = access.listed_questions(db).map(((id, question)) => entry(db, id, question))
  oldest_first.sorted_by(it => -it.followers)
}

export query list(db: State) -> Board by anyone {
  Board { bulletin: alert.in_force(db), entries: entries(db) }
}

export query one(db: State, id: Text) -> SingleEntry by anyone {
  SingleEntry { bulletin: alert.in_force(db), entry: entry(db, id, access.listed_question(db, id)) }
}
