// The public board. Its queries don't take the caller, so staff see just what a visitor does.
import ../share/topics { Topic }
import ./access { ShownEarlierWords, ShownAnswer }
import ./alert { Bulletin }
import ./due_rules { History }
import ./paging
import ./search
import ./state { Question, QuestionText, State }

pub data Entry {
  key id: Text,
  text: QuestionText,
  topic: Topic,
  asked_at: Moment,
  followers: Int,
  answer: ShownAnswer?,
}

// The level comes in the same reply as the questions, so that a screen can't pair one level's
// banner with another's answers.
pub data Board {
  bulletin: Bulletin?,
  entries: List<Entry>,
  total: Size,
  page: Size,
  page_count: Size,
}

pub data SingleEntry { bulletin: Bulletin?, entry: Entry, earlier_words: ShownEarlierWords? }

pub type Order = most_followed | newest

// The question is on the board, and its wording, its followers and its answer all belong together.
pub spec fn Entry.is_right(self, db: State) -> Bool {
  db.is_listed(@id)
    and db.questions.row(@id)?.text == @text
    and @followers == db.follows.count_in(:under(@id))
    and access.is_right_to_show(db, @id, @answer)
    and access.has_right_checks(db, @id, @answer)
}

// Nobody reads an answer under another level's banner.
pub spec fn Entry.suits(self, bulletin: Bulletin?) -> Bool {
  if @answer is some(shown) { bulletin?.level == shown.level }
}

pub fn entry(db: State, history: History, id: Str, question: Question) -> Entry {
  Question { text, topic, asked_at, .. } = question
  Entry {
    id,
    text,
    topic,
    asked_at,
    followers: access.follower_count(db, id),
    answer: access.public_answer(db, history, id),
  }
}

// The most followed come first, and then the oldest.
pub fn entries(db: State, history: History, questions: [(Text, Question)]) -> List<Entry> {
  oldest_first = questions.map(((id, question)) => entry(db, history, id, question))
  oldest_first.sorted_by(it => -it.followers)
}

// This is given only the public answer, so a search can't be used to guess at a prepared one.
fn Entry.has_all(self, keywords: [Text]) -> Bool {
  search.count_found(keywords, "{@text} {@answer?.text else ""}") == keywords.size
}

fn matching(db: State, keywords: [Text], topic: Topic?, order: Order) -> List<Entry> {
  claim every listed in result { listed.is_right(db) }

  var found = entries(db, due_rules.history(db), access.listed_questions(db))
    .filter(it => (topic is none or topic == it.topic) and it.has_all(keywords))
  if order is :newest { found.sort_by(it => -it.asked_at.ms()) }
  found
}

export query list(
  db: State,
  words: Text = "",
  topic: Topic? = none,
  order: Order = :most_followed,
  wanted_page: Int = 1,
) -> Board by anyone {
  claim succeeds
    and every listed in result.entries { listed.is_right(db) and listed.suits(result.bulletin) }

  found = matching(db, search.keywords(words), topic, order)
  page = paging.nearest(wanted_page, found.size)
  Board {
    bulletin: alert.in_force(db),
    entries: found[page.start..page.end],
    total: found.size,
    page: page.number,
    page_count: page.count,
  }
}

export query one(db: State, id: Text) -> SingleEntry by anyone {
  claim if succeeds {
    result.entry.is_right(db) and result.entry.suits(result.bulletin)
  }

  claim if succeeds {
    access.are_right_earlier_words(db, result.entry.id, result.earlier_words)
  }

  // Earlier words are never all that there is to read.
  claim if succeeds and result.earlier_words is not none { result.entry.answer is not none }

  kept_id = db.surviving_id(id)
  question = access.listed_question(db, kept_id)
  SingleEntry {
    bulletin: alert.in_force(db),
    entry: entry(db, due_rules.history(db), kept_id, question),
    earlier_words: access.public_earlier_words(db, kept_id),
  }
}
