// A question, an answer and the level as staff read them. Whatever they then decide rests on one of
// these, which the page compares with what it shows, and sends back for the server to compare too.
//
// `rewordings` and `revision` show a change even if it has since been undone. The page always
// compares them. The server compares them, and an answer's level in force, only for "Still holds".
import ./answer_content { Content }
import ./levels { Level }

pub data QuestionAsRead { id: Text, wording: Text, rewordings: Int }

// The last check is left out, so that a colleague's confirming stops nobody.
pub data AnswerAsRead {
  question: QuestionAsRead,
  number: Int,
  content: Content,
  revision: Int,
  in_force: Level?,
  in_force_since: Int,  // The number of the record that brought that level in, or 0.
}

// The latest record of the level. Its number is 0 if there's none.
pub data LevelAsRead { number: Int, level: Level? }

// The server counts by these, and so does a page that has to recognize its own change.
pub const first_revision = 0

pub fn next_revision(revision: Int) -> Int { revision + 1 }
pub fn next_record(number: Int) -> Int { number + 1 }

// For editing, splitting and deleting, which a move of the level doesn't stop.
pub fn AnswerAsRead.at_any_level(self) -> AnswerAsRead {
  AnswerAsRead { ..self, in_force: none, in_force_since: 0 }
}

// A merge rests on two wordings. If it's stopped by the kept question's, this is the stop's
// `field`.
pub const kept_wording_field = "kept_wording"

pub fn news_of_rewording(wording: Str) -> Text {
  "The question has been reworded. It now reads “{wording}”"
}

// Says what has changed, a line for each thing. It quotes new words, since a rewritten answer is no
// longer due, and so leaves the list that it was read in.
pub fn AnswerAsRead.news_since(self, seen: AnswerAsRead, are_words_unread: Bool = false) -> Text {
  has_new_words = are_words_unread or @content.text != seen.content.text
  has_new_levels = @content.levels != seen.content.levels
  var news = List<Text>()
  if @question != seen.question { news.push(news_of_rewording(@question.wording)) }
  if has_new_words { news.push("The answer now reads “{@content.text}”") }
  if has_new_levels {
    news.push("The answer is now for {levels.in_words(@content.levels)}.")
  }

  if @revision != seen.revision and not has_new_words and not has_new_levels {
    news.push("The answer was changed, and then changed back.")
  }

  if @in_force_since != seen.in_force_since and @in_force is some(level) {
    again = if @in_force == seen.in_force { " again" } else { "" }
    news.push("The level has changed, and is now {level.title}{again}.")
  }

  news.join("\n")
}
