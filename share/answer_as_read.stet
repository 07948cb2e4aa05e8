// All that someone relies on when they say that an answer still holds.
import ./levels { Level }

// The counts show a change even if it has since been undone. The last check is left out, so that a
// colleague's confirming stops nobody.
pub data AnswerAsRead {
  question_id: Text,
  wording: Text,
  rewordings: Int,
  number: Int,
  words: Text,
  levels: List<Level>,
  revision: Int,
  in_force: Level?,
  in_force_since: Int,  // The number of the record that brought that level in, or 0.
}

pub fn news_of_rewording(wording: Str) -> Text {
  "The question has been reworded. It now reads “{wording}”"
}

// Says what has changed, a line for each thing. It quotes new words, since a rewritten answer is no
// longer due, and so leaves the list that it was read in.
pub fn AnswerAsRead.news_since(self, seen: AnswerAsRead, are_words_unread: Bool = false) -> Text {
  has_new_words = are_words_unread or @words != seen.words
  var news = List<Text>()
  if @wording != seen.wording or @rewordings != seen.rewordings {
    news.push(news_of_rewording(@wording))
  }

  if has_new_words { news.push("The answer now reads “{@words}”") }
  if @levels != seen.levels {
    news.push("The answer is now for {levels.in_words(@levels)}.")
  }

  if @revision != seen.revision and not has_new_words and @levels == seen.levels {
    news.push("The answer was changed, and then changed back.")
  }

  if @in_force_since != seen.in_force_since and @in_force is some(level) {
    again = if @in_force == seen.in_force { " again" } else { "" }
    news.push("The level has changed, and is now {level.title}{again}.")
  }

  news.join("\n")
}
