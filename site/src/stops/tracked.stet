// What a press can rest on, and how to tell a colleague's change to it from the person's own.
import calls { Seen }
import ../../../share/as_read { AnswerAsRead, QuestionAsRead }
import ../../../share/answer_content { Content }
import ../../../share/levels { Level }

// What this page has saved.
pub type OwnChange =
  | reworded(question_id: Text, was: Text, now: Text)
  | wrote(question_id: Text, content: Content, revision: Int)
  | recorded(LevelAsRead)

// An answer that has taken another's place is a replacement, and its words haven't been read.
pub data LastRead<T> { value: T, is_replacement: Bool = false }

pub trait Tracked: Owned + Copy + Equal {
  // Says what has changed, and is empty if nothing has.
  news(self, last: LastRead<Self>) -> Text uses nothing

  // Nobody is stopped by their own change, so this counts it as read.
  allow_for(self, own: OwnChange, edit last: LastRead<Self>) uses nothing
}

pub QuestionAsRead is Tracked {
  fn news(self, last: LastRead<QuestionAsRead>) -> Text {
    if self == last.value { "" } else { as_read.news_of_rewording(@wording) }
  }

  fn allow_for(self, own: OwnChange, edit last: LastRead<QuestionAsRead>) {
    last.value = after_own(self, last.value, own)
  }
}

// What `seen` would be by now if `own` were the only change to it.
fn after_own(shown: QuestionAsRead, seen: QuestionAsRead, own: OwnChange) -> QuestionAsRead {
  :reworded(id, was, now) = own else return seen
  if id != seen.id or was != seen.wording { return seen }

  // A change of capitals isn't counted, so the count goes up by one at most.
  QuestionAsRead { id, wording: now, rewordings: min(seen.rewordings + 1, shown.rewordings) }
}

pub AnswerAsRead is Tracked {
  fn news(self, last: LastRead<AnswerAsRead>) -> Text {
    @news_since(last.value, are_words_unread: last.is_replacement)
  }

  fn allow_for(self, own: OwnChange, edit last: LastRead<AnswerAsRead>) {
    // Whoever saves an answer has read the words and levels that they replace.
    if own is :wrote(id, content, revision)
        and id == @question.id
        and content.levels.any(level => @content.levels.has(level)) {
      last = LastRead { value: AnswerAsRead { ..last.value, content, revision } }
    } else {
      last.value.question = after_own(@question, last.value.question, own)
    }
  }
}

// The latest record of the level. Its number is 0 if there's none.
pub data LevelAsRead { number: Int, level: Level? }

pub LevelAsRead is Tracked {
  fn news(self, last: LastRead<LevelAsRead>) -> Text {
    if self == last.value { return "" }
    "Someone has recorded the level as {@level?.title else "none"}."
  }

  fn allow_for(self, own: OwnChange, edit last: LastRead<LevelAsRead>) {
    if own is :recorded(record) { last.value = record }
  }
}

// ## What the server is sent to check
// Call these only with what a watch's `check` has returned.

// allow(unchecked-edit): unread_changes.watch stops a press that a refresh has overtaken.
pub fn to_check<T: Copy>(value: T) -> Seen<T> { Seen.of(value) }
