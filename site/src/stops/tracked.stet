// What a press can rest on, and how to tell a colleague's change to it from the person's own.
import ../../../share/as_read { AnswerAsRead, LevelAsRead, QuestionAsRead }
import ./own_changes { OwnChange }

// An answer that has taken another's place is a replacement, and its words haven't been read.
pub data LastRead<T> { value: T, is_replacement: Bool = false }

pub trait Tracked: Owned + Copy + Equal {
  // Says what has changed, and is empty if nothing has.
  news(self, last: LastRead<Self>) -> Text uses nothing

  // Nobody is stopped by their own change, so this counts it as read.
  allow_for(self, own: OwnChange, edit last: LastRead<Self>) uses nothing
}

// `last`, once it allows for this page's changes after its first `own_before`.
pub fn with_own<T: Tracked>(shown: T, last: LastRead<T>, own_before: Size) -> LastRead<T> {
  var known = copy last
  for own in own_changes.after_first(own_before) { shown.allow_for(own, edit known) }
  known
}

pub QuestionAsRead is Tracked {
  fn news(self, last: LastRead<QuestionAsRead>) -> Text {
    if self == last.value { "" } else { as_read.news_of_rewording(@wording) }
  }

  fn allow_for(self, own: OwnChange, edit last: LastRead<QuestionAsRead>) {
    last.value = after_own(self, last.value, own)
  }
}

// What `seen` would be by now if `own` were the only change to it.
fn after_own(shown: QuestionAsRead, seen: QuestionAsRead, own: OwnChange) -> QuestionAsRead {
  :reworded(id, was, now) = own else return seen
  if id != seen.id or was != seen.wording { return seen }

  // A change of capitals isn't counted, so the count goes up by one at most.
  QuestionAsRead { id, wording: now, rewordings: min(seen.rewordings + 1, shown.rewordings) }
}

pub AnswerAsRead is Tracked {
  fn news(self, last: LastRead<AnswerAsRead>) -> Text {
    @news_since(last.value, are_words_unread: last.is_replacement)
  }

  fn allow_for(self, own: OwnChange, edit last: LastRead<AnswerAsRead>) {
    // Whoever saves an answer has read the words and levels that they replace.
    if own is :wrote(id, content, revision)
        and id == @question.id
        and content.levels.any(level => @content.levels.has(level)) {
      last = LastRead { value: AnswerAsRead { ..last.value, content, revision } }
    } else {
      last.value.question = after_own(@question, last.value.question, own)
    }
  }
}

pub LevelAsRead is Tracked {
  fn news(self, last: LastRead<LevelAsRead>) -> Text {
    if self == last.value { return "" }
    "Someone has recorded the level as {@level?.title else "none"}."
  }

  fn allow_for(self, own: OwnChange, edit last: LastRead<LevelAsRead>) {
    if own is :recorded(number, level) { last.value = LevelAsRead { number, level } }
  }
}

// ## What a form can edit

pub trait Edited: Tracked {
  // What has been read once the form's own stop has shown its part of the change.
  after_form_stop(self, known: Self) -> Self uses nothing
}

pub QuestionAsRead is Edited {
  fn after_form_stop(self, _known: QuestionAsRead) -> QuestionAsRead { self }
}

// An answer's editor doesn't show its question's change.
pub AnswerAsRead is Edited {
  fn after_form_stop(self, known: AnswerAsRead) -> AnswerAsRead {
    AnswerAsRead { ..known, content: @content, revision: @revision }
  }
}
