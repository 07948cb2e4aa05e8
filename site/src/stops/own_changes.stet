// What this page has saved, so that it stops nothing here. Call a `note_` function once the server
// has accepted a change.
//
// A reply doesn't give the new counts, and the screen's may already include a colleague's change.
// So they're worked out here, from what the person had read.
import ../../../share/answer_content { Content }
import ../../../share/as_read { AnswerAsRead, LevelAsRead, QuestionAsRead }
import ../../../share/levels { Level }

pub type OwnChange =
  | reworded(question_id: Text, was: Text, now: Text)
  | wrote(question_id: Text, content: Content, revision: Int)
  | recorded(number: Int, level: Level)

var saved: List<OwnChange> = []

pub fn count() -> Size { @saved.size }

pub fn after_first(count: Size) -> List<OwnChange> { @saved[count..] }

pub fn note_rewording(seen: QuestionAsRead, wording: Text) {
  if wording != seen.wording { @saved.push(:reworded(seen.id, seen.wording, wording)) }
}

pub fn note_new_answer(question: QuestionAsRead, content: Content) {
  @saved.push(:wrote(question.id, content, as_read.first_revision))
}

// A save that changes nothing isn't counted.
pub fn note_edit(seen: AnswerAsRead, content: Content) {
  if content != seen.content {
    @saved.push(:wrote(seen.question.id, content, as_read.next_revision(seen.revision)))
  }
}

// Both parts keep the revision of the whole.
pub fn note_split(seen: AnswerAsRead, level: Level) {
  ticked = seen.content.levels
  for part in [ticked.filter(it => it == level), ticked.filter(it => it != level)] {
    @saved.push(:wrote(seen.question.id, Content { ..seen.content, levels: part }, seen.revision))
  }
}

pub fn note_record(seen: LevelAsRead, level: Level) {
  @saved.push(:recorded(as_read.next_record(seen.number), level))
}
