// What people do, as calls to the server. Each is made from a screen that's up to date.
import calls { Edit, Seen }
import server/scenarios { TestClient }
import ../../share/levels { Level }
import ../../share/topics { Topic }
import ../alert
import ../answer_sheet { Content }
import ../answers { SavedAnswer }
import ../board { Entry }
import ../questions { Asked, Wording }
import ../tidying
import ./lookups { as_read, read_answer, saved_answers }

pub fn set_level(officer: TestClient, level: Level, note: Str = "") {
  last_number = officer.send(Server.alert.to_replace())?.number else 0
  officer.send(Server.alert.record(Seen.of(last_number), level, note))
}

// ## Questions

// Asks a question, and returns its id.
pub fn asked(asker: TestClient, text: Str, topic: Topic = :other) -> Text {
  asker.send(Server.questions.ask(Wording { text, topic }))
}

pub fn reword_to(staff: TestClient, id: Str, text: Str) {
  Entry { text: old_text, topic, .. } = staff.send(Server.board.one(id)).entry
  change = Edit.of(Wording { text: old_text, topic }, Wording { text, topic })
  _ = staff.send(Server.tidying.reword(id, change))
}

pub fn merge(staff: TestClient, duplicate_id: Str, kept_id: Str) {
  staff.send(Server.tidying.merge(as_read(duplicate_id), as_read(kept_id)))
}

pub fn take_down(staff: TestClient, id: Str) { staff.send(Server.tidying.take_down(as_read(id))) }

// ## Answers

pub fn write_answer(scientist: TestClient, id: Str, text: Str, ticked: List<Level>) {
  scientist.send(Server.answers.add(as_read(id), Content { text, levels: ticked }))
}

pub fn rewrite(scientist: TestClient, id: Str, text: Str) {
  _ = scientist.send(rewriting(as_read(id), saved_answers(scientist, id)[0], text))
}

pub fn retick(scientist: TestClient, id: Str, ticked: List<Level>) {
  _ = scientist.send(reticking(as_read(id), saved_answers(scientist, id)[0], ticked))
}

pub fn confirm(staff: TestClient, id: Str, levels: List<Level>) {
  staff.send(Server.answers.confirm(Seen.of(read_answer(staff, id, levels[0])), levels))
}

// ## Calls to send later, or at the same moment as others

// The call that changes an answer's levels, and leaves its text alone.
pub fn reticking(
  question: Seen<Asked>,
  saved: SavedAnswer,
  ticked: List<Level>,
) -> calls.ExportCall<Content> {
  change = Edit.of(saved.content, Content { ..saved.content, levels: ticked })
  Server.answers.update(question, saved.number, change)
}

// The call that changes an answer's text, and leaves its levels alone.
pub fn rewriting(
  question: Seen<Asked>,
  saved: SavedAnswer,
  text: Str,
) -> calls.ExportCall<Content> {
  change = Edit.of(saved.content, Content { ..saved.content, text })
  Server.answers.update(question, saved.number, change)
}
