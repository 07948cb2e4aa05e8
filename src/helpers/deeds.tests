// What people do, as calls to the server. Each is made from a screen that's up to date.
import calls { Edit, Seen }
import server/scenarios { TestClient }
import ../../share/answer_content { Content }
import ../../share/levels { Level }
import ../../share/topics { Topic }
import ../alert
import ../answers { SavedAnswer }
import ../board { Entry }
import ../checks
import ../questions { Wording }
import ../tidying
import ./lookups { as_read, read_answer, saved_answer }

pub fn set_level(officer: TestClient, level: Level, note: Str = "") {
  last_number = officer.send(Server.alert.to_replace())?.number else 0
  officer.send(Server.alert.record(Seen.of(last_number), level, note))
}

// ## Questions

// Asks a question, and returns its id.
pub fn asked(asker: TestClient, text: Str, topic: Topic = :other) -> Text {
  asker.send(Server.questions.ask(Wording { text, topic }))
}

pub fn reword_to(staff: TestClient, id: Str, text: Str) {
  Entry { text: old_text, topic, .. } = staff.send(Server.board.one(id)).entry
  change = Edit.of(Wording { text: old_text, topic }, Wording { text, topic })
  _ = staff.send(Server.tidying.reword(id, change))
}

pub fn merge(staff: TestClient, duplicate_id: Str, kept_id: Str) {
  staff.send(Server.tidying.merge(as_read(duplicate_id), as_read(kept_id)))
}

pub fn take_down(staff: TestClient, id: Str) { staff.send(Server.tidying.take_down(as_read(id))) }

pub fn put_back(staff: TestClient, id: Str) { staff.send(Server.tidying.put_back(id)) }

// ## Answers

pub fn write_answer(scientist: TestClient, id: Str, text: Str, ticked: List<Level>) {
  scientist.send(Server.answers.add(as_read(id), Content { text, levels: ticked }))
}

// These pick an answer by one of its levels.
pub fn rewrite(scientist: TestClient, id: Str, level: Level, text: Str) {
  _ = scientist.send(rewriting(saved_answer(scientist, id, level), text))
}

pub fn retick(scientist: TestClient, id: Str, level: Level, ticked: List<Level>) {
  _ = scientist.send(reticking(saved_answer(scientist, id, level), ticked))
}

pub fn split_off(scientist: TestClient, id: Str, level: Level) {
  scientist.send(Server.answers.split_off(Seen.of(saved_answer(scientist, id, level)), level))
}

pub fn delete_answer(scientist: TestClient, id: Str, level: Level) {
  scientist.send(Server.answers.delete(Seen.of(saved_answer(scientist, id, level))))
}

pub fn confirm(staff: TestClient, id: Str, levels: List<Level>) {
  staff.send(Server.checks.confirm(Seen.of(read_answer(staff, id, levels[0])), levels))
}

// ## Calls to send later, or at the same moment as others

pub fn editing(saved: SavedAnswer, content: Content) -> calls.ExportCall<Content> {
  Server.answers.update(Seen.of(saved.question), saved.number, Edit.of(saved.content, content))
}

pub fn rewriting(saved: SavedAnswer, text: Str) -> calls.ExportCall<Content> {
  editing(saved, Content { ..saved.content, text })
}

pub fn reticking(saved: SavedAnswer, ticked: List<Level>) -> calls.ExportCall<Content> {
  editing(saved, Content { ..saved.content, levels: ticked })
}
