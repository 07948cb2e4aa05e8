// What people do, as calls to the server. Each is made from a screen that's up to date.
import calls { Edit, Seen }
import server/scenarios { TestClient }
import ../../share/answer_content { Content }
import ../../share/as_read { AnswerAsRead }
import ../../share/levels { Level }
import ../../share/topics { Topic }
import ../alert
import ../answers
import ../board { Entry }
import ../checks
import ../questions { Wording }
import ../tidying
import ./lookups { saved_answer, seen_question, wording_of }

pub fn set_level(officer: TestClient, level: Level, note: Str = "") {
  last_number = officer.send(Server.alert.to_replace())?.number else 0
  officer.send(Server.alert.record(Seen.of(last_number), level, note))
}

// ## Questions

// Asks a question, and returns its id.
pub fn asked(asker: TestClient, text: Str, topic: Topic = :other) -> Text {
  asker.send(Server.questions.ask(Wording { text, topic }))
}

pub fn reword_to(staff: TestClient, id: Str, text: Str) {
  Entry { text: old_text, topic, .. } = staff.send(Server.board.one(id)).entry
  change = Edit.of(Wording { text: old_text, topic }, Wording { text, topic })
  _ = staff.send(Server.tidying.reword(id, change))
}

pub fn merge(staff: TestClient, duplicate_id: Str, kept_id: Str) {
  staff.send(merging(duplicate_id, kept_id))
}

pub fn take_down(staff: TestClient, id: Str) {
  staff.send(Server.tidying.take_down(seen_question(id)))
}

pub fn put_back(staff: TestClient, id: Str) { staff.send(Server.tidying.put_back(id)) }

// ## Answers

pub fn write_answer(scientist: TestClient, id: Str, text: Str, ticked: List<Level>) {
  scientist.send(Server.answers.add(seen_question(id), Content { text, levels: ticked }))
}

// These pick an answer by one of its levels.
pub fn rewrite(scientist: TestClient, id: Str, level: Level, text: Str) {
  _ = scientist.send(rewriting(saved_answer(scientist, id, level), text))
}

pub fn retick(scientist: TestClient, id: Str, level: Level, ticked: List<Level>) {
  _ = scientist.send(reticking(saved_answer(scientist, id, level), ticked))
}

pub fn split_off(scientist: TestClient, id: Str, level: Level) {
  scientist.send(Server.answers.split_off(Seen.of(saved_answer(scientist, id, level)), level))
}

pub fn delete_answer(scientist: TestClient, id: Str, level: Level) {
  scientist.send(Server.answers.delete(Seen.of(saved_answer(scientist, id, level))))
}

pub fn confirm(staff: TestClient, id: Str, levels: List<Level>) {
  staff.send(Server.checks.confirm(Seen.of(saved_answer(staff, id, levels[0])), levels))
}

// ## Calls to send later, or at the same moment as others

pub fn merging(duplicate_id: Str, kept_id: Str) -> calls.ExportCall<()> {
  Server.tidying.merge(seen_question(duplicate_id), kept_id, Seen.of(wording_of(kept_id)))
}

pub fn editing(saved: AnswerAsRead, content: Content) -> calls.ExportCall<Content> {
  Server.answers.update(Seen.of(saved.question), saved.number, Edit.of(saved.content, content))
}

pub fn rewriting(saved: AnswerAsRead, text: Str) -> calls.ExportCall<Content> {
  editing(saved, Content { ..saved.content, text })
}

pub fn reticking(saved: AnswerAsRead, ticked: List<Level>) -> calls.ExportCall<Content> {
  editing(saved, Content { ..saved.content, levels: ticked })
}
