// What the server says now.
import calls { Seen }
import server/scenarios { TestClient, anonymous }
import ../../share/answer_as_read { AnswerAsRead }
import ../../share/levels { Level }
import ../answers { SavedAnswer }
import ../board
import ../due_list
import ../questions { Asked }
import ../workbench

// ## To the public

pub fn listed_texts() -> List<Text> {
  anonymous().send(Server.board.list()).entries.map(entry => entry.text)
}

pub fn followers_of(id: Str) -> Int { anonymous().send(Server.board.one(id)).entry.followers }

pub fn public_words(id: Str) -> Text? { anonymous().send(Server.board.one(id)).entry.answer?.text }

pub fn as_read(id: Str) -> Seen<Asked> {
  Seen.of(Asked { id, text: anonymous().send(Server.board.one(id)).entry.text })
}

// ## To staff

pub fn saved_answers(staff: TestClient, id: Str) -> List<SavedAnswer> {
  staff.send(Server.workbench.one(id)).answers.map(answer => answer.saved)
}

pub fn saved_answer(staff: TestClient, id: Str, level: Level) -> SavedAnswer {
  found = saved_answers(staff, id).first_where(it => it.content.levels.has(level))
  found else panic("that level has no answer")
}

pub fn read_answer(staff: TestClient, id: Str, level: Level) -> AnswerAsRead {
  answers = staff.send(Server.workbench.one(id)).answers.map(it => it.as_read)
  answers.first_where(it => it.levels.has(level)) else panic("that level has no answer")
}

// Who last checked each level, answer by answer.
pub fn last_checkers(staff: TestClient, id: Str) -> List<Text> {
  bench = staff.send(Server.workbench.one(id))
  bench.answers.flat_map(answer => answer.checks.map(it => copy it.last.checker))
}

pub fn due_levels(staff: TestClient) -> List<Level> {
  staff.send(Server.due_list.list()).rows.map(it => it.check.level)
}
