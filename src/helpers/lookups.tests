// What the server says now.
import calls { Seen }
import server/scenarios { TestClient, anonymous }
import ../../share/as_read { AnswerAsRead, QuestionAsRead }
import ../../share/levels { Level }
import ../board
import ../due_list
import ../workbench

// ## To the public

pub fn listed_texts() -> List<Text> {
  anonymous().send(Server.board.list()).entries.map(entry => entry.text)
}

pub fn followers_of(id: Str) -> Int { anonymous().send(Server.board.one(id)).entry.followers }

pub fn public_words(id: Str) -> Text? { anonymous().send(Server.board.one(id)).entry.answer?.text }

pub fn wording_of(id: Str) -> Text { anonymous().send(Server.board.one(id)).entry.text }

// Only staff can learn the count of rewordings, but no request that takes just a question needs it.
pub fn seen_question(id: Str) -> Seen<QuestionAsRead> {
  Seen.of(QuestionAsRead { id, wording: wording_of(id), rewordings: 0 })
}

// ## To staff

pub fn saved_answers(staff: TestClient, id: Str) -> List<AnswerAsRead> {
  staff.send(Server.workbench.one(id)).answers.map(answer => answer.as_read)
}

pub fn saved_answer(staff: TestClient, id: Str, level: Level) -> AnswerAsRead {
  found = saved_answers(staff, id).first_where(it => it.content.levels.has(level))
  found else panic("that level has no answer")
}

// Who last checked each level, answer by answer.
pub fn last_checkers(staff: TestClient, id: Str) -> List<Text> {
  bench = staff.send(Server.workbench.one(id))
  bench.answers.flat_map(answer => answer.checks.map(it => copy it.last.checker))
}

pub fn due_levels(staff: TestClient) -> List<Level> {
  staff.send(Server.due_list.list()).rows.map(it => it.check.level)
}
