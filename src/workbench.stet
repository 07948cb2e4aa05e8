// What a question's desk page shows, which only staff may see.
import server/backend { Now, Staff }
import ../share/as_read { AnswerAsRead, QuestionAsRead }
import ../share/levels { Level }
import ./access { Asker }
import ./account
import ./alert { Bulletin }
import ./answers
import ./board { Entry }
import ./checks { LevelCheck }
import ./due_rules
import ./questions
import ./state { State }

pub data SignedAnswer {
  as_read: AnswerAsRead,
  author: Text,
  saved_at: Moment,
  checks: List<LevelCheck>,
}

pub data Workbench {
  bulletin: Bulletin?,
  entry: Entry,
  question: QuestionAsRead,
  asker: Asker,
  answers: List<SignedAnswer>,
}

// A question with all of its answers, from the calmest level up.
export query one(staff: Staff, db: State, now: Now, id: Text) -> Workbench {
  (question, history) = (access.listed_question(db, id), due_rules.history(db))
  var signed = access.sheet(db, staff, id).answers.map((number, answer) => SignedAnswer {
    as_read: answers.to_read(history, id, question, number, answer),
    author: account.name_of(db, answer.author_id),
    saved_at: answer.saved_at,
    checks: Level.all
      .filter(level => answer.holds_for(level))
      .map(level => checks.level_check(db, history, question, answer, level, now)),
  })

  signed.sort_by(it => it.as_read.content.levels.map(level => level.number()).sorted())
  Workbench {
    bulletin: alert.in_force(db),
    entry: board.entry(db, history, id, question),
    question: questions.to_read(id, question),
    asker: access.asker(db, staff, question),
    answers: signed,
  }
}
