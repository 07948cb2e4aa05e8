// What a question's desk page shows, which only staff may see.
import server/backend { Now, Staff }
import ../share/answer_as_read { AnswerAsRead }
import ../share/levels { Level }
import ./access { Asker }
import ./account
import ./alert { Bulletin }
import ./answers { SavedAnswer }
import ./board { Entry }
import ./checks { LevelCheck }
import ./due_rules
import ./questions { Asked }
import ./state { State }

pub data SignedAnswer {
  saved: SavedAnswer,
  author: Text,
  saved_at: Moment,
  checks: List<LevelCheck>,
  as_read: AnswerAsRead,
}

pub data Workbench {
  bulletin: Bulletin?,
  entry: Entry,
  rewordings: Int = 0,
  asker: Asker,
  answers: List<SignedAnswer>,
}

// A question with all of its answers, from the calmest level up.
export query one(staff: Staff, db: State, now: Now, id: Text) -> Workbench {
  (question, history) = (access.listed_question(db, id), due_rules.history(db))
  var signed = access.sheet(db, staff, id).answers.map((number, answer) => SignedAnswer {
    saved: SavedAnswer {
      question: Asked { id, text: question.text },
      number,
      content: answer.content,
    },
    author: account.name_of(db, answer.author_id),
    saved_at: answer.saved_at,
    checks: Level.all
      .filter(level => answer.holds_for(level))
      .map(level => checks.level_check(db, history, question, answer, level, now)),
    as_read: answers.to_confirm(history, id, question, number, answer),
  })

  signed.sort_by(it => it.saved.content.levels.map(level => level.number()).sorted())
  Workbench {
    bulletin: alert.in_force(db),
    entry: board.entry(db, history, id, question),
    rewordings: question.rewordings,
    asker: access.asker(db, staff, question),
    answers: signed,
  }
}
