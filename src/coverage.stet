// Which questions have no answer at which levels. Only staff may know.
import server/backend { Staff }
import ../share/levels { Level }
import ../share/topics { Topic }
import ./access
import ./board { Entry }
import ./state { Question, State }

pub data Coverage { key id: Text, text: Text, topic: Topic, followers: Int, missing: List<Level> }

// Both lists are empty until a level has been recorded.
pub data Readiness {
  level: Level?,
  unanswered_now: List<Coverage> = [],
  unanswered_after_a_step: List<Coverage> = [],
}

export query list(staff: Staff, db: State) -> List<Coverage> {
  most_followed_first(of_every_question(db, staff))
}

// The board as it would be at this level.
export query preview(staff: Staff, db: State, level: Level) -> List<Entry> {
  var entries = board.entries(db, access.listed_questions(db))
  for edit entry in entries {
    entry.answer = access.previewed_answer(db, staff, entry.id, level)
  }

  entries
}

export query readiness(staff: Staff, db: State) -> Readiness {
  level = db.level() else return Readiness { level: none }
  questions = of_every_question(db, staff)
  Readiness {
    level,
    unanswered_now: most_followed_first(questions.filter(it => it.missing.has(level))),
    unanswered_after_a_step: unanswered_after_a_step(questions, level),
  }
}

fn unanswered_after_a_step(questions: [Coverage], level: Level) -> List<Coverage> {
  claim is_permutation(result, questions.filter(it => is_missing_next_to(it, level)))
  claim every i in 1..result.size { result[i - 1].followers >= result[i].followers }

  most_followed_first(
    questions.filter(it => it.missing.any(gap => level.above() == gap or level.below() == gap))
  )
}

spec fn is_missing_next_to(question: Coverage, level: Level) -> Bool {
  any gap in question.missing { (Int(gap) - Int(level)).abs() == 1 }
}

// The sort is stable, so the oldest comes first among equals.
fn most_followed_first(questions: [Coverage]) -> List<Coverage> {
  questions.sorted_by(it => -it.followers)
}

fn of_every_question(db: State, staff: Staff) -> List<Coverage> {
  access.listed_questions(db).map(((id, question)) => of_question(db, staff, id, question))
}

fn of_question(db: State, staff: Staff, id: Str, question: Question) -> Coverage {
  spec written = access.sheet(db, staff, id).answers
  claim every level: Level {
    result.missing.has(level) == every _, answer in written { not answer.holds_for(level) }
  }

  // Staff aren't told that a level is covered if the public would then find no answer.
  claim every level: Level {
    if db.level() == level {
      result.missing.has(level) == (access.public_answer(db, id) is none)
    }
  }

  sheet = access.sheet(db, staff, id)
  Coverage {
    id,
    text: question.text,
    topic: question.topic,
    followers: access.follower_count(db, id),
    missing: Level.all.filter(level => sheet.answer_for(level) is none),
  }
}
