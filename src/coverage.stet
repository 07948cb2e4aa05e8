// Which questions have no answer at which levels. Only staff may know.
import server/backend { Staff }
import ../share/levels { Level }
import ../share/topics { Topic }
import ./access
import ./alert { Bulletin }
import ./board { Entry }
import ./due_rules
import ./state { Question, State }

pub data Coverage { key id: Text, text: Text, topic: Topic, followers: Int, missing: List<Level> }

// Both lists are empty until a level has been recorded.
pub data Readiness {
  bulletin: Bulletin?,
  unanswered_now: List<Coverage> = [],
  unanswered_after_a_step: List<Coverage> = [],
}

// The claims below are in these terms, which read the saved rows for themselves.
spec fn lacks_answer(db: State, id: Str, level: Level) -> Bool {
  every _, answer in access.open_sheet(db, id).answers { not answer.holds_for(level) }
}

spec fn Coverage.is_true(self, db: State) -> Bool {
  db.questions.row(@id) is some(saved)
    and saved.status is :listed
    and @text == saved.text
    and @topic == saved.topic
    and @followers == db.follows.count_in(:under(@id))
    and every level: Level { @missing.has(level) == lacks_answer(db, @id, level) }
}

// Ids are given out in order, so the lower is the older. This also rules out a repeat.
spec fn Coverage.comes_before(self, other: Coverage) -> Bool {
  @followers > other.followers or (@followers == other.followers and @id < other.id)
}

spec fn is_true_and_in_order(db: State, listed: [Coverage]) -> Bool {
  every question in listed { question.is_true(db) }
    and every i in 1..listed.size { listed[i - 1].comes_before(listed[i]) }
}

spec fn has_id(listed: [Coverage], id: Str) -> Bool {
  any question in listed { question.id == id }
}

// The list has every question on the board that lacks an answer at a wanted level, and no other.
spec fn has_just_those_lacking(
  db: State,
  listed: [Coverage],
  is_wanted: fn(Level) -> Bool,
) -> Bool {
  every question in listed {
    any level: Level { is_wanted(level) and lacks_answer(db, question.id, level) }
  }
    and every id: Text {
      every level: Level {
        if db.is_listed(id) and is_wanted(level) and lacks_answer(db, id, level) {
          has_id(listed, id)
        }
      }
    }
}

export query list(staff: Staff, db: State) -> List<Coverage> {
  claim succeeds and is_true_and_in_order(db, result)
  claim succeeds and every id: Text { has_id(result, id) == db.is_listed(id) }

  most_followed_first(of_every_question(db, staff))
}

// The board as it would be at this level.
export query preview(staff: Staff, db: State, level: Level) -> List<Entry> {
  history = due_rules.history(db)
  var entries = board.entries(db, history, access.listed_questions(db))
  for edit entry in entries {
    entry.answer = access.previewed_answer(db, staff, history, entry.id, level)
  }

  entries
}

export query readiness(staff: Staff, db: State) -> Readiness {
  claim succeeds and result.bulletin?.level == db.level_records.row(db.level_records.size())?.level
  claim succeeds and is_true_and_in_order(db, result.unanswered_after_a_step)
  claim succeeds and is_true_and_in_order(db, result.unanswered_now)
  claim succeeds
    and if result.bulletin?.level is some(now) {
      has_just_those_lacking(
        db,
        result.unanswered_after_a_step,
        other => (Int(other) - Int(now)).abs() == 1,
      ) and has_just_those_lacking(db, result.unanswered_now, other => other == now)
    } else {
      result.unanswered_after_a_step.is_empty() and result.unanswered_now.is_empty()
    }

  bulletin = alert.in_force(db)
  level = bulletin?.level else return Readiness { bulletin }
  questions = of_every_question(db, staff)
  after_a_step = unanswered_after_a_step(questions, level)
  prove has_just_those_lacking(db, after_a_step, other => (Int(other) - Int(level)).abs() == 1)
  Readiness {
    bulletin,
    unanswered_now: most_followed_first(questions.filter(it => it.missing.has(level))),
    unanswered_after_a_step: after_a_step,
  }
}

fn unanswered_after_a_step(questions: [Coverage], level: Level) -> List<Coverage> {
  proved require is_oldest_first(questions)
  claim is_permutation(result, questions.filter(it => is_missing_next_to(it, level)))
  claim every i in 1..result.size { result[i - 1].comes_before(result[i]) }

  most_followed_first(
    questions.filter(it => it.missing.any(gap => level.above() == gap or level.below() == gap))
  )
}

spec fn is_missing_next_to(question: Coverage, level: Level) -> Bool {
  any gap in question.missing { (Int(gap) - Int(level)).abs() == 1 }
}

spec fn is_oldest_first(questions: [Coverage]) -> Bool {
  every j in 0..questions.size {
    every i in 0..j { questions[i].id < questions[j].id }
  }
}

// The sort is stable, so the oldest comes first among equals.
fn most_followed_first(questions: [Coverage]) -> List<Coverage> {
  proved require is_oldest_first(questions)
  claim is_permutation(result, questions)
  claim every i in 1..result.size { result[i - 1].comes_before(result[i]) }

  questions.sorted_by(it => -it.followers)
}

fn of_every_question(db: State, staff: Staff) -> List<Coverage> {
  claim is_oldest_first(result) and every question in result { question.is_true(db) }
  claim every id: Text { has_id(result, id) == db.is_listed(id) }

  access.listed_questions(db).map(((id, question)) => of_question(db, staff, id, question))
}

fn of_question(db: State, staff: Staff, id: Str, question: Question) -> Coverage {
  claim result.id == id and result.text == question.text and result.topic == question.topic
  claim result.followers == db.follows.count_in(:under(id))
  spec written = access.sheet(db, staff, id).answers
  claim every level: Level {
    result.missing.has(level) == every _, answer in written { not answer.holds_for(level) }
  }

  // Staff aren't told that a level is covered if the public would then find no answer.
  claim every level: Level {
    if db.level() == level {
      result.missing.has(level) == (access.public_answer(db, due_rules.history(db), id) is none)
    }
  }

  sheet = access.sheet(db, staff, id)
  Coverage {
    id,
    text: question.text,
    topic: question.topic,
    followers: access.follower_count(db, id),
    missing: Level.all.filter(level => sheet.answer_for(level) is none),
  }
}
