// The answers that are due for a check. Only staff may know. These queries take the time, so an
// open page has them run again every few seconds.
import server/backend { Now, Staff }
import ../share/as_read { AnswerAsRead }
import ../share/levels { Level }
import ../share/reasons { Reason }
import ./access
import ./alert { Bulletin }
import ./answer_sheet { Sheet }
import ./answers
import ./checks { LevelCheck }
import ./due_rules { History }
import ./paging
import ./state { Question, State }

pub data DueRow { answer: AnswerAsRead, check: LevelCheck, followers: Int }

pub data DueList {
  bulletin: Bulletin?,
  rows: List<DueRow>,
  total: Size,
  page: Size,
  page_count: Size,
}

// A row without its words, which are only fetched for one page.
data Due { question_id: Text, level: Level, followers: Int }

// The claims below are in these terms, which read the saved rows for themselves.
spec fn has_reason(db: State, id: Str, level: Level, reason: Reason, now: Moment) -> Bool {
  db.questions.row(id) is some(question)
    and access.open_sheet(db, id).reading_at(level) is some(reading)
    and due_rules.applies(db.level_records, reason, level, reading.check, question.rewordings, now)
}

spec fn is_due(db: State, id: Str, level: Level, now: Moment) -> Bool {
  db.is_listed(id) and any reason: Reason { has_reason(db, id, level, reason, now) }
}

spec fn Due.is_true(self, db: State, now: Moment) -> Bool {
  is_due(db, @question_id, @level, now) and @followers == db.follows.count_in(:under(@question_id))
}

spec fn has_row(found: [Due], id: Str, level: Level) -> Bool {
  any it in found { it.question_id == id and it.level == level }
}

// Two steps or more count the same, and so do all the levels until one has been recorded.
spec fn steps_away(level: Level, in_force: Level?) -> Int {
  if in_force is some(current) { min(2, (Int(level) - Int(current)).abs()) } else { 2 }
}

// Ids are given out in order, so the lower is the older. This also rules out a repeat.
spec fn Due.comes_before(self, other: Due, in_force: Level?) -> Bool {
  (own_steps, other_steps) = (steps_away(@level, in_force), steps_away(other.level, in_force))
  if own_steps != other_steps { return own_steps < other_steps }
  if @followers != other.followers { return @followers > other.followers }
  @is_earlier_than(other)
}

spec fn Due.is_earlier_than(self, other: Due) -> Bool {
  @question_id < other.question_id
    or (@question_id == other.question_id and Int(@level) < Int(other.level))
}

spec fn is_oldest_first(found: [Due]) -> Bool {
  every j in 0..found.size {
    every i in 0..j { found[i].is_earlier_than(found[j]) }
  }
}

spec fn DueRow.shows(self, db: State, found: Due, now: Moment) -> Bool {
  @answer.question.id == found.question_id
    and @check.level == found.level
    and @followers == found.followers
    and @answer.content.levels.has(found.level)
    and checks.is_still_true(db, @answer)
    and every reason: Reason {
      @check.reasons.has(reason) == has_reason(db, found.question_id, found.level, reason, now)
    }
}

export query list(
  staff: Staff,
  db: State,
  now: Now,
  level: Level? = none,
  wanted_page: Int = 1,
) -> DueList {
  // Each page is the next 20 rows of the whole list.
  spec whole = whole_list(db, staff, due_rules.history(db), level, now)
  claim succeeds
    and result.total == whole.size
    and result.page_count == max(1, (whole.size + 19) / 20)
  claim succeeds and result.page == max(1, min(wanted_page, result.page_count))
  claim succeeds and result.rows.size == min(20, whole.size - (result.page - 1) * 20)
  claim succeeds and every i in 0..result.rows.size {
    result.rows[i].shows(db, whole[(result.page - 1) * 20 + i], now)
  }

  history = due_rules.history(db)
  found = whole_list(db, staff, history, level, now)
  page = paging.nearest(wanted_page, found.size)
  DueList {
    bulletin: alert.in_force(db),
    rows: found[page.start..page.end].map(it => row(db, staff, history, it, now)),
    total: found.size,
    page: page.number,
    page_count: page.count,
  }
}

// How many answers are due at each level, from Normal up. This is apart from coverage's queries, so
// that those are still only run after a save.
export query counts(staff: Staff, db: State, now: Now) -> List<Int> {
  claim succeeds and result.size == Level.all.size and every level: Level {
    if whole_list(db, staff, due_rules.history(db), level, now) returns listed {
      result[Int(level)] == listed.size
    }
  }

  found = all_due(db, staff, due_rules.history(db), now)
  Level.all.map(level => found.count(it => it.level == level))
}

// It has every due answer on the board at the wanted level, or at all of them, and no other.
fn whole_list(db: State, staff: Staff, history: History, wanted: Level?, now: Moment) -> List<Due> {
  proved require history.is_of(db.level_records)
  claim every it in result {
    it.is_true(db, now) and (wanted is none or wanted == it.level)
  }

  claim every id: Text {
    every level: Level {
      if is_due(db, id, level, now) and (wanted is none or wanted == level) {
        has_row(result, id, level)
      }
    }
  }

  claim every i in 1..result.size { result[i - 1].comes_before(result[i], db.level()) }
  claim if wanted is some(level) {
    result.size == all_due(db, staff, history, now).count(it => it.level == level)
  }

  all = all_due(db, staff, history, now)
  found = all.filter(it => wanted is none or wanted == it.level)
  prove if wanted is some(level) { found.size == all.count(it => it.level == level) }
  most_urgent_first(found, db.level())
}

fn all_due(db: State, staff: Staff, history: History, now: Moment) -> List<Due> {
  proved require history.is_of(db.level_records)
  claim is_oldest_first(result) and every it in result { it.is_true(db, now) }
  claim every id: Text {
    every level: Level {
      if is_due(db, id, level, now) { has_row(result, id, level) }
    }
  }

  questions = access.listed_questions(db)
  var found = List<Due>()
  for done, (id, question) in questions {
    invariant is_oldest_first(found) and every it in found { it.is_true(db, now) }
    invariant every it in found { done > 0 and it.question_id <= questions[done - 1].0 }
    invariant every i in 0..done {
      every level: Level {
        if is_due(db, questions[i].0, level, now) { has_row(found, questions[i].0, level) }
      }
    }

    found.append(of_question(db, staff, history, id, question, now))
  }

  found
}

fn of_question(
  db: State,
  staff: Staff,
  history: History,
  id: Str,
  question: Question,
  now: Moment,
) -> List<Due> {
  proved require history.is_of(db.level_records)
  proved require db.questions.row(id) == question and question.status is :listed
  claim is_oldest_first(result)
    and every it in result { it.question_id == id and it.is_true(db, now) }
  claim every level: Level {
    if is_due(db, id, level, now) { has_row(result, id, level) }
  }

  (sheet, followers) = (access.sheet(db, staff, id), access.follower_count(db, id))
  levels = Level.all.filter(level => needs_check(history, sheet, question, level, now))
  levels.map(level => Due { question_id: id, level, followers })
}

fn needs_check(
  history: History,
  sheet: Sheet,
  question: Question,
  level: Level,
  now: Moment,
) -> Bool {
  claim every records: due_rules.LevelRecords {
    if history.is_of(records) {
      result
        == (sheet.reading_at(level) is some(reading) and any reason: Reason {
          due_rules.applies(records, reason, level, reading.check, question.rewordings, now)
        })
    }
  }

  reading = sheet.reading_at(level) else return false
  not history.reasons(level, reading.check, question.rewordings, now).is_empty()
}

fn most_urgent_first(found: [Due], in_force: Level?) -> List<Due> {
  proved require is_oldest_first(found)
  claim is_permutation(result, found)
  claim every i in 1..result.size { result[i - 1].comes_before(result[i], in_force) }

  found.sorted_by(
    it => (group(it.level, in_force), -it.followers, it.question_id[..], Int(it.level))
  )
}

fn group(level: Level, in_force: Level?) -> Int {
  if in_force == level {
    0
  } else if in_force?.above() == level or in_force?.below() == level {
    1
  } else {
    2
  }
}

fn row(db: State, staff: Staff, history: History, found: Due, now: Moment) -> DueRow {
  proved require history.is_of(db.level_records) and db.is_listed(found.question_id)
  claim result.shows(db, found, now)

  Due { question_id, level, followers } = found
  question = db.questions.get(question_id) else panic("it was found on the board")
  for number, answer in access.sheet(db, staff, question_id).answers {
    if not answer.holds_for(level) { continue }
    return DueRow {
      answer: answers.to_read(history, question_id, question, number, answer),
      check: checks.level_check(db, history, question, answer, level, now),
      followers,
    }
  }

  panic("a level that's due has an answer")
}
