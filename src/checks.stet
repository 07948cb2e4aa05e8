// The answers that are due for a check. Only staff may know. These queries take the time, so an
// open page has them run again every few seconds.
import server/backend { Now, Staff }
import ../share/answer_as_read { AnswerAsRead }
import ../share/levels { Level }
import ./access
import ./alert { Bulletin }
import ./answers { LevelCheck }
import ./due { History }
import ./state { Question, State }

pub data DueRow { answer: AnswerAsRead, check: LevelCheck, followers: Int }

pub data DueList {
  bulletin: Bulletin?,
  rows: List<DueRow>,
  total: Size,
  page: Size,
  page_count: Size,
}

// A row without its words, which are only fetched for one page.
data Due { question_id: Text, level: Level, followers: Int }

const page_size = 20

export query list(
  staff: Staff,
  db: State,
  now: Now,
  level: Level? = none,
  wanted_page: Int = 1,
) -> DueList {
  history = due.history(db)
  wanted = all_due(db, staff, history, now).filter(it => level is none or level == it.level)
  found = most_urgent_first(wanted, db.level())
  page_count = max(1, found.size.ceil_div(page_size))
  page = wanted_page.clamp(1, page_count)
  on_page = found[(page - 1) * page_size..min(page * page_size, found.size)]
  DueList {
    bulletin: alert.in_force(db),
    rows: on_page.map(it => row(db, staff, history, it, now)),
    total: found.size,
    page,
    page_count,
  }
}

// How many answers are due at each level, from Normal up. This is apart from coverage's queries, so
// that those are still only run after a save.
export query counts(staff: Staff, db: State, now: Now) -> List<Int> {
  found = all_due(db, staff, due.history(db), now)
  Level.all.map(level => found.count(it => it.level == level))
}

fn all_due(db: State, staff: Staff, history: History, now: Moment) -> List<Due> {
  access.listed_questions(db)
    .flat_map(((id, question)) => of_question(db, staff, history, id, question, now))
}

fn of_question(
  db: State,
  staff: Staff,
  history: History,
  id: Str,
  question: Question,
  now: Moment,
) -> List<Due> {
  (sheet, followers) = (access.sheet(db, staff, id), access.follower_count(db, id))
  levels = Level.all.filter(level => {
    reading = sheet.reading_at(level) else return false
    not history.reasons(level, reading.check, question.rewordings, now).is_empty()
  })

  levels.map(level => Due { question_id: id, level, followers })
}

fn most_urgent_first(found: [Due], in_force: Level?) -> List<Due> {
  found.sorted_by(
    it => (group(it.level, in_force), -it.followers, it.question_id[..], Int(it.level))
  )
}

fn group(level: Level, in_force: Level?) -> Int {
  if in_force == level {
    0
  } else if in_force?.above() == level or in_force?.below() == level {
    1
  } else {
    2
  }
}

fn row(db: State, staff: Staff, history: History, found: Due, now: Moment) -> DueRow {
  Due { question_id, level, followers } = found
  question = db.questions.get(question_id) else panic("it was found on the board")
  for number, answer in access.sheet(db, staff, question_id).answers {
    if not answer.holds_for(level) { continue }
    return DueRow {
      answer: answers.to_confirm(history, question_id, question, number, answer),
      check: answers.level_check(db, history, question, answer, level, now),
      followers,
    }
  }

  panic("a level that's due has an answer")
}
