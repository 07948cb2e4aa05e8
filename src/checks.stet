// A level's last check as staff see it, and "Still holds", which gives it a new one. Writing an
// answer checks it too, in answers.stet, and due_rules.stet says when a check is due.
import calls { Seen }
import server/backend { Staff, Tx }
import ../share/as_read { AnswerAsRead }
import ../share/answer_content { Levels }
import ../share/levels { Level }
import ../share/reasons { Reason }
import ./access { ShownCheck }
import ./answer_sheet { Answer, Check, Reading }
import ./answers { reading, signed_now }
import ./due_rules { History }
import ./follower_mail
import ./state { Question, State }

// The level is due for a check unless `reasons` is empty.
pub data LevelCheck { key level: Level, last: ShownCheck, reasons: List<Reason> }

pub fn level_check(
  db: State,
  history: History,
  question: Question,
  answer: Answer,
  level: Level,
  now: Moment,
) -> LevelCheck {
  check = answer.reading_at(level).check
  LevelCheck {
    level,
    last: access.shown_check(db, check),
    reasons: history.reasons(level, check, question.rewordings, now),
  }
}

// The question is on the board, and neither it, the answer nor the level has changed.
pub spec fn is_still_true(db: State, seen: AnswerAsRead) -> Bool {
  records = db.level_records
  db.questions.row(seen.question.id) is some(question)
    and question.status is :listed
    and question.text == seen.question.wording
    and question.rewordings == seen.question.rewordings
    and access.open_sheet(db, seen.question.id).answers.get(seen.number) is some(answer)
    and answer.content == seen.content
    and answer.revision == seen.revision
    and if seen.in_force is some(level) {
      1 <= seen.in_force_since <= records.size()
        and due_rules.stayed_at(records, level, seen.in_force_since, records.size())
    } else {
      records.size() == 0 or db.level() is none
    }
}

// "Still holds".
export mutation confirm(
  staff: Staff,
  edit db: State,
  edit tx: Tx,
  seen: Seen<AnswerAsRead>,
  chosen: Levels,
) {
  spec read_id = seen.value.question.id
  claim identical(db, State { ..old db, sheets: db.sheets })
  claim db.sheets.differs_only_at(old db.sheets, read_id)
  claim follower_mail.announce never called and follower_mail.write_to never called

  // The caller read all that they vouch for, and only the chosen levels' checks change.
  claim if succeeds {
    is_still_true(old db, seen.value) and every level: Level {
      (was, now) = (reading(old db, read_id, level), reading(db, read_id, level))
      if chosen.has(level) {
        seen.value.content.levels.has(level)
          and was is some(before)
          and before.text == seen.value.content.text
          and signed_now(db, read_id, before.text, old tx) is some(own)
          and now == Reading {
            ..before,
            check: Check { ..own.check, confirmed_under: seen.value.question.wording },
          }
      } else {
        now == was
      }
    }
  }

  (id, number) = (seen.value.question.id, seen.value.number)
  question = access.listed_question(db, id)
  var sheet = access.sheet(db, staff, id)
  answer = answers.numbered(sheet, number)
  check_still_true(seen, answers.to_read(due_rules.history(db), id, question, number, answer))
  if chosen.first_where(level => not answer.holds_for(level)) is some(stray) {
    fail calls.invalid("That answer isn't for {stray.title}.")
  }

  check = Check { ..db.new_check(id, tx.user_id, tx.now), confirmed_under: question.text }
  sheet.confirm(number, chosen, check)
  spec confirmed = sheet
  db.put_sheet(id, sheet)
  prove identical(access.open_sheet(db, id), confirmed)
}

fn check_still_true(seen: Seen<AnswerAsRead>, current: AnswerAsRead) {
  claim succeeds == (seen.value == current)

  seen.check_unchanged(current, message: current.news_since(seen.value))
}
