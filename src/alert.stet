// The alert level, and how it came to be what it is.
import calls { Seen }
import server/backend { Staff, Tx }
import ../share/as_read
import ../share/levels { Level }
import ./access
import ./account
import ./follower_mail
import ./state { LevelRecord, State }

pub type LevelNote = state.LevelNote

// A record of the level, as everyone may see it.
pub data Bulletin { key number: Int, level: Level, note: Text, officer: Text, recorded_at: Moment }

const history_size = 100

fn bulletin(db: State, number: Int, record: LevelRecord) -> Bulletin {
  LevelRecord { level, note, officer_id, recorded_at, .. } = record
  Bulletin { number, level, note, officer: account.name_of(db, officer_id), recorded_at }
}

pub fn in_force(db: State) -> Bulletin? {
  number = db.level_records.size()
  bulletin(db, number, try db.level_records.get(number))
}

export query latest_number(db: State) -> Int by anyone { db.level_records.size() }

// The newest comes first, and is the one in force.
export query history(db: State) -> List<Bulletin> by anyone {
  newest = db.level_records.all().reversed().limit(history_size)
  newest.map(row => bulletin(db, row.key(), row.value()))
}

export query to_replace(staff: Staff, db: State) -> Bulletin? {
  access.check_may_record_level(staff)
  in_force(db)
}

// `last_number` is that of the bulletin which the officer saw, or 0 if there was none. Comparing
// levels instead would let a late request through after the level had gone up and come back.
export mutation record(
  staff: Staff,
  edit db: State,
  edit tx: Tx,
  last_number: Seen<Int>,
  level: Level,
  note: LevelNote,
) {
  // The level that the officer chose comes into force, and they had seen the latest record.
  claim if succeeds {
    last_number.value == (old db).level_records.size()
      and db.level_records.size() == last_number.value + 1
      and db.level_records.row(last_number.value + 1) == LevelRecord {
        level,
        note,
        officer_id: tx.user_id,
        recorded_at: tx.now,
        is_after_older_checks: true,
      }
  }

  access.check_may_record_level(staff)
  last_number.check_unchanged(
    db.level_records.size(),
    message: "Someone has just recorded the level. Check it, and record yours again if need be.",
  )

  if db.level() != level { follower_mail.announce(edit tx, :level_changed) }
  new_record = LevelRecord {
    level,
    note,
    officer_id: tx.user_id,
    recorded_at: tx.now,
    is_after_older_checks: true,
  }

  db.level_records.insert(as_read.next_record(db.level_records.size()), new_record)
}
