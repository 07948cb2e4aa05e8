// The alert level, and how it came to be what it is.
import ../share/levels { Level }
import ./account
import ./state { LevelRecord, State }

// A record of the level, as everyone may see it.
pub data Bulletin { key number: Int, level: Level, note: Text, officer: Text, recorded_at: Moment }

const history_size = 100

fn bulletin(db: State, number: Int, record: LevelRecord) -> Bulletin {
  LevelRecord { level, note, officer_id, recorded_at } = record
  Bulletin { number, level, note, officer: account.name_of(db, officer_id), recorded_at }
}

// The newest comes first, and is the one in force.
export query history(db: State) -> List<Bulletin> by anyone {
  newest = db.level_records.all().reversed().limit(history_size)
  newest.map(row => bulletin(db, row.key(), row.value()))
}
