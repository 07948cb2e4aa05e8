// When a level's answer is due for a check.
import server/store
import ../share/levels { Level }
import ../share/reasons { Reason, longest_in_force, oldest_check }
import ./answer_sheet { Check }
import ./state { LevelRecord, State }

pub type LevelRecords = store.Table<Int, LevelRecord>

// ## The rules, in terms of the saved rows

// The record's level is higher than the one before it.
spec fn is_rise(records: LevelRecords, number: Int) -> Bool {
  2 <= number <= records.size()
    and records.row(number) is some(record)
    and records.row(number - 1) is some(previous)
    and Int(record.level) > Int(previous.level)
}

pub spec fn has_risen_since(records: LevelRecords, level: Level, check: Check) -> Bool {
  any number: Int {
    is_rise(records, number)
      and records.row(number) is some(record)
      and Int(record.level) > Int(level)
      and if check.level_records is some(count) {
        number > count
      } else {
        record.is_after_older_checks or record.recorded_at >= check.signature.saved_at
      }
  }
}

// Every record from `first` to `last` has this level.
pub spec fn stayed_at(records: LevelRecords, level: Level, first: Int, last: Int) -> Bool {
  every number in first..=last { records.row(number)?.level == level }
}

// As of record `last`, this is the one that brought its level into force.
spec fn Shift.is_latest(self, records: LevelRecords, last: Int) -> Bool {
  1 <= @number <= last
    and records.row(@number) == @record
    and stayed_at(records, @record.level, @number, last)
    and (@number == 1 or records.row(@number - 1)?.level != @record.level)
}

spec fn allowance(level: Level) -> Duration? {
  match level {
    :normal => none
    :advisory => 720h
    :watch => 168h
    :warning => 24h
  }
}

pub spec fn applies(
  records: LevelRecords,
  reason: Reason,
  level: Level,
  check: Check,
  rewordings: Int,
  now: Moment,
) -> Bool {
  age = now - check.signature.saved_at
  match reason {
    :level_rose => has_risen_since(records, level, check)
    :reworded => rewordings > check.rewordings
    :too_old => age >= 4_320h
    :long_in_force => allowance(level) is some(limit) and age >= limit and any start: Shift {
      start.is_latest(records, records.size())
        and start.record.level == level
        and now - start.record.recorded_at >= limit
    }
  }
}

// It has just the rises up to record `last`, and the record that was then in force.
spec fn History.covers(self, records: LevelRecords, last: Int) -> Bool {
  every rise in @rises {
    is_rise(records, rise.number) and records.row(rise.number) == rise.record
  }
    and every number in 1..=last {
      if is_rise(records, number) {
        any rise in @rises { rise.number == number }
      }
    }
    and if @latest is some(start) {
      start.is_latest(records, last)
    } else {
      last == 0 or records.row(last) is none
    }
}

pub spec fn History.is_of(self, records: LevelRecords) -> Bool { @covers(records, records.size()) }

// ## Working them out

// A record that changed the level.
pub data Shift { number: Int, record: LevelRecord }

// What matters here of the level's records. A query works this out once, for all its answers.
// `latest` brought the current level into force.
pub data History { rises: List<Shift> = [], latest: Shift? = none }

pub fn history(db: State) -> History { summarize(db.level_records) }

fn summarize(records: LevelRecords) -> History {
  claim result.is_of(records)
  claim never panics

  var found = History {}
  for number in 1..=records.size() {
    invariant found.covers(records, number - 1)

    previous = found.latest?.record.level

    // The numbers have no gaps, but a proof can't know that. As in `State.level`, a gap has no
    // level.
    record = records.get(number) else {
      found.latest = none
      continue
    }

    if previous == record.level { continue }
    if previous is some(was) and record.level.is_above(was) {
      found.rises.push(Shift { number, record })
    }

    found.latest = Shift { number, record }
  }

  found
}

pub fn History.has_risen_above(self, level: Level, since: Check) -> Bool {
  claim every records: LevelRecords {
    if @is_of(records) { result == has_risen_since(records, level, since) }
  }

  @rises.any(rise => rise.record.level.is_above(level) and rise.is_after(since))
}

// Older data has only its times to go by, and a tie there is taken the cautious way.
fn Shift.is_after(self, check: Check) -> Bool {
  if check.level_records is some(count) { return @number > count }
  @record.is_after_older_checks or @record.recorded_at >= check.signature.saved_at
}

// This is empty if the answer isn't due. `rewordings` is its question's count.
pub fn History.reasons(
  self,
  level: Level,
  check: Check,
  rewordings: Int,
  now: Moment,
) -> List<Reason> {
  claim every records: LevelRecords {
    every reason: Reason {
      if @is_of(records) {
        result.has(reason) == applies(records, reason, level, check, rewordings, now)
      }
    }
  }

  checked_at = check.signature.saved_at
  Reason.all.filter(reason => match reason {
    :level_rose => @has_risen_above(level, check)
    :reworded => rewordings > check.rewordings
    :too_old => now - checked_at >= oldest_check
    :long_in_force => @latest is some(start)
      and start.record.level == level
      and longest_in_force(level) is some(limit)
      and now - max(checked_at, start.record.recorded_at) >= limit
  })
}
