// When a level's answer is due for a check.
import ../share/levels { Level }
import ../share/reasons { Reason, longest_in_force, oldest_check }
import ./answer_sheet { Check }
import ./state { LevelRecord, State }

// A record that changed the level.
pub data Shift { number: Int, record: LevelRecord }

// What matters here of the level's records. A query works this out once, for all its answers.
// `latest` brought the current level into force.
pub data History { rises: List<Shift> = [], latest: Shift? = none }

pub fn history(db: State) -> History {
  var found = History {}, previous: Level? = none
  for number in 1..=db.level_records.size() {
    record = db.level_records.get(number) else panic("the records are numbered from 1")
    if previous == record.level { continue }
    if previous is some(was) and record.level.is_above(was) {
      found.rises.push(Shift { number, record })
    }

    previous = record.level
    found.latest = Shift { number, record }
  }

  found
}

pub fn History.has_risen_above(self, level: Level, since: Check) -> Bool {
  @rises.any(rise => rise.record.level.is_above(level) and rise.is_after(since))
}

// Older data has only its times to go by, and a tie there is taken the cautious way.
fn Shift.is_after(self, check: Check) -> Bool {
  if check.level_records is some(count) { return @number > count }
  @record.is_after_older_checks or @record.recorded_at >= check.signature.saved_at
}

// This is empty if the answer isn't due. `rewordings` is its question's count.
pub fn History.reasons(
  self,
  level: Level,
  check: Check,
  rewordings: Int,
  now: Moment,
) -> List<Reason> {
  checked_at = check.signature.saved_at
  Reason.all.filter(reason => match reason {
    :level_rose => @has_risen_above(level, check)
    :reworded => rewordings > check.rewordings
    :too_old => now - checked_at >= oldest_check
    :long_in_force => @latest is some(start)
      and start.record.level == level
      and longest_in_force(level) is some(limit)
      and now - max(checked_at, start.record.recorded_at) >= limit
  })
}
