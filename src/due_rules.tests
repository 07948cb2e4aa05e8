import test_tabs { css }
import server/scenarios { kill, move_clock, start }
import ./account { signed_in }
import ./answer_sheet { Signature }
import ./helpers/deeds { asked, reword_to, set_level, write_answer }
import ./main { play }
import ./workbench

fn at(time: Duration) -> Moment { Moment.epoch() + time }

fn history_of(records: [(Level, Duration)], is_older_data: Bool = false) -> History {
  var db = State {}
  for i, (level, time) in records {
    db.level_records.insert(i + 1, LevelRecord {
      level,
      note: "",
      officer_id: "dee",
      recorded_at: at(time),
      is_after_older_checks: not is_older_data,
    })
  }

  history(db)
}

fn check_at(time: Duration, level_records: Int?) -> Check {
  Check {
    signature: Signature { author_id: "sam", saved_at: at(time) },
    level_records,
    rewordings: 0,
  }
}

// The levels whose answers are due, if they were checked after the first `count` records.
// Everything happens in one millisecond.
fn due_after(recorded: [Level], count: Int) -> List<Level> {
  found = history_of(recorded.map(level => (level, 0s)))
  Level.all.filter(level => not found.reasons(level, check_at(0s, count), 0, at(0s)).is_empty())
}

test due_after {
  [], 0                                      => []
  [:warning], 0                              => []
  [:warning, :warning, :watch, :advisory], 0 => []
  [:watch, :warning, :watch], 1              => [:normal, :advisory, :watch]
  [:watch, :warning, :watch], 2              => []
  [:watch, :warning, :warning, :watch], 2    => []
  [:normal, :watch], 0                       => [:normal, :advisory]
  [:watch, :warning, :advisory, :watch], 2   => [:normal, :advisory]
  [:normal, :warning, :normal, :advisory], 1 => [:normal, :advisory, :watch]
}

test "a level in force needs a check after 30 days, 7 days or 24 hours, counted from the later start" {
  (level, hours) = each((Level.advisory, 720), (Level.watch, 168), (Level.warning, 24))
  (checked, later) = each((1h, 5h), (7h, 7h))
  found = history_of([(level, 5h), (level, 9h)])
  (check, deadline) = (check_at(checked, 0), at(later + 1h * hours))
  expect found.reasons(level, check, 0, deadline - 1ms).is_empty()
  expect found.reasons(level, check, 0, deadline) == [:long_in_force]
  for other in Level.all {
    if other != level { expect found.reasons(other, check, 0, deadline).is_empty() }
  }
}

test "the count starts again when a level comes back into force" {
  found = history_of([(:warning, 0s), (:watch, 20h), (:warning, 23h)])
  expect found.reasons(:warning, check_at(0s, 1), 0, at(47h - 1ms)).is_empty()
  expect found.reasons(:warning, check_at(0s, 1), 0, at(47h)) == [:long_in_force]
}

test "any check is due at 180 days, even at Normal or with no level recorded" {
  (found, level) = (each(history_of([]), history_of([(:normal, 0s)])), each(Level.all))
  expect found.reasons(level, check_at(0s, 1), 0, at(24h * 180 - 1ms)).is_empty()
  expect found.reasons(level, check_at(0s, 1), 0, at(24h * 180)) == [:too_old]
}

test "older data goes by its times, but any newer rise is since an older check" {
  records: List<(Level, Duration)> = [(:watch, 0s), (:warning, 1h)]
  older = history_of(records, is_older_data: true)
  expect older.has_risen_above(:watch, check_at(each(1h - 1ms, 1h), none))
  expect not older.has_risen_above(:watch, check_at(1h + 1ms, none))
  expect history_of(records).has_risen_above(:watch, check_at(24h * 9_999, none))
}

test "a question's desk page gives every reason why each level is due" with scenarios, test_tabs {
  play(() => {
    admin = signed_in("admin")
    set_level(admin, :watch)
    id = asked(admin, "Is the trail open?")
    write_answer(admin, id, "Yes.", [:watch, :warning])
    expect admin.open_tab("/desk/questions/{id}").texts(css(".not-due")) == ["Not due", "Not due"]

    for level in [Level.warning, Level.watch] { set_level(admin, level) }
    reword_to(admin, id, "Is the trail closed?")
    move_clock(24h * 180)
    tab = signed_in("admin").open_tab("/desk/questions/{id}")
    (reworded, old_check) =
      ("The question has been reworded since this check.", "This check is at least 180 days old.")
    expect tab.texts(css(".is-due")) == ["Due", "Due"]
    expect tab.texts(css(".reasons li")) == [
      "The level has been higher since this check.",
      reworded,
      old_check,
      "Watch has been in force for at least 7 days without a check.",
      reworded,
      old_check,
    ]
  })
}

test "since goes by the order of saving, even if the clock is set back" with scenarios {
  is_written_first = each(true, false)
  play(() => {
    admin = signed_in("admin")
    set_level(admin, :watch)
    id = asked(admin, "Is the trail open?")
    for is_writing in [is_written_first, not is_written_first] {
      if is_writing {
        write_answer(admin, id, "Yes.", [:watch])
      } else {
        set_level(admin, :warning)
      }

      kill()
      move_clock(-1h)
      start([])
    }

    check = admin.send(Server.workbench.one(id)).answers[0].checks[0]
    expect check.reasons.has(:level_rose) == is_written_first
  })
}
