// Saying that an answer still holds.
import calls { Edit, Seen }
import tasks
import test_tabs { css }
import server/scenarios { anonymous, checkpoint, set_disk_fault, wait }
import ../share/levels { Level }
import ./account { signed_in }
import ./answers
import ./helpers/cast { Cast, begin_at_watch }
import ./helpers/deeds {
  confirm, delete_answer, put_back, retick, reword_to, rewrite, set_level, split_off, take_down,
  write_answer,
}
import ./helpers/lookups { last_checkers, read_answer }
import ./main { play }
import ./questions { Wording }
import ./tidying

// Sam's "Yes." is due at both its levels.
fn begin_with_due_answer() -> Cast {
  cast = begin_at_watch()
  write_answer(cast.sam, cast.id, "Yes.", [:advisory, :watch])
  for level in [Level.warning, Level.watch] { set_level(cast.officer, level) }
  cast
}

test "confirming checks just those levels, due or not, and changes no author and sends no mail"
    with scenarios {
  play(() => {
    Cast { sam, tia, id, .. } = begin_at_watch()
    write_answer(sam, id, "Yes.", Level.all)
    wait(1h)
    (before, since) = (tia.send(Server.answers.workbench(id)).answers[0], checkpoint())
    confirm(tia, id, [:watch, :normal])
    wait(1m)
    after = tia.send(Server.answers.workbench(id)).answers[0]
    expect last_checkers(tia, id) == ["tia", "sam", "tia", "sam"]
    expect after.checks[2].last.checked_at - before.saved_at >= 1h
    expect after == answers.SignedAnswer { ..before, checks: after.checks }
    expect since.outgoing_calls("MAIL ann@example.com").is_empty()
  })
}

table Change          | news: Str {
  rewritten           | "The answer now reads “No.”"
  rewritten_and_back  | "The answer was changed, and then changed back."
  ticked              | "The answer is now for Normal, Advisory and Watch."
  unticked_and_back   | "The answer was changed, and then changed back."
  split               | "The answer is now for Watch."
  deleted             | "That answer has been deleted."
  reworded            | "The question has been reworded. It now reads “Is the trail closed?”"
  reworded_and_back   | "The question has been reworded. It now reads “Is the trail open?”"
  level_moved         | "The level has changed, and is now Advisory."
  level_rose_and_fell | "The level has changed, and is now Watch again."
  taken_down          | "That question isn't on the board."
}

fn Cast.make(self, change: Change) {
  match change {
    :rewritten => rewrite(@sam, @id, :watch, "No.")
    :rewritten_and_back => for text in ["No.", "Yes."] { rewrite(@sam, @id, :watch, text) }
    :ticked => retick(@sam, @id, :watch, [:normal, :advisory, :watch])
    :unticked_and_back => {
      retick(@sam, @id, :watch, [:watch])
      retick(@sam, @id, :watch, [:advisory, :watch])
    }
    :split => split_off(@sam, @id, :advisory)
    :deleted => delete_answer(@sam, @id, :watch)
    :reworded => reword_to(@sam, @id, "Is the trail closed?")
    :reworded_and_back => for text in ["Is the trail closed?", "Is the trail open?"] {
      reword_to(@sam, @id, text)
    }
    :level_moved => set_level(@officer, :advisory)
    :level_rose_and_fell => for level in [Level.warning, Level.watch] { set_level(@officer, level) }
    :taken_down => take_down(@sam, @id)
  }
}

test "confirming is refused after any change to what was read, and says what's new" with scenarios {
  change = each(Change.all)
  play(() => {
    cast = begin_with_due_answer()
    confirming = Server.answers.confirm(Seen.of(read_answer(cast.tia, cast.id, :watch)), [:watch])
    cast.make(change)
    expect cast.tia.send(confirming) fails e and e.message == change.news
    if change is :taken_down { put_back(cast.sam, cast.id) }
    expect last_checkers(cast.tia, cast.id).all(name => name == "sam")
  })
}

test "a repeat of the level, a new topic or another answer doesn't stop a confirming"
    with scenarios {
  play(() => {
    Cast { officer, sam, tia, id } = begin_with_due_answer()
    seen = Seen.of(read_answer(tia, id, :watch))
    set_level(officer, :watch, note: "No change overnight.")
    wording = Wording { text: "Is the trail open?", topic: :other }
    _ = sam.send(Server.tidying.reword(id, Edit.of(wording, Wording { ..wording, topic: :travel })))
    write_answer(sam, id, "No.", [:warning])
    expect tia.send(Server.answers.confirm(seen, [:watch, :warning])) fails e
      and e.message == "That answer isn't for Warning."
    expect last_checkers(tia, id) == ["sam", "sam", "sam"]

    tia.send(Server.answers.confirm(seen, [:watch]))
    expect last_checkers(tia, id) == ["sam", "tia", "sam"]
  })
}

test "two scientists who only confirm at once both succeed" with scenarios {
  (tias_level, is_disk_slow) = (each(Level.advisory, Level.watch), each(false, true))
  play(() => {
    Cast { sam, tia, id, .. } = begin_with_due_answer()
    seen = Seen.of(read_answer(tia, id, :watch))
    if is_disk_slow { set_disk_fault(:slow(25ms)) }
    simulate(only: [], () => {
      presses = [(copy sam, Level.watch), (copy tia, tias_level)]
      statuses = tasks.map(
        presses,
        ((staff, level)) => staff.post_call(Server.answers.confirm(seen, [level])).status(),
      )
      expect statuses == [200, 200]
      checks = tia.send(Server.answers.workbench(id)).answers[0].checks
      expect checks.map(it => it.reasons.is_empty()) == [tias_level is :advisory, true]
    })
  })
}

test "neither a resident nor a visitor can confirm" with scenarios {
  play(() => {
    Cast { tia, id, .. } = begin_with_due_answer()
    confirming = Server.answers.confirm(Seen.of(read_answer(tia, id, :watch)), [:watch])
    expect signed_in("ann").send(confirming) fails e and e.kind is :forbidden
    expect anonymous().send(confirming) fails e and e.kind is :signed_out
    expect last_checkers(tia, id) == ["sam", "sam"]
  })
}

// ## Through the page

test "a scientist ticks some of an answer's levels, and confirms just those"
    with scenarios, test_tabs {
  play(() => {
    Cast { sam, tia, id, .. } = begin_at_watch()
    write_answer(sam, id, "Yes.", [:normal, :advisory, :watch])
    write_answer(sam, id, "No.", [:warning])
    tab = tia.open_tab("/desk/questions/{id}")
    wait(2s)
    button = "Still holds: the answer for Normal, Advisory and Watch"
    expect tab.is_disabled(button)
    for target in ["Confirm for Watch", "Confirm for Normal", button] { tab.click(target) }
    expect tab.is_visible("The answer is confirmed for Normal and Watch.")
    expect last_checkers(tia, id) == ["tia", "sam", "tia", "sam"]
    tab.click("Still holds: the answer for Warning")
    expect last_checkers(tia, id) == ["tia", "sam", "tia", "tia"]
  })
}

test "the page says what's new, whether or not it had heard of the change before the press"
    with scenarios, test_tabs {
  set_time_limit(5m)
  change = each(Change.rewritten, Change.ticked, Change.reworded, Change.level_rose_and_fell)
  has_heard = each(true, false)
  play(() => {
    cast = begin_with_due_answer()
    tab = cast.tia.open_tab("/desk/questions/{cast.id}")
    tab.click("Confirm for Watch")
    wait(2s)
    button = css("button", text: "Still holds")
    if not has_heard {
      tab.set_network(:late_request(1s))
      tab.click(button)
    }

    cast.make(change)
    wait(5s)
    tab.set_network(:ok)
    if has_heard { tab.click(button) }
    expect tab.texts(css(".refusal")) == [change.news]
    expect last_checkers(cast.tia, cast.id).all(name => name == "sam")

    // She has now read it, and may confirm it.
    tab.click("Close")
    tab.click(button)
    expect last_checkers(cast.tia, cast.id).last() == "tia"
  })
}
