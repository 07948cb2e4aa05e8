// Saying that an answer still holds.
import calls { Seen }
import tasks
import test_tabs
import server/scenarios { anonymous, checkpoint, set_disk_fault, wait }
import ./account { signed_in }
import ./helpers/cast { Cast, begin_at_watch, begin_with_due_answer }
import ./helpers/deeds { confirm, write_answer }
import ./helpers/lookups { last_checkers, saved_answer }
import ./main { play }
import ./workbench

test "confirming checks just those levels, due or not, and changes no author and sends no mail"
    with scenarios {
  play(() => {
    Cast { sam, tia, id, .. } = begin_at_watch()
    write_answer(sam, id, "Yes.", Level.all)
    wait(1h)
    (before, since) = (tia.send(Server.workbench.one(id)).answers[0], checkpoint())
    confirm(tia, id, [:watch, :normal])
    wait(1m)
    after = tia.send(Server.workbench.one(id)).answers[0]
    expect last_checkers(tia, id) == ["tia", "sam", "tia", "sam"]
    expect after.checks[2].last.checked_at - before.saved_at >= 1h
    expect after == workbench.SignedAnswer { ..before, checks: after.checks }
    expect since.outgoing_calls("MAIL ann@example.com").is_empty()
  })
}

test "two scientists who only confirm at once both succeed" with scenarios {
  (tias_level, is_disk_slow) = (each(Level.advisory, Level.watch), each(false, true))
  play(() => {
    Cast { sam, tia, id, .. } = begin_with_due_answer()
    seen = Seen.of(saved_answer(tia, id, :watch))
    if is_disk_slow { set_disk_fault(:slow(25ms)) }
    simulate(only: [], () => {
      presses = [(copy sam, Level.watch), (copy tia, tias_level)]
      statuses = tasks.map(
        presses,
        ((staff, level)) => staff.post_call(Server.checks.confirm(seen, [level])).status(),
      )
      expect statuses == [200, 200]
      checks = tia.send(Server.workbench.one(id)).answers[0].checks
      expect checks.map(it => it.reasons.is_empty()) == [tias_level is :advisory, true]
    })
  })
}

test "neither a resident nor a visitor can confirm" with scenarios {
  play(() => {
    Cast { tia, id, .. } = begin_with_due_answer()
    confirming = Server.checks.confirm(Seen.of(saved_answer(tia, id, :watch)), [:watch])
    expect signed_in("ann").send(confirming) fails e and e.kind is :forbidden
    expect anonymous().send(confirming) fails e and e.kind is :signed_out
    expect last_checkers(tia, id) == ["sam", "sam"]
  })
}

// ## Through the page

test "a scientist ticks some of an answer's levels, and confirms just those"
    with scenarios, test_tabs {
  play(() => {
    Cast { sam, tia, id, .. } = begin_at_watch()
    write_answer(sam, id, "Yes.", [:normal, :advisory, :watch])
    write_answer(sam, id, "No.", [:warning])
    tab = tia.open_tab("/desk/questions/{id}")
    wait(2s)
    button = "Still holds: the answer for Normal, Advisory and Watch"
    expect tab.is_disabled(button)
    for target in ["Confirm for Watch", "Confirm for Normal", button] { tab.click(target) }
    expect tab.is_visible("The answer is confirmed for Normal and Watch.")
    expect last_checkers(tia, id) == ["tia", "sam", "tia", "sam"]
    tab.click("Still holds: the answer for Warning")
    expect last_checkers(tia, id) == ["tia", "sam", "tia", "tia"]
  })
}
