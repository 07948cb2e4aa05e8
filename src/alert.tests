import tasks
import test_tabs { css, open_tab }
import server/scenarios { anonymous, becomes_true, kill, set_disk_fault, start, wait }
import ./account { joined, signed_in }
import ./helpers/deeds { set_level }
import ./main { play }
import ./people { invited }

fn recorded_levels() -> List<Level> {
  anonymous().send(Server.alert.history()).map(entry => entry.level)
}

test "a new server explains the levels, and doesn't guess one" with scenarios, test_tabs {
  play(() => {
    tab = open_tab("/levels")
    expect tab.texts(css(".scale h3")) == ["Normal", "Advisory", "Watch", "Warning"]
    expect tab.count(css(".scale [aria-current]")) == 0
    expect tab.is_visible("No alert level has been recorded yet.")
  })
}

test "the duty officer records a level, and a visitor's open page follows"
    with scenarios, test_tabs {
  play(() => {
    visitor = open_tab("/levels", browser: "visitor")
    desk = invited("dee", :duty_officer).0.open_tab("/desk/level")
    desk.click("Watch")
    desk.type("Note for the public", "Tremor has doubled.")
    desk.click("Record this level")
    desk.click("Cancel")
    expect recorded_levels().is_empty()

    desk.click("Record this level")
    desk.click("Record Watch")
    expect desk.is_visible("Alert level 3 of 4") and desk.texts(css(".banner-title")) == ["Watch"]
    expect desk.count(css(".volcano polygon.filled")) == 3
    expect becomes_true(5s, () => visitor.texts(css(".scale [aria-current] h3")) == ["Watch"])
    expect visitor.is_visible("Tremor has doubled.") and visitor.has_text(css(".history"), "dee")
  })
}

test "nobody below a duty officer can record the level" with scenarios, test_tabs {
  play(() => {
    (sam, _) = invited("sam", :scientist)
    recording = Server.alert.record(Seen.of(0), :warning, "")
    expect sam.send(recording) fails e and e.kind is :forbidden
    expect joined("ann").send(recording) fails e and e.kind is :forbidden
    expect anonymous().send(recording) fails e and e.kind is :signed_out
    expect not sam.open_tab("/desk").is_visible("Record the level")
    expect sam.open_tab("/desk/level").is_visible("Only a duty officer can record the alert level.")
    expect recorded_levels().is_empty()
  })
}

test "of two officers who record at once, one succeeds" with scenarios {
  set_time_limit(5m)
  (earlier, is_disk_slow) = (each(0..3), each(false, true))
  play(() => {
    officers = [signed_in("admin"), invited("dee", :duty_officer).0]
    for _ in 0..earlier { set_level(officers[0], :advisory) }
    if is_disk_slow { set_disk_fault(:slow(25ms)) }
    simulate(only: [], () => {
      replies = tasks.map_index(
        2,
        i => officers[i].post_call(Server.alert.record(Seen.of(earlier), Level.all[i], "")),
      )
      winner = replies.find_where(reply => reply.status() == 200) else panic("both were refused")
      expect recorded_levels() == [Level.all[winner]] + List.filled(earlier, Level.advisory)
      expect replies[1 - winner].contains("Someone has just recorded the level.")
      expect replies[1 - winner].status() != 200
    })
  })
}

test "a level is recorded once if the reply is lost, and outlasts a restart"
    with scenarios, test_tabs {
  play(() => {
    admin = signed_in("admin")
    set_level(admin, :normal)
    desk = admin.open_tab("/desk/level")
    desk.click("Warning")
    desk.click("Record this level")
    desk.set_network(:lost_reply(1))
    desk.click("Record Warning")
    wait(45s)
    kill()
    start([])
    expect recorded_levels() == [:warning, :normal]
  })
}

test "the history has the newest record first, which is the one in force"
    with scenarios, test_tabs {
  play(() => {
    admin = signed_in("admin")
    for level in [Level.normal, Level.warning, Level.advisory] {
      set_level(admin, level)
      wait(24h)
    }

    tab = open_tab("/levels", browser: "visitor")
    expect tab.texts(css(".history .level-badge")) == ["Advisory", "Warning", "Normal"]
    expect tab.texts(css(".history small")).map(it => Text(it.cut(',').0))
      == ["Mar 3", "Mar 2", "Mar 1"]
    expect tab.texts(css(".scale [aria-current] small")) == ["Level 2 · in force now"]
  })
}
