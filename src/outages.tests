// Whatever a resident does on a page that has lost touch, it mustn't pass off an earlier level's
// answer as the current one.
import test_server
import test_tabs { BrowserTab, css }
import server/scenarios { consistently, wait }
import ./account { joined, signed_in }
import ./helpers/deeds { asked, set_level, write_answer }
import ./helpers/lookups { saved_answers }
import ./main { play }

// A phone with no signal refuses requests, and one with a weak signal lets them go unanswered.
type Outage = refused | requests_lost | replies_lost | saves_lost

type Activity = look | follow | switch_mail | open_link | go_back | pocket_phone

fn begin(tab: BrowserTab, outage: Outage) {
  match outage {
    :refused => tab.set_network(:offline)
    :requests_lost => tab.set_network(:lost_request(test_server.every_time), only: "/_calls/")
    :replies_lost => tab.set_network(:lost_reply(test_server.every_time), only: "/_calls/")
    :saves_lost => tab.set_network(:lost_request(test_server.every_time), optional: true)
  }
}

fn carry_out(tab: BrowserTab, activity: Activity) {
  match activity {
    :look => {}
    :follow => press_if_there(tab, css(".entry:first-child button"))
    :switch_mail => press_if_there(tab, css("[role=switch]"))
    :open_link => press_if_there(tab, css(".entry:first-child h2 a"))
    :go_back => if tab.address() != "/" { tab.back() }
    :pocket_phone => {
      tab.hide()
      tab.show()
    }
  }
}

fn dismiss_notices(tab: BrowserTab) {
  for _ in 0..tab.count(css(".status-notices button")) {
    press_if_there(tab, css(".status-notices > :nth-child(1 of :has(button)) button"))
  }
}

fn press_if_there(tab: BrowserTab, target: Str) {
  if tab.count(target) > 0 { tab.click(target) }
}

fn is_misleading(tab: BrowserTab) -> Bool {
  tab.is_visible("Drink up.") or tab.is_visible("Alert level 1 of 4")
}

test "a page that has lost touch says so within 45 seconds, whatever is done on it"
    with scenarios, test_tabs {
  set_time_limit(5m)
  (outage, activity) = (each(Outage.all), each(Activity.all))
  play(() => {
    (admin, ann) = (signed_in("admin"), joined("ann"))
    id = asked(ann, "Water?")
    write_answer(admin, id, "Drink up.", [:normal])
    write_answer(admin, id, "Don't drink it.", [:warning])
    set_level(admin, :normal)
    tab = ann.open_tab("/")
    tab.click("Following")
    expect is_misleading(tab)

    begin(tab, outage)
    for seconds in 0..120 by 5 {
      if seconds % 20 == 0 { carry_out(tab, activity) }
      if seconds == 0 { set_level(admin, :warning) }
      dismiss_notices(tab)
      expect seconds < 45 or not is_misleading(tab)
      wait(5s)
    }

    // Nor does the old answer flash up as the page recovers.
    tab.set_network(:ok)
    expect consistently(15s, () => not is_misleading(tab))
    tab.click("Questions")
    expect tab.is_visible("Don't drink it.") and tab.is_visible("Alert level 4 of 4")
  })
}

test "a check of the level that goes unanswered doesn't hold up a scientist's save"
    with scenarios, test_tabs {
  play(() => {
    admin = signed_in("admin")
    id = asked(admin, "Water?")
    tab = admin.open_tab("/desk/questions/{id}?level=warning")
    tab.set_network(:lost_reply(test_server.every_time), only: "alert/latest_number")
    wait(21s)
    tab.type("New answer", "Don't drink it.")
    tab.click("Save answer")
    expect saved_answers(admin, id).size == 1
  })
}
