import test_server
import test_tabs { css, open_tab }
import server/scenarios { TestClient, becomes_true, kill, start, wait }
import ../share/levels { Level }
import ./account { joined, signed_in }
import ./helpers/deeds { asked, set_level, write_answer }
import ./helpers/pages { answers_on }
import ./main { play }

const awaiting = "This question awaits an answer."

// Returns the id of a question that has an answer for every level but Watch.
fn prepare_trail(staff: TestClient) -> Text {
  id = asked(staff, "Is the trail open?", :travel)
  write_answer(staff, id, "Yes, all day.", [:normal, :advisory])
  write_answer(staff, id, "No. Leave the mountain.", [:warning])
  id
}

test "every open public screen swaps to the new level's answer" with scenarios, test_tabs {
  play(() => {
    admin = signed_in("admin")
    id = prepare_trail(admin)
    tabs = [
      open_tab("/", browser: "visitor"),
      open_tab("/questions/{id}", browser: "another visitor"),
      admin.open_tab("/following"),
    ]
    for tab in tabs {
      expect answers_on(tab) == [awaiting] and tab.is_visible("Not recorded yet")
    }

    steps: List<(Level, Text)> = [
      (:normal, "Yes, all day."),
      (:warning, "No. Leave the mountain."),
      (:watch, awaiting),
      (:advisory, "Yes, all day."),
    ]
    for (level, expected) in steps {
      set_level(admin, level)
      for tab in tabs {
        expect becomes_true(5s, () => tab.texts(css(".banner-title")) == [level.title])
        expect answers_on(tab) == [expected]
      }
    }

    expect tabs[0].is_visible("Answer for Advisory") and tabs[0].has_text(css(".answer"), "Admin")
  })
}

test "a page that was open through a restart still follows the level" with scenarios, test_tabs {
  play(() => {
    admin = signed_in("admin")
    _ = prepare_trail(admin)
    set_level(admin, :normal)
    tab = open_tab("/", browser: "visitor")
    kill()
    start([])
    set_level(admin, :warning)
    expect becomes_true(1m, () => answers_on(tab) == ["No. Leave the mountain."])
  })
}

test "a page that loses touch folds its answers away until it has caught up"
    with scenarios, test_tabs {
  play(() => {
    admin = signed_in("admin")
    _ = prepare_trail(admin)
    set_level(admin, :normal)
    tab = open_tab("/", browser: "visitor")
    tab.set_network(:offline)
    set_level(admin, :warning)
    expect becomes_true(1m, () => tab.is_visible("Last known level"))
    expect tab.is_visible("The alert level may have changed.") and not tab.is_visible("Dismiss")
    expect not tab.is_visible("Yes, all day.")
    tab.click("Show the answer for Normal, which may no longer hold")
    expect tab.is_visible("Yes, all day.")

    tab.set_network(:ok)
    expect becomes_true(1m, () => tab.is_visible("No. Leave the mountain."))
    expect tab.is_visible("Alert level 4 of 4")
  })
}

test "pressing Follow on a dead connection doesn't keep an earlier level's answer on show"
    with scenarios, test_tabs {
  play(() => {
    admin = signed_in("admin")
    _ = prepare_trail(admin)
    set_level(admin, :normal)
    tab = joined("ann").open_tab("/")
    tab.set_network(:lost_request(test_server.every_time), only: "/_calls/")
    tab.click("Follow: Is the trail open?")
    set_level(admin, :warning)
    wait(10m)
    expect tab.is_visible("Last known level") and not tab.is_visible("Yes, all day.")
  })
}

test "going Back doesn't bring back an earlier level's answer" with scenarios, test_tabs {
  play(() => {
    admin = signed_in("admin")
    _ = prepare_trail(admin)
    set_level(admin, :normal)
    tab = open_tab("/", browser: "visitor")
    tab.click("Alert levels")
    set_level(admin, :warning)
    wait(5s)
    tab.set_network(:offline)
    tab.back()
    expect not tab.is_visible("Yes, all day.")
    tab.set_network(:ok)
    expect becomes_true(1m, () => tab.is_visible("No. Leave the mountain."))
  })
}

test "the second page starts where the first one ends" with scenarios, test_tabs {
  play(() => {
    admin = signed_in("admin")
    for number in 1..=22 { _ = asked(admin, "Road {number}?") }
    tab = open_tab("/", browser: "visitor")
    expect tab.texts(css(".entry h2")).last() == "Road 20?" and tab.is_visible("22 questions")
    tab.click("Next page")
    expect tab.texts(css(".entry h2")) == ["Road 21?", "Road 22?"]
    tab.visit("/?page=99")
    expect tab.texts(css(".entry h2")) == ["Road 21?", "Road 22?"]
    tab.type("Search", "road")
    expect tab.texts(css(".entry h2")).first() == "Road 1?"
  })
}

test "a phone that wakes with no signal doesn't pass off last night's answer"
    with scenarios, test_tabs {
  play(() => {
    admin = signed_in("admin")
    _ = prepare_trail(admin)
    set_level(admin, :normal)
    tab = open_tab("/", browser: "visitor")
    tab.hide()
    wait(8h)
    set_level(admin, :warning)
    tab.set_network(:offline)
    tab.show()
    expect tab.is_visible("Last known level") and not tab.is_visible("Yes, all day.")
    tab.set_network(:ok)
    expect becomes_true(1m, () => tab.is_visible("No. Leave the mountain."))
  })
}
