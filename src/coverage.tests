import test_tabs { BrowserTab, css }
import server/scenarios { TestClient, becomes_true, kill, move_clock, start }
import ./account { joined, signed_in }
import ./following
import ./helpers/deeds { asked, set_level, write_answer }
import ./helpers/lookups { listed_texts }
import ./helpers/pages { answers_on }
import ./main { play }

// Fills the board in this order, and returns the admin. An x is an answer.
//
//             followers  Normal  Advisory  Watch  Warning
//   Trail?    2          x       x
//   Water?    4          x       x         x
//   School?   3                  x         x      x
//   Ash?      2
//   Ferry?    1          x                 x
fn fill_board() -> TestClient {
  (admin, residents) = (signed_in("admin"), ["ann", "bo", "cy"].map(name => joined(name)))
  plan: List<(Text, Int, List<Level>)> = [
    ("Trail?", 2, [:normal, :advisory]),
    ("Water?", 4, [:normal, :advisory, :watch]),
    ("School?", 3, [:advisory, :watch, :warning]),
    ("Ash?", 2, []),
    ("Ferry?", 1, [:normal, :watch]),
  ]

  for (text, followers, answered) in plan {
    id = asked(admin, text)
    for resident in residents[..followers - 1] { resident.send(Server.following.set(id, true)) }
    for level in answered { write_answer(admin, id, "{text} At {level.title}.", [level]) }
  }

  admin
}

fn listed(tab: BrowserTab) -> List<Text> { tab.texts(css(".gaps .written")) }

test "staff see what one step would leave unanswered, most followed first"
    with scenarios, test_tabs {
  play(() => {
    admin = fill_board()
    set_level(admin, :advisory)
    tab = admin.open_tab("/desk")
    expect listed(tab) == ["School?", "Trail?", "Ash?"]
    expect tab.texts(css(".count strong")) == ["3", "2", "2"]
    expect tab.texts(css(".gaps .level-badge")) == ["Normal", "Watch", "Normal", "Watch"]
    tab.click("Step up")
    expect listed(tab) == ["Trail?", "Ash?"]
    tab.click("Step down")
    expect listed(tab) == ["School?", "Ash?"]
    tab.click("Right now")
    expect listed(tab) == ["Ash?", "Ferry?"]
  })
}

test "the list follows the level, and doesn't wrap around at either end" with scenarios, test_tabs {
  play(() => {
    admin = fill_board()
    tab = admin.open_tab("/desk")
    expect tab.is_visible("This list will appear once the duty officer has recorded a level.")
    set_level(admin, :normal)
    expect becomes_true(5s, () => listed(tab) == ["Ash?", "Ferry?"])
    expect not tab.is_visible("Step down")
    set_level(admin, :warning)
    expect becomes_true(5s, () => listed(tab) == ["Trail?", "Ash?"])
    expect not tab.is_visible("Step up")
  })
}

// The proof of the list's order goes by ids, and this ties those to the order of asking.
test "the oldest comes first among equals, even across a restart with the clock set back"
    with scenarios {
  play(() => {
    admin = signed_in("admin")
    set_level(admin, :watch)
    texts = List.filled_by(12, number => Text("Is road {number * 5 % 12} open?"))
    for i, text in texts {
      if i == 6 {
        kill()
        move_clock(-1h)
        start([])
      }

      _ = asked(admin, text)
    }

    readiness = admin.send(Server.coverage.readiness())
    expect readiness.unanswered_after_a_step.map(it => it.text) == texts
    expect listed_texts() == texts
  })
}

test "answering from the list takes the question off it, and lowers its total"
    with scenarios, test_tabs {
  play(() => {
    admin = fill_board()
    set_level(admin, :watch)
    tab = admin.open_tab("/desk")
    expect listed(tab) == ["Water?", "Trail?", "Ash?", "Ferry?"]
    tab.click("Answer for Warning: Water?")
    tab.type("New answer", "Use bottled water.")
    tab.click("Save answer")
    tab.click("Readiness")
    tab.click("Answer for Advisory: Ferry?")
    tab.type("New answer", "It's running.")
    tab.click("Save answer")
    tab.click("Readiness")
    expect listed(tab) == ["Trail?", "Ash?", "Ferry?"]
    expect tab.texts(css(".totals small"))
      == ["Step down: Advisory", "Right now: Watch", "Step up: Warning"]
    expect tab.texts(css(".totals strong")) == ["1", "2", "3"]
  })
}

test "a resident who opens the desk is told that it's for staff" with scenarios, test_tabs {
  play(() => {
    expect joined("ann").open_tab("/desk").is_visible("This page is for the observatory's staff.")
  })
}

test "the table marks each level of each question" with scenarios, test_tabs {
  play(() => {
    tab = fill_board().open_tab("/desk/questions")
    expect tab.texts(css("td .written")) == ["Water?", "School?", "Trail?", "Ash?", "Ferry?"]
    expect tab.texts(css("tbody td:nth-child(3)")) == ["4", "3", "2", "2", "1"]
    marks = tab.texts(css(".cover")).map(it => Text(if it == "Ready" { "x" } else { "-" }))
    expect marks.join("") == ["xxx-", "-xxx", "xx--", "----", "x-x-"].join("")
  })
}

test "the officer is told how many questions each level leaves unanswered"
    with scenarios, test_tabs {
  play(() => {
    tab = fill_board().open_tab("/desk/level")
    expect tab.texts(css(".gap-count"))
      == [2, 2, 2, 4].map(count => Text("{count} questions would await an answer."))
    tab.click("Warning")
    tab.click("Record this level")
    expect tab.has_text(css("dialog.confirm"), "4 questions would await an answer.")
  })
}

test "staff preview another level, while the board stays as it is" with scenarios, test_tabs {
  play(() => {
    admin = fill_board()
    set_level(admin, :normal)
    tab = admin.open_tab("/desk/preview")
    tab.click("Warning")
    expect answers_on(tab)[..2] == ["This question awaits an answer.", "School? At Warning."]
    tab.click("Questions")
    expect answers_on(tab)[..2] == ["Water? At Normal.", "This question awaits an answer."]
  })
}

test "the two bars of links each mark the screen that's open" with scenarios, test_tabs {
  play(() => {
    tab = signed_in("admin").open_tab("/")
    current = css("nav [aria-current=page]")
    expect tab.texts(current) == ["Questions"]
    tab.click("Staff desk")
    expect tab.texts(current) == ["Staff desk", "Readiness"]
    tab.click("All questions")
    expect tab.texts(current) == ["Staff desk", "All questions"]
  })
}
