import tasks
import test_tabs { css, open_tab }
import server/scenarios { anonymous, wait }
import ./account { join_by_form, joined, signed_in }
import ./board
import ./helpers/deeds { asked }
import ./helpers/lookups { listed_texts }
import ./main { play }

test "a visitor joins to ask a question, which then awaits an answer" with scenarios, test_tabs {
  play(() => {
    tab = open_tab("/")
    expect tab.is_visible("Nobody has asked a question yet.")
    tab.click("Ask a question")
    join_by_form(tab, "ann")
    tab.type("Your question", "?".repeat(201))
    tab.click("Ask the observatory")
    expect tab.is_visible("Write a question of up to 200 characters.")

    tab.type("Your question", "Is the water safe?")
    tab.type("What's it about?", "Water and food")
    tab.set_network(each(:ok, :lost_reply(1)))
    tab.click("Ask the observatory")
    wait(45s)
    expect tab.address().starts_with("/questions/")
      and tab.has_text(css(".entry"), "Water and food")
    expect tab.is_visible("This question awaits an answer.")
    expect listed_texts() == ["Is the water safe?"]
  })
}

test "a visitor can't ask without signing in" with scenarios {
  play(() => {
    expect asked(anonymous(), "Is it safe?") fails e and e.kind is :signed_out
  })
}

test "people who ask the same thing at once share one question" with scenarios {
  play(() => {
    (askers, texts) = ([joined("ann"), joined("bo")], ["Is it safe?", "is it safe"])
    ids = tasks.map_index(2, i => asked(askers[i], texts[i]))
    expect ids[0] == ids[1] and listed_texts().size == 1
  })
}

test "a resident may ask ten questions in a day, and staff any number" with scenarios {
  play(() => {
    (ann, admin) = (joined("ann"), signed_in("admin"))
    for number in 1..=11 { _ = asked(admin, "Is trail {number} open?") }
    for number in 1..=10 { _ = asked(ann, "Is road {number} open?") }
    wait(23h)
    expect asked(ann, "One more?") fails e and e.message.contains("10 questions")
    wait(1h)
    _ = asked(ann, "One more?")
    expect anonymous().send(Server.board.list()).total == 22
  })
}
