// What the forms and dialogs show and keep when they're stopped.
import test_tabs { BrowserTab, css }
import server/scenarios { TestClient, wait }
import ../account { signed_in }
import ../answer_sheet { Content }
import ../helpers/deeds { asked, reword_to, write_answer }
import ../helpers/lookups { listed_texts, saved_answers }
import ../main { play }
import ../people { invited }

// ## The new answer's form

test "typing stays through a rewording, and the second press saves it" with scenarios, test_tabs {
  play(() => {
    admin = signed_in("admin")
    id = asked(admin, "Trail?")
    tab = admin.open_tab("/desk/questions/{id}?level=warning")
    tab.type("New answer", "No.")
    reword_to(admin, id, "Is the trail open?")
    wait(5s)
    for _ in 0..2 { tab.click("Save answer") }
    expect saved_answers(admin, id).map(it => it.content.text) == ["No."]
  })
}

// ## The editor

test "two scientists edit one answer, and the second is shown the first's change"
    with scenarios, test_tabs {
  play(() => {
    ((sam, _), (tia, _)) = (invited("sam", :scientist), invited("tia", :scientist))
    id = asked(sam, "Trail?")
    write_answer(sam, id, "Open", [:normal])
    tabs = [sam.open_tab("/desk/questions/{id}"), tia.open_tab("/desk/questions/{id}")]
    for i, tab in tabs {
      tab.click("Edit the answer for Normal")
      tab.type("Answer", "Open until {i + 4}")
    }

    for tab in tabs { tab.click("Save changes") }
    expect tabs[1].has_text(css("body"), "This changed to “Open until 4” while you were editing")
    expect saved_answers(sam, id)[0].content.text == "Open until 4"
  })
}

// Sam and Tia both open the editor of an answer for Watch. Returns its question's id and their
// tabs.
fn open_two_editors(sam: TestClient, tia: TestClient) -> (Text, BrowserTab, BrowserTab) {
  id = asked(sam, "Trail?")
  write_answer(sam, id, "Stay away", [:watch])
  (writer, ticker) = (sam.open_tab("/desk/questions/{id}"), tia.open_tab("/desk/questions/{id}"))
  for tab in [writer, ticker] { tab.click("Edit the answer for Watch") }
  (id, writer, ticker)
}

// When the first one's save reaches the second one's screen.
type Arrival = before_they_begin | while_they_edit | after_they_press_save

test "new words and a new tick don't meet until the second scientist has been shown both"
    with scenarios, test_tabs {
  (is_writer_first, arrival) = (each(true, false), each(Arrival.all))
  play(() => {
    ((sam, _), (tia, _)) = (invited("sam", :scientist), invited("tia", :scientist))
    (id, writer, ticker) = open_two_editors(sam, tia)
    (first, second) = if is_writer_first { (writer, ticker) } else { (ticker, writer) }
    make_edit(first, is_writer_first)
    if arrival is not :before_they_begin { make_edit(second, not is_writer_first) }
    if arrival is :after_they_press_save {
      second.set_network(:late_request(2s))
      second.click("Save changes")
    }

    first.click("Save changes")
    wait(5s)
    second.set_network(:ok)
    if arrival is :before_they_begin { make_edit(second, not is_writer_first) }
    if arrival is not :after_they_press_save { second.click("Save changes") }

    only_firsts = if is_writer_first {
      Content { text: "Guided only", levels: [:watch] }
    } else {
      Content { text: "Stay away", levels: [:watch, :warning] }
    }

    expect saved_answers(sam, id).map(it => it.content) == [only_firsts]
    expect second.has_text(css(".saved-answer"), "Please check it and try again.")
    expect second.value("Answer") == "Guided only" and second.is_checked("Answer for Warning")

    // They've now seen the two together, and may save that.
    second.click("Save changes")
    expect saved_answers(sam, id).map(it => it.content)
      == [Content { text: "Guided only", levels: [:watch, :warning] }]
  })
}

fn make_edit(tab: BrowserTab, is_writer: Bool) {
  if is_writer { tab.type("Answer", "Guided only") } else { tab.click("Answer for Warning") }
}

// ## Dialogs

test "a duplicate isn't merged into a question that was reworded after it was picked"
    with scenarios, test_tabs {
  play(() => {
    admin = signed_in("admin")
    (kept, duplicate) = (asked(admin, "Is the water safe?"), asked(admin, "Can we drink it?"))
    tab = admin.open_tab("/desk/questions/{duplicate}")
    for button in ["Manage question", "Merge into another"] { tab.click(button) }
    tab.type("Question to keep", "water")
    tab.click("Is the water safe?")
    reword_to(admin, kept, "Is the water safe for swimming?")
    wait(5s)
    tab.click("Merge")
    expect listed_texts() == ["Is the water safe for swimming?", "Can we drink it?"]
    expect tab.screen().contains("It now reads “Is the water safe for swimming?”")

    tab.type("Question to keep", "water")
    tab.click("Is the water safe for swimming?")
    tab.click("Merge")
    expect listed_texts() == ["Is the water safe for swimming?"]
  })
}
