// What the forms and dialogs show and keep when they're stopped.
import test_tabs { BrowserTab, css }
import server/scenarios { TestClient, anonymous, wait }
import ../../share/answer_content { Content }
import ../account { signed_in }
import ../alert
import ../helpers/cast { Cast, begin_at_the_desk }
import ../helpers/deeds { asked, reword_to, rewrite, set_level, write_answer }
import ../helpers/lookups { last_checkers, listed_texts, public_words, saved_answer, saved_answers }
import ../helpers/pages { delete_for_watch, press_still_holds }
import ../main { play }
import ../people { invited }

// ## The new answer's form

test "typing stays through a rewording, and the second press saves it" with scenarios, test_tabs {
  play(() => {
    admin = signed_in("admin")
    id = asked(admin, "Trail?")
    tab = admin.open_tab("/desk/questions/{id}?level=warning")
    tab.type("New answer", "No.")
    reword_to(admin, id, "Is the trail open?")
    wait(5s)
    for _ in 0..2 { tab.click("Save answer") }
    expect saved_answers(admin, id).map(it => it.content.text) == ["No."]
  })
}

// ## The editor

test "two scientists edit one answer, and the second is shown the first's change"
    with scenarios, test_tabs {
  play(() => {
    ((sam, _), (tia, _)) = (invited("sam", :scientist), invited("tia", :scientist))
    id = asked(sam, "Trail?")
    write_answer(sam, id, "Open", [:normal])
    tabs = [sam.open_tab("/desk/questions/{id}"), tia.open_tab("/desk/questions/{id}")]
    for i, tab in tabs {
      tab.click("Edit the answer for Normal")
      tab.type("Answer", "Open until {i + 4}")
    }

    for tab in tabs { tab.click("Save changes") }
    expect tabs[1].has_text(css("body"), "This changed to “Open until 4” while you were editing")
    expect saved_answers(sam, id)[0].content.text == "Open until 4"
  })
}

// Sam and Tia both open the editor of an answer for Watch. Returns its question's id and their
// tabs.
fn open_two_editors(sam: TestClient, tia: TestClient) -> (Text, BrowserTab, BrowserTab) {
  id = asked(sam, "Trail?")
  write_answer(sam, id, "Stay away", [:watch])
  (writer, ticker) = (sam.open_tab("/desk/questions/{id}"), tia.open_tab("/desk/questions/{id}"))
  for tab in [writer, ticker] { tab.click("Edit the answer for Watch") }
  (id, writer, ticker)
}

// When the first one's save reaches the second one's screen.
type Arrival = before_they_begin | while_they_edit | after_they_press_save

test "new words and a new tick don't meet until the second scientist has been shown both"
    with scenarios, test_tabs {
  (is_writer_first, arrival) = (each(true, false), each(Arrival.all))
  play(() => {
    ((sam, _), (tia, _)) = (invited("sam", :scientist), invited("tia", :scientist))
    (id, writer, ticker) = open_two_editors(sam, tia)
    (first, second) = if is_writer_first { (writer, ticker) } else { (ticker, writer) }
    make_edit(first, is_writer_first)
    if arrival is not :before_they_begin { make_edit(second, not is_writer_first) }
    if arrival is :after_they_press_save {
      second.set_network(:late_request(2s))
      second.click("Save changes")
    }

    first.click("Save changes")
    wait(5s)
    second.set_network(:ok)
    if arrival is :before_they_begin { make_edit(second, not is_writer_first) }
    if arrival is not :after_they_press_save { second.click("Save changes") }

    only_firsts = if is_writer_first {
      Content { text: "Guided only", levels: [:watch] }
    } else {
      Content { text: "Stay away", levels: [:watch, :warning] }
    }

    expect saved_answers(sam, id).map(it => it.content) == [only_firsts]
    expect second.has_text(css(".saved-answer"), "Please check it and try again.")
    expect second.value("Answer") == "Guided only" and second.is_checked("Answer for Warning")

    // They've now seen the two together, and may save that.
    second.click("Save changes")
    expect saved_answers(sam, id).map(it => it.content)
      == [Content { text: "Guided only", levels: [:watch, :warning] }]
  })
}

fn make_edit(tab: BrowserTab, is_writer: Bool) {
  if is_writer { tab.type("Answer", "Guided only") } else { tab.click("Answer for Warning") }
}

test "an editor or the Reword dialog that's opened after a change starts from it"
    with scenarios, test_tabs {
  play(() => {
    (Cast { tia, id, .. }, tab) = begin_at_the_desk()
    rewrite(tia, id, :watch, "Only by day.")
    reword_to(tia, id, "Is the summit trail open?")
    wait(5s)
    tab.click("Edit the answer for Watch")
    expect tab.value("Answer") == "Only by day."
    tab.type("Answer", "Only before noon.")
    tab.click("Save changes")
    expect public_words(id) == "Only before noon."

    for button in ["Manage question", "Reword"] { tab.click(button) }
    expect tab.value("Question") == "Is the summit trail open?"
    tab.type("Question", "Is the crater trail open?")
    tab.click("Save wording")
    expect listed_texts() == ["Is the crater trail open?"]
  })
}

// ## Dialogs

test "a rewrite in the same person's other tab stops a delete once" with scenarios, test_tabs {
  play(() => {
    (Cast { sam, id, .. }, tab) = begin_at_the_desk()
    other_tab = sam.open_tab("/desk/questions/{id}")
    other_tab.click("Edit the answer for Watch")
    other_tab.type("Answer", "Only by day.")
    other_tab.click("Save changes")
    delete_for_watch(tab)
    expect tab.screen().contains("The answer now reads “Only by day.”")
    expect public_words(id) == "Only by day."
    delete_for_watch(tab)
    expect public_words(id) is none
  })
}

test "a duplicate isn't merged into a question that was reworded after it was picked"
    with scenarios, test_tabs {
  play(() => {
    admin = signed_in("admin")
    (kept, duplicate) = (asked(admin, "Is the water safe?"), asked(admin, "Can we drink it?"))
    tab = admin.open_tab("/desk/questions/{duplicate}")
    for button in ["Manage question", "Merge into another"] { tab.click(button) }
    tab.type("Question to keep", "water")
    tab.click("Is the water safe?")
    reword_to(admin, kept, "Is the water safe for swimming?")
    wait(5s)
    tab.click("Merge")
    expect listed_texts() == ["Is the water safe for swimming?", "Can we drink it?"]
    expect tab.screen().contains("It now reads “Is the water safe for swimming?”")

    tab.type("Question to keep", "water")
    tab.click("Is the water safe for swimming?")
    tab.click("Merge")
    expect listed_texts() == ["Is the water safe for swimming?"]
  })
}

test "a rewording of each question stops a merge once, and the kept one's is put in the field"
    with scenarios, test_tabs {
  play(() => {
    (Cast { tia, id, .. }, tab) = begin_at_the_desk()
    duplicate_id = asked(tia, "Can we hike?")
    tab.visit("/desk/questions/{duplicate_id}")
    for button in ["Manage question", "Merge into another"] { tab.click(button) }
    tab.type("Question to keep", "trail")
    tab.click("Is the trail open?")
    reword_to(tia, id, "Is the trail closed?")
    reword_to(tia, duplicate_id, "Can't we hike?")
    for (news, pick) in [
      ("Can't we hike?", "Is the trail open?"),
      ("Is the trail closed?", "Is the trail closed?"),
    ] {
      tab.click("Merge")
      expect tab.has_text(css("dialog"), "It now reads “{news}”")
        and tab.value("Question to keep") == pick
    }

    tab.click("Merge")
    expect listed_texts() == ["Is the trail closed?"]
  })
}

test "nothing is stopped on the page where a merge lands" with scenarios, test_tabs {
  play(() => {
    (Cast { tia, id, .. }, tab) = begin_at_the_desk()
    _ = asked(tia, "Can we hike?")
    for link in ["All questions", "Can we hike?", "Manage question", "Merge into another"] {
      tab.click(link)
    }

    tab.type("Question to keep", "trail")
    for button in ["Is the trail open?", "Merge"] { tab.click(button) }
    expect tab.address() == "/desk/questions/{id}"

    tab.type("New answer", "No.")
    for button in ["New answer for Warning", "Save answer"] { tab.click(button) }
    expect saved_answer(tia, id, :warning).content.text == "No."
    expect press_still_holds(tab, "Still holds: the answer for Watch") is none
    expect last_checkers(tia, id) == ["sam", "sam"]
  })
}

test "a repeat of the level stops a record whose dialog is open, and the note is kept"
    with scenarios, test_tabs {
  play(() => {
    (Cast { officer, .. }, _) = begin_at_the_desk()
    (tab, note) = (officer.open_tab("/desk/level"), "Leave the north side.")
    tab.click("Warning")
    tab.type("Note for the public", note)
    tab.click("Record this level")
    set_level(signed_in("admin"), :watch)
    tab.click("Record Warning")
    expect tab.screen().contains("Someone has recorded the level as Watch.")
    expect tab.value("Note for the public") == note
    expect anonymous().send(Server.alert.history()).map(it => it.level) == [:watch, :watch]

    for button in ["Record this level", "Record Warning"] { tab.click(button) }
    in_force = anonymous().send(Server.alert.history())[0]
    expect in_force.level is :warning and in_force.note == note
  })
}
