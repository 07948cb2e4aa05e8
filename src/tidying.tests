import test_tabs { css, open_tab }
import server/scenarios { anonymous, becomes_true }
import ./account { joined, signed_in }
import ./alert { set_level }
import ./answer_sheet { Content }
import ./answers { as_read, write_answer }
import ./board { answers_on }
import ./following { followers_of }
import ./main { play }
import ./questions { asked, listed_texts }

test "an answer to a question that has since been reworded is refused" with scenarios, test_tabs {
  play(() => {
    admin = signed_in("admin")
    id = asked(admin, "Is the trail open?")
    late = Server.answers.add(as_read(id), Content { text: "Yes.", levels: [:normal] })
    tab = admin.open_tab("/desk/questions/{id}")
    tab.click("Manage question")
    tab.click("Reword")
    tab.type("Question", "Is the trail closed?")
    tab.click("Save wording")
    expect listed_texts() == ["Is the trail closed?"]
    expect admin.send(late) fails e and e.message.starts_with("The question has been reworded.")
  })
}

test "a question that's taken down leaves every list, and comes back whole"
    with scenarios, test_tabs {
  play(() => {
    (admin, ann) = (signed_in("admin"), joined("ann"))
    id = asked(ann, "Trail?")
    write_answer(admin, id, "Open", [:normal])
    set_level(admin, :normal)
    late = Server.answers.add(as_read(id), Content { text: "Closed", levels: [:watch] })

    tab = admin.open_tab("/desk/questions/{id}")
    for button in ["Manage question", "Take down", "Take it down"] { tab.click(button) }
    expect tab.address() == "/desk/questions" and tab.count(css("td .written")) == 0
    expect listed_texts().is_empty() and ann.send(Server.following.list()).entries.is_empty()
    expect ann.send(Server.questions.similar("trail")).is_empty()
    expect open_tab("/questions/{id}", browser: "visitor")
      .is_visible("That question isn't on the board.")
    expect admin.send(late) fails e and e.kind is :not_found

    tab.click("Put back: Trail?")
    expect answers_on(ann.open_tab("/following")) == ["Open"]
  })
}

test "a resident can't tidy even their own question" with scenarios {
  play(() => {
    ann = joined("ann")
    id = asked(ann, "Trail?")
    change =
      Edit.of(Wording { text: "Trail?", topic: :other }, Wording { text: "Water?", topic: :other })
    expect ann.send(Server.tidying.reword(id, change)) fails e and e.kind is :forbidden
    for call in [Server.tidying.take_down(as_read(id)), Server.tidying.put_back(id)] {
      expect ann.send(call) fails e and e.kind is :forbidden
    }
  })
}
