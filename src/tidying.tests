import test_tabs { css, open_tab }
import server/scenarios { anonymous }
import ../share/answer_content { Content }
import ./account { joined, signed_in }
import ./answers
import ./board { Entry }
import ./following
import ./helpers/deeds { asked, merge, merging, put_back, set_level, take_down, write_answer }
import ./helpers/lookups { followers_of, listed_texts, seen_question }
import ./helpers/pages { answers_on }
import ./main { play }
import ./questions

test "a question that's given another topic moves to it, and keeps all else" with scenarios {
  play(() => {
    (admin, ann) = (signed_in("admin"), joined("ann"))
    id = asked(ann, "Trail?")
    write_answer(admin, id, "Open", [:normal])
    set_level(admin, :normal)
    (entry, wording) =
      (ann.send(Server.board.one(id)).entry, Wording { text: "Trail?", topic: :other })
    _ = admin.send(Server.tidying.reword(id, Edit.of(wording, Wording {
      ..wording,
      topic: :travel,
    })))

    expect ann.send(Server.board.list(topic: :travel)).entries
      == [Entry { ..entry, topic: :travel }]
    expect ann.send(Server.board.list(topic: :other)).total == 0

    late = Edit.of(wording, Wording { ..wording, text: "Path?" })
    expect admin.send(Server.tidying.reword(id, late)) fails e and e.code == "changed_elsewhere"
  })
}

test "a question that's taken down leaves every list, and comes back whole"
    with scenarios, test_tabs {
  play(() => {
    (admin, ann) = (signed_in("admin"), joined("ann"))
    id = asked(ann, "Trail?")
    write_answer(admin, id, "Open", [:normal])
    set_level(admin, :normal)
    late = Server.answers.add(seen_question(id), Content { text: "Closed", levels: [:watch] })

    tab = admin.open_tab("/desk/questions/{id}")
    expect tab.has_text(css("hgroup"), "from ann")
    for button in ["Manage question", "Take down", "Take it down"] { tab.click(button) }
    expect tab.address() == "/desk/questions" and tab.count(css("td .written")) == 0
    expect listed_texts().is_empty() and ann.send(Server.following.list()).entries.is_empty()
    expect ann.send(Server.questions.similar("trail")).is_empty()
    expect open_tab("/questions/{id}", browser: "visitor")
      .is_visible("That question isn't on the board.")
    expect admin.send(late) fails e and e.kind is :not_found

    tab.click("Put back: Trail?")
    expect answers_on(ann.open_tab("/following")) == ["Open"]
  })
}

test "staff still see who asked a question once it's taken down" with scenarios, test_tabs {
  play(() => {
    admin = signed_in("admin")
    take_down(admin, asked(joined("ann"), "Something rude?"))
    expect admin.open_tab("/desk/questions").has_text(css(".taken-down"), "from ann")
  })
}

test "a resident can't tidy even their own question" with scenarios {
  play(() => {
    ann = joined("ann")
    id = asked(ann, "Trail?")
    change =
      Edit.of(Wording { text: "Trail?", topic: :other }, Wording { text: "Water?", topic: :other })
    expect ann.send(Server.tidying.reword(id, change)) fails e and e.kind is :forbidden
    for call in [Server.tidying.take_down(seen_question(id)), Server.tidying.put_back(id)] {
      expect ann.send(call) fails e and e.kind is :forbidden
    }
  })
}

test "merging a duplicate moves its followers, and counts each once" with scenarios, test_tabs {
  play(() => {
    (ann, bo) = (joined("ann"), joined("bo"))
    (kept, duplicate) = (asked(ann, "Is the water safe?"), asked(bo, "Can we drink it?"))
    ann.send(Server.following.set(duplicate, true))
    tab = signed_in("admin").open_tab("/desk/questions/{duplicate}")
    tab.click("Manage question")
    tab.click("Merge into another")
    tab.type("Question to keep", "water")
    tab.click("Is the water safe?")
    tab.click("Merge")
    expect tab.address() == "/desk/questions/{kept}" and tab.is_visible("2 followers")
    expect listed_texts() == ["Is the water safe?"] and bo.send(Server.following.ids()) == [kept]
  })
}

test "a duplicate's link, button and wording lead on through two merges" with scenarios {
  play(() => {
    admin = signed_in("admin")
    ids = ["One?", "Two?", "Three?"].map(text => asked(admin, text))
    for i in 0..2 { merge(admin, ids[i], ids[i + 1]) }

    expect anonymous().send(Server.board.one(ids[0])).entry.text == "Three?"
    joined("ann").send(Server.following.set(ids[0], true))
    expect asked(joined("bo"), "One?") == ids[2] and followers_of(ids[2]) == 3
    expect put_back(admin, ids[0]) fails e and e.kind is :invalid
  })
}

test "a merge can't lose answers, or make a circle" with scenarios {
  play(() => {
    admin = signed_in("admin")
    (one, two) = (asked(admin, "One?"), asked(admin, "Two?"))
    (forward, backward) = (merging(one, two), merging(two, one))
    expect merge(admin, one, one) fails e and e.message.contains("itself")
    expect joined("ann").send(forward) fails e and e.kind is :forbidden
    admin.send(forward)
    expect admin.send(backward) fails e and e.message == "That question isn't on the board."

    write_answer(admin, two, "Leave.", [:warning])
    expect merge(admin, two, asked(admin, "Three?")) fails e
      and e.message.contains("answers would be lost")
  })
}
