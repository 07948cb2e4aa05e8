import tasks
import test_server
import test_tabs { css }
import server/scenarios { TestClient, anonymous, kill, set_disk_fault, start, wait }
import ./account { joined, signed_in }
import ./board
import ./coverage
import ./helpers/deeds { asked, retick, rewrite, set_level, split_off, write_answer }
import ./helpers/lookups { last_checkers, saved_answers, seen_question }
import ./main { play }
import ./people { invited }
import ./workbench

test "each level bears the name and time of whoever put its words there" with scenarios {
  play(() => {
    ((sam, _), (tia, _), admin) =
      (invited("sam", :scientist), invited("tia", :scientist), signed_in("admin"))
    id = asked(sam, "Trail?")
    write_answer(sam, id, "Closed", [:watch])
    by_sam = shown_at(admin, id, :watch)
    wait(1h)
    retick(tia, id, :watch, [:watch, :warning])
    by_tia = shown_at(admin, id, :warning)
    expect by_sam.author == "sam" and by_tia.author == "tia"
    expect by_tia.saved_at - by_sam.saved_at >= 1h

    // Looking at Warning's answer has raised the level.
    cautioned = access.ShownAnswer { ..by_sam, has_level_been_higher: true }
    expect shown_at(admin, id, :watch) == cautioned
    expect admin.send(Server.workbench.one(id)).answers[0].author == "tia"

    retick(admin, id, :watch, Level.all)
    kill()
    start([])
    expect shown_at(admin, id, :watch) == cautioned and shown_at(admin, id, :warning) == by_tia

    rewrite(tia, id, :watch, "Closed all week")
    for level in Level.all { expect shown_at(admin, id, level).author == "tia" }
  })
}

test "writing checks every level, a further tick checks just its own, and a split checks none"
    with scenarios, test_tabs {
  play(() => {
    ((sam, _), (tia, _)) = (invited("sam", :scientist), invited("tia", :scientist))
    id = asked(sam, "Trail?")
    write_answer(sam, id, "Closed", [:watch, :advisory])
    wait(2h)
    retick(tia, id, :watch, [:advisory, :watch, :warning])
    wait(1h)
    split_off(tia, id, :advisory)
    tab = tia.open_tab("/desk/questions/{id}")
    (by_sam, by_tia) = ("Last checked by sam · 3 hours ago", "Last checked by tia · 1 hour ago")
    expect tab.texts(css(".checks b")) == ["Advisory", "Watch", "Warning"]
    expect tab.texts(css(".last-check")) == [by_sam, by_sam, by_tia]

    rewrite(signed_in("admin"), id, :watch, "Closed all week")
    expect last_checkers(tia, id) == ["sam", "Admin", "Admin"]
  })
}

// Records the level, and returns what a visitor is then shown.
fn shown_at(officer: TestClient, id: Str, level: Level) -> access.ShownAnswer {
  set_level(officer, level)
  anonymous().send(Server.board.one(id)).entry.answer else panic("it has no answer")
}

test "of three scientists who claim Watch at once, one gets it and the rest are told"
    with scenarios {
  set_time_limit(5m)
  (widener, is_disk_slow) = (each(0..3), each(false, true))
  play(() => {
    team = ["sam", "tia", "uma"].map(name => invited(name, :scientist).0)
    id = asked(team[0], "Trail?")
    write_answer(team[0], id, "Open", [:normal])
    (question, first) = (seen_question(id), saved_answers(team[0], id)[0])
    widened = Edit.of(first.content, Content { text: "Open", levels: [:normal, :watch] })
    adding = Server.answers.add(question, Content { text: "Closed", levels: [:watch] })

    if is_disk_slow { set_disk_fault(:slow(25ms)) }
    simulate(only: [], () => {
      replies = tasks.map_index(3, i => {
        if i != widener { return team[i].post_call(adding) }
        team[i].post_call(Server.answers.update(question, first.number, widened))
      })

      expect replies.count(reply => reply.status() == 200) == 1
      expect replies.count(reply => reply.contains("has already answered for Watch")) == 2
      expect saved_answers(team[0], id).count(it => it.content.levels.has(:watch)) == 1
      winner = replies.find_where(reply => reply.status() == 200) else panic("one has won")
      shown = team[0].send(Server.coverage.preview(:watch))[0].answer
      expect shown?.author == ["sam", "tia", "uma"][winner]
      expect shown?.text == if winner == widener { "Open" } else { "Closed" }
    })
  })
}

test "an answer is saved once, even if the server crashes or its disk fails" with scenarios {
  play(() => {
    admin = signed_in("admin")
    id = asked(admin, "Trail?")
    adding = Server.answers.add(seen_question(id), Content { text: "Closed", levels: [:watch] })
    same_call = admin.with_header("idempotency-key", "first-answer")
    _ = simulate(() => same_call.post_call(adding))
    same_call.send(adding)
    expect saved_answers(admin, id).map(it => it.content.text) == ["Closed"]
  })
}

test "a resident or a visitor can't read, add, edit or delete a prepared answer" with scenarios {
  play(() => {
    (admin, ann) = (signed_in("admin"), joined("ann"))
    id = asked(ann, "Trail?")
    write_answer(admin, id, "Closed", [:warning])
    saved = saved_answers(admin, id)[0]
    change = Edit.of(saved.content, Content { text: "Open", levels: [:warning] })
    for (stranger, refusal) in [
      (ann, calls.CallErrorKind.forbidden),
      (anonymous(), calls.CallErrorKind.signed_out),
    ] {
      expect stranger.send(Server.answers.split_off(Seen.of(saved), :warning)) fails e
        and e.kind == refusal
      expect saved_answers(stranger, id) fails e and e.kind == refusal
      expect write_answer(stranger, id, "Open", [:normal]) fails e and e.kind == refusal
      expect stranger.send(Server.answers.update(seen_question(id), 1, change)) fails e
        and e.kind == refusal
      expect stranger.send(Server.answers.delete(Seen.of(saved))) fails e and e.kind == refusal
    }

    expect saved_answers(admin, id) == [saved]
  })
}

// ## Through the page

test "a scientist writes, edits and deletes answers" with scenarios, test_tabs {
  play(() => {
    (sam, _) = invited("sam", :scientist)
    set_level(signed_in("admin"), :normal)
    tab = sam.open_tab("/desk/questions/{asked(sam, "Trail?")}?level=warning")
    expect tab.is_visible("Only staff will see this until a ticked level is in force.")
    tab.type("New answer", "Closed")
    tab.click("Save answer")
    expect tab.is_disabled("New answer for Warning")

    tab.type("New answer", "Open")
    tab.click("Save answer")
    expect tab.is_visible("Tick the levels that this answer holds for.")
    tab.click("New answer for Normal")
    expect tab.is_visible("The level is Normal, so this is public as soon as you save.")
    tab.click("Save answer")
    expect tab.texts(css(".saved-answer .written")) == ["Open", "Closed"]
    expect tab.texts(css(".saved-answer .status")) == ["Public now", "Prepared, not public"]

    tab.click("Edit the answer for Warning")
    tab.click("Answer for Watch")
    tab.click("Save changes")
    tab.click("Delete the answer for Normal")
    tab.click("Delete it")
    expect tab.texts(css(".saved-answer .level-badge")) == ["Watch", "Warning"]
    expect tab.texts(css(".strip strong")) == ["Normal (now)", "Advisory", "Watch", "Warning"]
    expect tab.texts(css(".strip small")) == ["No answer", "No answer", "Answered", "Answered"]
  })
}

test "a scientist who is beaten to a level keeps their text, and saves it for another"
    with scenarios, test_tabs {
  play(() => {
    ((sam, _), (tia, _)) = (invited("sam", :scientist), invited("tia", :scientist))
    id = asked(sam, "Trail?")
    tab = tia.open_tab("/desk/questions/{id}?level=watch")
    tab.type("New answer", "Closed")
    tab.click("New answer for Warning")
    tab.set_network(:late_request(1s))
    tab.click("Save answer")
    write_answer(sam, id, "Guided only", [:watch])
    wait(5s)
    expect tab.is_visible("sam has already answered for Watch. Untick Watch, or edit that answer.")
    expect tab.value("New answer") == "Closed"

    tab.click("New answer for Watch")
    tab.click("Save answer")
    expect tab.texts(css(".saved-answer .written")) == ["Guided only", "Closed"]
  })
}

test "a page that's reloaded before a new answer's reply finds out that it was saved"
    with scenarios, test_tabs {
  play(() => {
    admin = signed_in("admin")
    tab = admin.open_tab("/desk/questions/{asked(admin, "Trail?")}?level=warning")
    tab.type("New answer", "Closed")
    tab.set_network(:lost_reply(test_server.every_time))
    tab.click("Save answer")
    tab.reload()
    tab.set_network(:ok)
    wait(20s)
    expect tab.is_visible("The form that you sent before this page loaded was saved.")
    expect not tab.screen().contains("may not have been saved")
    expect tab.texts(css(".saved-answer .written")) == ["Closed"] and tab.value("New answer") == ""
  })
}

test "typing stays when a colleague answers the last free level" with scenarios, test_tabs {
  play(() => {
    admin = signed_in("admin")
    id = asked(admin, "Trail?")
    tab = invited("tia", :scientist).0.open_tab("/desk/questions/{id}")
    tab.type("New answer", "Half a thought")
    write_answer(admin, id, "Ask the rangers.", [:normal, :advisory, :watch, :warning])
    wait(5s)
    expect tab.is_visible("Ask the rangers.") and tab.value("New answer") == "Half a thought"
  })
}

test "a scientist splits a level off an answer, and rewrites just that one"
    with scenarios, test_tabs {
  play(() => {
    admin = signed_in("admin")
    id = asked(admin, "Trail?")
    write_answer(admin, id, "Open", [:normal, :advisory])
    tab = admin.open_tab("/desk/questions/{id}")
    tab.click("Split the answer for Normal and Advisory")
    tab.click("Give Advisory its own copy")
    tab.click("Edit the answer for Advisory")
    tab.type("Answer", "Guided only")
    tab.click("Save changes")
    expect tab.texts(css(".saved-answer .written")) == ["Open", "Guided only"]
    expect tab.texts(css(".saved-answer .level-badge")) == ["Normal", "Advisory"]
  })
}
