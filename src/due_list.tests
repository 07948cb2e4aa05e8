import calls { Seen }
import test_tabs { css, open_tab }
import server/scenarios { TestClient, anonymous, becomes_true, checkpoint, move_clock, wait }
import ./account { joined, signed_in }
import ./board
import ./following
import ./helpers/cast { Cast, begin_after_a_rise, begin_at_watch }
import ./helpers/deeds { asked, confirm, put_back, reword_to, set_level, take_down, write_answer }
import ./helpers/lookups { due_levels, last_checkers, saved_answer }
import ./helpers/pages { answers_on, caution, due_rows_on, small_print }
import ./main { play }

fn has_caution(id: Str) -> Bool {
  anonymous().send(Server.board.one(id)).entry.answer?.has_level_been_higher else panic("no answer")
}

test "after a rise, the lower levels' answers are due until they're confirmed"
    with scenarios, test_tabs {
  play(() => {
    Cast { officer, tia, .. } = begin_after_a_rise()
    desk = tia.open_tab("/desk")
    expect desk.is_visible("Every question has an answer for Watch.")
    desk.click("Due for a check")
    expect due_rows_on(desk) == ["Is the trail open? Watch", "Is the trail open? Advisory"]
    expect answers_on(desk) == ["Yes.", "Yes."]
    expect desk.texts(css(".last-check"))[0] == "Last checked by sam · 2 hours ago"
    expect desk.texts(css(".reasons"))[0] == "The level has been higher since this check."

    office = officer.open_tab("/desk/level")
    for target in ["Watch", "Record this level"] { office.click(target) }
    told = "Every question has an answer. 1 answer is due for a check."
    expect office.has_text(css("dialog.confirm"), told)
    office.click("Record Watch")
    (visitor, by_sam) = (open_tab("/", browser: "visitor"), "Answer for Watch · sam · 2 hours ago")
    expect answers_on(visitor) == ["Yes."] and small_print(visitor) == [by_sam, caution]

    wait(1m)
    since = checkpoint()
    desk.reload()
    wait(2s)
    desk.click("Still holds for Watch: Is the trail open?")
    wait(90s)
    expect small_print(visitor) == [by_sam, "Checked by tia · 1 minute ago"]
    expect due_rows_on(desk) == ["Is the trail open? Advisory"]
    expect since.outgoing_calls("MAIL ann@example.com").is_empty()

    desk.click("Edit for Advisory: Is the trail open?")
    expect desk.texts(css(".checks .badge")) == ["Due", "Not due", "Not due"]
  })
}

test "answers that are checked during Warning are ready for the way down" with scenarios {
  play(() => {
    Cast { officer, tia, id, .. } = begin_after_a_rise()
    confirm(tia, id, [:advisory, :watch])
    for level in [Level.warning, Level.watch, Level.advisory] {
      set_level(officer, level, note: "A new note.")
      expect due_levels(tia).is_empty() and not has_caution(id)
    }

    set_level(officer, :watch)
    expect due_levels(tia) == [:advisory]
  })
}

test "an answer falls due 24 hours into Warning, and an open list gains it"
    with scenarios, test_tabs {
  play(() => {
    Cast { sam, id, .. } = begin_at_watch()
    write_answer(sam, id, "Leave now.", [:warning])
    move_clock(24h * 100)
    officer = signed_in("admin")
    for pause in [12h, 11h + 59m] {
      set_level(officer, :warning)
      wait(pause)
    }

    tab = signed_in("tia").open_tab("/desk/due")
    expect tab.is_visible("No answer is due for a check.")
    wait(1m)
    expect due_levels(officer) == [:warning]
    expect becomes_true(50s, () => due_rows_on(tab) == ["Is the trail open? Warning"])
    expect tab.is_visible("Warning has been in force for at least 24 hours without a check.")
    expect small_print(open_tab("/", browser: "visitor")).size == 1 and not has_caution(id)
  })
}

test "an answer for a level that never comes into force falls due at 180 days" with scenarios {
  play(() => {
    Cast { sam, id, .. } = begin_at_watch()
    write_answer(sam, id, "Leave now.", [:warning])
    move_clock(24h * 180 - 1s)
    tia = signed_in("tia")
    expect due_levels(tia).is_empty()
    wait(1s)
    expect tia.send(Server.due_list.list()).rows.map(it => copy it.check.reasons) == [[:too_old]]
  })
}

test "neither a resident nor a visitor can read the due list" with scenarios {
  play(() => {
    ann = joined("ann")
    expect ann.send(Server.due_list.list()) fails e and e.kind is :forbidden
    expect ann.send(Server.due_list.counts()) fails e and e.kind is :forbidden
    expect anonymous().send(Server.due_list.list()) fails e and e.kind is :signed_out
  })
}

test "a row that has just moved under the pointer can't be confirmed" with scenarios, test_tabs {
  play(() => {
    Cast { sam, tia, id, .. } = begin_after_a_rise()
    (tab, second) = (tia.open_tab("/desk/due"), "Still holds for Advisory: Is the trail open?")
    wait(2s)
    expect not tab.is_disabled(second)
    confirm(sam, id, [:watch])
    expect becomes_true(5s, () => due_rows_on(tab).size == 1) and tab.is_disabled(second)
    wait(1s)
    tab.click(second)
    expect last_checkers(tia, id) == ["tia", "sam", "sam"]
  })
}

test "a rewording makes every level due, while the question is on the board" with scenarios {
  play(() => {
    Cast { sam, tia, id, .. } = begin_at_watch()
    for level in [Level.watch, Level.warning] { write_answer(sam, id, "No.", [level]) }
    reword_to(sam, id, "is the TRAIL open")
    expect due_levels(tia).is_empty()
    reword_to(sam, id, "Is the trail closed?")
    expect due_levels(tia) == [:watch, :warning] and not has_caution(id)

    confirming = Server.checks.confirm(Seen.of(saved_answer(tia, id, :watch)), [:watch])
    take_down(sam, id)
    expect due_levels(tia).is_empty()
    expect tia.send(confirming) fails e and e.kind is :not_found
    put_back(sam, id)
    expect due_levels(tia) == [:watch, :warning]
  })
}

// At Watch, questions A, B and C have 1, 5 and 9 followers, and five due answers between them.
// Returns the admin.
fn begin_with_five_due() -> TestClient {
  (admin, residents) = (signed_in("admin"), List.filled_by(8, i => joined("resident-{i}")))
  set_level(admin, :watch)
  plan: List<(Text, Int, List<Level>)> = [
    ("A", 1, [:normal, :watch]),
    ("B", 5, [:advisory, :warning]),
    ("C", 9, [:normal]),
  ]
  for (name, followers, due) in plan {
    id = asked(admin, "Draft {name}")
    for resident in residents[..followers - 1] { resident.send(Server.following.set(id, true)) }
    write_answer(admin, id, "Old.", due)
    reword_to(admin, id, name)
    write_answer(admin, id, "New.", Level.all.filter(level => not due.has(level)))
  }

  admin
}

test "the level in force comes first, then those a step away, with the most followed first"
    with scenarios, test_tabs {
  play(() => {
    tab = begin_with_five_due().open_tab("/desk/due")
    expect due_rows_on(tab) == ["A Watch", "B Advisory", "B Warning", "C Normal", "A Normal"]
    expect tab.texts(css(".followers")).map(it => Text(it[..1])) == ["1", "5", "5", "9", "1"]
    tab.type("Level", "Normal")
    expect due_rows_on(tab) == ["C Normal", "A Normal"] and tab.is_visible("2 answers")
  })
}

test "the readiness totals and the officer's choices count each level's due answers"
    with scenarios, test_tabs {
  play(() => {
    admin = begin_with_five_due()
    tab = admin.open_tab("/desk")
    expect tab.texts(css(".totals strong")) == ["0", "0", "0"]
    expect tab.texts(css(".due-count")) == List.filled(3, Text("1 due for a check"))

    set_level(admin, :advisory)
    confirm(admin, admin.send(Server.due_list.list()).rows[0].answer.question.id, [:advisory])
    wait(5s)
    expect tab.texts(css(".due-count")) == [2, 0, 1].map(count => Text("{count} due for a check"))
    tab.click("2 due for a check")
    expect due_rows_on(tab) == ["C Normal", "A Normal"]

    tab.click("Record the level")
    expect tab.texts(css(".due-count"))
      == ["2 answers are", "No answer is", "1 answer is", "1 answer is"].map(
        it => Text("{it} due for a check.")
      )
  })
}

test "the list has 20 rows to a page, oldest first among equals, even with no level recorded"
    with scenarios, test_tabs {
  play(() => {
    admin = signed_in("admin")
    names = List.filled_by(7, number => Text("Road {9 - number}?"))
    for name in names {
      write_answer(admin, asked(admin, name), "No.", [:warning, :normal, :watch])
    }

    move_clock(24h * 180)
    all = names.flat_map(name => ["Normal", "Watch", "Warning"].map(it => Text("{name} {it}")))
    tab = signed_in("admin").open_tab("/desk/due")
    expect due_rows_on(tab) == all[..20] and tab.is_visible("21 answers")
    tab.click("Next page")
    expect due_rows_on(tab) == all[20..]

    // The last page's only row goes, and so does that page.
    wait(2s)
    tab.click("Still holds for Warning: Road 3?")
    expect due_rows_on(tab) == all[..20]
  })
}
