// What the public is told about an answer's checks.
import test_tabs { css, open_tab }
import server/scenarios { anonymous, becomes_true, checkpoint, move_clock, wait }
import ../share/levels { Level }
import ./account { signed_in }
import ./board
import ./following
import ./helpers/cast { Cast, begin_at_watch }
import ./helpers/deeds {
  confirm, delete_answer, retick, reword_to, rewrite, set_level, split_off, write_answer,
}
import ./helpers/lookups { last_checkers }
import ./helpers/pages { answers_on, caution, small_print }
import ./main { play }

test "every public screen and the preview show the caution, and then who has checked"
    with scenarios, test_tabs {
  play(() => {
    Cast { officer, sam, tia, id } = begin_at_watch()
    write_answer(sam, id, "Yes.", [:advisory, :watch])
    for level in [Level.warning, Level.watch] { set_level(officer, level) }
    wait(2h)
    tabs = [
      open_tab("/", browser: "visitor"),
      open_tab("/questions/{id}", browser: "another visitor"),
      signed_in("ann").open_tab("/following"),
      sam.open_tab("/desk/preview?level=watch"),
    ]
    by_sam: Text = "Answer for Watch · sam · 2 hours ago"
    for tab in tabs {
      expect answers_on(tab) == ["Yes."] and small_print(tab) == [by_sam, caution]
    }

    confirm(tia, id, [:watch])
    wait(90s)
    for tab in tabs {
      expect small_print(tab) == [by_sam, "Checked by tia · 1 minute ago"]
    }

    tabs[3].click("Advisory")
    expect small_print(tabs[3]) == ["Answer for Advisory · sam · 2 hours ago", caution]

    for level in [Level.warning, Level.watch] { set_level(officer, level) }
    expect becomes_true(5s, () => tabs[0].is_visible(caution))
    expect tabs[0].count(css(".checked-by")) == 1

    rewrite(tia, id, :watch, "Yes, by day.")
    expect becomes_true(5s, () => answers_on(tabs[0]) == ["Yes, by day."])
    expect small_print(tabs[0]).size == 1
  })
}

test "the public is sent no other reason why an answer is due" with scenarios {
  play(() => {
    Cast { sam, id, .. } = begin_at_watch()
    write_answer(sam, id, "Leave now.", [:watch])
    fresh = anonymous().send(Server.board.one(id)).entry.answer
    reword_to(sam, id, "Should we go?")
    move_clock(24h * 200)
    expect anonymous().send(Server.board.one(id)).entry.answer == fresh
  })
}

fn public_checker(id: Str) -> Text? {
  anonymous().send(Server.board.one(id)).entry.answer?.confirmed?.checker
}

test "nobody is shown as checking a wording or a level that they hadn't read" with scenarios {
  play(() => {
    Cast { sam, tia, id, .. } = begin_at_watch()
    write_answer(sam, id, "Yes.", [:advisory, :watch])
    confirm(tia, id, [:advisory, :watch])
    reword_to(sam, id, "is the TRAIL open")
    expect public_checker(id) == "tia"
    reword_to(sam, id, "Is the trail closed?")
    expect public_checker(id) is none
    reword_to(sam, id, "Is the trail open?")
    expect public_checker(id) == "tia"

    // A level that's split off and then ticked again doesn't get its old check back.
    split_off(sam, id, :watch)
    expect public_checker(id) == "tia"
    delete_answer(sam, id, :watch)
    retick(sam, id, :advisory, [:advisory, :watch])
    expect public_checker(id) is none and last_checkers(sam, id) == ["tia", "sam"]
  })
}

fn public_replies(id: Str) -> (board.Board, board.SingleEntry, following.Followed) {
  (
    anonymous().send(Server.board.list()),
    anonymous().send(Server.board.one(id)),
    signed_in("ann").send(Server.following.list()),
  )
}

test "checking, splitting, rewriting and ticking other levels shows the public nothing"
    with scenarios {
  play(() => {
    Cast { sam, tia, id, .. } = begin_at_watch()
    write_answer(sam, id, "Yes.", [:watch, :warning])
    wait(1h)
    (replies, since) = (public_replies(id), checkpoint())
    confirm(tia, id, [:warning])
    expect public_replies(id) == replies
    split_off(tia, id, :warning)
    expect public_replies(id) == replies and last_checkers(tia, id) == ["sam", "tia"]
    rewrite(tia, id, :warning, "No.")
    expect public_replies(id) == replies
    retick(tia, id, :watch, [:advisory, :watch])
    wait(1m)
    expect public_replies(id) == replies and since.outgoing_calls("MAIL ann@example.com").is_empty()
    expect last_checkers(tia, id) == ["tia", "sam", "tia"]
  })
}
