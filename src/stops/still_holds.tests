// What stops "Still holds", and what its refusal says.
import calls { Edit, Seen }
import test_tabs { css }
import server/scenarios { wait }
import ../../share/levels { Level }
import ../checks
import ../helpers/cast { Cast, begin_after_a_rise, begin_at_watch, begin_with_due_answer }
import ../helpers/deeds {
  asked, delete_answer, put_back, retick, reword_to, rewrite, set_level, split_off, take_down,
  write_answer,
}
import ../helpers/lookups { last_checkers, saved_answer }
import ../helpers/pages { due_rows_on, now_closed, press_still_holds }
import ../main { play }
import ../questions { Wording }
import ../tidying

table Change          | news: Str {
  rewritten           | "The answer now reads “No.”"
  rewritten_and_back  | "The answer was changed, and then changed back."
  ticked              | "The answer is now for Normal, Advisory and Watch."
  unticked_and_back   | "The answer was changed, and then changed back."
  split               | "The answer is now for Watch."
  deleted             | "That answer has been deleted."
  reworded            | "The question has been reworded. It now reads “Is the trail closed?”"
  reworded_and_back   | "The question has been reworded. It now reads “Is the trail open?”"
  level_moved         | "The level has changed, and is now Advisory."
  level_rose_and_fell | "The level has changed, and is now Watch again."
  taken_down          | "That question isn't on the board."
}

fn Cast.make(self, change: Change) {
  match change {
    :rewritten => rewrite(@sam, @id, :watch, "No.")
    :rewritten_and_back => for text in ["No.", "Yes."] { rewrite(@sam, @id, :watch, text) }
    :ticked => retick(@sam, @id, :watch, [:normal, :advisory, :watch])
    :unticked_and_back => {
      retick(@sam, @id, :watch, [:watch])
      retick(@sam, @id, :watch, [:advisory, :watch])
    }
    :split => split_off(@sam, @id, :advisory)
    :deleted => delete_answer(@sam, @id, :watch)
    :reworded => reword_to(@sam, @id, "Is the trail closed?")
    :reworded_and_back => for text in ["Is the trail closed?", "Is the trail open?"] {
      reword_to(@sam, @id, text)
    }
    :level_moved => set_level(@officer, :advisory)
    :level_rose_and_fell => for level in [Level.warning, Level.watch] { set_level(@officer, level) }
    :taken_down => take_down(@sam, @id)
  }
}

test "confirming is refused after any change to what was read, and says what's new" with scenarios {
  change = each(Change.all)
  play(() => {
    cast = begin_with_due_answer()
    confirming = Server.checks.confirm(Seen.of(saved_answer(cast.tia, cast.id, :watch)), [:watch])
    cast.make(change)
    expect cast.tia.send(confirming) fails e and e.message == change.news
    if change is :taken_down { put_back(cast.sam, cast.id) }
    expect last_checkers(cast.tia, cast.id).all(name => name == "sam")
  })
}

test "a repeat of the level, a new topic or another answer doesn't stop a confirming"
    with scenarios {
  play(() => {
    Cast { officer, sam, tia, id } = begin_with_due_answer()
    seen = Seen.of(saved_answer(tia, id, :watch))
    set_level(officer, :watch, note: "No change overnight.")
    wording = Wording { text: "Is the trail open?", topic: :other }
    _ = sam.send(Server.tidying.reword(id, Edit.of(wording, Wording { ..wording, topic: :travel })))
    write_answer(sam, id, "No.", [:warning])
    expect tia.send(Server.checks.confirm(seen, [:watch, :warning])) fails e
      and e.message == "That answer isn't for Warning."
    expect last_checkers(tia, id) == ["sam", "sam", "sam"]

    tia.send(Server.checks.confirm(seen, [:watch]))
    expect last_checkers(tia, id) == ["sam", "tia", "sam"]
  })
}

// ## On a question's desk page

test "the page says what's new, whether or not it had heard of the change before the press"
    with scenarios, test_tabs {
  set_time_limit(5m)
  change = each(Change.rewritten, Change.ticked, Change.reworded, Change.level_rose_and_fell)
  has_heard = each(true, false)
  play(() => {
    cast = begin_with_due_answer()
    tab = cast.tia.open_tab("/desk/questions/{cast.id}")
    tab.click("Confirm for Watch")
    wait(2s)
    button = css("button", text: "Still holds")
    if not has_heard {
      tab.set_network(:late_request(1s))
      tab.click(button)
    }

    cast.make(change)
    wait(5s)
    tab.set_network(:ok)
    if has_heard { tab.click(button) }
    expect tab.texts(css(".refusal")) == [change.news]
    expect last_checkers(cast.tia, cast.id).all(name => name == "sam")

    // She has now read it, and may confirm it.
    tab.click("Close")
    tab.click(button)
    expect last_checkers(cast.tia, cast.id).last() == "tia"
  })
}

test "a change of capitals stops a press, even once it has been changed back"
    with scenarios, test_tabs {
  play(() => {
    cast = begin_at_watch()
    write_answer(cast.tia, cast.id, "Yes.", [:watch])
    tab = cast.sam.open_tab("/desk/questions/{cast.id}")
    for text in ["Is the TRAIL open?", "Is the trail open?"] {
      reword_to(cast.tia, cast.id, text)
      wait(5s)
    }

    button = "Still holds: the answer for Watch"
    expect press_still_holds(tab, button) == "It was changed, and then changed back."
    expect press_still_holds(tab, button) is none and last_checkers(cast.tia, cast.id) == ["sam"]
  })
}

test "two confirmings that are refused after one outage each say what's new"
    with scenarios, test_tabs {
  play(() => {
    cast = begin_at_watch()
    for level in [Level.watch, Level.warning] { write_answer(cast.tia, cast.id, "Yes.", [level]) }
    tab = cast.sam.open_tab("/desk/questions/{cast.id}")
    wait(2s)
    tab.set_network(:offline)
    for level in [Level.watch, Level.warning] {
      tab.click("Still holds: the answer for {level.title}")
      rewrite(cast.tia, cast.id, level, "Not at {level.title}.")
      wait(1s)
    }

    tab.set_network(:ok)
    wait(10s)
    expect tab.texts(css(".refusal"))
      == ["The answer now reads “Not at Watch.”", "The answer now reads “Not at Warning.”"]
  })
}

test "a colleague's answer for a level that had none has no old words, and stops nothing"
    with scenarios, test_tabs {
  play(() => {
    cast = begin_at_watch()
    tab = cast.sam.open_tab("/desk/questions/{cast.id}")
    write_answer(cast.tia, cast.id, "Yes.", [:watch])
    wait(5s)
    expect press_still_holds(tab, "Still holds: the answer for Watch") is none
    expect last_checkers(cast.tia, cast.id) == ["sam"]
  })
}

// ## On the due list

const by_day = "Only by day."

test "a late press is refused, and shows the new words though their row has gone"
    with scenarios, test_tabs {
  play(() => {
    Cast { sam, tia, id, .. } = begin_after_a_rise()
    tab = tia.open_tab("/desk/due")
    wait(2s)
    tab.set_network(:late_request(1s))
    tab.click("Still holds for Watch: Is the trail open?")
    rewrite(sam, id, :watch, by_day)
    wait(10s)
    expect tab.texts(css(".refusal")) == ["The answer now reads “{by_day}”"]
    tab.click("Close")
    expect due_rows_on(tab).is_empty() and last_checkers(tia, id) == ["sam", "sam", "sam"]
  })
}

test "confirming one due row doesn't count as reading another's new wording"
    with scenarios, test_tabs {
  play(() => {
    Cast { officer, sam, tia, id } = begin_at_watch()
    for question in [id, asked(tia, "Is the water safe?")] {
      write_answer(tia, question, "Yes.", [:watch])
    }

    for level in [Level.warning, Level.watch] { set_level(officer, level) }
    tab = sam.open_tab("/desk/due")
    reword_to(tia, id, "Is the trail closed?")
    wait(11m)
    expect press_still_holds(tab, "Still holds for Watch: Is the water safe?") is none
    expect press_still_holds(tab, "Still holds for Watch: Is the trail closed?") == now_closed
    expect tab.texts(css(".due-list h2")) == ["Is the trail closed?"]
    expect press_still_holds(tab, "Still holds for Watch: Is the trail closed?") is none
    expect tab.is_visible("No answer is due for a check.") and last_checkers(tia, id) == ["sam"]
  })
}

test "a due row that leaves the list and comes back is stopped just if its words are new"
    with scenarios, test_tabs {
  is_rewritten = each(true, false)
  play(() => {
    cast = begin_at_watch()
    write_answer(cast.tia, cast.id, "Old note.", [:watch])
    set_level(cast.officer, :warning)
    tab = cast.sam.open_tab("/desk/due")
    reword_to(cast.tia, cast.id, "Is the trail closed?")
    button = "Still holds for Watch: Is the trail closed?"
    expect press_still_holds(tab, button) == now_closed
    if is_rewritten {
      rewrite(cast.tia, cast.id, :watch, by_day)
    } else {
      _ = press_still_holds(tab, button)
    }

    wait(5s)
    expect tab.is_visible("No answer is due for a check.")

    for level in [Level.watch, Level.warning] { set_level(cast.officer, level) }
    wait(5s)
    if is_rewritten {
      expect press_still_holds(tab, button) == "The answer now reads “{by_day}”"
    }

    expect press_still_holds(tab, button) is none
      and tab.is_visible("No answer is due for a check.")
  })
}
