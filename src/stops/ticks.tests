// Two scientists change one answer's levels at once.
import calls { Edit }
import test_tabs { BrowserTab, css }
import server/scenarios { wait }
import ../../share/answer_content { Content }
import ../../share/levels { Level }
import ../coverage
import ../helpers/cast { Cast, begin_at_the_desk, begin_at_watch }
import ../helpers/deeds { editing, retick, write_answer }
import ../helpers/lookups { last_checkers, saved_answer, saved_answers }
import ../main { play }
import ../workbench

const tick_one = "Tick the levels that this answer holds for."

fn ticked_on(tab: BrowserTab) -> List<Level> {
  Level.all.filter(level => tab.is_checked("Answer for {level.title}"))
}

fn Cast.saved_levels(self) -> List<Level> {
  Level.all.filter(level => saved_answers(@tia, @id)[0].content.levels.has(level))
}

// Sam leaves `his` ticked in the editor of an answer for `first`, and Tia saves it for `hers`. He
// then presses Save, before his page has heard of that or after, and has to be stopped.
fn Cast.clash(
  self,
  first: [Level],
  his: [Level],
  hers: List<Level>,
  has_heard: Bool,
) -> BrowserTab {
  write_answer(@officer, @id, "Stay away.", first)
  tab = @sam.open_tab("/desk/questions/{@id}")
  tab.click("Edit the answer for {levels.in_words(first)}")
  for level in Level.all {
    if his.has(level) != first.has(level) { tab.click("Answer for {level.title}") }
  }

  save_after(tab, has_heard, () => retick(@tia, @id, first[0], hers))
  expect saved_answers(@tia, @id)[0].content.levels == hers
  tab
}

fn save_after(tab: BrowserTab, has_heard: Bool, her_save: fn()) {
  if not has_heard {
    tab.set_network(:late_request(1s))
    tab.click("Save changes")
  }

  her_save()
  wait(5s)
  if has_heard { tab.click("Save changes") }
}

test "both ticks are shown at the one stop, and the second save keeps both"
    with scenarios, test_tabs {
  has_heard = each(true, false)
  play(() => {
    cast = begin_at_watch()
    tab = cast.clash([:watch], [:advisory, :watch], [:watch, :warning], has_heard)
    expect ticked_on(tab) == [:advisory, :watch, :warning]
    expect tab.has_text(css(".saved-answer"), "The answer is now for Watch and Warning.")
    tias_check = cast.tia.send(Server.workbench.one(cast.id)).answers[0].checks[1]
    tab.click("Save changes")
    expect cast.saved_levels() == [:advisory, :watch, :warning]
    expect Level.all[1..].map(
      it => cast.tia.send(Server.coverage.preview(it))[0].answer?.author else ""
    ) == ["sam", "Admin", "tia"]
    expect tias_check.last.checker == "tia"
      and cast.tia.send(Server.workbench.one(cast.id)).answers[0].checks[2] == tias_check
  })
}

test "one person's tick and another's untick are both kept" with scenarios, test_tabs {
  has_heard = each(true, false)
  play(() => {
    cast = begin_at_watch()
    tab = cast.clash([:advisory, :watch], [:normal, :advisory, :watch], [:watch], has_heard)
    expect ticked_on(tab) == [:normal, :watch]
    tab.click("Save changes")
    expect cast.saved_levels() == [:normal, :watch]
  })
}

test "if two people's unticks leave no level, nothing is saved until one is ticked"
    with scenarios, test_tabs {
  has_heard = each(true, false)
  play(() => {
    cast = begin_at_watch()
    tab = cast.clash([:advisory, :watch], [:advisory], [:watch], has_heard)
    expect ticked_on(tab).is_empty() and tab.has_text(css(".saved-answer"), "That wasn't saved")
    tab.click("Save changes")
    expect cast.saved_levels() == [:watch] and tab.is_visible(tick_one)
    tab.click("Answer for Warning")
    tab.click("Save changes")
    expect cast.saved_levels() == [:warning]
  })
}

test "a tick that a colleague has taken back stops the editor once, and isn't saved"
    with scenarios, test_tabs {
  pause = each(0s, 5s)
  play(() => {
    (cast, tab) = begin_at_the_desk()
    for button in ["Edit the answer for Watch", "Answer for Advisory"] { tab.click(button) }
    her_saves: List<List<Level>> = [[:watch, :warning], [:watch]]
    for ticked in her_saves {
      retick(cast.tia, cast.id, :watch, ticked)
      wait(pause)
    }

    wait(5s)
    tab.click("Save changes")
    expect tab.has_text(css(".saved-answer"), "The answer was changed, and then changed back.")
    expect cast.saved_levels() == [:watch]
    tab.click("Save changes")
    expect cast.saved_levels() == [:advisory, :watch]
    expect last_checkers(cast.tia, cast.id) == ["sam", "tia"]
  })
}

// Each level is ticked or not at first, and either of them may switch it.
data Switches { was_ticked: Bool, by_him: Bool, by_her: Bool }

fn each_switches() -> Switches {
  Switches { was_ticked: each(false, true), by_him: each(false, true), by_her: each(false, true) }
}

test "whatever two people tick and untick, each level ends as whoever switched it left it"
    with scenarios, test_tabs {
  set_time_limit(5m)
  untouched = Switches { was_ticked: each(false, true), by_him: false, by_her: false }
  plan = [
    (Level.advisory, each_switches()),
    (Level.watch, untouched),
    (Level.warning, each_switches()),
  ]
  first = plan.filter(it => it.1.was_ticked).map(it => it.0)
  his = plan.filter(it => it.1.was_ticked != it.1.by_him).map(it => it.0)
  hers = plan.filter(it => it.1.was_ticked != it.1.by_her).map(it => it.0)
  both = plan.filter(it => it.1.was_ticked != (it.1.by_him or it.1.by_her)).map(it => it.0)
  has_heard = each(true, false)

  // An answer needs a level, and a form with none isn't sent, so it can't hear of a change that
  // way.
  if first.is_empty() or hers.is_empty() or hers == first or (his.is_empty() and not has_heard) {
    return
  }

  play(() => {
    cast = begin_at_watch()
    tab = cast.clash(first, his, hers, has_heard)
    expect ticked_on(tab) == both and tab.has_text(css(".saved-answer"), "That wasn't saved")
    tab.click("Save changes")
    expect cast.saved_levels() == if both.is_empty() { hers } else { both }
    expect tab.is_visible("Save changes") == both.is_empty()
  })
}

test "both ticks are kept when either of them has changed the words too" with scenarios, test_tabs {
  set_time_limit(5m)
  (does_he_write, does_she_write, has_heard) =
    (each(true, false), each(true, false), each(true, false))
  play(() => {
    cast = begin_at_watch()
    write_answer(cast.officer, cast.id, "Old.", [:watch])
    tab = cast.sam.open_tab("/desk/questions/{cast.id}")
    for button in ["Edit the answer for Watch", "Answer for Advisory"] { tab.click(button) }
    if does_he_write { tab.type("Answer", "His.") }
    hers = Content {
      text: if does_she_write { "Hers." } else { "Old." },
      levels: [:watch, :warning],
    }

    her_edit = editing(saved_answer(cast.tia, cast.id, :watch), hers)
    save_after(tab, has_heard, () => _ = cast.tia.send(her_edit))

    expect saved_answers(cast.tia, cast.id)[0].content == hers
    expect ticked_on(tab) == [:advisory, :watch, :warning]

    if does_he_write and does_she_write { tab.click("Keep mine") }
    tab.click("Save changes")
    expect cast.saved_levels() == [:advisory, :watch, :warning]
    expect saved_answers(cast.tia, cast.id)[0].content.text
      == if does_he_write { "His." } else { hers.text }
  })
}
