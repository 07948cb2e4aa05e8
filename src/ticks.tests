// Two scientists change one answer's levels at once.
import test_tabs { BrowserTab, css }
import server/scenarios { wait }
import ../share/levels { Level }
import ./answers { as_read, reticking, saved_answers, write_answer }
import ./confirming { Cast, begin_at_watch }
import ./coverage
import ./main { play }

const tick_one = "Tick the levels that this answer holds for."

fn ticked_on(tab: BrowserTab) -> List<Level> {
  Level.all.filter(level => tab.is_checked("Answer for {level.title}"))
}

fn Cast.saved_levels(self) -> List<Level> {
  Level.all.filter(level => saved_answers(@tia, @id)[0].content.levels.has(level))
}

// Sam leaves `his` ticked in the editor of an answer for `first`, and Tia saves it for `hers`. He
// then presses Save, before his page has heard of that or after, and has to be stopped.
fn Cast.clash(
  self,
  first: [Level],
  his: [Level],
  hers: List<Level>,
  has_heard: Bool,
) -> BrowserTab {
  write_answer(@officer, @id, "Stay away.", first)
  tab = @sam.open_tab("/desk/questions/{@id}")
  tab.click("Edit the answer for {levels.in_words(first)}")
  for level in Level.all {
    if his.has(level) != first.has(level) { tab.click("Answer for {level.title}") }
  }

  if not has_heard { tab.set_network(:hold_streams) }
  _ = @tia.send(reticking(as_read(@id), saved_answers(@tia, @id)[0], hers))
  wait(5s)
  expect (tab.texts(css(".strip small")) == strip_for(hers)) == has_heard
  tab.click("Save changes")
  tab.set_network(:ok)
  wait(2s)
  expect saved_answers(@tia, @id)[0].content.levels == hers
  tab
}

fn strip_for(answered: [Level]) -> List<Text> {
  Level.all.map(level => Text(if answered.has(level) { "Answered" } else { "No answer" }))
}

test "case 5: both ticks are shown at the one stop, and the second save keeps both"
    with scenarios, test_tabs {
  has_heard = each(true, false)
  play(() => {
    cast = begin_at_watch()
    tab = cast.clash([:watch], [:advisory, :watch], [:watch, :warning], has_heard)
    expect ticked_on(tab) == [:advisory, :watch, :warning]
    expect tab.has_text(css(".saved-answer"), "The answer is now for Watch and Warning.")
    tias_check = cast.tia.send(Server.answers.workbench(cast.id)).answers[0].checks[1]
    tab.click("Save changes")
    expect cast.saved_levels() == [:advisory, :watch, :warning]
    expect Level.all[1..].map(
      it => cast.tia.send(Server.coverage.preview(it))[0].answer?.author else ""
    ) == ["sam", "Admin", "tia"]
    expect tias_check.last.checker == "tia"
      and cast.tia.send(Server.answers.workbench(cast.id)).answers[0].checks[2] == tias_check
  })
}

test "case 6: his tick and her untick are both kept" with scenarios, test_tabs {
  has_heard = each(true, false)
  play(() => {
    cast = begin_at_watch()
    tab = cast.clash([:advisory, :watch], [:normal, :advisory, :watch], [:watch], has_heard)
    expect ticked_on(tab) == [:normal, :watch]
    tab.click("Save changes")
    expect cast.saved_levels() == [:normal, :watch]
  })
}

test "case 6: if their unticks leave no level, nothing is saved until he ticks one"
    with scenarios, test_tabs {
  has_heard = each(true, false)
  play(() => {
    cast = begin_at_watch()
    tab = cast.clash([:advisory, :watch], [:advisory], [:watch], has_heard)
    expect ticked_on(tab).is_empty() and tab.has_text(css(".saved-answer"), "That wasn't saved")
    tab.click("Save changes")
    expect cast.saved_levels() == [:watch] and tab.is_visible(tick_one)
    tab.click("Answer for Warning")
    tab.click("Save changes")
    expect cast.saved_levels() == [:warning]
  })
}
