// Time, another save, an outage or a sign-in comes between a colleague's change and a press.
import test_tabs { BrowserTab }
import server/scenarios { wait }
import ../../share/answer_content { Content }
import ../helpers/cast { Cast, begin_at_watch }
import ../helpers/deeds { reword_to, rewrite, set_level, write_answer }
import ../helpers/lookups { last_checkers, public_words, saved_answers }
import ../helpers/pages { delete_for_watch, now_closed, press_still_holds, while_signed_out }
import ../main { play }

fn Cast.contents(self) -> List<Content> { saved_answers(@tia, @id).map(it => it.content) }

test "neither time nor another save lets an answer through under a new wording"
    with scenarios, test_tabs {
  set_time_limit(5m)
  (pause, confirmings) = (each(9m, 11m, 24h), each(0..=2))
  play(() => {
    cast = begin_at_watch()
    write_answer(cast.sam, cast.id, "Yse.", [:watch])
    tab = cast.sam.open_tab("/desk/questions/{cast.id}?level=warning")
    tab.type("New answer", "No.")
    reword_to(cast.tia, cast.id, "Is the trail closed?")
    wait(pause)
    if confirmings == 0 {
      tab.click("Edit the answer for Watch")
      tab.type("Answer", "Yes.")
      tab.click("Save changes")
      expect public_words(cast.id) == "Yes."
    }

    for press in 0..confirmings {
      refusal = press_still_holds(tab, "Still holds: the answer for Watch")
      expect refusal == if press == 0 { some(Text(now_closed)) } else { none }
    }

    tab.click("Save answer")
    expect cast.contents().size == 1 and tab.screen().contains("That wasn't saved")
    expect tab.value("New answer") == "No." and tab.is_checked("New answer for Warning")
    tab.click("Save answer")
    expect cast.contents()[1..] == [Content { text: "No.", levels: [:warning] }]
  })
}

test "signing in again doesn't let an answer through under a new wording"
    with scenarios, test_tabs {
  is_reworded = each(true, false)
  play(() => {
    cast = begin_at_watch()
    tab = cast.sam.open_tab("/desk/questions/{cast.id}?level=watch")
    tab.type("New answer", "No.")
    while_signed_out(tab, () => {
      if is_reworded { reword_to(cast.tia, cast.id, "Is the trail closed?") }
    })

    if is_reworded {
      tab.click("Save answer")
      expect public_words(cast.id) is none and tab.screen().contains("That wasn't saved")
    }

    tab.click("Save answer")
    expect public_words(cast.id) == "No."
  })
}

const north_road = "Leave by the north road."

// Sam's connection drops for five seconds, in which he saves an answer for Warning.
fn Cast.outage_with_a_save(self, meanwhile: fn()) -> BrowserTab {
  write_answer(@tia, @id, "Old note.", [:watch])
  tab = @sam.open_tab("/desk/questions/{@id}?level=warning")
  tab.type("New answer", "No.")
  tab.set_network(:offline)
  tab.click("Save answer")
  meanwhile()
  wait(5s)
  tab.set_network(:ok)
  wait(3s)
  expect @contents()[1..] == [Content { text: "No.", levels: [:warning] }]
  tab
}

test "words that came with the reply to another save aren't deleted unread"
    with scenarios, test_tabs {
  play(() => {
    cast = begin_at_watch()
    tab = cast.outage_with_a_save(() => rewrite(cast.tia, cast.id, :watch, north_road))
    delete_for_watch(tab)
    expect public_words(cast.id) == north_road and tab.screen().contains("That wasn't saved")
    delete_for_watch(tab)
    expect public_words(cast.id) is none
  })
}

test "words or a level that came with the reply to another save stop a confirming"
    with scenarios, test_tabs {
  is_rewritten = each(true, false)
  play(() => {
    cast = begin_at_watch()
    tab = cast.outage_with_a_save(() => {
      if is_rewritten {
        rewrite(cast.tia, cast.id, :watch, north_road)
      } else {
        set_level(cast.officer, :warning)
      }
    })

    news: Text = if is_rewritten {
      "The answer now reads “{north_road}”"
    } else {
      "The level has changed, and is now Warning."
    }

    expect press_still_holds(tab, "Still holds: the answer for Watch") == news
    expect last_checkers(cast.tia, cast.id) == ["tia", "sam"]
    expect press_still_holds(tab, "Still holds: the answer for Watch") is none
    expect last_checkers(cast.tia, cast.id) == ["sam", "sam"]
  })
}

test "a colleague's rewrite of an answer whose save is still unanswered isn't taken for one's own"
    with scenarios, test_tabs {
  is_new = each(true, false)
  play(() => {
    cast = begin_at_watch()
    if not is_new { write_answer(cast.tia, cast.id, "Old note.", [:watch]) }
    tab = cast.sam.open_tab("/desk/questions/{cast.id}?level=watch")
    if not is_new { tab.click("Edit the answer for Watch") }
    tab.type(if is_new { "New answer" } else { "Answer" }, "No.")
    tab.set_network(:late_reply(1s))
    tab.click(if is_new { "Save answer" } else { "Save changes" })
    expect public_words(cast.id) == "No."
    rewrite(cast.tia, cast.id, :watch, north_road)
    wait(5s)
    delete_for_watch(tab)
    expect public_words(cast.id) == north_road
      and tab.screen().contains("The answer now reads “{north_road}”")
    delete_for_watch(tab)
    expect public_words(cast.id) is none
  })
}

test "a press that's refused because the session has ended doesn't count as a stop"
    with scenarios, test_tabs {
  play(() => {
    cast = begin_at_watch()
    tab = cast.sam.open_tab("/desk/questions/{cast.id}?level=watch")
    tab.type("New answer", "No.")
    tab.set_network(:late_request(1s))
    tab.click("Save answer")
    while_signed_out(tab, () => reword_to(cast.tia, cast.id, "Is the trail closed?"))
    tab.click("Save answer")
    expect public_words(cast.id) is none and tab.screen().contains(now_closed)
    tab.click("Save answer")
    expect public_words(cast.id) == "No."
  })
}
