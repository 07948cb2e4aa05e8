// Whatever staff do rests on what they've read. A colleague's change to that has to stop it once,
// whatever else happens before the press, and nothing else may stop it.
import test_tabs { BrowserTab, css }
import server/scenarios { TestClient, wait }
import ../../share/levels { Level }
import ../account { signed_in }
import ../alert
import ../board { Entry }
import ../coverage
import ../helpers/deeds {
  asked, delete_answer, retick, reword_to, rewrite, set_level, write_answer,
}
import ../helpers/lookups { saved_answers, wording_of }
import ../helpers/pages { close_refusal, while_signed_out }
import ../main { play }
import ../people { invited }

// Nothing else can be saved while a dialog is open. Some screens have nothing else to save, and a
// dialog that's opened afterwards may be where the question is first read.
table Deed      | has_dialog: Bool | may_follow_a_save: Bool {
  add_answer    | false            | true
  edit_answer   | false            | true
  delete_answer | true             | true
  split         | false            | true
  confirm       | false            | true
  confirm_due   | false            | true
  reword        | true             | false
  change_topic  | true             | false
  take_down     | true             | true
  merge_away    | true             | false
  merge_into    | true             | false
  record_level  | true             | false
}

// What the colleague does.
type Change = nothing | reworded | rewritten | ticked | level_moved

// What else happens around that.
type Timing =
  | before_they_begin
  | before_the_last_press
  | while_it_is_sent
  | while_signed_out
  | while_hidden
  | in_an_outage
  | while_another_save_waits
  | long_before_another_save

table is_stopped(deed: Deed, change: Change) -> Bool {
  _                                         | :nothing              => false
  :confirm or :confirm_due or :record_level | :level_moved          => true
  :record_level                             | _                     => false
  _                                         | :reworded             => true
  :edit_answer or :delete_answer or :split  | :rewritten or :ticked => true
  :confirm or :confirm_due                  | :rewritten or :ticked => true
  _                                         | _                     => false
}

// Sam works in `tab`. The question is "Is the trail open?", and the other is "Can we hike?".
data Scene { colleague: TestClient, tab: BrowserTab, id: Text, other_id: Text }

// Unless it's to be merged away, the question has an answer for Advisory and Watch, and another for
// Normal. All are due.
fn Scene.new(deed: Deed) -> Scene {
  (colleague, (sam, _)) = (signed_in("admin"), invited("sam", :duty_officer))
  (id, other_id) = (asked(colleague, "Is the trail open?"), asked(colleague, "Can we hike?"))
  set_level(colleague, :watch)
  if deed is not :merge_away {
    write_answer(colleague, id, "Ask a ranger.", [:normal])
    write_answer(colleague, id, "Yes.", [:advisory, :watch])
  }

  for level in [Level.warning, Level.watch] { set_level(colleague, level) }
  tab = sam.open_tab(match deed {
    :confirm_due => "/desk/due"
    :merge_into => "/desk/questions/{other_id}"
    :record_level => "/desk/level"
    else => "/desk/questions/{id}"
  })

  wait(2s)
  Scene { colleague, tab, id, other_id }
}

fn labeled(start: Str) -> Text { css("button[aria-label^='{start}']") }

// Opens the form or the dialog, with what it rests on in sight.
fn Scene.open(self, deed: Deed) {
  presses: List<Text> = match deed {
    :add_answer | :split | :confirm_due => []
    :edit_answer => [labeled("Edit the answer for Advisory")]
    :delete_answer => [labeled("Delete the answer for Advisory")]
    :confirm => ["Confirm for Watch"]
    :reword | :change_topic => ["Manage question", "Reword"]
    :take_down => ["Manage question", "Take down"]
    :merge_away | :merge_into => ["Manage question", "Merge into another"]
    :record_level => ["Normal", "Record this level"]
  }

  for button in presses { @tab.click(button) }
  if deed is :merge_into { @pick("Is the trail open?") }
}

fn Scene.pick(self, text: Str) {
  @tab.type("Question to keep", text[..10])
  @tab.click(text)
}

fn Scene.fill_in(self, deed: Deed) {
  match deed {
    :add_answer => {
      @tab.type("New answer", "No.")
      @tab.click("New answer for Warning")
    }
    :edit_answer => @tab.type("Answer", "No.")
    :reword => @tab.type("Question", "Is the trail open today?")
    :change_topic => @tab.type("Topic", "Water and food")
    :merge_away => @pick("Can we hike?")
    else => {}
  }
}

fn Scene.press(self, deed: Deed) {
  if deed is :split { @tab.click(labeled("Split the answer for Advisory")) }
  @tab.click(match deed {
    :add_answer => "Save answer"
    :edit_answer => "Save changes"
    :delete_answer => "Delete it"
    :split => "Give Watch its own copy"
    :confirm => labeled("Still holds: the answer for Advisory")
    :confirm_due => labeled("Still holds for Watch")
    :reword | :change_topic => "Save wording"
    :take_down => "Take it down"
    :merge_away | :merge_into => "Merge"
    :record_level => "Record Normal"
  })
}

// Where both have typed in one field, the form asks whose words to keep.
fn Scene.press_again(self, deed: Deed) {
  _ = close_refusal(@tab)
  if @tab.is_visible("Keep mine") { @tab.click("Keep mine") }
  wait(2s)
  if deed is :delete_answer | :take_down | :record_level { @open(deed) }
  @press(deed)
}

fn Scene.save_something_else(self) {
  @tab.click(css("button[aria-label*='for Normal']", text: "Still holds"))
}

fn Scene.make(self, change: Change) {
  match change {
    :nothing => {}
    :reworded => {
      is_first = wording_of(@id) == "Is the trail open?"
      reword_to(@colleague, @id, if is_first { "Is the trail closed?" } else { "Is it safe?" })
    }
    :rewritten => rewrite(@colleague, @id, :watch, "By day.")
    :ticked => retick(@colleague, @id, :watch, [:advisory, :watch, :warning])
    :level_moved => set_level(@colleague, :advisory)
  }
}

// All that a deed can change. It leaves out the answer for Normal, which the other save confirms.
data Saved { boards: List<List<Entry>>, answers: Int, records: Int }

fn Scene.saved(self) -> Saved {
  Saved {
    boards: Level.all[1..].map(level => @colleague.send(Server.coverage.preview(level))),
    answers: saved_answers(@colleague, @id).size catch _ { 0 },
    records: @colleague.send(Server.alert.latest_number()),
  }
}

// Plays the scene up to the last press, with the colleague's change at its place in it.
fn Scene.lead_up(self, deed: Deed, change: Change, timing: Timing) {
  is_opened_late =
    deed.has_dialog and timing is :while_another_save_waits | :long_before_another_save
  if not is_opened_late { @open(deed) }
  if timing is not :before_they_begin { @fill_in(deed) }
  @make_during(deed, change, timing)
  if is_opened_late { @open(deed) }
  if timing is :before_they_begin { @fill_in(deed) }
}

fn Scene.make_during(self, deed: Deed, change: Change, timing: Timing) {
  match timing {
    :before_they_begin | :before_the_last_press => @make(change)
    :while_it_is_sent => {
      @tab.set_network(:late_request(1s))
      @press(deed)
      @make(change)
      return
    }
    :while_signed_out => while_signed_out(@tab, () => @make(change))
    :while_hidden => {
      @tab.hide()
      @make(change)
      wait(11m)
      @tab.show()
    }
    :in_an_outage | :while_another_save_waits => {
      @tab.set_network(:offline)
      if timing is :while_another_save_waits { @save_something_else() }
      @make(change)
      wait(5s)
      @tab.set_network(:ok)
    }
    :long_before_another_save => {
      @make(change)
      wait(11m)
      @save_something_else()
    }
  }

  wait(5s)
  _ = close_refusal(@tab)
}

// A rewritten answer is no longer due, so it has no row left to press.
fn can_happen(deed: Deed, change: Change, timing: Timing) -> Bool {
  if timing is :while_another_save_waits | :long_before_another_save
      and not deed.may_follow_a_save {
    return false
  }

  match (deed, change) {
    (:confirm_due, :rewritten) | (:merge_away, :rewritten | :ticked) | (:add_answer, :ticked) =>
      false
    else => true
  }
}

fn Scene.expect_one_stop(self, deed: Deed, before: Saved) {
  wait(5s)
  expect @saved() == before
  expect @tab.count(css(".form-error, .refusal, #notices [role=alert]")) > 0
  @press_again(deed)
}

fn try_out(deed: Deed, change: Change, timing: Timing) {
  scene = Scene(deed)
  scene.lead_up(deed, change, timing)
  before = scene.saved()
  if timing is not :while_it_is_sent { scene.press(deed) }
  if is_stopped(deed, change) { scene.expect_one_stop(deed, before) }
  wait(5s)
  expect scene.saved() != before
}

test "a colleague's change stops what rests on it just once, whatever comes between"
    with scenarios, test_tabs {
  set_time_limit(10m)
  (deed, change, timing) = (each(Deed.all), each(Change.all), each(Timing.all))
  if can_happen(deed, change, timing) and (change is :nothing or is_stopped(deed, change)) {
    play(() => try_out(deed, change, timing))
  }
}

test "a colleague's change stops nothing else" with scenarios, test_tabs {
  set_time_limit(5m)
  (deed, change) = (each(Deed.all), each(Change.all[1..]))
  if can_happen(deed, change, :before_the_last_press) and not is_stopped(deed, change) {
    play(() => try_out(deed, change, :before_the_last_press))
  }
}

test "a form that has been stopped once is stopped again by a later change"
    with scenarios, test_tabs {
  set_time_limit(5m)
  (deed, first, second) = each(
    (Deed.add_answer, Change.reworded, Change.reworded),
    (Deed.change_topic, Change.reworded, Change.reworded),
    (Deed.edit_answer, Change.reworded, Change.ticked),
    (Deed.edit_answer, Change.rewritten, Change.ticked),
    (Deed.edit_answer, Change.ticked, Change.reworded),
    (Deed.edit_answer, Change.ticked, Change.rewritten),
  )
  timing = each(Timing.before_the_last_press, Timing.while_signed_out, Timing.in_an_outage)
  play(() => {
    scene = Scene(deed)
    scene.lead_up(deed, first, :before_the_last_press)
    scene.press(deed)
    if scene.tab.is_visible("Keep mine") { scene.tab.click("Keep mine") }
    scene.make_during(deed, second, timing)
    before = scene.saved()
    scene.press(deed)
    scene.expect_one_stop(deed, before)
    expect scene.saved() != before
  })
}

test "an answer that has taken the place of the one that was read is stopped like a rewrite"
    with scenarios, test_tabs {
  set_time_limit(5m)
  deed = each(Deed.delete_answer, Deed.split, Deed.confirm)
  play(() => {
    scene = Scene(deed)
    delete_answer(scene.colleague, scene.id, :watch)
    write_answer(scene.colleague, scene.id, "By day.", [:advisory, :watch])
    wait(5s)
    before = scene.saved()
    scene.open(deed)
    scene.press(deed)
    scene.expect_one_stop(deed, before)
    expect scene.saved() != before
  })
}

test "opening an answer's editor and closing it again doesn't count as reading a change"
    with scenarios, test_tabs {
  set_time_limit(5m)
  (deed, change) = (each(Deed.delete_answer, Deed.confirm), each(Change.reworded, Change.rewritten))
  play(() => {
    scene = Scene(deed)
    scene.open(:edit_answer)
    scene.make(change)
    wait(5s)
    scene.tab.click("Cancel")
    wait(2s)
    before = scene.saved()
    scene.open(deed)
    scene.press(deed)
    scene.expect_one_stop(deed, before)
    expect scene.saved() != before
  })
}

// What Sam himself does on the page first.
type OwnChange =
  | rewording
  | capitals
  | topic
  | rewrite
  | untick
  | split
  | delete_and_add
  | confirming

fn Scene.make_own(self, change: OwnChange) {
  match change {
    :rewording | :capitals | :topic => {
      @open(:reword)
      if change is :capitals {
        wording = @tab.value("Question")
        @tab.type("Question", wording.upper_ascii())
      } else {
        @fill_in(if change is :topic { :change_topic } else { :reword })
      }

      @press(:reword)
    }
    :rewrite | :untick => {
      @open(:edit_answer)
      if change is :rewrite {
        @tab.type("Answer", "Mostly.")
      } else {
        @tab.click("Answer for Watch")
      }

      @press(:edit_answer)
    }
    :split => @press(:split)
    :delete_and_add => {
      @open(:delete_answer)
      @press(:delete_answer)
      @tab.type("New answer", "Mostly.")
      for button in ["New answer for Advisory", "New answer for Watch", "Save answer"] {
        @tab.click(button)
      }
    }
    :confirming => @save_something_else()
  }

  wait(5s)
}

test "nobody is stopped by their own change on the page" with scenarios, test_tabs {
  set_time_limit(5m)
  (own, deed) = (
    each(OwnChange.all),
    each(Deed.add_answer, Deed.edit_answer, Deed.delete_answer, Deed.confirm, Deed.take_down),
  )
  play(() => {
    scene = Scene(deed)
    is_begun_first =
      deed is :add_answer | :edit_answer and own is :rewording | :capitals | :topic | :confirming
    if is_begun_first {
      scene.open(deed)
      scene.fill_in(deed)
    }

    scene.make_own(own)

    // An answer that's left with one level has no box to tick.
    if not is_begun_first and not (deed is :confirm and own is :untick | :split) {
      scene.open(deed)
      scene.fill_in(deed)
    }

    before = scene.saved()
    scene.press(deed)
    expect scene.saved() != before
  })
}

test "nobody is stopped by their own record of the level, or by a part that they've split off"
    with scenarios, test_tabs {
  play(() => {
    scene = Scene(:record_level)
    for _ in 0..2 {
      scene.open(:record_level)
      scene.press(:record_level)
      wait(2s)
    }

    expect scene.saved().records == 5
    scene.tab.visit("/desk/questions/{scene.id}")
    scene.make_own(:split)
    for button in ["Delete the answer for Watch", "Delete it"] { scene.tab.click(button) }
    expect saved_answers(scene.colleague, scene.id).map(it => it.content.levels)
      == [[:normal], [:advisory]]
  })
}

test "their own rewording doesn't hide a colleague's, from before it or after it"
    with scenarios, test_tabs {
  set_time_limit(5m)
  (deed, is_own_first) = (each(Deed.add_answer, Deed.edit_answer, Deed.confirm), each(true, false))
  play(() => {
    scene = Scene(deed)
    scene.open(deed)
    scene.fill_in(deed)
    if is_own_first {
      scene.make_own(:rewording)
      reword_to(scene.colleague, scene.id, "Is the trail open?")
    } else {
      scene.make(:reworded)
      wait(5s)
      scene.make_own(:rewording)
    }

    wait(5s)
    before = scene.saved()
    scene.press(deed)
    scene.expect_one_stop(deed, before)
    expect scene.saved() != before
  })
}
