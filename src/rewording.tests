// Whatever staff do to a question rests on its wording, so a colleague's rewording has to stop it.
import test_tabs { BrowserTab }
import server/scenarios { TestClient, wait }
import ../share/levels { Level }
import ./account { signed_in }
import ./answers { write_answer }
import ./board { Entry }
import ./coverage
import ./main { play }
import ./people { invited }
import ./questions { asked }
import ./tidying { reword_to }

type Deed =
  | add_answer
  | edit_answer
  | delete_answer
  | confirm
  | reword
  | take_down
  | merge_away
  | merge_into

// When the colleague's rewording is saved.
type Timing = before_they_begin | before_the_last_press | while_it_is_sent | not_at_all

// Opens the form or the dialog, with the question "Is the trail open?" in sight.
fn open(staff: TestClient, deed: Deed, id: Str, other_id: Str) -> BrowserTab {
  tab = staff.open_tab("/desk/questions/{if deed is :merge_into { other_id } else { id }}")
  presses: List<Text> = match deed {
    :add_answer | :confirm => []
    :edit_answer => ["Edit the answer for Watch"]
    :delete_answer => ["Delete the answer for Watch"]
    :reword => ["Manage question", "Reword"]
    :take_down => ["Manage question", "Take down"]
    :merge_away | :merge_into => ["Manage question", "Merge into another"]
  }

  for button in presses { tab.click(button) }
  if deed is :merge_into { pick(tab, "Is the trail open?") }
  tab
}

fn pick(tab: BrowserTab, text: Str) {
  tab.type("Question to keep", text[..10])
  tab.click(text)
}

// Returns the button that finishes it.
fn fill_in(tab: BrowserTab, deed: Deed) -> Text {
  match deed {
    :add_answer => {
      tab.type("New answer", "No.")
      tab.click("New answer for Warning")
      "Save answer"
    }
    :edit_answer => {
      tab.type("Answer", "No.")
      "Save changes"
    }
    :delete_answer => "Delete it"
    :confirm => {
      wait(2s)
      "Still holds: the answer for Watch"
    }
    :reword => {
      tab.type("Question", "Is the trail open today?")
      "Save wording"
    }
    :take_down => "Take it down"
    :merge_away => {
      pick(tab, "Can we hike?")
      "Merge"
    }
    :merge_into => "Merge"
  }
}

fn whole_board(staff: TestClient) -> List<List<Entry>> {
  Level.all.map(level => staff.send(Server.coverage.preview(level)))
}

test "nothing that was begun under a question's old wording is saved at the first press"
    with scenarios, test_tabs {
  set_time_limit(5m)
  (deed, timing) = (each(Deed.all), each(Timing.all))
  play(() => {
    (admin, (sam, _)) = (signed_in("admin"), invited("sam", :scientist))
    (id, other_id) = (asked(admin, "Is the trail open?"), asked(admin, "Can we hike?"))
    if deed is :edit_answer | :delete_answer | :confirm {
      write_answer(admin, id, "Yes.", [:watch])
    }

    tab = open(sam, deed, id, other_id)
    var last_button = ""
    if timing is not :before_they_begin { last_button = fill_in(tab, deed) }
    if timing is :while_it_is_sent {
      tab.set_network(:late_request(1s))
      tab.click(last_button)
    }

    if timing is not :not_at_all { reword_to(admin, id, "Is the trail closed?") }
    board = whole_board(admin)
    wait(5s)
    if timing is :before_they_begin { last_button = fill_in(tab, deed) }
    if timing is not :while_it_is_sent { tab.click(last_button) }
    expect (whole_board(admin) == board) == (timing is not :not_at_all)
  })
}
