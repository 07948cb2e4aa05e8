// A new answer's draft is stored on the device, and mustn't come back under another wording.
import test_tabs
import server/scenarios { becomes_true, wait }
import ../account { signed_in }
import ../helpers/cast { Cast, begin_at_the_desk }
import ../helpers/deeds { asked, put_back, reword_to, take_down }
import ../helpers/lookups { saved_answers }
import ../main { play }

test "a draft isn't put back in the form of a question that was reworded meanwhile"
    with scenarios, test_tabs {
  play(() => {
    admin = signed_in("admin")
    id = asked(admin, "Is the trail open?")
    tab = admin.open_tab("/desk/questions/{id}?level=warning")
    tab.type("New answer", "No.")
    tab.click("Readiness")
    reword_to(admin, id, "Is the trail closed?")
    wait(5s)
    tab.back()
    if each(false, true) { tab.reload() }
    wait(5s)
    tab.click("Save answer")
    expect saved_answers(admin, id).is_empty() and tab.screen().contains("No.")
  })
}

test "a draft isn't put back under a wording that has been changed and changed back"
    with scenarios, test_tabs {
  play(() => {
    admin = signed_in("admin")
    id = asked(admin, "Is the trail open?")
    tab = admin.open_tab("/desk/questions/{id}?level=warning")
    reword_to(admin, id, "Is the trail closed?")
    wait(5s)
    tab.type("New answer", "Yes.")
    tab.click("Readiness")
    reword_to(admin, id, "Is the trail open?")
    wait(5s)
    tab.back()
    if each(false, true) { tab.reload() }
    wait(5s)
    expect tab.value("New answer") == "" and tab.screen().contains("Yes.")
  })
}

test "a draft is only listed if its question was taken down, and has come back reworded"
    with scenarios, test_tabs {
  play(() => {
    (Cast { tia, id, .. }, tab) = begin_at_the_desk()
    tab.type("New answer", "No.")
    tab.click("New answer for Warning")
    take_down(tia, id)
    expect becomes_true(5s, () => tab.is_visible("That question isn't on the board."))
    tab.set_network(:offline)
    put_back(tia, id)
    reword_to(tia, id, "Is the trail closed?")
    tab.set_network(:ok)
    expect becomes_true(1m, () => tab.is_visible("Is the trail closed?"))
    expect tab.value("New answer") == "" and not tab.is_checked("New answer for Warning")
    expect tab.screen().contains("No.")
    tab.click("Save answer")
    expect saved_answers(tia, id).map(it => it.content.levels) == [[:watch]]
  })
}

type DraftStep = type_it | reword | leave_and_return | reload

test "a draft is saved at the first press only if there's been no rewording since it was typed"
    with scenarios, test_tabs {
  set_time_limit(5m)
  steps = List.filled_by(4, _ => each(DraftStep.all))
  if steps.count(it => it is :type_it) != 1 { return }
  play(() => {
    admin = signed_in("admin")
    wordings = ["Is the trail open?", "Is the trail closed?"]
    id = asked(admin, wordings[0])
    tab = admin.open_tab("/desk/questions/{id}?level=warning")
    var rewordings = 0, typed_after = 0
    for step in steps {
      match step {
        :type_it => {
          tab.type("New answer", "No.")
          typed_after = rewordings
        }
        :reword => {
          rewordings += 1
          reword_to(admin, id, wordings[rewordings % 2])
        }
        :leave_and_return => {
          tab.click("Readiness")
          tab.back()
        }
        :reload => tab.reload()
      }

      wait(5s)
    }

    // It's in the form, or else is listed to copy.
    expect tab.screen().contains("No.")
    tab.click("Save answer")
    is_saved = not saved_answers(admin, id).is_empty()
    expect if is_saved { typed_after == rewordings } else { rewordings > 0 }
  })
}
