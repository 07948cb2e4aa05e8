// The server refuses a request from a screen that hasn't heard of a change. The refusals of "Still
// holds" are in still_holds.tests.
import calls { Edit, Seen }
import test_tabs
import server/scenarios
import ../../share/answer_content { Content }
import ../../share/levels { Level }
import ../account { signed_in }
import ../alert
import ../answers
import ../checks
import ../helpers/cast { Cast, begin_with_due_answer }
import ../helpers/deeds {
  asked, delete_answer, put_back, reticking, reword_to, rewrite, rewriting, set_level, take_down,
  write_answer,
}
import ../helpers/lookups { listed_texts, saved_answer, saved_answers, seen_question }
import ../main { play }
import ../people { invited }
import ../tidying

test "an answer to a question that has since been reworded is refused" with scenarios, test_tabs {
  play(() => {
    admin = signed_in("admin")
    id = asked(admin, "Is the trail open?")
    late = Server.answers.add(seen_question(id), Content { text: "Yes.", levels: [:normal] })
    tab = admin.open_tab("/desk/questions/{id}")
    tab.click("Manage question")
    tab.click("Reword")
    tab.type("Question", "Is the trail closed?")
    tab.click("Save wording")
    expect listed_texts() == ["Is the trail closed?"]
    expect admin.send(late) fails e and e.message.starts_with("The question has been reworded.")
  })
}

test "a screen that's behind can't overwrite or delete an answer" with scenarios {
  play(() => {
    admin = signed_in("admin")
    id = asked(admin, "Trail?")
    write_answer(admin, id, "Open", [:normal])
    stale = saved_answers(admin, id)[0]
    change = Edit.of(stale.content, Content { text: "Shut", levels: [:normal] })
    _ = admin.send(Server.answers.update(seen_question(id), 1, change))

    late = Edit.of(stale.content, Content { text: "Open all day", levels: [:normal] })
    updating = Server.answers.update(seen_question(id), 1, late)
    expect admin.send(updating) fails e and e.code == "changed_elsewhere"
    expect admin.send(Server.answers.delete(Seen.of(stale))) fails e
      and e.code == "changed_elsewhere"

    delete_answer(admin, id, :normal)
    write_answer(admin, id, "Open", [:normal])
    expect admin.send(updating) fails e and e.message == "That answer has been deleted."
  })
}

test "a late tick can't carry newer words to its level, nor late words reach a newer tick"
    with scenarios {
  play(() => {
    ((sam, _), (tia, _)) = (invited("sam", :scientist), invited("tia", :scientist))
    id = asked(sam, "Trail?")
    write_answer(sam, id, "Stay away", [:watch])
    seen = saved_answer(sam, id, :watch)
    edits = [rewriting(seen, "Guided only"), reticking(seen, [:watch, :warning])]
    first = each(0, 1)
    content = sam.send(edits[first])
    expect tia.send(edits[1 - first]) fails e and e.code == "changed_elsewhere"
    expect tia.send(Server.answers.split_off(Seen.of(seen), :watch)) fails e
      and e.code == "changed_elsewhere"
    expect saved_answers(sam, id).map(it => it.content) == [content]
  })
}

test "a screen that was open can't delete or split the answers of a question that's taken down"
    with scenarios {
  play(() => {
    admin = signed_in("admin")
    id = asked(admin, "Trail?")
    write_answer(admin, id, "Open", [:normal, :advisory])
    saved = saved_answers(admin, id)[0]
    take_down(admin, id)
    for call in [
      Server.answers.delete(Seen.of(saved)),
      Server.answers.split_off(Seen.of(saved), :normal),
    ] {
      expect admin.send(call) fails e and e.message == "That question isn't on the board."
    }

    put_back(admin, id)
    expect saved_answers(admin, id) == [saved]
  })
}

test "a late record is refused, even if the level has come back to what it was" with scenarios {
  play(() => {
    admin = signed_in("admin")
    for level in [Level.watch, Level.warning, Level.watch] { set_level(admin, level) }
    expect admin.send(Server.alert.record(Seen.of(1), :normal, "")) fails e
      and e.message.starts_with("Someone has just recorded the level.")
  })
}

test "only a confirming is refused for a move of the level, or a change that was changed back"
    with scenarios {
  deed = each("edit", "split", "delete", "take down")
  play(() => {
    Cast { officer, sam, tia, id } = begin_with_due_answer()
    seen = saved_answer(sam, id, :watch)
    for text in ["No.", "Yes."] { rewrite(tia, id, :watch, text) }
    for text in ["Is the trail closed?", "Is the trail open?"] { reword_to(tia, id, text) }
    set_level(officer, :warning)
    expect sam.send(Server.checks.confirm(Seen.of(seen), [:watch])) fails e
      and e.code == "changed_elsewhere"
    reply = match deed {
      "edit" => sam.post_call(rewriting(seen, "By day."))
      "split" => sam.post_call(Server.answers.split_off(Seen.of(seen), :watch))
      "delete" => sam.post_call(Server.answers.delete(Seen.of(seen)))
      else => sam.post_call(Server.tidying.take_down(Seen.of(seen.question)))
    }

    expect reply.status() == 200
  })
}
