import calls { Seen }
import test_tabs
import server/scenarios { Checkpoint, checkpoint, kill, last_as_reply, start, wait }
import ./account { joined, signed_in }
import ./alert { set_level }
import ./answers { saved_answers, write_answer }
import ./main { play }
import ./people { invited }
import ./questions { asked }

fn mails_to(name: Str, since: Checkpoint) -> Int {
  wait(1m)
  since.outgoing_calls("MAIL {name}@example.com").size
}

test "followers hear of a public answer, but not of a prepared one" with scenarios {
  play(() => {
    (admin, ann) = (signed_in("admin"), joined("ann"))
    set_level(admin, :normal)
    (id, _) = (asked(ann, "Water?"), asked(joined("bo"), "Trail?"))
    wait(1m)
    since = checkpoint()
    write_answer(admin, id, "Don't drink it.", [:warning])
    expect mails_to("ann", since) == 0

    write_answer(admin, id, "Drink up.", [:normal])
    expect mails_to("ann", since) == 1 and mails_to("bo", since) == 0
    sent = last_as_reply(since.outgoing_calls("MAIL ann@example.com"))
    expect sent.contains("https://app.example/questions/{id}") and not sent.contains("Drink up.")

    admin.send(Server.answers.delete(Seen.of(saved_answers(admin, id)[0])))
    expect mails_to("ann", since) == 2
  })
}

test "a new level brings each follower one mail, and a new note brings none" with scenarios {
  play(() => {
    (admin, ann, _) = (signed_in("admin"), joined("ann"), joined("bo"))
    for text in ["Water?", "Trail?"] { _ = asked(ann, text) }
    since = checkpoint()
    set_level(admin, :watch)
    set_level(admin, :watch, note: "No change overnight.")
    expect mails_to("ann", since) == 1 and mails_to("bo", since) == 0
  })
}

test "the mail still goes if the server dies as the level is recorded" with scenarios {
  play(() => {
    _ = asked(joined("ann"), "Water?")
    since = checkpoint()
    set_level(signed_in("admin"), :warning)
    kill()
    start([])
    expect mails_to("ann", since) == 1
  })
}

test "a follower turns the mail off, and on again" with scenarios, test_tabs {
  play(() => {
    (admin, ann) = (signed_in("admin"), joined("ann"))
    _ = asked(ann, "Water?")
    (tab, since) = (ann.open_tab("/following"), checkpoint())
    tab.click("Email me about changes")
    set_level(admin, :watch)
    expect mails_to("ann", since) == 0
    tab.click("Email me about changes")
    set_level(admin, :warning)
    expect mails_to("ann", since) == 1
  })
}

test "a disabled account gets no mail" with scenarios {
  play(() => {
    (admin, (ann, ann_id)) = (signed_in("admin"), invited("ann"))
    _ = asked(ann, "Water?")
    admin.send(Server.people.set_disabled(ann_id, true))
    since = checkpoint()
    set_level(admin, :watch)
    expect mails_to("ann", since) == 0
  })
}
