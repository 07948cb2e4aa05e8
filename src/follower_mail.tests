import test_tabs { css }
import server/scenarios {
  Checkpoint, becomes_true, checkpoint, kill, last_as_reply, set_peer, start, wait,
}
import ../share/levels { Level }
import ./account { joined, signed_in }
import ./following
import ./helpers/deeds {
  asked, delete_answer, merge, put_back, retick, rewrite, set_level, split_off, take_down,
  write_answer,
}
import ./main { play }
import ./people { invited }

fn mails_to(name: Str, since: Checkpoint) -> Int {
  wait(1m)
  since.outgoing_calls("MAIL {name}@example.com").size
}

test "followers hear of a public answer, but not of a prepared one" with scenarios {
  play(() => {
    (admin, ann) = (signed_in("admin"), joined("ann"))
    set_level(admin, :normal)
    (id, _) = (asked(ann, "Water?"), asked(joined("bo"), "Trail?"))
    wait(1m)
    since = checkpoint()
    write_answer(admin, id, "Don't drink it.", [:warning])
    expect mails_to("ann", since) == 0

    write_answer(admin, id, "Drink up.", [:normal])
    expect mails_to("ann", since) == 1 and mails_to("bo", since) == 0
    sent = last_as_reply(since.outgoing_calls("MAIL ann@example.com"))
    expect sent.contains("https://app.example/questions/{id}") and not sent.contains("Drink up.")

    delete_answer(admin, id, :normal)
    expect mails_to("ann", since) == 2
  })
}

test "neither mail nor an open page shows that another level has been ticked"
    with scenarios, test_tabs {
  play(() => {
    (admin, (tia, _), ann) = (signed_in("admin"), invited("tia", :scientist), joined("ann"))
    set_level(admin, :watch)
    id = asked(ann, "Water?")
    write_answer(admin, id, "Boil it.", [:watch])
    tab = ann.open_tab("/questions/{id}")
    wait(1m)

    // The page gets a heartbeat every 25 seconds or so, and checks the level every 20. What follows
    // fits between two of those.
    before_heartbeat = tab.received_text()
    expect becomes_true(1m, () => tab.received_text() != before_heartbeat)
    (since, received) = (checkpoint(), tab.received_text())
    retick(tia, id, :watch, [:watch, :warning])
    split_off(tia, id, :watch)
    wait(10s)
    expect tab.received_text() == received and mails_to("ann", since) == 0

    rewrite(tia, id, :watch, "Don't drink it.")
    expect mails_to("ann", since) == 1 and tab.has_text(css(".answer"), "tia")
  })
}

test "a new level brings each follower one mail, and a new note brings none" with scenarios {
  play(() => {
    (admin, ann, _) = (signed_in("admin"), joined("ann"), joined("bo"))
    for text in ["Water?", "Trail?"] { _ = asked(ann, text) }
    since = checkpoint()
    set_level(admin, :watch)
    set_level(admin, :watch, note: "No change overnight.")
    expect mails_to("ann", since) == 1 and mails_to("bo", since) == 0
  })
}

test "someone who follows a taken-down question still gets a new level's mail, once"
    with scenarios {
  play(() => {
    (admin, bo, cy, di) = (signed_in("admin"), joined("bo"), joined("cy"), joined("di"))
    set_level(admin, :watch)
    (id, _) = (asked(cy, "Trail?"), asked(bo, "Water?"))
    write_answer(admin, id, "Closed.", [:watch])
    for follower in [bo, di] { follower.send(Server.following.set(id, true)) }
    di.send(Server.following.choose_mail(false))
    wait(1m)

    since = checkpoint()
    take_down(admin, id)
    expect ["bo", "cy", "di"].map(name => mails_to(name, since)) == [0, 0, 0]
    set_level(admin, :warning)
    expect ["bo", "cy", "di"].map(name => mails_to(name, since)) == [1, 1, 0]
    put_back(admin, id)
    expect ["bo", "cy", "di"].map(name => mails_to(name, since)) == [1, 1, 0]
  })
}

// Ann, Bo and Di follow the duplicate, and Bo and Cy the kept question. Di has mail off.
test "a merge tells its newcomers of a public answer, and shows nothing of a prepared one"
    with scenarios {
  (level, is_public, is_prepared): (Level?, Bool, Bool) =
    (each(some(Level.watch), none), each(false, true), each(false, true))
  play(() => {
    (admin, ann, bo, cy, di) =
      (signed_in("admin"), joined("ann"), joined("bo"), joined("cy"), joined("di"))
    if level is some(recorded) { set_level(admin, recorded) }
    (kept, duplicate) = (asked(cy, "Is the water safe?"), asked(ann, "Can we drink it?"))
    for id in [kept, duplicate] { bo.send(Server.following.set(id, true)) }
    di.send(Server.following.set(duplicate, true))
    di.send(Server.following.choose_mail(false))
    if is_public { write_answer(admin, kept, "Boil it.", [:watch]) }
    if is_prepared { write_answer(admin, kept, "Don't drink it.", [:warning]) }
    wait(1m)

    since = checkpoint()
    merge(admin, duplicate, kept)
    is_told = is_public and level == :watch
    expect mails_to("ann", since) == if is_told { 1 } else { 0 }
    expect ["bo", "cy", "di"].map(name => mails_to(name, since)) == [0, 0, 0]
    if is_told {
      sent = last_as_reply(since.outgoing_calls("MAIL ann@example.com"))
      expect sent.contains("https://app.example/questions/{kept}") and not sent.contains("Boil it.")
    }
  })
}

test "the mail still goes if the server dies as the level is recorded" with scenarios {
  play(() => {
    _ = asked(joined("ann"), "Water?")
    since = checkpoint()
    set_level(signed_in("admin"), :warning)
    kill()
    start([])
    expect mails_to("ann", since) == 1
  })
}

test "a follower turns the mail off, and on again" with scenarios, test_tabs {
  play(() => {
    (admin, ann) = (signed_in("admin"), joined("ann"))
    _ = asked(ann, "Water?")
    (tab, since) = (ann.open_tab("/following"), checkpoint())
    tab.click("Email me about changes")
    set_level(admin, :watch)
    expect mails_to("ann", since) == 0
    tab.click("Email me about changes")
    set_level(admin, :warning)
    expect mails_to("ann", since) == 1
  })
}

test "mail that's waiting for the relay isn't sent to someone who has since turned it off"
    with scenarios {
  play(() => {
    (admin, ann, bo) = (signed_in("admin"), joined("ann"), joined("bo"))
    for follower in [ann, bo] { _ = asked(follower, "Water?") }
    set_peer("smtp", :down)
    set_level(admin, :watch)
    wait(1m)
    ann.send(Server.following.choose_mail(false))

    since = checkpoint()
    set_peer("smtp", :ok)
    wait(20m)
    expect mails_to("ann", since) == 0 and mails_to("bo", since) == 1
  })
}

test "a disabled account gets no mail" with scenarios {
  play(() => {
    (admin, (ann, ann_id)) = (signed_in("admin"), invited("ann"))
    _ = asked(ann, "Water?")
    admin.send(Server.people.set_disabled(ann_id, true))
    since = checkpoint()
    set_level(admin, :watch)
    expect mails_to("ann", since) == 0
  })
}
