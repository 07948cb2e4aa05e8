import tasks
import server/scenarios { TestClient, anonymous }
import ../share/levels { Level }
import ./account { joined, signed_in }
import ./main { play }
import ./people { invited }
import ./questions { asked }

pub fn as_read(id: Str) -> Seen<Asked> {
  Seen.of(Asked { id, text: anonymous().send(Server.board.one(id)).entry.text })
}

pub fn write_answer(scientist: TestClient, id: Str, text: Str, ticked: List<Level>) {
  scientist.send(Server.answers.add(as_read(id), Content { text, levels: ticked }))
}

pub fn saved_answers(staff: TestClient, id: Str) -> List<SavedAnswer> {
  staff.send(Server.answers.workbench(id)).answers.map(answer => answer.saved)
}

test "of three scientists who claim Watch at once, one gets it and the rest are told"
    with scenarios {
  play(() => {
    team = ["sam", "tia", "uma"].map(name => invited(name, :scientist).0)
    id = asked(team[0], "Trail?")
    write_answer(team[0], id, "Open", [:normal])
    (question, first) = (as_read(id), saved_answers(team[0], id)[0])
    widened = Edit.of(first.content, Content { text: "Open", levels: [:normal, :watch] })
    adding = Server.answers.add(question, Content { text: "Closed", levels: [:watch] })

    simulate(only: [], () => {
      replies = tasks.map_index(3, i => {
        if i > 0 { return team[i].post_call(adding) }
        team[i].post_call(Server.answers.update(question, first.number, widened))
      })

      expect replies.count(reply => reply.status() == 200) == 1
      expect replies.count(reply => reply.contains("has already answered for Watch")) == 2
      expect saved_answers(team[0], id).count(it => it.content.levels.has(:watch)) == 1
    })
  })
}

test "an answer is saved once, even if the server crashes or its disk fails" with scenarios {
  play(() => {
    admin = signed_in("admin")
    id = asked(admin, "Trail?")
    adding = Server.answers.add(as_read(id), Content { text: "Closed", levels: [:watch] })
    same_call = admin.with_header("idempotency-key", "first-answer")
    _ = simulate(() => same_call.post_call(adding))
    same_call.send(adding)
    expect saved_answers(admin, id).map(it => it.content.text) == ["Closed"]
  })
}

test "a screen that's behind can't overwrite or delete an answer" with scenarios {
  play(() => {
    admin = signed_in("admin")
    id = asked(admin, "Trail?")
    write_answer(admin, id, "Open", [:normal])
    stale = saved_answers(admin, id)[0]
    change = Edit.of(stale.content, Content { text: "Shut", levels: [:normal] })
    _ = admin.send(Server.answers.update(as_read(id), 1, change))

    late = Edit.of(stale.content, Content { text: "Open all day", levels: [:normal] })
    updating = Server.answers.update(as_read(id), 1, late)
    expect admin.send(updating) fails e and e.code == "changed_elsewhere"
    expect admin.send(Server.answers.delete(Seen.of(stale))) fails e
      and e.code == "changed_elsewhere"

    admin.send(Server.answers.delete(Seen.of(saved_answers(admin, id)[0])))
    write_answer(admin, id, "Open", [:normal])
    expect admin.send(updating) fails e and e.message == "That answer has been deleted."
  })
}

test "a resident or a visitor can't read, add, edit or delete a prepared answer" with scenarios {
  play(() => {
    (admin, ann) = (signed_in("admin"), joined("ann"))
    id = asked(ann, "Trail?")
    write_answer(admin, id, "Closed", [:warning])
    saved = saved_answers(admin, id)[0]
    change = Edit.of(saved.content, Content { text: "Open", levels: [:warning] })
    for (stranger, refusal) in [
      (ann, calls.CallErrorKind.forbidden),
      (anonymous(), calls.CallErrorKind.signed_out),
    ] {
      expect saved_answers(stranger, id) fails e and e.kind == refusal
      expect write_answer(stranger, id, "Open", [:normal]) fails e and e.kind == refusal
      expect stranger.send(Server.answers.update(as_read(id), 1, change)) fails e
        and e.kind == refusal
      expect stranger.send(Server.answers.delete(Seen.of(saved))) fails e and e.kind == refusal
    }

    expect saved_answers(admin, id) == [saved]
  })
}
