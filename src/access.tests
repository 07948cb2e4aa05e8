import calls { Edit, Seen }
import server/access_test { Customer }
import server/scenarios { TestClient, anonymous, checkpoint }
import server/two_worlds
import ../share/answer_content { Content }
import ../share/as_read { AnswerAsRead }
import ../share/topics { Topic }
import ./account { joined, mailed_code, signed_in }
import ./answers
import ./board
import ./checks
import ./following
import ./helpers/deeds {
  asked, confirm, merging, put_back, reticking, rewrite, rewriting, set_level, take_down,
  write_answer,
}
import ./helpers/lookups { saved_answers, seen_question }
import ./main { play }
import ./people { invited }
import ./questions { Wording }
import ./reset
import ./tidying

// This fails if a user can see or change what's another's, or use what's only for staff. It finds
// each export by itself, and the list has what's meant to be shared.
test "each route keeps users apart" with scenarios {
  set_time_limit(5m)
  access_test.run(play, set_up_users, [
    :shared("/_calls/account/join"),
    :shared("/_calls/reset/*"),
    :shared("/_calls/alert/history /_calls/alert/latest_number"),
    :shared("/_calls/board/* /_calls/questions/similar"),
    // Residents follow each other's questions, which they also do by asking the same thing.
    :shared_input("/_calls/following/set", "id"),
    :shared_table("follows"),
    :shared_reply("/_calls/following/list"),  // It has the public counts of followers.
  ])
}

// The test above lets a `:shared` route send anything. This one plays a scene twice, changing only
// a secret, and fails if any route then sends an outsider something different.
test "only staff can tell what a member's email address is" with scenarios {
  set_time_limit(5m)
  two_worlds.run(play, worlds => {
    (admin, (bo, _)) = (signed_in("admin"), invited("bo"))
    _ = worlds.secretly_either(
      owner: admin,
      outsiders: [bo, anonymous()],
      () => admin.post_call(Server.people.invite("Ann", "ann@example.com", :resident)),
      () => admin.post_call(Server.people.invite("Ann", "amy@example.com", :resident)),
    )
    id = asked(admin, "Is the trail open?")
    write_answer(admin, id, "No.", [:watch, :warning])
    probe_while_taken_down([bo, anonymous()], id)
    probe_answer([bo, anonymous()], saved_answers(admin, id)[0])
  })
}

test "the public can't tell who asked a question, or who follows it" with scenarios {
  set_time_limit(5m)
  two_worlds.run(play, worlds => {
    (ann, bo, cy) = (joined("ann"), joined("bo"), joined("cy"))
    asking = Server.questions.ask(Wording { text: "Is ash bad for my asthma?", topic: :health })
    _ = worlds.secretly_either(
      owner: ann,
      outsiders: [cy, anonymous()],
      () => ann.post_call(asking),
      () => bo.post_call(asking),
    )
    probe_while_taken_down([cy, anonymous()], cy.send(Server.board.list()).entries[0].id)
    probe_reset([cy, anonymous()])
  })
}

test "the public can't tell that an answer has been prepared for another level" with scenarios {
  set_time_limit(5m)
  is_answered_now = each(false, true)
  two_worlds.run(play, worlds => {
    (admin, ann) = (signed_in("admin"), joined("ann"))
    id = asked(ann, "Should we leave?")
    set_level(admin, :watch)
    if is_answered_now { write_answer(admin, id, "Pack a bag.", [:watch]) }
    (question, content) = (seen_question(id), Content { text: "Evacuate.", levels: [:warning] })
    _ = worlds.secretly(
      owner: admin,
      outsiders: [ann, anonymous()],
      () => admin.post_call(Server.answers.add(question, content)),
    )
    probe_while_taken_down([ann, anonymous()], id)
    probe_answer([ann, anonymous()], AnswerAsRead {
      question: question.value,
      number: if is_answered_now { 2 } else { 1 },
      content,
      revision: 0,
      in_force: :watch,
      in_force_since: 1,
    })

    probe_reset([ann, anonymous()])
  })
}

type Preparation =
  | tick_another
  | untick_another
  | split_public
  | split_prepared
  | rewrite
  | delete
  | confirm_shared
  | confirm_prepared

// At Watch, Sam's public answer has earlier words and also holds for Advisory, and he has prepared
// another for Warning. Tia then changes something that's only meant for other levels.
test "the public can't tell that another level's answer was edited, split, deleted or confirmed"
    with scenarios {
  set_time_limit(5m)
  preparation = each(Preparation.all)
  two_worlds.run(play, worlds => {
    ((sam, _), (tia, _), ann) =
      (invited("sam", :scientist), invited("tia", :scientist), joined("ann"))
    id = asked(ann, "Should we leave?")
    set_level(signed_in("admin"), :watch)
    write_answer(sam, id, "Not yet.", [:advisory, :watch])
    rewrite(sam, id, :watch, "Pack a bag.")
    write_answer(sam, id, "Evacuate.", [:warning])
    [public, prepared] = saved_answers(tia, id) else panic("two were written")
    _ = worlds.secretly(owner: tia, outsiders: [ann, anonymous()], () => match preparation {
      :tick_another => tia.post_call(reticking(public, [:normal, :advisory, :watch]))
      :untick_another => tia.post_call(reticking(public, [:watch]))
      :split_public => tia.post_call(Server.answers.split_off(Seen.of(public), :watch))
      :split_prepared => tia.post_call(Server.answers.split_off(Seen.of(public), :advisory))
      :rewrite => tia.post_call(rewriting(prepared, "Leave now."))
      :delete => tia.post_call(Server.answers.delete(Seen.of(prepared)))
      :confirm_shared => tia.post_call(Server.checks.confirm(Seen.of(public), [:advisory]))
      :confirm_prepared => tia.post_call(Server.checks.confirm(Seen.of(prepared), [:warning]))
    })

    probe_while_taken_down([ann, anonymous()], id)
    probe_answer([ann, anonymous()], public)
  })
}

// two_worlds can't make up the calls below, since they need an answer or two questions as they were
// saved, a question that's taken down or a code from a mail. It does compare their replies.
fn probe_answer(outsiders: [TestClient], guess: AnswerAsRead) {
  for outsider in outsiders {
    _ = outsider.post_call(rewriting(guess, "Stay."))
    _ = outsider.post_call(Server.answers.split_off(Seen.of(guess), :watch))
  }
}

fn probe_while_taken_down(outsiders: [TestClient], id: Str) {
  admin = signed_in("admin")
  call = merging(id, asked(admin, "Is there another way out?"))
  for outsider in outsiders { _ = outsider.post_call(call) }

  take_down(admin, id)
  for outsider in outsiders {
    _ = outsider.post_call(Server.tidying.put_back(id))
    _ = outsider.post_call(Server.board.one(id))
    _ = outsider.post_call(Server.following.set(id, true))
  }

  put_back(admin, id)
}

// The code is for a spare account, since using it signs its owner out.
fn probe_reset(outsiders: [TestClient]) {
  for i, outsider in outsiders {
    (_, since) = (joined("spare-{i}"), checkpoint())
    outsider.send(Server.reset.send_link("spare-{i}@example.com"))
    outsider.send(Server.reset.set_password(mailed_code("spare-{i}", since), "another-password"))
  }
}

// List what a lower role may use after `except`, so that a route that's added later is refused too.
const only_for_admins = """
  /_calls/people/* except /_calls/people/list /_calls/people/invite /_calls/people/withdraw
  /_calls/people/set_disabled
  """

const only_for_officers = "/_calls/alert/* except /_calls/alert/history /_calls/alert/latest_number"

// This is called for each of two users, on one server. If the test can't make an export work, it
// prints a line to add here, and a release waits for that.
fn set_up_users(name: Str) -> Customer {
  (user, signed_out, admin) = (joined(name), joined("old-{name}"), signed_in("admin"))
  expect signed_out.post("/_calls/sign_out", "").status() == 204
  ((scientist, _), (leaver, leaver_id)) =
    (invited("scientist-{name}", :scientist), invited("left-{name}", :scientist))

  question_id = asked(user, "Is the road to {name} open?")
  user.send(Server.following.set(question_id, false))
  write_answer(leaver, asked(leaver, "Is the trail to {name} open?"), "Not to {name}.", [:warning])
  write_answer(scientist, question_id, "Yes.", Level.all)
  change_answers(scientist, saved_answers(scientist, question_id)[0])
  take_down(scientist, question_id)
  put_back(scientist, question_id)
  take_down(scientist, asked(scientist, "Is {name} rude?"))  // for the test to put back
  var wording = Wording { text: "Is the road to {name} open?", topic: :other }
  for topic in Topic.all {
    change = Edit.of(wording, Wording { ..wording, topic })
    wording = scientist.send(Server.tidying.reword(question_id, change))
  }

  Customer {
    people: [user],
    staff: [copy admin, copy scientist],  // They may see every user's data.
    staff_only: [
      "/_calls/answers/*",
      "/_calls/checks/*",
      "/_calls/coverage/*",
      "/_calls/due_list/*",
      "/_calls/people/*",
      "/_calls/tidying/*",
      "/_calls/workbench/*",
      only_for_officers,
    ],
    refused: [
      (signed_out, "/_calls/account/my_name"),
      (scientist, only_for_admins),
      (scientist, only_for_officers),
    ],
    leavers: [(leaver, admin.new_call(Server.people.set_disabled(leaver_id, true)))],
  }
}

// These calls need an answer as it was saved, which the test can't make up.
fn change_answers(scientist: TestClient, take shared: AnswerAsRead) {
  var saved = shared
  confirm(scientist, saved.question.id, Level.all)
  saved.content = scientist.send(rewriting(saved, "Yes, all day."))
  for level in [Level.normal, Level.advisory, Level.watch] {
    scientist.send(Server.answers.split_off(Seen.of(saved), level))
    saved.content.levels = saved.content.levels.filter(it => it != level)
  }

  scientist.send(Server.answers.delete(Seen.of(saved)))
}
