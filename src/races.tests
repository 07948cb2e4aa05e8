// Three scientists act at once, all from screens that show the same thing. What happens has to be
// what would have happened had they taken turns, in some order. model.tests checks the turns.
import calls { Edit, Seen }
import tasks
import server/scenarios { TestClient, set_disk_fault, wait }
import ../share/answer_content { Content }
import ../share/as_read { AnswerAsRead, QuestionAsRead }
import ./account { signed_in }
import ./answers
import ./board
import ./checks
import ./coverage
import ./following
import ./helpers/deeds { asked, reticking, rewriting, set_level, write_answer }
import ./helpers/lookups { saved_answers, seen_question }
import ./main { play }
import ./people { invited }
import ./questions { Wording }
import ./tidying
import ./workbench

type Move =
  | add_for_watch
  | add_for_watch_and_warning
  | tick_watch
  | rewrite
  | split_off
  | delete
  | confirm_normal
  | confirm_both
  | reword
  | reword_to_new_words
  | reword_duplicate_to_new_words
  | ask_new_words
  | ask_again
  | take_down
  | answer_duplicate
  | follow_duplicate
  | merge_duplicate

type Delay = Int where 0 <= it <= 3  // in tens of milliseconds
data Racer { move: Move, delay: Delay }

// A question with one answer, a duplicate of it with none, and words that no question has yet.
data Course {
  question: Seen<QuestionAsRead>,
  answer: AnswerAsRead,
  duplicate: Seen<QuestionAsRead>,
  new_words: Text,
}

fn lay_out(admin: TestClient, name: Str) -> Course {
  (id, duplicate_id) = (asked(admin, "Is {name} open?"), asked(admin, "Can we use {name}?"))
  write_answer(admin, id, "Open", [:normal, :advisory])
  Course {
    question: seen_question(id),
    answer: saved_answers(admin, id)[0],
    duplicate: seen_question(duplicate_id),
    new_words: "Is {name} closed?",
  }
}

fn rewording(question: Seen<QuestionAsRead>, text: Str) -> calls.ExportCall<Wording> {
  wording = Wording { text: question.value.wording, topic: :other }
  Server.tidying.reword(question.value.id, Edit.of(wording, Wording { ..wording, text }))
}

fn asking(text: Str) -> calls.ExportCall<Text> {
  Server.questions.ask(Wording { text, topic: :other })
}

// Returns the reply's status.
fn Course.make(self, client: TestClient, move: Move, text: Str) -> Int {
  reply = match move {
    :add_for_watch =>
      client.post_call(Server.answers.add(@question, Content { text, levels: [:watch] }))
    :add_for_watch_and_warning =>
      client.post_call(Server.answers.add(@question, Content { text, levels: [:watch, :warning] }))
    :tick_watch => client.post_call(reticking(@answer, [:normal, :advisory, :watch]))
    :rewrite => client.post_call(rewriting(@answer, text))
    :split_off => client.post_call(Server.answers.split_off(Seen.of(@answer), :advisory))
    :delete => client.post_call(Server.answers.delete(Seen.of(@answer)))
    :confirm_normal => client.post_call(Server.checks.confirm(Seen.of(@answer), [:normal]))
    :confirm_both => client.post_call(Server.checks.confirm(Seen.of(@answer), [:normal, :advisory]))
    :reword => client.post_call(rewording(@question, "{@question.value.wording} {text}"))
    :reword_to_new_words => client.post_call(rewording(@question, @new_words))
    :reword_duplicate_to_new_words => client.post_call(rewording(@duplicate, @new_words))
    :ask_new_words => client.post_call(asking(@new_words))
    :ask_again => client.post_call(asking(@question.value.wording))
    :take_down => client.post_call(Server.tidying.take_down(@question))
    :answer_duplicate =>
      client.post_call(Server.answers.add(@duplicate, Content { text, levels: [:watch] }))
    :follow_duplicate => client.post_call(Server.following.set(@duplicate.value.id, true))
    :merge_duplicate => client.post_call(
      Server.tidying.merge(@duplicate, @question.value.id, Seen.of(@question.value.wording))
    )
  }

  expect reply.status() < 500
  reply.status()
}

// What's left of a question, without the ids and times that differ from course to course.
data Remains {
  followers: Int,
  is_reworded: Bool,
  answers: List<(Content, Text)>,
  checks: List<(Text, Bool)>,
  said_before: (Text, Text)?,
}

data Outcome { statuses: List<Int>, was_taken_down: Bool, remains: List<Remains?> }

fn Course.outcome(self, admin: TestClient, statuses: List<Int>) -> Outcome {
  was_taken_down = admin.post_call(Server.tidying.put_back(@question.value.id)).status() == 200
  texts = admin.send(Server.coverage.list()).map(it => copy it.text)
  expect Set.of(texts).size == texts.size
  Outcome {
    statuses,
    was_taken_down,
    remains: [@question, @duplicate].map(it => remains(admin, it.value)),
  }
}

// This is none for a question that has been merged.
fn remains(admin: TestClient, question: QuestionAsRead) -> Remains? {
  bench = admin.send(Server.workbench.one(question.id)) catch refusal {
    expect refusal.kind is :not_found
    return none
  }

  ticks = bench.answers.flat_map(it => copy it.as_read.content.levels)
  expect Set.of(ticks).size == ticks.size
  Remains {
    followers: bench.entry.followers,
    is_reworded: bench.entry.text != question.wording,
    answers: bench.answers.map(it => (copy it.as_read.content, copy it.author)),
    checks: bench.answers
      .flat_map(it => copy it.checks)
      .map(it => (copy it.last.checker, it.reasons.is_empty())),
    said_before: admin.send(Server.board.one(question.id)).earlier_words
      .map(it => (copy it.text, copy it.author)),
  }
}

const turns: List<List<Int>> = [[0, 1, 2], [0, 2, 1], [1, 0, 2], [1, 2, 0], [2, 0, 1], [2, 1, 0]]

// Each input also runs the server's tasks in another order. With a slow disk, the later calls
// arrive while an earlier one has been accepted but not yet saved.
test "any three moves at once end as they would in turns" (
  first: Racer,
  second: Racer,
  third: Racer,
  is_disk_slow: Bool,
) with scenarios {
  set_time_limit(5m)
  racers = [first, second, third]
  play(() => {
    (admin, team) =
      (signed_in("admin"), ["sam", "tia", "uma"].map(name => invited(name, :scientist).0))
    set_level(admin, :advisory)  // Each course's answer is then on show.
    var allowed = List<Outcome>()
    for number, order in turns {
      course = lay_out(admin, "road {number}")
      var statuses = List.filled(3, 0)
      for i in order { statuses[i] = course.make(team[i], racers[i].move, "By {i}") }
      allowed.push(course.outcome(admin, statuses))
    }

    course = lay_out(admin, "the trail")
    if is_disk_slow { set_disk_fault(:slow(25ms)) }
    statuses = tasks.map_index(3, i => {
      wait(10ms * racers[i].delay)
      course.make(team[i], racers[i].move, "By {i}")
    })

    expect statuses.has(200) and allowed.has(course.outcome(admin, statuses))
  })
}
