// What staff do to keep the board in order. None of it changes an answer.
import calls { Edit, Seen }
import server/backend { Staff, Tx }
import ../share/as_read { QuestionAsRead }
import ./access { Asker }
import ./follower_mail
import ./questions { Wording }
import ./state { Follow, Follows, Question, State }
import ./wordings

export mutation reword(_: Staff, edit db: State, id: Text, change: Edit<Wording>) -> Wording {
  claim identical(db, State { ..old db, questions: db.questions })

  saved = access.listed_question(db, id)
  wording = change.over(Wording { text: saved.text, topic: saved.topic })
  var question = Question { ..saved, text: wording.text, topic: wording.topic }
  if wordings.essence(wording.text) != wordings.essence(saved.text) {
    check_may_have_words(db, id, wording.text)
    question.rewordings += 1
  }

  db.questions.put(id, question)
  wording
}

// A question may have words that are free, or that already lead to it and to no other on the board.
fn check_may_have_words(db: State, id: Str, text: Str) {
  leads = questions.leads(db, text)
  if leads.first_where(it => it.0 != id and it.1.status is :listed) is some((_, rival)) {
    fail calls.invalid("Those words lead to another question: “{rival.text}”")
  }

  if leads.first() is some((_, rival)) and leads.all(it => it.0 != id) {
    fail calls.invalid("Those words lead to a question that's taken down: “{rival.text}”")
  }
}

// Its answers and followers are kept, in case it's put back.
export mutation take_down(_: Staff, edit db: State, seen: Seen<QuestionAsRead>) {
  claim identical(db, State { ..old db, questions: db.questions })
  claim if succeeds { questions.is_current(old db, seen.value) }

  saved = questions.as_seen(db, seen)
  db.questions.put(seen.value.id, Question { ..saved, status: :taken_down })
}

export mutation put_back(staff: Staff, edit db: State, id: Text) {
  claim identical(db, State { ..old db, questions: db.questions })

  (_, saved) = access.taken_down_questions(db, staff).first_where(it => it.0 == id)
    else fail calls.invalid("That question is no longer taken down.")
  check_may_have_words(db, id, saved.text)
  db.questions.put(id, Question { ..saved, status: :listed })
}

pub data TakenDown { key id: Text, text: Text, asker: Asker }

export query taken_down(staff: Staff, db: State) -> List<TakenDown> {
  access.taken_down_questions(db, staff).map(((id, question)) => TakenDown {
    id,
    text: question.text,
    asker: access.asker(db, staff, question),
  })
}

// The duplicate's followers move to the question that's kept, and its address leads there.
export mutation merge(
  staff: Staff,
  edit db: State,
  edit tx: Tx,
  duplicate: Seen<QuestionAsRead>,
  kept_id: Text,
  kept_wording: Seen<Text>,
) {
  claim identical(db.sheets, old db.sheets)
  claim if succeeds {
    questions.is_current(old db, duplicate.value)
      and questions.is_worded(old db, kept_id, kept_wording.value)
      and db.questions.row(duplicate.value.id)?.status == :merged(kept_id)
  }

  id = duplicate.value.id
  saved = questions.as_seen(db, duplicate)
  if kept_id == id {
    fail calls.invalid("A question can't be merged into itself.")
  }

  _ = questions.as_worded(db, kept_id, kept_wording) catch refusal {
    if refusal.kind is :not_found { fail refusal }
    fail calls.CallError { ..refusal, field: as_read.kept_wording_field }
  }

  if access.sheet(db, staff, id).answers.size > 0 {
    fail calls.invalid(
      "This question's answers would be lost. Delete them first, or merge the other way."
    )
  }

  newcomers = follower_mail.audience_of_merge(db, id, kept_id)
  follower_mail.write_to(edit tx, newcomers, :answer_changed(kept_id))
  move_followers(edit db.follows, id, kept_id)
  db.questions.put(id, Question { ..saved, status: :merged(kept_id) })
}

fn move_followers(edit follows: Follows, from_id: Text, to_id: Text) {
  proved require from_id != to_id
  claim are_only_moved(old follows, follows, from_id, to_id)
  claim every follower_id: Text { follows.row((from_id, follower_id)) is none }

  keys = follows.keys_in(:under(from_id))
  for done, key in keys {
    invariant are_only_moved(old follows, follows, from_id, to_id)
    invariant every i in 0..done { follows.row(keys[i]) is none }

    follows.remove(key)
    follows.put((to_id, key.1), Follow { moved_from: from_id })
  }
}

spec fn are_only_moved(before: Follows, after: Follows, from_id: Text, to_id: Text) -> Bool {
  every key: (Text, Text) {
    identical(after.row(key), before.row(key))
      or if after.row(key) is some(added) {
        key.0 == to_id and added.moved_from == from_id and before.row((from_id, key.1)) is not none
      } else {
        key.0 == from_id and after.row((to_id, key.1)) is not none
      }
  }
}
