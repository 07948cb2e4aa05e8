// What staff do to keep the board in order.
import calls { Edit, Seen }
import server/backend { Staff }
import ./access
import ./questions { Asked, Wording }
import ./state { Question, State }

export mutation reword(_: Staff, edit db: State, id: Text, change: Edit<Wording>) -> Wording {
  saved = access.listed_question(db, id)
  wording = change.over(Wording { text: saved.text, topic: saved.topic })
  db.questions.put(id, Question { ..saved, text: wording.text, topic: wording.topic })
  wording
}

// Its answers and followers are kept, in case it's put back.
export mutation take_down(_: Staff, edit db: State, seen: Seen<Asked>) {
  saved = questions.as_seen(db, seen)
  db.questions.put(seen.value.id, Question { ..saved, status: :taken_down })
}

export mutation put_back(staff: Staff, edit db: State, id: Text) {
  (_, saved) = access.taken_down_questions(db, staff).first_where(it => it.0 == id)
    else fail calls.invalid("That question is no longer taken down.")
  db.questions.put(id, Question { ..saved, status: :listed })
}

export query taken_down(staff: Staff, db: State) -> List<Asked> {
  access.taken_down_questions(db, staff).map(((id, question)) => Asked { id, text: question.text })
}
