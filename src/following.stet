// Following a question, which tells the scientists what to answer first.
import server/backend { Tx, User }
import ./access
import ./alert { Bulletin }
import ./board { Entry }
import ./due_rules
import ./state { Follow, State }

pub data Followed { bulletin: Bulletin?, entries: List<Entry>, wants_mail: Bool }

// This is apart from the board, so that one run of the board's query serves everyone.
export query ids(user: User?, db: State) -> List<Text>? by anyone {
  access.followed_by(db, try user)
}

export query list(user: User, db: State) -> Followed {
  claim succeeds
    and every listed in result.entries { listed.is_right(db) and listed.suits(result.bulletin) }

  Followed {
    bulletin: alert.in_force(db),
    entries: board.entries(db, due_rules.history(db), access.followed_questions(db, user)),
    wants_mail: access.wants_mail(db, user.id),
  }
}

export mutation set(edit db: State, edit tx: Tx, id: Text, is_following: Bool) {
  kept_id = db.surviving_id(id)
  if is_following {
    _ = access.listed_question(db, kept_id)
    db.follows.put((kept_id, tx.user_id), Follow {})
  } else {
    db.follows.remove((kept_id, tx.user_id))
  }
}

export mutation choose_mail(edit db: State, edit tx: Tx, wants_mail: Bool) {
  db.wants_mail.put(tx.user_id, wants_mail)
}
