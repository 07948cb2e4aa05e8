// Telling followers that there's something new to read. A mail may be read after the level has
// changed again, so it never has an answer or a level in it, and only links to the board.
import error
import json { Json }
import smtp
import server/backend { Tx }
import server/jobs
import server/mail
import ./access
import ./due_rules
import ./mail_settings
import ./state { database, State }

pub type News = level_changed | answer_changed(question_id: Text)

pub News is Json { is_saved = true }

data Letter { follower_id: Text, news: News }

Letter is Json { is_saved = true }

// The followers are looked up in a later change, so that however many there are, they can't hold up
// the recording of a level.
data Announcements {}

Announcements is jobs.Queue {
  name = "announcements"
  Value = News
}

data Letters {}

Letters is jobs.Queue {
  name = "letters"
  Value = Letter
}

pub fn announce(edit tx: Tx, news: News) { Announcements {}.add(edit tx, "observatory", news) }

pub fn add_jobs(edit router: backend.Router) {
  router.background(() => Announcements {}.run(database, :one_peer, _ => {}, address_letters))
  router.background(() => Letters {}.run_calls(database, :one_peer, job => send(job.value)))
}

fn address_letters(edit db: State, edit tx: Tx, news: News, _: ()) {
  write_to(edit tx, audience(db, news), news)
}

pub fn write_to(edit tx: Tx, follower_ids: Set<Text>, news: News) {
  for follower_id in follower_ids {
    Letters {}.add(edit tx, follower_id, Letter { follower_id, news })
  }
}

fn audience(db: State, news: News) -> Set<Text> {
  // Whatever has become of their questions, no follower who wants mail misses a new level.
  claim every key: (Text, Text) {
    if news is :level_changed and db.follows.row(key) is not none and access.wants_mail(db, key.1) {
      result.has(key.1)
    }
  }

  match news {
    :level_changed => access.all_followers_to_mail(db)
    :answer_changed(id) => access.followers_to_mail(db, id)
  }
}

// Who is told of the kept question's answer at a merge. Call this before the followers are moved.
pub fn audience_of_merge(db: State, duplicate_id: Str, kept_id: Str) -> Set<Text> {
  claim every follower_id: Text {
    result.has(follower_id)
      == (access.public_answer(db, due_rules.history(db), kept_id) is not none
        and db.follows.row((duplicate_id, follower_id)) is not none
        and db.follows.row((kept_id, follower_id)) is none
        and access.wants_mail(db, follower_id))
  }

  if access.public_answer(db, due_rules.history(db), kept_id) is none { return Set() }
  var followers = access.followers_to_mail(db, duplicate_id)
  followers.retain(follower_id => not db.follows.has((kept_id, follower_id)))
  followers
}

// If this fails, it's called again later.
fn send(letter: Letter) {
  // The follower's choice is read at each try, since a letter may wait for days.
  claim before mail.try_send(_, _) { last access.wants_mail(_, letter.follower_id) returned true }

  follower = database.members().get(letter.follower_id) else return
  if follower.disabled or not access.wants_mail(database.state(), letter.follower_id) { return }
  address = smtp.Address.parse_international(follower.name)
    else fail jobs.give_up(error.other("the follower's address isn't valid"))

  (mailer, (subject, text)) = (mail_settings.mailer(), subject_and_text(letter.news))
  message = smtp.Mail {
    sender: smtp.Mailbox { name: "Volcano Answers", address: mailer.sender },
    to: [smtp.Mailbox { name: "", address }],
    subject,
    text,
  }

  with mail.Transport = mailer.relay { jobs.require_sent(mail.try_send("", message)) }
}

fn subject_and_text(news: News) -> (Text, Text) {
  site_url = mail_settings.site_url()
  followed: Href = "{site_url}/following"
  closing: Text = "You can turn these emails off at {followed}\n"
  match news {
    :level_changed => (
      "The volcano's alert level has changed",
      "See the new level, and the answers to the questions that you follow:\n{followed}\n\n{closing}",
    )
    :answer_changed(id) => {
      link: Href = "{site_url}/questions/{id}"
      (
        "There's news on a question that you follow",
        "Its answer has been added, changed or withdrawn:\n{link}\n\n{closing}",
      )
    }
  }
}
