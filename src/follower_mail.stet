// Telling followers that there's something new to read. A mail may be read after the level has
// changed again, so it never has an answer or a level in it, and only links to the board.
import error
import json { Json }
import smtp
import server/backend { Tx }
import server/jobs
import server/mail
import ./access
import ./mail_settings
import ./state { database, State }

pub type News = level_changed | answer_changed(question_id: Text)

pub News is Json { is_saved = true }

data Letter { follower_id: Text, news: News }

Letter is Json { is_saved = true }

// The followers are looked up in a later change, so that however many there are, they can't hold up
// the recording of a level.
data Announcements {}

Announcements is jobs.Queue {
  name = "announcements"
  Value = News
}

data Letters {}

Letters is jobs.Queue {
  name = "letters"
  Value = Letter
}

pub fn announce(edit tx: Tx, news: News) { Announcements {}.add(edit tx, "observatory", news) }

pub fn add_jobs(edit router: backend.Router) {
  router.background(() => Announcements {}.run(database, :one_peer, _ => {}, address_letters))
  router.background(() => Letters {}.run_calls(database, :one_peer, job => send(job.value)))
}

fn address_letters(edit db: State, edit tx: Tx, news: News, _: ()) {
  for follower_id in audience(db, news) {
    Letters {}.add(edit tx, follower_id, Letter { follower_id, news })
  }
}

fn audience(db: State, news: News) -> Set<Text> {
  // Whatever has become of their questions, no follower who wants mail misses a new level.
  claim every key: (Text, Text) {
    if news is :level_changed and db.follows.row(key) is not none and access.wants_mail(db, key.1) {
      result.has(key.1)
    }
  }

  question_ids: List<Text> = match news {
    :level_changed => access.listed_questions(db).map(it => it.0)
    :answer_changed(id) => [id]
  }

  access.followers_to_mail(db, question_ids)
}

// If this fails, it's called again later.
fn send(letter: Letter) {
  // The follower's choice is read at each try, since a letter may wait for days.
  claim before mail.try_send(_, _) { last access.wants_mail(_, letter.follower_id) returned true }

  follower = database.members().get(letter.follower_id) else return
  if follower.disabled or not access.wants_mail(database.state(), letter.follower_id) { return }
  address = smtp.Address.parse_international(follower.name)
    else fail jobs.give_up(error.other("the follower's address isn't valid"))

  (mailer, (subject, text)) = (mail_settings.mailer(), subject_and_text(letter.news))
  message = smtp.Mail {
    sender: smtp.Mailbox { name: "Volcano Answers", address: mailer.sender },
    to: [smtp.Mailbox { name: "", address }],
    subject,
    text,
  }

  with mail.Transport = mailer.relay { jobs.require_sent(mail.try_send("", message)) }
}

fn subject_and_text(news: News) -> (Text, Text) {
  site_url = mail_settings.site_url()
  followed: Href = "{site_url}/following"
  closing: Text = "You can turn these emails off at {followed}\n"
  match news {
    :level_changed => (
      "The volcano's alert level has changed",
      "See the new level, and the answers to the questions that you follow:\n{followed}\n\n{closing}",
    )
    :answer_changed(id) => {
      link: Href = "{site_url}/questions/{id}"
      (
        "There's news on a question that you follow",
        "Its answer has been added, changed or withdrawn:\n{link}\n\n{closing}",
      )
    }
  }
}
