// What the server saves, and the rules that it follows. Rows are held in memory, and each change is
// synced to a log on disk before the reply is sent.
import server/members
import server/private_rows { Private }
import server/saved_state
import server/store
import ../share/levels { Level }
import ../share/topics { Topic }
import ./answer_sheet { Check, Sheet, Signature }
import ./roles { Role }
import ./rules
import ./wordings

// A form shows the message that follows each `where`.
pub type UserName = Text
  where not it.is_blank() and it.char_count() <= 100, "Enter a name of up to 100 characters."

pub type LevelNote = Text where it.char_count() <= 500, "Keep the note to 500 characters."

pub data LevelRecord {
  level: Level,
  note: LevelNote,
  officer_id: Text,
  recorded_at: Moment,

  // A check from before checks were saved has no count of the records before it, only a time, and
  // times can tie or go back. Every record since then has this set, which shows that it came after
  // all such checks. due_rules.stet has to compare times only for the rest.
  is_after_older_checks: Bool = false,
}

pub type QuestionText = Text
  where not it.is_blank() and it.char_count() <= 200, "Write a question of up to 200 characters."

pub type QuestionStatus = listed | taken_down | merged(into: Text)

pub data Question {
  text: QuestionText,
  topic: Topic,
  asker_id: Text,
  asked_at: Moment,
  status: QuestionStatus = :listed,
  rewordings: Int = 0,  // These leave out a change of capitals, spacing or question marks.
}

// `wording` isn't a unique index, since earlier releases could save the same words twice.
pub data QuestionIndexes { asker: store.Index<Text>, wording: store.Index<Text> }

pub QuestionIndexes is store.Indexes<Text, Question> {
  fn add_keys(edit self, _id: Text, question: Question) {
    @asker.add(question.asker_id)
    @wording.add(wordings.essence(question.text))
  }
}

// `moved_from` is the id of the duplicate that they had followed, if it was merged into this one.
pub data Follow { moved_from: Text? = none }

pub data FollowIndexes { follower: store.Index<Text> }

pub FollowIndexes is store.Indexes<(Text, Text), Follow> {
  fn add_keys(edit self, key: (Text, Text), _follow: Follow) { @follower.add(key.1) }
}

// By the question's id and the follower's, so that nobody can count twice.
pub type Follows = store.Table<(Text, Text), Follow, store.InMemory, FollowIndexes>

pub type State {
  // By user id. Show these to others, and not email addresses.
  pub names: store.Table<Text, UserName> = store.Table(),

  // These are numbered from 1, and the last one is in force.
  pub level_records: store.Table<Int, LevelRecord> = store.Table(),

  // By id, which puts the oldest first.
  pub questions: store.Table<Text, Question, store.InMemory, QuestionIndexes> = store.Table(),

  pub follows: Follows = store.Table(),

  // By user id. Someone who has no row gets mail about what they follow.
  pub wants_mail: store.Table<Text, Bool> = store.Table(),

  // By the question's id. Only access.stet can look inside these.
  pub sheets: store.Table<Text, Private<Sheet>> = store.Table(),
}

pub State is store.Tables

// This is none until the duty officer has recorded one.
pub fn State.level(self) -> Level? { @level_records.get(@level_records.size())?.level }

pub spec fn State.is_listed(self, question_id: Str) -> Bool {
  @questions.row(question_id)?.status == :listed
}

pub spec fn State.has_words(self, question_id: Str, text: Str) -> Bool {
  @questions.row(question_id) is some(question)
    and wordings.essence(question.text) == wordings.essence(text)
}

// The questions that have these words, on the board or off it, oldest first.
pub fn State.ids_worded(self, text: Str) -> List<Text> {
  claim every id: Text { result.has(id) == @has_words(id, text) }

  @questions.all_with_key(it => it.wording, wordings.essence(text)).keys()
}

pub fn State.merged_into(self, question_id: Str) -> Text? {
  if @questions.get(question_id)?.status is some(:merged(into)) { into } else { none }
}

// The question that stands for this one, after any merges. A question is only merged into a listed
// one, and is never listed again, so there's no cycle.
pub fn State.surviving_id(self, question_id: Str) -> Text {
  claim if @merged_into(question_id) is none { result == question_id }

  var id = Text(question_id)
  while @merged_into(id) is some(next) {
    invariant if @merged_into(question_id) is none { id == question_id }

    id = next
  }

  id
}

// A check of one of this question's answers, which comes after all that's been saved so far.
pub fn State.new_check(self, question_id: Str, user_id: Text, now: Moment) -> Check {
  Check {
    signature: Signature { author_id: user_id, saved_at: now },
    level_records: @level_records.size(),
    rewordings: @questions.get(question_id)?.rewordings else 0,
  }
}

pub fn State.put_sheet(edit self, question_id: Str, take sheet: Sheet) {
  @sheets.put(question_id, Private("staff", sheet))
}

pub const database = saved_state.Database<State>.new()

// Users sign in with an email address that they've shown is theirs. Their session is in a cookie.
pub const store_options: saved_state.Options = saved_state.Options {
  members: members.Options {
    token_transport: :cookie,
    names: :confirmed_emails,
    // So that an admin who leaves can be removed by another. Any admin can then demote or disable
    // the rest, so say that in your README.
    top_role: Role.admin.rank(),
  },
}

pub State is saved_state.Stored {
  keeps_members = true
  keeps_jobs = true
  staff_role = Role.scientist.rank()  // The lowest rank for an export that takes `Staff`.

  // This runs after every change, whichever mutation, job or sign-up made it. If a rule is broken,
  // nothing is saved. A `proved require` shows that no mutation can break that rule.
  fn rules(before: State, after: State, edit tx: saved_state.Tx) {
    // A new table won't compile until it's listed here, as a reminder to give it a rule.
    State { names: _, level_records: _, questions: _, follows: _, wants_mail: _, sheets: _ } = after

    tx.guard_rule("only staff can set someone else's name", rules.names_are_own(before, after, tx))

    by_officer = rules.officer_records_level(before, after, tx)
    kept_officer = tx.keeps_rule("only a duty officer records the level", by_officer)
    proved require kept_officer

    only_grows = rules.history_only_grows(before, after)
    kept_history = tx.keeps_rule("the level's history is never rewritten", only_grows)
    proved require kept_history

    own_questions = rules.questions_are_own(before, after, tx)
    kept_askers = tx.keeps_rule("nobody asks in someone else's name", own_questions)
    proved require kept_askers

    tidied_by_staff = rules.staff_change_questions(before, after, tx)
    kept_questions = tx.keeps_rule("only staff change a question once it's asked", tidied_by_staff)
    proved require kept_questions

    are_apart = rules.wordings_stay_apart(before, after)
    kept_apart = tx.keeps_rule("no change puts the same words on the board twice", are_apart)
    proved require kept_apart

    are_new = rules.new_questions_have_new_words(before, after)
    kept_new = tx.keeps_rule("no question is added in the words of another", are_new)
    proved require kept_new

    own_follows = rules.follows_are_own(before, after, tx)
    kept_follows = tx.keeps_rule("each person chooses what they follow", own_follows)
    proved require kept_follows

    all_moved = rules.merges_keep_followers(before, after)
    kept_followers = tx.keeps_rule("a merge moves every follower, and loses none", all_moved)
    proved require kept_followers

    are_final = rules.merges_are_final(before, after)
    kept_merges = tx.keeps_rule("a merge is into a listed question, and is final", are_final)
    proved require kept_merges

    own_mail = rules.mail_choices_are_own(before, after, tx)
    kept_mail = tx.keeps_rule("each person chooses whether they get mail", own_mail)
    proved require kept_mail

    by_staff = rules.staff_write_answers(before, after, tx)
    kept_authors = tx.keeps_rule("only staff write answers", by_staff)
    proved require kept_authors

    stay = rules.answers_stay_with_questions(before, after)
    kept_answers = tx.keeps_rule("no answer is lost or changed off the board", stay)
    proved require kept_answers

    signed_rightly = rules.signatures_follow_words(before, after, tx)
    kept_signatures =
      tx.keeps_rule("a level's name and time change only with its words", signed_rightly)
    proved require kept_signatures

    checked_rightly = rules.checks_are_own(before, after, tx)
    kept_checks = tx.keeps_rule("a new check is the caller's, and is made now", checked_rightly)
    proved require kept_checks

    were_shown = rules.earlier_words_were_shown(before, after)
    kept_earlier =
      tx.keeps_rule("a level's earlier words are its own, and were on show", were_shown)
    proved require kept_earlier

    are_counted = rules.rewordings_are_counted(before, after)
    kept_count = tx.keeps_rule("every rewording is counted, and nothing else is", are_counted)
    proved require kept_count
  }
}
