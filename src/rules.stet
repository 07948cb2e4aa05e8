// The conditions that `State.rules` puts on every change.
import server/saved_state { Tx }
import ../share/levels { Level }
import ./access
import ./answer_sheet { Check, EarlierWords, Reading, Sheet, Signature }
import ./roles { Role }
import ./state { Follow, Follows, State }
import ./wordings

fn is_by_staff(tx: Tx) -> Bool { tx.role >= Role.scientist.rank() }

pub fn names_are_own(before: State, after: State, tx: Tx) -> Bool {
  is_by_staff(tx) or after.names.all_changes(before.names, (id, _, _) => id == tx.user_id)
}

pub fn officer_records_level(before: State, after: State, tx: Tx) -> Bool {
  after.level_records.all_changes(before.level_records, (_, _, record) => {
    tx.role >= Role.duty_officer.rank() and record?.officer_id == tx.user_id
  })
}

pub fn history_only_grows(before: State, after: State) -> Bool {
  after.level_records.all_changes(before.level_records, (number, old_record, _) => {
    old_record is none and number == before.level_records.size() + 1
  })
}

pub fn questions_are_own(before: State, after: State, tx: Tx) -> Bool {
  after.questions.all_new_values(before.questions, it => it.asker_id, id => id == tx.user_id)
}

// Otherwise an asker could turn "Is it open?" into "Is it closed?" above the answer "Yes".
pub fn staff_change_questions(before: State, after: State, tx: Tx) -> Bool {
  after.questions.all_old_rows(before.questions, _ => is_by_staff(tx))
}

// A question may keep the words that it had on the board, even if an earlier release gave it a
// twin.
pub fn wordings_stay_apart(before: State, after: State) -> Bool {
  after.questions.all_changes(before.questions, (id, old_question, new_question) => {
    question = new_question else return true
    had_them = old_question is some(was)
      and was.status is :listed
      and wordings.essence(was.text) == wordings.essence(question.text)
    had_them
      or question.status is not :listed
      or after.ids_worded(question.text).all(other => other == id or not is_listed(after, other))
  })
}

// Otherwise anyone could undo a take-down by asking again.
pub fn new_questions_have_new_words(before: State, after: State) -> Bool {
  after.questions.all_changes(before.questions, (_, old_question, new_question) => {
    question = new_question else return true
    old_question is not none or before.ids_worded(question.text).is_empty()
  })
}

pub fn follows_are_own(before: State, after: State, tx: Tx) -> Bool {
  after.follows.all_changes(before.follows, (key, _, follow) => {
    key.1 == tx.user_id or is_moved_by_merge(before, after, key.0, key.1, follow)
  })
}

fn is_moved_by_merge(
  before: State,
  after: State,
  question_id: Str,
  follower_id: Str,
  follow: Follow?,
) -> Bool {
  added = follow else {
    kept_id = after.merged_into(question_id) else return false
    return after.follows.has((kept_id, follower_id))
  }

  added.moved_from is some(duplicate_id)
    and after.merged_into(duplicate_id) == question_id
    and before.follows.has((duplicate_id, follower_id))
}

// This looks from the question's side, so it also sees a follower who was left behind, and one who
// was dropped by a merge that they made themselves.
pub fn merges_keep_followers(before: State, after: State) -> Bool {
  after.questions.all_changes(before.questions, (id, _, _) => {
    kept_id = after.merged_into(id) else return true
    after.follows.keys_in(:under(id)).is_empty()
      and all_follow(before.follows, id, after.follows, kept_id)
      and all_follow(before.follows, kept_id, after.follows, kept_id)
  })
}

fn all_follow(before: Follows, followed_id: Text, after: Follows, kept_id: Text) -> Bool {
  before.keys_in(:under(followed_id)).all(key => after.has((kept_id, key.1)))
}

// `State.surviving_id` relies on this to come to an end.
pub fn merges_are_final(before: State, after: State) -> Bool {
  after.questions.all_changes(before.questions, (id, _, _) => {
    if before.merged_into(id) is not none { return false }
    kept_id = after.merged_into(id) else return true
    is_listed(after, kept_id)
  })
}

// A question that's taken down keeps its answers, and one that's merged has none to lose.
pub fn answers_stay_with_questions(before: State, after: State) -> Bool {
  after.sheets.all_changes(before.sheets, (id, _, _) => is_listed(after, id))
    and after.questions.all_changes(before.questions, (id, _, question) => {
      question?.status is some(:listed | :taken_down)
        or access.open_sheet(after, id).answers.size == 0
    })
}

fn is_listed(db: State, id: Str) -> Bool { db.questions.get(id)?.status == :listed }

pub fn mail_choices_are_own(before: State, after: State, tx: Tx) -> Bool {
  after.wants_mail.all_changes(before.wants_mail, (id, _, _) => id == tx.user_id)
}

pub fn staff_write_answers(before: State, after: State, tx: Tx) -> Bool {
  after.sheets.all_changes(before.sheets, (_, _, _) => is_by_staff(tx))
}

// One question's answers, before a change and after it.
data SheetChange { before: Sheet, after: Sheet }

// `holds` is given the id of each question whose answers have changed, and how they have.
fn all_sheet_changes(before: State, after: State, holds: fn(Text, SheetChange) -> Bool) -> Bool {
  after.sheets.all_changes(before.sheets, (id, _, _) => {
    (old_sheet, new_sheet) = (access.open_sheet(before, id), access.open_sheet(after, id))
    holds(id, SheetChange { before: old_sheet, after: new_sheet })
  })
}

// `holds` is given what each level showed before, and what it shows now.
fn SheetChange.all_levels(self, holds: fn(Reading?, Reading?) -> Bool) -> Bool {
  Level.all.all(level => holds(@before.reading_at(level), @after.reading_at(level)))
}

// A level's name and time change only with its words, and are then those of whoever changed them.
// So what's done for other levels can't show at this one.
pub fn signatures_follow_words(before: State, after: State, tx: Tx) -> Bool {
  all_sheet_changes(before, after, (_, change) => {
    change.all_levels((was, now) => is_signed_rightly(was, now, tx))
  })
}

fn is_signed_rightly(before: Reading?, after: Reading?, tx: Tx) -> Bool {
  shown = after else return true
  if before?.text == shown.text { return before?.signature == shown.signature }
  shown.signature == Signature { author_id: tx.user_id, saved_at: tx.now }
}

// New words at a level are checked by whoever put them there, and other words keep their check
// unless the caller confirms them.
pub fn checks_are_own(before: State, after: State, tx: Tx) -> Bool {
  all_sheet_changes(before, after, (id, change) => {
    (own, wording) = (after.new_check(id, tx.user_id, tx.now), after.questions.get(id)?.text)
    change.all_levels((was, now) => is_checked_rightly(was, now, own, wording))
  })
}

fn is_checked_rightly(before: Reading?, after: Reading?, own: Check, wording: Text?) -> Bool {
  shown = after else return true
  if before?.text != shown.text { return shown.check == own }
  before?.check == shown.check or shown.check == Check { ..own, confirmed_under: wording }
}

// A level's earlier words change only with its words. They're then the very ones that it had, under
// the name and time that it bore, and only if the public could read them. So they're never a draft,
// or another level's.
pub fn earlier_words_were_shown(before: State, after: State) -> Bool {
  all_sheet_changes(before, after, (_, change) => {
    on_show = if before.level() is some(level) { change.before.reading_at(level) } else { none }
    change.all_levels((was, now) => are_earlier_words_right(was, now, on_show))
  })
}

fn are_earlier_words_right(before: Reading?, after: Reading?, on_show: Reading?) -> Bool {
  shown = after else return true
  if before?.text == shown.text { return before?.earlier_words == shown.earlier_words }
  EarlierWords { text, signature } = shown.earlier_words else return true
  before?.text == text and before?.signature == signature and on_show?.text == text
}

// A check is known to be from before a rewording by this count.
pub fn rewordings_are_counted(before: State, after: State) -> Bool {
  after.questions.all_changes(before.questions, (_, old_question, new_question) => {
    (some(was), some(question)) = (old_question, new_question) else return true
    is_reworded = wordings.essence(was.text) != wordings.essence(question.text)
    question.rewordings == was.rewordings + if is_reworded { 1 } else { 0 }
  })
}
