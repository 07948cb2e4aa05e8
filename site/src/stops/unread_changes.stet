// A page can't tell what has been read, so a colleague's change is unread until it has stopped a
// press. calls.deciding_on won't do, since it forgets a change after a while, and takes whatever
// comes with the reply to a save or a sign-in for the person's own.
//
// Each control has a tracker for all that it rests on, and its handler goes like this:
//
//     seen = @changes.seen_or_stop()
//     await Server.answers.split_off(seen, level) catch e { await @changes.explain(e) }
//     own_changes.note_split(seen.value, level)
//
// Don't fold those lines into a function that takes the call as a closure, or have `seen_or_stop`
// call a handler. Stet then can't tie the press or its draft to the request, and after a lost reply
// and a reload it says that a saved change may not have been. src/answers.tests has that scene.
import calls { Seen }
import notices
import ./own_changes
import ./tracked { Edited, LastRead, Tracked, with_own }

const not_saved = "That wasn't saved, because this has changed since you opened it. Please check it and try again.\n"

// What's shown when it appears counts as read, unless it's given a `start`. `on.read` hears of
// whatever does.
pub helper tracker<T: Tracked>(shown: T, start: LastRead<T>? = none, on.read: T) {
  var last_read: LastRead<T> = start else LastRead { value: shown }
  var own_before = own_changes.count()
  var is_changed_back = false

  // A handler keeps the `shown` that it began with, through a dialog or a save.
  var latest = copy shown

  task follow {
    restart on shown

    if shown != @latest and is_last_read(shown) and @own_before == own_changes.count() {
      @is_changed_back = true
    }

    @latest = shown
  }

  task pass_on {
    restart on @last_read

    on.read(@last_read.value)
  }

  fn is_last_read(value: T) -> Bool { value == @last_read.value and not @last_read.is_replacement }

  // Returns what the person has read, for the server to compare in its turn. If there's a change
  // that they haven't, it fails instead, with `preface` and the news.
  pub fn seen_or_stop(preface: Str = not_saved) -> Seen<T> {
    if not is_last_read(@latest) or @is_changed_back {
      var news = @latest.news(with_own(@latest, @last_read, @own_before))
      if news.is_empty() and @is_changed_back { news = "It was changed, and then changed back." }
      count_as_read(@latest)
      if not news.is_empty() { fail stop("{preface}{news}") }
    }

    // allow(unchecked-edit): a press that a refresh has overtaken was stopped just above.
    Seen.of(@latest)
  }

  // Call this with the server's refusal, which it passes on. The page has caught up by then, so
  // this can be the one stop for what it had missed.
  pub fn explain(refusal: calls.CallError, preface: Str = not_saved) {
    if is_stop(refusal) {
      await next_draw()
      _ = seen_or_stop(preface: preface)
    }

    fail refusal
  }

  // What the person last read, with their own changes since.
  pub fn known() -> T { with_own(@latest, @last_read, @own_before).value }

  pub fn count_as_read(value: T) {
    (@last_read, @own_before, @is_changed_back) = (LastRead { value }, own_changes.count(), false)
  }
}

// A tracker for a form that edits a saved value. Stet stops such a form by itself, and shows the
// change, if that came after the person had begun. This counts that stop as the one.
pub helper form_tracker<T: Edited>(shown: T, form_id: Str, is_filled_in: Bool) {
  live changes = tracker(shown)
  var presses = 0

  task count_the_forms_stop {
    run while notices.all.any(it => it.kind is :changed_elsewhere and it.form == form_id)
    restart on @presses

    @changes.count_as_read(shown.after_form_stop(@changes.known()))
  }

  // Call this before `form` is read, since a second stop has the same notice as the first.
  pub fn note_press() {
    if is_filled_in { @presses += 1 }
  }

  pub fn seen_or_stop() -> Seen<T> { @changes.seen_or_stop() }
  pub fn explain(refusal: calls.CallError) { await @changes.explain(refusal) }
}

// For a mutation that takes only part of what was read.
pub fn part_of<T, U: Copy>(seen: Seen<T>, part: fn(T) -> U) -> Seen<U> {
  // allow(unchecked-edit): the whole was seen.
  Seen.of(part(seen.value))
}

// Stet gives this code to its own stops, and to the server's.
const changed_elsewhere = "changed_elsewhere"

pub fn stop(message: Str) -> calls.CallError { calls.invalid(message).with_code(changed_elsewhere) }

pub fn is_stop(refusal: calls.CallError) -> Bool { refusal.code == changed_elsewhere }
