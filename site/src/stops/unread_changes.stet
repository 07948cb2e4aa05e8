// A page can't tell what has been read, so a colleague's change is unread until it has stopped a
// press. calls.deciding_on won't do, since it forgets a change after a while, and takes whatever
// comes with the reply to a save or a sign-in for the person's own.
import calls
import notices
import ./tracked { LastRead, OwnChange, Tracked }

var own_changes: List<OwnChange> = []

// Call this once a change is saved, so that it stops nothing on this page.
pub fn note_own(change: OwnChange) { @own_changes.push(change) }

pub fn own_count() -> Int { @own_changes.size }

// `last`, once it allows for this page's changes after its first `own_before`.
pub fn with_own<T: Tracked>(shown: T, last: LastRead<T>, own_before: Int) -> LastRead<T> {
  var known = copy last
  for own in @own_changes[own_before..] { shown.allow_for(own, edit known) }
  known
}

const not_saved = "That wasn't saved, because this has changed since you opened it. Please check it and try again.\n"

// Each control has one of these, for all that it rests on. What's shown when it appears counts as
// read, unless it's given a `start`. `on.read` hears of whatever does.
pub helper watch<T: Tracked>(shown: T, start: LastRead<T>? = none, on.read: T) {
  var last_read: LastRead<T> = start else LastRead { value: shown }
  var own_before = own_count()
  var is_changed_back = false

  // A handler keeps the `shown` that it began with, through a dialog or a save.
  var latest = copy shown

  task follow {
    restart on shown

    if shown != @latest and is_last_read(shown) and @own_before == own_count() {
      @is_changed_back = true
    }

    @latest = shown
  }

  task pass_on {
    restart on @last_read

    on.read(@last_read.value)
  }

  fn is_last_read(value: T) -> Bool { value == @last_read.value and not @last_read.is_replacement }

  // Returns what the person has read, for the server to check in its turn. If there's a change that
  // they haven't, it fails instead, with `preface` and the news.
  pub fn check(preface: Str = not_saved) -> T {
    if is_last_read(@latest) and not @is_changed_back { return @latest }
    var news = @latest.news(with_own(@latest, @last_read, @own_before))
    if news.is_empty() and @is_changed_back { news = "It was changed, and then changed back." }
    count_as_read(@latest)
    if news.is_empty() { return @latest }
    fail calls.invalid("{preface}{news}").with_code("changed_elsewhere")
  }

  // Call this with the server's refusal, which it passes on. The page has caught up by then, so
  // this can be the one stop for what it had missed.
  pub fn explain(refusal: calls.CallError, preface: Str = not_saved) {
    if refusal.code == "changed_elsewhere" {
      await next_draw()
      _ = check(preface: preface)
    }

    fail refusal
  }

  pub fn known() -> T { with_own(@latest, @last_read, @own_before).value }

  pub fn count_as_read(value: T) {
    (@last_read, @own_before, @is_changed_back) = (LastRead { value }, own_count(), false)
  }
}

// A form that edits a saved value stops a press by itself, and shows the change, if that came after
// the person had begun. `on.stop` hears of that, so that they aren't stopped for it again.
pub helper form_stops(form_id: Text, is_filled_in: Bool, on.stop) {
  var presses = 0

  // Call this at each press, since a second stop has the same notice as the first.
  pub fn note_press() {
    if is_filled_in { @presses += 1 }
  }

  task notice_stop {
    run while notices.all.any(it => it.kind is :changed_elsewhere and it.form == form_id)
    restart on @presses

    on.stop()
  }
}
