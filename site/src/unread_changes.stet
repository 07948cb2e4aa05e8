// A page can't tell what has been read, so a colleague's change is unread until it has stopped a
// press. calls.deciding_on won't do, since it forgets a change after a while, and takes whatever
// comes with the reply to a save or a sign-in for the person's own.
import calls
import notices
import ./as_read { AsRead, OwnChange }

var own_changes: List<OwnChange> = []

// Call this once a change is saved, so that it stops nothing on this page.
pub fn note_own(change: OwnChange) { @own_changes.push(change) }

pub fn own_count() -> Int { @own_changes.size }

// What `seen` would be by now, if the only changes were this page's, after its first `own_before`.
pub fn with_own<T: AsRead>(shown: T, seen: T, own_before: Int) -> T {
  var value = copy seen
  for own in @own_changes[own_before..] { value = shown.after_own(value, own) }
  value
}

const not_saved = "That wasn't saved, because this has changed since you opened it. Please check it and try again.\n"

// Each control has one of these, for all that it rests on. What's shown when it appears counts as
// read, unless it's given `first_read`.
pub helper watch<T: AsRead>(shown: T, first_read: T? = none) {
  pub var last_read: T = first_read else shown
  var own_before = own_count()
  var is_changed_back = false

  // A handler keeps the `shown` that it began with, through a dialog or a save.
  var latest = copy shown

  task follow {
    restart on shown

    if shown != @latest and shown == @last_read and @own_before == own_count() {
      @is_changed_back = true
    }

    @latest = shown
  }

  // Returns what the person has read, for the server to check in its turn. If there's a change that
  // they haven't, it fails instead, with `preface` and the news.
  pub fn check(preface: Str = not_saved) -> T {
    if @latest == @last_read and not @is_changed_back { return @latest }
    var news = @latest.news(known())
    if news.is_empty() and @is_changed_back { news = "It was changed, and then changed back." }
    count_as_read(@latest)
    if news.is_empty() { return @latest }
    fail calls.invalid("{preface}{news}").with_code("changed_elsewhere")
  }

  // Call this with the server's refusal, which it passes on. The page has caught up by then, so
  // this can be the one stop for what it had missed.
  pub fn explain(refusal: calls.CallError, preface: Str = not_saved) {
    if refusal.code == "changed_elsewhere" {
      await next_draw()
      _ = check(preface: preface)
    }

    fail refusal
  }

  pub fn known() -> T { with_own(@latest, @last_read, @own_before) }

  pub fn count_as_read(value: T) {
    (@last_read, @own_before, @is_changed_back) = (value, own_count(), false)
  }
}

// A form that edits a saved value stops a press by itself, and shows the change, if that came after
// the person had begun. `on.stop` hears of that, so that they aren't stopped for it again.
pub helper form_stops(form_id: Text, is_filled_in: Bool, on.stop) {
  var presses = 0

  // Call this at each press, since a second stop has the same notice as the first.
  pub fn note_press() {
    if is_filled_in { @presses += 1 }
  }

  task notice_stop {
    run while notices.all.any(it => it.kind is :changed_elsewhere and it.form == form_id)
    restart on @presses

    on.stop()
  }
}
