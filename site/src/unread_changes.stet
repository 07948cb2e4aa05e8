// A form that edits a saved value stops a save once if a colleague's change came while this person
// was editing, but takes it in silently if they hadn't begun. They may still have read the value as
// it was, and their change would then meet the colleague's unseen.
import calls
import form_state

pub helper watch<T: Owned + Copy + Equal>(saved: T, form_id: Text) {
  var known = copy saved
  var is_unread = false

  task notice_change {
    restart on saved

    if saved != @known and not form_state.is_dirty(form_id) { @is_unread = true }
    @known = saved
  }

  // Call this before saving. It fails once after such a change.
  pub fn check() {
    if not @is_unread { return }
    @is_unread = false
    fail calls.invalid(
      "That wasn't saved, because this has changed since you opened it. Please check it and try again."
    )
  }
}
