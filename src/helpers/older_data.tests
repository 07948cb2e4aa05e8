// Saving data as an earlier release did, for a scene that `play_after` runs on it. Each scene's
// file declares that release's State, since a State can't have type parameters.
import server/private_rows { Private }
import server/rules
import server/saved_state

pub data OlderSheet<A> { answers: Map<Int, A>, last_number: Int }

pub fn sheet_with<A: Copy + Owned>(answer: A) -> Private<OlderSheet<A>> {
  Private("staff", OlderSheet<A> { answers: Map.of([answer], it => (1, copy it)), last_number: 1 })
}

// Makes one change to the data, as the earlier release.
pub fn save_older<S: saved_state.Stored>(change: fn(edit S)) {
  database = saved_state.Database<S>.new()
  {
    with saved_state.Store = database.open() {
      database.change(rules.no_caller(), (db, _) => change(edit db))
    }
  } catch _ {
    panic("the earlier release couldn't save")
  }
}
