// The button that confirms an answer, and what's shown if that's refused.
import widgets/dialog
import widgets/toasts
import ../../share/answer_content { Levels }
import ../../share/as_read { AnswerAsRead }
import ../../share/levels { Level }
import ../../src/checks
import ./stops/unread_changes { is_stop, tracker }

// `place` is the answer's position in its list.
pub view StillHolds(changes: tracker<AnswerAsRead>, chosen: [Level], place: Int, ...button) {
  var is_settled = false

  // A press that comes just as an answer has moved may have been meant for the one that was there.
  task settle {
    restart on place

    @is_settled = false
    await sleep(1s)
    @is_settled = true
  }

  fn press() {
    ticked = Levels.of(chosen) else return
    confirm(changes, ticked)
  }

  <button class="small" disabled={chosen.is_empty() or not @is_settled} on.click={press()} ...>
    "Still holds"
  </button>
}

// These are outside the view, which goes as soon as its answer is no longer due.
// Presses that waited out an outage may be refused together, and each refusal has to be read.
var refusals = Set<Text>()

action confirm(changes: tracker<AnswerAsRead>, chosen: Levels) {
  overlap if running

  {
    seen = changes.seen_or_stop(preface: "")
    await Server.checks.confirm(seen, chosen) catch e { await changes.explain(e, preface: "") }
  } catch e {
    if not is_stop(e) and e.kind is not :not_found { fail e }
    @refusals.add(e.message)
    return
  }

  toasts.show("The answer is confirmed for {levels.in_words(chosen)}.", kind: :success)
}

pub view RefusalDialog() {
  if not @refusals.is_empty() {
    <dialog.AlertDialog aria-label="Not confirmed" on.close={@refusals.clear()}>
      // A long refusal would otherwise open at its end, where the button is.
      <h2 tabindex="-1" autofocus>"That wasn't confirmed"</h2>
      for refusal in @refusals { <p class="written refusal">{refusal}</p> }
      <footer><button class="primary" on.click={@refusals.clear()}>"Close"</button></footer>
    </dialog.AlertDialog>
  }
}
