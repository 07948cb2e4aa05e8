// The button that confirms an answer, and what's shown if that's refused.
import calls { Seen }
import widgets/dialog
import widgets/toasts
import ../../share/answer_as_read { AnswerAsRead }
import ../../share/levels { Level }
import ../../src/answer_sheet { Levels }
import ../../src/answers

// `place` is the answer's position in its list.
pub view StillHolds(answer: AnswerAsRead, chosen: [Level], place: Int, ...button) {
  live decision = calls.deciding_on(answer)
  var last_read = copy answer
  var is_settled = false

  // A press that comes just as an answer has moved may have been meant for the one that was there.
  task settle {
    restart on place

    @is_settled = false
    await sleep(1s)
    @is_settled = true
  }

  fn press() {
    ticked = Levels.of(chosen) else return
    confirm(@decision.seen, ticked, answer.news_since(@last_read))
    @last_read = answer
  }

  <button class="small" disabled={chosen.is_empty() or not @is_settled} on.click={press()} ...>
    "Still holds"
  </button>
}

// These are outside the view, which goes as soon as its answer is no longer due.
var refusal: Text? = none

// `news` is what has changed on the page since the answer was drawn, or was last pressed.
action confirm(seen: Seen<AnswerAsRead>, chosen: Levels, news: Text) {
  overlap if running

  await Server.answers.confirm(seen, chosen) catch e {
    if e.code != "changed_elsewhere" and e.kind is not :not_found { fail e }
    is_stopped_by_page = e.status is none and not news.is_empty()
    @refusal = if is_stopped_by_page { news } else { e.message }
    return
  }

  toasts.show("The answer is confirmed for {levels.in_words(chosen)}.", kind: :success)
}

pub view RefusalDialog() {
  if @refusal is some(refusal) {
    <dialog.AlertDialog aria-label="Not confirmed" on.close={@refusal = none}>
      // A long refusal would otherwise open at its end, where the button is.
      <h2 tabindex="-1" autofocus>"That wasn't confirmed"</h2>
      <p class="written refusal">{refusal}</p>
      <footer><button class="primary" on.click={@refusal = none}>"Close"</button></footer>
    </dialog.AlertDialog>
  }
}
