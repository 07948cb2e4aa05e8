// How staff see an answer's checks.
import widgets/relative_time { RelativeTime }
import ../../src/checks { LevelCheck }

pub view LastCheck(check: LevelCheck) {
  <small class="last-check">
    "Last checked by {check.last.checker} · "
    <RelativeTime at={check.last.checked_at} is_past={true}/>
  </small>
  if not check.reasons.is_empty() {
    <ul class="reasons" aria-label="Why it's due">
      for reason in check.reasons { <li>{reason.in_words(check.level)}</li> }
    </ul>
  }
}
