// A page that has lost touch with the server can't know that its level is still in force.
import notices { Notice, Notices }
import tab
import ../../src/alert { Bulletin }

// A save that's waiting for the server holds up every query, so the page hears nothing then either.
fn means_lost(notice: Notice) -> Bool {
  notice.kind is :out_of_date | :saved_but_out_of_date | :waiting
}

live is_lost = notices.all.any(notice => means_lost(notice))

// The number of the latest bulletin that this page has heard of. Back shows a screen as it was
// until the server replies, and this is how such a screen is known to be old.
var latest_number = 0

pub fn hear_of(number: Int) { @latest_number = max(@latest_number, number) }

// A hidden tab isn't told of changes either.
live is_cut_off = @is_lost or not tab.visible

// A page that has been cut off can't be trusted until the server has answered it. The notices don't
// show that, since they come and go as saves are tried. Nor do they show that a busy server is
// putting off the page's updates, so the page keeps asking.
type Trust = starting | checked | doubtful

var trust = Trust.starting

// A check's reply may be one time limit old, and the next check may use up another. So a page goes
// on trusting its level for at most 40 seconds after a record, of the 45 that it's allowed.
const check_time_limit = 10s
const time_between_checks = 20s

task keep_checking {
  restart on @is_cut_off

  if @is_cut_off { @trust = :doubtful }
  while not @is_cut_off {
    number = await ask_for_latest_number()
    if number is some(latest) { hear_of(latest) }
    @trust = if number is none { :doubtful } else { :checked }
    await sleep(if number is none { 2s } else { time_between_checks })
  }
}

// Returns none if the server doesn't answer in time.
fn ask_for_latest_number() -> Int? {
  await race(
    () => some(await Server.alert.latest_number()),
    () => {
      await sleep(check_time_limit)
      none
    },
  ) catch _ {
    none
  }
}

pub fn may_be_old(bulletin: Bulletin?) -> Bool {
  @trust is :doubtful or (bulletin?.number else 0) < @latest_number
}

// The server draws the first screen, and the script that would check it may never come. So once
// this has been there for 30 seconds, style.css shows it, and folds away the <main> that follows.
pub view UnstartedWarning() {
  if @trust is :starting {
    <details class="unstarted">
      <summary>
        <span>
          "This page hasn't finished loading. " <strong>"The alert level may have changed."</strong>
          " " <u>"Show the page anyway"</u>
        </span>
      </summary>
    </details>
  }
}

// Draw this on each screen that says which level is in force, with the bulletin that it came from.
pub view OldLevelWarning(bulletin: Bulletin?) {
  live is_needed = may_be_old(bulletin) and not @is_lost  // StatusNotices has that case.
  var is_shown = false

  // A tab that's shown again is doubtful for a moment, which shouldn't make the screen jump.
  task show_if_it_lasts {
    restart on @is_needed

    if @is_needed { await sleep(1s) }
    @is_shown = @is_needed
  }

  if @is_shown {
    <div role="alert" class="alert warning old-level">
      <div>
        "This page may be out of date." <strong>" The alert level may have changed."</strong>
      </div>
    </div>
  }
}

// The warning has no Dismiss button, since `is_lost` lasts only as long as the notice does.
pub view StatusNotices() {
  <Notices status class="status-notices stack">
    view show(notice) {
      <div class="alert warning">
        <div>
          {notice.text}
          if not notice.quote.is_empty() { <blockquote class="written">{notice.quote}</blockquote> }
          if means_lost(notice) {
            <strong>" The alert level may have changed."</strong>
          } else {
            <div class="row"><notices.Buttons notice={notice}/></div>
          }
        </div>
      </div>
    }
  </Notices>
}
