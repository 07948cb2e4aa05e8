// A page that has lost touch with the server can't know that its level is still in force.
import notices { Notices }
import tab
import ../../src/alert { Bulletin }

live is_lost = notices.all.any(notice => notice.kind is :out_of_date | :saved_but_out_of_date)

// The number of the latest bulletin that this page has heard of. Back shows a screen as it was
// until the server replies, and this is how such a screen is known to be old.
var latest_number = 0

pub fn hear_of(number: Int) { @latest_number = max(@latest_number, number) }

// A hidden tab isn't told of changes, so when it's shown again it can't be trusted until it's
// asked.
var was_hidden = false

task check_on_return {
  restart on tab.visible

  if not tab.visible { @was_hidden = true }
  while tab.visible and @was_hidden {
    number = await Server.alert.latest_number() catch _ {
      await sleep(2s)
      continue
    }

    hear_of(number)
    @was_hidden = false
  }
}

pub fn may_be_old(bulletin: Bulletin?) -> Bool {
  @is_lost or @was_hidden or (bulletin?.number else 0) < @latest_number
}

// The warning has no Dismiss button, since `is_lost` lasts only as long as the notice does.
pub view StatusNotices() {
  <Notices status class="status-notices stack">
    view show(notice) {
      <div class="alert warning">
        <div>
          {notice.text}
          if not notice.quote.is_empty() { <blockquote class="written">{notice.quote}</blockquote> }
          if notice.kind is :out_of_date | :saved_but_out_of_date {
            <strong>" The alert level may have changed."</strong>
          } else {
            <div class="row"><notices.Buttons notice={notice}/></div>
          }
        </div>
      </div>
    }
  </Notices>
}
