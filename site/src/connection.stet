// A page that has lost touch with the server can't know that its level is still in force.
import notices { Notice, Notices }
import tab
import ../../src/alert { Bulletin }

// A save that's waiting for the server holds up every query, so the page hears nothing then either.
fn means_lost(notice: Notice) -> Bool {
  notice.kind is :out_of_date | :saved_but_out_of_date | :waiting
}

live is_lost = notices.all.any(notice => means_lost(notice))

// The number of the latest bulletin that this page has heard of. Back shows a screen as it was
// until the server replies, and this is how such a screen is known to be old.
var latest_number = 0

pub fn hear_of(number: Int) { @latest_number = max(@latest_number, number) }

// A hidden tab isn't told of changes either.
live is_cut_off = @is_lost or not tab.visible

// A page that has been cut off can't be trusted until the server has answered it. The notices don't
// show that, since they come and go as saves are tried.
var is_unchecked = false

task check_on_return {
  restart on @is_cut_off

  if @is_cut_off { @is_unchecked = true }
  while @is_unchecked and not @is_cut_off {
    number = await Server.alert.latest_number() catch _ {
      await sleep(2s)
      continue
    }

    hear_of(number)
    @is_unchecked = false
  }
}

pub fn may_be_old(bulletin: Bulletin?) -> Bool {
  @is_unchecked or (bulletin?.number else 0) < @latest_number
}

// The warning has no Dismiss button, since `is_lost` lasts only as long as the notice does.
pub view StatusNotices() {
  <Notices status class="status-notices stack">
    view show(notice) {
      <div class="alert warning">
        <div>
          {notice.text}
          if not notice.quote.is_empty() { <blockquote class="written">{notice.quote}</blockquote> }
          if means_lost(notice) {
            <strong>" The alert level may have changed."</strong>
          } else {
            <div class="row"><notices.Buttons notice={notice}/></div>
          }
        </div>
      </div>
    }
  </Notices>
}
