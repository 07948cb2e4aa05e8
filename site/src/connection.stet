// A page that has lost touch with the server can't know that its level is still in force.
import notices { Notices }

pub live is_lost = notices.all.any(notice => notice.kind is :out_of_date | :saved_but_out_of_date)

// The warning has no Dismiss button, since `is_lost` lasts only as long as the notice does.
pub view StatusNotices() {
  <Notices status class="status-notices stack">
    view show(notice) {
      <div class="alert warning">
        <div>
          {notice.text}
          if not notice.quote.is_empty() { <blockquote class="written">{notice.quote}</blockquote> }
          if notice.kind is :out_of_date | :saved_but_out_of_date {
            <strong>" The alert level may have changed."</strong>
          } else {
            <div class="row"><notices.Buttons notice={notice}/></div>
          }
        </div>
      </div>
    }
  </Notices>
}
