// A busy server keeps answering a page's request for updates, and puts off the queries that it
// hasn't had time to run. A scene's server is never busy, so these tests have a fake one. Its
// replies copy the built server's, which have a part for each query that the page follows.
import test_server { TestRequest, TestResponse, text_response }
import test_tabs { BrowserTab, becomes_true, open_tab, wait }

// What the page hears nothing of. The level's number is a cheap query, so it may come by itself.
type Holdup = nothing | the_screen | the_screen_and_the_number | every_call

// Record 1 is Watch, and record 2 is Warning.
type BusyServer { number: Int = 1, holdup: Holdup = :nothing }

BusyServer is Server {
  fn handle(edit self, request: TestRequest) -> TestResponse? {
    if request.path == "/_calls/live" {
      queries = (request.header("stet-queries") else "").split(',').list()
      parts = queries.map(query => @update(query.replace("%2F", "/")))
      return text_response(200, "stamp.\u{1e}{parts.join("\u{1e}")}").after(1s)
    }

    is_held = @holdup is :every_call or (@holdup is not :nothing and not is_number(request.path))
    TestResponse {
      status: 200,
      body: @result(request.path),
      headers: [("content-type", "application/json")],
    }.after(if is_held { 1h } else { 0s })
  }
}

fn is_number(query: Str) -> Bool { query.contains("alert/latest_number") }

// A query ends with the version of the result that the page has.
fn BusyServer.update(self, query: Str) -> Text {
  if not (@holdup is :nothing or (@holdup is :the_screen and is_number(query))) { return "202" }
  version = @number.zero_pad(32)
  if query.ends_with(version) { "204" } else { "200 {version} {@result(query)}" }
}

fn BusyServer.result(self, query: Str) -> Text {
  (level, words) = if @number == 1 { ("watch", "Boil it.") } else { ("warning", "Don't drink it.") }
  time = `"2027-03-01T09:00:00Z"`
  bulletin: Text =
    `{"number": NUMBER, "level": "LEVEL", "note": "", "officer": "Dee", "recorded_at": TIME}`
  entry: Text = `{"id": "1", "text": "Water?", "topic": "water", "asked_at": TIME, "followers": 1, `
    + `"answer": {"level": "LEVEL", "text": "WORDS", "author": "Sam", "saved_at": TIME}}`
  fields: Text = match query.cut('%').0.replace("/_calls/", "") {
    "alert/latest_number" => return "{@number}"
    "account/me" => `{"name": "Dee", "is_staff": true, "may_record_level": true}`
    "following/ids" | "coverage/list" => "[]"
    "alert/history" => "[{bulletin}]"
    "alert/to_replace" => bulletin
    "board/list" =>
      `{"bulletin": BULLETIN, "entries": [ENTRY], "total": 1, "page": 1, "page_count": 1}`
    "board/one" => `{"bulletin": BULLETIN, "entry": ENTRY}`
    "following/list" => `{"bulletin": BULLETIN, "entries": [ENTRY], "wants_mail": true}`
    else => panic("the fake has no result for {query}")
  }

  fields
    .replace("BULLETIN", bulletin)
    .replace("ENTRY", entry)
    .replace("NUMBER", "{@number}")
    .replace("LEVEL", level)
    .replace("WORDS", words)
    .replace("TIME", time)
}

const warning = "The alert level may have changed."

test "a search whose updates are held up warns, and folds the old answer away"
    with test_tabs, Server = BusyServer {} {
  tab = open_tab("/?search=water")
  wait(5s)
  expect tab.is_visible("Boil it.")
  Server.holdup = :the_screen_and_the_number
  Server.number = 2
  wait(45s)
  expect not tab.is_visible("Boil it.") and tab.is_visible("Last known level")
  expect tab.is_visible(warning)
  tab.click("Show the answer for Watch, which may no longer hold")
  expect tab.is_visible("Boil it.")

  Server.holdup = :nothing
  expect becomes_true(5s, () => tab.is_visible("Don't drink it."))
  expect tab.is_visible("Alert level 4 of 4") and not tab.is_visible(warning)
}
