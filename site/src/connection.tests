// A busy server keeps answering a page's request for updates, and puts off the queries that it
// hasn't had time to run. A scene's server is never busy, so these tests have a fake one. Its
// replies copy the built server's, which have a part for each query that the page follows.
import test_server { TestRequest, TestResponse, text_response }
import test_tabs { BrowserTab, becomes_true, open_tab, wait }

// What the page hears nothing of. The level's number is a cheap query, so it may come by itself.
// When a page asks for it directly, it may come at once, come late and out of date, or never come.
type Holdup = nothing | the_screen | every_update | and_checks_are_late | and_checks_are_lost

// Record 1 is Watch, and record 2 is Warning.
type BusyServer { number: Int = 1, holdup: Holdup = :nothing, lateness: Duration = 0s }

BusyServer is Server {
  fn handle(edit self, request: TestRequest) -> TestResponse? {
    if request.path == "/_calls/live" {
      queries = (request.header("stet-queries") else "").split(',').list()
      parts = queries.map(query => @update(query.replace("%2F", "/")))
      return text_response(200, "stamp.\u{1e}{parts.join("\u{1e}")}").after(1s)
    }

    delay = match @holdup {
      :nothing => 0s
      _ if not is_number(request.path) => 1h
      :the_screen | :every_update => 0s
      :and_checks_are_late => @lateness
      :and_checks_are_lost => 1h
    }

    TestResponse {
      status: 200,
      body: @result(request.path),
      headers: [("content-type", "application/json")],
    }.after(delay)
  }
}

fn is_number(query: Str) -> Bool { query.contains("alert/latest_number") }

// A query ends with the version of the result that the page has.
fn BusyServer.update(self, query: Str) -> Text {
  if not (@holdup is :nothing or (@holdup is :the_screen and is_number(query))) { return "202" }
  version = @number.zero_pad(32)
  if query.ends_with(version) { "204" } else { "200 {version} {@result(query)}" }
}

fn BusyServer.result(self, query: Str) -> Text {
  (level, words) = if @number == 1 { ("watch", "Boil it.") } else { ("warning", "Don't drink it.") }
  time = `"2027-03-01T09:00:00Z"`
  bulletin: Text =
    `{"number": NUMBER, "level": "LEVEL", "note": "", "officer": "Dee", "recorded_at": TIME}`
  entry: Text = `{"id": "1", "text": "Water?", "topic": "water", "asked_at": TIME, "followers": 1, `
    + `"answer": {"level": "LEVEL", "text": "WORDS", "author": "Sam", "saved_at": TIME, `
    + `"confirmed": null, "has_level_been_higher": false}}`
  fields: Text = match query.cut('%').0.replace("/_calls/", "") {
    "alert/latest_number" => return "{@number}"
    "account/me" => `{"name": "Dee", "is_staff": true, "may_record_level": true}`
    "following/ids" | "coverage/list" => "[]"
    "alert/history" => "[{bulletin}]"
    "alert/to_replace" => bulletin
    "board/list" =>
      `{"bulletin": BULLETIN, "entries": [ENTRY], "total": 1, "page": 1, "page_count": 1}`
    "board/one" => `{"bulletin": BULLETIN, "entry": ENTRY, "earlier_words": null}`
    "following/list" => `{"bulletin": BULLETIN, "entries": [ENTRY], "wants_mail": true}`
    "workbench/one" =>
      `{"bulletin": BULLETIN, "entry": ENTRY, "asker": {"id": "1", "name": "Ann"}, "answers": [], `
        + `"question": {"id": "1", "wording": "Water?", "rewordings": 0}}`
    "due_list/counts" => "[0, 0, 0, 0]"
    "due_list/list" => `{"bulletin": BULLETIN, "rows": [], "total": 0, "page": 1, "page_count": 1}`
    "coverage/readiness" =>
      `{"bulletin": BULLETIN, "unanswered_now": [], "unanswered_after_a_step": []}`
    else => panic("the fake has no result for {query}")
  }

  fields
    .replace("BULLETIN", bulletin)
    .replace("ENTRY", entry)
    .replace("NUMBER", "{@number}")
    .replace("LEVEL", level)
    .replace("WORDS", words)
    .replace("TIME", time)
}

const warning = "The alert level may have changed."

test "a search whose updates are held up warns, and folds the old answer away"
    with test_tabs, Server = BusyServer {} {
  tab = open_tab("/?search=water")
  wait(5s)
  expect tab.is_visible("Boil it.")
  Server.holdup = :every_update
  Server.number = 2
  wait(45s)
  expect not tab.is_visible("Boil it.") and tab.is_visible("Last known level")
  expect tab.is_visible(warning)
  tab.click("Show the answer for Watch, which may no longer hold")
  expect tab.is_visible("Boil it.")

  Server.holdup = :nothing
  expect becomes_true(5s, () => tab.is_visible("Don't drink it."))
  expect tab.is_visible("Alert level 4 of 4") and not tab.is_visible(warning)
}

// Every screen that says which level is in force.
const screens: List<Text> = [
  "/", "/?search=water", "/questions/1", "/following", "/levels", "/desk", "/desk/level",
  "/desk/questions/1", "/desk/due",
]

fn expect_doubt_within_45_seconds(tab: BrowserTab) {
  wait(44s)
  for _ in 0..20 {
    expect tab.is_visible(warning)
    for words in ["Boil it.", "Alert level 3 of 4", "Level 3 · in force now"] {
      expect not tab.is_visible(words)
    }

    wait(3s)
  }
}

test "every screen warns within 45 seconds, whatever is held up, and stops once it has caught up"
    with test_tabs, Server = BusyServer {} {
  set_time_limit(5m)
  tab = open_tab(each(screens))
  Server.holdup = each(:the_screen, :every_update, :and_checks_are_lost)
  wait(2s)
  expect not tab.is_visible(warning)
  Server.number = 2
  expect_doubt_within_45_seconds(tab)
  Server.holdup = :nothing
  expect becomes_true(15s, () => not tab.is_visible(warning))
}

test "that holds whenever the level is recorded, and however late the server's replies come"
    with test_tabs, Server = BusyServer {} {
  set_time_limit(5m)
  tab = open_tab("/?search=water")
  Server.holdup = :and_checks_are_late
  Server.lateness = each(0s, 7s, 9900ms, 15s, 29s)
  wait(500ms + 5s * each(0..8))
  if each(false, true) { Server.holdup = :and_checks_are_lost }
  Server.number = 2
  expect_doubt_within_45_seconds(tab)
}

test "a page that's kept up to date never warns or folds" with test_tabs, Server = BusyServer {} {
  tab = open_tab("/")
  for seconds in 0..120 {
    if seconds == 60 { Server.number = 2 }
    wait(1s)
    expect not tab.is_visible(warning) and not tab.is_visible("Last known level")
  }

  expect tab.is_visible("Don't drink it.")
}
