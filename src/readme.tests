// The example in README.md, press by press. Change the two together.
import test_tabs { BrowserTab, css, open_tab }
import server/scenarios { becomes_true }
import ../share/levels { Level }
import ./account { sign_in_by_form }
import ./helpers/pages { answers_on }
import ./main { play }

fn record(desk: BrowserTab, level: Level) {
  desk.click("Record the level")
  desk.click(level.title)
  desk.click("Record this level")
  desk.click("Record {level.title}")
}

fn answer(desk: BrowserTab, words: Str, level: Level) {
  desk.type("New answer", words)
  desk.click("New answer for {level.title}")
  desk.click("Save answer")
}

test "README.md's example goes from an empty board to an answer that changes with the level"
    with scenarios, test_tabs {
  play(() => {
    desk = open_tab("/")
    desk.click("Sign in")
    sign_in_by_form(desk, "admin", "a-password")
    desk.click("Staff desk")
    record(desk, :normal)

    desk.click("Questions")
    desk.click("Ask a question")
    desk.type("Your question", "Is the summit trail open?")
    desk.click("Ask the observatory")
    desk.click("Answers for every level")
    answer(desk, "Yes, all day.", :normal)
    answer(desk, "No. Keep off the mountain.", :warning)

    visitor = open_tab("/", browser: "visitor")
    expect answers_on(visitor) == ["Yes, all day."]

    record(desk, :warning)
    expect becomes_true(5s, () => answers_on(visitor) == ["No. Keep off the mountain."])
    expect visitor.texts(css(".banner-title")) == ["Warning"]

    record(desk, :watch)
    expect becomes_true(5s, () => answers_on(visitor) == ["This question awaits an answer."])
  })
}
