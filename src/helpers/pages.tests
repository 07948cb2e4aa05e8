// Reading a page, and pressing what takes more than a click.
import test_tabs { BrowserTab, css }
import server/scenarios { wait }
import ../account { sign_in_by_form, signed_in }

pub fn answers_on(tab: BrowserTab) -> List<Text> { tab.texts(css(".answer .written, .awaiting")) }

pub const caution = "The level has been higher since this answer was last checked."

// All that's said under an answer's words.
pub fn small_print(tab: BrowserTab) -> List<Text> { tab.texts(css(".answer > :not(.written)")) }

// Returns what the refusal said, if there was one.
pub fn press_still_holds(tab: BrowserTab, button: Str) -> Text? {
  wait(2s)
  tab.click(button)
  close_refusal(tab)
}

pub fn close_refusal(tab: BrowserTab) -> Text? {
  refusal = copy try tab.texts(css(".refusal")).first()
  tab.click("Close")
  refusal
}

// Sam changes his password on another device, and signs in again once `meanwhile` has run.
pub fn while_signed_out(tab: BrowserTab, meanwhile: fn()) {
  signed_in("sam").send(Server.account.change_password("a-password", "another-password"))
  wait(30s)
  expect tab.is_visible("Your session has ended.")
  meanwhile()
  wait(5s)
  sign_in_by_form(tab, "sam", "another-password")
  wait(2s)
}

// Each due row's question and level.
pub fn due_rows_on(tab: BrowserTab) -> List<Text> {
  (questions, badges) = (tab.texts(css(".due-list h2")), tab.texts(css(".due-list .level-badge")))
  List.filled_by(questions.size, i => Text("{questions[i]} {badges[i]}"))
}

// A stop's news of the rewording that most scenes make.
pub const now_closed = "The question has been reworded. It now reads “Is the trail closed?”"

pub fn delete_for_watch(tab: BrowserTab) {
  for button in ["Delete the answer for Watch", "Delete it"] { tab.click(button) }
}
