import test_tabs { css, open_tab }
import server/scenarios
import ./main { play }

test "a new server explains the levels, and doesn't guess one" with scenarios, test_tabs {
  play(() => {
    tab = open_tab("/")
    expect tab.texts(css(".scale h3")) == ["Normal", "Advisory", "Watch", "Warning"]
    expect tab.count(css(".scale [aria-current]")) == 0
    expect tab.is_visible("No alert level has been recorded yet.")
  })
}
