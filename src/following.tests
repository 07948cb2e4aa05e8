import tasks
import test_tabs { css, open_tab }
import server/scenarios { anonymous }
import ./account { joined, sign_in_by_form }
import ./helpers/deeds { asked }
import ./helpers/lookups { followers_of }
import ./main { play }

test "following moves a question up the board, and unfollowing moves it back"
    with scenarios, test_tabs {
  play(() => {
    ann = joined("ann")
    for text in ["Water?", "Trail?", "Ash?"] { _ = asked(ann, text) }
    tab = joined("bo").open_tab("/")
    tab.click("Follow: Ash?")
    expect tab.texts(css(".entry h2")) == ["Ash?", "Water?", "Trail?"]
    expect tab.texts(css(".followers")) == ["2 followers", "1 follower", "1 follower"]

    tab.visit("/following")
    expect tab.texts(css(".entry h2")) == ["Ash?"]
    tab.click("Following: Ash?")
    expect tab.count(css(".entry")) == 0
    tab.click("Questions")
    expect tab.texts(css(".entry h2")) == ["Water?", "Trail?", "Ash?"]
  })
}

test "a visitor who presses Follow signs in, and is brought to that question"
    with scenarios, test_tabs {
  play(() => {
    (id, _) = (asked(joined("ann"), "Water?"), joined("bo"))
    tab = open_tab("/")
    tab.click("Follow: Water?")
    sign_in_by_form(tab, "bo", "a-password")
    expect tab.address() == "/questions/{id}"
    expect anonymous().send(Server.following.set(id, true)) fails e and e.kind is :signed_out
  })
}

test "each person counts once, however often they ask or follow, and even at once" with scenarios {
  play(() => {
    residents = [joined("ann"), joined("bo"), joined("cy")]
    id = asked(residents[0], "Water?")
    _ = asked(residents[1], "water")
    expect followers_of(id) == 2
    _ = tasks.map_index(6, i => residents[i % 3].post_call(Server.following.set(id, true)))
    expect followers_of(id) == 3
  })
}

test "a question that doesn't exist can't be followed" with scenarios {
  play(() => {
    expect joined("ann").send(Server.following.set("nothing", true)) fails e
      and e.message == "That question isn't on the board."
  })
}
