// Each wording leads to one question, so the board can't answer the same words in two ways.
import calls { Edit }
import tasks
import test_tabs { css }
import server/saved_state
import server/scenarios { anonymous, set_disk_fault }
import server/store
import ./account { joined, signed_in }
import ./board
import ./following
import ./helpers/deeds { asked, merge, put_back, reword_to, set_level, take_down, write_answer }
import ./helpers/lookups { listed_texts }
import ./helpers/older_data { save_older }
import ./main { play, play_after }
import ./people { invited }
import ./questions { Wording }
import ./state { Question, QuestionStatus }
import ./tidying

test "a question can't be given another's words, and the refusal keeps what was typed"
    with scenarios, test_tabs {
  play(() => {
    admin = signed_in("admin")
    (water, river) = (asked(admin, "Is the water safe?"), asked(admin, "Is the river safe?"))
    write_answer(admin, water, "Yes.", [:watch])
    write_answer(admin, river, "No.", [:watch])
    set_level(admin, :watch)
    board = anonymous().send(Server.board.list())

    tab = admin.open_tab("/desk/questions/{river}")
    for button in ["Manage question", "Reword"] { tab.click(button) }
    tab.type("Question", "is the  WATER safe")
    tab.click("Save wording")
    expect anonymous().send(Server.board.list()) == board
    expect tab.has_text(css("dialog"), "Those words lead to another question: “Is the water safe?”")
    expect tab.value("Question") == "is the  WATER safe"

    tab.type("Question", "Is the stream safe?")
    tab.click("Save wording")
    reword_to(admin, water, "Is the Water safe?")
    expect listed_texts() == ["Is the Water safe?", "Is the stream safe?"]
  })
}

test "two rewordings and an asking at once leave one question in those words" with scenarios {
  set_time_limit(5m)
  (first, is_disk_slow) = (each(0..3), each(false, true))
  play(() => {
    (team, ann) = (["sam", "tia"].map(name => invited(name, :scientist).0), joined("ann"))
    texts: List<Text> = ["Boat?", "Ship?"]
    ids = texts.map(text => asked(team[0], text))
    ferry = Wording { text: "Is the ferry running?", topic: :other }
    if is_disk_slow { set_disk_fault(:slow(25ms)) }
    _ = tasks.map_index(3, turn => {
      i = (first + turn) % 3
      if i == 2 { return ann.post_call(Server.questions.ask(ferry)) }
      change = Edit.of(Wording { ..ferry, text: texts[i] }, ferry)
      team[i].post_call(Server.tidying.reword(ids[i], change))
    })

    found = anonymous().send(Server.board.list(words: "ferry")).entries
    expect found.size == 1 and ann.send(Server.following.ids()) == [found[0].id]
  })
}

test "only the kept question may take a duplicate's words, which frees its own" with scenarios {
  play(() => {
    admin = signed_in("admin")
    (water, well) = (asked(admin, "Is the water safe?"), asked(admin, "Is the well safe?"))
    merge(admin, asked(admin, "Can I drink from the tap?"), water)
    expect reword_to(admin, well, "Can I drink from the tap?") fails e
      and e.message == "Those words lead to another question: “Is the water safe?”"

    reword_to(admin, water, "Can I drink from the tap?")
    expect asked(joined("ann"), "Is the water safe?") != water
    expect listed_texts()
      == ["Can I drink from the tap?", "Is the well safe?", "Is the water safe?"]
  })
}

test "no question may take the words of one that's taken down, or of its duplicate" with scenarios {
  play(() => {
    admin = signed_in("admin")
    (trail, road) = (asked(admin, "Is the trail open?"), asked(admin, "Is the road open?"))
    merge(admin, asked(admin, "Can I hike?"), trail)
    take_down(admin, trail)
    for text in ["is the trail open", "Can I hike?"] {
      expect reword_to(admin, road, text) fails e
        and e.message == "Those words lead to a question that's taken down: “Is the trail open?”"
    }
  })
}

test "words that lead to a taken-down question can't be asked, and cost none of the day's ten"
    with scenarios, test_tabs {
  play(() => {
    (admin, ann, (sam, _)) = (signed_in("admin"), joined("ann"), invited("sam", :scientist))
    trail = asked(admin, "Is the trail open?")
    merge(admin, asked(admin, "Can I hike?"), trail)
    take_down(admin, trail)
    for number in 1..=9 { _ = asked(ann, "Is road {number} open?") }
    (board, followed) = (ann.send(Server.board.list()), ann.send(Server.following.ids()))

    (tab, refusal) = (ann.open_tab("/ask"), "The observatory has taken that question down.")
    for text in ["is the trail open", "Can I hike?"] {
      tab.type("Your question", text)
      tab.click("Ask the observatory")
      expect tab.is_visible(refusal)
      expect asked(sam, text) fails e and e.message == refusal
    }

    expect ann.send(Server.board.list()) == board and ann.send(Server.following.ids()) == followed
    _ = asked(ann, "Is road 10 open?")
    expect asked(ann, "Can I hike?") fails e and e.message == refusal

    put_back(admin, trail)
    for text in ["is the trail open", "Can I hike?"] { expect asked(ann, text) == trail }
    expect ann.send(Server.following.ids())?.has(trail) == true
  })
}

// ## Saved data that has the same words twice

// The questions' table as earlier releases kept it, with no rule about their words.
type OlderState { questions: store.Table<Text, Question> = store.Table() }

OlderState is store.Tables

OlderState is saved_state.Stored {
  fn rules(_before: OlderState, _after: OlderState, edit _tx: saved_state.Tx) {}
}

fn save_questions(rows: [(Text, Text, QuestionStatus)]) {
  save_older<OlderState>(db => {
    for (id, text, status) in rows {
      question = Question { text, topic: :other, asker_id: "", asked_at: Moment.epoch(), status }
      db.questions.insert(id, question)
    }
  })
}

// Runs a scene on questions that an earlier release saved, each an id, a text and a status.
fn play_on(rows: [(Text, Text, QuestionStatus)], scene: fn()) {
  play_after(() => save_questions(rows), scene)
}

const twins: List<(Text, Text, QuestionStatus)> = [
  ("first", "Is the trail open?", :listed),
  ("second", "Is the trail open?", :listed),
]

test "one of two saved twins isn't put back while the other is on the board"
    with scenarios, test_tabs {
  (one, other) = each(("first", "second"), ("second", "first"))
  play_on(twins, () => {
    admin = signed_in("admin")
    for id in [one, other] { write_answer(admin, id, "Yes.", [:watch]) }
    take_down(admin, one)
    expect asked(joined("ann"), "Is the trail open?") == other

    tab = admin.open_tab("/desk/questions")
    tab.click("Put back: Is the trail open?")
    expect listed_texts() == ["Is the trail open?"]
    expect tab.screen().contains("Those words lead to another question: “Is the trail open?”")

    reword_to(admin, other, "Is the summit open?")
    put_back(admin, one)
    expect listed_texts() == ["Is the summit open?", "Is the trail open?"]
  })
}

test "either of two saved twins can be respelled, reworded or merged" with scenarios {
  (one, other) = each(("first", "second"), ("second", "first"))
  is_merged = each(false, true)
  play_on(twins, () => {
    admin = signed_in("admin")
    reword_to(admin, one, "Is the Trail open")
    expect asked(admin, "is the trail open") == "first"
    if is_merged { merge(admin, one, other) } else { reword_to(admin, one, "Is the road open?") }
    expect asked(admin, "is the trail open") == other
  })
}

// The words are those of the kept question's duplicate, and of one more question.
test "a duplicate's words are the kept question's to take, unless they're also on the board"
    with scenarios {
  status: QuestionStatus = each(:listed, :taken_down)
  play_on([("a", "Hike?", :merged("b")), ("b", "Trail?", :listed), ("c", "Hike?", status)], () => {
    admin = signed_in("admin")
    if status is :listed {
      expect reword_to(admin, "b", "Hike?") fails e and e.kind is :invalid
    } else {
      expect put_back(admin, "c") fails e and e.message.contains("“Trail?”")
      reword_to(admin, "b", "Hike?")
    }

    expect listed_texts().count(text => text == "Hike?") == 1
  })
}
