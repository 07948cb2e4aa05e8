// What an answer said before it was rewritten.
import test_tabs { BrowserTab, css, open_tab }
import server/scenarios { anonymous, becomes_true, checkpoint, kill, last_as_reply, start, wait }
import ../share/answer_content { Content }
import ../share/levels { Level }
import ./access { ShownEarlierWords }
import ./account { signed_in }
import ./board
import ./coverage
import ./following
import ./helpers/cast { Cast, begin_at_watch }
import ./helpers/deeds {
  asked, confirm, delete_answer, editing, merge, put_back, retick, reword_to, rewrite, set_level,
  split_off, take_down, write_answer,
}
import ./helpers/lookups { saved_answer }
import ./helpers/pages { answers_on }
import ./main { play }
import ./questions
import ./workbench

const where_to_gather = "Where do we gather?"
const school = "Meet at the school."
const harbour = "Meet at the harbour."
const church = "Meet at the church."

fn earlier_words(id: Str) -> ShownEarlierWords? {
  anonymous().send(Server.board.one(id)).earlier_words
}

// The public answer's words, author and time, as they should be kept.
fn on_show(id: Str) -> ShownEarlierWords {
  shown = anonymous().send(Server.board.one(id)).entry.answer else panic("it has no answer")
  ShownEarlierWords { text: shown.text, author: shown.author, saved_at: shown.saved_at }
}

// Sam writes of the school, and an hour later Tia changes it to the harbour. Returns Sam's words.
fn move_to_harbour(cast: Cast) -> ShownEarlierWords {
  write_answer(cast.sam, cast.id, school, [:watch])
  by_sam = on_show(cast.id)
  expect by_sam.text == school and by_sam.author == "sam" and earlier_words(cast.id) is none
  wait(1h)
  rewrite(cast.tia, cast.id, :watch, harbour)
  expect on_show(cast.id).text == harbour and earlier_words(cast.id) == by_sam
  by_sam
}

fn is_in_a_list(cast: Cast, words: Str) -> Bool {
  ann = signed_in("ann")
  replies = [
    ann.post_call(Server.board.list()),
    ann.post_call(Server.following.list()),
    ann.post_call(Server.questions.similar(where_to_gather)),
    cast.sam.post_call(Server.coverage.preview(:watch)),
    cast.sam.post_call(Server.workbench.one(cast.id)),
  ]
  expect replies.all(reply => reply.contains(where_to_gather))
  replies.any(reply => reply.contains(words))
}

fn is_in_a_reply(cast: Cast, words: Str) -> Bool {
  is_in_a_list(cast, words) or anonymous().post_call(Server.board.one(cast.id)).contains(words)
}

test "a second rewrite drops the first, and an unchanged save or a restart drops nothing"
    with scenarios {
  play(() => {
    cast = begin_at_watch(question: where_to_gather)
    _ = move_to_harbour(cast)
    by_tia = on_show(cast.id)
    wait(1h)
    rewrite(cast.sam, cast.id, :watch, church)
    expect by_tia.author == "tia" and earlier_words(cast.id) == by_tia
    expect not is_in_a_reply(cast, "school")

    rewrite(cast.sam, cast.id, :watch, church)
    expect earlier_words(cast.id) == by_tia
    kill()
    start([])
    expect earlier_words(cast.id) == by_tia and on_show(cast.id).text == church
  })
}

test "no search looks in earlier words, and no list is sent them" with scenarios {
  play(() => {
    cast = begin_at_watch(question: where_to_gather)
    _ = move_to_harbour(cast)
    expect anonymous().send(Server.board.list(words: "harbour")).total == 1
    expect anonymous().send(Server.board.list(words: "school")).total == 0
    expect is_in_a_list(cast, "harbour") and not is_in_a_list(cast, "school")
  })
}

test "confirming, rewording, taking down and putting back leave earlier words alone"
    with scenarios {
  play(() => {
    cast = begin_at_watch(question: where_to_gather)
    (by_sam, Cast { sam, id, .. }) = (move_to_harbour(cast), cast)
    confirm(sam, id, [:watch])
    expect earlier_words(id) == by_sam
    reword_to(sam, id, "Where should we meet?")
    expect earlier_words(id) == by_sam

    take_down(sam, id)
    refusal = anonymous().post_call(Server.board.one(id))
    expect refusal.status() == 404 and not refusal.contains("Meet at")
    put_back(sam, id)
    expect earlier_words(id) == by_sam
  })
}

test "deleting an answer deletes its earlier words" with scenarios {
  play(() => {
    cast = begin_at_watch(question: where_to_gather)
    _ = move_to_harbour(cast)
    delete_answer(cast.tia, cast.id, :watch)
    expect not is_in_a_reply(cast, "Meet at")
    write_answer(cast.sam, cast.id, "Stay at home.", [:watch])
    expect on_show(cast.id).text == "Stay at home." and earlier_words(cast.id) is none
  })
}

test "words that were never on show aren't kept" with scenarios {
  play(() => {
    Cast { officer, sam, id, .. } = begin_at_watch(question: where_to_gather)
    write_answer(sam, id, "Draft, ask the police.", [:warning])
    rewrite(sam, id, :warning, "Leave now.")
    set_level(officer, :warning)
    expect on_show(id).text == "Leave now." and earlier_words(id) is none
  })
}

test "earlier words outlast a move of the level, but not a rewrite while they're off show"
    with scenarios {
  play(() => {
    cast = begin_at_watch(question: where_to_gather)
    (by_sam, Cast { officer, sam, id, .. }) = (move_to_harbour(cast), cast)
    set_level(officer, :warning)
    expect not is_in_a_list(cast, "school") and earlier_words(id) is none
    set_level(officer, :watch)
    expect earlier_words(id) == by_sam

    set_level(officer, :warning)
    rewrite(sam, id, :watch, church)
    set_level(officer, :watch)
    expect on_show(id).text == church and earlier_words(id) is none
  })
}

test "earlier words never show at a level that they weren't ticked for" with scenarios {
  is_in_one_save = each(true, false)
  play(() => {
    Cast { officer, sam, tia, id } = begin_at_watch(question: where_to_gather)
    write_answer(sam, id, school, [:watch])
    levels: List<Level> = if is_in_one_save { [:watch, :warning] } else { [:watch] }
    _ = tia.send(editing(saved_answer(tia, id, :watch), Content { text: harbour, levels }))
    retick(tia, id, :watch, [:watch, :warning])
    expect earlier_words(id)?.text == school
    set_level(officer, :warning)
    expect on_show(id).text == harbour and earlier_words(id) is none
  })
}

test "each level's earlier words bear the name and time that it did, even after a split"
    with scenarios {
  play(() => {
    Cast { officer, sam, tia, id } = begin_at_watch(question: where_to_gather)
    write_answer(sam, id, school, [:watch])
    by_sam = on_show(id)
    wait(1h)
    retick(tia, id, :watch, [:watch, :warning])
    set_level(officer, :warning)
    by_tia = on_show(id)
    set_level(officer, :watch)
    rewrite(officer, id, :watch, harbour)
    expect by_sam.author == "sam" and earlier_words(id) == by_sam

    split_off(tia, id, each(:watch, :warning))
    expect earlier_words(id) == by_sam
    set_level(officer, :warning)
    expect by_tia.author == "tia" and earlier_words(id) == by_tia
  })
}

test "a merged duplicate's address shows the kept question's earlier words" with scenarios {
  play(() => {
    cast = begin_at_watch(question: where_to_gather)
    (by_sam, duplicate_id) = (move_to_harbour(cast), asked(cast.sam, "Where do we go?"))
    merge(cast.sam, duplicate_id, cast.id)
    expect earlier_words(duplicate_id) == by_sam
  })
}

// ## Through the page

const fold = "What this answer said before"

fn in_fold(tab: BrowserTab) -> List<Text> { tab.texts(css(".earlier-words > div > *")) }

test "an open page gains a closed fold with the replaced words, and the mail has a link"
    with scenarios, test_tabs {
  play(() => {
    Cast { sam, tia, id, .. } = begin_at_watch(question: where_to_gather)
    write_answer(sam, id, school, [:watch])
    tab = signed_in("ann").open_tab("/questions/{id}")
    expect answers_on(tab) == [school] and not tab.is_visible(fold)
    wait(1h)
    since = checkpoint()
    rewrite(tia, id, :watch, harbour)
    wait(1m)
    mails = since.outgoing_calls("MAIL ann@example.com")
    expect mails.size == 1 and not last_as_reply(mails).contains("Meet at")
    expect last_as_reply(mails).contains("https://app.example/questions/{id}")

    expect answers_on(tab) == [harbour] and tab.is_visible(fold) and not tab.is_visible(school)
    tab.click(fold)
    expect tab.is_visible(school) and answers_on(tab) == [harbour]
    expect in_fold(tab) == ["This has been replaced.", school, "sam · 1 hour ago"]

    rewrite(sam, id, :watch, church)
    expect becomes_true(5s, () => answers_on(tab) == [church])
    expect in_fold(tab) == ["This has been replaced.", harbour, "tia · 1 minute ago"]

    delete_answer(tia, id, :watch)
    expect becomes_true(5s, () => answers_on(tab) == ["This question awaits an answer."])
    expect not tab.is_visible(fold)
  })
}

test "the board, the followed questions and the preview have no fold" with scenarios, test_tabs {
  play(() => {
    cast = begin_at_watch(question: where_to_gather)
    _ = move_to_harbour(cast)
    for tab in [
      open_tab("/", browser: "visitor"),
      signed_in("ann").open_tab("/following"),
      cast.sam.open_tab("/desk/preview?level=watch"),
    ] {
      expect answers_on(tab) == [harbour] and not tab.is_visible(fold)
    }
  })
}

test "the fold has no caution and no checker, though both sets of words had them"
    with scenarios, test_tabs {
  play(() => {
    Cast { officer, sam, tia, id } = begin_at_watch(question: where_to_gather)
    write_answer(sam, id, school, [:watch])
    for text in [school, harbour] {
      wait(1h)
      rewrite(sam, id, :watch, text)
      confirm(tia, id, [:watch])
      for level in [Level.warning, Level.watch] { set_level(officer, level) }
    }

    tab = open_tab("/questions/{id}", browser: "visitor")
    tab.click(fold)
    expect tab.count(css(".caution")) == 1 and tab.count(css(".checked-by")) == 1
    expect in_fold(tab) == ["This has been replaced.", school, "sam · 2 hours ago"]
  })
}

test "a page that has lost touch folds the earlier words away with their answer"
    with scenarios, test_tabs {
  play(() => {
    cast = begin_at_watch(question: where_to_gather)
    _ = move_to_harbour(cast)
    tab = signed_in("ann").open_tab("/questions/{cast.id}")
    tab.click(fold)
    expect tab.is_visible(school)
    tab.set_network(:offline)
    expect becomes_true(45s, () => tab.is_visible("The alert level may have changed."))
    for words in [harbour, school, fold] { expect not tab.is_visible(words) }

    tab.click("Show the answer for Watch, which may no longer hold")
    expect tab.is_visible(harbour) and not tab.is_visible(school)
    expect tab.count(css("details > .answer + .earlier-words")) == 1
    tab.click(fold)
    expect tab.is_visible(school) and answers_on(tab) == [harbour]
  })
}
