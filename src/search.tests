// What a search finds, and what someone who is asking is offered.
import test_tabs { css, open_tab }
import server/scenarios { anonymous, wait }
import ./account { joined, signed_in }
import ./board
import ./helpers/deeds { asked, rewrite, set_level, write_answer }
import ./main { play }
import ./questions

// ## On texts that are built from words and marks

type Letter = h | o | long_o | one | bridge | deseret

type Mark =
  | apostrophe
  | curly
  | okina
  | backtick
  | hyphen
  | full_stop
  | comma
  | dash
  | middle_dot
  | aegean

type Piece = letter(Letter) | mark(Mark) | space

table Letter.written(self) -> Str {
  :h       => "H"
  :o       => "o"
  :long_o  => "ō"
  :one     => "1"
  :bridge  => "橋"
  :deseret => "𐐨"
}

table Mark.written(self) -> Str {
  :apostrophe => "'"
  :curly      => "’"
  :okina      => "ʻ"
  :backtick   => "`"
  :hyphen     => "-"
  :full_stop  => "."
  :comma      => ","
  :dash       => "—"
  :middle_dot => "・"
  :aegean     => "\u{10100}"
}

fn spelled(pieces: [Piece], has_marks: Bool) -> Text {
  pieces
    .map(piece => Text(match piece {
      :letter(letter) => letter.written()
      :mark(mark) => if has_marks { mark.written() } else { "" }
      :space => " "
    }))
    .join("")
}

fn finds(typed: Str, text: Str) -> Bool {
  wanted = keywords(typed)
  count_found(wanted, text) == wanted.size
}

test "any part of a text finds it, whichever of the two has the marks" (
  before: List<Piece>,
  part: List<Piece>,
  after: List<Piece>,
  is_typed_with_marks: Bool,
  is_written_with_marks: Bool,
) {
  expect finds(
    spelled(part, is_typed_with_marks),
    spelled(before + part + after, is_written_with_marks),
  )
}

test "a word is found just if its letters come in a row, with no space between" (
  word: List<Letter>,
  text: List<Piece>,
) {
  typed = spelled(word[..min(3, word.size)].map(letter => Piece.letter(letter)), false)
  expect finds(typed, spelled(text, true)) == text_search.contains(spelled(text, false), typed)
}

// The rule with no speed-ups.
fn plainly_has(word: Str, text: Str) -> Bool {
  var bare = ""
  for c in text_search.fold(text).chars {
    if not unicode.category(c).label.starts_with("P") and c is not '`' | '´' { bare.push_char(c) }
  }

  bare.contains(word)
}

test "the speed-ups change nothing that's found" (typed: List<Piece>, other: List<Piece>) {
  wanted = keywords(spelled(typed, false))
  for text in [
    spelled(other, true),
    spelled(other + typed, true),
    spelled(typed.reversed(), true),
  ] {
    expect count_found(wanted, text) == wanted.count(word => plainly_has(word, text))
  }
}

test "a keyword that's in a text as it stands is still found" (
  typed: Text,
  before: Text,
  after: Text,
) {
  expect finds(typed, "{before} {typed} {after}")
}

test "every punctuation character is ignored, and no letter, digit or space is" {
  for code in 0..0x20000 {
    c = Char.of(code) else continue
    kind = unicode.category(c).label
    if kind.starts_with("P") { expect finds("xy", "x{c}y") }
    if kind is "Lu" | "Ll" | "Nd" | "Zs" {
      expect not finds("xy", "x{c}y") or text_search.fold("{c}") is "x" | "y"
    }
  }
}

test "a mark is ignored wherever it falls in a long text" {
  (mark, lead) = (each(Mark.all).written(), " ".repeat(each(0..70)))
  expect finds("hawaii", "{lead}Hawai{mark}i") and finds("hawaii", "{lead}Hawai{mark}{mark}i{lead}")
  expect not finds("hawaii", "{lead}Hawai{mark} i{lead}")
}

// ## On the board

fn found_by(words: Str) -> List<Text> {
  anonymous().send(Server.board.list(words: words)).entries.map(entry => entry.text)
}

test "a search ignores punctuation inside a word, in a question and its public answer alone"
    with scenarios {
  (typed, written) = each(
    ("Hawaii", "Hawai'i Belt Road"),
    ("Hawai'i", "Hawai'i Belt Road"),
    ("Hawaiʻi", "Hawai'i Belt Road"),
    ("halemaumau", "Halemaʻumaʻu"),
    ("US highway", "U.S. Highway"),
    ("marys", "St. Mary's"),
    ("dont", "Don’t"),
    ("1000", "1,000"),
  )
  play(() => {
    admin = signed_in("admin")
    set_level(admin, :watch)
    _ = asked(admin, "Is {written} open?")
    write_answer(admin, asked(admin, "Public?"), "Avoid {written} today.", [:watch])
    write_answer(admin, asked(admin, "Prepared?"), "Avoid {written} today.", [:warning])
    id = asked(admin, "Replaced?")
    write_answer(admin, id, "Avoid {written} today.", [:watch])
    rewrite(admin, id, :watch, "Go.")
    expect found_by(typed) == ["Is {written} open?", "Public?"]
    expect admin.send(Server.questions.similar(typed)).map(it => it.text) == ["Is {written} open?"]
  })
}

test "a hyphen may be typed, spaced or left out, but a space still separates words" with scenarios {
  play(() => {
    admin = signed_in("admin")
    set_level(admin, :watch)
    _ = asked(admin, "Is the north-east road open?")
    write_answer(admin, asked(admin, "Is the trail open?"), "Yes.", [:watch])
    for typed in ["northeast", "north east", "north-east"] {
      expect found_by(typed) == ["Is the north-east road open?"]
    }

    expect found_by("trail/open") == ["Is the trail open?"]
    expect found_by("trailopen").is_empty() and found_by("openyes").is_empty()
  })
}

test "a visitor narrows the board by words and topic, and finds no prepared answer"
    with scenarios, test_tabs {
  play(() => {
    admin = signed_in("admin")
    id = asked(admin, "Is the trail open?", :travel)
    write_answer(admin, id, "Yes, all day.", [:normal, :advisory])
    write_answer(admin, id, "No. Leave the mountain.", [:warning])
    wait(1m)
    _ = asked(admin, "Is the pool open?", :water)
    set_level(admin, :normal)
    tab = open_tab("/", browser: "visitor")
    tab.type("Order", "Newest")
    expect tab.texts(css(".entry h2")) == ["Is the pool open?", "Is the trail open?"]
    tab.type("Search", "Is it OPEN all day?")
    expect tab.texts(css(".entry h2")) == ["Is the trail open?"] and tab.is_visible("1 question")
    tab.type("Search", "mountain")
    expect tab.is_visible("No question matches. Try fewer words, or ask it yourself.")
    tab.type("Search", "")
    tab.type("Topic", "Water and food")
    expect tab.texts(css(".entry h2")) == ["Is the pool open?"]
  })
}

test "someone who is typing a question is shown those like it, closest first"
    with scenarios, test_tabs {
  play(() => {
    ann = joined("ann")
    for text in ["Is the road safe?", "Is the trail open?", "Is tank water safe?"] {
      _ = asked(ann, text)
    }

    tab = ann.open_tab("/ask")
    expect tab.count(css(".similar")) == 0
    tab.type("Your question", "Is the water safe")
    expect tab.texts(css(".similar a")) == ["Is tank water safe?", "Is the road safe?"]
  })
}

test "four questions are offered, with the oldest first among equals, and common words match all"
    with scenarios {
  play(() => {
    admin = signed_in("admin")
    for number in 1..=21 { _ = asked(admin, "Is road {number} open?") }
    expect admin.send(Server.questions.similar("road 7")).map(it => it.text)
      == [7, 17, 1, 2].map(number => Text("Is road {number} open?"))
    expect anonymous().send(Server.board.list(words: "is it the")).total == 21
  })
}

test "a search ignores any word after the twelfth" with scenarios {
  play(() => {
    twelve = "one two three four five six seven eight nine ten eleven twelve"
    _ = asked(signed_in("admin"), "{twelve}?")
    expect found_by("{twelve} zebra") == ["{twelve}?"] and found_by("zebra {twelve}").is_empty()
  })
}
