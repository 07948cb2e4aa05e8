// What a search finds, on texts that are built from words and marks.
type Letter = h | o | long_o | one | bridge | deseret

type Mark =
  | apostrophe
  | curly
  | okina
  | backtick
  | hyphen
  | full_stop
  | comma
  | dash
  | middle_dot
  | aegean

type Piece = letter(Letter) | mark(Mark) | space

table Letter.written(self) -> Str {
  :h       => "H"
  :o       => "o"
  :long_o  => "ō"
  :one     => "1"
  :bridge  => "橋"
  :deseret => "𐐨"
}

table Mark.written(self) -> Str {
  :apostrophe => "'"
  :curly      => "’"
  :okina      => "ʻ"
  :backtick   => "`"
  :hyphen     => "-"
  :full_stop  => "."
  :comma      => ","
  :dash       => "—"
  :middle_dot => "・"
  :aegean     => "\u{10100}"
}

fn spelled(pieces: [Piece], has_marks: Bool) -> Text {
  pieces
    .map(piece => Text(match piece {
      :letter(letter) => letter.written()
      :mark(mark) => if has_marks { mark.written() } else { "" }
      :space => " "
    }))
    .join("")
}

fn finds(typed: Str, text: Str) -> Bool {
  wanted = keywords(typed)
  count_found(wanted, text) == wanted.size
}

test "any part of a text finds it, whichever of the two has the marks" (
  before: List<Piece>,
  part: List<Piece>,
  after: List<Piece>,
  is_typed_with_marks: Bool,
  is_written_with_marks: Bool,
) {
  expect finds(
    spelled(part, is_typed_with_marks),
    spelled(before + part + after, is_written_with_marks),
  )
}

test "a word is found just if its letters come in a row, with no space between" (
  word: List<Letter>,
  text: List<Piece>,
) {
  typed = spelled(word[..min(3, word.size)].map(letter => Piece.letter(letter)), false)
  expect finds(typed, spelled(text, true)) == text_search.contains(spelled(text, false), typed)
}

test "a keyword that's in a text as it stands is still found" (
  typed: Text,
  before: Text,
  after: Text,
) {
  expect finds(typed, "{before} {typed} {after}")
}

test "every punctuation character is ignored, and no letter, digit or space is" {
  for code in 0..0x20000 {
    c = Char.of(code) else continue
    kind = unicode.category(c).label
    if kind.starts_with("P") { expect finds("xy", "x{c}y") }
    if kind is "Lu" | "Ll" | "Nd" | "Zs" {
      expect not finds("xy", "x{c}y") or text_search.fold("{c}") is "x" | "y"
    }
  }
}

test "a mark is ignored wherever it falls in a long text" {
  (mark, lead) = (each(Mark.all).written(), " ".repeat(each(0..70)))
  expect finds("hawaii", "{lead}Hawai{mark}i") and finds("hawaii", "{lead}Hawai{mark}{mark}i{lead}")
  expect not finds("hawaii", "{lead}Hawai{mark} i{lead}")
}
