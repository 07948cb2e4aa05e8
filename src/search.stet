// Matching what someone types against the questions and answers. A text has a keyword if it
// contains it once its capitals, accents and marks are gone. Spaces stay, so "hawaii" is in
// "Hawai'i", but "trailopen" isn't in "trail open".
import text_search
import unicode

// ## The rule

// How many of these keywords the text has.
pub fn count_found(wanted: [Text], text: Str) -> Int {
  if wanted.is_empty() { return 0 }
  var searched = text_search.fold(text)
  if wanted.any(word => may_be_split(word, searched)) { searched = without_marks(searched) }
  wanted.count(word => searched.contains(word))
}

expect count_found(keywords("café trail ash"), "Are the Trails to the cafe open?") == 2

const common_words = """
  a about am an and any are at be can do does for from how i if in is it my of on or our s should
  still that the there this to we what when where which will with
  """

// This bounds the work that one request can ask for.
const most_keywords = 12

// The words that tell one question from another, without capitals, accents or marks.
//
// Typed punctuation may join one word or part two, so it ends a keyword, and each piece is looked
// for by itself. "north-east" then finds "north east" as well as "northeast". The other marks only
// ever stand inside a word, so they're dropped and don't end one.
pub fn keywords(text: Str) -> List<Text> {
  var spaced = ""
  for c in text_search.fold(text).chars {
    spaced.push_char(if is_punctuation(c) { ' ' } else { c })
  }

  var found = List<Text>()
  for word in spaced.words() {
    if found.size == most_keywords { break }
    if not found.has(word) and not common_words.words().any(it => it == word) { found.push(word) }
  }

  found.map(word => without_marks(word)).filter(word => not word.is_empty())
}

expect keywords("Is the CAFÉ's water safe? Safe!") == ["cafe", "water", "safe"]

expect keywords(each("trail - open", "trail—open…", "¿Trail/open?", "«trail» [open]"))
  == ["trail", "open"]

expect keywords(each("Hawai`i", "Hawai´i")) == ["hawaii"]
expect keywords(" is it? ").is_empty()

fn is_punctuation(c: Char) -> Bool { unicode.category(c).label.starts_with("P") }

// Folding makes the ʻokina an apostrophe, but it's also typed as a bare accent, which Unicode
// doesn't count as punctuation.
fn is_mark(c: Char) -> Bool { is_punctuation(c) or c is '`' | '´' }

// ## Speed-ups, which change nothing that's found

// Taking out the marks can only help if the text lacks the word as it stands, and has all of its
// characters somewhere. Looking for one may take a pass over the text, so only the first few are
// tried. Any number would find the same.
const characters_tried = 4

fn may_be_split(word: Str, text: Str) -> Bool {
  word.first_chars(characters_tried).chars.all(c => text.contains("{c}"))
    and not text.contains(word)
}

// Most characters are looked up here, which is quicker.
const is_mark_at: List<Bool> =
  List.filled_by(0x10000, code => Char.of(code) is some(c) and is_mark(c))

// The first byte of any character but a space, a digit or a small ASCII letter.
inline fn may_begin_mark(byte: u8) -> Bool { byte is not ' ' | '0'..='9' | 'a'..='z' | 0x80..=0xbf }

// A bit for each of the next 32 bytes at which a mark may begin.
inline fn possible_marks(text: [u8], start: Size) -> u32 {
  var found: u32 = 0
  if start + 32 <= text.size {
    for k in 0..32 {
      found |= if may_begin_mark(text[start + k]) { u32(1) << k } else { 0 }
    }
  } else {
    for k, byte in text[start..] {
      found |= if may_begin_mark(byte) { u32(1) << k } else { 0 }
    }
  }

  found
}

// The text without the characters for which `is_mark` is true. A search does this to the whole
// board, and a character at a time would double its cost.
simd fn without_marks(text: Str) -> Text {
  var kept = "", copied = 0
  kept.reserve(text.size)
  for start in 0..text.size by 32 {
    var possible = possible_marks(text, start)
    while possible != 0 {
      at = start + possible.trailing_zeros()
      possible &= possible - 1
      var rest = text[at..]
      if rest.next_char() is some(c) and (is_mark_at.get(Int(c)) else is_mark(c)) {
        kept.add(text[copied..at])
        copied = at + c.utf8_size()
      }
    }
  }

  kept.add(text[copied..])
  kept
}
