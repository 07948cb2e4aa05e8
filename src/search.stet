// Matching what someone types against the questions.
import text_search
import unicode

const common_words = """
  a about am an and any are at be can do does for from how i if in is it my of on or our s should
  still that the there this to we what when where which will with
  """

// This bounds the work that one request can ask for.
const most_keywords = 12

// The words that tell one question from another, without capitals, accents or punctuation.
pub fn keywords(text: Str) -> List<Text> {
  var spaced = ""
  for c in text_search.fold(text).chars {
    spaced.push_char(if is_punctuation(c) { ' ' } else { c })
  }

  var found = List<Text>()
  for word in spaced.words() {
    if found.size == most_keywords { break }
    if not found.has(word) and not common_words.words().any(it => it == word) { found.push(word) }
  }

  found
}

fn is_punctuation(c: Char) -> Bool { unicode.category(c).label.starts_with("P") }

pub fn count_found(wanted: [Text], text: Str) -> Int {
  if wanted.is_empty() { return 0 }
  folded = text_search.fold(text)
  wanted.count(word => folded.contains(word))
}

expect keywords("Is the CAFÉ's water safe? Safe!") == ["cafe", "water", "safe"]

expect keywords(each("trail - open", "trail—open…", "¿Trail/open?", "«trail» [open]"))
  == ["trail", "open"]

expect keywords(" is it? ").is_empty()
expect count_found(keywords("café trail ash"), "Are the Trails to the cafe open?") == 2

// What's left of a question without its capitals, its spacing and its question marks. Two
// wordings are the same if this is.
pub fn essence(text: Str) -> Text {
  var plain = unicode.name_key(text)
  for mark in ["?", "¿", "？", "؟"] { plain = plain.replace(mark, "") }
  unicode.words(plain).join(" ")
}

expect essence("Is the  TRAIL open ?") == essence("is the trail open")

expect essence("Is the{each("\u{a0}", "\u{202f}", "\u{3000}")}trail open\u{a0}?")
  == "is the trail open"

expect essence(each("¿Trail?", "Trail？", "Trail؟")) == "trail"
expect essence("Is road 1 open?") != essence("Is road 2 open?")
