// When two wordings of a question are the same. A search doesn't use this.
import unicode

// A question's words, without capitals or question marks, and with one space between each two. Two
// wordings are the same if this is.
pub fn essence(text: Str) -> Text {
  var plain = unicode.name_key(text)
  for mark in ["?", "¿", "？", "؟"] { plain = plain.replace(mark, "") }
  unicode.words(plain).join(" ")
}

expect essence("Is the  TRAIL open ?") == essence("is the trail open")

expect essence("Is the{each("\u{a0}", "\u{202f}", "\u{3000}")}trail open\u{a0}?")
  == "is the trail open"

expect essence(each("¿Trail?", "Trail？", "Trail؟")) == "trail"
expect essence("Is road 1 open?") != essence("Is road 2 open?")

expect essence("Is Highway 11 open?")
  != essence(each("Is Highway11 open?", "Is Highway\u{200b} 11 open?"))
