// The alert levels, from the calmest to the most dangerous.

pub table Level | title: Str {
  normal        | "Normal"
  advisory      | "Advisory"
  watch         | "Watch"
  warning       | "Warning"
}

pub table Level.meaning(self) -> Str {
  :normal   => "The volcano is quiet, with no more than its usual activity."
  :advisory => "The volcano is more restless than usual, and is being watched closely."
  :watch    => "Unrest is growing and an eruption is possible, or a minor one has begun."
  :warning  => "A dangerous eruption is expected soon, or is under way."
}

// The level's place on the scale, counting from 1.
pub fn Level.number(self) -> Int { Int(self) + 1 }

pub fn Level.is_above(self, other: Level) -> Bool { Int(self) > Int(other) }

pub fn Level.above(self) -> Level? { Level.all.get(Int(self) + 1) }
pub fn Level.below(self) -> Level? { Level.all.get(Int(self) - 1) }

// Puts two people's changes to `was` together. It keeps their order, so that if I've switched
// nothing, saving it changes nothing.
pub fn merged(was: [Level], mine: [Level], theirs: [Level]) -> List<Level> {
  // Each level is as whoever switched it left it.
  claim every level: Level {
    result.has(level)
      == if mine.has(level) != was.has(level) { mine.has(level) } else { theirs.has(level) }
  }

  // So a level that they've ticked is never lost, and one that they've unticked never comes back.
  claim every level: Level {
    if theirs.has(level) != was.has(level) { result.has(level) == theirs.has(level) }
  }

  theirs.filter(level => mine.has(level) or not was.has(level))
    + mine.filter(level => not was.has(level) and not theirs.has(level))
}

expect merged([:watch], [:watch], [:warning, :watch]) == [:warning, :watch]

// Names the levels in the scale's order, as in "Normal, Watch and Warning".
pub fn in_words(chosen: [Level]) -> Text {
  var titles = Level.all.filter(level => chosen.has(level)).map(level => Text(level.title))
  last = titles.pop() else return ""
  if titles.is_empty() { last } else { "{titles.join(", ")} and {last}" }
}

expect in_words([:watch]) == "Watch"
expect in_words([:warning, :normal, :watch]) == "Normal, Watch and Warning"
