// The alert levels, from the calmest to the most dangerous.

pub table Level | title: Str {
  normal        | "Normal"
  advisory      | "Advisory"
  watch         | "Watch"
  warning       | "Warning"
}

pub table Level.meaning(self) -> Str {
  :normal   => "The volcano is quiet, with no more than its usual activity."
  :advisory => "The volcano is more restless than usual, and is being watched closely."
  :watch    => "Unrest is growing and an eruption is possible, or a minor one has begun."
  :warning  => "A dangerous eruption is expected soon, or is under way."
}

// The level's place on the scale, counting from 1.
pub fn Level.number(self) -> Int { Int(self) + 1 }
