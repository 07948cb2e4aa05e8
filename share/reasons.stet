// Why a level's answer may be due for a check.
import ./levels { Level }

pub type Reason = level_rose | reworded | too_old | long_in_force

const day = 24h

pub const oldest_check = day * 180

// How long an answer may go without a check while its level is in force.
pub table longest_in_force(level: Level) -> Duration? {
  :normal   => none
  :advisory => day * 30
  :watch    => day * 7
  :warning  => day
}

pub fn Reason.in_words(self, level: Level) -> Text {
  match self {
    :level_rose => "The level has been higher since this check."
    :reworded => "The question has been reworded since this check."
    :too_old => "This check is at least {length_in_words(oldest_check)} old."
    :long_in_force => {
      limit = longest_in_force(level) else panic("only a level with a limit has this reason")
      "{level.title} has been in force for at least {length_in_words(limit)} without a check."
    }
  }
}

fn length_in_words(length: Duration) -> Text {
  hours = length.ms() / 1h.ms()
  if length > day { "{hours / 24} days" } else { "{hours} hours" }
}

expect Reason.too_old.in_words(:normal) == "This check is at least 180 days old."

expect Reason.long_in_force.in_words(:warning)
  == "Warning has been in force for at least 24 hours without a check."
