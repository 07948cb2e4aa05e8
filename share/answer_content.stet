// What a scientist fills in for an answer.
import ./levels { Level }

pub type AnswerText = Text
  where not it.is_blank() and it.char_count() <= 2_000, "Write an answer of up to 2,000 characters."

pub type Levels = List<Level>
  where 1 <= it.size <= Level.all.size, "Tick the levels that this answer holds for."

pub data Content { text: AnswerText, levels: Levels }
