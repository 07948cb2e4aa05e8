// All the answers to one question. They're saved together, so that the rule between them can be
// part of their type.
import server/store
import ../share/answer_content { Content, Levels }
import ../share/as_read
import ../share/levels { Level }

pub data Signature { author_id: Text, saved_at: Moment }

// The last check of one of an answer's levels. Times can tie or go back, so it has the counts of
// the level's records and of the question's rewordings that were saved before it.
pub data Check {
  signature: Signature,
  level_records: Int?,  // This is none if the answer is from before checks were saved.
  rewordings: Int,
  confirmed_under: Text? = none,  // The question's wording, if this was a "Still holds".
}

// What a level said before its answer was last rewritten, and the name and time that it bore.
pub data EarlierWords { text: Text, signature: Signature }

pub data Answer {
  content: Content,

  // These are from the last change, and only staff see them as such.
  author_id: Text,
  saved_at: Moment,

  // A level whose words that change left alone goes on showing the name and time that it had.
  // Otherwise the public could see that another level had been ticked.
  kept_signatures: Map<Level, Signature> = Map(),

  checks: Map<Level, Check> = Map(),  // This is empty in older data.
  revision: Int = 0,                  // This counts the edits of its words or levels.

  // Only a level that had those words may show them.
  earlier_words: Map<Level, EarlierWords> = Map(),
}

// Saved data has the names that these fields were first given.
pub Answer is store.Row {
  kept_signatures as "earlier"
  earlier_words as "replaced"
}

// Writing an answer checks all its levels.
pub fn Answer.new(content: Content, by: Check) -> Answer {
  claim result.content == content
  claim every level in content.levels { result.reading_at(level) == Reading(content.text, by) }

  Signature { author_id, saved_at } = by.signature
  checks = Map.of(content.levels, level => (level, copy by))
  Answer { content, author_id, saved_at, checks, revision: as_read.first_revision }
}

// All that one level shows of an answer.
pub data Reading {
  text: Text,
  signature: Signature,
  check: Check,
  earlier_words: EarlierWords? = none,
}

// Words that have just been put at a level.
pub fn Reading.new(text: Text, by: Check) -> Reading {
  Reading { text, signature: by.signature, check: by }
}

pub fn Answer.reading_at(self, level: Level) -> Reading {
  latest = Signature { author_id: @author_id, saved_at: @saved_at }
  signature = @kept_signatures.get(level) else latest
  check = @checks.get(level) else Check { signature, level_records: none, rewordings: 0 }
  Reading { text: @content.text, signature, check, earlier_words: @earlier_words.get(level) }
}

// What a level shows once it's ticked for these words. Those that they replace may be a draft
// unless they're on show, so they're kept only if they hold for the level in force.
spec fn Answer.reading_once_revised(
  self,
  level: Level,
  text: Text,
  by: Check,
  in_force: Level?,
) -> Reading {
  (was, written) = (@reading_at(level), Reading(text, by))
  if not @holds_for(level) { return written }
  if text == was.text { return was }
  if in_force is some(current) and @holds_for(current) {
    Reading { ..written, earlier_words: EarlierWords { text: was.text, signature: was.signature } }
  } else {
    written
  }
}

// The answer that takes this one's place.
pub fn Answer.revised(self, content: Content, by: Check, in_force: Level?) -> Answer {
  claim result.content == content and result.revision > @revision
  claim every level in content.levels {
    result.reading_at(level) == @reading_once_revised(level, content.text, by, in_force)
  }

  is_on_show = in_force is some(current) and @holds_for(current)
  var next = Answer { ..Answer(content, by), revision: as_read.next_revision(@revision) }
  for done, level in content.levels {
    invariant every ticked in content.levels {
      next.reading_at(ticked)
        == if content.levels[..done].has(ticked) {
          @reading_once_revised(ticked, content.text, by, in_force)
        } else {
          Reading(content.text, by)
        }
    }

    if not @holds_for(level) { continue }
    kept = @reading_at(level)
    if content.text == @content.text {
      next.kept_signatures[level] = kept.signature
      next.checks[level] = kept.check
      if kept.earlier_words is some(words) { next.earlier_words[level] = words }
    } else if is_on_show {
      next.earlier_words[level] = EarlierWords { text: kept.text, signature: kept.signature }
    }
  }

  next
}

pub fn Answer.confirmed(self, levels: [Level], by: Check) -> Answer {
  claim identical(result, Answer { ..self, checks: result.checks })
  claim every level: Level {
    result.reading_at(level)
      == if levels.has(level) {
        Reading { ..@reading_at(level), check: by }
      } else {
        @reading_at(level)
      }
  }

  var next = copy self
  for level in levels { next.checks[level] = by }
  next
}

// One part of a split. It has only its own levels' earlier words, so that the other part's are gone
// once that's deleted.
fn Answer.part_for(self, levels: Levels) -> Answer {
  claim identical(result.content, Content { ..@content, levels })
  claim every level in levels { result.reading_at(level) == @reading_at(level) }

  var part = copy self
  part.content.levels = levels
  part.earlier_words.retain((level, _) => levels.has(level))
  part
}

pub fn Answer.holds_for(self, level: Level) -> Bool {
  claim result == any ticked in @content.levels { ticked == level }

  @content.levels.has(level)
}

fn Answer.overlaps(self, other: Answer) -> Bool {
  @content.levels.any(level => other.holds_for(level))
}

// A question has at most one answer for each level. The answers are numbered, and a number is never
// used again, so a screen that's out of date can't mistake a new answer for a deleted one.
pub data Sheet { answers: Map<Int, Answer> = Map(), last_number: Int = 0 } where are_apart(answers)

fn are_apart(answers: Map<Int, Answer>) -> Bool {
  answers.all((i, first) => answers.all((j, second) => i == j or not first.overlaps(second)))
}

// Nobody can be given two answers to one question at the same level.
pub proof fn one_answer_for_each_level(sheet: Sheet, level: Level) {
  claim every i, first in sheet.answers {
    every j, second in sheet.answers {
      if first.holds_for(level) and second.holds_for(level) { i == j }
    }
  }
}

pub fn Sheet.answer_for(self, level: Level) -> read Answer? {
  claim if result is some(found) {
    found.holds_for(level) and any _, answer in @answers { identical(answer, found) }
  } else {
    every _, answer in @answers { not answer.holds_for(level) }
  }

  for _, answer in @answers {
    if answer.holds_for(level) { return answer }
  }

  none
}

pub fn Sheet.reading_at(self, level: Level) -> Reading? {
  claim (result is none) == every _, answer in @answers { not answer.holds_for(level) }
  claim every _, answer in @answers {
    if answer.holds_for(level) { result == answer.reading_at(level) }
  }

  @answer_for(level)?.reading_at(level)
}

// What the level would show if the answer with this number were gone.
pub spec fn Sheet.reading_without(self, number: Int, level: Level) -> Reading? {
  if @answers.get(number)?.holds_for(level) == true { none } else { @reading_at(level) }
}

pub fn Sheet.new_number(edit self) -> Int {
  claim not @answers.has(result)

  @last_number += 1
  if @answers.has(@last_number) { panic("every answer got its number here") }
  @last_number
}

// `rival` is the answer that already has one of the levels.
pub data LevelTaken { rival: Answer }

// Adds an answer, or replaces the one with this number.
pub fn Sheet.put(edit self, number: Int, answer: Answer) {
  spec is_free = every other_number, other in old @answers {
    other_number == number or every level in answer.content.levels { not other.holds_for(level) }
  }

  claim succeeds == is_free
  claim if fails {
    identical(self, old self)
  } else {
    identical(@answers.get(number), some(answer))
  }

  claim every other_number, other in old @answers {
    other_number == number or identical(@answers.get(other_number), some(other))
  }

  claim if succeeds {
    every level: Level {
      @reading_at(level)
        == if answer.holds_for(level) {
          some(answer.reading_at(level))
        } else {
          (old self).reading_without(number, level)
        }
    }
  }

  claim never panics

  for other_number, other in @answers {
    if other_number != number and answer.overlaps(other) { fail LevelTaken { rival: other } }
  }

  @answers[number] = answer
}

// Gives one of an answer's levels its own copy, which can then be edited by itself. Returns false
// unless the answer has that level and another.
pub fn Sheet.split_off(edit self, number: Int, level: Level) -> Bool {
  claim every other: Level { @reading_at(other) == (old self).reading_at(other) }

  whole = @answers.get(number) else return false
  if not whole.holds_for(level) { return false }
  others = Levels.of(whole.content.levels.filter(it => it != level)) else return false
  (separate, rest) = (whole.part_for([level]), whole.part_for(others))

  separate_number = @new_number()
  @put(number, rest) catch _ { panic("it had those levels already") }
  @put(separate_number, separate) catch _ { panic("that level has just been freed") }
  true
}

// Gives these levels of an answer a new check.
pub fn Sheet.confirm(edit self, number: Int, levels: [Level], by: Check) {
  require @answers.get(number) is some(answer) and levels.all(level => answer.holds_for(level))
  claim every level: Level {
    was = (old self).reading_at(level)
    if levels.has(level) {
      was is some(before) and @reading_at(level) == Reading { ..before, check: by }
    } else {
      @reading_at(level) == was
    }
  }

  answer = @answers.get(number) else panic("that's required")
  @put(number, answer.confirmed(levels, by)) catch _ { panic("it had those levels already") }
}

// allow(slow-guard): a sheet has no more answers than there are levels.
pub fn Sheet.remove(edit self, number: Int) {
  claim every level: Level {
    @reading_at(level) == (old self).reading_without(number, level)
  }

  _ = @answers.swap_remove(number)
}
