import ../share/answer_content { AnswerText }

fn saying(text: AnswerText, levels: Levels) -> Answer {
  Answer { content: Content { text, levels }, author_id: "sam", saved_at: Moment.epoch() }
}

// What's said at each level, from Normal up.
fn Sheet.texts(self) -> List<Text> {
  Level.all.map(level => Text(@answer_for(level)?.content.text else "-"))
}

fn trail_sheet() -> Sheet {
  var sheet = Sheet { last_number: 2 }
  sheet.put(1, saying("Open", [:advisory, :normal]))
  sheet.put(2, saying("Closed", [:warning]))
  sheet
}

test "a level with no answer doesn't borrow its neighbor's" {
  expect trail_sheet().texts() == ["Open", "Open", "-", "Closed"]
  expect Sheet {}.texts() == ["-", "-", "-", "-"]
}

test "an answer is refused whole if one of its levels is taken" {
  var sheet = trail_sheet()
  expect sheet.put(each(1, 3), saying("Guided only", [:watch, :warning])) fails e
    and e.rival.content.text == "Closed"
  expect sheet == trail_sheet()
}

test "an answer doesn't clash with itself, and frees the levels that it gives up" {
  var sheet = trail_sheet()
  sheet.put(1, saying("Open daily", [:normal]))
  sheet.remove(2)
  sheet.put(3, saying("Stay away", [:advisory, :warning]))
  expect sheet.texts() == ["Open daily", "Stay away", "-", "Stay away"]
}

test "splitting never changes what any level says" {
  var sheet = trail_sheet()
  (number, level) = (each(1..=3), each(Level.all))
  is_split = sheet.split_off(number, level)
  expect is_split == (number == 1 and level is :normal | :advisory)
  expect sheet.answers.size == if is_split { 3 } else { 2 }
  expect sheet.texts() == trail_sheet().texts()
}

fn check_by(author_id: Str) -> Check {
  signature = Signature { author_id, saved_at: Moment.epoch() }
  Check { signature, level_records: 0, rewordings: 0 }
}

// What each level said before, and in whose name, from Normal up.
fn Answer.said_before(self) -> List<Text> {
  Level.all.map(level => {
    words = @reading_at(level).earlier_words else return "-"
    "{words.text} by {words.signature.author_id}"
  })
}

// Sam wrote it for Advisory and Watch, and Tia ticked Warning.
fn shared_answer() -> Answer {
  Answer(Content { text: "School", levels: [:advisory, :watch] }, check_by("sam")).revised(
    Content { text: "School", levels: [:advisory, :watch, :warning] },
    check_by("tia"),
    :watch,
  )
}

fn Answer.by_uma(self, text: AnswerText, levels: Levels, in_force: Level?) -> Answer {
  @revised(Content { text, levels }, check_by("uma"), in_force)
}

const no_earlier_words: List<Text> = ["-", "-", "-", "-"]

test "a rewrite keeps the words on show, for each level that had them and is still ticked" {
  expect shared_answer().said_before() == no_earlier_words
  rewritten =
    shared_answer().by_uma("Harbour", [:normal, :watch, :warning], each(:advisory, :watch))
  expect rewritten.said_before() == ["-", "-", "School by sam", "School by tia"]
  expect rewritten.by_uma("Church", [:normal, :watch], :watch).said_before()
    == ["Harbour by uma", "-", "Harbour by uma", "-"]
}

test "a rewrite that isn't on show leaves no earlier words, even if it puts the answer on show" {
  rewritten = shared_answer().by_uma("Harbour", [:watch, :warning], :watch)
  expect rewritten.by_uma("Church", Level.all, each(none, some(Level.normal))).said_before()
    == no_earlier_words
}

test "a level keeps its earlier words for as long as it stays ticked" {
  in_force = each(Level.all)
  unticked = shared_answer()
    .by_uma("Harbour", [:watch, :warning], :watch)
    .by_uma("Harbour", [:warning], in_force)
  expect unticked.by_uma("Harbour", Level.all, in_force).said_before()
    == ["-", "-", "-", "School by tia"]
}

test "each part of a split has just its own levels' earlier words" {
  var sheet = Sheet { last_number: 1 }
  sheet.put(1, shared_answer().by_uma("Harbour", [:watch, :warning], :watch))
  expect sheet.split_off(1, :watch)
  expect sheet.answers.values().map(it => it.said_before())
    == [["-", "-", "-", "School by tia"], ["-", "-", "School by sam", "-"]]
}
