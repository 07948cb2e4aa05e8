fn saying(text: AnswerText, levels: Levels) -> Answer {
  Answer { content: Content { text, levels }, author_id: "sam", saved_at: Moment.epoch() }
}

// What's said at each level, from Normal up.
fn Sheet.texts(self) -> List<Text> {
  Level.all.map(level => Text(@answer_for(level)?.content.text else "-"))
}

fn trail_sheet() -> Sheet {
  var sheet = Sheet { last_number: 2 }
  sheet.put(1, saying("Open", [:advisory, :normal]))
  sheet.put(2, saying("Closed", [:warning]))
  sheet
}

test "a level with no answer doesn't borrow its neighbor's" {
  expect trail_sheet().texts() == ["Open", "Open", "-", "Closed"]
  expect Sheet {}.texts() == ["-", "-", "-", "-"]
}

test "an answer is refused whole if one of its levels is taken" {
  var sheet = trail_sheet()
  expect sheet.put(each(1, 3), saying("Guided only", [:watch, :warning])) fails e
    and e.rival.content.text == "Closed"
  expect sheet == trail_sheet()
}

test "an answer doesn't clash with itself, and frees the levels that it gives up" {
  var sheet = trail_sheet()
  sheet.put(1, saying("Open daily", [:normal]))
  sheet.remove(2)
  sheet.put(3, saying("Stay away", [:advisory, :warning]))
  expect sheet.texts() == ["Open daily", "Stay away", "-", "Stay away"]
}

test "splitting never changes what any level says" {
  var sheet = trail_sheet()
  (number, level) = (each(1..=3), each(Level.all))
  is_split = sheet.split_off(number, level)
  expect is_split == (number == 1 and level is :normal | :advisory)
  expect sheet.answers.size == if is_split { 3 } else { 2 }
  expect sheet.texts() == trail_sheet().texts()
}
