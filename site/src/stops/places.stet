// A card's tracker goes when the card does. But an answer that turns up in the same place may be
// taken for the one that was there, so a screen remembers what was read in each.
import ../../../share/as_read { AnswerAsRead }
import ../../../share/levels { Level }
import ./own_changes
import ./tracked { LastRead, with_own }

// A place is one level of one question. `shown` has each that's on the screen, with its answer.
pub helper places(shown: [(Level, AnswerAsRead)]) {
  var own_before = own_changes.count()

  // What each place first showed, until `remember` is called for it.
  var answers = Map<(Text, Level), AnswerAsRead>()

  task note_new_places {
    restart on shown

    for (level, answer) in shown {
      _ = @answers.get_or_insert((answer.question.id, level), answer)
    }
  }

  // For a card on a question's desk page. If any of its levels first had another answer, its words
  // start unread, unless this person wrote them.
  pub fn card_start(answer: AnswerAsRead) -> LastRead<AnswerAsRead> {
    is_replacement =
      answer.content.levels.any(level => read_at(level, answer).number != answer.number)
    with_own(answer, LastRead { value: answer, is_replacement }, @own_before)
  }

  // For a row of the due list, which may have left it and come back with other words or another
  // wording.
  pub fn row_start(level: Level, answer: AnswerAsRead) -> LastRead<AnswerAsRead> {
    before = read_at(level, answer)
    var value = copy answer
    value.question.wording = before.question.wording
    value.content.text = before.content.text
    LastRead { value }
  }

  pub fn remember(level: Level, answer: AnswerAsRead) {
    @answers[(answer.question.id, level)] = answer
  }

  fn read_at(level: Level, answer: AnswerAsRead) -> AnswerAsRead {
    @answers.get((answer.question.id, level)) else answer
  }
}
