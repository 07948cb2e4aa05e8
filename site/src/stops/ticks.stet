// Keeping both people's ticks in an answer's editor. A form takes a list for one part, so two
// changes to the levels would clash. It's therefore told only of new words, and a colleague's ticks
// are put into its draft a level at a time.
import calls { Edit }
import editing { Draft }
import form_state
import ../../../share/answer_content { Content }
import ../../../share/levels { Level }

// A colleague has changed the saved levels.
pub data Retick { was: List<Level>, now: List<Level> }

// Have `on.retick` call `keep_both`.
pub helper merger(saved: Content, on.retick: Retick) {
  var first_levels = copy saved.levels
  var latest_levels = copy saved.levels

  // Make the draft from this.
  pub live for_form = Content { text: saved.text, levels: @first_levels }

  task follow {
    restart on saved.levels

    if saved.levels == @latest_levels { return }
    on.retick(Retick { was: @latest_levels, now: saved.levels })
    @latest_levels = saved.levels
  }

  // The edit of `seen` to send. The form's own lets it ask about a clash of words at once, but
  // names the first levels, so it's sent only while those are still right.
  pub fn edit_to_send(seen: Content, from_form: Edit<Content>) -> Edit<Content> {
    if seen.levels == @first_levels { return from_form }
    Edit.of(seen, form_state.typed(from_form))
  }
}

pub fn keep_both(edit draft: Draft<Content>, theirs: Retick) {
  both = levels.merged(theirs.was, ticked_in(draft), theirs.now)
  draft.levels.clear()
  for level in both { draft.levels.push(Draft.of(level)) }
}

pub fn ticked_in(draft: Draft<Content>) -> List<Level> {
  Level.all.filter(level => draft.levels.value()?.has(level) == true)
}
