// One question, at an address that can be shared.
import ../../src/board
import ./entry_card { EntryCard }
import ./layout { Layout }
import ./level_views { LevelBanner }

view QuestionScreen(id: Text) at "/questions/{id}" in Layout {
  live shown = await Server.board.one(id)

  <title>{@shown.entry.text}</title>
  <h1 class="sr-only">"A resident's question"</h1>
  <LevelBanner bulletin={@shown.bulletin}/>
  <EntryCard entry={@shown.entry}/>
  <nav class="row"><a href="/">"See all the questions"</a></nav>
}
