// The first screen: the current level, and the questions with their answers for it.
import icons { Icon }
import ../../src/board
import ../../src/following
import ./entry_list { EntryList }
import ./layout { Layout }
import ./level_views { LevelBanner }

view BoardScreen() at "/" in Layout {
  live shown = await Server.board.list()
  live followed = await Server.following.ids()

  <LevelBanner bulletin={@shown.bulletin}/>
  <header>
    <h1>"Questions from residents"</h1>
    <a class="button primary" href="/ask"><Icon name={icons.plus}/>"Ask a question"</a>
  </header>
  if @shown.entries.is_empty() { <p class="empty">"Nobody has asked a question yet."</p> }
  <EntryList entries={@shown.entries} bulletin={@shown.bulletin} followed={@followed}/>
}
