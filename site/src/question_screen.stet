// One question, at an address that can be shared.
import ../../src/account
import ../../src/board
import ../../src/following
import ./entry_list { EntryList }
import ./layout { Layout }
import ./level_views { LevelBanner }

view QuestionScreen(id: Text) at "/questions/{id}" in Layout {
  live shown = await Server.board.one(id)
  live followed = await Server.following.ids()
  live me = await Server.account.me()

  <title>{@shown.entry.text}</title>
  <h1 class="sr-only">"A resident's question"</h1>
  <LevelBanner bulletin={@shown.bulletin}/>
  <EntryList
    entries={[@shown.entry]}
    bulletin={@shown.bulletin}
    followed={@followed}
    earlier_words={@shown.earlier_words}
  />
  <nav class="row">
    <a href="/">"See all the questions"</a>
    if @me?.is_staff == true {
      <a class="button end" href="/desk/questions/{@shown.entry.id}">"Answers for every level"</a>
    }
  </nav>
}
