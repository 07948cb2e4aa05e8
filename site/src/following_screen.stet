// The questions that this person follows.
import ../../src/following
import ./entry_list { EntryList }
import ./layout { Layout }
import ./level_views { LevelBanner }

view FollowingScreen() at "/following" in Layout {
  live shown = await Server.following.list()
  live followed = await Server.following.ids()

  <title>"Following"</title>
  <LevelBanner bulletin={@shown.bulletin}/>
  <header>
    <h1>"Questions you follow"</h1>
  </header>
  if @shown.entries.is_empty() {
    <p class="empty">
      "Follow the questions that matter to you. Scientists see the most followed first."
    </p>
  }
  <EntryList entries={@shown.entries} bulletin={@shown.bulletin} followed={@followed}/>
}
