// The questions that this person follows.
import ../../src/following
import ./entry_list { EntryList }
import ./layout { Layout }
import ./level_views { LevelBanner }

view FollowingScreen() at "/following" in Layout {
  live shown = await Server.following.list()
  live followed = await Server.following.ids()
  live wants_mail =
    Server.following.choose_mail.pending.last()?.args.wants_mail else @shown.wants_mail

  <title>"Following"</title>
  <LevelBanner bulletin={@shown.bulletin}/>
  <header>
    <h1>"Questions you follow"</h1>
    <label>
      <input
        type="checkbox"
        role="switch"
        checked={@wants_mail}
        on.change={Server.following.choose_mail(checked)}
      />
      "Email me about changes"
    </label>
  </header>
  if @shown.entries.is_empty() {
    <p class="empty">
      "Follow the questions that matter to you. Scientists see the most followed first."
    </p>
  }
  <EntryList entries={@shown.entries} bulletin={@shown.bulletin} followed={@followed}/>
}
