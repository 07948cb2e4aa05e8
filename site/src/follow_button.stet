import icons { Icon }
import ../../src/board { Entry }
import ../../src/following

// `followed` has the ids of the questions that this person follows, and is none for a visitor.
pub view FollowButton(entry: Entry, followed: List<Text>?) {
  live is_following =
    Server.following.set.pending_for(entry.id)?.is_following else (followed?.has(entry.id) == true)

  if followed is none {
    <a class="button small" href="/sign-in?question={entry.id}" aria-label="Follow: {entry.text}">
      <Icon name={icons.bell}/>
      "Follow"
    </a>
  } else {
    word = if @is_following { "Following" } else { "Follow" }
    <button
      class="small"
      aria-label="{word}: {entry.text}"
      aria-pressed={@is_following}
      on.click={Server.following.set(entry.id, not @is_following)}
    >
      <Icon name={if @is_following { icons.check } else { icons.bell }}/>
      {word}
    </button>
  }
}
