// The public screens' list of questions.
import ../../src/access { ShownEarlierWords }
import ../../src/alert { Bulletin }
import ../../src/board { Entry }
import ./connection
import ./entry_card { EntryCard }
import ./follow_button { FollowButton }

// `bulletin` is the one that came with the entries. `earlier_words` is for a question's own page,
// which has just one entry.
pub view EntryList(
  entries: [Entry],
  bulletin: Bulletin?,
  followed: List<Text>?,
  earlier_words: ShownEarlierWords? = none,
) {
  <div class="stack">
    for entry in entries {
      <EntryCard
        entry={entry}
        may_be_old={connection.may_be_old(bulletin)}
        earlier_words={earlier_words}
      >
        <FollowButton entry={entry} followed={followed}/>
      </EntryCard>
    }
  </div>
}
