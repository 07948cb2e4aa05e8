// The public screens' list of questions.
import ../../src/alert { Bulletin }
import ../../src/board { Entry }
import ./connection
import ./entry_card { EntryCard }
import ./follow_button { FollowButton }

// `bulletin` is the one that came with the entries.
pub view EntryList(entries: [Entry], bulletin: Bulletin?, followed: List<Text>?) {
  <div class="stack">
    for entry in entries {
      <EntryCard entry={entry} may_be_old={connection.may_be_old(bulletin)}>
        <FollowButton entry={entry} followed={followed}/>
      </EntryCard>
    }
  </div>
}
