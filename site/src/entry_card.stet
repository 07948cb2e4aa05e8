// A question as the public sees it.
import icons { Icon }
import widgets/relative_time { RelativeTime }
import ../../src/access { ShownEarlierWords, ShownAnswer }
import ../../src/board { Entry }

// `children` are the buttons beside the question.
pub view EntryCard(
  entry: Entry,
  may_be_old: Bool,
  earlier_words: ShownEarlierWords? = none,
  children: view(),
) {
  <article class="card entry">
    <h2 class="written"><a href="/questions/{entry.id}">{entry.text}</a></h2>
    if entry.answer is some(answer) {
      if may_be_old {
        <OldAnswer answer={answer} earlier_words={earlier_words}/>
      } else {
        <AnswerPanel answer={answer}/>
        <EarlierWordsFold earlier_words={earlier_words}/>
      }
    } else {
      <p class="awaiting"><Icon name={icons.hourglass}/>"This question awaits an answer."</p>
    }
    <div class="entry-foot">
      <small class="muted"><EntryDetails entry={entry}/></small>
      children()
    </div>
  </article>
}

pub view EntryDetails(entry: Entry) {
  "{entry.topic.title} · asked " <RelativeTime at={entry.asked_at} is_past={true}/>
  " · " <span class="followers">{entry.followers.with_noun("follower", "followers")}</span>
}

// An answer names its level, so that it still makes sense in a screenshot or a printout.
view AnswerPanel(answer: ShownAnswer) {
  <div class="answer level-{answer.level.name}">
    <p class="written">{answer.text}</p>
    <small>
      <strong>"Answer for {answer.level.title}"</strong>
      " · {answer.author} · "
      <RelativeTime at={answer.saved_at} is_past={true}/>
    </small>
    if answer.confirmed is some(check) {
      <small class="checked-by">
        "Checked by {check.checker} · " <RelativeTime at={check.checked_at} is_past={true}/>
      </small>
    }
    if answer.has_level_been_higher {
      <p class="hint caution">
        <Icon name={icons.triangle_alert}/>
        "The level has been higher since this answer was last checked."
      </p>
    }
  </div>
}

// This has no level's color, and warns before its words, so that nobody takes them for advice.
view EarlierWordsFold(earlier_words: ShownEarlierWords?) {
  earlier = earlier_words else return

  <details class="earlier-words">
    <summary>"What this answer said before"</summary>
    <div>
      <p><strong>"This has been replaced."</strong></p>
      <p class="written">{earlier.text}</p>
      <small>"{earlier.author} · " <RelativeTime at={earlier.saved_at} is_past={true}/></small>
    </div>
  </details>
}

// This is folded away and not removed, since someone with no signal may still need its directions.
view OldAnswer(answer: ShownAnswer, earlier_words: ShownEarlierWords?) {
  <details>
    <summary>"Show the answer for {answer.level.title}, which may no longer hold"</summary>
    <AnswerPanel answer={answer}/>
    <EarlierWordsFold earlier_words={earlier_words}/>
  </details>
}
