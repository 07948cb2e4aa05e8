// A question as the public sees it.
import icons { Icon }
import widgets/relative_time { RelativeTime }
import ../../src/board { Entry }

pub view EntryCard(entry: Entry) {
  <article class="card entry">
    <header>
      <div>
        <h2 class="written"><a href="/questions/{entry.id}">{entry.text}</a></h2>
        <small class="muted">
          "{entry.topic.title} · asked " <RelativeTime at={entry.asked_at} is_past={true}/>
        </small>
      </div>
    </header>
    <p class="awaiting"><Icon name={icons.hourglass}/>"This question awaits an answer."</p>
  </article>
}
