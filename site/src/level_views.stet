// How a level is drawn. Its name always goes with its color.
import widgets/relative_time { RelativeTime }
import ../../share/levels { Level }
import ../../src/alert { Bulletin }

pub view LevelBadge(level: Level) {
  <span class="level-badge level-{level.name}">{level.title}</span>
}

pub view LevelBanner(bulletin: Bulletin?) {
  if bulletin is some(current) {
    <div class="banner level-{current.level.name}">
      <Volcano level={current.level}/>
      <div>
        <p class="eyebrow">"Alert level {current.level.number()} of {Level.all.size}"</p>
        <p class="banner-title" role="status">{current.level.title}</p>
        <p>{current.level.meaning()}</p>
        if not current.note.is_blank() { <p class="written banner-note">{current.note}</p> }
        <small>
          "Recorded "
          <RelativeTime at={current.recorded_at} is_past={true}/>
          " by {current.officer}"
        </small>
      </div>
    </div>
  } else {
    <div class="banner level-unknown">
      <Volcano level={none}/>
      <div>
        <p class="eyebrow">"Alert level"</p>
        <p class="banner-title">"Not recorded yet"</p>
        <p>"Answers will appear once the duty officer has recorded the level."</p>
      </div>
    </div>
  }
}

// A cone with a band for each level, which fills from the foot up to this one.
view Volcano(level: Level?) {
  live filled = level?.number() else 0

  <svg class="volcano" viewBox="0 0 120 104" aria-hidden="true">
    for band in 0..Level.all.size {
      (left, right, foot) = (2 + band * 12, 118 - band * 12, 102 - band * 17)
      <polygon
        class.filled={band < @filled}
        points="{left},{foot} {right},{foot} {right - 10},{foot - 14} {left + 10},{foot - 14}"
      />
    }
    for puff in 1..@filled {
      <circle class="filled" cx={57 + puff * puff * 4} cy={37 - puff * 8} r={1 + puff * 3}/>
    }
  </svg>
}
