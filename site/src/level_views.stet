// How a level is drawn. Its name always goes with its color.
import widgets/relative_time { RelativeTime }
import ../../share/levels { Level }
import ../../src/alert { Bulletin }
import ./connection { OldLevelWarning }

pub view LevelBadge(level: Level) {
  <span class="level-badge level-{level.name}">{level.title}</span>
}

pub view LevelBanner(bulletin: Bulletin?) {
  <OldLevelWarning bulletin={bulletin}/>
  if bulletin is some(current) {
    <div
      class="banner level-{current.level.name}"
      class.level-unknown={connection.may_be_old(bulletin)}
    >
      <Volcano level={current.level}/>
      <div>
        <p class="eyebrow">
          if connection.may_be_old(bulletin) {
            "Last known level"
          } else {
            "Alert level {current.level.number()} of {Level.all.size}"
          }
        </p>
        <p class="banner-title" role="status">{current.level.title}</p>
        <p>{current.level.meaning()}</p>
        if not current.note.is_blank() { <p class="written banner-note">{current.note}</p> }
        <small>
          "Recorded "
          <RelativeTime at={current.recorded_at} is_past={true}/>
          " by {current.officer}"
        </small>
      </div>
    </div>
  } else {
    <div class="banner level-unknown">
      <Volcano level={none}/>
      <div>
        <p class="eyebrow">"Alert level"</p>
        <p class="banner-title">"Not recorded yet"</p>
        <p>"Answers will appear once the duty officer has recorded the level."</p>
      </div>
    </div>
  }
}

// At the foot and the top of each band. The slope steepens toward the crater.
const half_widths = [(60, 41), (39, 27), (26, 18), (17, 12)]

// A cone with a band for each level, which fills from the foot up to this one.
view Volcano(level: Level?) {
  live filled = level?.number() else 0

  <svg class="volcano" viewBox="0 0 120 104" aria-hidden="true">
    for band in 0..Level.all.size {
      (wide, narrow, foot) = (half_widths[band].0, half_widths[band].1, 102 - band * 15)
      <polygon
        class.filled={band < @filled}
        points="{60 - wide},{foot} {60 + wide},{foot} {60 + narrow},{foot - 13} {60 - narrow},{foot - 13}"
      />
    }
    for puff in 1..Level.all.size {
      <circle
        class.filled={puff < @filled}
        cx={56 + puff * puff * 4}
        cy={45 - puff * 10}
        r={2 + puff * 3}
      />
    }
  </svg>
}
