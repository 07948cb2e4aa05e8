// What each level means, and when the level was recorded.
import locale
import ../../share/levels { Level }
import ../../src/alert { Bulletin }
import ./connection { OldLevelWarning }
import ./layout { Layout }
import ./level_views { LevelBadge }

view LevelsScreen() at "/levels" in Layout {
  live history = await Server.alert.history()

  <title>"Alert levels"</title>
  <OldLevelWarning bulletin={@history.first()}/>
  <hgroup>
    <h1>"Alert levels"</h1>
    <p>"The duty officer records the level by hand. When it changes, so do the answers."</p>
  </hgroup>
  <Scale current={@history.first()?.level} may_be_old={connection.may_be_old(@history.first())}/>
  <h2>"Recent history"</h2>
  if @history.is_empty() { <p class="empty">"No alert level has been recorded yet."</p> }
  <ol class="list history">
    for bulletin in @history { <HistoryRow bulletin={bulletin}/> }
  </ol>
}

view Scale(current: Level?, may_be_old: Bool) {
  <ol class="scale">
    for level in Level.all {
      <li class="level-tile level-{level.name}" aria-current={if current == level { "true" }}>
        <small>
          "Level {level.number()}"
          if current == level {
            if may_be_old { " · last known" } else { " · in force now" }
          }
        </small>
        <h3>{level.title}</h3>
        <p>{level.meaning()}</p>
      </li>
    }
  </ol>
}

view HistoryRow(bulletin: Bulletin) {
  <li>
    <LevelBadge level={bulletin.level}/>
    <div>
      if not bulletin.note.is_empty() { <p class="written">{bulletin.note}</p> }
      <small>"{locale.date_time(bulletin.recorded_at)} · {bulletin.officer}"</small>
    </div>
  </li>
}
