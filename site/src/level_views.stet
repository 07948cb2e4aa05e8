// How a level is drawn. Its name always goes with its color.
import ../../share/levels { Level }

pub view LevelBadge(level: Level) {
  <span class="level-badge level-{level.name}">{level.title}</span>
}
