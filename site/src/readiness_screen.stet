// The staff's list of the questions that would go unanswered if the level moved one step.
import widgets/tabs
import ../../share/levels { Level }
import ../../src/due_list
import ../../src/coverage { Coverage, Readiness }
import ./connection { OldLevelWarning }
import ./desk_layout { DeskLayout }
import ./level_views { LevelBadge }

table Outlook | title: Str {
  either_way  | "Either way"
  up          | "Step up"
  down        | "Step down"
  now         | "Right now"
}

// The levels to look at. There's none above the highest, or below the lowest.
fn Outlook.levels_from(self, current: Level) -> List<Level> {
  Level.all.filter(level => match self {
    :either_way => current.above() == level or current.below() == level
    :up => current.above() == level
    :down => current.below() == level
    :now => current == level
  })
}

fn Outlook.questions(self, readiness: Readiness, current: Level) -> List<Coverage> {
  if self is :now { return readiness.unanswered_now }
  wanted = @levels_from(current)
  readiness.unanswered_after_a_step.filter(it => wanted.any(level => it.missing.has(level)))
}

view ReadinessScreen(edit outlook: Outlook = :either_way) at "/desk" in DeskLayout {
  live readiness = await Server.coverage.readiness()
  live due_counts = await Server.due_list.counts()

  <title>"Readiness"</title>
  <OldLevelWarning bulletin={@readiness.bulletin}/>
  <hgroup>
    <h1>"Ready for the next level?"</h1>
    <p>"What would go unanswered if the level moved one step, with the most followed first."</p>
  </hgroup>
  if @readiness.bulletin?.level is some(current) {
    <Totals readiness={@readiness} due_counts={@due_counts} current={current}/>
    <tabs.Tabs
      id="outlook"
      aria-label="Which way the level moves"
      items={Outlook.all.filter(it => not it.levels_from(current).is_empty())}
      selected={@outlook}
      on.select={@outlook = value}
    >
      view label(choice) { {choice.title} }
    </tabs.Tabs>
    <tabs.Panel id="outlook">
      <GapList
        questions={@outlook.questions(@readiness, current)}
        wanted={@outlook.levels_from(current)}
      />
    </tabs.Panel>
  } else {
    <p class="empty">"This list will appear once the duty officer has recorded a level."</p>
  }
}

view Totals(readiness: Readiness, due_counts: [Int], current: Level) {
  <ul class="scale totals">
    for outlook in [Outlook.down, Outlook.now, Outlook.up] {
      level = outlook.levels_from(current).first() else continue
      <li class="level-tile level-{level.name}">
        <small>"{outlook.title}: " <b>{level.title}</b></small>
        <p><strong>"{outlook.questions(readiness, current).size}"</strong> " unanswered"</p>
        <a class="due-count" href="/desk/due?level={level.name}">
          "{due_counts[Int(level)]} due for a check"
        </a>
      </li>
    }
  </ul>
}

view GapList(questions: [Coverage], wanted: [Level]) {
  if wanted.is_empty() {
    <p class="empty">"The level can't move any further that way."</p>
  } else if questions.is_empty() {
    <p class="empty">"Every question has an answer for {levels.in_words(wanted)}."</p>
  }
  <ol class="list gaps">
    for question in questions {
      <li>
        <p class="count">
          <strong>"{question.followers}"</strong>
          <small>"following"</small>
        </p>
        <div>
          <a class="written question-link" href="/desk/questions/{question.id}">{question.text}</a>
          <small>{question.topic.title}</small>
        </div>
        for level in wanted if question.missing.has(level) {
          <a
            class="button small"
            href="/desk/questions/{question.id}?level={level.name}"
            aria-label="Answer for {level.title}: {question.text}"
          >
            "Answer for"
            <LevelBadge level={level}/>
          </a>
        }
      </li>
    }
  </ol>
}
