// The staff's list of the answers that are due for a check.
import extra/data_table/pagination { Pagination }
import ../../share/levels { Level }
import ../../src/due_list { DueRow }
import ./check_views { LastCheck }
import ./connection { OldLevelWarning }
import ./desk_layout { DeskLayout }
import ./level_views { LevelBadge }
import ./still_holds { StillHolds }
import ./stops/places { places }
import ./stops/unread_changes

view DueScreen(edit level: Level? = none, edit page: Int = 1) at "/desk/due" in DeskLayout {
  live due = await Server.due_list.list(@level, @page)
  live memory = places(@due.rows.map(row => (row.check.level, copy row.answer)))

  <title>"Due for a check"</title>
  <OldLevelWarning bulletin={@due.bulletin}/>
  <header>
    <hgroup>
      <h1 id="due" tabindex="-1">"Due for a check"</h1>
      <p>
        <span role="status" class="total">{@due.total.with_noun("answer", "answers")}</span>
        if @due.bulletin is some(current) { " · The level is {current.level.title}" }
      </p>
    </hgroup>
    <select class="due-level" aria-label="Level" value={edit @level} on.change={@page = 1}>
      <option value="">"All levels"</option>
      for choice in Level.all { <option value={choice.name}>{choice.title}</option> }
    </select>
  </header>
  if @due.total == 0 {
    if @level is some(level) {
      <p class="empty">"No answer for {level.title} is due for a check."</p>
    } else {
      <p class="empty">"No answer is due for a check."</p>
    }
  }
  <ol class="stack due-list">
    // allow(old-index): the place only shows that a row has moved, and nothing is found by it.
    for place, row in @due.rows key key_of(row) {
      <li><DueCard row={row} place={place} memory={@memory}/></li>
    }
  </ol>
  if @due.page_count > 1 {
    <Pagination
      page={@due.page}
      page_count={@due.page_count}
      on.change={
        @page = value
        Window.focus("due")
      }
    />
  }
}

fn key_of(row: DueRow) -> Text { "{row.answer.question.id} {row.check.level.name}" }

view DueCard(row: DueRow, place: Int, memory: places) {
  live level = row.check.level
  live changes = unread_changes.tracker(
    row.answer,
    start: memory.row_start(@level, row.answer),
    on.read: memory.remember(@level, value),
  )

  <article class="card entry">
    <div class="entry-foot">
      <h2 class="written">{row.answer.question.wording}</h2>
      <LevelBadge level={@level}/>
    </div>
    <div class="answer level-{@level.name}"><p class="written">{row.answer.content.text}</p></div>
    <div><LastCheck check={row.check}/></div>
    <div class="row">
      <StillHolds
        changes={@changes}
        chosen={[@level]}
        place={place}
        aria-label="Still holds for {@level.title}: {row.answer.question.wording}"
      />
      <a
        class="button small"
        href="/desk/questions/{row.answer.question.id}"
        aria-label="Edit for {@level.title}: {row.answer.question.wording}"
      >
        "Edit"
      </a>
      <small class="muted end followers">{row.followers.with_noun("follower", "followers")}</small>
    </div>
  </article>
}
