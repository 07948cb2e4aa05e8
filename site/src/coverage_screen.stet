// Every question on the board, and which levels it has an answer for.
import fields
import icons { Icon }
import extra/data_table { DataTable }
import ../../share/levels { Level }
import ../../src/coverage { Coverage }
import ../../src/tidying
import ./desk_layout { DeskLayout }
import ./tidying_views { TakenDownList }

data Row { id: Text, text: Text, topic: Text, followers: Int, missing: List<Level> }

Row is fields.Fields

fn Row.new(question: Coverage) -> Row {
  Coverage { id, text, topic, followers, missing } = question
  Row { id, text, topic: topic.title, followers, missing }
}

fn columns() -> List<data_table.Column> {
  details: List<data_table.Column> = [
    data_table.column("text", "Question", cell_class: "wrap"),
    data_table.column("topic", "Topic", filter: true),
    data_table.column("followers", "Followers"),
  ]

  details + Level.all.map(level => data_table.column(level.name, level.title, has_data: false))
}

view CoverageScreen() at "/desk/questions" in DeskLayout {
  live questions = await Server.coverage.list()
  live taken_down = await Server.tidying.taken_down()
  live rows = @questions.map(question => Row(question))
  live table = data_table.table(@rows, row => row.id, columns())

  <title>"All questions"</title>
  <hgroup>
    <h1>"All questions"</h1>
    <p>"Which levels each one has an answer for."</p>
  </hgroup>
  <DataTable table={@table} label="Questions and levels" empty="Nobody has asked a question yet.">
    view cell(row, field) {
      if Level.from_name(field) is some(level) {
        <LevelCell row={row} level={level}/>
      } else if field == "text" {
        <a class="written question-link" href="/desk/questions/{row.id}">{row.text}</a>
      } else {
        "{@table.cell_text(row, field)}"
      }
    }
  </DataTable>
  if not @taken_down.is_empty() { <TakenDownList taken_down={@taken_down}/> }
}

view LevelCell(row: Row, level: Level) {
  if row.missing.has(level) {
    <a
      class="cover is-missing"
      href="/desk/questions/{row.id}?level={level.name}"
      aria-label="Write for {level.title}: {row.text}"
    >
      "Write"
    </a>
  } else {
    <span class="cover level-{level.name}"><Icon name={icons.check}/>"Ready"</span>
  }
}
