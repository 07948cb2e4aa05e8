// Compares the real server with a plain grid of texts, after each of a run of generated steps.
import calls { Edit, Seen }
import server/scenarios { TestClient, anonymous }
import ../share/levels { Level }
import ./account { signed_in }
import ./alert { set_level }
import ./answer_sheet { Content }
import ./answers { as_read, saved_answers, write_answer }
import ./board
import ./coverage
import ./main { play }
import ./questions { asked }

// An answer is picked by one of its levels. Two ticks may be of the same level.
type Step =
  | record(level: Level)
  | add(tick: Level, other_tick: Level)
  | rewrite(picked: Level, tick: Level)
  | split_off(picked: Level)
  | delete(picked: Level)

// Cells with the same `group` belong to one answer.
data Cell { text: Text, group: Int }
data Model { level: Level? = none, cells: Map<Level, Cell> = Map() }

fn Model.apply(edit self, step: Step, turn: Int) {
  written = Cell { text: "Answer {turn}", group: turn }
  match step {
    :record(level) => @level = level
    :add(tick, other_tick) => {
      if @cells.has(tick) or @cells.has(other_tick) { return }
      for level in [tick, other_tick] { @cells[level] = written }
    }
    :rewrite(picked, tick) => {
      group = @cells.get(picked)?.group else return
      if @cells.get(tick) is some(cell) and cell.group != group { return }
      @cells.retain((_, cell) => cell.group != group)
      @cells[tick] = written
    }
    :split_off(picked) => if edit @cells.get(picked) is some(cell) { cell.group = turn }
    :delete(picked) => {
      group = @cells.get(picked)?.group else return
      @cells.retain((_, cell) => cell.group != group)
    }
  }
}

fn send_step(admin: TestClient, id: Str, step: Step, turn: Int) {
  match step {
    :record(level) => set_level(admin, level)
    :add(tick, other_tick) => write_answer(admin, id, "Answer {turn}", [tick, other_tick])
    :rewrite(picked, tick) => {
      saved = pick(admin, id, picked) else return
      change = Edit.of(saved.content, Content { text: "Answer {turn}", levels: [tick] })
      _ = admin.send(Server.answers.update(as_read(id), saved.number, change))
    }
    :split_off(picked) => {
      saved = pick(admin, id, picked) else return
      admin.send(Server.answers.split_off(Seen.of(saved), picked))
    }
    :delete(picked) => {
      saved = pick(admin, id, picked) else return
      admin.send(Server.answers.delete(Seen.of(saved)))
    }
  }
}

fn pick(admin: TestClient, id: Str, level: Level) -> answers.SavedAnswer? {
  saved_answers(admin, id).first_where(it => it.content.levels.has(level))
}

test "the public answer and the staff's list match a plain model" (steps: List<Step>)
    with scenarios {
  set_time_limit(5m)
  play(() => {
    admin = signed_in("admin")
    id = asked(admin, "Trail?")
    var model = Model {}
    for turn, step in steps {
      model.apply(step, turn)
      send_step(admin, id, step, turn) catch refusal { expect refusal.kind is :invalid }

      shown = anonymous().send(Server.board.one(id)).entry.answer
      level = model.level else {
        expect shown is none
        continue
      }

      expect shown?.text == model.cells.get(level)?.text
      has_gap = Level.all.any(it => (Int(it) - Int(level)).abs() == 1 and not model.cells.has(it))
      expect has_gap == (admin.send(Server.coverage.readiness()).unanswered_after_a_step.size == 1)
    }
  })
}
