// Compares the real server with a plain model of the whole board, after each of a run of steps.
// The model is written from SPEC.md and NOTES.md, and calls none of the server's code.
import calls { Edit, Seen }
import random
import server/scenarios { TestClient, anonymous, checkpoint, kill, move_clock, start, wait }
import ../share/answer_content { Content }
import ../share/as_read { AnswerAsRead, QuestionAsRead }
import ../share/levels { Level }
import ../share/reasons { Reason }
import ./account { joined, signed_in }
import ./answers
import ./board { Entry }
import ./checks
import ./coverage { Coverage }
import ./due_list
import ./following
import ./helpers/deeds { asked, confirm, merge, retick, reticking, rewrite, set_level, split_off }
import ./main { play }
import ./people { invited }
import ./questions { Wording }
import ./tidying
import ./workbench

// Ann is a resident, and the others are scientists.
type Person = sam | tia | ann

// Two wordings are the same if their subjects are.
type Subject = trail | water | ash | ferry | school | roof
data Words { subject: Subject, is_shouted: Bool = false }

fn Words.text(self) -> Text {
  if @is_shouted { " {@subject.name.upper_ascii()} " } else { "{@subject.name}?" }
}

// Picks a question by its place in the order of asking, going round if there are fewer.
type Pick = Int where 0 <= it <= 5

// Each limit can be met exactly, or missed by an hour. A whole run takes less than one more.
table Pause                | hours: Int {
  an_hour                  | 1
  nearly_a_day             | 23
  six_days                 | 144
  twenty_three_days        | 552
  a_hundred_and_fifty_days | 3_600
}

// An answer is picked by one of its levels. Two ticks may be of the same level.
type Step =
  | record(level: Level)
  | ask(by: Person, words: Words)
  | restart
  | pause(length: Pause)
  | on_question(by: Person, pick: Pick, action: Action)

type Action =
  | follow(is_following: Bool)
  | add(tick: Level, other_tick: Level)
  | rewrite(picked: Level, tick: Level, other_tick: Level)
  | retick(picked: Level, tick: Level, other_tick: Level)
  | split_off(picked: Level)
  | delete(picked: Level)
  | confirm(picked: Level, other: Level)
  | reword(words: Words)
  | take_down
  | put_back
  | merge(into: Pick)

// ## The model

// The server works out what has happened since a check. Here it's marked as it happens.
data Mark {
  checker: Person,
  hour: Int,
  confirmed_under: Words? = none,
  has_risen: Bool = false,
  is_reworded: Bool = false,
}

// Cells with the same `group` belong to one answer.
data Cell {
  text: Text,
  author: Person,
  group: Int,
  mark: Mark,
  said_before: (Text, Person)? = none,
}

data Card {
  words: Words,
  asker: Person,
  asked_hour: Int,
  followers: Set<Person> = Set(),
  cells: Map<Level, Cell> = Map(),
  is_down: Bool = false,
  merged_into: Int? = none,
}

fn Card.is_listed(self) -> Bool { not @is_down and @merged_into is none }

// A question is known by its place in `cards`. `mails` has a person for each mail that they're due.
data Model {
  hour: Int = 0,
  level: Level? = none,
  level_hour: Int = 0,
  cards: List<Card> = [],
  mails: List<Person> = [],
}

fn Model.kept(self, place: Int) -> Int {
  if @cards[place].merged_into is some(next) { @kept(next) } else { place }
}

// The places of the questions that these words lead to.
fn Model.leads(self, words: Words) -> List<Int> {
  var places = List<Int>()
  for place, card in @cards {
    if card.words.subject == words.subject { places.push(@kept(place)) }
  }

  places
}

fn Model.shown(self, place: Int) -> Cell? { @cards[place].cells.get(try @level) }

// The most followed come first, and the oldest among equals.
fn Model.listed(self) -> List<Int> {
  var places = List<Int>()
  for count in reverse 0..=Person.all.size {
    for place, card in @cards {
      if card.is_listed() and card.followers.size == count { places.push(place) }
    }
  }

  places
}

fn Model.reasons(self, level: Level, mark: Mark) -> List<Reason> {
  var found = List<Reason>()
  if mark.has_risen { found.push(:level_rose) }
  if mark.is_reworded { found.push(:reworded) }
  if @hour - mark.hour >= 180 * 24 { found.push(:too_old) }
  limit = [Int.max_value(), 30 * 24, 7 * 24, 24][Int(level)]
  if @level == level and @hour - mark.hour >= limit and @hour - @level_hour >= limit {
    found.push(:long_in_force)
  }

  found
}

// The places and levels of the due answers, in the list's order.
fn Model.due(self) -> List<(Int, Level)> {
  var rows = List<(Int, Level)>()
  (now, next) = (Level.all.filter(it => it == @level), neighbors(@level))
  for group in [now, next, Level.all.filter(it => not now.has(it) and not next.has(it))] {
    for place in @listed() {
      for level in group {
        cell = @cards[place].cells.get(level) else continue
        if not @reasons(level, cell.mark).is_empty() { rows.push((place, level)) }
      }
    }
  }

  rows
}

fn Model.mark_rise(edit self, to: Level) {
  for edit card in @cards {
    for level in Level.all[..Int(to)] {
      if edit card.cells.get(level) is some(cell) { cell.mark.has_risen = true }
    }
  }
}

// Returns whether the step is accepted.
fn Model.apply(edit self, step: Step, turn: Int) -> Bool {
  match step {
    :record(level) => {
      for person in Person.all {
        is_following = @cards.any(card => card.followers.has(person))
        if is_following and @level != level { @mails.push(person) }
      }

      if @level is some(was) and was.number() < level.number() { @mark_rise(level) }
      if @level != level { @level_hour = @hour }
      @level = level
      true
    }
    :ask(by, words) => @ask(by, words)
    :restart => true
    :pause(length) => {
      @hour += length.hours
      true
    }
    :on_question(by, pick, action) => {
      place = pick % @cards.size
      text_before = copy @shown(place)?.text
      is_accepted = @act(by, place, action, turn)
      if @shown(place)?.text != text_before {
        for person in copy @cards[place].followers { @mails.push(person) }
      }

      is_accepted
    }
  }
}

fn Model.ask(edit self, by: Person, words: Words) -> Bool {
  for place in @leads(words) {
    if @cards[place].is_listed() { return @act(by, place, :follow(true), 0) }
  }

  if not @leads(words).is_empty() { return false }
  asked_today = @cards.count(card => card.asker == by and @hour - card.asked_hour < 24)
  if by is :ann and asked_today == 10 { return false }
  @cards.push(Card { words, asker: by, asked_hour: @hour, followers: Set.of([by]) })
  true
}

fn Model.act(edit self, by: Person, place: Int, action: Action, turn: Int) -> Bool {
  if action is :follow(is_following) {
    kept = @kept(place)
    edit card = @cards[kept]
    if is_following and card.is_down { return false }
    if is_following { card.followers.add(by) } else { _ = card.followers.swap_remove(by) }
    return true
  }

  if by is :ann { return false }
  if action is :put_back { return replace(edit @cards[place].is_down, false) }
  if not @cards[place].is_listed() { return false }
  if action is :reword(words) { return @reword(place, words) }
  if action is :merge(into) { return @merge(place, into % @cards.size) }
  mark = Mark { checker: by, hour: @hour }
  written = Cell { text: "Answer {turn}", author: by, group: turn, mark }
  group_on_show = copy @shown(place)?.group
  @cards[place].change(action, written, group_on_show)
}

fn Model.reword(edit self, place: Int, words: Words) -> Bool {
  if @leads(words).any(other => other != place) { return false }
  edit card = @cards[place]
  if card.words.subject != words.subject {
    for _, edit cell in card.cells { cell.mark.is_reworded = true }
  }

  card.words = words
  true
}

fn Model.merge(edit self, place: Int, kept: Int) -> Bool {
  if kept == place or not @cards[kept].is_listed() or @cards[place].cells.size > 0 { return false }
  for person in replace(edit @cards[place].followers, Set()) {
    if @shown(kept) is not none and not @cards[kept].followers.has(person) { @mails.push(person) }
    @cards[kept].followers.add(person)
  }

  @cards[place].merged_into = kept
  true
}

fn Card.change(edit self, action: Action, written: Cell, group_on_show: Int?) -> Bool {
  match action {
    :add(tick, other_tick) => @write([tick, other_tick], written)
    :rewrite(picked, tick, other_tick) => {
      group = @cells.get(picked)?.group else return false
      before = copy @cells
      if not @write([tick, other_tick], Cell { ..written, group }) { return false }
      for level, edit cell in @cells {
        if cell.group == group and group == group_on_show and before.get(level) is some(was) {
          cell.said_before = (was.text, was.author)
        }
      }

      true
    }
    :retick(picked, tick, other_tick) => {
      cell = copy (@cells.get(picked) else return false)
      @write([tick, other_tick], Cell { ..written, text: cell.text, group: cell.group })
    }
    :split_off(picked) => {
      cell = copy (@cells.get(picked) else return false)
      if @cells.count((_, other) => other.group == cell.group) == 1 { return false }
      @cells[picked] = Cell { ..cell, group: written.group }
      true
    }
    :delete(picked) => {
      group = @cells.get(picked)?.group else return false
      @cells.retain((_, cell) => cell.group != group)
      true
    }
    :confirm(picked, other) => {
      group = @cells.get(picked)?.group else return false
      if @cells.get(other)?.group != group { return false }
      for level, edit cell in @cells {
        if level == picked or level == other {
          cell.mark = Mark { ..written.mark, confirmed_under: @words }
        }
      }

      true
    }
    :take_down => not replace(edit @is_down, true)
    else => panic("the model has dealt with the other actions")
  }
}

// Gives the cell's group just these levels. One that has those words already keeps its author, its
// mark and what it said before.
fn Card.write(edit self, ticks: [Level], written: Cell) -> Bool {
  if @cells.any((level, cell) => ticks.has(level) and cell.group != written.group) { return false }
  @cells.retain((level, cell) => cell.group != written.group or ticks.has(level))
  for level in ticks {
    if @cells.get(level)?.text != written.text { @cells[level] = written }
  }

  true
}

// ## The server

// `answers` are a question's as staff last saw them. A screen keeps those after a take-down.
data Screen { question: QuestionAsRead, answers: List<AnswerAsRead> = [] }
data Town { officer: TestClient, people: List<TestClient>, screens: List<Screen> = [] }

fn Town.client(self, person: Person) -> TestClient { @people[Int(person)] }

// Returns false if the step is refused, or if there's no answer to pick.
fn Town.send(edit self, step: Step, turn: Int) -> Bool {
  match step {
    :record(level) => set_level(@officer, level)
    :ask(by, words) => {
      id = asked(@client(by), words.text()) catch refusal { return is_fair(refusal) }
      if not @screens.any(screen => screen.question.id == id) {
        @screens.push(Screen {
          question: QuestionAsRead { id, wording: words.text(), rewordings: 0 },
        })
      }
    }
    :restart => {
      kill()
      start([])
    }
    :pause(length) => {
      move_clock(1h * length.hours)

      // Their sessions may have ended.
      @officer = signed_in("admin")
      @people = Person.all.map(person => signed_in(person.name))
    }
    :on_question(by, pick, action) => {
      return @act(@client(by), @screens[pick % @screens.size], action, turn) catch refusal {
        is_fair(refusal)
      }
    }
  }

  true
}

// A broken rule or a panic also refuses a call, but isn't a fair way to.
fn is_fair(refusal: calls.CallError) -> Bool {
  expect refusal.kind is :invalid | :forbidden | :not_found
  false
}

fn Town.act(self, client: TestClient, screen: Screen, action: Action, turn: Int) -> Bool {
  (id, question) = (screen.question.id, Seen.of(screen.question))
  match action {
    :follow(is_following) => client.send(Server.following.set(id, is_following))
    :add(tick, other_tick) => {
      content = Content { text: "Answer {turn}", levels: [tick, other_tick] }
      client.send(Server.answers.add(question, content))
    }
    :rewrite(picked, tick, other_tick) => {
      saved = screen.answer_for(picked) else return false
      change = Edit.of(saved.content, Content { text: "Answer {turn}", levels: [tick, other_tick] })
      _ = client.send(Server.answers.update(question, saved.number, change))
    }
    :retick(picked, tick, other_tick) => {
      saved = screen.answer_for(picked) else return false
      _ = client.send(reticking(saved, [tick, other_tick]))
    }
    :split_off(picked) => {
      saved = screen.answer_for(picked) else return false
      client.send(Server.answers.split_off(Seen.of(saved), picked))
    }
    :delete(picked) => {
      saved = screen.answer_for(picked) else return false
      client.send(Server.answers.delete(Seen.of(saved)))
    }
    :confirm(picked, other) => {
      seen = screen.answer_for(picked) else return false
      client.send(Server.checks.confirm(Seen.of(seen), [picked, other]))
    }
    :reword(words) => {
      wording = Wording { text: screen.question.wording, topic: :other }
      change = Edit.of(wording, Wording { ..wording, text: words.text() })
      _ = client.send(Server.tidying.reword(id, change))
    }
    :take_down => client.send(Server.tidying.take_down(question))
    :put_back => client.send(Server.tidying.put_back(id))
    :merge(into) => {
      kept = @screens[into % @screens.size].question
      client.send(Server.tidying.merge(question, kept.id, Seen.of(kept.wording)))
    }
  }

  true
}

fn Screen.answer_for(self, level: Level) -> AnswerAsRead? {
  @answers.first_where(it => it.content.levels.has(level))
}

// ## Comparing them

fn Town.expect_entries(self, found: [Entry], model: Model, places: [Int]) {
  expect found.map(it => it.id) == places.map(place => @screens[place].question.id)
  for i, entry in found {
    cell = model.shown(places[i])
    expect entry.text == model.cards[places[i]].words.text()
    expect entry.followers == model.cards[places[i]].followers.size
    expect entry.answer?.text == cell?.text and entry.answer?.author == cell?.author.name
    expect entry.answer?.has_level_been_higher == cell?.mark.has_risen
    is_confirmed = cell?.mark is some(mark)
      and mark.confirmed_under is some(words)
      and (not mark.is_reworded or words == model.cards[places[i]].words)
    expect entry.answer?.confirmed?.checker
      == if is_confirmed { cell?.mark.checker.name } else { none }
  }
}

fn Town.expect_due(self, model: Model) {
  (found, due) = (@officer.send(Server.due_list.list()), model.due())
  expect found.total == due.size and found.rows.size == min(20, due.size)
  for i, row in found.rows {
    (place, level) = due[i]
    cell = model.cards[place].cells.get(level) else panic("it's due")
    expect row.answer.question.id == @screens[place].question.id and row.check.level == level
    expect row.answer.content.text == cell.text and row.check.last.checker == cell.mark.checker.name
    expect row.check.reasons == model.reasons(level, cell.mark)
  }

  expect @officer.send(Server.due_list.counts())
    == Level.all.map(level => due.count(it => it.1 == level))
}

fn Town.expect_gaps(self, found: [Coverage], model: Model, wanted: [Level]) {
  places = model.listed().filter(place => wanted.any(it => not model.cards[place].cells.has(it)))
  expect found.map(it => it.id) == places.map(place => @screens[place].question.id)
  for i, question in found {
    card = model.cards[places[i]]
    expect question.followers == card.followers.size
    expect question.missing == Level.all.filter(level => not card.cells.has(level))
  }
}

table neighbors(level: Level?) -> List<Level> {
  none            => []
  some(:normal)   => [:advisory]
  some(:advisory) => [:normal, :watch]
  some(:watch)    => [:advisory, :warning]
  some(:warning)  => [:watch]
}

fn Town.expect_like(edit self, model: Model) {
  @expect_entries(anonymous().send(Server.board.list()).entries, model, model.listed())
  for person in Person.all {
    followed = model.listed().filter(place => model.cards[place].followers.has(person))
    @expect_entries(@client(person).send(Server.following.list()).entries, model, followed)
  }

  @expect_due(model)
  readiness = @officer.send(Server.coverage.readiness())
  expect readiness.bulletin?.level == model.level
  @expect_gaps(readiness.unanswered_after_a_step, model, neighbors(model.level))
  @expect_gaps(readiness.unanswered_now, model, Level.all.filter(it => it == model.level))

  for place, card in model.cards {
    (id, kept) = (copy @screens[place].question.id, model.kept(place))
    if model.cards[kept].is_down {
      expect anonymous().send(Server.board.one(id)) fails e and e.kind is :not_found
    } else {
      page = anonymous().send(Server.board.one(id))
      @expect_entries([page.entry], model, [kept])
      said_before = model.shown(kept)?.said_before
      expect page.earlier_words?.text == said_before.map(it => copy it.0)
      expect page.earlier_words?.author == said_before.map(it => it.1.name)
    }

    @screens[place].question.wording = card.words.text()
    if card.is_listed() {
      signed = @officer.send(Server.workbench.one(id)).answers
      @screens[place].answers = signed.map(it => copy it.as_read)
      for check in signed.flat_map(it => copy it.checks) {
        mark = card.cells.get(check.level)?.mark else panic("the model has no answer there")
        expect check.last.checker == mark.checker.name
        expect check.reasons == model.reasons(check.level, mark)
      }
    }

    for level in Level.all {
      expect @screens[place].answer_for(level)?.content.text == card.cells.get(level)?.text
    }
  }
}

// Each person first asks one question, so that there's always one to pick.
fn first_words(person: Person) -> Words { Words { subject: Subject.all[Int(person)] } }

fn expect_agreement(steps: [Step]) {
  play(() => {
    people = [invited("sam", :scientist).0, invited("tia", :scientist).0, joined("ann")]
    var town = Town { officer: signed_in("admin"), people }, model = Model {}
    opening = Person.all.map(person => Step.ask(person, first_words(person)))
    since = checkpoint()
    for turn, step in opening + steps {
      expect town.send(step, turn) == model.apply(step, turn)
      wait(2s)  // Mail goes out in this time.
      town.expect_like(model)
      for person in Person.all {
        sent = since.outgoing_calls("MAIL {person.name}@example.com")
        expect sent.size == model.mails.count(it => it == person)
      }
    }
  })
}

test "the board, the staff's lists and the mail match a plain model" (steps: List<Step>)
    with scenarios {
  set_time_limit(5m)
  expect_agreement(steps)
}

// Generated lists are short, and most of their steps are refused. This run is long, and mostly
// takes steps that the model accepts, so it gets to merges of merges and to full sheets.
test "a long and busy day matches the model too" (seed: u32) with scenarios {
  set_time_limit(5m)
  var rng = random.new(seed), steps = List<Step>(), model = Model {}
  for person in Person.all { _ = model.ask(person, first_words(person)) }
  while steps.size < 80 {
    step = draw_step(edit rng)
    if model.apply(step, steps.size) or rng.below(8) == 0 { steps.push(step) }
  }

  expect_agreement(steps)
}

// A busy day seldom rewrites an answer that's on show, and then looks at its other levels.
test "one question that's rewritten again and again matches the model" (seed: u32) with scenarios {
  set_time_limit(5m)
  var rng = random.new(seed), steps = List<Step>(), model = Model {}
  for person in Person.all { _ = model.ask(person, first_words(person)) }
  while steps.size < 40 {
    [level, tick] = [0, 1].map(_ => Level.all[rng.below(4)]) else panic("two were drawn")
    step: Step = match rng.below(8) {
      0 => :record(level)
      1 => :on_question(:tia, 0, :rewrite(level, level, tick))
      else => draw_step(edit rng)
    }

    if step is :ask(_, _) or (step is :on_question(_, pick, _) and pick != 0) { continue }
    if model.apply(step, steps.size) { steps.push(step) }
  }

  expect_agreement(steps)
}

fn draw_step(edit rng: random.Rng) -> Step {
  (by, pick) = (Person.all[rng.below(3)], Pick(rng.below(6)))
  (level, tick, other_tick) =
    (Level.all[rng.below(4)], Level.all[rng.below(4)], Level.all[rng.below(4)])
  words = Words { subject: Subject.all[rng.below(6)], is_shouted: rng.below(2) == 0 }
  action: Action = match rng.below(36) {
    0..=1 => return :record(level)
    2..=3 => return :ask(by, words)
    4..=5 => :follow(rng.below(2) == 0)
    6..=8 => :add(tick, other_tick)
    9..=10 => :rewrite(level, tick, other_tick)
    11..=14 => :retick(level, level, tick)
    15..=16 => :split_off(level)
    17..=18 => :delete(level)
    19 => :take_down
    20..=21 => :put_back
    22..=24 => :reword(words)
    25..=27 => return :pause(Pause.all[rng.below(5)])
    28..=33 => :confirm(level, tick)
    else => :merge(Pick(rng.below(6)))
  }

  :on_question(by, pick, action)
}
