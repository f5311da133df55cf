// Does the same work on the console and on the plain model, and expects the model's replies.
import ../console { send, send_all }
import ../state { State }
import ./plant { Job, Plant, Tip, enough, most }
import ./rules { Model, Stale, affected_homes, refusal_for }
import ./wording { db, typed }

// The console, the model of what it should hold, and the reply that each order should have.
pub type World {
  state: State = State(),
  pub readonly model: Model = Model(),
  pub readonly orders: List<Text> = [],
}

pub fn World.new() -> World { World {} }

fn World.send(edit self, who: Str, line: Str) -> Text { send(edit @state, line, who) }

fn World.open(edit self, who: Str, box: Str) { send_all(edit @state, "open {box}", who) }

// ## Commands

// The box to open for a job, and the line that drafts it.
fn command_for(job: Job) -> (Text, Text) {
  match job {
    :install(name, :port(power)) => ("office", "add port {name} {db(power)}")
    :install(name, :cable(from, to, tubes, fibers, meters, _)) =>
      (from, "add cable {name} {to} {tubes}x{fibers} {meters}")
    :install(name, :splitter(box, outputs)) => (box, "add splitter {name} 1:{outputs}")
    :install(name, :home(box, meters)) => (box, "add home {name} {meters}")
    :remove(name, piece) => (piece.boxes().reversed()[0], "remove {name}")
    :join(a, b) => (a.box, "join {typed(a)} {typed(b)}")
    :cut(a, _) => (a.box, "cut {typed(a)}")
    :box(new) => (new.near, "add box {new.box} {new.name} {new.meters} {new.new_name}")
    :correct(name, piece, meters) => (piece.boxes().reversed()[0], "length {name} {meters}")
  }
}

pub fn World.draft(edit self, who: Str, job: Job) {
  (box, line) = command_for(job)
  @open(who, box)
  view = @model.view(who)
  answer = @send(who, line)
  next = view.after(job) else {
    expect answer.starts_with("ERR")
    return
  }

  @model.plan(who, [job])
  expect answer
    == "{warning(view, next)}OK step {@model.jobs(who).size}: {wording.instruction(job)}"
  if job is :box(_) { expect next.levels() == view.levels() }
  if job is :correct(name, _, _) {
    for home, level in view.levels() {
      passes_through = view.route(home) is some(route) and route.any(tip => tip.name == name)
      expect next.levels().get(home) is some(now) and (now == level or passes_through)
    }
  }
}

fn warning(before: Plant, after: Plant) -> Text {
  still_lit = after.levels()
  lost = before.levels().keys().filter(home => not still_lit.has(home)).sorted()
  if lost.is_empty() { "" } else { "  warning: this cuts off {lost.join(" ")}\n" }
}

// Sends a command for whole cables, which should draft those of these jobs that fit in their turn.
pub fn World.draft_those_that_fit(edit self, who: Str, box: Str, line: Str, candidates: [Job]) {
  @open(who, box)
  view = @model.view(who)
  var next = copy view, jobs = List<Job>()
  for job in candidates {
    next = next.after(job) else continue
    jobs.push(job)
  }

  answer = @send(who, line)
  if jobs.is_empty() {
    expect answer.starts_with("ERR")
    return
  }

  list = wording.work_list(jobs, @model.jobs(who).size + 1)
  expect answer == "{list}{warning(view, next)}OK drafted {wording.tally(jobs)}"
  @model.plan(who, jobs)
}

// The right words, with each one left out or unmarked in turn.
fn near_misses(words: [Text]) -> List<List<Text>> {
  var namings = List<List<Text>>()
  for word in words {
    others = words.filter(other => other != word)
    namings.extend([others, others + ["{word.trim_suffix("!")}"]])
  }

  namings
}

// Confirms with the right words, after trying their near misses and `other_words` on a copy.
pub fn World.confirm(edit self, who: Str, other_words: List<Text>) {
  jobs = @model.jobs(who)
  affected = affected_homes(@model.recorded, jobs)
  notes = affected.map(each => each.note())
  words = affected.filter_map(each => each.word())
  confirmation = "confirm {words.join(" ")}".trim_end()
  expect @send(who, "check") == "{notes.join("")}OK to go ahead: {confirmation}"

  var order = wording.work_list(jobs)
  if not notes.is_empty() { order.add("  customers:\n  {notes.join("  ")}") }
  boxes = Set.of(jobs.map(wording.box_for)).keys().join(", ")
  order.add("OK order {@orders.size + 1}, by {who} at 1970-01-01T00:00:00.000Z, in {boxes}")
  for naming in near_misses(words) + [other_words] {
    var trial = copy @state
    answer = send(edit trial, "confirm {naming.join(" ")}", who)
    expect answer == (refusal_for(affected, naming) else order)
  }

  expect @send(who, confirmation) == order

  @orders.push(order)
  @model.record(who)
}

pub fn World.undo(edit self, who: Str, number: Int) {
  is_last = number == @model.jobs(who).size
  answer = @send(who, if is_last { "undo" } else { "undo {number}" })
  job = @model.undo(who, number)
  expect answer == "OK took out: {wording.instruction(job)}"
}

pub fn World.abandon(edit self, who: Str) {
  send_all(edit @state, "abandon", who)
  @model.abandon(who)
}

// A stale draft can't be confirmed, whoever is named. It can only be listed, undone or abandoned.
pub fn World.expect_stale(edit self, who: Str, stale: Stale, everyone: Str) {
  refusal = "ERR step {stale.number} no longer fits: {stale.reason}; undo it or abandon the draft"
  for line in ["confirm {everyone}", "check", "open office", "add home new 9", "connect h1"] {
    expect @send(who, line) == refusal
  }

  expect @send(who, "draft").starts_with("{wording.work_list(@model.jobs(who))}OK")
}

pub fn World.expect_unlinked(edit self, who: Str, box: Str, everyone: Str) {
  for line in ["check", "confirm", "confirm {everyone}"] {
    expect @send(who, line) == "ERR no cable links {box} to the recorded network"
  }
}

// ## Queries

pub fn World.expect_trace(edit self, who: Str, home: Tip) {
  view = @model.view(who)
  answer = @send(who, "trace {home.name}")
  if not view.homes().any(each => each.name == home.name) {
    expect answer.starts_with("ERR")
    return
  }

  // The model doesn't say why a home is dark, which comes after a semicolon.
  expected: Text = match view.levels().get(home.name) {
    none => "dark"
    some(level) => if wording.fault(level) is some(wrong) {
      "{db(level)} dBm, {wrong}"
    } else {
      "{db(level)} dBm"
    }
  }

  expect answer.cut(';').0.ends_with("OK {home.name}: {expected}")

  // Each row ends with a figure and its unit, and the figures add up.
  if view.levels().get(home.name) is some(level) {
    rows = answer.lines().filter(line => line.starts_with(" "))
    figures = rows.map(row => row.words().list().reversed()[1].replace(".", "").to_int())
    expect figures.sum(figure => figure else panic("a row has a figure")) == level
  }
}

// Reads the whole of the recorded network back, with the light at each end.
pub fn World.expect_record(edit self) {
  live = @model.recorded.levels()
    .keys()
    .flat_map(home => @model.recorded.route(home) else panic("no home"))
  boxes = @model.recorded.boxes()
  expect @send("ida", "boxes").starts_with("  {boxes.join("\n  ")}\nOK")
  for box in boxes {
    send_all(edit @state, "open {box}", "ida")
    names = @model.recorded.pieces.filter((_, piece) => piece.boxes().has(box))
    expect @send("ida", "show").lines().size == names.size + 1
    for name, piece in names {
      shown = @send("ida", "show {name}")

      // No end that a customer's light passes through looks safe to cut.
      for tip in live.filter(each => each.box == box and each.name == name) {
        expect shown.lines()
          .any(row => row.starts_with("  {typed(tip)} ") and row.contains(" lit, "))
      }

      expect shown.words().list().join(" ") == wording.shown(@model.recorded, box, name, piece)
    }
  }
}

pub fn World.expect_order(edit self, number: Int) {
  expect @send("ida", "order {number}") == @orders[number - 1]
}

// Returns the steps that are suggested, and the level that they bring.
pub fn World.expect_suggestion(edit self, who: Str, home: Tip) -> (List<Job>, Int)? {
  view = @model.view(who)
  answer = @send(who, "suggest {home.name}")
  best = view.best_path(home) else {
    expect answer.starts_with("ERR no spare")
    return none
  }

  jobs = wording.read_splices(view, answer)
  summary = "OK {home.name} would get {db(best.level)} dBm; to draft this: connect {home.name}"
  expect answer == wording.work_list(jobs) + summary

  // Each join comes just after the cuts of its own ends, and nothing else is cut.
  joins = jobs.filter_map(job => if job is :join(a, b) { (a, b) } else { none })
  var expected = List<Job>()
  for (a, b) in joins {
    for tip in [a, b].filter(each => view.uncut.has(each)) {
      expected.push(:cut(tip, view.partner(tip) else panic("it has two sides")))
    }

    expected.push(:join(a, b))
  }

  expect jobs == expected and joins.size == best.joins and jobs.size == best.joins + best.cuts
  expect view.sources().any(beam => beam.tip == joins[0].0)
  expect enough <= best.level <= most

  // The steps all fit and bring that light, and nobody else's route changes, even a dark one.
  history = view.history(jobs)
  expect history.size == jobs.size + 1 and history[jobs.size].levels().get(home.name) == best.level
  for other in view.homes() {
    expect other == home or history[jobs.size].route(other.name) == view.route(other.name)
  }

  for name, piece in view.pieces {
    :splitter(box, _) = piece else continue
    input = Tip { box, name, pin: [0] }
    expect history[jobs.size].route_from(input) == view.route_from(input)
  }

  (jobs, best.level)
}

pub fn World.connect(edit self, who: Str, home: Tip) {
  @open(who, "office")
  is_joined = @model.view(who).partner(home) is not none
  suggestion = if is_joined { none } else { @expect_suggestion(who, home) }
  answer = @send(who, "connect {home.name}")
  (jobs, level) = suggestion else {
    expect answer.starts_with("ERR")
    return
  }

  summary = "OK drafted {wording.tally(jobs)}; {home.name} gets {db(level)} dBm"
  expect answer == wording.work_list(jobs, @model.jobs(who).size + 1) + summary
  @model.plan(who, jobs, home.name)
}
