// Has technicians do random work, and compares the console's replies with the plain model's.
import random
import ./console { send, send_all }
import ./model/plant { Job, NewBox, Piece, Plant, Tip, enough, most }
import ./model/rules { Model, Stale, affected_homes, refusal_for }
import ./model/wording { db, read_tip, typed }
import ./state { State }

// The console, and the model of what it should hold.
type World {
  rng: random.Rng,
  state: State = State(),
  model: Model = Model(),
  orders: List<Text> = [],
}

fn World.pick<T: Copy>(edit self, choices: [T]) -> T { choices[@rng.below(choices.size)] }

fn World.send(edit self, who: Str, line: Str) -> Text { send(edit @state, line, who) }

fn World.open(edit self, who: Str, box: Str) { send_all(edit @state, "open {box}", who) }

// ## Commands

// The box to open for a job, and the line that drafts it.
fn command_for(job: Job) -> (Text, Text) {
  match job {
    :install(name, :port(power)) => ("office", "add port {name} {db(power)}")
    :install(name, :cable(from, to, tubes, fibers, meters, _)) =>
      (from, "add cable {name} {to} {tubes}x{fibers} {meters}")
    :install(name, :splitter(box, outputs)) => (box, "add splitter {name} 1:{outputs}")
    :install(name, :home(box, meters)) => (box, "add home {name} {meters}")
    :remove(name, piece) => (piece.boxes().reversed()[0], "remove {name}")
    :join(a, b) => (a.box, "join {typed(a)} {typed(b)}")
    :cut(a, _) => (a.box, "cut {typed(a)}")
    :box(new) => (new.near, "add box {new.box} {new.name} {new.meters} {new.new_name}")
    :measure(name, piece, meters) => (piece.boxes().reversed()[0], "length {name} {meters}")
  }
}

fn World.draft(edit self, who: Str, job: Job) {
  (box, line) = command_for(job)
  @open(who, box)
  view = @model.view(who)
  answer = @send(who, line)
  next = view.after(job) else {
    expect answer.starts_with("ERR")
    return
  }

  @model.plan(who, [job])
  expect answer
    == "{warning(view, next)}OK step {@model.jobs(who).size}: {wording.instruction(job)}"
  if job is :box(_) { expect next.levels() == view.levels() }
  if job is :measure(name, _, _) {
    for home, level in view.levels() {
      passes_through = view.route(home) is some(route) and route.any(tip => tip.name == name)
      expect next.levels().get(home) is some(now) and (now == level or passes_through)
    }
  }
}

fn warning(before: Plant, after: Plant) -> Text {
  still_lit = after.levels()
  lost = before.levels().keys().filter(home => not still_lit.has(home)).sorted()
  if lost.is_empty() { "" } else { "  warning: this cuts off {lost.join(" ")}\n" }
}

// Sends a command for whole cables, which should draft those of these jobs that fit in their turn.
fn World.draft_those_that_fit(edit self, who: Str, box: Str, line: Str, candidates: [Job]) {
  @open(who, box)
  view = @model.view(who)
  var next = copy view, jobs = List<Job>()
  for job in candidates {
    next = next.after(job) else continue
    jobs.push(job)
  }

  answer = @send(who, line)
  if jobs.is_empty() {
    expect answer.starts_with("ERR")
    return
  }

  list = wording.work_list(jobs, @model.jobs(who).size + 1)
  expect answer == "{list}{warning(view, next)}OK drafted {wording.tally(jobs)}"
  @model.plan(who, jobs)
}

// The right words with each one left out or unmarked in turn, and some that are picked at random.
fn World.other_namings(edit self, words: [Text]) -> List<List<Text>> {
  var namings = List<List<Text>>()
  for word in words {
    others = words.filter(other => other != word)
    namings.extend([others, others + ["{word.trim_suffix("!")}"]])
  }

  var picked = part_names.flat_map(name => [name, "{name}!"])
  @rng.shuffle(edit picked)
  picked.truncate(@rng.below(picked.size))
  namings + [picked]
}

fn World.confirm(edit self, who: Str) {
  if @model.unlinked_box(who) is some(box) {
    for line in ["check", "confirm", "confirm {everyone}"] {
      expect @send(who, line) == "ERR no cable links {box} to the recorded network"
    }

    return
  }

  jobs = @model.jobs(who)
  affected = affected_homes(@model.recorded, jobs)
  notes = affected.map(each => each.note())
  words = affected.filter_map(each => each.word())
  confirmation = "confirm {words.join(" ")}".trim_end()
  expect @send(who, "check") == "{notes.join("")}OK to go ahead: {confirmation}"

  var order = wording.work_list(jobs)
  if not notes.is_empty() { order.add("  customers:\n  {notes.join("  ")}") }
  boxes = Set.of(jobs.map(wording.box_for)).keys().join(", ")
  order.add("OK order {@orders.size + 1}, by {who} at 1970-01-01T00:00:00.000Z, in {boxes}")
  for naming in @other_namings(words) {
    var trial = copy @state
    answer = send(edit trial, "confirm {naming.join(" ")}", who)
    expect answer == (refusal_for(affected, naming) else order)
  }

  expect @send(who, confirmation) == order

  @orders.push(order)
  @model.record(who)
}

fn World.undo(edit self, who: Str, number: Int) {
  is_last = number == @model.jobs(who).size
  answer = @send(who, if is_last { "undo" } else { "undo {number}" })
  job = @model.undo(who, number)
  expect answer == "OK took out: {wording.instruction(job)}"
}

fn World.abandon(edit self, who: Str) {
  send_all(edit @state, "abandon", who)
  @model.abandon(who)
}

// A stale draft can't be confirmed, whoever is named. It can only be listed, undone or abandoned.
fn World.mend(edit self, who: Str, stale: Stale) {
  refusal = "ERR step {stale.number} no longer fits: {stale.reason}; undo it or abandon the draft"
  for line in ["confirm {everyone}", "check", "open office", "add home new 9", "connect h1"] {
    expect @send(who, line) == refusal
  }

  expect @send(who, "draft").starts_with("{wording.work_list(@model.jobs(who))}OK")
  match @rng.below(8) {
    0 => @abandon(who)
    1 => @undo(who, 1 + @rng.below(@model.jobs(who).size))
    else => @undo(who, stale.number)
  }
}

// ## Queries

fn World.expect_trace(edit self, who: Str, home: Tip) {
  view = @model.view(who)
  answer = @send(who, "trace {home.name}")
  if not view.homes().any(each => each.name == home.name) {
    expect answer.starts_with("ERR")
    return
  }

  // The model doesn't say why a home is dark, which comes after a semicolon.
  expected: Text = match view.levels().get(home.name) {
    none => "dark"
    some(level) => if wording.fault(level) is some(wrong) {
      "{db(level)} dBm, {wrong}"
    } else {
      "{db(level)} dBm"
    }
  }

  expect answer.cut(';').0.ends_with("OK {home.name}: {expected}")

  // Each row ends with a figure and its unit, and the figures add up.
  if view.levels().get(home.name) is some(level) {
    rows = answer.lines().filter(line => line.starts_with(" "))
    figures = rows.map(row => row.words().list().reversed()[1].replace(".", "").to_int())
    expect figures.sum(figure => figure else panic("a row has a figure")) == level
  }
}

// Reads the whole of the recorded network back, with the light at each end, and an old order.
fn World.expect_record(edit self) {
  live = @model.recorded.levels()
    .keys()
    .flat_map(home => @model.recorded.route(home) else panic("no home"))
  boxes = @model.recorded.boxes()
  expect @send("ida", "boxes").starts_with("  {boxes.join("\n  ")}\nOK")
  for box in boxes {
    send_all(edit @state, "open {box}", "ida")
    names = @model.recorded.pieces.filter((_, piece) => piece.boxes().has(box))
    expect @send("ida", "show").lines().size == names.size + 1
    for name, piece in names {
      shown = @send("ida", "show {name}")

      // No end that a customer's light passes through looks safe to cut.
      for tip in live.filter(each => each.box == box and each.name == name) {
        expect shown.lines()
          .any(row => row.starts_with("  {typed(tip)} ") and row.contains(" lit, "))
      }

      expect shown.words().list().join(" ") == wording.shown(@model.recorded, box, name, piece)
    }
  }

  index = @rng.below(@orders.size)
  expect @send("ida", "order {index + 1}") == @orders[index]
}

// Returns the steps that are suggested, and the level that they bring.
fn World.expect_suggestion(edit self, who: Str, home: Tip) -> (List<Job>, Int)? {
  view = @model.view(who)
  answer = @send(who, "suggest {home.name}")
  best = view.best_path(home) else {
    expect answer.starts_with("ERR no spare")
    return none
  }

  jobs = wording.read_splices(view, answer)
  summary = "OK {home.name} would get {db(best.level)} dBm; to draft this: connect {home.name}"
  expect answer == wording.work_list(jobs) + summary

  // Each join comes just after the cuts of its own ends, and nothing else is cut.
  joins = jobs.filter_map(job => if job is :join(a, b) { (a, b) } else { none })
  var expected = List<Job>()
  for (a, b) in joins {
    for tip in [a, b].filter(each => view.uncut.has(each)) {
      expected.push(:cut(tip, view.partner(tip) else panic("it has two sides")))
    }

    expected.push(:join(a, b))
  }

  expect jobs == expected and joins.size == best.joins and jobs.size == best.joins + best.cuts
  expect view.sources().any(beam => beam.tip == joins[0].0)
  expect enough <= best.level <= most

  // The steps all fit and bring that light, and nobody else's route changes, even a dark one.
  history = view.history(jobs)
  expect history.size == jobs.size + 1 and history[jobs.size].levels().get(home.name) == best.level
  for other in view.homes() {
    expect other == home or history[jobs.size].route(other.name) == view.route(other.name)
  }

  for name, piece in view.pieces {
    :splitter(box, _) = piece else continue
    input = Tip { box, name, pin: [0] }
    expect history[jobs.size].route_from(input) == view.route_from(input)
  }

  (jobs, best.level)
}

fn World.connect(edit self, who: Str, home: Tip) {
  @open(who, "office")
  is_joined = @model.view(who).partner(home) is not none
  suggestion = if is_joined { none } else { @expect_suggestion(who, home) }
  answer = @send(who, "connect {home.name}")
  (jobs, level) = suggestion else {
    expect answer.starts_with("ERR")
    return
  }

  summary = "OK drafted {wording.tally(jobs)}; {home.name} gets {db(level)} dBm"
  expect answer == wording.work_list(jobs, @model.jobs(who).size + 1) + summary
  @model.plan(who, jobs, home.name)
}

// ## Random work

const street: List<(Text, Piece)> = [
  ("pon1", :port(300)),
  ("pon2", :port(-800)),
  ("a", :cable("office", "p1", 1, 2, 2_000, none)),
  ("b", :cable("p1", "p2", 1, 2, 300, none)),
  ("c", :cable("p2", "office", 1, 2, 10_000, none)),
  ("d", :cable("p1", "p2", 1, 2, 1_001, none)),
  ("s1", :splitter("p1", 4)),
  ("s2", :splitter("p2", 32)),
  ("s3", :splitter("office", 2)),
  ("h1", :home("p1", 100)),
  ("h2", :home("p1", 100)),
  ("h3", :home("p2", 100)),
  ("h4", :home("p2", 100)),
  ("h5", :home("p2", 100)),
]

// Any kind of part may get any of these, so a name can come back as something else.
const part_names: List<Text> =
  street.map(((name, _)) => name) + ["n1", "n2", "n3", "n4", "n5", "n6"]

const everyone: Text = part_names.map(name => "{name}!").join(" ")

// Only two outputs of each splitter are left free. The others are joined to each other.
fn World.new(seed: Int) -> World {
  var world = World { rng: random.new(seed) }
  for (name, piece) in street {
    world.draft("rui", :install(name, piece))
    :splitter(box, outputs) = piece else continue
    for n in 3..outputs by 2 {
      world.draft("rui", :join(Tip { box, name, pin: [n] }, Tip { box, name, pin: [n + 1] }))
    }
  }

  world.confirm("rui")
  world
}

// Brings light to every splitter, though too little to s2, so that there's something to lose.
fn World.light_up(edit self) {
  for (box, first, second) in [
    ("office", "pon1", "s3 input"),
    ("office", "s3 output 1", "a green tube, green fiber"),
    ("p1", "a green tube, green fiber", "s1 input"),
    ("p1", "s1 output 1", "h1"),
    ("office", "pon2", "c green tube, green fiber"),
    ("p2", "c green tube, green fiber", "s2 input"),
    ("p2", "s2 output 1", "h3"),
  ] {
    @draft(
      "rui",
      :join(read_tip(@model.recorded, box, first), read_tip(@model.recorded, box, second)),
    )
  }

  @confirm("rui")
}

// A splitter's later outputs are left out, or they'd get most of the work.
fn tips_to_try(view: Plant) -> List<Tip> {
  tips = view.pieces.map((name, piece) => piece.tips(name)).flat_map(each => each)
  tips.filter(tip => not (tip.pin is [output] and output > 2))
}

fn World.random_piece(edit self, view: Plant) -> Piece {
  box = @pick(view.boxes())
  meters = 1 + @rng.below(@pick([100, 3_000, 30_000]))
  match @rng.below(10) {
    0 => :port(@rng.below(2_001) - 1_000)
    1..=3 => {
      (tubes, fibers) = @pick([(1, 1), (1, 2), (2, 1), (2, 2)])
      :cable(box, @pick<Text>(["office", "p1", "p2", "p3"]), tubes, fibers, meters, none)
    }
    4..=6 => :splitter(box, @pick([2, 4, 8, 16, 32, 64]))
    else => :home(box, meters)
  }
}

// Joins an end to a free one that's lit, if its box has any.
fn World.feed(edit self, who: Str, tip: Tip) {
  view = @model.view(who)
  spare = view.beams().filter(beam => beam.tip.box == tip.box and view.partner(beam.tip) is none)
  if @rng.choice(spare) is some(beam) { @draft(who, :join(beam.tip, tip)) }
}

fn World.install(edit self, who: Str, name: Str) {
  piece = @random_piece(@model.view(who))
  @draft(who, :install(name, piece))
  if @rng.below(2) == 0 { @feed(who, piece.tips(name)[0]) }
}

// Picks a cable, and one of its boxes to work in.
fn World.pick_cable(edit self, view: Plant) -> (Text, Piece, Text)? {
  cables = view.pieces
    .map((name, piece) => (name, piece))
    .filter(((_, piece)) => piece is :cable(_, _, _, _, _, _))
  (name, piece) = try @rng.choice(cables)
  (name, piece, @pick(piece.boxes()))
}

fn World.add_box(edit self, who: Str) {
  (name, piece, near) = @pick_cable(@model.view(who)) else return
  :cable(_, _, _, _, length, _) = piece else panic("it's a cable")
  meters = @pick([1, length - 1, length, 1 + @rng.below(length), 1 + @rng.below(length)])
  box = @pick<Text>(["p2", "p3", "p4", "p5", "p6"])
  new_name = @pick(part_names.last_items(8))
  @draft(who, :box(NewBox { box, name, piece, near, meters, new_name }))
}

// The new length may be the same, or lose the same, or take a home across either limit.
fn World.measure(edit self, who: Str) {
  (name, piece) = @pick(@model.view(who).pieces.map((name, piece) => (name, piece)))
  was = piece.meters() else 1
  meters = @pick([was, min(was + 1, 100_000), 100, 100_000, 1 + @rng.below(@pick([900, 40_000]))])
  @draft(who, :measure(name, piece, meters))
}

fn World.cut_cable(edit self, who: Str) {
  view = @model.view(who)
  (name, piece, box) = @pick_cable(view) else return
  tips = piece.tips(name).filter(tip => tip.box == box)
  cuts = tips.filter_map(tip => Job.cut(tip, try view.partner(tip)))
  @draft_those_that_fit(who, box, "cut {name}", cuts)
}

fn World.join_cables(edit self, who: Str) {
  view = @model.view(who)
  (name, piece, box) = @pick_cable(view) else return
  (other, _, _) = @pick_cable(view) else return
  tips = piece.tips(name).filter(tip => tip.box == box)
  joins = tips.map(tip => Job.join(tip, Tip { ..tip, name: other }))
  @draft_those_that_fit(who, box, "join {name} {other}", joins)
}

// Puts a home in any box, and asks for a path to it.
fn World.rehouse(edit self, who: Str) {
  view = @model.view(who)
  home = @rng.choice(view.homes()) else return
  if view.partner(home) is some(other) { @draft(who, :cut(home, other)) }
  @draft(who, :remove(home.name, view.pieces.get(home.name) else panic("it's a home")))
  moved = Tip { ..home, box: @pick(@model.view(who).boxes()) }
  @draft(who, :install(home.name, :home(moved.box, 100)))
  @connect(who, moved)
}

// Lays a cable to a box that's often new, and puts something in that box.
fn World.branch(edit self, who: Str) {
  (from, to) = (@pick(@model.view(who).boxes()), @pick<Text>(["p3", "p4", "p5", "p6"]))
  @draft(who, :install(@pick(part_names.last_items(6)), :cable(from, to, 1, 2, 100, none)))
  if not @model.view(who).boxes().has(to) { return }
  piece = @pick<Piece>([:splitter(to, 2), :home(to, 100)])
  @draft(who, :install(@pick(part_names.last_items(6)), piece))
}

// Joins a free fiber to a new part, by any of its first ends.
fn World.occupy(edit self, who: Str) {
  view = @model.view(who)
  tip = @rng.choice(tips_to_try(view).filter(each => each.is_fiber() and view.is_free(each)))
    else return
  name = @pick(part_names.last_items(6))
  box = tip.box
  piece = @pick<Piece>([:splitter(box, 2), if box == "office" { :port(0) } else { :home(box, 9) }])
  @draft(who, :install(name, piece))
  @draft(who, :join(tip, @pick(piece.tips(name).first_items(2))))
}

// Takes a part out, puts one just like it in its place, and makes the same joins again.
fn World.renew(edit self, who: Str) {
  view = @model.view(who)
  (name, piece) = @rng.choice(view.pieces.map((name, piece) => (name, piece))) else return
  joins = view.joins.filter(((a, b)) => a.name == name or b.name == name)
  for (a, b) in joins { @draft(who, :cut(a, b)) }
  @draft(who, :remove(name, piece))
  if not piece.boxes().all(box => @model.view(who).boxes().has(box)) { return }
  @draft(who, :install(name, match piece {
    :cable(from, to, tubes, fibers, meters, _) => :cable(from, to, tubes, fibers, meters, none)
    else => piece
  }))

  for (a, b) in joins { @draft(who, :join(a, b)) }
}

type Action =
  | join
  | cut
  | move
  | connect
  | install
  | remove
  | add_box
  | measure
  | cut_cable
  | join_cables
  | rehouse
  | branch
  | occupy
  | renew
  | undo
  | undo_any
  | abandon
  | confirm

fn World.act(edit self, who: Str, action: Action) {
  view = @model.view(who)
  tips = tips_to_try(view)
  if tips.is_empty() and action is :join | :cut | :move | :remove | :measure { return }
  match action {
    :join => {
      // Random joins would seldom light a home, so most of those that carry no light are skipped.
      first = @pick(tips)
      if not view.beams().any(beam => beam.tip == first) and @rng.below(12) > 0 { return }
      @draft(who, :join(first, @pick(tips.filter(tip => tip.box == first.box))))
    }
    :cut => {
      tip = @pick(tips)
      @draft(who, :cut(tip, view.partner(tip) else tip))
    }
    :move => {
      // Cuts an end loose and joins it to a lit one, which may be the one that it had.
      tip = @pick(tips)
      @draft(who, :cut(tip, view.partner(tip) else return))
      @feed(who, tip)
    }
    :connect => if @rng.choice(view.homes()) is some(home) { @connect(who, home) }
    :install => @install(who, @pick(part_names))
    :remove => {
      (name, piece) = @pick(view.pieces.map((name, piece) => (name, piece)))
      if @rng.below(3) > 0 {
        for (a, b) in view.joins.filter(((a, b)) => a.name == name or b.name == name) {
          @draft(who, :cut(a, b))
        }
      }

      @draft(who, :remove(name, piece))
      if @rng.below(2) == 0 { @install(who, name) }
    }
    :add_box => @add_box(who)
    :measure => @measure(who)
    :cut_cable => @cut_cable(who)
    :join_cables => @join_cables(who)
    :rehouse => @rehouse(who)
    :branch => @branch(who)
    :occupy => @occupy(who)
    :renew => @renew(who)
    :undo | :undo_any | :abandon | :confirm if @model.jobs(who).is_empty() => {}
    :undo => @undo(who, @model.jobs(who).size)
    :undo_any => @undo(who, 1 + @rng.below(@model.jobs(who).size))
    :abandon => @abandon(who)
    :confirm => {
      @confirm(who)
      @expect_record()
    }
  }
}

// `odds` says how often each action is taken. Ida only looks, so she sees the recorded network.
fn World.work(edit self, crew: [Text], turns: Int, odds: [(Action, Int)]) {
  actions = odds.flat_map(((action, weight)) => List.filled(weight, action))
  for _ in 0..turns {
    who = @pick(crew)
    if @model.stale_step(who) is some(stale) {
      @mend(who, stale)
    } else {
      @act(who, @pick(actions))
    }

    if @model.stale_step(who) is not none { continue }

    view = @model.view(who)
    home = @rng.choice(view.homes()) else continue
    @expect_trace(who, home)
    @expect_trace("ida", home)
    if view.partner(home) is none { _ = @expect_suggestion(who, home) }
  }
}

test "the console agrees with a plain model, as one street is spliced over and over" {
  set_time_limit(120s)
  var world = World(each(0..60))
  world.work(["rui"], 800, [(:join, 12), (:cut, 3), (:undo, 1), (:abandon, 1), (:confirm, 3)])
}

test "the console agrees with a plain model, as three technicians add, splice and remove parts" {
  set_time_limit(120s)
  var world = World(each(0..150))
  world.light_up()
  world.work(["rui", "eva", "leo"], 120, [
    (:join, 8),
    (:cut, 2),
    (:move, 5),
    (:connect, 5),
    (:install, 2),
    (:remove, 1),
    (:undo_any, 2),
    (:abandon, 1),
    (:confirm, 6),
  ])
}

test "the console agrees with a plain model, as three technicians put boxes on live cables" {
  set_time_limit(120s)
  var world = World(each(0..150))
  world.light_up()
  world.work(["rui"], 6, [(:add_box, 2), (:confirm, 1)])
  world.work(["rui", "eva", "leo"], 100, [
    (:add_box, 4),
    (:cut_cable, 1),
    (:join_cables, 2),
    (:rehouse, 5),
    (:join, 6),
    (:cut, 2),
    (:move, 2),
    (:connect, 2),
    (:install, 1),
    (:remove, 1),
    (:undo_any, 1),
    (:abandon, 1),
    (:confirm, 6),
  ])
}

test "the console agrees with a plain model, as three technicians correct lengths among other work" {
  set_time_limit(120s)
  var world = World(each(0..150))
  world.light_up()
  world.work(["rui"], 12, [(:add_box, 1), (:rehouse, 2), (:confirm, 1)])
  world.work(["rui", "eva", "leo"], 100, [
    (:measure, 16),
    (:add_box, 3),
    (:cut_cable, 1),
    (:join_cables, 1),
    (:rehouse, 2),
    (:join, 3),
    (:move, 2),
    (:connect, 3),
    (:install, 1),
    (:remove, 1),
    (:undo_any, 1),
    (:abandon, 1),
    (:confirm, 8),
  ])
}

test "the console agrees with a plain model, as three technicians make boxes and empty them" {
  set_time_limit(120s)
  var world = World(each(0..60))
  world.work(["rui", "eva", "leo"], 80, [
    (:branch, 6),
    (:add_box, 1),
    (:remove, 6),
    (:undo_any, 3),
    (:abandon, 1),
    (:confirm, 5),
  ])
}

test "the console agrees with a plain model, as colleagues put a drafted path's fibers to use" {
  set_time_limit(120s)
  var world = World(each(0..150))
  world.light_up()
  world.work(["rui"], 12, [(:add_box, 3), (:confirm, 1)])
  for _ in 0..3 {
    world.work(["rui"], 4, [(:rehouse, 1)])
    world.work(["eva", "leo"], 12, [(:occupy, 4), (:join, 2), (:cut, 1), (:confirm, 4)])
    world.work(["rui"], 3, [(:undo_any, 1), (:confirm, 4)])
  }
}

test "the console agrees with a plain model, as three technicians replace each other's parts" {
  set_time_limit(120s)
  var world = World(each(0..80))
  world.light_up()
  world.work(["rui", "eva", "leo"], 80, [
    (:renew, 6),
    (:occupy, 4),
    (:add_box, 2),
    (:measure, 1),
    (:join, 4),
    (:cut, 3),
    (:cut_cable, 1),
    (:join_cables, 2),
    (:remove, 1),
    (:undo_any, 2),
    (:confirm, 6),
  ])
}

// Lengths are in steps of 200 m, which lose just 0.07 dB, so that many paths bring the same light.
fn World.lay_cable(edit self, name: Str, to: Str) {
  from = @pick(@model.view("rui").boxes())
  @draft("rui", :install(name, :cable(from, to, 1, 2, 200 * @pick([1, 3, 4, 12]), none)))
  for n in 0..@rng.below(4) {
    piece = @model.view("rui").pieces.get(name) else return
    :cable(_, _, _, _, length, _) = piece else panic("it's a cable")
    meters = length - 200 * (1 + @rng.below(2))
    box = "{name}{n}"
    @draft("rui", :box(NewBox { box, name, piece, near: from, meters, new_name: box }))
  }
}

// Cuts an uncut fiber, or joins a free one to another, or to a splitter's output.
fn World.tangle(edit self) {
  view = @model.view("rui")
  tips = tips_to_try(view).filter(tip => tip.is_fiber() or tip.pin is [1] | [2])
  tip = @pick(tips)
  if view.uncut.has(tip) { return @draft("rui", :cut(tip, view.partner(tip) else tip)) }
  @draft("rui", :join(tip, @pick(tips.filter(each => each.box == tip.box))))
}

test "the best spare path is found in a maze of cables with boxes on them" {
  set_time_limit(120s)
  var world = World { rng: random.new(each(0..400)) }
  world.draft("rui", :install("pon", :port(-500)))
  world.draft("rui", :install("s", :splitter("office", 2)))
  input = Tip { box: "office", name: "s", pin: [0] }
  world.draft("rui", :join(Tip { box: "office", name: "pon" }, input))
  for name in ["a", "b"] { world.lay_cable(name, "end-{name}") }
  for name in ["c", "d"] {
    world.lay_cable(name, world.pick(world.model.view("rui").boxes()))
  }

  for _ in 0..world.rng.below(20) { world.tangle() }

  for box in world.model.view("rui").boxes() {
    world.draft("rui", :install("h", :home(box, 100)))
    _ = world.expect_suggestion("rui", Tip { box, name: "h" })
    world.undo("rui", world.model.jobs("rui").size)
  }
}
