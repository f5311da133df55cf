// Draws work for technicians to do. comparison.tests does it, and judges the replies.
import random
import ./comparison { World }
import ./plant { Job, NewBox, Piece, Plant, Tip }
import ./rules { Stale }
import ./wording { read_tip }

pub type Crew { rng: random.Rng, pub world: World = World() }

fn Crew.new(seed: Int) -> Crew { Crew { rng: random.new(seed) } }

fn Crew.pick<T: Copy>(edit self, choices: [T]) -> T { choices[@rng.below(choices.size)] }

fn Crew.view(self, who: Str) -> Plant { @world.model.view(who) }

fn Crew.jobs(self, who: Str) -> List<Job> { @world.model.jobs(who) }

// ## The street

const street: List<(Text, Piece)> = [
  ("pon1", :port(300)),
  ("pon2", :port(-800)),
  ("a", :cable("office", "p1", 1, 2, 2_000, none)),
  ("b", :cable("p1", "p2", 1, 2, 300, none)),
  ("c", :cable("p2", "office", 1, 2, 10_000, none)),
  ("d", :cable("p1", "p2", 1, 2, 1_001, none)),
  ("s1", :splitter("p1", 4)),
  ("s2", :splitter("p2", 32)),
  ("s3", :splitter("office", 2)),
  ("h1", :home("p1", 100)),
  ("h2", :home("p1", 100)),
  ("h3", :home("p2", 100)),
  ("h4", :home("p2", 100)),
  ("h5", :home("p2", 100)),
]

// Any kind of part may get any of these, so a name can come back as something else.
const part_names: List<Text> =
  street.map(((name, _)) => name) + ["n1", "n2", "n3", "n4", "n5", "n6"]

const everyone: Text = part_names.map(name => "{name}!").join(" ")

// Only two outputs of each splitter are left free. The others are joined to each other.
pub fn Crew.on_street(seed: Int) -> Crew {
  var crew = Crew(seed)
  for (name, piece) in street {
    crew.world.draft("rui", :install(name, piece))
    :splitter(box, outputs) = piece else continue
    for n in 3..outputs by 2 {
      crew.world.draft("rui", :join(Tip { box, name, pin: [n] }, Tip { box, name, pin: [n + 1] }))
    }
  }

  crew.confirm("rui")
  crew
}

// Brings light to every splitter, though too little to s2, so that there's something to lose.
pub fn Crew.light_up(edit self) {
  for (box, first, second) in [
    ("office", "pon1", "s3 input"),
    ("office", "s3 output 1", "a green tube, green fiber"),
    ("p1", "a green tube, green fiber", "s1 input"),
    ("p1", "s1 output 1", "h1"),
    ("office", "pon2", "c green tube, green fiber"),
    ("p2", "c green tube, green fiber", "s2 input"),
    ("p2", "s2 output 1", "h3"),
  ] {
    recorded = @world.model.recorded
    @world.draft("rui", :join(read_tip(recorded, box, first), read_tip(recorded, box, second)))
  }

  @confirm("rui")
}

// ## Actions

// A splitter's later outputs are left out, or they'd get most of the work.
fn tips_to_try(view: Plant) -> List<Tip> {
  tips = view.pieces.map((name, piece) => piece.tips(name)).flat_map(each => each)
  tips.filter(tip => not (tip.pin is [output] and output > 2))
}

fn Crew.random_piece(edit self, view: Plant) -> Piece {
  box = @pick(view.boxes())
  meters = 1 + @rng.below(@pick([100, 3_000, 30_000]))
  match @rng.below(10) {
    0 => :port(@rng.below(2_001) - 1_000)
    1..=3 => {
      (tubes, fibers) = @pick([(1, 1), (1, 2), (2, 1), (2, 2)])
      :cable(box, @pick<Text>(["office", "p1", "p2", "p3"]), tubes, fibers, meters, none)
    }
    4..=6 => :splitter(box, @pick([2, 4, 8, 16, 32, 64]))
    else => :home(box, meters)
  }
}

// Joins an end to a free one that's lit, if its box has any.
fn Crew.feed(edit self, who: Str, tip: Tip) {
  view = @view(who)
  spare = view.beams().filter(beam => beam.tip.box == tip.box and view.partner(beam.tip) is none)
  if @rng.choice(spare) is some(beam) { @world.draft(who, :join(beam.tip, tip)) }
}

fn Crew.install(edit self, who: Str, name: Str) {
  piece = @random_piece(@view(who))
  @world.draft(who, :install(name, piece))
  if @rng.below(2) == 0 { @feed(who, piece.tips(name)[0]) }
}

// Picks a cable, and one of its boxes to work in.
fn Crew.pick_cable(edit self, view: Plant) -> (Text, Piece, Text)? {
  cables = view.pieces
    .map((name, piece) => (name, piece))
    .filter(((_, piece)) => piece is :cable(_, _, _, _, _, _))
  (name, piece) = try @rng.choice(cables)
  (name, piece, @pick(piece.boxes()))
}

fn Crew.add_box(edit self, who: Str) {
  (name, piece, near) = @pick_cable(@view(who)) else return
  :cable(_, _, _, _, length, _) = piece else panic("it's a cable")
  meters = @pick([1, length - 1, length, 1 + @rng.below(length), 1 + @rng.below(length)])
  box = @pick<Text>(["p2", "p3", "p4", "p5", "p6"])
  new_name = @pick(part_names.last_items(8))
  @world.draft(who, :box(NewBox { box, name, piece, near, meters, new_name }))
}

// The new length may be the same, or lose the same, or take a home across either limit.
fn Crew.correct_length(edit self, who: Str) {
  (name, piece) = @pick(@view(who).pieces.map((name, piece) => (name, piece)))
  was = piece.meters() else 1
  meters = @pick([was, min(was + 1, 100_000), 100, 100_000, 1 + @rng.below(@pick([900, 40_000]))])
  @world.draft(who, :correct(name, piece, meters))
}

fn Crew.cut_cable(edit self, who: Str) {
  view = @view(who)
  (name, piece, box) = @pick_cable(view) else return
  tips = piece.tips(name).filter(tip => tip.box == box)
  cuts = tips.filter_map(tip => Job.cut(tip, try view.partner(tip)))
  @world.draft_those_that_fit(who, box, "cut {name}", cuts)
}

fn Crew.join_cables(edit self, who: Str) {
  view = @view(who)
  (name, piece, box) = @pick_cable(view) else return
  (other, _, _) = @pick_cable(view) else return
  tips = piece.tips(name).filter(tip => tip.box == box)
  joins = tips.map(tip => Job.join(tip, Tip { ..tip, name: other }))
  @world.draft_those_that_fit(who, box, "join {name} {other}", joins)
}

// Puts a home in any box, and asks for a path to it.
fn Crew.rehouse(edit self, who: Str) {
  view = @view(who)
  home = @rng.choice(view.homes()) else return
  if view.partner(home) is some(other) { @world.draft(who, :cut(home, other)) }
  @world.draft(who, :remove(home.name, view.pieces.get(home.name) else panic("it's a home")))
  moved = Tip { ..home, box: @pick(@view(who).boxes()) }
  @world.draft(who, :install(home.name, :home(moved.box, 100)))
  @world.connect(who, moved)
}

// Lays a cable to a box that's often new, and puts something in that box.
fn Crew.branch(edit self, who: Str) {
  (from, to) = (@pick(@view(who).boxes()), @pick<Text>(["p3", "p4", "p5", "p6"]))
  @world.draft(who, :install(@pick(part_names.last_items(6)), :cable(from, to, 1, 2, 100, none)))
  if not @view(who).boxes().has(to) { return }
  piece = @pick<Piece>([:splitter(to, 2), :home(to, 100)])
  @world.draft(who, :install(@pick(part_names.last_items(6)), piece))
}

// Joins a free fiber to a new part, by any of its first ends.
fn Crew.occupy(edit self, who: Str) {
  view = @view(who)
  tip = @rng.choice(tips_to_try(view).filter(each => each.is_fiber() and view.is_free(each)))
    else return
  name = @pick(part_names.last_items(6))
  box = tip.box
  piece = @pick<Piece>([:splitter(box, 2), if box == "office" { :port(0) } else { :home(box, 9) }])
  @world.draft(who, :install(name, piece))
  @world.draft(who, :join(tip, @pick(piece.tips(name).first_items(2))))
}

// Takes a part out, puts one just like it in its place, and makes the same joins again.
fn Crew.renew(edit self, who: Str) {
  view = @view(who)
  (name, piece) = @rng.choice(view.pieces.map((name, piece) => (name, piece))) else return
  joins = view.joins.filter(((a, b)) => a.name == name or b.name == name)
  for (a, b) in joins { @world.draft(who, :cut(a, b)) }
  @world.draft(who, :remove(name, piece))
  if not piece.boxes().all(box => @view(who).boxes().has(box)) { return }
  @world.draft(who, :install(name, match piece {
    :cable(from, to, tubes, fibers, meters, _) => :cable(from, to, tubes, fibers, meters, none)
    else => piece
  }))

  for (a, b) in joins { @world.draft(who, :join(a, b)) }
}

// Some names that are picked at random are tried too.
fn Crew.confirm(edit self, who: Str) {
  if @world.model.unlinked_box(who) is some(box) {
    return @world.expect_unlinked(who, box, everyone)
  }

  var picked = part_names.flat_map(name => [name, "{name}!"])
  @rng.shuffle(edit picked)
  picked.truncate(@rng.below(picked.size))
  @world.confirm(who, picked)
}

fn Crew.mend(edit self, who: Str, stale: Stale) {
  @world.expect_stale(who, stale, everyone)
  match @rng.below(8) {
    0 => @world.abandon(who)
    1 => @world.undo(who, 1 + @rng.below(@jobs(who).size))
    else => @world.undo(who, stale.number)
  }
}

pub type Action =
  | join
  | cut
  | move
  | connect
  | install
  | remove
  | add_box
  | correct
  | cut_cable
  | join_cables
  | rehouse
  | branch
  | occupy
  | renew
  | undo
  | undo_any
  | abandon
  | confirm

fn Crew.act(edit self, who: Str, action: Action) {
  view = @view(who)
  tips = tips_to_try(view)
  if tips.is_empty() and action is :join | :cut | :move | :remove | :correct { return }
  match action {
    :join => {
      // Random joins would seldom light a home, so most of those that carry no light are skipped.
      first = @pick(tips)
      if not view.beams().any(beam => beam.tip == first) and @rng.below(12) > 0 { return }
      @world.draft(who, :join(first, @pick(tips.filter(tip => tip.box == first.box))))
    }
    :cut => {
      tip = @pick(tips)
      @world.draft(who, :cut(tip, view.partner(tip) else tip))
    }
    :move => {
      // Cuts an end loose and joins it to a lit one, which may be the one that it had.
      tip = @pick(tips)
      @world.draft(who, :cut(tip, view.partner(tip) else return))
      @feed(who, tip)
    }
    :connect => if @rng.choice(view.homes()) is some(home) { @world.connect(who, home) }
    :install => @install(who, @pick(part_names))
    :remove => {
      (name, piece) = @pick(view.pieces.map((name, piece) => (name, piece)))
      if @rng.below(3) > 0 {
        for (a, b) in view.joins.filter(((a, b)) => a.name == name or b.name == name) {
          @world.draft(who, :cut(a, b))
        }
      }

      @world.draft(who, :remove(name, piece))
      if @rng.below(2) == 0 { @install(who, name) }
    }
    :add_box => @add_box(who)
    :correct => @correct_length(who)
    :cut_cable => @cut_cable(who)
    :join_cables => @join_cables(who)
    :rehouse => @rehouse(who)
    :branch => @branch(who)
    :occupy => @occupy(who)
    :renew => @renew(who)
    :undo | :undo_any | :abandon | :confirm if @jobs(who).is_empty() => {}
    :undo => @world.undo(who, @jobs(who).size)
    :undo_any => @world.undo(who, 1 + @rng.below(@jobs(who).size))
    :abandon => @world.abandon(who)
    :confirm => {
      @confirm(who)
      @world.expect_record()
      @world.expect_order(1 + @rng.below(@world.orders.size))
    }
  }
}

// `odds` says how often each action is taken. Ida only looks, so she sees the recorded network.
pub fn Crew.work(edit self, technicians: [Text], turns: Int, odds: [(Action, Int)]) {
  actions = odds.flat_map(((action, weight)) => List.filled(weight, action))
  for _ in 0..turns {
    who = @pick(technicians)
    if @world.model.stale_step(who) is some(stale) {
      @mend(who, stale)
    } else {
      @act(who, @pick(actions))
    }

    if @world.model.stale_step(who) is not none { continue }

    view = @view(who)
    home = @rng.choice(view.homes()) else continue
    @world.expect_trace(who, home)
    @world.expect_trace("ida", home)
    if view.partner(home) is none { _ = @world.expect_suggestion(who, home) }
  }
}

// ## Mazes

// Lengths are in steps of 200 m, which lose just 0.07 dB, so that many paths bring the same light.
fn Crew.lay_cable(edit self, name: Str, to: Str) {
  from = @pick(@view("rui").boxes())
  @world.draft("rui", :install(name, :cable(from, to, 1, 2, 200 * @pick([1, 3, 4, 12]), none)))
  for n in 0..@rng.below(4) {
    piece = @view("rui").pieces.get(name) else return
    :cable(_, _, _, _, length, _) = piece else panic("it's a cable")
    meters = length - 200 * (1 + @rng.below(2))
    box = "{name}{n}"
    @world.draft("rui", :box(NewBox { box, name, piece, near: from, meters, new_name: box }))
  }
}

// Cuts an uncut fiber, or joins a free one to another, or to a splitter's output.
fn Crew.tangle(edit self) {
  view = @view("rui")
  tips = tips_to_try(view).filter(tip => tip.is_fiber() or tip.pin is [1] | [2])
  tip = @pick(tips)
  if view.uncut.has(tip) {
    return @world.draft("rui", :cut(tip, view.partner(tip) else tip))
  }

  @world.draft("rui", :join(tip, @pick(tips.filter(each => each.box == tip.box))))
}

// Draws cables with boxes on them, around a lit splitter in the office. It's all Rui's draft.
pub fn Crew.in_maze(seed: Int) -> Crew {
  var crew = Crew(seed)
  crew.world.draft("rui", :install("pon", :port(-500)))
  crew.world.draft("rui", :install("s", :splitter("office", 2)))
  input = Tip { box: "office", name: "s", pin: [0] }
  crew.world.draft("rui", :join(Tip { box: "office", name: "pon" }, input))
  for name in ["a", "b"] { crew.lay_cable(name, "end-{name}") }
  for name in ["c", "d"] { crew.lay_cable(name, crew.pick(crew.view("rui").boxes())) }
  for _ in 0..crew.rng.below(20) { crew.tangle() }
  crew
}
