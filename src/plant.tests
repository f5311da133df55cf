// A plain model of the network, which shares no code or types with the console. It sends light
// forward from the ports, and tries every spare path. Levels and losses are in hundredths of a dB.

pub const enough = -2_500
pub const most = -800

// `pin` is [] on a port or a home, [0] for a splitter's input, [n] for an output, or [tube, fiber].
pub data Tip { box: Text, name: Text, pin: List<Int> = [] }

pub type Piece =
  | port(power: Int)
  | cable(from: Text, to: Text, tubes: Int, fibers: Int, meters: Int)
  | splitter(box: Text, outputs: Int)
  | home(box: Text, meters: Int)

pub type Job = install(Text, Piece) | remove(Text, Piece) | join(Tip, Tip) | cut(Tip, Tip)

pub data Plant { pieces: Map<Text, Piece> = Map(), joins: List<(Tip, Tip)> = [] }

// ## Ends and joins

pub fn Tip.is_fiber(self) -> Bool { @pin.size == 2 }

pub fn Piece.boxes(self) -> List<Text> {
  match self {
    :port(_) => ["office"]
    :cable(from, to, _, _, _) => [from, to]
    :splitter(box, _) | :home(box, _) => [box]
  }
}

pub fn Piece.tips(self, name: Text) -> List<Tip> {
  pins: List<List<Int>> = match self {
    :port(_) | :home(_, _) => [[]]
    :splitter(_, outputs) => List.filled_by(outputs + 1, n => [n])
    :cable(_, _, tubes, fibers, _) =>
      List.filled_by(tubes * fibers, n => [n / fibers + 1, n % fibers + 1])
  }

  @boxes().flat_map(box => pins.map(pin => Tip { box, name, pin }))
}

pub fn Plant.boxes(self) -> List<Text> {
  Set<Text>.of(["office"] + @pieces.values().flat_map(piece => piece.boxes())).keys().sorted()
}

pub fn Plant.homes(self) -> List<Tip> {
  @pieces.filter_map((name, piece) => if piece is :home(box, _) { Tip { box, name } } else { none })
}

pub fn Plant.partner(self, tip: Tip) -> Tip? {
  for (a, b) in @joins {
    if a == tip { return b }
    if b == tip { return a }
  }

  none
}

fn Plant.is_free(self, tip: Tip) -> Bool {
  @pieces.get(tip.name) is some(piece) and piece.tips(tip.name).has(tip) and @partner(tip) is none
}

// Returns none if the job doesn't fit.
pub fn Plant.after(self, job: Job) -> Plant? {
  var next = copy self
  match job {
    :install(name, piece) => {
      if @pieces.has(name) or (piece is :cable(from, to, _, _, _) and from == to) { return none }
      next.pieces[name] = piece
    }
    :remove(name, piece) => {
      is_joined = @joins.any(((a, b)) => a.name == name or b.name == name)
      if is_joined or @pieces.get(name) != piece { return none }
      _ = next.pieces.swap_remove(name)
    }
    :join(a, b) => {
      if a == b or not @is_free(a) or not @is_free(b) { return none }
      next.joins.push((a, b))
    }
    :cut(a, b) => {
      if @partner(a) != b { return none }
      next.joins.retain(pair => pair != (a, b) and pair != (b, a))
    }
  }

  next
}

// This plant, and then the plant after each job, up to the first that doesn't fit.
pub fn Plant.history(self, jobs: [Job]) -> List<Plant> {
  var plants: List<Plant> = [self]
  for job in jobs { plants.push(plants[plants.size - 1].after(job) else break) }
  plants
}

// The ends that a home's fiber passes through on its way to the office, or none for no such home.
pub fn Plant.route(self, home: Str) -> List<Tip>? {
  some(:home(box, _)) = @pieces.get(home) else return none
  var found: List<Tip> = [Tip { box, name: home }]
  while @partner(found[found.size - 1]) is some(exit) and not found.has(exit) {
    found.push(exit)
    match @pieces.get(exit.name) {
      some(:cable(from, to, _, _, _)) =>
        found.push(Tip { ..exit, box: if exit.box == from { to } else { from } })
      some(:splitter(_, _)) if exit.pin != [0] => found.push(Tip { ..exit, pin: [0] })
      else => break
    }
  }

  found
}

// ## Light

fn glass_loss(meters: Int) -> Int { (meters * 35 + 999) / 1_000 }

table split_loss(outputs: Int) -> Int {
  2    => 370
  4    => 730
  8    => 1_050
  16   => 1_370
  32   => 1_710
  else => 2_050
}

// Light that comes out of an end.
pub data Beam { tip: Tip, level: Int, is_split: Bool = false }

// What comes out of a piece when this beam is joined to one of its ends.
fn Plant.pass(self, beam: Beam, entry: Tip) -> List<Beam> {
  match @pieces.get(entry.name) {
    some(:cable(from, to, _, _, meters)) => {
      tip = Tip { ..entry, box: if entry.box == from { to } else { from } }
      [Beam { ..beam, tip, level: beam.level - 10 - glass_loss(meters) }]
    }
    some(:splitter(_, outputs)) if entry.pin == [0] => {
      level = beam.level - 10 - split_loss(outputs)
      List.filled_by(outputs, n => Beam {
        tip: Tip { ..entry, pin: [n + 1] },
        level,
        is_split: true,
      })
    }
    else => []
  }
}

// These beams, and all that they lead to.
fn Plant.spread(self, take found: List<Beam>) -> List<Beam> {
  var done = 0
  while done < found.size {
    if @partner(found[done].tip) is some(entry) { found.append(@pass(found[done], entry)) }
    done += 1
  }

  found
}

pub fn Plant.beams(self) -> List<Beam> {
  var lasers = List<Beam>()
  for name, piece in @pieces {
    if piece is :port(level) {
      lasers.push(Beam { tip: Tip { box: "office", name }, level })
    }
  }

  @spread(lasers)
}

// What a home's receiver would get of this beam.
fn Plant.received(self, beam: Beam, home: Str) -> Int? {
  some(:home(_, meters)) = @pieces.get(home) else return none
  beam.level - 10 - glass_loss(meters) - 50
}

// The level at each home that has light.
pub fn Plant.levels(self) -> Map<Text, Int> {
  var found = Map<Text, Int>()
  for beam in @beams() {
    next = @partner(beam.tip) else continue
    found[next.name] = @received(beam, next.name) else continue
  }

  found
}

// ## Spare paths

// The light that a spare path may begin with.
pub fn Plant.sources(self) -> List<Beam> {
  @beams().filter(beam => beam.is_split and beam.level <= most and @partner(beam.tip) is none)
}

// The count of joins and the level of the best spare path to a home.
pub fn Plant.best_path(self, home: Tip) -> (Int, Int)? {
  var sources = @sources()
  sources.dedup_by(beam => (beam.tip.box, beam.level))
  sources.flat_map(beam => @paths(beam, home, [])).min_by(((count, level)) => (count, -level))
}

// Every way to bring enough of this beam to the home, without going back to a box that it has left.
fn Plant.paths(self, beam: Beam, home: Tip, left: List<Text>) -> List<(Int, Int)> {
  var found = List<(Int, Int)>()
  box = beam.tip.box
  if left.has(box) { return found }
  if box == home.box and @received(beam, home.name) is some(level) and level >= enough {
    found.push((left.size + 1, level))
  }

  for name, piece in @pieces {
    if piece is not :cable(_, _, _, _, _) { continue }
    for tip in piece.tips(name).filter(each => each.box == box and @partner(each) is none) {
      onward = @spread(@pass(beam, tip))
      far = onward[onward.size - 1]
      if onward.all(each => each.tip.is_fiber()) and @partner(far.tip) is none {
        found.append(@paths(far, home, left + [box]))
      }
    }
  }

  found
}
