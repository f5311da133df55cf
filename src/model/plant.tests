// A plain model of the network, which shares no code or types with the console. It sends light
// forward from the ports, and tries every spare path. Levels and losses are in hundredths of a dB.

pub const enough = -2_500
pub const most = -800

// `pin` is [] on a port or a home, [0] for a splitter's input, [n] for an output, or [tube, fiber].
pub data Tip { box: Text, name: Text, pin: List<Int> = [] }

// A cable's `share` is its loss, if it's a stretch of a longer one.
pub type Piece =
  | port(power: Int)
  | cable(from: Text, to: Text, tubes: Int, fibers: Int, meters: Int, share: Int?)
  | splitter(box: Text, outputs: Int)
  | home(box: Text, meters: Int)

pub data NewBox { box: Text, name: Text, piece: Piece, near: Text, meters: Int, new_name: Text }

pub type Job =
  | install(Text, Piece)
  | remove(Text, Piece)
  | join(Tip, Tip)
  | cut(Tip, Tip)
  | box(NewBox)
  | correct(Text, Piece, meters: Int)

// `joins` also has the two sides of each uncut fiber, and those are in `uncut` too.
pub data Plant {
  pieces: Map<Text, Piece> = Map(),
  joins: List<(Tip, Tip)> = [],
  uncut: List<Tip> = [],
}

// ## Ends and joins

pub fn Tip.is_fiber(self) -> Bool { @pin.size == 2 }

pub fn Piece.boxes(self) -> List<Text> {
  match self {
    :port(_) => ["office"]
    :cable(from, to, _, _, _, _) => [from, to]
    :splitter(box, _) | :home(box, _) => [box]
  }
}

pub fn Piece.meters(self) -> Int? {
  if self is :cable(_, _, _, _, meters, _) | :home(_, meters) { meters } else { none }
}

pub fn Piece.tips(self, name: Text) -> List<Tip> {
  pins: List<List<Int>> = match self {
    :port(_) | :home(_, _) => [[]]
    :splitter(_, outputs) => List.filled_by(outputs + 1, n => [n])
    :cable(_, _, tubes, fibers, _, _) =>
      List.filled_by(tubes * fibers, n => [n / fibers + 1, n % fibers + 1])
  }

  @boxes().flat_map(box => pins.map(pin => Tip { box, name, pin }))
}

pub fn Plant.boxes(self) -> List<Text> {
  Set<Text>.of(["office"] + @pieces.values().flat_map(piece => piece.boxes())).keys().sorted()
}

// The boxes that no chain of cables links to any of these.
pub fn Plant.cut_off_from(self, known: [Text]) -> List<Text> {
  var linked = Set.of(known)
  for _ in @boxes() {
    for _, piece in @pieces {
      if piece.boxes().any(box => linked.has(box)) { linked.extend(piece.boxes()) }
    }
  }

  @boxes().filter(box => not linked.has(box))
}

pub fn Plant.homes(self) -> List<Tip> {
  @pieces.filter_map((name, piece) => if piece is :home(box, _) { Tip { box, name } } else { none })
}

pub fn Plant.partner(self, tip: Tip) -> Tip? {
  for (a, b) in @joins {
    if a == tip { return b }
    if b == tip { return a }
  }

  none
}

pub fn Plant.is_free(self, tip: Tip) -> Bool {
  @pieces.get(tip.name) is some(piece) and piece.tips(tip.name).has(tip) and @partner(tip) is none
}

// Returns none if the job doesn't fit.
pub fn Plant.after(self, job: Job) -> Plant? {
  var next = copy self
  match job {
    :install(name, piece) => {
      if @pieces.has(name) or (piece is :cable(from, to, _, _, _, _) and from == to) { return none }
      next.pieces[name] = piece
    }
    :remove(name, piece) => {
      is_joined = @joins.any(((a, b)) => a.name == name or b.name == name)
      if is_joined or @pieces.get(name) != piece { return none }
      _ = next.pieces.swap_remove(name)
    }
    :join(a, b) => {
      if a == b or not @is_free(a) or not @is_free(b) { return none }
      next.joins.push((a, b))
    }
    :cut(a, b) => {
      if @partner(a) != b { return none }
      next.joins.retain(pair => pair != (a, b) and pair != (b, a))
      next.uncut.retain(tip => tip != a and tip != b)
    }
    :box(new) => return @with_box(new)
    :correct(name, piece, meters) => {
      if @pieces.get(name) != piece or piece.meters() == meters { return none }
      next.pieces[name] = match piece {
        :cable(from, to, tubes, fibers, _, _) => :cable(from, to, tubes, fibers, meters, none)
        :home(box, _) => :home(box, meters)
        else => return none
      }
    }
  }

  next
}

pub fn NewBox.far(self) -> Text {
  @piece.boxes().first_where(box => box != @near) else panic("a cable has two boxes")
}

fn Plant.with_box(self, new: NewBox) -> Plant? {
  :cable(from, to, tubes, fibers, meters, share) = new.piece else return none
  if @pieces.get(new.name) != new.piece or not 1 <= new.meters < meters { return none }
  if @boxes().has(new.box) or @pieces.has(new.new_name) { return none }

  whole = share else glass_loss(meters)
  near_loss = min(glass_loss(new.meters), whole)
  (rest, far_loss) = (meters - new.meters, whole - near_loss)
  var next = copy self
  if new.near == from {
    next.pieces[new.name] = :cable(from, new.box, tubes, fibers, new.meters, near_loss)
    next.pieces[new.new_name] = :cable(new.box, to, tubes, fibers, rest, far_loss)
  } else {
    next.pieces[new.name] = :cable(new.box, to, tubes, fibers, new.meters, near_loss)
    next.pieces[new.new_name] = :cable(from, new.box, tubes, fibers, rest, far_loss)
  }

  next.joins = @joins.map(((a, b)) => (new.relabeled(a), new.relabeled(b)))
  next.uncut = @uncut.map(tip => new.relabeled(tip))
  for tip in new.piece.tips(new.name).filter(each => each.box == from) {
    (a, b) = (Tip { ..tip, box: new.box }, Tip { ..tip, box: new.box, name: new.new_name })
    next.joins.push((a, b))
    next.uncut.extend([a, b])
  }

  next
}

fn NewBox.relabeled(self, tip: Tip) -> Tip {
  if tip.name == @name and tip.box != @near { Tip { ..tip, name: @new_name } } else { tip }
}

// This plant, and then the plant after each job, up to the first that doesn't fit.
pub fn Plant.history(self, jobs: [Job]) -> List<Plant> {
  var plants: List<Plant> = [self]
  for job in jobs { plants.push(plants[plants.size - 1].after(job) else break) }
  plants
}

// The ends that a home's fiber passes through on its way to the office, or none for no such home.
pub fn Plant.route(self, home: Str) -> List<Tip>? {
  some(:home(box, _)) = @pieces.get(home) else return none
  @route_from(Tip { box, name: home })
}

pub fn Plant.route_from(self, start: Tip) -> List<Tip> {
  var found: List<Tip> = [start]
  while @partner(found[found.size - 1]) is some(exit) and not found.has(exit) {
    found.push(exit)
    match @pieces.get(exit.name) {
      some(:cable(from, to, _, _, _, _)) =>
        found.push(Tip { ..exit, box: if exit.box == from { to } else { from } })
      some(:splitter(_, _)) if exit.pin != [0] => found.push(Tip { ..exit, pin: [0] })
      else => break
    }
  }

  found
}

// ## Light

fn glass_loss(meters: Int) -> Int { (meters * 35 + 999) / 1_000 }

table split_loss(outputs: Int) -> Int {
  2    => 370
  4    => 730
  8    => 1_050
  16   => 1_370
  32   => 1_710
  else => 2_050
}

// Light that comes out of an end.
pub data Beam { tip: Tip, level: Int, is_split: Bool = false }

// What comes out of a piece when this beam goes into one of its ends, across a join unless the
// fiber is uncut there.
fn Plant.pass(self, beam: Beam, entry: Tip, is_uncut: Bool = false) -> List<Beam> {
  match @pieces.get(entry.name) {
    some(:cable(from, to, _, _, meters, share)) => {
      tip = Tip { ..entry, box: if entry.box == from { to } else { from } }
      loss = (if is_uncut { 0 } else { 10 }) + (share else glass_loss(meters))
      [Beam { ..beam, tip, level: beam.level - loss }]
    }
    some(:splitter(_, outputs)) if entry.pin == [0] => {
      level = beam.level - 10 - split_loss(outputs)
      List.filled_by(outputs, n => Beam {
        tip: Tip { ..entry, pin: [n + 1] },
        level,
        is_split: true,
      })
    }
    else => []
  }
}

// These beams, and all that they lead to.
fn Plant.spread(self, take found: List<Beam>) -> List<Beam> {
  var done = 0
  while done < found.size {
    if @partner(found[done].tip) is some(entry) {
      found.append(@pass(found[done], entry, @uncut.has(entry)))
    }

    done += 1
  }

  found
}

pub fn Plant.beams(self) -> List<Beam> {
  var lasers = List<Beam>()
  for name, piece in @pieces {
    if piece is :port(level) {
      lasers.push(Beam { tip: Tip { box: "office", name }, level })
    }
  }

  @spread(lasers)
}

// What a home's receiver would get of this beam.
fn Plant.received(self, beam: Beam, home: Str) -> Int? {
  some(:home(_, meters)) = @pieces.get(home) else return none
  beam.level - 10 - glass_loss(meters) - 50
}

// The level at each home that has light.
pub fn Plant.levels(self) -> Map<Text, Int> {
  var found = Map<Text, Int>()
  for beam in @beams() {
    next = @partner(beam.tip) else continue
    found[next.name] = @received(beam, next.name) else continue
  }

  found
}

// ## Spare paths

// Whether light that went into this end would pass through nothing but cables, to a free end.
fn Plant.leads_nowhere(self, start: Tip) -> Bool {
  var entry = start
  while @pieces.get(entry.name) is some(:cable(from, to, _, _, _, _)) {
    exit = Tip { ..entry, box: if entry.box == from { to } else { from } }
    entry = @partner(exit) else return true
    if entry == start { break }
  }

  false
}

// The homes and splitters whose way to the office passes through this end, lit or not.
pub fn Plant.users_of(self, tip: Tip) -> List<Text> {
  @pieces.filter_map((name, piece) => {
    inlet = match piece {
      :home(box, _) => Tip { box, name }
      :splitter(box, _) => Tip { box, name, pin: [0] }
      else => return none
    }

    if @route_from(inlet).has(tip) { name } else { none }
  })
}

// How many cuts it takes to free an end, or none if a path mayn't free it.
fn Plant.cuts_to_free(self, tip: Tip) -> Int? {
  other = @partner(tip) else return 0
  if @uncut.has(tip) and @leads_nowhere(other) { 1 } else { none }
}

// The light that a spare path may begin with.
pub fn Plant.sources(self) -> List<Beam> {
  @beams()
    .filter(beam => beam.is_split and beam.level <= most and @cuts_to_free(beam.tip) is not none)
}

pub data Path { joins: Int, level: Int, cuts: Int }

// Tries every way to go on from every source, one join at a time. A path that came back to a box
// would be better without that loop, so it needs no more joins than there are boxes.
pub fn Plant.best_path(self, home: Tip) -> Path? {
  // Each is a box, a level there, and the cuts so far.
  var reached =
    @sources().filter_map(beam => (beam.tip.box, beam.level, try @cuts_to_free(beam.tip)))
  for joins in 1..=@boxes().size {
    var found = List<Path>(), onward = List<(Text, Int, Int)>()
    for (box, power, cuts) in Set.of(reached) {
      beam = Beam { tip: Tip { box, name: "" }, level: power }
      if box == home.box and @received(beam, home.name) is some(level) and level >= enough {
        found.push(Path { joins, level, cuts })
      }

      for (exit, more) in @ways_on(beam) { onward.push((exit.tip.box, exit.level, cuts + more)) }
    }

    if found.min_by(path => (-path.level, path.cuts)) is some(best) { return best }
    reached = onward
  }

  none
}

// Everywhere that one join to a spare fiber could bring this beam, and the cuts that each would
// take.
fn Plant.ways_on(self, beam: Beam) -> List<(Beam, Int)> {
  var found = List<(Beam, Int)>()
  for name, piece in @pieces.filter((_, each) => each.boxes().has(beam.tip.box)) {
    for tip in piece.tips(name).filter(each => each.box == beam.tip.box and @leads_nowhere(each)) {
      to_get_on = @cuts_to_free(tip) else continue
      for exit in @spread(@pass(beam, tip)) {
        found.push((exit, to_get_on + (@cuts_to_free(exit.tip) else continue)))
      }
    }
  }

  found
}
