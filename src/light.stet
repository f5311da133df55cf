// Traces light back to the office, and adds up what's lost on the way.
part proofs/lengths

import ./ends { End }
import ./network { Network, max_parts }
import ./parts { Cable, Db, Loss, Meters, Name, Part, Ratio, max_meters }

// A common GPON receiver works down to -27 dBm. The other 2 dB allow for aging and repairs.
const weakest_usable: Db = -25
const strongest_usable: Db = -8  // It overloads above this.

pub const join_loss: Db = 0.10
const connector_loss: Db = 0.50  // At the home's end of a drop cable.
const loss_per_km: Db = 0.35     // At 1310 nm, the worse of the two directions.

// This many joins use up all that the strongest port has to give. A trace that has come through
// more, as one that's in a loop does, stops and counts as dark.
pub const max_joins = 350

pub type Joins = Int where 0 <= it <= max_joins

// Rounded up, so that the figures in a trace add up and never flatter.
pub fn fiber_loss(length: Meters) -> Loss {
  claim 0 <= result.units * 1_000 - loss_per_km.units * length < 1_000

  (loss_per_km * length).div(1_000, :ceiling)
}

pub fn cable_loss(cable: Cable) -> Loss { cable.loss else fiber_loss(cable.length) }

pub fn drop_loss(length: Meters) -> Loss { fiber_loss(length) + connector_loss }

table splitter_loss(ratio: Ratio) -> Loss {
  :two        => 3.70
  :four       => 7.30
  :eight      => 10.50
  :sixteen    => 13.70
  :thirty_two => 17.10
  :sixty_four => 20.50
}

pub type Strength = too_weak | usable | too_strong

pub fn strength(level: Db) -> Strength {
  if level < weakest_usable { return :too_weak }
  if level > strongest_usable { :too_strong } else { :usable }
}

// **A working line.** The claims have the figures here, so that they don't share a slip in the
// code's.
pub spec fn is_working(level: Db?) -> Bool { level is some(dbm) and -25 <= dbm <= -8 }

// ## One hop

// Where the light that comes out of an end is from. `from` is the end at which it went in.
pub type Origin = laser(power: parts.Power) | passed(from: End, loss: Db) | nowhere

// Light passes along a cable either way, but through a splitter only from its input.
pub fn origin_in(part: Part, end: End) -> Origin {
  match (part, end.pin) {
    (:port(power), _) => :laser(power)
    (:cable(cable), _) => :passed(End { ..end, box: cable.far_from(end.box) }, cable_loss(cable))
    (:splitter(_, ratio), :output(_)) => :passed(End { ..end, pin: :input }, splitter_loss(ratio))
    (:splitter(_, _), _) | (:home(_, _), _) => :nowhere
  }
}

pub fn origin(network: Network, end: End) -> Origin {
  if network.parts.get(end.part) is some(part) { origin_in(part, end) } else { :nowhere }
}

// The origin of the light that reaches an end from its mate.
pub fn feed(network: Network, end: End) -> Origin {
  if network.mate(end) is some(mate) { origin(network, mate) } else { :nowhere }
}

// ## Through uncut boxes

// Each stretch can be corrected to the greatest length, so an uncut fiber can be far longer than
// the cable that it was. But it can't be longer than every part, there and back.
pub const max_uncut_meters = 2 * max_parts * max_meters

// Like `origin`, but a fiber is followed on through the boxes where it's uncut, and loses just what
// its stretches do.
pub spec fn expected_origin(network: Network, exit: End, meters_left: Int) -> Origin {
  claim if result is :passed(_, loss) { 0 <= loss.units <= 4_000 * max(meters_left, 1) }
  decreases meters_left

  some(:cable(cable)) = network.parts.get(exit.part) else return origin(network, exit)
  if not cable.length <= meters_left <= max_uncut_meters { return :nowhere }
  entry = End { ..exit, box: cable.far_from(exit.box) }
  next = network.uncut_mate(entry) else return :passed(entry, cable_loss(cable))
  :passed(from, loss) =
    expected_origin(network, next, meters_left - cable.length) else return :nowhere
  :passed(from, loss + cable_loss(cable))
}

fn follow_uncut(network: Network, exit: End) -> Origin {
  claim result == expected_origin(network, exit, max_uncut_meters)

  var at = exit, length = 0, lost: Db = 0
  loop {
    invariant if expected_origin(network, at, max_uncut_meters - length) is :passed(from, loss) {
      expected_origin(network, exit, max_uncut_meters) == :passed(from, loss + lost)
    }

    some(:cable(cable)) = network.parts.get(at.part) else panic("only a cable has uncut fibers")
    length += cable.length
    if length > max_uncut_meters { panic("an uncut fiber has an end") }
    lost += cable_loss(cable)
    entry = End { ..at, box: cable.far_from(at.box) }
    at = network.uncut_mate(entry) else return :passed(entry, lost)
  }
}

// ## Levels, in dBm, with none for darkness

// **Strength.** The level that goes into an end across a join is its port's power, less every loss
// on the way.
pub spec fn expected_level(network: Network, end: End, joins_left: Joins) -> Db? {
  claim if result is some(level) {
    -1_000 - (4_000 * max_uncut_meters + 10) * joins_left <= level.units <= 1_000
  }

  if joins_left <= 0 { return none }
  match expected_origin(network, try network.mate(end), max_uncut_meters) {
    :laser(power) => power - join_loss
    :passed(from, loss) => (try expected_level(network, from, joins_left - 1)) - loss - join_loss
    :nowhere => none
  }
}

// The level at a customer's receiver. It's none too if the network has no such home.
pub spec fn level_at_home(network: Network, name: Name) -> Db? {
  some(:home(box, drop)) = network.parts.get(name) else return none
  arriving = try expected_level(network, End { part: name, box, pin: :only }, max_joins)
  arriving - fiber_loss(drop) - connector_loss
}

// Measures levels in one network. It remembers where uncut fibers lead, since thousands of homes
// can be behind one that passes through thousands of boxes.
pub type Meter { pub readonly network: read Network, origins: Map<End, Origin> = Map() }
  claim every exit, known in @origins { known == expected_origin(@network, exit, max_uncut_meters) }

pub fn Meter.new(network: Network) -> Meter { Meter { network } }

fn Meter.origin(edit self, exit: End) -> Origin {
  claim result == expected_origin(@network, exit, max_uncut_meters)

  nearest = origin(@network, exit)
  if not (nearest is :passed(from, _) and @network.is_uncut(from)) { return nearest }
  @origins.get_or_insert_by(exit, () => follow_uncut(@network, exit))
}

pub fn Meter.level_into(edit self, end: End) -> Db? {
  claim result == expected_level(@network, end, max_joins)

  var at = end, lost: Db = 0
  for joins in 0..max_joins {
    invariant expected_level(@network, end, max_joins)
      == expected_level(@network, at, max_joins - joins).map(level => level - lost)

    lost += join_loss
    match @origin(try @network.mate(at)) {
      :laser(power) => return power - lost
      :passed(from, loss) => {
        at = from
        lost += loss
      }
      :nowhere => return none
    }
  }

  none
}

// The level that comes out of an end, whether or not it's joined.
fn Meter.level_out_of(edit self, end: End) -> Db? {
  match @origin(end) {
    :laser(power) => power
    :passed(from, loss) => (try @level_into(from)) - loss
    :nowhere => none
  }
}

// The level that an end gives out, or else the level that its mate does.
pub fn Meter.level_at_end(edit self, end: End) -> Db? {
  @level_out_of(end) else @level_out_of(try @network.mate(end))
}

pub fn Meter.level_at_home(edit self, name: Name) -> Db? {
  claim result == level_at_home(@network, name)

  some(:home(box, drop)) = @network.parts.get(name) else return none
  (try @level_into(End { part: name, box, pin: :only })) - drop_loss(drop)
}

// Measures just one home.
pub fn measure(network: Network, home: Name) -> Db? {
  claim result == level_at_home(network, home)

  var meter = Meter(network)
  meter.level_at_home(home)
}

// ## Routes

// The ends that a trace from this one comes to, each across a join or an uncut box, from the
// nearest on. It stops before it would repeat itself.
pub fn route(network: Network, end: End) -> List<End> {
  var crossed = Set<End>(), at = end, joins = 0
  while network.link(at) is some(link) {
    if not link.is_uncut { joins += 1 }
    if joins > max_joins or not crossed.add(link.mate) { break }
    :passed(from, _) = origin(network, link.mate) else break
    at = from
  }

  crossed.keys()
}
