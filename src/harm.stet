// What the claims mean by a home that a draft leaves alone, or unharmed. None of this runs, and it
// shares no code with impacts.stet, which it judges.
part proofs/steps

import ./corrections { Correction }
import ./ends { End }
import ./light { Joins, max_uncut_meters }
import ./network { Network, Step, box_is_new }
import ./parts { Name }
import ./taps { Tap }

pub const max_hops = light.max_joins * max_uncut_meters + 1

// The ends that the steps join or cut, as the network knew them before the first.
pub spec fn touched_by(steps: [Step]) -> [End] {
  step = steps.first() else return []
  later = touched_by(steps[1..])
  match step {
    :join(first, second) | :cut(first, second) => later + [first, second]
    :add_box(tap) => later.map(end => tap.end_before(end))
    :add(_, _) | :remove(_, _) | :correct(_) => later
  }
}

// The parts that the steps correct, by all the names that they had from before the first.
pub spec fn corrected_by(steps: [Step]) -> [Name] {
  step = steps.first() else return []
  later = corrected_by(steps[1..])
  match step {
    :correct(correction) => later + [correction.name]
    :add_box(tap) if later.has(tap.new_name) => later + [tap.name]
    else => later
  }
}

// Some ends, and every end of some parts.
pub spec data Touched { ends: List<End> = [], parts: List<Name> = [] }

pub spec fn Touched.has(self, end: End) -> Bool { @ends.has(end) or @parts.has(end.part) }

// No touched end is on the way from this one to the office. A stretch is at least a meter long, so
// a route of 350 joins has no more hops than this looks at.
pub spec fn is_route_untouched(network: Network, touched: [End], end: End) -> Bool {
  is_untouched_for(network, Touched { ends: touched }, end, max_hops)
}

pub spec fn is_untouched_for(network: Network, touched: Touched, end: End, hops: Int) -> Bool {
  if hops <= 0 { return true }
  if touched.has(end) { return false }
  :passed(from, _) = light.feed(network, end) else return true
  is_untouched_for(network, touched, from, hops - 1)
}

// One of these parts is the home's own drop, or is on its way to the office.
pub spec fn passes_through(network: Network, home: Name, names: [Name]) -> Bool {
  some(:home(box, _)) = network.parts.get(home) else return false
  end = End { part: home, box, pin: :only }
  not is_untouched_for(network, Touched { parts: names }, end, max_hops)
}

// No step adds or removes this home, or joins or cuts an end on its route.
pub spec fn is_left_alone(recorded: Network, steps: [Step], home: Name) -> Bool {
  if any step in steps { step.adds_or_removes(home) } { return false }
  some(:home(box, _)) = recorded.parts.get(home) else return true
  is_route_untouched(recorded, touched_by(steps), End { part: home, box, pin: :only })
}

// The home has light if and only if it had. It has just the same level too, unless the steps
// correct a part that its light passes through.
pub spec fn keeps_light(recorded: Network, now: Network, steps: [Step], home: Name) -> Bool {
  before = light.level_at_home(recorded, home)
  after = light.level_at_home(now, home)
  after == before
    or (before is not none
      and after is not none
      and passes_through(recorded, home, corrected_by(steps)))
}

// Every home that's left alone keeps its light. That's true of any draft's outcome.
pub spec fn keeps_others(recorded: Network, drafted: Network, steps: [Step]) -> Bool {
  every home: Name {
    if is_left_alone(recorded, steps, home) { keeps_light(recorded, drafted, steps, home) }
  }
}

// The home is left alone, and keeps just the same level unless a correction gives it a working one.
// Or it had no light to lose, and either gets a working line or isn't in the network any more.
pub spec fn is_unharmed(recorded: Network, drafted: Network, steps: [Step], home: Name) -> Bool {
  before = light.level_at_home(recorded, home)
  after = light.level_at_home(drafted, home)
  is_gone = drafted.parts.get(home) is not some(:home(_, _))
  is_well_corrected =
    passes_through(recorded, home, corrected_by(steps)) and light.is_working(after)
  (is_left_alone(recorded, steps, home) and (after == before or is_well_corrected))
    or (before is none and (light.is_working(after) or is_gone))
}
