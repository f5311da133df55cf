// Follows fibers away from the office, lit or dark, to find what's behind a draft's steps.
part proofs/downstream

import ./ends { End }
import ./harm {
  Touched, corrected_by, is_route_untouched, is_untouched_for, max_hops, passes_through, touched_by,
}
import ./light
import ./network { Network, Step }
import ./parts { Name }

// The ends that the steps join or cut, and every end whose trace to the office comes to one of
// them.
pub fn ends_behind(recorded: Network, steps: [Step]) -> Set<End> {
  claim if recorded.is_sound() {
    every end: End {
      result.has(end) or is_route_untouched(recorded, touched_by(steps), end)
    }
  }

  touched = touched_ends(steps)
  found = downstream_of(recorded, touched)
  prove if recorded.is_sound() {
    every end: End { found.has(end) or is_route_untouched(recorded, touched, end) }
  } by {
    prove every end: End { found.has(end) or is_route_untouched(recorded, touched, end) } by {
      outside_is_untouched(recorded, Touched { ends: touched }, found, end, max_hops)
    }
  }

  found
}

// A new box renames ends and makes others, so this works back from the last step.
fn touched_ends(steps: [Step]) -> List<End> {
  claim result == touched_by(steps)

  var touched = List<End>()
  for step in reverse steps {
    match step {
      :join(first, second) | :cut(first, second) => touched.extend([first, second])
      :add_box(tap) => touched = touched.map(end => tap.end_before(end))
      :add(_, _) | :remove(_, _) | :correct(_) => {}
    }
  }

  touched
}

// The parts that the steps correct, and those with an end downstream of one.
pub fn parts_behind_corrections(recorded: Network, steps: [Step]) -> Set<Name> {
  claim if recorded.is_sound() {
    every home: Name {
      result.has(home) or not passes_through(recorded, home, corrected_by(steps))
    }
  }

  var names = Set<Name>()
  found = downstream_of(recorded, ends_of(recorded, corrected_parts(steps)))
  for end in found { _ = names.add(end.part) }
  proof corrections_reach_no_others(recorded, corrected_by(steps), found)
  names
}

fn ends_of(network: Network, names: Set<Name>) -> List<End> {
  claim every end: End {
    if names.has(end.part) and network.has_end(end) { result.has(end) }
  }

  var found = List<End>()
  for name in names {
    invariant every end: End {
      if names.has(end.part) and not _rest.has(end.part) and network.has_end(end) { found.has(end) }
    }

    part = network.parts.get(name) else continue
    found.append(part.boxes().flat_map(box => ends.of_part(name, part, box)))
  }

  found
}

// A stretch that a new box makes was part of another cable, so this too works back from the last
// step.
fn corrected_parts(steps: [Step]) -> Set<Name> {
  claim every name: Name { result.has(name) == corrected_by(steps).has(name) }

  var names = Set<Name>()
  for step in reverse steps {
    if step is :correct(correction) { _ = names.add(correction.name) }
    if step is :add_box(tap) and names.has(tap.new_name) { _ = names.add(tap.name) }
  }

  names
}

// ## The walk

// These ends, and every end whose trace to the office comes to one of them.
fn downstream_of(network: Network, starts: [End]) -> Set<End> {
  claim every end in starts { result.has(end) }
  claim if network.is_sound() { is_closed(network, result, []) }

  var found = Set.of(starts), pending = copy starts
  while pending.pop() is some(end) {
    invariant if network.is_sound() { is_closed(network, found, pending) }

    visit(fed_from(network, end), edit found, edit pending)
  }

  found
}

fn visit(reached: [End], edit found: Set<End>, edit pending: List<End>) {
  claim every end: End { found.has(end) == ((old found).has(end) or reached.has(end)) }
  claim every end: End {
    if (old pending).has(end) or (found.has(end) and not (old found).has(end)) { pending.has(end) }
  }

  for end in reached {
    if found.add(end) { pending.push(end) }
  }
}

// The ends that light comes to next, after it goes into this one.
fn fed_from(network: Network, entry: End) -> List<End> {
  claim if network.is_sound() {
    every end: End {
      if is_fed_from(network, end, entry) { result.has(end) }
    }
  }

  exits(network, entry).filter_map(exit => network.mate(exit))
}

// The ends at which light comes out of a part, after it goes in at this one.
fn exits(network: Network, entry: End) -> List<End> {
  claim every exit: End {
    if network.has_end(exit) and light.origin(network, exit) is :passed(from, _) and from == entry {
      result.has(exit)
    }
  }

  match (network.parts.get(entry.part), entry.pin) {
    (some(:cable(cable)), _) => [End { ..entry, box: cable.far_from(entry.box) }]
    (some(:splitter(_, ratio)), :input) =>
      List.filled_by(ratio.outputs, index => End { ..entry, pin: :output(index + 1) })
    else => []
  }
}
