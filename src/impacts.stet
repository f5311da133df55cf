// Works out whose light a draft would change. Only the homes downstream of its steps are traced.
part proofs/impacts

import ./ends { End }
import ./harm {
  Touched, corrected_by, is_left_alone, is_route_untouched, is_unharmed, is_untouched_for,
  keeps_others, max_hops, passes_through, touched_by,
}
import ./light
import ./network { Network, Step }
import ./parts { Db, Name }

// A harm needs the customer's name in the confirmation, and one that lasts needs it marked.
pub table Effect | phrase: Str               | is_harm: Bool | is_lasting: Bool {
  connected      | "is connected"            | false         | false
  new_level      | "has a new level"         | false         | false
  interrupted    | "is down during the work" | true          | false
  too_weak       | "is left too weak"        | true          | true
  too_strong     | "is left too strong"      | true          | true
  disconnected   | "is disconnected"         | true          | true
  left_dark      | "is left dark"            | true          | true
}

pub data Impact { home: Name, effect: Effect, before: Db?, after: Db? }

// `drafted` is `recorded` after the steps. The homes are in order of their names.
pub fn assess(recorded: Network, drafted: Network, steps: [Step]) -> List<Impact> {
  claim if recorded.is_sound() and keeps_others(recorded, drafted, steps) {
    every home: Name {
      is_unharmed(recorded, drafted, steps, home) or has_harm_to(result, home)
    }
  }

  // Nobody's level changes without their being listed.
  claim if recorded.is_sound() and keeps_others(recorded, drafted, steps) {
    every home: Name {
      has_same_level(recorded, drafted, home) or lists(result, home)
    }
  }

  claim every impact in result { impact.is_true_of(recorded, drafted) }

  affected = affected_parts(recorded, steps)
  names = affected.union(behind_corrections(recorded, steps)).keys().sorted()
  var impacts = List<Impact>()
  var recorded_meter = light.Meter(recorded), drafted_meter = light.Meter(drafted)
  for index, home in names {
    invariant if recorded.is_sound() and keeps_others(recorded, drafted, steps) {
      every i in 0..index {
        is_unharmed(recorded, drafted, steps, names[i]) or has_harm_to(impacts, names[i])
      }
    }

    invariant every i in 0..index {
      has_same_level(recorded, drafted, names[i]) or lists(impacts, names[i])
    }

    before = recorded_meter.level_at_home(home)
    if before is none and drafted.parts.get(home) is not some(:home(_, _)) { continue }
    after = drafted_meter.level_at_home(home)
    is_only_corrected = not affected.has(home)
    if is_only_corrected and after == before { continue }
    impacts.push(Impact {
      home,
      effect: effect_of(before, after, is_only_corrected),
      before,
      after,
    })
  }

  impacts
}

pub spec fn has_same_level(recorded: Network, drafted: Network, home: Name) -> Bool {
  light.level_at_home(drafted, home) == light.level_at_home(recorded, home)
}

pub spec fn lists(impacts: [Impact], home: Name) -> Bool {
  any impact in impacts { impact.home == home }
}

pub spec fn has_harm_to(impacts: [Impact], home: Name) -> Bool {
  any impact in impacts { impact.home == home and impact.effect.is_harm }
}

// Its levels are the home's real ones, and its effect is what they amount to.
pub spec fn Impact.is_true_of(self, recorded: Network, drafted: Network) -> Bool {
  @before == light.level_at_home(recorded, @home)
    and @after == light.level_at_home(drafted, @home)
    and match @effect {
      :connected => @before is none and light.is_working(@after)
      :new_level => @before is not none and light.is_working(@after) and @after != @before
      :interrupted => @before is not none and light.is_working(@after)
      :too_weak => @after is some(level) and level < -25
      :too_strong => @after is some(level) and level > -8
      :disconnected => @before is not none and @after is none
      :left_dark => @before is none and @after is none
    }
}

// For a home that the steps affect. Every end on a lit route is joined, so any step but a
// correction can reach such a route only by cutting it. A correction is only paperwork, but a level
// that it leaves too weak or too strong is a harm like any other.
fn effect_of(before: Db?, after: Db?, is_only_corrected: Bool) -> Effect {
  level = after else return if before is none { :left_dark } else { :disconnected }
  match light.strength(level) {
    :too_weak => :too_weak
    :too_strong => :too_strong
    :usable if before is none => :connected
    :usable => if is_only_corrected { :new_level } else { :interrupted }
  }
}

// The homes that a cut's warning lists.
pub fn cut_off(recorded: Network, drafted: Network, steps: [Step]) -> List<Name> {
  // **Warnings.** They're just the homes that had light and now have none.
  claim if recorded.is_sound() and keeps_others(recorded, drafted, steps) {
    every home: Name {
      had_light = light.level_at_home(recorded, home) is not none
      result.has(home) == (had_light and light.level_at_home(drafted, home) is none)
    }
  }

  found = assess(recorded, drafted, steps)
  found.filter(impact => impact.effect is :disconnected).map(impact => impact.home)
}

pub fn describe(impact: Impact) -> Text {
  was: Text = if impact.before is some(level) { ", was {level} dBm" } else { "" }
  now: Text = if impact.after is some(level) { " ({level} dBm{was})" } else { "" }
  "{impact.home} {impact.effect.phrase}{now}"
}

// ## Following the light downstream

// The parts that the steps add or remove, and those with an end downstream of a join or a cut.
fn affected_parts(recorded: Network, steps: [Step]) -> Set<Name> {
  claim if recorded.is_sound() {
    every home: Name { result.has(home) or is_left_alone(recorded, steps, home) }
  }

  var names = Set<Name>()
  for step in steps {
    if step is :add(name, _) | :remove(name, _) { _ = names.add(name) }
  }

  downstream = ends_behind(recorded, steps)
  for end in downstream { _ = names.add(end.part) }
  names
}

// The ends that the steps join or cut, and every end whose trace to the office comes to one of
// them.
pub fn ends_behind(recorded: Network, steps: [Step]) -> Set<End> {
  claim if recorded.is_sound() {
    every end: End {
      result.has(end) or is_route_untouched(recorded, touched_by(steps), end)
    }
  }

  touched = touched_ends(steps)
  found = downstream_of(recorded, touched)
  prove if recorded.is_sound() {
    every end: End { found.has(end) or is_route_untouched(recorded, touched, end) }
  } by {
    prove every end: End { found.has(end) or is_route_untouched(recorded, touched, end) } by {
      outside_is_untouched(recorded, Touched { ends: touched }, found, end, max_hops)
    }
  }

  found
}

// A new box renames ends and makes others, so this works back from the last step.
fn touched_ends(steps: [Step]) -> List<End> {
  claim result == touched_by(steps)

  var touched = List<End>()
  for step in reverse steps {
    match step {
      :join(first, second) | :cut(first, second) => touched.extend([first, second])
      :add_box(tap) => touched = touched.map(end => tap.end_before(end))
      :add(_, _) | :remove(_, _) | :correct(_) => {}
    }
  }

  touched
}

// The parts that the steps correct, and those with an end downstream of one.
fn behind_corrections(recorded: Network, steps: [Step]) -> Set<Name> {
  claim if recorded.is_sound() {
    every home: Name {
      result.has(home) or not passes_through(recorded, home, corrected_by(steps))
    }
  }

  var names = Set<Name>()
  downstream = downstream_of(recorded, ends_of(recorded, corrected_parts(steps)))
  for end in downstream { _ = names.add(end.part) }
  proof corrections_reach_no_others(recorded, corrected_by(steps), downstream)
  names
}

fn ends_of(network: Network, names: Set<Name>) -> List<End> {
  claim every end: End {
    if names.has(end.part) and network.has_end(end) { result.has(end) }
  }

  var found = List<End>()
  for name in names {
    invariant every end: End {
      if names.has(end.part) and not _rest.has(end.part) and network.has_end(end) { found.has(end) }
    }

    part = network.parts.get(name) else continue
    found.append(part.boxes().flat_map(box => ends.of_part(name, part, box)))
  }

  found
}

// A stretch that a new box makes was part of another cable, so this too works back from the last
// step.
fn corrected_parts(steps: [Step]) -> Set<Name> {
  claim every name: Name { result.has(name) == corrected_by(steps).has(name) }

  var names = Set<Name>()
  for step in reverse steps {
    if step is :correct(correction) { _ = names.add(correction.name) }
    if step is :add_box(tap) and names.has(tap.new_name) { _ = names.add(tap.name) }
  }

  names
}

// These ends, and every end whose trace to the office comes to one of them.
fn downstream_of(network: Network, starts: [End]) -> Set<End> {
  claim every end in starts { result.has(end) }
  claim if network.is_sound() { is_closed(network, result, []) }

  var found = Set.of(starts), pending = copy starts
  while pending.pop() is some(end) {
    invariant if network.is_sound() { is_closed(network, found, pending) }

    visit(fed_from(network, end), edit found, edit pending)
  }

  found
}

fn visit(reached: [End], edit found: Set<End>, edit pending: List<End>) {
  claim every end: End { found.has(end) == ((old found).has(end) or reached.has(end)) }
  claim every end: End {
    if (old pending).has(end) or (found.has(end) and not (old found).has(end)) { pending.has(end) }
  }

  for end in reached {
    if found.add(end) { pending.push(end) }
  }
}

// The ends that light comes to next, after it goes into this one.
fn fed_from(network: Network, entry: End) -> List<End> {
  claim if network.is_sound() {
    every end: End {
      if is_fed_from(network, end, entry) { result.has(end) }
    }
  }

  exits(network, entry).filter_map(exit => network.mate(exit))
}

// The ends at which light comes out of a part, after it goes in at this one.
fn exits(network: Network, entry: End) -> List<End> {
  claim every exit: End {
    if network.has_end(exit) and light.origin(network, exit) is :passed(from, _) and from == entry {
      result.has(exit)
    }
  }

  match (network.parts.get(entry.part), entry.pin) {
    (some(:cable(cable)), _) => [End { ..entry, box: cable.far_from(entry.box) }]
    (some(:splitter(_, ratio)), :input) =>
      List.filled_by(ratio.outputs, index => End { ..entry, pin: :output(index + 1) })
    else => []
  }
}
