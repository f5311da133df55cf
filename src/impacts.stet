// Works out whose light a draft would change. Only the homes downstream of its steps are traced.
import ./ends { End }
import ./light
import ./network { Network, Step }
import ./parts { Db, Name }

pub table Effect | phrase: Str               | is_harm: Bool {
  connected      | "is connected"            | false
  interrupted    | "is down during the work" | true
  too_weak       | "is left too weak"        | true
  disconnected   | "is disconnected"         | true
  left_dark      | "is left dark"            | true
}

pub data Impact { home: Name, effect: Effect, before: Db?, after: Db? }

// `drafted` is `recorded` after the steps. The homes are in order of their names.
pub fn assess(recorded: Network, drafted: Network, steps: [Step]) -> List<Impact> {
  var impacts = List<Impact>()
  for home in affected_parts(recorded, steps).keys().sorted() {
    before = light.level_at_home(recorded, home)
    if before is none and drafted.parts.get(home) is not some(:home(_, _)) { continue }
    after = light.level_at_home(drafted, home)
    impacts.push(Impact { home, effect: effect_of(before, after), before, after })
  }

  impacts
}

// For a home that the steps affect. Every end on a lit route is joined, so a step can reach such a
// route only by cutting it.
fn effect_of(before: Db?, after: Db?) -> Effect {
  if after is none {
    return if before is none { :left_dark } else { :disconnected }
  }

  if not light.is_enough(after) { return :too_weak }
  if before is none { :connected } else { :interrupted }
}

// The customers who have to be named before the draft is confirmed.
pub fn harmed(impacts: [Impact]) -> List<Name> {
  impacts.filter(impact => impact.effect.is_harm).map(impact => impact.home)
}

pub fn describe(impact: Impact) -> Text {
  was: Text = if impact.before is some(level) { ", was {level} dBm" } else { "" }
  now: Text = if impact.after is some(level) { " ({level} dBm{was})" } else { "" }
  "{impact.home} {impact.effect.phrase}{now}"
}

// ## Following the light downstream

// The parts that the steps add or remove, and those with an end downstream of a join or a cut.
fn affected_parts(recorded: Network, steps: [Step]) -> Set<Name> {
  var names = Set<Name>(), touched = List<End>()
  for step in steps {
    match step {
      :add(name, _) | :remove(name, _) => _ = names.add(name)
      :join(first, second) | :cut(first, second) => touched.extend([first, second])
    }
  }

  for end in downstream_of(recorded, touched) { _ = names.add(end.part) }
  names
}

// These ends, and every end whose trace to the office comes to one of them.
fn downstream_of(network: Network, starts: [End]) -> Set<End> {
  var found = Set.of(starts), pending = copy starts
  while pending.pop() is some(end) {
    for next in fed_from(network, end) {
      if found.add(next) { pending.push(next) }
    }
  }

  found
}

// The ends that light comes to next, after it goes into this one.
fn fed_from(network: Network, entry: End) -> List<End> {
  exits(network, entry).filter_map(exit => network.mate(exit))
}

// The ends at which light comes out of a part, after it goes in at this one.
fn exits(network: Network, entry: End) -> List<End> {
  match (network.parts.get(entry.part), entry.pin) {
    (some(:cable(cable)), _) => [End { ..entry, box: cable.far_from(entry.box) }]
    (some(:splitter(_, ratio)), :input) =>
      List.filled_by(ratio.outputs, index => End { ..entry, pin: :output(index + 1) })
    else => []
  }
}
