// Works out whose light a draft would change. Only the homes downstream of its steps are traced.
import ./downstream
import ./harm { is_left_alone, is_unharmed, keeps_others }
import ./light
import ./network { Network, Step }
import ./parts { Db, Name }

// A harm needs the customer's name in the confirmation, and one that lasts needs it marked.
pub table Effect | is_harm: Bool | is_lasting: Bool {
  connected      | false         | false
  new_level      | false         | false
  interrupted    | true          | false
  too_weak       | true          | true
  too_strong     | true          | true
  disconnected   | true          | true
  left_dark      | true          | true
}

pub data Impact { home: Name, effect: Effect, before: Db?, after: Db? }

// `drafted` is `recorded` after the steps. The homes are in order of their names.
pub fn assess(recorded: Network, drafted: Network, steps: [Step]) -> List<Impact> {
  claim if recorded.is_sound() and keeps_others(recorded, drafted, steps) {
    every home: Name {
      is_unharmed(recorded, drafted, steps, home) or has_harm_to(result, home)
    }
  }

  // Nobody's level changes without their being listed.
  claim if recorded.is_sound() and keeps_others(recorded, drafted, steps) {
    every home: Name {
      has_same_level(recorded, drafted, home) or lists(result, home)
    }
  }

  claim every impact in result { impact.is_true_of(recorded, drafted) }

  // A draft affects a home by work on its fiber, or by a correction that changes its level.
  worked_on = parts_worked_on(recorded, steps)
  names = worked_on.union(downstream.parts_behind_corrections(recorded, steps)).keys().sorted()
  var impacts = List<Impact>()
  var recorded_meter = light.Meter(recorded), drafted_meter = light.Meter(drafted)
  for index, home in names {
    invariant if recorded.is_sound() and keeps_others(recorded, drafted, steps) {
      every i in 0..index {
        is_unharmed(recorded, drafted, steps, names[i]) or has_harm_to(impacts, names[i])
      }
    }

    invariant every i in 0..index {
      has_same_level(recorded, drafted, names[i]) or lists(impacts, names[i])
    }

    before = recorded_meter.level_at_home(home)
    if before is none and drafted.parts.get(home) is not some(:home(_, _)) { continue }
    after = drafted_meter.level_at_home(home)
    is_worked_on = worked_on.has(home)
    if is_worked_on or after != before {
      impacts.push(Impact { home, effect: effect_of(before, after, is_worked_on), before, after })
    }
  }

  impacts
}

pub spec fn has_same_level(recorded: Network, drafted: Network, home: Name) -> Bool {
  light.level_at_home(drafted, home) == light.level_at_home(recorded, home)
}

pub spec fn lists(impacts: [Impact], home: Name) -> Bool {
  any impact in impacts { impact.home == home }
}

pub spec fn has_harm_to(impacts: [Impact], home: Name) -> Bool {
  any impact in impacts { impact.home == home and impact.effect.is_harm }
}

// Its levels are the home's real ones, and its effect is what they amount to.
pub spec fn Impact.is_true_of(self, recorded: Network, drafted: Network) -> Bool {
  @before == light.level_at_home(recorded, @home)
    and @after == light.level_at_home(drafted, @home)
    and match @effect {
      :connected => @before is none and light.is_working(@after)
      :new_level => @before is not none and light.is_working(@after) and @after != @before
      :interrupted => @before is not none and light.is_working(@after)
      :too_weak => @after is some(level) and level < -25
      :too_strong => @after is some(level) and level > -8
      :disconnected => @before is not none and @after is none
      :left_dark => @before is none and @after is none
    }
}

// The parts that the steps add or remove, and those with an end downstream of a join or a cut.
fn parts_worked_on(recorded: Network, steps: [Step]) -> Set<Name> {
  claim if recorded.is_sound() {
    every home: Name { result.has(home) or is_left_alone(recorded, steps, home) }
  }

  var names = Set<Name>()
  for step in steps {
    if step is :add(name, _) | :remove(name, _) { _ = names.add(name) }
  }

  behind = downstream.ends_behind(recorded, steps)
  for end in behind { _ = names.add(end.part) }
  names
}

// For a home that the steps affect. Every end on a lit route is joined, so any step but a
// correction can reach such a route only by cutting it. A correction is only paperwork, but a level
// that it leaves too weak or too strong is a harm like any other.
fn effect_of(before: Db?, after: Db?, is_worked_on: Bool) -> Effect {
  level = after else return if before is none { :left_dark } else { :disconnected }
  match light.strength(level) {
    :too_weak => :too_weak
    :too_strong => :too_strong
    :usable if before is none => :connected
    :usable => if is_worked_on { :interrupted } else { :new_level }
  }
}

// The homes that a cut's warning lists.
pub fn cut_off(recorded: Network, drafted: Network, steps: [Step]) -> List<Name> {
  // **Warnings.** They're just the homes that had light and now have none.
  claim if recorded.is_sound() and keeps_others(recorded, drafted, steps) {
    every home: Name {
      had_light = light.level_at_home(recorded, home) is not none
      result.has(home) == (had_light and light.level_at_home(drafted, home) is none)
    }
  }

  found = assess(recorded, drafted, steps)
  found.filter(impact => impact.effect is :disconnected).map(impact => impact.home)
}
