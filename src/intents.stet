// A step names boxes and parts, and a colleague's order can give a name another meaning. So a draft
// keeps with each step what it takes to notice that.
import ./downstream
import ./ends { End }
import ./harm
import ./installs { Lineage }
import ./network { Network, Step }
import ./parts { Name }
import ./refusal { Refusal }

// A step as its technician meant it. One that an older build saved has only `step`, and is held to
// nothing but fitting.
pub data Intent {
  step: Step,
  new_boxes: List<Name> = [],  // The boxes of the part that it adds which weren't recorded.
  path_to: Name? = none,       // The home, if it's a step of a spare path.
  last_order: Int? = none,     // How many orders there were when it was drafted.
}

pub fn Intent.new(step: Step, recorded: Network, last_order: Int, path_to: Name?) -> Intent {
  boxes: List<Name> = if step is :add(_, part) { part.boxes() } else { [] }
  Intent { step, new_boxes: boxes.filter(box => not recorded.has_box(box)), path_to, last_order }
}

pub fn steps_of(intents: [Intent]) -> List<Step> { intents.map(intent => intent.step) }

// **Paths.** Each of a path's cuts was on no other home's route, and no splitter's, in its turn.
pub spec fn paths_take_no_fiber(recorded: Network, intents: [Intent]) -> Bool {
  every index, intent in intents {
    any now: Network {
      now.is_outcome_of(recorded, steps_of(intents)[..index]) and intent.spares_others(now)
    }
  }
}

pub spec fn Intent.spares_others(self, now: Network) -> Bool {
  if @step is :cut(first, second) and @path_to is some(home) {
    every end: End {
      is_home = now.parts.get(end.part) is some(:home(_, _)) and end.pin is :only
      if (is_home or end.pin is :input) and end.part != home {
        harm.is_route_untouched(now, [first, second], end)
      }
    }
  }
}

// Why the step wouldn't do what was meant, even if it could be done. `now` and `lineage` have had
// the earlier steps.
pub fn Intent.objection(self, recorded: Network, now: Network, lineage: Lineage) -> Refusal? {
  claim if result is none and now.is_sound() { @spares_others(now) }

  if @new_boxes.first_where(box => recorded.has_box(box)) is some(box) { return :box_exists(box) }
  if @step is :cut(first, _) and @takes_a_fiber(now) { return :now_in_use(first) }
  if @replaced_part(lineage) is some(name) { :replaced(name) } else { none }
}

// Whether it's a path's step on a fiber that's somebody else's, followed either way.
fn Intent.takes_a_fiber(self, now: Network) -> Bool {
  home = @path_to else return false
  downstream.ends_behind(now, [@step]).any(end => now.is_others_inlet(end, home))
}

// A join or a cut can't have been meant for a part that was recorded after it was drafted.
fn Intent.replaced_part(self, lineage: Lineage) -> Name? {
  :join(first, second) | :cut(first, second) = @step else return none
  order = try @last_order
  lineage.newer_than(order, first.part) else lineage.newer_than(order, second.part)
}
