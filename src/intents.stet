// A step names boxes and parts, and a colleague's order can give a name another meaning. So a draft
// keeps with each step what it takes to notice that.
import ./network { Network, Step }
import ./parts { Name }
import ./refusal { Refusal }

// A step as its technician meant it. With only `step`, it's held to nothing but fitting.
pub data Intent {
  step: Step,
  new_boxes: List<Name> = [],  // The boxes of the part that it adds which weren't recorded.
}

pub fn Intent.new(step: Step, recorded: Network) -> Intent {
  boxes: List<Name> = if step is :add(_, part) { part.boxes() } else { [] }
  Intent { step, new_boxes: boxes.filter(box => not recorded.has_box(box)) }
}

pub fn steps_of(intents: [Intent]) -> List<Step> { intents.map(intent => intent.step) }

// Why the step wouldn't do what was meant, even if it could be done.
pub fn Intent.objection(self, recorded: Network) -> Refusal? {
  Refusal.box_exists(try @new_boxes.first_where(box => recorded.has_box(box)))
}
