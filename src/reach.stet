// Whether cables reach the boxes that a draft makes.
import ./network { Network, Step }
import ./parts { Name }
import ./refusal { Refusal }

// **New boxes.** A chain of cables links each one to the office, or to a box that was recorded.
pub spec fn links_every_box(recorded: Network, drafted: Network) -> Bool {
  every box: Name {
    if drafted.is_box(box) { is_linked(recorded, drafted, box) }
  }
}

spec data Chain { cables: Int }

spec fn is_linked(recorded: Network, drafted: Network, box: Name) -> Bool {
  any chain: Chain { is_linked_within(recorded, drafted, box, chain.cables) }
}

spec fn is_linked_within(recorded: Network, drafted: Network, box: Name, cables: Int) -> Bool {
  decreases cables

  if recorded.is_box(box) { return true }
  cables > 0 and any next: Name {
    has_cable(drafted, box, next) and is_linked_within(recorded, drafted, next, cables - 1)
  }
}

spec fn has_cable(network: Network, first: Name, second: Name) -> Bool {
  any name: Name {
    network.parts.get(name) is some(:cable(cable))
      and ((cable.from, cable.to) == (first, second) or (cable.to, cable.from) == (first, second))
  }
}

// `drafted` is `recorded` after the steps. The refusal names the first box that isn't linked.
pub fn check_new_boxes(recorded: Network, drafted: Network, steps: [Step]) {
  claim if succeeds and drafted.is_outcome_of(recorded, steps) {
    links_every_box(recorded, drafted)
  }

  boxes = new_boxes(recorded, drafted, steps)
  linked = linked_boxes(recorded, drafted, boxes)
  if boxes.filter(box => not linked.has(box)).min() is some(box) { fail Refusal.unlinked(box) }
}

// Only the steps' own boxes are looked at, so a large network costs nothing more.
fn new_boxes(recorded: Network, drafted: Network, steps: [Step]) -> List<Name> {
  claim if drafted.is_outcome_of(recorded, steps) {
    every box: Name {
      if drafted.is_box(box) and not recorded.is_box(box) { result.has(box) }
    }
  }

  var boxes = Set<Name>()
  for index, step in steps {
    invariant every name: Name {
      if recorded.part_after(steps[..index], name) is some(part) {
        every box in part.boxes() { recorded.is_box(box) or boxes.has(box) }
      }
    }

    boxes.extend(boxes_used_by(step))
  }

  boxes.keys().filter(box => drafted.has_box(box) and not recorded.has_box(box))
}

// The boxes of the parts that a step makes or changes.
fn boxes_used_by(step: Step) -> List<Name> {
  match step {
    :add(_, part) => part.boxes()
    :add_box(tap) => [tap.cable.from, tap.box, tap.cable.to]
    :correct(correction) => correction.part.boxes()
    :remove(_, _) | :join(_, _) | :cut(_, _) => []
  }
}

// Spreads out from those of the new boxes that have a cable to a recorded one.
fn linked_boxes(recorded: Network, drafted: Network, boxes: [Name]) -> Set<Name> {
  claim every box in result { is_linked(recorded, drafted, box) }

  var pending = boxes.filter(box => neighbors(drafted, box).any(next => recorded.has_box(next)))
  var linked = Set.of(pending)
  proof cables_link(recorded, drafted)
  while pending.pop() is some(box) {
    invariant every each in linked { is_linked(recorded, drafted, each) }
    invariant every each in pending { linked.has(each) }

    for next in neighbors(drafted, box) {
      invariant every each in linked { is_linked(recorded, drafted, each) }
      invariant every each in pending { linked.has(each) }

      if not recorded.has_box(next) and linked.add(next) { pending.push(next) }
    }
  }

  linked
}

// The far box of each cable in this one.
fn neighbors(network: Network, box: Name) -> List<Name> {
  claim every next in result { has_cable(network, box, next) }

  network.parts_in(box)
    .filter_map(((_, part)) => if part is :cable(cable) { cable.far_from(box) } else { none })
}

// A recorded box is linked, and so is one that has a cable to a linked one.
proof fn cables_link(recorded: Network, drafted: Network) {
  claim every box: Name {
    if recorded.is_box(box) { is_linked(recorded, drafted, box) }
  } by {
    chain_links(recorded, drafted, box, Chain { cables: 0 })
  }

  claim every box: Name, next: Name, chain: Chain {
    if has_cable(drafted, box, next) and is_linked_within(recorded, drafted, next, chain.cables) {
      is_linked(recorded, drafted, box)
    }
  } by {
    chain_links(recorded, drafted, box, Chain { cables: max(chain.cables, 0) + 1 })
  }
}

proof fn chain_links(recorded: Network, drafted: Network, box: Name, chain: Chain) {
  claim if is_linked_within(recorded, drafted, box, chain.cables) {
    is_linked(recorded, drafted, box)
  }
}
