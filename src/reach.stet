// Whether cables reach the boxes that a draft makes.
import ./network { Network }
import ./parts { Name }

// **New boxes.** A chain of cables links each one to the office, or to a box that was recorded.
pub spec fn links_every_box(recorded: Network, drafted: Network) -> Bool {
  every box: Name {
    if drafted.is_box(box) { is_linked(recorded, drafted, box) }
  }
}

spec fn is_linked(recorded: Network, drafted: Network, box: Name) -> Bool {
  any cables: Int { is_linked_within(recorded, drafted, box, cables) }
}

spec fn is_linked_within(recorded: Network, drafted: Network, box: Name, cables: Int) -> Bool {
  decreases cables

  if recorded.is_box(box) { return true }
  cables > 0 and any next: Name {
    has_cable(drafted, box, next) and is_linked_within(recorded, drafted, next, cables - 1)
  }
}

spec fn has_cable(network: Network, first: Name, second: Name) -> Bool {
  any name: Name {
    network.parts.get(name) is some(:cable(cable))
      and ((cable.from, cable.to) == (first, second) or (cable.to, cable.from) == (first, second))
  }
}
