// Turns a cut or a join of whole cables into ordinary steps, by tube and then fiber.
import ./ends { End }
import ./network { Network, Step }
import ./parts { Name }
import ./protocol { EndName }
import ./refusal { Refusal }

// Whether this is a cable's name by itself, with no tube or fiber.
pub fn is_cable(network: Network, name: EndName) -> Bool {
  name.pin is :only and network.parts.get(name.part) is some(:cable(_))
}

pub fn cuts(network: Network, box: Name, cable: Name) -> List<Step> {
  var steps = List<Step>(), freed = Set<End>()
  for end in ends.of_part(cable, network.part_in(box, cable), box) {
    mate = network.mate(end) else continue
    if freed.has(end) { continue }  // It was joined to an earlier fiber of this cable.
    steps.push(:cut(end, mate))
    _ = freed.add(mate)
  }

  if steps.is_empty() { fail Refusal.nothing_to_cut(cable, box) }
  steps
}

pub fn joins(network: Network, box: Name, first: Name, second: Name) -> List<Step> {
  if first == second { fail Refusal.same_cable }
  (first_part, second_part) = (network.part_in(box, first), network.part_in(box, second))
  var steps = List<Step>()
  for end in ends.of_part(first, first_part, box) {
    twin = End { ..end, part: second }
    if twin.fits(second_part) and network.mate(end) is none and network.mate(twin) is none {
      steps.push(:join(end, twin))
    }
  }

  if steps.is_empty() { fail Refusal.nothing_to_join(first, second) }
  steps
}
