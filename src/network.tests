import ./parts { Cable }

const cable = Cable { from: "p2", to: "p1", tubes: 1, fibers_per_tube: 2, length: 80 }
const ana = End { part: "ana", box: "p1", pin: :only }

fn fiber(box: Name, number: parts.Position) -> End {
  End { part: "c1", box, pin: :fiber(1, number) }
}

// A cable between two poles, with a home joined to its first fiber.
fn street() -> Network {
  var street = Network()
  street.apply(:add("c1", :cable(cable)))
  street.apply(:add("ana", :home("p1", 30)))
  street.apply(:join(ana, fiber("p1", 1)))
  street
}

test "the office is always a box, and a cable makes one at each end" {
  expect Network().boxes() == ["office"]
  expect street().boxes() == ["office", "p1", "p2"]
}

test "an end has to be cut before it's joined to another" {
  var network = street()
  expect network.apply(:join(ana, fiber("p1", 2))) fails :already_joined(_, _)
  expect network.apply(:join(fiber("p1", 2), fiber("p1", 1))) fails :already_joined(_, _)

  network.apply(:cut(fiber("p1", 1), ana))
  network.apply(:join(ana, fiber("p1", 2)))
  expect network.mate(fiber("p1", 2)) == ana and network.mate(fiber("p1", 1)) is none
}

test "a join needs two ends that are in the same box" {
  var network = street()
  expect network.apply(:join(fiber("p2", 1), fiber("p2", 1))) fails :same_end
  expect network.apply(:join(fiber("p2", 1), fiber("p1", 2))) fails :different_boxes
  expect network.apply(:join(fiber("p2", 1), fiber("p2", 3))) fails :no_such_end(_)
  expect network.apply(:join(fiber("p3", 1), fiber("p3", 2))) fails :no_such_end(_)
}

test "a cut or a removal is refused if it would find something else there" {
  var network = street()
  expect network.apply(:cut(ana, fiber("p1", 2))) fails :not_joined(_, _)
  expect network.apply(:remove("ana", :home("p1", 31))) fails :changed(_)
  expect network.apply(:remove("bia", :home("p1", 30))) fails :no_such_part(_)
}

test "a part can be removed only once it's cut loose" {
  var network = street()
  network.apply(:add("c", :cable(cable)))
  network.apply(:remove("c", :cable(cable)))
  expect network.apply(:remove("c1", :cable(cable))) fails :still_joined(_)

  network.apply(:cut(ana, fiber("p1", 1)))
  network.apply(:remove("c1", :cable(cable)))
  expect network.boxes() == ["office", "p1"]
}

test "a new part needs a new name, and a cable has to lead somewhere" {
  var network = street()
  expect network.apply(:add("ana", :port(3))) fails :name_in_use(_)
  expect network.apply(:add("c2", :cable(Cable { ..cable, to: "p2" }))) fails :cable_to_same_box
}

// ## A box in the middle of a cable

// The box p3 goes on c1, 30 m from p2, so the stretch to Ana in p1 becomes c2.
const tap = Tap { name: "c1", cable, near_box: "p2", box: "p3", distance: 30, new_name: "c2" }

fn far_fiber(box: Name, number: parts.Position) -> End { End { ..fiber(box, number), part: "c2" } }

fn tapped_street() -> Network {
  var network = street()
  network.apply(:add_box(tap))
  network
}

test "a box makes two stretches of a cable, and the far one keeps the joins at its end" {
  network = tapped_street()
  expect network.part("c1") == :cable(Cable { ..cable, to: "p3", length: 30, loss: 0.02 })
  expect network.part("c2") == :cable(Cable { ..cable, from: "p3", length: 50, loss: 0.01 })
  expect network.link(ana) == Link { mate: far_fiber("p1", 1) }
  expect network.mate(far_fiber("p1", 1)) == ana and network.mate(fiber("p1", 1)) is none
  expect network.link(fiber("p3", 2)) == Link { mate: far_fiber("p3", 2), is_uncut: true }
  expect network.mate(fiber("p3", 3)) is none
}

test "the far stretch keeps its uncut fibers, and a join between two of its own" {
  var network = tapped_street()
  near = tap.stretches().0
  network.apply(:add_box(Tap { ..tap, cable: near, box: "p4", distance: 9, new_name: "c3" }))
  expect network.uncut_mate(far_fiber("p3", 1)) == End { ..fiber("p3", 1), part: "c3" }

  var looped = Network()
  looped.apply(:add("c1", :cable(cable)))
  looped.apply(:join(fiber("p1", 1), fiber("p1", 2)))
  looped.apply(:add_box(tap))
  expect looped.mate(far_fiber("p1", 1)) == far_fiber("p1", 2)
  expect looped.mate(far_fiber("p1", 2)) == far_fiber("p1", 1) and looped.joins.size() == 2
}

test "an uncut fiber has to be cut before it's joined, or its cable is removed" {
  var network = tapped_street()
  removal: Step = :remove("c1", network.part("c1"))
  expect network.apply(:join(fiber("p3", 1), fiber("p3", 2))) fails :uncut(_, _)

  network.apply(:cut(far_fiber("p3", 1), fiber("p3", 1)))
  expect network.mate(fiber("p3", 1)) is none and network.mate(far_fiber("p3", 1)) is none
  expect network.apply(removal) fails :still_uncut(_)

  var rejoined = copy network
  rejoined.apply(:join(fiber("p3", 1), far_fiber("p3", 1)))
  expect rejoined.link(fiber("p3", 1)) == Link { mate: far_fiber("p3", 1) }

  network.apply(:cut(fiber("p3", 2), far_fiber("p3", 2)))
  network.apply(removal)
}

test "a box needs two new names, and the cable that it was drafted on" {
  var network = street()
  expect network.apply(:add_box(Tap { ..tap, box: each("office", "p1", "p2") })) fails :box_exists(
    _
  )
  expect network.apply(:add_box(Tap { ..tap, new_name: each("c1", "ana") })) fails :name_in_use(_)
  expect network.apply(:add_box(Tap { ..tap, near_box: "office" })) fails :not_in_box(_, _)

  network.apply(:add_box(tap))
  expect network.apply(:add_box(Tap { ..tap, box: "p4", new_name: "c3" })) fails :changed(_)
}

// ## Correcting a length

fn Network.correction(self, name: Name, length: parts.Meters) -> Step {
  :correct(Correction { name, part: @part(name), length })
}

test "a corrected part keeps its joins and uncut fibers, and a stretch gives up its share of loss" {
  var network = tapped_street()
  network.apply(network.correction("c2", 70))
  network.apply(network.correction("ana", 35))
  expect network.part("c2") == :cable(Cable { ..cable, from: "p3", length: 70 })
  expect network.part("ana") == :home("p1", 35)
  expect network.part("c1") == tapped_street().part("c1")
  expect network.link(ana) == Link { mate: far_fiber("p1", 1) }
  expect network.link(fiber("p3", 2)) == Link { mate: far_fiber("p3", 2), is_uncut: true }
}

test "a correction needs the part that it was drafted on" {
  var network = street()
  correction = network.correction("c1", 90)
  network.apply(each<Step>(:add_box(tap), network.correction("c1", 81)))
  expect network.apply(correction) fails :changed(_)

  var empty = Network()
  expect empty.apply(correction) fails :no_such_part(_)
}
