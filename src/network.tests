import ./parts { Cable }

const cable = Cable { from: "p2", to: "p1", tubes: 1, fibers_per_tube: 2, length: 80 }
const ana = End { part: "ana", box: "p1", pin: :only }

fn fiber(box: Name, number: parts.Position) -> End {
  End { part: "c1", box, pin: :fiber(1, number) }
}

// A cable between two poles, with a home joined to its first fiber.
fn street() -> Network {
  var street = Network()
  street.apply(:add("c1", :cable(cable)))
  street.apply(:add("ana", :home("p1", 30)))
  street.apply(:join(ana, fiber("p1", 1)))
  street
}

test "the office is always a box, and a cable makes one at each end" {
  expect Network().boxes() == ["office"]
  expect street().boxes() == ["office", "p1", "p2"]
}

test "an end has to be cut before it's joined to another" {
  var network = street()
  expect network.apply(:join(ana, fiber("p1", 2))) fails :already_joined(_, _)
  expect network.apply(:join(fiber("p1", 2), fiber("p1", 1))) fails :already_joined(_, _)

  network.apply(:cut(fiber("p1", 1), ana))
  network.apply(:join(ana, fiber("p1", 2)))
  expect network.mate(fiber("p1", 2)) == ana and network.mate(fiber("p1", 1)) is none
}

test "a join needs two ends that are in the same box" {
  var network = street()
  expect network.apply(:join(fiber("p2", 1), fiber("p2", 1))) fails :same_end
  expect network.apply(:join(fiber("p2", 1), fiber("p1", 2))) fails :different_boxes
  expect network.apply(:join(fiber("p2", 1), fiber("p2", 3))) fails :no_such_end(_)
  expect network.apply(:join(fiber("p3", 1), fiber("p3", 2))) fails :no_such_end(_)
}

test "a cut or a removal is refused if it would find something else there" {
  var network = street()
  expect network.apply(:cut(ana, fiber("p1", 2))) fails :not_joined(_, _)
  expect network.apply(:remove("ana", :home("p1", 31))) fails :replaced(_)
  expect network.apply(:remove("bia", :home("p1", 30))) fails :no_such_part(_)
}

test "a part can be removed only once it's cut loose" {
  var network = street()
  network.apply(:add("c", :cable(cable)))
  network.apply(:remove("c", :cable(cable)))
  expect network.apply(:remove("c1", :cable(cable))) fails :still_joined(_)

  network.apply(:cut(ana, fiber("p1", 1)))
  network.apply(:remove("c1", :cable(cable)))
  expect network.boxes() == ["office", "p1"]
}

test "a new part needs a new name, and a cable has to lead somewhere" {
  var network = street()
  expect network.apply(:add("ana", :port(3))) fails :name_in_use(_)
  expect network.apply(:add("c2", :cable(Cable { ..cable, to: "p2" }))) fails :cable_to_same_box
}
