import ./corrections { Correction }
import ./taps { Tap }

fn fiber(cable: Name, box: Name) -> End { End { part: cable, box, pin: :fiber(1, 1) } }

// A port in the office lights Ana in p1, through the cable f0.
fn street(length: Meters) -> Network {
  var network = Network()
  cable = Cable { from: "office", to: "p1", tubes: 1, fibers_per_tube: 1, length }
  network.apply(:add("pon", :port(3)))
  network.apply(:add("f0", :cable(cable)))
  network.apply(:add("ana", :home("p1", 45)))
  network.apply(:join(End { part: "pon", box: "office", pin: :only }, fiber("f0", "office")))
  network.apply(:join(fiber("f0", "p1"), End { part: "ana", box: "p1", pin: :only }))
  network
}

fn cable_named(network: Network, name: Name) -> Cable {
  some(:cable(cable)) = network.parts.get(name) else panic("{name} isn't a cable")
  cable
}

// Which stretch gets the box, from which of its ends, and how far along.
data Choice { stretch: u8, is_from_start: Bool, distance: Meters }

test "boxes on a cable never change the level behind it" (length: Meters, choices: List<Choice>) {
  var network = street(length), stretches = 1
  level = measure(network, "ana")
  for choice in choices {
    name: Name = "f{Int(choice.stretch) % stretches}"
    cable = cable_named(network, name)
    if cable.length == 1 { continue }
    near_box = if choice.is_from_start { cable.from } else { cable.to }
    distance = 1 + choice.distance % (cable.length - 1)
    (box, new_name): (Name, Name) = ("b{stretches}", "f{stretches}")
    network.apply(:add_box(Tap { name, cable, near_box, box, distance, new_name }))
    stretches += 1
    expect measure(network, "ana") == level
  }
}

test "uncut boxes don't count toward a route's 350 joins, but a fiber that's joined again loses" {
  var network = street(100_000)
  for n in 1..=400 {
    cable = cable_named(network, "f0")
    distance = cable.length - 1
    tap = Tap { name: "f0", cable, near_box: "office", box: "b{n}", distance, new_name: "f{n}" }
    network.apply(:add_box(tap))
  }

  expect measure(network, "ana") == -32.72
  network.apply(:cut(fiber("f7", "b7"), fiber("f8", "b7")))
  expect measure(network, "ana") is none
  network.apply(:join(fiber("f7", "b7"), fiber("f8", "b7")))
  expect measure(network, "ana") == -32.82
}

test "corrections can make an uncut fiber longer than any one cable, and it still carries light" {
  var network = street(300)
  for n in 1..=2 {
    cable = cable_named(network, "f0")
    distance = cable.length - 100
    tap = Tap { name: "f0", cable, near_box: "office", box: "b{n}", distance, new_name: "f{n}" }
    network.apply(:add_box(tap))
  }

  for n in 0..=2 {
    name: Name = "f{n}"
    network.apply(:correct(Correction { name, part: network.part(name), length: 100_000 }))
  }

  expect measure(network, "ana") == -102.72
}
