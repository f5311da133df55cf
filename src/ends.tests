import ./parts { Cable }

// The claims on a network take `fits` on trust for which ends exist.
test "an end fits a part only if it's one of those that the part has in that box" {
  cable = Cable { from: "p1", to: "p2", tubes: 2, fibers_per_tube: 6, length: 80 }
  (part, count): (Part, Int) =
    each((Part.port(3), 1), (:home("p1", 9), 1), (:splitter("p1", :eight), 9), (:cable(cable), 24))
  listed = part.boxes().flat_map(box => of_part("x", part, box))
  expect listed.size == count

  var pins: List<Pin> = [:only, :input]
  for output in 1..=64 { pins.push(:output(output)) }
  for tube in 1..=12 {
    for fiber in 1..=12 { pins.push(:fiber(tube, fiber)) }
  }

  for box in ["office", "p1", "p2", "p3"] {
    for pin in pins {
      end = End { part: "x", box, pin }
      expect end.fits(part) == listed.has(end)
    }
  }
}

// If these changed, the joins that are already on disk would be read as other ends.
test "an end's saved number stays the same" {
  pins: List<Pin> = [:only, :input, :output(64), :fiber(1, 2), :fiber(12, 11)]
  keys = pins.map(pin => End { part: "x", box: "p1", pin }.key())
  expect keys.map(key => key.2) == [-1, 0, 64, 102, 1_211]
  expect keys.all(key => key.0 == "x" and key.1 == "p1")
}
