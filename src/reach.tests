import ./console { expect_recorded, expect_refused, send, send_all, stale }
import ./samples { with_bia, with_g }

fn unlinked(box: Str) -> Text { "no cable links {box} to the recorded network" }

test "a new box that no cable reaches is refused, until the technician adds one" {
  var state = with_bia()
  send_all(edit state, "open p1; add cable k p7 1x2 100; open p7; add splitter s7 1:8; undo 1")
  expect_refused(edit state, unlinked("p7"))
  send_all(edit state, "add home caio 60")
  expect_refused(edit state, unlinked("p7"))
  send_all(edit state, "undo; add cable m p8 1x2 100")
  expect_refused(edit state, unlinked("p7"))
  send_all(edit state, "open p1; add cable k {each("p7", "p8")} 1x6 100")
  expect_recorded(edit state)
}

test "the first unlinked box by name is given, after any step that no longer fits" {
  var state = with_bia()
  send_all(edit state, "open p1; add cable k p7 1x2 100; open p7; add cable m p8 1x2 100")
  send_all(edit state, "add box p10 m 50 n; remove k")
  expect_refused(edit state, unlinked("p10"))
  send_all(edit state, "open p1; add splitter m 1:2; confirm", "eva")
  expect_refused(edit state, stale(2, "there's already a part named m"))
}

test "a new box that the draft empties again needs no cable" {
  var state = with_bia()
  send_all(edit state, "open p1; add cable k p7 1x2 100; remove k")
  expect_recorded(edit state)
}

test "a recorded box's only cable can be replaced from inside it" {
  var state = with_g()
  send_all(edit state, "open p5; remove g; add splitter s5 1:8; add cable h p1 1x6 100")
  expect_recorded(edit state)
}

test "a recorded box may be left with no cable, and be worked in afterward" {
  var state = with_g()
  for work in ["add splitter s5 1:8; remove g", "add splitter s6 1:8", "add cable h p6 1x2 100"] {
    send_all(edit state, "open p5; {work}")
    expect_recorded(edit state)
  }
}

test "a part in a box that a colleague has emptied would make a new box that no cable reaches" {
  var state = with_g()
  send_all(edit state, "open p5; add splitter s5 1:8")
  send_all(edit state, "open p1; remove g; confirm", "eva")
  expect_refused(edit state, unlinked("p5"))
}

test "a part that was drafted for a recorded box goes in whichever box has that name" {
  var state = with_g()
  send_all(edit state, "open p5; add splitter s5 1:8")
  send_all(edit state, "open p1; remove g; confirm", "eva")
  expect_refused(edit state, unlinked("p5"))

  send_all(edit state, "open office; add cable h p5 1x2 9000; confirm", "eva")
  expect_recorded(edit state)
  send_all(edit state, "open p5")
  expect send(edit state, "show").ends_with("OK 2 parts in p5")
}
