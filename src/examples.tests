// Examples that begin with the small network in README.md, where Ana has -12.15 dBm.
import ./console { expect_recorded, expect_refused, go_ahead, send, send_all, stale }
import ./samples { with_bia, with_g, with_p3 }
import ./state { State }

// ## Drafts that no longer mean what they did

test "a removal that a colleague has overtaken says that its part has changed" {
  var state = with_g()
  send_all(edit state, "open p1; remove g", "eva")
  work = each("length g 120", "add box p6 g 50 h", "remove g; add cable g p6 1x2 100")
  send_all(edit state, "open p1; {work}; confirm")
  expect_refused(edit state, stale(1, "g has changed"), "eva")
}

const caio_in_p9 = "open p1; add cable a p9 1x2 100; open p9; add home caio 60"

test "steps in a new box no longer fit once a colleague has recorded one of that name" {
  var state = with_bia()
  send_all(edit state, caio_in_p9)
  send_all(edit state, "open office; add cable b p9 1x2 9000; confirm", "eva")
  for _ in 0..2 {
    expect_refused(edit state, stale(1, "there's already a box named p9"))
    send_all(edit state, "undo 1")
  }

  send_all(edit state, "open p1; add cable a p9 1x2 100; confirm; open p9")
  expect send(edit state, "show") == """
      cable a (1x2, 100 m, p1 to p9)       2 of 2 free
      cable b (1x2, 9000 m, office to p9)  2 of 2 free
    OK 2 parts in p9
    """
}

test "a draft may run two cables to its new box, beside a colleague's box of another name" {
  var state = with_bia()
  send_all(edit state, "{caio_in_p9}; open p2; add cable c p9 1x2 100")
  send_all(edit state, "open office; add cable b p8 1x2 9000; confirm", "eva")
  expect_recorded(edit state, "caio!")
}

test "a new box's name is taken by a box on a cable too, but only for as long as that's recorded" {
  var state = with_g()
  send_all(edit state, caio_in_p9)
  send_all(edit state, "open p1; add box p9 g 50 h; confirm", "eva")
  expect_refused(edit state, stale(1, "there's already a box named p9"))
  send_all(edit state, "open p9; cut g; remove g; remove h; confirm", "eva")
  expect_recorded(edit state, "caio!")
}

test "a part whose name and new box have both been taken is refused for its name" {
  var state = with_bia()
  send_all(edit state, caio_in_p9)
  send_all(edit state, "open office; add cable a p9 1x2 9000; confirm", "eva")
  expect_refused(edit state, stale(1, "there's already a part named a"))
}

const yellow_is_in_use = "f2/green/yellow is now in use"
const s2_on_yellow = "open p2; add splitter s2 1:8; join f3/green/yellow s2/in"

// Step 3 of Rui's draft cuts the yellow fiber in p3.
fn with_path_to_caio() -> State {
  var state = with_p3()
  send_all(edit state, "open p3; add home caio 60; connect caio")
  state
}

test "a path's cut no longer fits once its fiber leads on to a splitter or a dark home" {
  var state = with_path_to_caio()
  work = each(s2_on_yellow, "open p2; add home davi 60; join f3/green/yellow davi")
  send_all(edit state, "{work}; confirm davi!", "eva")
  expect_refused(edit state, stale(3, yellow_is_in_use))

  send_all(edit state, "undo; undo; undo")
  path = send(edit state, "connect caio")
  expect path.contains("3. cut f2 green tube, white fiber from f3 green tube, white fiber")
  expect path.ends_with("OK drafted 1 cut and 2 joins; caio gets -12.31 dBm")
  expect_recorded(edit state)
}

test "a path's cut fits while its fiber leads only to more cable" {
  var state = with_path_to_caio()
  work = "open p2; add cable h p4 1x1 50; join f3/green/yellow h/green/green; confirm"
  send_all(edit state, work, "eva")
  expect send(edit state, "check").ends_with(go_ahead)

  send_all(edit state, "open p4; add splitter s2 1:8; join h/green/green s2/in; confirm", "eva")
  expect_refused(edit state, stale(3, yellow_is_in_use))
}

test "a path's cut fits if its fiber leads only to a port or a splitter's output" {
  var state = with_path_to_caio()
  work = each(
    "open p2; add splitter s2 1:8; join f3/green/yellow s2/1; add home davi 9; join davi s2/2",
    "open p2; add cable h office 1x1 9; join f3/1/2 h/1/1; open office; add port p 3; join p h/1/1",
  )
  send_all(edit state, "{work}; confirm davi!", "eva")
  expect_recorded(edit state)
}

test "a path's cut no longer fits once its fiber is in use the other way" {
  var state = with_p3()
  send_all(edit state, "open p1; join s1/3 f2/green/yellow; confirm")
  send_all(edit state, "open p3; add home caio 60; connect caio")
  send_all(edit state, "open p1; cut s1/3; add splitter s2 1:8; join f2/1/2 s2/in; confirm", "eva")
  expect_refused(edit state, stale(2, yellow_is_in_use))
}

test "a path's cut no longer fits once the step that made its fiber spare is undone" {
  var state = with_p3()
  send_all(edit state, "{s2_on_yellow}; confirm", "eva")
  send_all(edit state, "open p2; cut s2/in; open p3; add home caio 60; connect caio; undo 1")
  expect_refused(edit state, stale(3, yellow_is_in_use))
}

test "a path whose own home has been joined to its fiber is refused at the join" {
  var state = with_p3()
  send_all(edit state, "open p3; add home caio 60; confirm caio!; open p3; connect caio")
  work = "open p2; join f3/1/2 f3/1/3; open p3; cut f3/1/3; join f3/1/3 caio; confirm caio!"
  send_all(edit state, work, "eva")
  expect_refused(edit state, stale(3, "caio is already joined to f3/green/white"))
}

test "a path's cut on a replaced cable is refused for that, unless its fiber is in use too" {
  var state = with_path_to_caio()
  send_all(edit state, "open p2; cut bia; open p3; cut f3; remove f3", "eva")
  send_all(edit state, "add cable f3 p2 1x6 180; join f2 f3", "eva")
  send_all(edit state, "open p2; join f3/green/green bia; confirm bia", "eva")
  expect_refused(edit state, stale(3, "f3 has been replaced by another part"))

  send_all(edit state, "{s2_on_yellow}; confirm", "eva")
  expect_refused(edit state, stale(3, yellow_is_in_use))
}

test "a cut that was drafted by hand may take a fiber that has been put to use" {
  var state = with_p3()
  send_all(edit state, "open p3; cut f2/green/yellow")
  send_all(edit state, "{s2_on_yellow}; confirm", "eva")
  expect_recorded(edit state)
}

const join_g = "join s1/5 g/green/green"
const g_is_replaced = "g has been replaced by another part"

test "a join no longer fits once its cable has been replaced, even by one just like it" {
  var state = with_g()
  send_all(edit state, "open p1; {join_g}")
  work = each(
    "remove g; add cable g p6 1x2 100",
    "remove g; add cable g p5 1x2 100",
    "remove g; confirm; open p1; add cable g p5 1x2 100",
    "add cable h p5 1x2 200; remove g; open p5; add box p6 h 50 g",
  )
  send_all(edit state, "open p1; {work}; confirm", "eva")
  expect_refused(edit state, stale(1, g_is_replaced))
  send_all(edit state, "undo; {join_g}")
  expect_recorded(edit state)
}

test "a cut no longer fits once one of its parts has been replaced and joined again" {
  var state = with_g()
  send_all(edit state, "open p1; {join_g}; confirm; open p1; cut s1/5")
  work = "open p1; cut s1/5; remove g; add cable g p6 1x2 100; {join_g}; confirm"
  send_all(edit state, work, "eva")
  expect_refused(edit state, stale(1, g_is_replaced))
}

test "a join that couldn't be made on the new part is refused for that" {
  var state = with_g()
  send_all(edit state, "open p1; {join_g}")
  send_all(edit state, "open p1; remove g; confirm", "eva")
  expect_refused(edit state, stale(1, "there's no end g/green/green in p1"))
  send_all(edit state, "open p1; add cable g p5 1x2 100; join g/1/1 s1/6; confirm", "eva")
  expect_refused(edit state, stale(1, "g/green/green is already joined to s1/6"))
}

test "a corrected length or a new box doesn't replace a cable" {
  var state = with_g()
  send_all(edit state, "open p1; {join_g}")
  send_all(edit state, "open p1; {each("length g 120", "add box p6 g 50 h")}; confirm", "eva")
  expect_recorded(edit state)
}

test "a draft may replace a cable and join its own, whatever became of the old one" {
  var state = with_g()
  send_all(edit state, "open p1; remove g; add cable g p6 1x2 100; {join_g}")
  if each(false, true) {
    send_all(edit state, "open p1; remove g; add cable g p5 1x2 100; confirm", "eva")
  }

  expect_recorded(edit state)
}

test "a join to a stretch of a replaced cable no longer fits, though the draft made the stretch" {
  var state = with_g()
  send_all(edit state, "open p1; add box p6 g 50 h; open p5; join h/1/1 h/1/2")
  send_all(edit state, "open p1; remove g; add cable g p5 1x2 100; confirm", "eva")
  expect_refused(edit state, stale(2, g_is_replaced))
}

test "a join to a part that's been undone isn't made on a colleague's of the same name" {
  var state = with_bia()
  send_all(edit state, "open p1; add cable g p5 1x2 100; {join_g}")
  send_all(edit state, "open p1; add cable g p6 1x2 100; confirm", "eva")
  send_all(edit state, "undo 1")
  expect_refused(edit state, stale(1, g_is_replaced))
}

test "a technician who undoes their own replacement keeps the join, on the old cable" {
  var state = with_g()
  send_all(edit state, "open p1; remove g; add cable g p5 1x6 100; {join_g}; undo 2; undo 1")
  expect_recorded(edit state)
}

fn unlinked(box: Str) -> Text { "no cable links {box} to the recorded network" }

test "a new box that no cable reaches is refused, until the technician adds one" {
  var state = with_bia()
  send_all(edit state, "open p1; add cable k p7 1x2 100; open p7; add splitter s7 1:8; undo 1")
  expect_refused(edit state, unlinked("p7"))
  send_all(edit state, "add home caio 60")
  expect_refused(edit state, unlinked("p7"))
  send_all(edit state, "undo; add cable m p8 1x2 100")
  expect_refused(edit state, unlinked("p7"))
  send_all(edit state, "open p1; add cable k {each("p7", "p8")} 1x6 100")
  expect_recorded(edit state)
}

test "the first unlinked box by name is given, after any step that no longer fits" {
  var state = with_bia()
  send_all(edit state, "open p1; add cable k p7 1x2 100; open p7; add cable m p8 1x2 100")
  send_all(edit state, "add box p10 m 50 n; remove k")
  expect_refused(edit state, unlinked("p10"))
  send_all(edit state, "open p1; add splitter m 1:2; confirm", "eva")
  expect_refused(edit state, stale(2, "there's already a part named m"))
}

test "a new box that the draft empties again needs no cable" {
  var state = with_bia()
  send_all(edit state, "open p1; add cable k p7 1x2 100; remove k")
  expect_recorded(edit state)
}

test "a recorded box's only cable can be replaced from inside it" {
  var state = with_g()
  send_all(edit state, "open p5; remove g; add splitter s5 1:8; add cable h p1 1x6 100")
  expect_recorded(edit state)
}

test "a recorded box may be left with no cable, and be worked in afterward" {
  var state = with_g()
  for work in ["add splitter s5 1:8; remove g", "add splitter s6 1:8", "add cable h p6 1x2 100"] {
    send_all(edit state, "open p5; {work}")
    expect_recorded(edit state)
  }
}

test "a part in a box that a colleague has emptied would make a new box that no cable reaches" {
  var state = with_g()
  send_all(edit state, "open p5; add splitter s5 1:8")
  send_all(edit state, "open p1; remove g; confirm", "eva")
  expect_refused(edit state, unlinked("p5"))
}

test "a part that was drafted for a recorded box goes in whichever box has that name" {
  var state = with_g()
  send_all(edit state, "open p5; add splitter s5 1:8")
  send_all(edit state, "open p1; remove g; confirm", "eva")
  expect_refused(edit state, unlinked("p5"))

  send_all(edit state, "open office; add cable h p5 1x2 9000; confirm", "eva")
  expect_recorded(edit state)
  send_all(edit state, "open p5")
  expect send(edit state, "show").ends_with("OK 2 parts in p5")
}
