// Drafts that a colleague has overtaken. installs.tests has those whose parts were replaced.
import ./console { expect_recorded, expect_refused, go_ahead, send, send_all, stale }
import ./samples { with_bia, with_g, with_p3 }
import ./state { State }

// ## A new box's name

const caio_in_p9 = "open p1; add cable a p9 1x2 100; open p9; add home caio 60"

test "steps in a new box no longer fit once a colleague has recorded one of that name" {
  var state = with_bia()
  send_all(edit state, caio_in_p9)
  send_all(edit state, "open office; add cable b p9 1x2 9000; confirm", "eva")
  for _ in 0..2 {
    expect_refused(edit state, stale(1, "there's already a box named p9"))
    send_all(edit state, "undo 1")
  }

  send_all(edit state, "open p1; add cable a p9 1x2 100; confirm; open p9")
  expect send(edit state, "show") == """
      cable a (1x2, 100 m, p1 to p9)       2 of 2 free
      cable b (1x2, 9000 m, office to p9)  2 of 2 free
    OK 2 parts in p9
    """
}

test "a draft may run two cables to its new box, beside a colleague's box of another name" {
  var state = with_bia()
  send_all(edit state, "{caio_in_p9}; open p2; add cable c p9 1x2 100")
  send_all(edit state, "open office; add cable b p8 1x2 9000; confirm", "eva")
  expect_recorded(edit state, "caio!")
}

test "a new box's name is taken by a box on a cable too, but only for as long as that's recorded" {
  var state = with_g()
  send_all(edit state, caio_in_p9)
  send_all(edit state, "open p1; add box p9 g 50 h; confirm", "eva")
  expect_refused(edit state, stale(1, "there's already a box named p9"))
  send_all(edit state, "open p9; cut g; remove g; remove h; confirm", "eva")
  expect_recorded(edit state, "caio!")
}

test "a part whose name and new box have both been taken is refused for its name" {
  var state = with_bia()
  send_all(edit state, caio_in_p9)
  send_all(edit state, "open office; add cable a p9 1x2 9000; confirm", "eva")
  expect_refused(edit state, stale(1, "there's already a part named a"))
}

// ## A path's cuts

const yellow_is_in_use = "f2/green/yellow is now in use"
const s2_on_yellow = "open p2; add splitter s2 1:8; join f3/green/yellow s2/in"

// Step 3 of Rui's draft cuts the yellow fiber in p3.
fn with_path_to_caio() -> State {
  var state = with_p3()
  send_all(edit state, "open p3; add home caio 60; connect caio")
  state
}

test "a path's cut no longer fits once its fiber leads on to a splitter or a dark home" {
  var state = with_path_to_caio()
  work = each(s2_on_yellow, "open p2; add home davi 60; join f3/green/yellow davi")
  send_all(edit state, "{work}; confirm davi!", "eva")
  expect_refused(edit state, stale(3, yellow_is_in_use))

  send_all(edit state, "undo; undo; undo")
  path = send(edit state, "connect caio")
  expect path.contains("3. cut f2 green tube, white fiber from f3 green tube, white fiber")
  expect path.ends_with("OK drafted 1 cut and 2 joins; caio gets -12.31 dBm")
  expect_recorded(edit state)
}

test "a path's cut fits while its fiber leads only to more cable" {
  var state = with_path_to_caio()
  work = "open p2; add cable h p4 1x1 50; join f3/green/yellow h/green/green; confirm"
  send_all(edit state, work, "eva")
  expect send(edit state, "check").ends_with(go_ahead)

  send_all(edit state, "open p4; add splitter s2 1:8; join h/green/green s2/in; confirm", "eva")
  expect_refused(edit state, stale(3, yellow_is_in_use))
}

test "a path's cut fits if its fiber leads only to a port or a splitter's output" {
  var state = with_path_to_caio()
  work = each(
    "open p2; add splitter s2 1:8; join f3/green/yellow s2/1; add home davi 9; join davi s2/2",
    "open p2; add cable h office 1x1 9; join f3/1/2 h/1/1; open office; add port p 3; join p h/1/1",
  )
  send_all(edit state, "{work}; confirm davi!", "eva")
  expect_recorded(edit state)
}

test "a path's cut no longer fits once its fiber is in use the other way" {
  var state = with_p3()
  send_all(edit state, "open p1; join s1/3 f2/green/yellow; confirm")
  send_all(edit state, "open p3; add home caio 60; connect caio")
  send_all(edit state, "open p1; cut s1/3; add splitter s2 1:8; join f2/1/2 s2/in; confirm", "eva")
  expect_refused(edit state, stale(2, yellow_is_in_use))
}

test "a path's cut no longer fits once the step that made its fiber spare is undone" {
  var state = with_p3()
  send_all(edit state, "{s2_on_yellow}; confirm", "eva")
  send_all(edit state, "open p2; cut s2/in; open p3; add home caio 60; connect caio; undo 1")
  expect_refused(edit state, stale(3, yellow_is_in_use))
}

test "a path whose own home has been joined to its fiber is refused at the join" {
  var state = with_p3()
  send_all(edit state, "open p3; add home caio 60; confirm caio!; open p3; connect caio")
  work = "open p2; join f3/1/2 f3/1/3; open p3; cut f3/1/3; join f3/1/3 caio; confirm caio!"
  send_all(edit state, work, "eva")
  expect_refused(edit state, stale(3, "caio is already joined to f3/green/white"))
}

test "a path's cut on a replaced cable is refused for that, unless its fiber is in use too" {
  var state = with_path_to_caio()
  send_all(edit state, "open p2; cut bia; open p3; cut f3; remove f3", "eva")
  send_all(edit state, "add cable f3 p2 1x6 180; join f2 f3", "eva")
  send_all(edit state, "open p2; join f3/green/green bia; confirm bia", "eva")
  expect_refused(edit state, stale(3, "f3 has been replaced by another part"))

  send_all(edit state, "{s2_on_yellow}; confirm", "eva")
  expect_refused(edit state, stale(3, yellow_is_in_use))
}

test "a cut that was drafted by hand may take a fiber that has been put to use" {
  var state = with_p3()
  send_all(edit state, "open p3; cut f2/green/yellow")
  send_all(edit state, "{s2_on_yellow}; confirm", "eva")
  expect_recorded(edit state)
}
