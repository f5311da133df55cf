import ./console { go_ahead, send, send_all }
import ./samples { with_p3 }
import ./state { State }

// Cables of two shapes meet in p1. Ana and Bia are behind the first, each on a port of her own.
fn street() -> State {
  var state = State()
  send_all(edit state, "open office; add port pon1 -9; add port pon2 -9; add cable f1 p1 2x2 100")
  send_all(edit state, "join pon1 f1/2/1; join pon2 f1/1/2; open p1; add cable f2 p2 3x1 100")
  send_all(edit state, "add home ana 9; add home bia 9; join ana f1/2/1; join bia f1/1/2; confirm")
  send_all(edit state, "open p1")
  state
}

test "a cable is cut by tube and then fiber, with one warning for all who lose light" {
  var state = street()
  send_all(edit state, "join f2/3/1 f1/2/2")
  expect send(edit state, "cut f1") == """
      in p1:
        2. cut f1 green tube, yellow fiber from bia
        3. cut f1 yellow tube, green fiber from ana
        4. cut f1 yellow tube, yellow fiber from f2 white tube, green fiber
      warning: this cuts off ana bia
    OK drafted 3 cuts
    """
  expect send(edit state, "cut f1") == "ERR f1 has nothing to cut in p1"
  expect send(edit state, "check").ends_with("{go_ahead} ana! bia!")
}

test "two fibers of one cable that are joined to each other take one cut" {
  var state = street()
  send_all(edit state, "join f2/3/1 f2/1/1")
  expect send(edit state, "cut f2") == """
      in p1:
        2. cut f2 green tube, green fiber from f2 white tube, green fiber
    OK drafted 1 cut
    """
}

test "two cables are joined wherever both have a free fiber of the same tube and color" {
  var state = street()
  expect send(edit state, "join f2 f1") == """
      in p1:
        1. join f2 green tube, green fiber to f1 green tube, green fiber
    OK drafted 1 join
    """
  expect send(edit state, "join f1 f2") == "ERR f1 and f2 have no free fibers that match"

  send_all(edit state, "undo; cut ana")
  expect send(edit state, "join f1 f2") == """
      in p1:
        2. join f1 green tube, green fiber to f2 green tube, green fiber
        3. join f1 yellow tube, green fiber to f2 yellow tube, green fiber
    OK drafted 2 joins
    """
}

test "a whole cable has to be in the open box, and is joined only to another" {
  var state = street()
  send_all(edit state, "open office")
  for (line, reason) in [
    ("cut f2", "f2 isn't in office"),
    ("join f1 f2", "f2 isn't in office"),
    ("join f2 f1", "f2 isn't in office"),
    ("join f1 f1", "a whole cable can't be joined to itself"),
    ("join f1 pon1", "there's no end f1 in office"),
    ("join f1/1/1 f1", "there's no end f1 in office"),
  ] {
    expect send(edit state, line) == "ERR {reason}"
  }
}

test "if the draft has too little room for all of a cable's steps, it gets none" {
  var state = street()
  for _ in 0..499 { send_all(edit state, "add home x 1; remove x") }
  send_all(edit state, "add home x 1")
  expect send(edit state, "cut f1") == "ERR a draft has room for only 1000 steps"
  send_all(edit state, "undo; cut f1")
  expect send(edit state, "draft").ends_with("OK 1,000 steps; p1 is open")
}

test "a torn cable is mended by splicing every fiber in a new box" {
  var state = with_p3()
  send_all(edit state, "open p3")
  var cuts = "  in p3:\n", joins = "  in p3:\n"
  for index, color in ["green", "yellow", "white", "blue", "red", "violet"] {
    (near, far) = ("f2 green tube, {color} fiber", "f3 green tube, {color} fiber")
    cuts.add("    {index + 1}. cut {near} from {far}\n")
    joins.add("    {index + 7}. join {near} to {far}\n")
  }

  expect send(edit state, "cut f2") == "{cuts}  warning: this cuts off bia\nOK drafted 6 cuts"
  expect send(edit state, "cut f2") == "ERR f2 has nothing to cut in p3"
  expect send(edit state, "join f2 f3") == "{joins}OK drafted 6 joins"
  expect send(edit state, "check")
    == "  bia is down during the work (-12.47 dBm, was -12.37 dBm)\n{go_ahead} bia"

  send_all(edit state, "abandon; open p3")
  expect send(edit state, "join f2 f3") == "ERR f2 and f3 have no free fibers that match"
}

test "two cables are joined where both are free, if the draft has room for every join" {
  var state = with_p3()
  send_all(edit state, "open p1")
  expect send(edit state, "join f1 f2") == """
      in p1:
        1. join f1 green tube, yellow fiber to f2 green tube, yellow fiber
        2. join f1 green tube, white fiber to f2 green tube, white fiber
        3. join f1 green tube, blue fiber to f2 green tube, blue fiber
        4. join f1 green tube, red fiber to f2 green tube, red fiber
        5. join f1 green tube, violet fiber to f2 green tube, violet fiber
    OK drafted 5 joins
    """

  send_all(edit state, "abandon; open p1")
  expect send(edit state, "join f2 f2") == "ERR a whole cable can't be joined to itself"
  for _ in 0..498 { send_all(edit state, "add home x 1; remove x") }
  expect send(edit state, "join f1 f2") == "ERR a draft has room for only 1000 steps"
  expect send(edit state, "draft").ends_with("OK 996 steps; p1 is open")
}
