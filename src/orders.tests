import ./console { expect_refused, go_ahead, send, send_all, stale }
import ./state { State }

// Ana is a customer behind a splitter in p1. Rui has no draft.
fn street() -> State {
  var state = State()
  send_all(edit state, "open office; add port pon1 3; add cable f1 p1 2x6 1000; join pon1 f1/1/1")
  send_all(edit state, "open p1; add splitter s1 1:8; join f1/1/1 s1/in")
  send_all(edit state, "add home ana 50; join s1/1 ana; confirm")
  state
}

test "a draft is confirmed only with every name, and gets a work list" {
  var state = street()
  send_all(edit state, "open office; cut pon1; join pon1 f1/yellow/red")
  send_all(
    edit state,
    "open p1; cut s1/in; join f1/yellow/red s1/in; add home bia 20; join bia s1/2",
  )
  refusal = "  ana is down during the work (-8.67 dBm, was -8.67 dBm)\nERR you have to name: ana"
  expect send(edit state, "confirm") == refusal
  expect send(edit state, "confirm bia") == refusal

  work_list = send(edit state, "confirm ana")
  expect work_list == """
      in office:
        1. cut pon1 from f1 green tube, green fiber
        2. join pon1 to f1 yellow tube, red fiber
      in p1:
        3. cut s1 input from f1 green tube, green fiber
        4. join f1 yellow tube, red fiber to s1 input
        5. install home bia (20 m drop)
        6. join bia to s1 output 2
      customers:
        ana is down during the work (-8.67 dBm, was -8.67 dBm)
        bia is connected (-8.66 dBm)
    OK order 2, by rui at 1970-01-01T00:00:00.000Z, in office, p1
    """
  expect send(edit state, "order 2", "eva") == work_list
  expect send(edit state, "trace bia", "eva").ends_with("OK bia: -8.66 dBm")
  expect send(edit state, "confirm ana") == "ERR you have no draft; open a box first"
}

test "a customer who was connected after the check has to be named too" {
  var state = street()
  send_all(edit state, "open office; cut pon1")
  expect send(edit state, "check").ends_with("{go_ahead} ana!")
  send_all(edit state, "open p1; add home bia 20; join bia s1/2; confirm", "eva")
  expect send(edit state, "confirm ana!") == "  bia is disconnected\nERR you have to name: bia!"
  expect send(edit state, "confirm ana! bia!").starts_with("  in office:")
}

test "a draft that someone else's work has overtaken is refused whole" {
  var state = street()
  send_all(edit state, "open p1; add home bia 20; join bia s1/2")
  send_all(edit state, "open p1; add home caio 20; join caio s1/2; confirm", "eva")
  expect_refused(edit state, stale(2, "s1/2 is already joined to caio"))
  expect send(edit state, "trace bia", "eva") == "ERR there's no part named bia"
  send_all(edit state, "undo 2; join bia s1/3; confirm")
}

test "a customer who's too weak already has to be named for a cut, and extra names are ignored" {
  var state = street()
  send_all(edit state, "open p1; add home bia 60000; join bia s1/2; confirm bia!")
  send_all(edit state, "open p1; cut bia")
  expect send(edit state, "confirm ana!") == "  bia is disconnected\nERR you have to name: bia!"
  expect send(edit state, "confirm ana bia nobody bia!")
    .contains("  customers:\n    bia is disconnected\nOK order 3")
}

test "an abandoned draft leaves the network as it was, and an empty one gets no order" {
  var state = street()
  before = send(edit state, "trace ana")
  send_all(edit state, "open p1; cut ana; remove ana; abandon; open p1")
  expect send(edit state, "trace ana") == before
  expect_refused(edit state, "your draft has no steps")
  expect send(edit state, "order 2") == "ERR there's no such order"
}

test "orders are listed from the newest, 20 at a time" {
  var state = State()
  for number in 1..=21 {
    send_all(edit state, "open office; add port pon{number} 3; confirm")
  }

  newest = send(edit state, "orders")
  expect newest.starts_with("  order 21,") and newest.ends_with("OK 20 of 21 orders")
  expect send(edit state, "orders 2")
    == "  order 1, by rui at 1970-01-01T00:00:00.000Z, in office\nOK 1 of 21 orders"
}
