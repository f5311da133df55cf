// README.md's small network, and the additions to it that several files of tests begin with. Rui
// has recorded each of them, and has no draft.
import ./console { send_all }
import ./state { State }

// Ana has -12.15 dBm, behind the splitter s1 in p1. The cable f2 goes on to p2.
pub const record_small_network = """
  open office; add port pon1 3; add cable f1 p1 2x6 1800; join pon1 f1/green/green;
  open p1; add splitter s1 1:16; join f1/green/green s1/in; add home ana 45; join s1/1 ana;
  add cable f2 p2 1x6 300; confirm
  """

// Bia has -12.37 dBm, in p2.
pub const record_bia = "open p2; add home bia 60; connect bia; confirm"

// In p1, this puts the box p3 on Bia's cable.
pub const add_p3 = "add box p3 f2 120 f3"

pub fn small_network() -> State {
  var state = State()
  send_all(edit state, record_small_network)
  state
}

// A second port lights the splitter s2 in p1, which has no customers.
pub fn with_s2(ratio: Str) -> State {
  var state = small_network()
  send_all(edit state, "open office; add port pon2 3; join pon2 f1/green/yellow")
  send_all(edit state, "open p1; add splitter s2 {ratio}; join f1/green/yellow s2/in; confirm")
  state
}

pub fn with_bia() -> State {
  var state = small_network()
  send_all(edit state, record_bia)
  state
}

pub fn with_p3() -> State {
  var state = with_bia()
  send_all(edit state, "open p1; {add_p3}; confirm")
  state
}

// The unused cable g runs from p1 to p5.
pub fn with_g() -> State {
  var state = with_bia()
  send_all(edit state, "open p1; add cable g p5 1x2 100; confirm")
  state
}
