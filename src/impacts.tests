import ./console { go_ahead, send, send_all }
import ./notices
import ./outcomes
import ./samples { small_network, with_bia }
import ./state { State }

// Ana and Bia share a splitter in p1, and Caio has a port of his own. Dora isn't joined.
const street = """
  open office; add port pon1 3; add port pon2 -10; add cable f1 p1 1x4 1000;
  join pon1 f1/1/1; join pon2 f1/1/2; open p1; add splitter s1 1:32; join f1/1/1 s1/in;
  add home ana 50; add home bia 50; add home caio 50; add home dora 50;
  join s1/1 ana; join s1/2 bia; join f1/1/2 caio
  """

// What a script would do to the street.
fn impacts_of(script: Str) -> List<Text> {
  var state = State()
  send_all(edit state, street)
  recorded = state.view_of("rui")
  built = state.draft_of("rui").steps().size
  send_all(edit state, script)
  steps = copy state.draft_of("rui").steps()[built..]
  assess(recorded, outcomes.after(copy recorded, steps), steps).map(notices.describe)
}

test "a cut disconnects just the homes behind it, whichever end is named" {
  for script in ["cut s1/in", "cut f1/1/1", "open office; cut pon1"] {
    expect impacts_of(script) == ["ana is disconnected", "bia is disconnected"]
  }

  expect impacts_of("cut bia; remove bia") == ["bia is disconnected"]
}

test "a home that's joined again is still down during the work" {
  expect impacts_of("cut ana; join ana s1/1")
    == ["ana is down during the work (-15.27 dBm, was -15.27 dBm)"]
}

test "a new splitter upstream can leave homes too weak" {
  expect impacts_of("add splitter s0 1:8; cut s1/in; join f1/1/1 s0/in; join s0/1 s1/in") == [
    "ana is left too weak (-25.87 dBm, was -15.27 dBm)",
    "bia is left too weak (-25.87 dBm, was -15.27 dBm)",
  ]
}

test "a home that had no light is connected, too weak or left dark" {
  expect impacts_of("join s1/3 dora") == ["dora is connected (-15.27 dBm)"]
  expect impacts_of("add home edu 30000; join s1/3 edu") == ["edu is left too weak (-25.75 dBm)"]
  expect impacts_of("join f1/1/3 dora; add home edu 9") == ["dora is left dark", "edu is left dark"]
}

test "work on spare fibers affects nobody, and nor does removing a dark home" {
  expect impacts_of("join s1/3 f1/1/3; cut s1/3; remove dora").is_empty()
}

test "a cut warns at once, and check says how to confirm" {
  var state = State()
  send_all(edit state, street)
  expect send(edit state, "cut s1/in") == """
      warning: this cuts off ana bia
    OK step 15: cut s1 input from f1 green tube, green fiber
    """
  expect send(edit state, "check") == """
      ana is left dark
      bia is left dark
      caio is connected (-11.07 dBm)
      dora is left dark
    {go_ahead} ana! bia! dora!
    """
}

test "a cut's warning lists the homes that lose their light, and none that were dark already" {
  var state = State()
  send_all(edit state, "{street}; add splitter s2 1:8; cut bia; join s1/2 s2/in; join s2/1 bia")
  expect send(edit state, "trace bia").ends_with("too weak")
  expect send(edit state, "cut s2/in").starts_with("  warning: this cuts off bia\nOK step")
  expect send(edit state, "cut s2/1").starts_with("OK step")

  // The port's fiber is dark now, with Ana still behind it.
  send_all(edit state, "open office; cut pon1; open p1")
  expect send(edit state, "cut s1/in").starts_with("OK step")
}

// ## Too much light

test "-8 dBm is just weak enough" {
  for (power, answer) in [
    ("-7.38", "  caio is connected (-8.00 dBm)\n{go_ahead}"),
    ("-7.37", "  caio is left too strong (-7.99 dBm)\n{go_ahead} caio!"),
  ] {
    var state = small_network()
    send_all(edit state, "open office; add port pon3 {power}; add home caio 45; join pon3 caio")
    expect send(edit state, "check") == answer
  }
}

test "too much light isn't reported during the work, or going backward into a splitter" {
  var state = with_bia()
  send_all(edit state, "open office; add port pon2 10; join pon2 f1/green/yellow; confirm")
  send_all(edit state, "open p1; join f1/green/yellow s1/5")
  expect send(edit state, "check") == go_ahead

  send_all(edit state, "undo; cut ana; join f1/green/yellow ana")
  expect send(edit state, "trace ana").ends_with("OK ana: 8.65 dBm, too strong")
  send_all(edit state, "cut ana; join s1/1 ana")
  expect send(edit state, "check")
    == "  ana is down during the work (-12.15 dBm, was -12.15 dBm)\n{go_ahead} ana"
}
