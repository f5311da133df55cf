import ./console { send, send_all }
import ./state { State }

// Ana's home, behind a splitter that's 800 m from a port with this power.
fn street(power: Str) -> State {
  var state = State()
  send_all(edit state, "open office; add port pon1 {power}; add cable f1 p1 2x6 800")
  send_all(edit state, "join pon1 f1/green/blue; open p1; add splitter s1 1:64; add home ana 45")
  send_all(edit state, "join f1/green/blue s1/in; join s1/3 ana")
  state
}

test "a trace lists each loss from the home back to the office" {
  var state = street("3")
  expect send(edit state, "trace ana") == """
      p1      ana            45 m drop           -0.52 dB
      p1                     join                -0.10 dB
      p1      s1/3           splitter           -20.50 dB
      p1                     join                -0.10 dB
      p1      f1/green/blue  800 m from office   -0.28 dB
      office                 join                -0.10 dB
      office  pon1           port                3.00 dBm
    OK ana: -18.60 dBm
    """
  expect send(edit state, "trace s1") == "ERR s1 isn't a home"
}

test "-25 dBm is just enough" {
  var enough = street("-3.40"), weak = street("-3.41")
  expect send(edit enough, "trace ana").ends_with("OK ana: -25.00 dBm")
  expect send(edit weak, "trace ana").ends_with("OK ana: -25.01 dBm, too weak")
}

test "light doesn't cross a cut, go backward through a splitter or come out of a loop" {
  for (change, reason) in [
    ("cut ana", "ana isn't joined in p1"),
    ("open office; cut pon1", "f1/green/blue isn't joined in office"),
    ("cut s1/in", "s1/in isn't joined in p1"),
    (
      "cut s1/in; cut ana; join f1/green/blue s1/1; join s1/in ana",
      "no light comes out of s1/in in p1",
    ),
    ("cut s1/in; join s1/in s1/4", "the fiber runs in a loop"),
    ("cut ana; add home bia 9; join ana bia", "no light comes out of bia in p1"),
  ] {
    var state = street("3")
    send_all(edit state, change)
    expect send(edit state, "trace ana").ends_with("OK ana: dark; {reason}")
    expect send(edit state, "trace ana").lines().size < 9
  }
}

test "a part's ends are shown with the light that comes out of them" {
  var state = street("3")
  expect send(edit state, "show s1").lines()[1]
    == "  s1/1   free                     lit, -17.98 dBm"
}

test "a trace follows 350 joins and no more" {
  var state = State(), tip = "pon1"
  send_all(edit state, "open office; add port pon1 10")
  for n in 1..=350 {
    send_all(edit state, "add cable c{n} p{n} 1x1 1; join {tip} c{n}/1/1; confirm; open p{n}")
    tip = "c{n}/1/1"
  }

  send_all(edit state, "add home ana 1; join ana {tip}")
  expect send(edit state, "trace ana").ends_with("OK ana: dark; it's too far away")
  send_all(edit state, "open p349; cut c349/1/1; add home bia 1; join bia c349/1/1")
  expect send(edit state, "trace bia").ends_with("OK bia: -29.00 dBm, too weak")
}

test "a trace lists any number of uncut boxes, and still knows a loop from a long way" {
  var state = street("3")
  for n in 1..=360 {
    send_all(edit state, "open p1; add box b{n} f1 {800 - n} g{n}; confirm")
  }

  trace = send(edit state, "trace ana")
  expect trace.count(" uncut ") == 360 and trace.ends_with("3.00 dBm\nOK ana: -18.60 dBm")

  send_all(edit state, "open office; cut pon1")
  expect send(edit state, "trace ana").ends_with("dark; g1/green/blue isn't joined in office")
  send_all(edit state, "join g1/green/blue g1/green/red; open p1; join f1/green/red s1/4")
  expect send(edit state, "trace ana").ends_with("dark; the fiber runs in a loop")
}

test "each size of splitter loses what the README says" {
  for (size, loss) in [
    (2, "3.70"),
    (4, "7.30"),
    (8, "10.50"),
    (16, "13.70"),
    (32, "17.10"),
    (64, "20.50"),
  ] {
    var state = State()
    send_all(edit state, "open office; add port pon1 0.10; add splitter s1 1:{size}")
    send_all(edit state, "join pon1 s1/in")
    expect send(edit state, "show s1").ends_with("lit, -{loss} dBm\nOK splitter s1 (1:{size})")
  }
}
