import ./console { expect_refused, go_ahead, send, send_all, squeezed, stale }
import ./samples { add_p3, with_bia, with_p3, with_s2 }

const p3_step = "install box p3 on f2, 120 m from p1; relabel the stretch to p2 as f3"

test "a box on a live cable is one step, and affects nobody" {
  var state = with_bia()
  send_all(edit state, "open p1")
  expect send(edit state, "check") == "ERR your draft has no steps"
  expect send(edit state, add_p3) == "OK step 1: {p3_step}"
  expect send(edit state, "draft").ends_with("OK 1 step; p1 is open")
  expect send(edit state, "check") == go_ahead
  expect send(edit state, "confirm")
    == "  in p3:\n    1. {p3_step}\nOK order 3, by rui at 1970-01-01T00:00:00.000Z, in p3"

  send_all(edit state, "open p3")
  expect send(edit state, "show") == """
      cable f2 (1x6, 120 m, p1 to p3)  0 of 6 free
      cable f3 (1x6, 180 m, p3 to p2)  0 of 6 free
    OK 2 parts in p3
    """
}

test "an uncut fiber is shown as lit on both sides, and loses nothing in a trace" {
  var state = with_p3()
  send_all(edit state, "open p3")
  expect send(edit state, "show f2").lines()[..2] == [
    "  f2/green/green   uncut to f3/green/green   lit, -11.68 dBm",
    "  f2/green/yellow  uncut to f3/green/yellow",
  ]
  expect send(edit state, "show f3").lines()[0]
    == "  f3/green/green   uncut to f2/green/green   lit, -11.68 dBm"
  expect send(edit state, "trace bia") == """
      p2      bia             60 m drop            -0.53 dB
      p2                      join                 -0.10 dB
      p2      f3/green/green  180 m from p3        -0.06 dB
      p3                      uncut                 0.00 dB
      p3      f2/green/green  120 m from p1        -0.05 dB
      p1                      join                 -0.10 dB
      p1      s1/2            splitter            -13.70 dB
      p1                      join                 -0.10 dB
      p1      f1/green/green  1800 m from office   -0.63 dB
      office                  join                 -0.10 dB
      office  pon1            port                 3.00 dBm
    OK bia: -12.37 dBm
    """

  send_all(edit state, "cut f3/green/green; join f2/green/green f3/green/green")
  expect send(edit state, "show f2").starts_with("  f2/green/green   joined to f3/green/green ")
}

test "a box can go on a cable from its far end, and the stretches keep its direction" {
  var state = with_bia()
  send_all(edit state, "open p1; add box p0 f1 500 f0; confirm; open p0")
  expect send(edit state, "show") == """
      cable f0 (2x6, 1300 m, office to p0)  0 of 12 free
      cable f1 (2x6, 500 m, p0 to p1)       0 of 12 free
    OK 2 parts in p0
    """

  trace = squeezed(send(edit state, "trace ana"))
  expect trace.contains("p1 f1/green/green 500 m from p0 -0.18 dB p0 uncut 0.00 dB")
  expect trace.contains("p0 f0/green/green 1300 m from office -0.45 dB")
  expect trace.ends_with("OK ana: -12.15 dBm")
  expect send(edit state, "trace bia").ends_with("OK bia: -12.37 dBm")
  send_all(edit state, "open office")
  expect send(edit state, "show pon1").starts_with("  pon1  joined to f0/green/green ")
}

test "a near stretch loses no more than the whole did, which can leave the far one nothing" {
  var state = with_p3()
  send_all(edit state, "open p2; add box p4 f3 179 f4; confirm; open p3")
  trace = squeezed(send(edit state, "trace bia"))
  expect trace.contains("f3/green/green 179 m from p4 -0.06 dB")
  expect trace.contains("f4/green/green 1 m from p3 0.00 dB")
  expect trace.ends_with("OK bia: -12.37 dBm")
  expect send(edit state, "trace ana").ends_with("OK ana: -12.15 dBm")
  expect send(edit state, "show f2").starts_with("  f2/green/green   uncut to f4/green/green ")
}

test "a box affects no home that's dark, too weak or too strong" {
  var state = with_s2("1:2")
  send_all(edit state, "open p1; join s1/2 f2/1/1; join s2/1 f2/1/2; open p2; add home weak 60000")
  send_all(edit state, "add home strong 9; add home dark 9; join weak f2/1/1; join strong f2/1/2")
  send_all(edit state, "join dark f2/1/3; confirm weak! strong! dark!; open {each("p1", "p2")}")
  send_all(edit state, add_p3)
  expect send(edit state, "check") == go_ahead
}

test "a box that doesn't fit is refused, and drafts nothing" {
  var state = with_bia()
  for (box, line, reason) in [
    ("p1", "add box p3 f2 0 f3", "a length is from 1 to 100000 whole meters"),
    ("p1", "add box p3 f2 300 f3", "a box on f2 has to be less than 300 m away"),
    ("p1", "add box p2 f2 120 f3", "there's already a box named p2"),
    ("p1", "add box office f2 120 f3", "there's already a box named office"),
    ("p1", "add box p3 f2 120 ana", "there's already a part named ana"),
    ("p1", "add box p3 s1 120 f3", "s1 isn't a cable"),
    ("office", add_p3, "f2 isn't in office"),
  ] {
    send_all(edit state, "open {box}")
    expect send(edit state, line) == "ERR {reason}"
    expect send(edit state, "draft") == "OK 0 steps; {box} is open"
  }
}

test "an uncut fiber can't be joined, and its cable can't be removed" {
  var state = with_p3()
  send_all(edit state, "open p2; cut bia; open p3; add home caio 60")
  expect send(edit state, "remove f3") == "ERR f3 still has uncut fibers; cut them first"
  expect send(edit state, "join caio f2/green/yellow")
    == "ERR f2/green/yellow is uncut to f3/green/yellow; cut it first"
  send_all(edit state, "cut f2/green/yellow; join caio f2/green/yellow")
}

test "a customer has to be named for a cut on a stretch that the same draft made" {
  var state = with_bia()
  before = send(edit state, "trace bia")
  (script, cable) = each(
    ("open p2", "f3"),
    ("open p3", "f3"),
    ("open p3", "f2"),
    ("open p1", "f2"),
    ("open p2; add box p4 f3 9 f4; open p3", "f4"),
    ("add box p4 f2 9 f4; open p4; add box p5 f4 9 f5; open p5", "f5"),
  )
  send_all(edit state, "open p1; {add_p3}; {script}")
  expect send(edit state, "cut {cable}/green/green").starts_with("  warning: this cuts off bia\nOK")
  expect send(edit state, "confirm") == "  bia is disconnected\nERR you have to name: bia!"

  send_all(edit state, "abandon")
  expect send(edit state, "open p3") == "ERR there's no box named p3"
  expect send(edit state, "trace f3") == "ERR there's no part named f3"
  expect send(edit state, "trace bia") == before
  expect before.contains("f2/green/green  300 m from p1")
}

test "a colleague's box makes a step on that cable stale, unless it's at the near end" {
  var state = with_bia()
  send_all(edit state, "open p1; add box p4 f2 50 f4", "eva")
  send_all(edit state, "open p2; cut f2/green/green", "leo")
  send_all(edit state, "open p1; cut f2/green/green", "ida")
  send_all(edit state, "open p1; {add_p3}; confirm")

  expect_refused(edit state, stale(1, "f2 has changed"), "eva")
  expect_refused(edit state, stale(1, "f2/green/green isn't joined to bia"), "leo")
  expect send(edit state, "confirm", "ida") == "  bia is disconnected\nERR you have to name: bia!"
  send_all(edit state, "confirm bia!", "ida")
}
