// Examples that begin with the small network in README.md, where Ana has -12.15 dBm.
import ./console { expect_recorded, expect_refused, go_ahead, send, send_all, squeezed, stale }
import ./samples { add_p3, with_bia, with_g, with_p3, with_s2 }
import ./state { State }

// ## A box in the middle of a cable

const p3_step = "install box p3 on f2, 120 m from p1; relabel the stretch to p2 as f3"

test "a box on a live cable is one step, and affects nobody" {
  var state = with_bia()
  send_all(edit state, "open p1")
  expect send(edit state, "check") == "ERR your draft has no steps"
  expect send(edit state, add_p3) == "OK step 1: {p3_step}"
  expect send(edit state, "draft").ends_with("OK 1 step; p1 is open")
  expect send(edit state, "check") == go_ahead
  expect send(edit state, "confirm")
    == "  in p3:\n    1. {p3_step}\nOK order 3, by rui at 1970-01-01T00:00:00.000Z, in p3"

  send_all(edit state, "open p3")
  expect send(edit state, "show") == """
      cable f2 (1x6, 120 m, p1 to p3)  0 of 6 free
      cable f3 (1x6, 180 m, p3 to p2)  0 of 6 free
    OK 2 parts in p3
    """
}

test "an uncut fiber is shown as lit on both sides, and loses nothing in a trace" {
  var state = with_p3()
  send_all(edit state, "open p3")
  expect send(edit state, "show f2").lines()[..2] == [
    "  f2/green/green   uncut to f3/green/green   lit, -11.68 dBm",
    "  f2/green/yellow  uncut to f3/green/yellow",
  ]
  expect send(edit state, "show f3").lines()[0]
    == "  f3/green/green   uncut to f2/green/green   lit, -11.68 dBm"
  expect send(edit state, "trace bia") == """
      p2      bia             60 m drop            -0.53 dB
      p2                      join                 -0.10 dB
      p2      f3/green/green  180 m from p3        -0.06 dB
      p3                      uncut                 0.00 dB
      p3      f2/green/green  120 m from p1        -0.05 dB
      p1                      join                 -0.10 dB
      p1      s1/2            splitter            -13.70 dB
      p1                      join                 -0.10 dB
      p1      f1/green/green  1800 m from office   -0.63 dB
      office                  join                 -0.10 dB
      office  pon1            port                 3.00 dBm
    OK bia: -12.37 dBm
    """

  send_all(edit state, "cut f3/green/green; join f2/green/green f3/green/green")
  expect send(edit state, "show f2").starts_with("  f2/green/green   joined to f3/green/green ")
}

test "a box can go on a cable from its far end, and the stretches keep its direction" {
  var state = with_bia()
  send_all(edit state, "open p1; add box p0 f1 500 f0; confirm; open p0")
  expect send(edit state, "show") == """
      cable f0 (2x6, 1300 m, office to p0)  0 of 12 free
      cable f1 (2x6, 500 m, p0 to p1)       0 of 12 free
    OK 2 parts in p0
    """

  trace = squeezed(send(edit state, "trace ana"))
  expect trace.contains("p1 f1/green/green 500 m from p0 -0.18 dB p0 uncut 0.00 dB")
  expect trace.contains("p0 f0/green/green 1300 m from office -0.45 dB")
  expect trace.ends_with("OK ana: -12.15 dBm")
  expect send(edit state, "trace bia").ends_with("OK bia: -12.37 dBm")
  send_all(edit state, "open office")
  expect send(edit state, "show pon1").starts_with("  pon1  joined to f0/green/green ")
}

test "a near stretch loses no more than the whole did, which can leave the far one nothing" {
  var state = with_p3()
  send_all(edit state, "open p2; add box p4 f3 179 f4; confirm; open p3")
  trace = squeezed(send(edit state, "trace bia"))
  expect trace.contains("f3/green/green 179 m from p4 -0.06 dB")
  expect trace.contains("f4/green/green 1 m from p3 0.00 dB")
  expect trace.ends_with("OK bia: -12.37 dBm")
  expect send(edit state, "trace ana").ends_with("OK ana: -12.15 dBm")
  expect send(edit state, "show f2").starts_with("  f2/green/green   uncut to f4/green/green ")
}

test "a box affects no home that's dark, too weak or too strong" {
  var state = with_s2("1:2")
  send_all(edit state, "open p1; join s1/2 f2/1/1; join s2/1 f2/1/2; open p2; add home weak 60000")
  send_all(edit state, "add home strong 9; add home dark 9; join weak f2/1/1; join strong f2/1/2")
  send_all(edit state, "join dark f2/1/3; confirm weak! strong! dark!; open {each("p1", "p2")}")
  send_all(edit state, add_p3)
  expect send(edit state, "check") == go_ahead
}

test "a box that doesn't fit is refused, and drafts nothing" {
  var state = with_bia()
  for (box, line, reason) in [
    ("p1", "add box p3 f2 0 f3", "a length is from 1 to 100000 whole meters"),
    ("p1", "add box p3 f2 300 f3", "a box on f2 has to be less than 300 m away"),
    ("p1", "add box p2 f2 120 f3", "there's already a box named p2"),
    ("p1", "add box office f2 120 f3", "there's already a box named office"),
    ("p1", "add box p3 f2 120 ana", "there's already a part named ana"),
    ("p1", "add box p3 s1 120 f3", "s1 isn't a cable"),
    ("office", add_p3, "f2 isn't in office"),
  ] {
    send_all(edit state, "open {box}")
    expect send(edit state, line) == "ERR {reason}"
    expect send(edit state, "draft") == "OK 0 steps; {box} is open"
  }
}

test "an uncut fiber can't be joined, and its cable can't be removed" {
  var state = with_p3()
  send_all(edit state, "open p2; cut bia; open p3; add home caio 60")
  expect send(edit state, "remove f3") == "ERR f3 still has uncut fibers; cut them first"
  expect send(edit state, "join caio f2/green/yellow")
    == "ERR f2/green/yellow is uncut to f3/green/yellow; cut it first"
  send_all(edit state, "cut f2/green/yellow; join caio f2/green/yellow")
}

test "a customer has to be named for a cut on a stretch that the same draft made" {
  var state = with_bia()
  before = send(edit state, "trace bia")
  (script, cable) = each(
    ("open p2", "f3"),
    ("open p3", "f3"),
    ("open p3", "f2"),
    ("open p1", "f2"),
    ("open p2; add box p4 f3 9 f4; open p3", "f4"),
    ("add box p4 f2 9 f4; open p4; add box p5 f4 9 f5; open p5", "f5"),
  )
  send_all(edit state, "open p1; {add_p3}; {script}")
  expect send(edit state, "cut {cable}/green/green").starts_with("  warning: this cuts off bia\nOK")
  expect send(edit state, "confirm") == "  bia is disconnected\nERR you have to name: bia!"

  send_all(edit state, "abandon")
  expect send(edit state, "open p3") == "ERR there's no box named p3"
  expect send(edit state, "trace f3") == "ERR there's no part named f3"
  expect send(edit state, "trace bia") == before
  expect before.contains("f2/green/green  300 m from p1")
}

test "a colleague's box makes a step on that cable stale, unless it's at the near end" {
  var state = with_bia()
  send_all(edit state, "open p1; add box p4 f2 50 f4", "eva")
  send_all(edit state, "open p2; cut f2/green/green", "leo")
  send_all(edit state, "open p1; cut f2/green/green", "ida")
  send_all(edit state, "open p1; {add_p3}; confirm")

  expect_refused(edit state, stale(1, "f2 has changed"), "eva")
  expect_refused(edit state, stale(1, "f2/green/green isn't joined to bia"), "leo")
  expect send(edit state, "confirm", "ida") == "  bia is disconnected\nERR you have to name: bia!"
  send_all(edit state, "confirm bia!", "ida")
}

// ## Correcting a length

const f1_step = "correct the length of f1 from 1800 m to 2100 m"
const ana_has_less = "  ana has a new level (-12.26 dBm, was -12.15 dBm)"
const bia_has_less = "  bia has a new level (-12.48 dBm, was -12.37 dBm)"

test "a correction is one step that needs no names, and old orders keep their words" {
  var state = with_bia()
  send_all(edit state, "open p1")
  expect send(edit state, "length f1 2100") == "OK step 1: {f1_step}"
  expect send(edit state, "check") == "{ana_has_less}\n{bia_has_less}\n{go_ahead}"
  expect send(edit state, "confirm") == """
      in office:
        1. {f1_step}
      customers:
      {ana_has_less}
      {bia_has_less}
    OK order 3, by rui at 1970-01-01T00:00:00.000Z, in office
    """

  trace = squeezed(send(edit state, "trace ana"))
  expect trace.contains("f1/green/green 2100 m from office -0.74 dB")
  expect trace.ends_with("OK ana: -12.26 dBm")
  expect send(edit state, "order 1").contains("install cable f1 (2x6, 1800 m, office to p1)")
}

test "a home whose drop is corrected is listed only if its level changes" {
  var state = with_bia()
  send_all(edit state, "open p2; length bia 70")
  expect send(edit state, "check") == go_ahead
  expect send(edit state, "length bia 140")
    == "OK step 2: correct the length of bia from 70 m to 140 m"
  note = "  bia has a new level (-12.39 dBm, was -12.37 dBm)"
  expect send(edit state, "check") == "{note}\n{go_ahead}"
  expect send(edit state, "confirm") == """
      in p2:
        1. correct the length of bia from 60 m to 70 m
        2. correct the length of bia from 70 m to 140 m
      customers:
      {note}
    OK order 3, by rui at 1970-01-01T00:00:00.000Z, in p2
    """
}

test "a correction from a cable's far end is listed under its first box, and is only a draft" {
  var state = with_bia()
  send_all(edit state, "open p2; length f2 200")
  expect send(edit state, "draft")
    == "  in p1:\n    1. correct the length of f2 from 300 m to 200 m\nOK 1 step; p2 is open"
  expect send(edit state, "check")
    == "  bia has a new level (-12.33 dBm, was -12.37 dBm)\n{go_ahead}"
  expect send(edit state, "trace bia", "eva").ends_with("OK bia: -12.37 dBm")
  send_all(edit state, "abandon")
  expect send(edit state, "trace bia").ends_with("OK bia: -12.37 dBm")
}

test "a corrected stretch loses what a new cable would, and a later box goes by that" {
  var state = with_p3()
  send_all(edit state, "open p3; length f3 400")
  expect send(edit state, "confirm")
    .contains("  customers:\n    bia has a new level (-12.45 dBm, was -12.37 dBm)\nOK order 4,")
  trace = squeezed(send(edit state, "trace bia"))
  expect trace.contains("f3/green/green 400 m from p3 -0.14 dB")
  expect trace.contains("f2/green/green 120 m from p1 -0.05 dB")
  send_all(edit state, "open p3")
  expect send(edit state, "show f3").count(" uncut to f2/") == 6

  send_all(edit state, "add box p4 f3 100 f4; open p4")
  expect send(edit state, "show").contains("cable f4 (1x6, 300 m, p4 to p2)")
  tapped = squeezed(send(edit state, "trace bia"))
  expect tapped.contains("f4/green/green 300 m from p4 -0.10 dB")
  expect tapped.ends_with("OK bia: -12.45 dBm")
}

test "a stretch that's corrected back to its own length no longer has just its share of the loss" {
  var state = with_p3()
  send_all(edit state, "open p3")
  expect send(edit state, "length f3 180") == "ERR f3 already has a length of 180 m"
  send_all(edit state, "length f3 181; length f3 180")
  expect squeezed(send(edit state, "trace bia")).contains("f3/green/green 180 m from p3 -0.07 dB")
  expect send(edit state, "check")
    == "  bia has a new level (-12.38 dBm, was -12.37 dBm)\n{go_ahead}"
}

test "a correction reaches the customers behind a stretch that the same draft made" {
  var state = with_bia()
  send_all(edit state, "open p1; {add_p3}; open p3; add box p4 f3 80 f4; open p2; length f4 320")
  expect send(edit state, "check")
    == "  bia has a new level (-12.46 dBm, was -12.37 dBm)\n{go_ahead}"
}

test "a customer who's also cut or connected has just the usual line, with the final level" {
  var state = with_bia()
  send_all(edit state, "open p1; length f1 2100; cut ana; join s1/3 ana; add home caio 60")
  expect send(edit state, "connect caio").ends_with("OK drafted 1 join; caio gets -12.27 dBm")
  expect send(edit state, "check") == """
      ana is down during the work (-12.26 dBm, was -12.15 dBm)
    {bia_has_less}
      caio is connected (-12.27 dBm)
    {go_ahead} ana
    """
  expect send(edit state, "confirm").ends_with("\nERR you have to name: ana")
}

test "a correction that doesn't fit is refused, and drafts nothing" {
  var state = with_bia()
  for (box, line, reason) in [
    ("p1", "length f2 300", "f2 already has a length of 300 m"),
    ("p1", "length ana 45", "ana already has a length of 45 m"),
    ("p1", "length f2 0", "a length is from 1 to 100000 whole meters"),
    ("p1", "length f2 100001", "a length is from 1 to 100000 whole meters"),
    ("p1", "length f2 1.5", "a length is from 1 to 100000 whole meters"),
    ("p1", "length f2", "usage: length NAME METERS"),
    ("p1", "length s1 10", "s1 isn't a cable or a home"),
    ("p1", "length bia 80", "bia isn't in p1"),
    ("p1", "length nothing 10", "there's no part named nothing"),
    ("office", "length pon1 10", "pon1 isn't a cable or a home"),
  ] {
    send_all(edit state, "open {box}")
    expect send(edit state, line) == "ERR {reason}"
    expect send(edit state, "draft") == "OK 0 steps; {box} is open"
  }
}

test "a colleague's correction makes a correction or a box on that cable stale, but not a cut" {
  var state = with_bia()
  send_all(edit state, "open p1; length f2 350", "eva")
  send_all(edit state, "open p1; {add_p3}", "leo")
  send_all(edit state, "open p1; cut f2/green/green", "ida")
  send_all(edit state, "open p1; length f2 320")
  expect send(edit state, "confirm").contains("bia has a new level (-12.38 dBm, was -12.37 dBm)")

  for who in ["eva", "leo"] { expect_refused(edit state, stale(1, "f2 has changed"), who) }
  expect send(edit state, "check", "ida") == "  bia is disconnected\n{go_ahead} bia!"
}

test "a correction that leaves a customer too weak needs their mark, even if they were already" {
  var state = with_bia()
  send_all(edit state, "open p1; length f2 36400")
  expect send(edit state, "check")
    == "  bia has a new level (-25.00 dBm, was -12.37 dBm)\n{go_ahead}"

  send_all(edit state, "length f2 36401")
  harm = "  bia is left too weak (-25.01 dBm, was -12.37 dBm)"
  expect send(edit state, "check") == "{harm}\n{go_ahead} bia!"
  expect send(edit state, each("confirm", "confirm bia")) == "{harm}\nERR you have to name: bia!"

  send_all(edit state, "confirm bia!; open p1; length f2 36402")
  expect send(edit state, "check") == go_ahead
  send_all(edit state, "length f2 40000")
  expect send(edit state, "check")
    == "  bia is left too weak (-26.26 dBm, was -25.01 dBm)\n{go_ahead} bia!"
  send_all(edit state, "length f2 300")
  expect send(edit state, "check")
    == "  bia has a new level (-12.37 dBm, was -25.01 dBm)\n{go_ahead}"
}

test "a correction that helps customers needs their marks if they're still too weak" {
  var state = with_bia()
  send_all(edit state, "open p1; length f1 60000; confirm ana! bia!; open p1; length f1 50000")
  expect send(edit state, "confirm") == """
      ana is left too weak (-29.02 dBm, was -32.52 dBm)
      bia is left too weak (-29.24 dBm, was -32.74 dBm)
    ERR you have to name: ana! bia!
    """
}

test "a correction that leaves a customer too strong needs their mark" {
  var state = with_s2("1:2")
  send_all(edit state, "open p1; add home bia 20000; join s2/1 bia; confirm")
  send_all(edit state, "open p1; length bia 60")
  expect send(edit state, "confirm")
    == "  bia is left too strong (-2.16 dBm, was -9.13 dBm)\nERR you have to name: bia!"
}

test "a correction doesn't affect a dark home, and two that cancel out affect nobody" {
  var state = with_bia()
  send_all(edit state, "open p2; add home dark 9; join dark f2/1/2; confirm dark!; open p2")
  send_all(edit state, "length dark 9000; length f2 100000; length f2 300")
  expect send(edit state, "check") == go_ahead
}

// ## Drafts that no longer mean what they did

test "a removal that a colleague has overtaken says that its part has changed" {
  var state = with_g()
  send_all(edit state, "open p1; remove g", "eva")
  work = each("length g 120", "add box p6 g 50 h", "remove g; add cable g p6 1x2 100")
  send_all(edit state, "open p1; {work}; confirm")
  expect_refused(edit state, stale(1, "g has changed"), "eva")
}

const caio_in_p9 = "open p1; add cable a p9 1x2 100; open p9; add home caio 60"

test "steps in a new box no longer fit once a colleague has recorded one of that name" {
  var state = with_bia()
  send_all(edit state, caio_in_p9)
  send_all(edit state, "open office; add cable b p9 1x2 9000; confirm", "eva")
  for _ in 0..2 {
    expect_refused(edit state, stale(1, "there's already a box named p9"))
    send_all(edit state, "undo 1")
  }

  send_all(edit state, "open p1; add cable a p9 1x2 100; confirm; open p9")
  expect send(edit state, "show") == """
      cable a (1x2, 100 m, p1 to p9)       2 of 2 free
      cable b (1x2, 9000 m, office to p9)  2 of 2 free
    OK 2 parts in p9
    """
}

test "a draft may run two cables to its new box, beside a colleague's box of another name" {
  var state = with_bia()
  send_all(edit state, "{caio_in_p9}; open p2; add cable c p9 1x2 100")
  send_all(edit state, "open office; add cable b p8 1x2 9000; confirm", "eva")
  expect_recorded(edit state, "caio!")
}

test "a new box's name is taken by a box on a cable too, but only for as long as that's recorded" {
  var state = with_g()
  send_all(edit state, caio_in_p9)
  send_all(edit state, "open p1; add box p9 g 50 h; confirm", "eva")
  expect_refused(edit state, stale(1, "there's already a box named p9"))
  send_all(edit state, "open p9; cut g; remove g; remove h; confirm", "eva")
  expect_recorded(edit state, "caio!")
}

test "a part whose name and new box have both been taken is refused for its name" {
  var state = with_bia()
  send_all(edit state, caio_in_p9)
  send_all(edit state, "open office; add cable a p9 1x2 9000; confirm", "eva")
  expect_refused(edit state, stale(1, "there's already a part named a"))
}

const yellow_is_in_use = "f2/green/yellow is now in use"
const s2_on_yellow = "open p2; add splitter s2 1:8; join f3/green/yellow s2/in"

// Step 3 of Rui's draft cuts the yellow fiber in p3.
fn with_path_to_caio() -> State {
  var state = with_p3()
  send_all(edit state, "open p3; add home caio 60; connect caio")
  state
}

test "a path's cut no longer fits once its fiber leads on to a splitter or a dark home" {
  var state = with_path_to_caio()
  work = each(s2_on_yellow, "open p2; add home davi 60; join f3/green/yellow davi")
  send_all(edit state, "{work}; confirm davi!", "eva")
  expect_refused(edit state, stale(3, yellow_is_in_use))

  send_all(edit state, "undo; undo; undo")
  path = send(edit state, "connect caio")
  expect path.contains("3. cut f2 green tube, white fiber from f3 green tube, white fiber")
  expect path.ends_with("OK drafted 1 cut and 2 joins; caio gets -12.31 dBm")
  expect_recorded(edit state)
}

test "a path's cut fits while its fiber leads only to more cable" {
  var state = with_path_to_caio()
  work = "open p2; add cable h p4 1x1 50; join f3/green/yellow h/green/green; confirm"
  send_all(edit state, work, "eva")
  expect send(edit state, "check").ends_with(go_ahead)

  send_all(edit state, "open p4; add splitter s2 1:8; join h/green/green s2/in; confirm", "eva")
  expect_refused(edit state, stale(3, yellow_is_in_use))
}

test "a path's cut fits if its fiber leads only to a port or a splitter's output" {
  var state = with_path_to_caio()
  work = each(
    "open p2; add splitter s2 1:8; join f3/green/yellow s2/1; add home davi 9; join davi s2/2",
    "open p2; add cable h office 1x1 9; join f3/1/2 h/1/1; open office; add port p 3; join p h/1/1",
  )
  send_all(edit state, "{work}; confirm davi!", "eva")
  expect_recorded(edit state)
}

test "a path's cut no longer fits once its fiber is in use the other way" {
  var state = with_p3()
  send_all(edit state, "open p1; join s1/3 f2/green/yellow; confirm")
  send_all(edit state, "open p3; add home caio 60; connect caio")
  send_all(edit state, "open p1; cut s1/3; add splitter s2 1:8; join f2/1/2 s2/in; confirm", "eva")
  expect_refused(edit state, stale(2, yellow_is_in_use))
}

test "a path's cut no longer fits once the step that made its fiber spare is undone" {
  var state = with_p3()
  send_all(edit state, "{s2_on_yellow}; confirm", "eva")
  send_all(edit state, "open p2; cut s2/in; open p3; add home caio 60; connect caio; undo 1")
  expect_refused(edit state, stale(3, yellow_is_in_use))
}

test "a path whose own home has been joined to its fiber is refused at the join" {
  var state = with_p3()
  send_all(edit state, "open p3; add home caio 60; confirm caio!; open p3; connect caio")
  work = "open p2; join f3/1/2 f3/1/3; open p3; cut f3/1/3; join f3/1/3 caio; confirm caio!"
  send_all(edit state, work, "eva")
  expect_refused(edit state, stale(3, "caio is already joined to f3/green/white"))
}

test "a path's cut on a replaced cable is refused for that, unless its fiber is in use too" {
  var state = with_path_to_caio()
  send_all(edit state, "open p2; cut bia; open p3; cut f3; remove f3", "eva")
  send_all(edit state, "add cable f3 p2 1x6 180; join f2 f3", "eva")
  send_all(edit state, "open p2; join f3/green/green bia; confirm bia", "eva")
  expect_refused(edit state, stale(3, "f3 has been replaced by another part"))

  send_all(edit state, "{s2_on_yellow}; confirm", "eva")
  expect_refused(edit state, stale(3, yellow_is_in_use))
}

test "a cut that was drafted by hand may take a fiber that has been put to use" {
  var state = with_p3()
  send_all(edit state, "open p3; cut f2/green/yellow")
  send_all(edit state, "{s2_on_yellow}; confirm", "eva")
  expect_recorded(edit state)
}

const join_g = "join s1/5 g/green/green"
const g_is_replaced = "g has been replaced by another part"

test "a join no longer fits once its cable has been replaced, even by one just like it" {
  var state = with_g()
  send_all(edit state, "open p1; {join_g}")
  work = each(
    "remove g; add cable g p6 1x2 100",
    "remove g; add cable g p5 1x2 100",
    "remove g; confirm; open p1; add cable g p5 1x2 100",
    "add cable h p5 1x2 200; remove g; open p5; add box p6 h 50 g",
  )
  send_all(edit state, "open p1; {work}; confirm", "eva")
  expect_refused(edit state, stale(1, g_is_replaced))
  send_all(edit state, "undo; {join_g}")
  expect_recorded(edit state)
}

test "a cut no longer fits once one of its parts has been replaced and joined again" {
  var state = with_g()
  send_all(edit state, "open p1; {join_g}; confirm; open p1; cut s1/5")
  work = "open p1; cut s1/5; remove g; add cable g p6 1x2 100; {join_g}; confirm"
  send_all(edit state, work, "eva")
  expect_refused(edit state, stale(1, g_is_replaced))
}

test "a join that couldn't be made on the new part is refused for that" {
  var state = with_g()
  send_all(edit state, "open p1; {join_g}")
  send_all(edit state, "open p1; remove g; confirm", "eva")
  expect_refused(edit state, stale(1, "there's no end g/green/green in p1"))
  send_all(edit state, "open p1; add cable g p5 1x2 100; join g/1/1 s1/6; confirm", "eva")
  expect_refused(edit state, stale(1, "g/green/green is already joined to s1/6"))
}

test "a corrected length or a new box doesn't replace a cable" {
  var state = with_g()
  send_all(edit state, "open p1; {join_g}")
  send_all(edit state, "open p1; {each("length g 120", "add box p6 g 50 h")}; confirm", "eva")
  expect_recorded(edit state)
}

test "a draft may replace a cable and join its own, whatever became of the old one" {
  var state = with_g()
  send_all(edit state, "open p1; remove g; add cable g p6 1x2 100; {join_g}")
  if each(false, true) {
    send_all(edit state, "open p1; remove g; add cable g p5 1x2 100; confirm", "eva")
  }

  expect_recorded(edit state)
}

test "a join to a stretch of a replaced cable no longer fits, though the draft made the stretch" {
  var state = with_g()
  send_all(edit state, "open p1; add box p6 g 50 h; open p5; join h/1/1 h/1/2")
  send_all(edit state, "open p1; remove g; add cable g p5 1x2 100; confirm", "eva")
  expect_refused(edit state, stale(2, g_is_replaced))
}

test "a join to a part that's been undone isn't made on a colleague's of the same name" {
  var state = with_bia()
  send_all(edit state, "open p1; add cable g p5 1x2 100; {join_g}")
  send_all(edit state, "open p1; add cable g p6 1x2 100; confirm", "eva")
  send_all(edit state, "undo 1")
  expect_refused(edit state, stale(1, g_is_replaced))
}

test "a technician who undoes their own replacement keeps the join, on the old cable" {
  var state = with_g()
  send_all(edit state, "open p1; remove g; add cable g p5 1x6 100; {join_g}; undo 2; undo 1")
  expect_recorded(edit state)
}

fn unlinked(box: Str) -> Text { "no cable links {box} to the recorded network" }

test "a new box that no cable reaches is refused, until the technician adds one" {
  var state = with_bia()
  send_all(edit state, "open p1; add cable k p7 1x2 100; open p7; add splitter s7 1:8; undo 1")
  expect_refused(edit state, unlinked("p7"))
  send_all(edit state, "add home caio 60")
  expect_refused(edit state, unlinked("p7"))
  send_all(edit state, "undo; add cable m p8 1x2 100")
  expect_refused(edit state, unlinked("p7"))
  send_all(edit state, "open p1; add cable k {each("p7", "p8")} 1x6 100")
  expect_recorded(edit state)
}

test "the first unlinked box by name is given, after any step that no longer fits" {
  var state = with_bia()
  send_all(edit state, "open p1; add cable k p7 1x2 100; open p7; add cable m p8 1x2 100")
  send_all(edit state, "add box p10 m 50 n; remove k")
  expect_refused(edit state, unlinked("p10"))
  send_all(edit state, "open p1; add splitter m 1:2; confirm", "eva")
  expect_refused(edit state, stale(2, "there's already a part named m"))
}

test "a new box that the draft empties again needs no cable" {
  var state = with_bia()
  send_all(edit state, "open p1; add cable k p7 1x2 100; remove k")
  expect_recorded(edit state)
}

test "a recorded box's only cable can be replaced from inside it" {
  var state = with_g()
  send_all(edit state, "open p5; remove g; add splitter s5 1:8; add cable h p1 1x6 100")
  expect_recorded(edit state)
}

test "a recorded box may be left with no cable, and be worked in afterward" {
  var state = with_g()
  for work in ["add splitter s5 1:8; remove g", "add splitter s6 1:8", "add cable h p6 1x2 100"] {
    send_all(edit state, "open p5; {work}")
    expect_recorded(edit state)
  }
}

test "a part in a box that a colleague has emptied would make a new box that no cable reaches" {
  var state = with_g()
  send_all(edit state, "open p5; add splitter s5 1:8")
  send_all(edit state, "open p1; remove g; confirm", "eva")
  expect_refused(edit state, unlinked("p5"))
}

test "a part that was drafted for a recorded box goes in whichever box has that name" {
  var state = with_g()
  send_all(edit state, "open p5; add splitter s5 1:8")
  send_all(edit state, "open p1; remove g; confirm", "eva")
  expect_refused(edit state, unlinked("p5"))

  send_all(edit state, "open office; add cable h p5 1x2 9000; confirm", "eva")
  expect_recorded(edit state)
  send_all(edit state, "open p5")
  expect send(edit state, "show").ends_with("OK 2 parts in p5")
}
