import ./console { expect_refused, go_ahead, send, send_all, squeezed, stale }
import ./samples { add_p3, with_bia, with_p3, with_s2 }

const f1_step = "correct the length of f1 from 1800 m to 2100 m"
const ana_has_less = "  ana has a new level (-12.26 dBm, was -12.15 dBm)"
const bia_has_less = "  bia has a new level (-12.48 dBm, was -12.37 dBm)"

test "a correction is one step that needs no names, and old orders keep their words" {
  var state = with_bia()
  send_all(edit state, "open p1")
  expect send(edit state, "length f1 2100") == "OK step 1: {f1_step}"
  expect send(edit state, "check") == "{ana_has_less}\n{bia_has_less}\n{go_ahead}"
  expect send(edit state, "confirm") == """
      in office:
        1. {f1_step}
      customers:
      {ana_has_less}
      {bia_has_less}
    OK order 3, by rui at 1970-01-01T00:00:00.000Z, in office
    """

  trace = squeezed(send(edit state, "trace ana"))
  expect trace.contains("f1/green/green 2100 m from office -0.74 dB")
  expect trace.ends_with("OK ana: -12.26 dBm")
  expect send(edit state, "order 1").contains("install cable f1 (2x6, 1800 m, office to p1)")
}

test "a home whose drop is corrected is listed only if its level changes" {
  var state = with_bia()
  send_all(edit state, "open p2; length bia 70")
  expect send(edit state, "check") == go_ahead
  expect send(edit state, "length bia 140")
    == "OK step 2: correct the length of bia from 70 m to 140 m"
  note = "  bia has a new level (-12.39 dBm, was -12.37 dBm)"
  expect send(edit state, "check") == "{note}\n{go_ahead}"
  expect send(edit state, "confirm") == """
      in p2:
        1. correct the length of bia from 60 m to 70 m
        2. correct the length of bia from 70 m to 140 m
      customers:
      {note}
    OK order 3, by rui at 1970-01-01T00:00:00.000Z, in p2
    """
}

test "a correction from a cable's far end is listed under its first box, and is only a draft" {
  var state = with_bia()
  send_all(edit state, "open p2; length f2 200")
  expect send(edit state, "draft")
    == "  in p1:\n    1. correct the length of f2 from 300 m to 200 m\nOK 1 step; p2 is open"
  expect send(edit state, "check")
    == "  bia has a new level (-12.33 dBm, was -12.37 dBm)\n{go_ahead}"
  expect send(edit state, "trace bia", "eva").ends_with("OK bia: -12.37 dBm")
  send_all(edit state, "abandon")
  expect send(edit state, "trace bia").ends_with("OK bia: -12.37 dBm")
}

test "a corrected stretch loses what a new cable would, and a later box goes by that" {
  var state = with_p3()
  send_all(edit state, "open p3; length f3 400")
  expect send(edit state, "confirm")
    .contains("  customers:\n    bia has a new level (-12.45 dBm, was -12.37 dBm)\nOK order 4,")
  trace = squeezed(send(edit state, "trace bia"))
  expect trace.contains("f3/green/green 400 m from p3 -0.14 dB")
  expect trace.contains("f2/green/green 120 m from p1 -0.05 dB")
  send_all(edit state, "open p3")
  expect send(edit state, "show f3").count(" uncut to f2/") == 6

  send_all(edit state, "add box p4 f3 100 f4; open p4")
  expect send(edit state, "show").contains("cable f4 (1x6, 300 m, p4 to p2)")
  tapped = squeezed(send(edit state, "trace bia"))
  expect tapped.contains("f4/green/green 300 m from p4 -0.10 dB")
  expect tapped.ends_with("OK bia: -12.45 dBm")
}

test "a stretch that's corrected back to its own length no longer has just its share of the loss" {
  var state = with_p3()
  send_all(edit state, "open p3")
  expect send(edit state, "length f3 180") == "ERR f3 already has a length of 180 m"
  send_all(edit state, "length f3 181; length f3 180")
  expect squeezed(send(edit state, "trace bia")).contains("f3/green/green 180 m from p3 -0.07 dB")
  expect send(edit state, "check")
    == "  bia has a new level (-12.38 dBm, was -12.37 dBm)\n{go_ahead}"
}

test "a correction reaches the customers behind a stretch that the same draft made" {
  var state = with_bia()
  send_all(edit state, "open p1; {add_p3}; open p3; add box p4 f3 80 f4; open p2; length f4 320")
  expect send(edit state, "check")
    == "  bia has a new level (-12.46 dBm, was -12.37 dBm)\n{go_ahead}"
}

test "a customer who's also cut or connected has just the usual line, with the final level" {
  var state = with_bia()
  send_all(edit state, "open p1; length f1 2100; cut ana; join s1/3 ana; add home caio 60")
  expect send(edit state, "connect caio").ends_with("OK drafted 1 join; caio gets -12.27 dBm")
  expect send(edit state, "check") == """
      ana is down during the work (-12.26 dBm, was -12.15 dBm)
    {bia_has_less}
      caio is connected (-12.27 dBm)
    {go_ahead} ana
    """
  expect send(edit state, "confirm").ends_with("\nERR you have to name: ana")
}

test "a correction that doesn't fit is refused, and drafts nothing" {
  var state = with_bia()
  for (box, line, reason) in [
    ("p1", "length f2 300", "f2 already has a length of 300 m"),
    ("p1", "length ana 45", "ana already has a length of 45 m"),
    ("p1", "length f2 0", "a length is from 1 to 100000 whole meters"),
    ("p1", "length f2 100001", "a length is from 1 to 100000 whole meters"),
    ("p1", "length f2 1.5", "a length is from 1 to 100000 whole meters"),
    ("p1", "length f2", "usage: length NAME METERS"),
    ("p1", "length s1 10", "s1 isn't a cable or a home"),
    ("p1", "length bia 80", "bia isn't in p1"),
    ("p1", "length nothing 10", "there's no part named nothing"),
    ("office", "length pon1 10", "pon1 isn't a cable or a home"),
  ] {
    send_all(edit state, "open {box}")
    expect send(edit state, line) == "ERR {reason}"
    expect send(edit state, "draft") == "OK 0 steps; {box} is open"
  }
}

test "a colleague's correction makes a correction or a box on that cable stale, but not a cut" {
  var state = with_bia()
  send_all(edit state, "open p1; length f2 350", "eva")
  send_all(edit state, "open p1; {add_p3}", "leo")
  send_all(edit state, "open p1; cut f2/green/green", "ida")
  send_all(edit state, "open p1; length f2 320")
  expect send(edit state, "confirm").contains("bia has a new level (-12.38 dBm, was -12.37 dBm)")

  for who in ["eva", "leo"] { expect_refused(edit state, stale(1, "f2 has changed"), who) }
  expect send(edit state, "check", "ida") == "  bia is disconnected\n{go_ahead} bia!"
}

test "a correction that leaves a customer too weak needs their mark, even if they were already" {
  var state = with_bia()
  send_all(edit state, "open p1; length f2 36400")
  expect send(edit state, "check")
    == "  bia has a new level (-25.00 dBm, was -12.37 dBm)\n{go_ahead}"

  send_all(edit state, "length f2 36401")
  harm = "  bia is left too weak (-25.01 dBm, was -12.37 dBm)"
  expect send(edit state, "check") == "{harm}\n{go_ahead} bia!"
  expect send(edit state, each("confirm", "confirm bia")) == "{harm}\nERR you have to name: bia!"

  send_all(edit state, "confirm bia!; open p1; length f2 36402")
  expect send(edit state, "check") == go_ahead
  send_all(edit state, "length f2 40000")
  expect send(edit state, "check")
    == "  bia is left too weak (-26.26 dBm, was -25.01 dBm)\n{go_ahead} bia!"
  send_all(edit state, "length f2 300")
  expect send(edit state, "check")
    == "  bia has a new level (-12.37 dBm, was -25.01 dBm)\n{go_ahead}"
}

test "a correction that helps customers needs their marks if they're still too weak" {
  var state = with_bia()
  send_all(edit state, "open p1; length f1 60000; confirm ana! bia!; open p1; length f1 50000")
  expect send(edit state, "confirm") == """
      ana is left too weak (-29.02 dBm, was -32.52 dBm)
      bia is left too weak (-29.24 dBm, was -32.74 dBm)
    ERR you have to name: ana! bia!
    """
}

test "a correction that leaves a customer too strong needs their mark" {
  var state = with_s2("1:2")
  send_all(edit state, "open p1; add home bia 20000; join s2/1 bia; confirm")
  send_all(edit state, "open p1; length bia 60")
  expect send(edit state, "confirm")
    == "  bia is left too strong (-2.16 dBm, was -9.13 dBm)\nERR you have to name: bia!"
}

test "a correction doesn't affect a dark home, and two that cancel out affect nobody" {
  var state = with_bia()
  send_all(edit state, "open p2; add home dark 9; join dark f2/1/2; confirm dark!; open p2")
  send_all(edit state, "length dark 9000; length f2 100000; length f2 300")
  expect send(edit state, "check") == go_ahead
}
