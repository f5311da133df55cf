import ./console { expect_recorded, go_ahead, send, send_all }
import ./samples { with_bia, with_s2 }

const ana_is_down = "  ana is down during the work (-12.15 dBm, was -12.15 dBm)"

test "agreeing to a short outage doesn't cover a disconnection that a colleague's work makes of it" {
  var state = with_s2("1:16")
  send_all(edit state, "open p1; cut ana; join s2/1 ana")
  expect send(edit state, "check") == "{ana_is_down}\n{go_ahead} ana"
  send_all(edit state, "open p1; cut s2/in; confirm", "eva")

  expect send(edit state, "confirm ana") == "  ana is disconnected\nERR you have to name: ana!"
  expect send(edit state, "draft").ends_with("OK 2 steps; p1 is open")
  expect send(edit state, "trace ana", "eva").ends_with("OK ana: -12.15 dBm")
  expect send(edit state, "confirm ana!").contains("    ana is disconnected\nOK order 4,")
}

test "a short outage needs a name, marked or not, and a ! anywhere but after a name is refused" {
  var state = with_s2("1:16")
  send_all(edit state, "open p1; cut ana; join s2/1 ana")
  expect send(edit state, "confirm") == "{ana_is_down}\nERR you have to name: ana"
  for names in ["ana!!", "!ana", "ana !", "a!na", "ana!zeca", "ana! zeca!!"] {
    expect send(edit state, "confirm {names}") == "ERR a name is up to 32 of a-z, 0-9 and -"
  }

  expect send(edit state, "trace ana!") == "ERR a name is up to 32 of a-z, 0-9 and -"
  expect send(edit state, "confirm! ana") == "ERR unknown command; try help"
  names = each("ana", "ANA!", "ana ana! zeca!")
  expect send(edit state, "confirm {names}").contains("{ana_is_down}\nOK order 3,")
}

test "check marks only the names that need it, and a refusal lists only what's missing" {
  var state = with_bia()
  send_all(edit state, "open p1; cut ana; join s1/1 ana; cut s1/2")
  expect send(edit state, "check").ends_with("{go_ahead} ana bia!")
  expect send(edit state, "confirm ana bia") == "  bia is disconnected\nERR you have to name: bia!"
  expect send(edit state, "confirm")
    == "{ana_is_down}\n  bia is disconnected\nERR you have to name: ana bia!"

  send_all(edit state, "abandon; open p1; cut s1/in; add splitter s0 1:32")
  send_all(edit state, "join f1/green/green s0/in; join s0/1 s1/in")
  expect send(edit state, "check").ends_with("{go_ahead} ana! bia!")
  expect send(edit state, "confirm ana! bia") == """
      bia is left too weak (-29.57 dBm, was -12.37 dBm)
    ERR you have to name: bia!
    """
}

test "a plain name covers a lasting loss that leaves a usable level" {
  var state = with_bia()
  send_all(edit state, "open p1; cut ana; add splitter s2 1:8; join s1/1 s2/in; join s2/1 ana")
  expect send(edit state, "check")
    == "  ana is down during the work (-22.75 dBm, was -12.15 dBm)\n{go_ahead} ana"
  expect_recorded(edit state, "ana")
}

test "a home isn't offered too much light, and needs a mark to be left with it" {
  var state = with_s2("1:2")
  send_all(edit state, "open p1; add home bia 60")
  expect send(edit state, "suggest bia") == """
      in p1:
        1. join s1 output 2 to bia
    OK bia would get -12.16 dBm; to draft this: connect bia
    """

  send_all(edit state, "join s2/1 bia")
  harm = "  bia is left too strong (-2.16 dBm)"
  expect send(edit state, "check") == "{harm}\n{go_ahead} bia!"
  expect send(edit state, "confirm bia") == "{harm}\nERR you have to name: bia!"
  expect send(edit state, "confirm bia!").contains("  customers:\n  {harm}\nOK order 3,")
  expect send(edit state, "trace bia").ends_with("OK bia: -2.16 dBm, too strong")

  // She needs no name while she's left alone, and only a plain one to be put right.
  send_all(edit state, "open p1; add splitter s3 1:8; confirm")
  send_all(edit state, "open p1; cut bia; join s2/1 bia")
  expect send(edit state, "check")
    == "  bia is left too strong (-2.16 dBm, was -2.16 dBm)\n{go_ahead} bia!"
  send_all(edit state, "undo; connect bia")
  expect send(edit state, "check")
    == "  bia is down during the work (-12.16 dBm, was -2.16 dBm)\n{go_ahead} bia"
}
