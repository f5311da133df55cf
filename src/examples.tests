// Examples that begin with the small network in README.md, where Ana has -12.15 dBm.
import ./console { send, send_all }
import ./state { State }

fn small_network() -> State {
  var state = State()
  send_all(edit state, "open office; add port pon1 3; add cable f1 p1 2x6 1800")
  send_all(edit state, "join pon1 f1/green/green; open p1; add splitter s1 1:16")
  send_all(edit state, "join f1/green/green s1/in; add home ana 45; join s1/1 ana")
  send_all(edit state, "add cable f2 p2 1x6 300; confirm")
  state
}

// A second port lights the splitter s2 in p1, which has no customers.
fn with_s2(ratio: Str) -> State {
  var state = small_network()
  send_all(edit state, "open office; add port pon2 3; join pon2 f1/green/yellow")
  send_all(edit state, "open p1; add splitter s2 {ratio}; join f1/green/yellow s2/in; confirm")
  state
}

fn with_bia() -> State {
  var state = small_network()
  send_all(edit state, "open p2; add home bia 60; connect bia; confirm")
  state
}

// ## Naming customers

const ana_is_down = "  ana is down during the work (-12.15 dBm, was -12.15 dBm)"

test "agreeing to a short outage doesn't cover a disconnection that a colleague's work makes of it" {
  var state = with_s2("1:16")
  send_all(edit state, "open p1; cut ana; join s2/1 ana")
  expect send(edit state, "check") == "{ana_is_down}\nOK to go ahead: confirm ana"
  send_all(edit state, "open p1; cut s2/in; confirm", "eva")

  expect send(edit state, "confirm ana") == "  ana is disconnected\nERR you have to name: ana!"
  expect send(edit state, "draft").ends_with("OK 2 steps; p1 is open")
  expect send(edit state, "trace ana", "eva").ends_with("OK ana: -12.15 dBm")
  expect send(edit state, "confirm ana!").contains("    ana is disconnected\nOK order 4,")
}

test "a short outage needs a name, marked or not, and a ! anywhere but after a name is refused" {
  var state = with_s2("1:16")
  send_all(edit state, "open p1; cut ana; join s2/1 ana")
  expect send(edit state, "confirm") == "{ana_is_down}\nERR you have to name: ana"
  for names in ["ana!!", "!ana", "ana !", "a!na", "ana!zeca", "ana! zeca!!"] {
    expect send(edit state, "confirm {names}") == "ERR a name is up to 32 of a-z, 0-9 and -"
  }

  expect send(edit state, "trace ana!") == "ERR a name is up to 32 of a-z, 0-9 and -"
  expect send(edit state, "confirm! ana") == "ERR unknown command; try help"
  names = each("ana", "ANA!", "ana ana! zeca!")
  expect send(edit state, "confirm {names}").contains("{ana_is_down}\nOK order 3,")
}

test "check marks only the names that need it, and a refusal lists only what's missing" {
  var state = with_bia()
  send_all(edit state, "open p1; cut ana; join s1/1 ana; cut s1/2")
  expect send(edit state, "check").ends_with("OK to go ahead: confirm ana bia!")
  expect send(edit state, "confirm ana bia") == "  bia is disconnected\nERR you have to name: bia!"
  expect send(edit state, "confirm")
    == "{ana_is_down}\n  bia is disconnected\nERR you have to name: ana bia!"

  send_all(edit state, "abandon; open p1; cut s1/in; add splitter s0 1:32")
  send_all(edit state, "join f1/green/green s0/in; join s0/1 s1/in")
  expect send(edit state, "check").ends_with("OK to go ahead: confirm ana! bia!")
  expect send(edit state, "confirm ana! bia") == """
      bia is left too weak (-29.57 dBm, was -12.37 dBm)
    ERR you have to name: bia!
    """
}

// ## Too much light

test "a home isn't offered too much light, and needs a mark to be left with it" {
  var state = with_s2("1:2")
  send_all(edit state, "open p1; add home bia 60")
  expect send(edit state, "suggest bia") == """
      in p1:
        1. join s1 output 2 to bia
    OK bia would get -12.16 dBm; to draft this: connect bia
    """

  send_all(edit state, "join s2/1 bia")
  harm = "  bia is left too strong (-2.16 dBm)"
  expect send(edit state, "check") == "{harm}\nOK to go ahead: confirm bia!"
  expect send(edit state, "confirm bia") == "{harm}\nERR you have to name: bia!"
  expect send(edit state, "confirm bia!").contains("  customers:\n  {harm}\nOK order 3,")
  expect send(edit state, "trace bia").ends_with("OK bia: -2.16 dBm, too strong")

  // She needs no name while she's left alone, and only a plain one to be put right.
  send_all(edit state, "open p1; add splitter s3 1:8; confirm")
  send_all(edit state, "open p1; cut bia; join s2/1 bia")
  expect send(edit state, "check")
    == "  bia is left too strong (-2.16 dBm, was -2.16 dBm)\nOK to go ahead: confirm bia!"
  send_all(edit state, "undo; connect bia")
  expect send(edit state, "check")
    == "  bia is down during the work (-12.16 dBm, was -2.16 dBm)\nOK to go ahead: confirm bia"
}

test "-8 dBm is just weak enough" {
  for (power, answer) in [
    ("-7.38", "  caio is connected (-8.00 dBm)\nOK to go ahead: confirm"),
    ("-7.37", "  caio is left too strong (-7.99 dBm)\nOK to go ahead: confirm caio!"),
  ] {
    var state = small_network()
    send_all(edit state, "open office; add port pon3 {power}; add home caio 45; join pon3 caio")
    expect send(edit state, "check") == answer
  }
}

// Caio waits in the office, beside a 1:2 splitter on a port with this power.
fn with_s3(power: Str) -> State {
  var state = small_network()
  send_all(edit state, "open office; add port pon3 {power}; add splitter s3 1:2")
  send_all(edit state, "join pon3 s3/in; add home caio 45")
  state
}

test "a path begins at -8 dBm or less, however much the rest of it would lose" {
  var usable = with_s3("-4.20"), strong = with_s3("-4.19")
  expect send(edit usable, "suggest caio") == """
      in office:
        1. join s3 output 1 to caio
    OK caio would get -8.62 dBm; to draft this: connect caio
    """
  expect send(edit strong, "suggest caio") == """
      in p1:
        1. join s1 output 2 to f1 green tube, yellow fiber
      in office:
        2. join f1 green tube, yellow fiber to caio
    OK caio would get -12.88 dBm; to draft this: connect caio
    """

  send_all(edit strong, "open p1; cut s1/in")
  for line in ["suggest caio", "connect caio"] {
    expect send(edit strong, line)
      == "ERR no spare splitter output reaches caio with a usable level"
  }
}

test "a path may begin at the far end of a fiber whose splitter output is too strong" {
  var state = with_s3("-4.19")
  send_all(edit state, "join s3/1 f1/green/yellow; open p1; add home bia 60")
  expect send(edit state, "suggest bia") == """
      in p1:
        1. join f1 green tube, yellow fiber to bia
    OK bia would get -9.35 dBm; to draft this: connect bia
    """
}

// ## Live fibers

test "an end is shown as lit if it's joined to one that gives out light" {
  var state = with_bia()
  send_all(edit state, "open p1")
  expect send(edit state, "show f2") == """
      f2/green/green   joined to s1/2  lit, -11.53 dBm
      f2/green/yellow  free
      f2/green/white   free
      f2/green/blue    free
      f2/green/red     free
      f2/green/violet  free
    OK cable f2 (1x6, 300 m, p1 to p2)
    """
  expect send(edit state, "show s1").lines()[0]
    == "  s1/in  joined to f1/green/green  lit, 2.27 dBm"
  expect send(edit state, "show ana").lines()[0] == "  ana  joined to s1/1  lit, -11.53 dBm"

  send_all(edit state, "cut s1/in")
  for part in ["s1", "f2"] { expect not send(edit state, "show {part}").contains("lit,") }
  expect send(edit state, "show f1").lines()[0] == "  f1/green/green    free  lit, 2.27 dBm"
}

test "two joined ends that both give out light are each shown with their own" {
  var state = with_s2("1:2")
  send_all(edit state, "open p1; join s1/2 s2/1")
  expect send(edit state, "show s1").lines()[2].ends_with("lit, -11.53 dBm")
  expect send(edit state, "show s2").lines()[1].ends_with("lit, -1.53 dBm")
}
