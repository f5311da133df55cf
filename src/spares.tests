import ./console { send, send_all }
import ./samples { small_network, with_p3 }
import ./state { State }

// Poles p1, p2 and p3 are in a row, and p1 has a lit 1:2 splitter. Ana waits at p3.
fn street(more: Str) -> State {
  var state = State()
  send_all(edit state, "open office; add port pon1 -5; add cable f1 p1 1x2 1000; join pon1 f1/1/1")
  send_all(edit state, "open p1; add splitter s1 1:2; join f1/1/1 s1/in; add cable f2 p2 1x2 1000")
  send_all(edit state, "open p2; add cable f3 p3 1x2 1000; open p3; add home ana 50; {more}")
  state
}

fn suggestion(more: Str) -> Text {
  var state = street(more)
  send(edit state, "suggest ana")
}

const no_path = "ERR no spare splitter output reaches ana with a usable level"

test "a path is suggested across boxes, and connect drafts it" {
  var state = street("confirm ana!")
  expect send(edit state, "suggest ana") == """
      in p1:
        1. join s1 output 1 to f2 green tube, green fiber
      in p2:
        2. join f2 green tube, green fiber to f3 green tube, green fiber
      in p3:
        3. join f3 green tube, green fiber to ana
    OK ana would get -10.77 dBm; to draft this: connect ana
    """
  send_all(edit state, "open p3; connect ana")
  expect send(edit state, "confirm").contains("ana is connected (-10.77 dBm)")
  expect send(edit state, "suggest ana") == "ERR ana is already joined to f3/green/green"
}

test "fibers that are already joined through a box save a join" {
  expect suggestion("open p2; join f2/1/2 f3/1/2").lines()[3]
    == "    2. join f3 green tube, yellow fiber to ana"
  expect suggestion("open p2; join f2/1/2 f3/1/2; open p1; join s1/2 f2/1/2").lines()[1]
    == "    1. join f3 green tube, yellow fiber to ana"
}

test "a customer's fiber isn't offered, even while it's dark" {
  expect suggestion("add home bia 9; join bia f3/1/1")
    .contains("f3 green tube, yellow fiber to ana")
  expect suggestion(
    "open p2; add home b 9; add home c 9; join b f3/1/1; join c f2/1/1; add home d 9; join d f2/1/2"
  ) == no_path
}

test "a near splitter that's too weak is passed over for a farther one" {
  weak = "open office; add port pon2 -10; add cable f4 p3 1x1 900; join pon2 f4/1/1; open p3"
  expect suggestion("{weak}; add splitter s2 1:16; join f4/1/1 s2/in")
    .contains("s2 output 1 to ana")
  expect suggestion("{weak}; add splitter s2 1:32; join f4/1/1 s2/in").contains("s1 output 1")
}

test "a dark splitter and a bare port aren't sources" {
  expect suggestion("open p1; cut s1/in; join f1/1/1 f2/1/1") == no_path
  expect suggestion("open p1; cut s1/in") == no_path
}

test "a way round with one more join is taken when the direct cable loses too much" {
  far = "open p1; add cable f4 p4 1x1 25000; open p3; add cable f5 p4 1x1 40000"
  detour = "add cable f6 p5 1x1 10; open p5; add cable f7 p4 1x1 10"
  path = suggestion("remove f3; {far}; {detour}")
  expect path.count(". join ") == 4 and path.contains("f6") and not path.contains("f5")
}

test "connect gives its joins the numbers that they have in the draft" {
  var state = street("show")
  expect send(edit state, "connect ana").lines()[1].starts_with("    9. join s1 output 1")
  expect send(edit state, "undo 9").starts_with("OK took out: join s1 output 1")
}

// The search adds up the losses for itself, so it has to agree with a trace to the last 0.01 dB.
test "a path that brings just -25 dBm is offered, and one that brings any less isn't" {
  for (meters, answer) in [(5_960, "OK ana would get -25.00 dBm;"), (5_980, no_path)] {
    var state = State()
    send_all(edit state, "open office; add port pon1 -4.20; add splitter s1 1:2; join pon1 s1/in")
    send_all(edit state, "add cable f1 p1 1x1 20000; open p1; add cable f2 p2 1x1 20000")
    send_all(edit state, "join f1/1/1 f2/1/1; open p2; add cable f3 p3 1x1 {meters}")
    send_all(edit state, "open p3; add home ana 1")
    expect send(edit state, "suggest ana").contains(answer)
  }
}

// ## Too much light

// Caio waits in the office, beside a 1:2 splitter on a port with this power.
fn with_s3(power: Str) -> State {
  var state = small_network()
  send_all(edit state, "open office; add port pon3 {power}; add splitter s3 1:2")
  send_all(edit state, "join pon3 s3/in; add home caio 45")
  state
}

test "a path begins at -8 dBm or less, however much the rest of it would lose" {
  var usable = with_s3("-4.20"), strong = with_s3("-4.19")
  expect send(edit usable, "suggest caio") == """
      in office:
        1. join s3 output 1 to caio
    OK caio would get -8.62 dBm; to draft this: connect caio
    """
  expect send(edit strong, "suggest caio") == """
      in p1:
        1. join s1 output 2 to f1 green tube, yellow fiber
      in office:
        2. join f1 green tube, yellow fiber to caio
    OK caio would get -12.88 dBm; to draft this: connect caio
    """

  send_all(edit strong, "open p1; cut s1/in")
  for line in ["suggest caio", "connect caio"] {
    expect send(edit strong, line)
      == "ERR no spare splitter output reaches caio with a usable level"
  }
}

test "a path may begin at the far end of a fiber whose splitter output is too strong" {
  var state = with_s3("-4.19")
  send_all(edit state, "join s3/1 f1/green/yellow; open p1; add home bia 60")
  expect send(edit state, "suggest bia") == """
      in p1:
        1. join f1 green tube, yellow fiber to bia
    OK bia would get -9.35 dBm; to draft this: connect bia
    """
}

// ## Uncut fibers

test "a path gets off a fiber by cutting it, and the next passes that box uncut" {
  var state = with_p3()
  send_all(edit state, "open p3; add home caio 60")
  expect send(edit state, "connect caio") == """
      in p1:
        2. join s1 output 3 to f2 green tube, yellow fiber
      in p3:
        3. cut f2 green tube, yellow fiber from f3 green tube, yellow fiber
        4. join f2 green tube, yellow fiber to caio
    OK drafted 1 cut and 2 joins; caio gets -12.31 dBm
    """

  send_all(edit state, "confirm; open p2; add home davi 60")
  expect send(edit state, "connect davi") == """
      in p1:
        2. join s1 output 4 to f2 green tube, white fiber
      in p2:
        3. join f3 green tube, white fiber to davi
    OK drafted 2 joins; davi gets -12.37 dBm
    """
}

test "a fiber that's already cut is chosen before one that needs a cut" {
  var state = with_p3()
  send_all(edit state, "open p3; add home caio 60; cut f2/green/red")
  expect send(edit state, "connect caio") == """
      in p1:
        3. join s1 output 3 to f2 green tube, red fiber
      in p3:
        4. join f2 green tube, red fiber to caio
    OK drafted 2 joins; caio gets -12.31 dBm
    """
}

test "a path may begin by cutting a lit fiber, but none that leads on to a splitter or a home" {
  var state = with_p3()
  send_all(edit state, "open p1; join s1/3 f2/green/yellow; open p3; add home caio 60")
  expect send(edit state, "suggest caio") == """
      in p3:
        1. cut f2 green tube, yellow fiber from f3 green tube, yellow fiber
        2. join f2 green tube, yellow fiber to caio
    OK caio would get -12.31 dBm; to draft this: connect caio
    """

  send_all(edit state, "open p2; add splitter s2 1:2; join f3/green/yellow s2/in")
  send_all(edit state, "add home davi 60; join f3/green/white davi")
  expect send(edit state, "suggest caio") == """
      in p1:
        1. join s1 output 4 to f2 green tube, blue fiber
      in p3:
        2. cut f2 green tube, blue fiber from f3 green tube, blue fiber
        3. join f2 green tube, blue fiber to caio
    OK caio would get -12.31 dBm; to draft this: connect caio
    """
}

test "a path gets on and off a fiber in the middle of its cable" {
  // The boxes b1 and b2 are on f2, whose yellow fiber feeds the only spare outputs, in b1.
  lit = "open p1; add box b1 f2 200 g1; open b1; add box b2 g1 200 g2; cut f2/1/2"
  var state = street("{lit}; add splitter s2 1:2; join f2/1/2 s2/in; open p1; join s1/1 f2/1/2")
  send_all(edit state, "add home x 1; join s1/2 x; open b2; add home bia 50")
  expect send(edit state, "suggest bia").contains("join s2 output 1 to g1 green tube, yellow fiber")

  send_all(edit state, "open b1; add home y 1; join y g1/1/2")
  expect send(edit state, "suggest bia") == """
      in b1:
        1. cut g1 green tube, green fiber from f2 green tube, green fiber
        2. join s2 output 1 to g1 green tube, green fiber
      in b2:
        3. cut g1 green tube, green fiber from g2 green tube, green fiber
        4. join g1 green tube, green fiber to bia
    OK bia would get -14.01 dBm; to draft this: connect bia
    """
}

test "a join may need both of its ends cut, and the one nearer the splitter is cut first" {
  // The green fiber is lit, and the yellow one goes on to Ana's box. They can meet only in b1.
  var state = street("open p2; join f2/1/2 f3/1/2; open p1; join s1/1 f2/1/1; add home x 1")
  send_all(edit state, "join s1/2 x; add box b1 f2 200 g1")
  send_all(edit state, "open p3; add home y 1; join y f3/1/1")
  expect send(edit state, "suggest ana") == """
      in b1:
        1. cut f2 green tube, green fiber from g1 green tube, green fiber
        2. cut g1 green tube, yellow fiber from f2 green tube, yellow fiber
        3. join f2 green tube, green fiber to g1 green tube, yellow fiber
      in p3:
        4. join f3 green tube, yellow fiber to ana
    OK ana would get -10.87 dBm; to draft this: connect ana
    """
}

test "of two fibers that stop in the same boxes, the one that loses less is cut" {
  var state = street("open p2; add cable f4 p3 1x2 200; join f2/1/1 f3/1/1; join f2/1/2 f4/1/2")
  send_all(edit state, "open p1; add box b1 f2 200 g1")
  send_all(edit state, "open p3; add splitter s2 1:2; open office; add port pon2 -5")
  send_all(edit state, "add cable f5 p3 1x1 200; join pon2 f5/1/1; open p3; join f5/1/1 s2/in")
  send_all(edit state, "open b1; add home bia 50; open p1; cut s1/in")
  expect send(edit state, "suggest bia").contains("join s2 output 1 to f4 green tube, yellow fiber")
}

test "a ring, a port's fiber and a dark splitter's aren't cut" {
  boxed = "open p1; add box b1 f2 200 g1; open b1; add home bia 50; open p1"
  for script in [
    "join f2/1/1 f2/1/2; open p2; join g1/1/1 g1/1/2",
    "join f1/1/2 f2/1/1; add home x 1; join x f2/1/2; open office; add port p -9; join p f1/1/2",
    "open p2; add splitter s2 1:2; join s2/1 g1/1/1; join s2/2 g1/1/2",
  ] {
    var state = street("{boxed}; {script}")
    expect send(edit state, "suggest bia").starts_with("ERR no spare")
  }
}

test "a path begins at an uncut end only if that's -8 dBm or less" {
  for (meters, answer) in [(2_000, "OK bia would get -8.62 dBm;"), (1_970, "ERR no spare")] {
    var state = State()
    send_all(edit state, "open office; add port pon1 -3.40; add splitter s1 1:2; join pon1 s1/in")
    send_all(edit state, "add cable f1 p1 1x1 9000; join s1/1 f1/1/1; add box b1 f1 {meters} g1")
    send_all(edit state, "open b1; add home bia 50")
    expect send(edit state, "suggest bia").contains(answer)
  }
}
