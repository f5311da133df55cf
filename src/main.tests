// These tests run the real main on a simulated network, disk and clock.
import random
import tasks
import server/scenarios { checkpoint, power_loss, set_disk_fault, start, send_sigterm, write_bytes }
import ./console { stale }
import ./protocol
import ./samples

with scenarios

fn with_server(scenario: fn()) {
  technicians = "TECHNICIANS=rui:the-secret-token-of-rui,eva:the-secret-token-of-eva"
  scenarios.run(main, settings: ["--listen", "127.0.0.1:8090", technicians], scenario)
}

// Sends a line on the named connection, which stays open. Returns the reply, which is empty if
// there wasn't one.
fn send(connection: Str, line: Str) -> Text {
  write_bytes(connection, "{line}\n", 10s).bytes().utf8_lossy().trim_end()
}

fn log_in(connection: Str, technician: Str) {
  reply = send(connection, "login the-secret-token-of-{technician}")
  expect reply == "OK splice console; begin with: login TOKEN\nOK hello, {technician}"
}

// Sends commands that are separated by semicolons, and expects each to be accepted.
fn send_all(connection: Str, script: Str) {
  for line in script.split(';') {
    expect last_line(send(connection, line.trim())).starts_with("OK")
  }
}

fn last_line(reply: Str) -> Text { reply.lines().last() else "" }

// The power fails, which ends every connection. Then the technician signs in on a new one.
fn restart_and_log_in(connection: Str, technician: Str) {
  power_loss()
  start([])
  log_in(connection, technician)
}

// Rui and Eva each send a bare `confirm`, in either order. Returns the last lines of the replies.
fn confirm_at_once() -> List<Text> {
  simulate(only: [], () => tasks.map(["rui", "eva"], who => last_line(send(who, "confirm"))))
}

// Each `set_up` signs Rui and Eva in, on connections of those names, and has Rui record a network.
fn set_up_by(script: Str) {
  for who in ["rui", "eva"] { log_in(who, who) }
  send_all("rui", script)
}

// Ana is on a splitter in the office.
fn set_up() {
  splitter = "open office; add port pon1 0; add splitter s1 1:8; join pon1 s1/in"
  set_up_by("{splitter}; add home ana 50; join ana s1/1; confirm")
}

// Bia is on that splitter too, at the end of the cable f1 in p1.
fn set_up_with_bia() {
  set_up()
  send_all("rui", "open office; add cable f1 p1 1x2 300; join s1/2 f1/1/1; open p1")
  send_all("rui", "add home bia 9; join bia f1/1/1; confirm")
}

// README.md's small network, with Ana and Bia.
fn set_up_street() {
  set_up_by("{samples.record_small_network}; {samples.record_bia}")
}

// ## Sessions

test "a new network has only the office" {
  with_server(() => {
    log_in("a", "rui")
    expect send("a", "boxes") == "  office\nOK 1 box"
  })
}

test "without a token, nothing is run and the connection is closed" {
  with_server(() => {
    for (line, refusal) in [
      ("boxes", "begin with: login TOKEN"),
      ("open the-secret-token-of-rui", "begin with: login TOKEN"),
      ("login guess", "wrong token"),
      ("login THE-SECRET-TOKEN-OF-RUI", "wrong token"),
    ] {
      reply = write_bytes(line, "{line}\nboxes\n", 1s)
      expect reply.bytes() == "OK splice console; begin with: login TOKEN\nERR {refusal}\n"
      expect reply.is_closed()
    }
  })
}

test "a technician can sign in from a phone that begins each line with a capital" {
  with_server(() => {
    expect last_line(send("phone", "Login the-secret-token-of-rui")) == "OK hello, rui"
  })
}

// The same words with capitals and blanks at random, though a token is left as it is.
fn retyped(line: Str, edit rng: random.Rng) -> Text {
  var typed = " ".repeat(rng.below(2))
  for word in line.words() {
    for letter in word.bytes {
      is_capital = rng.below(2) == 0 and not word.starts_with("the-secret-token")
      typed.push_char(Char(if is_capital { letter.upper_ascii() } else { letter }))
    }

    typed.add([" ", "  ", "\t"][rng.below(3)])
  }

  typed + "\r".repeat(rng.below(2))
}

test "every line of a session is accepted, whatever its capitals and blanks" {
  session = """
    login the-secret-token-of-rui; help; open office; add port pon1 0; add cable f1 p1 2x6 800
    add splitter s1 1:8; join pon1 s1/in; open p1; add home ana 9; suggest ana; connect ana; boxes
    show; show f1; cut f1/green/verde; remove ana; undo; undo 8; draft; trace ana; check
    confirm ana!; orders; order 1; open p1; add box p2 f1 9 f2; open p2; cut f1; join f1 f2
    length f1 10; abandon; quit
    """
  lines = session.split_in(ascii_set(";\n")).list()
  for (form, _) in protocol.usages {
    expect lines.any(line => line.words().first() == form.words().first())
  }

  seed = each(0..10)
  with_server(() => {
    var rng = random.new(seed)
    for line in lines {
      expect last_line(send("a", retyped(line, edit rng))).starts_with("OK")
    }
  })
}

test "a shutdown doesn't wait for an idle technician" {
  with_server(() => {
    log_in("a", "rui")
    since = checkpoint()
    send_sigterm()
    expect since.exit_codes() == [0]
    expect checkpoint().at - since.at < 1000
  })
}

test "a connection is closed after 30 minutes of silence, and not before" {
  with_server(() => {
    log_in("a", "rui")
    scenarios.wait(29m)
    expect send("a", "open office") == "OK office is open"
    scenarios.wait(31m)
    expect write_bytes("a", "", 1s).is_closed()
  })
}

test "a technician's connections share one draft, and its open box" {
  with_server(() => {
    set_up_street()
    log_in("phone", "rui")
    send_all("rui", "open p1")
    send_all("phone", "open p2")
    send_all("rui", "add home caio 60")
    expect send("phone", "draft")
      == "  in p2:\n    1. install home caio (60 m drop)\nOK 1 step; p2 is open"
  })
}

// ## Restarts

test "a draft outlives its connection, and a power failure" {
  with_server(() => {
    log_in("before", "rui")
    expect send("before", "open office") == "OK office is open"
    expect send("before", "add port pon1 3") == "OK step 1: install port pon1 (3.00 dBm)"
    expect send("before", "add port pon1 3") == "ERR there's already a part named pon1"
    goodbye = write_bytes("before", "quit\n", 1s)
    expect goodbye.bytes() == "OK bye\n" and goodbye.is_closed()

    restart_and_log_in("after", "rui")
    expect send("after", "draft").ends_with("OK 1 step; office is open")
  })
}

test "a drafted box outlives a power failure, and so do its stretches and cuts once it's recorded" {
  with_server(() => {
    set_up_with_bia()
    send_all("rui", "open office; add box p2 f1 120 f2; open p2; cut f1/1/2")
    lines = ["show", "show f1", "trace bia"]
    expected = lines.map(line => send("rui", line))
    for connection in ["drafted", "recorded"] {
      restart_and_log_in(connection, "rui")
      if connection == "recorded" { send_all(connection, "open p2") }
      expect lines.map(line => send(connection, line)) == expected
      if connection == "drafted" { send_all(connection, "confirm") }
    }
  })
}

test "a drafted correction outlives a power failure, and so does the new length once it's recorded" {
  with_server(() => {
    set_up()
    send_all("rui", "open office; length ana 1000")
    for connection in ["drafted", "recorded"] {
      restart_and_log_in(connection, "rui")
      trace = send(connection, "trace ana")
      expect trace.contains("1000 m drop") and trace.ends_with("OK ana: -11.55 dBm")
      if connection == "drafted" { send_all(connection, "confirm") }
    }
  })
}

// Rui drafts, and Eva records her work. The power fails after each.
fn expect_overtaken(draft: Str, work: Str, step: Int, reason: Str) {
  send_all("rui", draft)
  restart_and_log_in("eva again", "eva")
  send_all("eva again", "{work}; confirm")
  restart_and_log_in("rui again", "rui")
  for line in ["check", "confirm"] {
    expect send("rui again", line) == "ERR {stale(step, reason)}"
  }
}

test "a draft knows across restarts which of its boxes were new" {
  with_server(() => {
    set_up_street()
    draft = "open p1; add cable a p9 1x2 100"
    work = "open office; add cable b p9 1x2 9000"
    expect_overtaken(draft, work, 1, "there's already a box named p9")
  })
}

test "a draft knows across restarts which of its cuts are a path's" {
  with_server(() => {
    set_up_street()
    draft = "open p1; add box p3 f2 120 f3; confirm; open p3; add home caio 60; connect caio"
    work = "open p2; add splitter s2 1:8; join f3/green/yellow s2/in"
    expect_overtaken(draft, work, 3, "f2/green/yellow is now in use")
  })
}

test "a draft knows across restarts which parts its joins were meant for" {
  with_server(() => {
    set_up_street()
    draft = "open p1; add cable g p5 1x2 100; confirm; open p1; join s1/5 g/green/green"
    work = "open p1; remove g; add cable g {each("p5", "p6")} 1x2 100"
    expect_overtaken(draft, work, 1, "g has been replaced by another part")
  })
}

// ## Races

test "when two corrections at once would together leave a customer too weak, one needs her mark" {
  with_server(() => {
    set_up_with_bia()
    send_all("rui", "open p1; length f1 20000")
    send_all("eva", "open p1; length bia 20000")
    [refused, accepted] = confirm_at_once().sorted() else panic("there are two")
    expect refused == "ERR you have to name: bia!" and accepted.starts_with("OK order 3,")
  })
}

test "when two technicians take the same output at once, only one gets it" {
  with_server(() => {
    set_up()
    for who in ["rui", "eva"] {
      send_all(who, "open office; add home of-{who} 9; join of-{who} s1/2")
    }

    replies = confirm_at_once()
    expect replies.count(reply => reply.starts_with("OK order 2,")) == 1
    expect replies.count(reply => reply.starts_with("ERR step 2 no longer fits: s1/2 is")) == 1
  })
}

test "a draft that's confirmed and abandoned from three connections at once has just one fate" {
  with_server(() => {
    set_up()
    log_in("phone", "rui")
    log_in("tablet", "rui")
    send_all("rui", "open office; cut ana")
    requests = [("rui", "confirm ana!"), ("phone", "confirm ana!"), ("tablet", "abandon")]
    replies = simulate(
      only: [],
      () => tasks.map(requests, ((connection, line)) => last_line(send(connection, line))),
    )
    expect replies.count(reply => reply == "ERR you have no draft; open a box first") == 2

    if replies[2] == "OK draft abandoned" {
      expect last_line(send("eva", "trace ana")) == "OK ana: -11.22 dBm"
      expect last_line(send("eva", "orders")) == "OK 1 of 1 order"
    } else {
      expect replies.any(reply => reply.starts_with("OK order 2, by rui"))
      expect last_line(send("eva", "trace ana")) == "OK ana: dark; ana isn't joined in office"
      expect last_line(send("eva", "orders")) == "OK 2 of 2 orders"
    }
  })
}

test "when one technician cuts as another connects, the new customer isn't left dark unnamed" {
  with_server(() => {
    set_up()
    send_all("rui", "open office; cut pon1")
    send_all("eva", "open office; add home bia 9; join bia s1/2")
    (cutting, connecting) = simulate(
      only: [],
      () => tasks.all(
        () => last_line(send("rui", "confirm ana!")),
        () => last_line(send("eva", "confirm")),
      ),
    )
    [refused, accepted] = [cutting, connecting].sorted() else panic("there are two")
    expect refused == "ERR you have to name: bia!" and accepted.starts_with("OK order 2,")
  })
}

test "when one technician puts a box on a cable as another cuts it, the customer is still named" {
  with_server(() => {
    set_up_with_bia()
    send_all("rui", "open office; add box p2 f1 120 f2")
    send_all("eva", "open p1; cut bia")
    (boxing, cutting) = simulate(
      only: [],
      () => tasks.all(() => send("rui", "confirm"), () => send("eva", "confirm")),
    )
    expect last_line(boxing).starts_with("OK order 3,") and not boxing.contains("customers:")
    expect cutting == "  bia is disconnected\nERR you have to name: bia!"
      or cutting == "ERR {stale(1, "bia isn't joined to f1/green/green")}"

    restart_and_log_in("rui again", "rui")
    expect last_line(send("rui again", "trace bia")) == "OK bia: -11.42 dBm"
    send_all("rui again", "open p2")
    expect send("rui again", "show").count("0 of 2 free") == 2
  })
}

test "when one technician moves a customer as another cuts the new feed, she keeps her light" {
  with_server(() => {
    set_up()
    send_all("rui", "open office; add port pon2 0; add splitter s2 1:8; join pon2 s2/in; confirm")
    send_all("rui", "open office; cut ana; join ana s2/1")
    send_all("eva", "open office; cut s2/in")
    (moving, cutting) = simulate(
      only: [],
      () => tasks.all(() => send("rui", "confirm ana"), () => send("eva", "confirm")),
    )
    [refused, accepted] = [moving, cutting].sorted() else panic("there are two")
    expect refused == "  ana is disconnected\nERR you have to name: ana!"
    expect last_line(accepted).starts_with("OK order 3,")
    if refused == cutting { send_all("eva", "abandon") }  // or she'd see her own draft
    expect last_line(send("eva", "trace ana")) == "OK ana: -11.22 dBm"
  })
}

test "when two technicians give a new box the same name at once, only one gets it" {
  with_server(() => {
    set_up()
    for who in ["rui", "eva"] { send_all(who, "open office; add cable of-{who} p9 1x2 100") }
    [refused, accepted] = confirm_at_once().sorted() else panic("there are two")
    expect refused == "ERR {stale(1, "there's already a box named p9")}"
    expect accepted.starts_with("OK order 2,")
  })
}

// ## Refusals and faults

// `commands.run` has applied the steps by the time that it refuses, and the store discards them.
test "a refused confirmation and an abandoned draft leave nothing behind, even after a restart" {
  with_server(() => {
    set_up()
    send_all("eva", "open office")
    before = send("eva", "show s1")
    send_all("rui", "open office; cut ana; add home bia 9; join bia s1/1")
    expect send("rui", "confirm bia") == "  ana is disconnected\nERR you have to name: ana!"
    expect send("eva", "show s1") == before
    expect send("rui", "draft").ends_with("OK 3 steps; office is open")

    send_all("rui", "abandon")
    expect send("rui", "abandon") == "ERR you have no draft; open a box first"
    restart_and_log_in("eva again", "eva")
    expect send("eva again", "show s1") == before
    expect send("eva again", "trace bia") == "ERR there's no part named bia"
    expect send("eva again", "orders").ends_with("OK 1 of 1 order")
  })
}

test "a confirmation that can't be saved changes nothing, and can be sent again" {
  with_server(() => {
    set_up()
    send_all("rui", "open office; cut ana")
    set_disk_fault(:full)
    expect send("rui", "confirm ana!") == "ERR that couldn't be saved; try later"
    expect send("eva", "trace ana").ends_with("OK ana: -11.22 dBm")

    set_disk_fault(:ok)
    send_all("rui", "confirm ana!")
    expect send("eva", "trace ana").ends_with("OK ana: dark; ana isn't joined in office")
  })
}

// Has Rui move Ana to another output. `confirm` sends the confirmation, and returns its reply.
fn expect_all_or_nothing(confirm: fn() -> Text) {
  set_up()
  send_all("rui", "open office; cut ana; join ana s1/2")
  reply = confirm()

  // A save can outlast its connection, and the reads below mustn't fall on both sides of it.
  scenarios.wait(10s)
  log_in("rui again", "rui")
  log_in("eva again", "eva")
  route = send("eva again", "trace ana")
  order = send("eva again", "order 2")
  has_order = last_line(order).starts_with("OK")
  has_draft = last_line(send("rui again", "draft")) == "OK 2 steps; office is open"
  was_saved = route.contains("s1/2") and has_order and not has_draft
  was_dropped = route.contains("s1/1") and not has_order and has_draft
  expect was_saved or (was_dropped and not reply.contains("OK order"))
  if reply.contains("OK order") { expect order == reply }
}

// This runs many times, each with a different fault inside `simulate`: a crash, a power loss, a
// full disk or a failed sync, at each write and sync in turn.
test "whatever fails, a draft is recorded whole or not at all, and a confirmed one is kept" {
  with_server(() => expect_all_or_nothing(() => simulate(() => send("rui", "confirm ana"))))
}

test "a confirmation is recorded whole if its connection is reset while a slow disk saves it" {
  with_server(() => {
    expect_all_or_nothing(
      () => simulate(
        replay: "random_fault(step, 1), random_fault(step, 2), random_fault(step, 5), order(4268907648), dice(530356)",
        () => send("rui", "confirm ana"),
      )
    )
    expect send("eva again", "trace ana").contains("s1/2")
  })
}
