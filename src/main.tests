// These tests run the real main on a simulated network, disk and clock.
import server/scenarios { checkpoint, power_loss, start, send_sigterm, write_bytes }

with scenarios

fn with_server(scenario: fn()) {
  technicians = "TECHNICIANS=rui:the-secret-token-of-rui,eva:the-secret-token-of-eva"
  scenarios.run(main, settings: ["--listen", "127.0.0.1:8090", technicians], scenario)
}

// Sends a line on the named connection, which stays open. Returns the reply, which is empty if
// there wasn't one.
fn send(connection: Str, line: Str) -> Text {
  write_bytes(connection, "{line}\n", 10s).bytes().utf8_lossy().trim_end()
}

fn log_in(connection: Str, technician: Str) {
  reply = send(connection, "login the-secret-token-of-{technician}")
  expect reply == "OK splice console; begin with: login TOKEN\nOK hello, {technician}"
}

test "a new network has only the office" {
  with_server(() => {
    log_in("a", "rui")
    expect send("a", "boxes") == "  office\nOK 1 box"
  })
}

test "without a token, nothing is run and the connection is closed" {
  with_server(() => {
    for (line, refusal) in [("boxes", "begin with: login TOKEN"), ("login guess", "wrong token")] {
      reply = write_bytes(line, "{line}\nboxes\n", 1s)
      expect reply.bytes() == "OK splice console; begin with: login TOKEN\nERR {refusal}\n"
      expect reply.is_closed()
    }
  })
}

test "a shutdown doesn't wait for an idle technician" {
  with_server(() => {
    log_in("a", "rui")
    since = checkpoint()
    send_sigterm()
    expect since.exit_codes() == [0]
    expect checkpoint().at - since.at < 1000
  })
}

test "a draft outlives its connection, and a power failure" {
  with_server(() => {
    log_in("before", "rui")
    expect send("before", "open office") == "OK office is open"
    expect send("before", "add port pon1 3") == "OK step 1: install port pon1 (3.00 dBm)"
    expect send("before", "add port pon1 3") == "ERR there's already a part named pon1"
    goodbye = write_bytes("before", "quit\n", 1s)
    expect goodbye.bytes() == "OK bye\n" and goodbye.is_closed()

    power_loss()
    start([])
    log_in("after", "rui")
    expect send("after", "draft").ends_with("OK 1 step; office is open")
  })
}
