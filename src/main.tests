// These tests run the real main on a simulated network, disk and clock.
import server/scenarios { write_bytes }

with scenarios

fn with_server(scenario: fn()) {
  scenarios.run(main, settings: ["--listen", "127.0.0.1:8090"], scenario)
}

// Sends a line on the named connection, which stays open. Returns the reply, which is empty if
// there wasn't one.
fn send(connection: Str, line: Str) -> Text {
  write_bytes(connection, "{line}\n", 10s).bytes().utf8_lossy().trim_end()
}

test "a new network has only the office" {
  with_server(() => { expect send("a", "boxes") == "  office\nOK 1 box" })
}
