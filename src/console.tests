// Helpers for tests that talk to the console without a server.
import ./commands
import ./protocol
import ./queries
import ./reply { Reply }
import ./state { State }

// Handles a line as talk.stet does. A refused command's edits are discarded.
pub fn send(edit state: State, line: Str, technician: Str = "rui") -> Text {
  var edited = copy state
  answer = respond(edit edited, technician, line) catch reason {
    return reply.refused(reason).trim_end()
  }

  state = edited
  answer.text().trim_end()
}

fn respond(edit state: State, technician: Str, line: Str) -> Reply {
  match protocol.parse(line) {
    :query(query) => queries.run(state, technician, query)
    :command(command) => commands.run(edit state, technician, command, Moment.epoch())
    :quit => panic("only a connection can quit")
  }
}

// Sends commands that are separated by semicolons, and expects each to be accepted.
pub fn send_all(edit state: State, script: Str, technician: Str = "rui") {
  for line in script.split(';') {
    answer = send(edit state, line, technician)
    if answer.lines().any(each => each.starts_with("ERR")) { panic("{line.trim()}: {answer}") }
  }
}

// ## Replies

// How `check` ends, before any names.
pub const go_ahead = "OK to go ahead: confirm"

// A reply with one space between words.
pub fn squeezed(reply: Str) -> Text { reply.words().list().join(" ") }

// `check` and `confirm` are both refused in these words, and nothing is recorded.
pub fn expect_refused(edit state: State, reason: Str, technician: Str = "rui") {
  orders = send(edit state, "orders")
  for line in ["check", "confirm", "confirm ana! bia! caio! davi!"] {
    expect send(edit state, line, technician) == "ERR {reason}"
  }

  expect send(edit state, "orders") == orders
}

pub fn expect_recorded(edit state: State, names: Str = "") {
  expect send(edit state, "confirm {names}").contains("\nOK order ")
}

pub fn stale(step: Int, reason: Str) -> Text {
  "step {step} no longer fits: {reason}; undo it or abandon the draft"
}
