// Helpers for tests that talk to the console without a server.
import ./commands
import ./protocol
import ./queries
import ./reply { Reply }
import ./state { State }

// Handles a line as talk.stet does. A refused command's edits are discarded.
pub fn send(edit state: State, line: Str, technician: Str = "rui") -> Text {
  var edited = copy state
  answer = respond(edit edited, technician, line) catch reason {
    return reply.refused(reason).trim_end()
  }

  state = edited
  answer.text().trim_end()
}

fn respond(edit state: State, technician: Str, line: Str) -> Reply {
  match protocol.parse(line) {
    :query(query) => queries.run(state, technician, query)
    :command(command) => commands.run(edit state, technician, command, Moment.epoch())
    :quit => panic("only a connection can quit")
  }
}

// Sends commands that are separated by semicolons, and expects each to be accepted.
pub fn send_all(edit state: State, script: Str, technician: Str = "rui") {
  for line in script.split(';') {
    answer = send(edit state, line, technician)
    if answer.lines().any(each => each.starts_with("ERR")) { panic("{line.trim()}: {answer}") }
  }
}
