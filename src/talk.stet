// Handles one connection.
import cores
import error
import net
import server/auth_throttle
import server/config
import server/listener
import server/rules
import ./commands
import ./protocol
import ./queries
import ./refusal { Refusal }
import ./reply { Reply }
import ./state { database }

const max_login_size = 512
const max_line_size = 1 << 20  // Enough to name every customer.

pub const options: listener.Options = listener.Options {
  request_read_timeout: 60s,
  shutdown_timeout: 4s,
  files_per_connection: 0,
}

pub fn handle_connection(edit connection: listener.Connection, tokens: config.Tokens) {
  // Nothing is run before a sign-in, or under another technician's name.
  claim before respond(caller, _) { sign_in returned some(caller) }

  technician = sign_in(edit connection, tokens) else return
  connection.idle_timeout = 30m  // A splice takes a while.
  connection.send("OK hello, {technician}\n")
  loop {
    connection.mark_idle()  // A shutdown doesn't wait for a connection that is between requests.
    line = connection.read_line(max_line_size)
    answer = respond(technician, line) catch e {
      connection.send(match e {
        Refusal(reason) => reply.refused(reason)
        error.Error(failure) => report_unsaved(failure)
      })

      continue
    }

    connection.send((answer else return connection.send("OK bye\n")).text())
  }
}

// Returns none if the technician is leaving. A write gets its reply only once it's on disk.
fn respond(technician: Str, line: [u8]) -> Reply? {
  match protocol.parse(line) {
    :query(query) => {
      // Checking or searching a large network takes a while, and others are served meanwhile.
      state = database.state()
      cores.compute(() => queries.run(state, technician, query)) else fail Refusal.interrupted
    }
    :command(command) => database.change(
      rules.no_caller(),
      (state, tx) => commands.run(edit state, technician, command, tx.now),
    )
    :quit => none
  }
}

fn report_unsaved(failure: error.Error) -> Text {
  Log.line("can't save a change: {failure}")
  if failure.had_no_effect() { return "ERR that couldn't be saved; try later\n" }
  "ERR that may or may not have been saved; look before you try again\n"
}

// Returns the technician's name. A client gets one try, so one that speaks some other protocol
// never reaches a command.
fn sign_in(edit connection: listener.Connection, tokens: config.Tokens) -> Text? {
  claim if succeeds and result is some(name) {
    auth_throttle.verify_token_text returned :valid(name)
  }

  connection.send("OK splice console; begin with: login TOKEN\n")
  connection.mark_idle()
  token = protocol.parse_login(connection.read_line(max_login_size)) else {
    connection.send("ERR begin with: login TOKEN\n")
    return none
  }

  match auth_throttle.verify_token_text(connection.socket, token, tokens) {
    :valid(name) => return name
    :invalid => connection.send("ERR wrong token\n")
    :try_later => connection.send("ERR too many wrong tokens; try later\n")
  }

  none
}

pub fn send_goodbye(socket: net.Conn, reason: listener.EndReason) {
  match reason {
    :full => _ = Net.write(socket, "ERR the server is full\n")
    :too_long => _ = Net.write(socket, "ERR that line is too long\n")
    :draining | :idle | :stopped(_) | :closed | :aborted => {}
  }
}
