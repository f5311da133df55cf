// Handles one connection. A reply is any number of indented lines, and then one line that begins
// with OK or ERR.
import net
import server/auth_throttle
import server/config
import server/listener
import ./state { database }

const max_login_size = 512
const max_line_size = 256

pub const options: listener.Options = listener.Options {
  request_read_timeout: 60s,
  shutdown_timeout: 4s,
  files_per_connection: 0,
}

pub fn handle_connection(edit connection: listener.Connection, tokens: config.Tokens) {
  technician = sign_in(edit connection, tokens) else return
  connection.idle_timeout = 30m  // A splice takes a while.
  connection.send("OK hello, {technician}\n")
  loop {
    connection.mark_idle()  // A shutdown doesn't wait for a connection that is between requests.
    line = connection.read_line(max_line_size)
    if line != "boxes" {
      connection.send("ERR unknown command\n")
      continue
    }

    boxes = database.state().network.boxes()
    for box in boxes { connection.send("  {box}\n") }
    connection.send("OK {boxes.size.with_noun("box", "boxes")}\n")
  }
}

// Returns the technician's name. A client gets one try, so one that speaks some other protocol
// never reaches a command.
fn sign_in(edit connection: listener.Connection, tokens: config.Tokens) -> Text? {
  connection.send("OK splice console; begin with: login TOKEN\n")
  connection.mark_idle()
  line = connection.read_line(max_login_size).utf8_lossy()
  ["login", token] = line.words().list() else {
    connection.send("ERR begin with: login TOKEN\n")
    return none
  }

  match auth_throttle.verify_token_text(connection.socket, token, tokens) {
    :valid(name) => return name
    :invalid => connection.send("ERR wrong token\n")
    :try_later => connection.send("ERR too many wrong tokens; try later\n")
  }

  none
}

pub fn send_goodbye(socket: net.Conn, reason: listener.EndReason) {
  match reason {
    :full => _ = Net.write(socket, "ERR the server is full\n")
    :too_long => _ = Net.write(socket, "ERR that line is too long\n")
    :draining | :idle | :stopped(_) | :closed | :aborted => {}
  }
}
