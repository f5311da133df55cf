// Handles one connection. A reply is any number of indented lines, and then one line that begins
// with OK or ERR.
import net
import server/listener
import ./state { database }

const max_line_size = 256

pub const options: listener.Options = listener.Options {
  idle_timeout: 30m,  // A splice takes a while.
  request_read_timeout: 60s,
  shutdown_timeout: 4s,
  files_per_connection: 0,
}

pub fn handle_connection(edit connection: listener.Connection) {
  loop {
    connection.mark_idle()  // A shutdown doesn't wait for a connection that is between requests.
    line = connection.read_line(max_line_size)
    if line != "boxes" { return connection.send("ERR unknown command\n") }

    boxes = database.state().network.boxes()
    for box in boxes { connection.send("  {box}\n") }
    connection.send("OK {boxes.size.with_noun("box", "boxes")}\n")
  }
}

pub fn send_goodbye(socket: net.Conn, reason: listener.EndReason) {
  match reason {
    :full => _ = Net.write(socket, "ERR the server is full\n")
    :too_long => _ = Net.write(socket, "ERR that line is too long\n")
    :draining | :idle | :stopped(_) | :closed | :aborted => {}
  }
}
