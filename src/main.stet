// TECHNICIANS=name:token,… splice --listen HOST:PORT [--data DIR]
//
// A console for planning fiber splices. README.md lists its commands.
import cli
import net
import system
import tasks
import server/config
import server/listener
import server/saved_state
import ./commands
import ./guarantees
import ./privacy
import ./state { database }
import ./talk

// There's only one path to the saved data and to a confirmation, so none can skip the claims on it.
claim never uses talk.respond except [talk.handle_connection]
claim never uses saved_state.Database.state except [talk.respond]
claim never uses saved_state.Database.change except [talk.respond]
claim never uses state.State.confirm except [commands.run]

data Options is cli.Cli {
  listen: net.Address,  // where technicians connect
  data: cli.File?,      // the folder that holds the network (data by default)
}

fn serve(address: net.Address, tokens: config.Tokens) {
  has_listened = listener.serve(
    address.host,
    address.port,
    talk.options,
    port => Console.line("listening on {address.line_with_port(port)}"),
    connection => talk.handle_connection(edit connection, tokens),
    talk.send_goodbye,
  )
  if not has_listened { tasks.quit(1) }
}

// The exit code is 2 for a bad setting, 3 if the data is in use, 4 if it's damaged, and 1 for any
// other failure.
fn main() {
  system.private_file_modes()  // so that this machine's other users can't read what it saves
  options = cli.read<Options>("splice")
  tokens = config.tokens_from_env("TECHNICIANS")
  data: Path = options.data?.path() else "data"
  with saved_state.Store = database.open_in(data, saved_state.Options {}) {
    database.upkeep().run(() => serve(options.listen, tokens))
  }
}
