// together --listen HOST:PORT
//
// Collects kiosk orders, and reports what gets ordered together. README.md has the protocol.
import cli
import net
import system
import tasks
import server/listener
import server/saved_state
import ./access
import ./state { database }
import ./talk

data Options is cli.Cli {
  listen: net.Address,  // where kiosks and planners connect
}

// The exit code is 2 for a bad setting, 3 if the data is in use, 4 if it's damaged, and 1 for any
// other failure.
fn main() {
  system.private_file_modes()  // so that this machine's other users can't read what it saves
  Options { listen: address } = cli.read<Options>("together")
  tokens = access.read_tokens()
  with saved_state.Store = database.open() {
    database.upkeep().run(() => {
      has_listened = listener.serve(
        address.host,
        address.port,
        talk.options,
        port => Console.line("listening on {address.line_with_port(port)}"),
        connection => talk.handle_connection(edit connection, tokens),
        talk.send_goodbye,
      )
      if not has_listened { tasks.quit(1) }
    })
  }
}
