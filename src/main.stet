// together --listen HOST:PORT [--bucket N] [--capacity N]
//
// Collects kiosk orders, and reports what gets ordered together. PROTOCOL.md lists the requests.
import cli
import net
import system
import tasks
import server/listener
import server/saved_state
import ./access
import ./state { database }
import ./summary { Bucket, Capacity, Limits }
import ./talk

data Options is cli.Cli {
  listen: net.Address,          // where kiosks and planners connect
  bucket: Bucket = 1_000,       // a count may be short by one for each this many orders
  capacity: Capacity = 50_000,  // the most combinations to keep for each time of day
}

// The exit code is 2 for a bad setting, 3 if the data is in use, 4 if it's damaged, and 1 for any
// other failure.
fn main() {
  system.private_file_modes()  // so that this machine's other users can't read what it saves
  Options { listen: address, bucket, capacity } = cli.read<Options>("together")
  tokens = access.read_tokens()
  with saved_state.Store = database.open() {
    database.upkeep().run(() => {
      has_listened = listener.serve(
        address.host,
        address.port,
        talk.options,
        port => Console.line("listening on {address.line_with_port(port)}"),
        connection => talk.handle_connection(edit connection, tokens, Limits { bucket, capacity }),
        talk.send_goodbye,
      )
      if not has_listened { tasks.quit(1) }
    })
  }
}
