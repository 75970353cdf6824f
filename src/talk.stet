// Handles one connection. A write gets its reply only once it's safely on disk.
import error
import net
import server/listener
import server/rules
import ./access { Tokens }
import ./protocol
import ./rejection { Rejection }
import ./state { database }

const max_greeting_size = 1_024

pub const options: listener.Options = listener.Options {
  request_read_timeout: 30s,
  shutdown_timeout: 4s,
  files_per_connection: 0,
}

pub fn handle_connection(edit connection: listener.Connection, tokens: Tokens) {
  serve(edit connection, tokens) catch e {
    match e {
      Rejection(reason) => connection.send("ERR {reason.name}\n")
      error.Error(failure) => {
        Log.line("can't save a change: {failure}")
        connection.send("ERR try_later\n")
      }
      listener.EndReason(reason) => fail reason
    }
  }
}

fn serve(edit connection: listener.Connection, tokens: Tokens) {
  match protocol.parse_greeting(next_line(edit connection, max_greeting_size)) {
    :kiosk(name, token) => {
      kiosk = (tokens.check_restaurant(connection.socket, token), name)
      last_event = database.change(rules.no_caller(), (state, _) => state.admit(kiosk))
      connection.send("OK {last_event}\n")
    }
  }
}

fn next_line(edit connection: listener.Connection, max_size: Int) -> List<u8> {
  connection.mark_idle()  // A shutdown doesn't wait for a connection that is between requests.
  connection.read_line(max_size)
}

pub fn send_goodbye(socket: net.Conn, reason: listener.EndReason) {
  match reason {
    :full => _ = Net.write(socket, "ERR try_later\n")
    :too_long => _ = Net.write(socket, "ERR too_long\n")
    :draining | :idle | :stopped(_) | :closed | :aborted => {}
  }
}
