// Handles one connection. A write gets its reply only once it's safely on disk, and a read sees
// only what's on disk.
import cores
import error
import net
import server/listener
import server/rules
import ./access { Tokens }
import ./protocol
import ./rejection { Rejection }
import ./report
import ./rulebook
import ./sides
import ./state { database, KioskId, State }
import ./summary { Limits }

const max_line_size = 1_024
const max_event_size = 65_536  // The largest menu fits.
const signed_in_idle_timeout = 1h

pub const options: listener.Options = listener.Options {
  request_read_timeout: 30s,
  shutdown_timeout: 4s,
  files_per_connection: 0,
  memory_per_connection: 4 * max_event_size,
}

pub fn handle_connection(edit connection: listener.Connection, tokens: Tokens, limits: Limits) {
  serve(edit connection, tokens, limits) catch e {
    match e {
      Rejection(reason) => send_rejection(edit connection, reason)
      error.Error(failure) => send_rejection(edit connection, log_failed_save(failure))
      listener.EndReason(reason) => fail reason
    }
  }
}

fn serve(edit connection: listener.Connection, tokens: Tokens, limits: Limits) {
  match protocol.parse_greeting(next_line(edit connection, max_line_size)) {
    :kiosk(name, token) => {
      restaurant = tokens.check_restaurant(connection.socket, token)
      serve_kiosk(edit connection, (restaurant, name), limits) catch Rejection.replaced {
        Log.line("kiosk {name} in {restaurant} was replaced, so two kiosks may share that name")
        fail Rejection.replaced
      }
    }
    :planner(token) => {
      tokens.check_planner(connection.socket, token)
      serve_planner(edit connection)
    }
  }
}

// Any failure ends the connection, since the events that follow can't be saved without this one.
fn serve_kiosk(edit connection: listener.Connection, kiosk: KioskId, limits: Limits) {
  (session, last_event) = database.change(rules.no_caller(), (state, _) => state.sign_in(kiosk))
  connection.idle_timeout = signed_in_idle_timeout
  connection.send("OK {last_event}\n")
  loop {
    request = protocol.parse_kiosk_request(next_line(edit connection, max_event_size))
    connection.flush()  // Earlier replies shouldn't wait for this one.
    match request {
      :event(number, event) => {
        receipt = database.change(rules.no_caller(), (state, _) => {
          state.receive(session, number, event, limits)
        })

        connection.send("OK {number} {receipt.name}\n")
      }
      :suggest(daypart, limit, basket) => {
        // This has all of the kiosk's earlier events, since each was on disk before its reply.
        state = database.state()
        best = cores.compute(() => state.suggest(session, daypart, limit, basket))
          else fail Rejection.try_later
        send_lines(edit connection, best.map(each => each.text()))
      }
    }
  }
}

fn serve_planner(edit connection: listener.Connection) {
  connection.idle_timeout = signed_in_idle_timeout
  connection.send("OK\n")
  loop {
    line = next_line(edit connection, max_line_size)
    connection.flush()
    lines = answer(line) catch reason {
      send_rejection(edit connection, reason)
      continue
    }

    send_lines(edit connection, lines)
  }
}

fn answer(line: [u8]) -> List<Text> {
  match protocol.parse_planner_request(line) {
    :query(query) => {
      state = database.state()  // This doesn't change, so a whole day is read as of one moment.

      // This visits the whole table, and kiosks shouldn't have to wait for that.
      cores.compute(() => report.answer(state.counts, query)) else fail Rejection.try_later
    }
    :set_side(item, is_side) => save(state => state.set_side(item, is_side))
    :list_sides => sides.list(database.state().sides)
    :set_rule(daypart, combination, change) =>
      save(state => state.set_rule(daypart, combination, change))
    :list_rules(daypart) => rulebook.list(database.state().rulebook(daypart).value)
  }
}

// Makes a planner's change, and returns its answer, which has no lines.
fn save(change: fn(edit State) fails Rejection) -> List<Text> {
  database.change(rules.no_caller(), (state, _) => change(edit state)) catch error.Error(failure) {
    fail log_failed_save(failure)
  }

  []
}

// Returns what the client is told.
fn log_failed_save(failure: error.Error) -> Rejection {
  Log.line("can't save a change: {failure}")
  :try_later
}

fn send_rejection(edit connection: listener.Connection, reason: Rejection) {
  connection.send("ERR {reason.name}\n")
}

fn send_lines(edit connection: listener.Connection, lines: [Text]) {
  connection.send("OK {lines.size}\n")
  for line in lines { connection.send("{line}\n") }
}

fn next_line(edit connection: listener.Connection, max_size: Int) -> List<u8> {
  connection.mark_idle()  // A shutdown doesn't wait for a connection that is between requests.
  connection.read_line(max_size)
}

pub fn send_goodbye(socket: net.Conn, reason: listener.EndReason) {
  match reason {
    :full => _ = Net.write(socket, "ERR try_later\n")
    :too_long => _ = Net.write(socket, "ERR too_long\n")
    :draining | :idle | :stopped(_) | :closed | :aborted => {}
  }
}
