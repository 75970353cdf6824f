// Plays kiosks and planners, for the tests in main.tests. Each connection goes by a name.
import tasks
import server/scenarios { write_bytes }

pub const north_token = "north-0123456789abcdef"
pub const south_token = "south-0123456789abcdef"
pub const planner_token = "planner-0123456789abcdef"

// ## Any client

// Sends lines on the connection, which stays open. Returns the reply, which is empty if there
// wasn't one.
pub fn send(connection: Str, lines: Str) -> Text {
  write_bytes(connection, "{lines}\n", 10s).bytes().utf8_lossy().trim_end()
}

pub fn send_at_once(requests: [(Text, Text)]) -> List<Text> {
  tasks.map(requests, ((connection, lines)) => send(connection, lines))
}

pub fn expect_lines(connection: Str, request: Str, lines: [Text]) {
  expect send(connection, request) == (["OK {lines.size}"] + lines).join("\n")
}

pub fn expect_closed_with(connection: Str, lines: Str, reason: Str) {
  reply = write_bytes(connection, "{lines}\n", 10s)
  expect reply.bytes().utf8_lossy() == "ERR {reason}\n"
  expect reply.is_closed()
}

pub fn expect_replaced(connection: Str, lines: Str) {
  expect_closed_with(connection, lines, "replaced")
}

// Returns the number in the reply to a kiosk's greeting.
pub fn number_in(reply: Str) -> Int {
  reply.strip_prefix("OK ")?.to_int() else panic("the reply was {reply}")
}

// ## Kiosks

pub const full_menu = "beans burger chicken coffee cola cookie fish fries meal1 muffin pie "
  + "rings sauce shake slaw sundae toy water wrap"

// A kiosk that numbers its own events.
pub data Kiosk { connection: Text, last_event: Int }

// Signs a new kiosk of north's in, on a connection with its name, and sends its menu as event 1.
pub fn open_kiosk(name: Str, menu: Str = full_menu) -> Kiosk {
  expect send(name, "KIOSK {name} {north_token}") == "OK 0"
  var kiosk = Kiosk { connection: name, last_event: 0 }
  kiosk.save("MENU", [menu])
  kiosk
}

// Sends an event of this kind for each of the texts, without waiting in between, and expects each
// to be saved under the next number.
pub fn Kiosk.save(edit self, command: Str, texts: [Text]) {
  numbers = List.filled_by(texts.size, at => @last_event + 1 + at)
  events = List.filled_by(texts.size, at => "{command} {numbers[at]} {texts[at]}")
  expect send(@connection, events.join("\n")) == numbers.map(n => "OK {n} saved").join("\n")
  @last_event += texts.size
}

// Sends so many rounds of the orders.
pub fn Kiosk.send_orders(edit self, rounds: Size, round: [Text], time: Str = "12:00") {
  @save("ORDER", List.filled_by(rounds * round.size, at => "{time} {round[at % round.size]}"))
}

// Checks that nothing else has used up a number, by using the next.
pub fn Kiosk.expect_next_number_is_free(edit self) { @save("SKIP", [""]) }

pub fn Kiosk.expect_suggestions(self, basket: Str, lines: [Text]) {
  expect_lines(@connection, "SUGGEST 12:00 3 {basket}", lines)
}

// ## Planners

pub fn open_planner(connection: Str) { expect send(connection, "PLANNER {planner_token}") == "OK" }

// Sends all of the changes without waiting in between, and expects each to be confirmed.
pub fn change(connection: Str, changes: [Text]) {
  expect send(connection, changes.join("\n")).lines() == changes.map(_ => "OK 0")
}

pub fn name_sides(connection: Str, items: [Text]) {
  change(connection, items.map(item => "SIDE {item} yes"))
}

// Asks a question with a one-line answer, on a connection of its own.
pub fn ask(query: Str) -> Text {
  reply = send("planner", "PLANNER {planner_token}\n{query}")
  scenarios.close("planner")
  reply.strip_prefix("OK\nOK 1\n") else panic("the reply was {reply}")
}

// Returns the combination's `count` and `error` at lunch.
pub fn count_of(combination: Str) -> Text {
  ask("COUNT lunch {combination}").words().list()[1..3].join(" ")
}
