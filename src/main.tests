// These tests run the real main on a simulated network, disk and clock.
import server/scenarios { power_loss, start, write_bytes }

with scenarios

const north_token = "north-0123456789abcdef"
const south_token = "south-0123456789abcdef"

fn with_server(scenario: fn()) {
  scenarios.run(
    main,
    settings: [
      "KIOSK_TOKENS=north:{north_token},south:{south_token}",
      "--listen",
      "127.0.0.1:8090",
    ],
    scenario,
  )
}

// Sends lines on the named connection, which stays open. Returns the reply, which is empty if there
// wasn't one.
fn send(connection: Str, lines: Str) -> Text {
  write_bytes(connection, "{lines}\n", 10s).bytes().utf8_lossy().trim_end()
}

test "a kiosk signs in with its restaurant's token" {
  with_server(() => {
    expect send("a", "KIOSK door {north_token}") == "OK 0"
    expect send("b", "KIOSK door wrong-0123456789abcdef") == "ERR bad_token"
    expect send("c", "KIOSK Door {north_token}") == "ERR bad_name"
    expect send("d", "KIOSK door {"x".repeat(2_000)}") == "ERR too_long"
  })
}

test "a line that isn't a greeting closes the connection, and the lines after it aren't run" {
  with_server(() => {
    reply = write_bytes("stranger", "HELLO\nKIOSK door {north_token}\n", 1s)
    expect reply.bytes() == "ERR bad_request\n"
    expect reply.is_closed()
  })
}

test "a kiosk is told where to carry on after a power failure" {
  with_server(() => {
    expect send("a", "KIOSK door {north_token}") == "OK 0"
    expect send("a", "MENU 1 burger pie\nOFF 2 pie") == "OK 1 saved\nOK 2 saved"

    power_loss()
    start([])
    expect send("b", "KIOSK door {north_token}") == "OK 2"
    expect send("b", "OFF 2 pie\nON 3 pie") == "OK 2 repeat\nOK 3 saved"
    expect send("c", "KIOSK door {south_token}") == "OK 0"
  })
}

test "a rejected event closes the connection, and the events after it aren't saved" {
  with_server(() => {
    reply = write_bytes("a", "KIOSK door {north_token}\nMENU 1 Pie\nMENU 1 pie\n", 1s)
    expect reply.bytes() == "OK 0\nERR bad_name\n"
    expect reply.is_closed()
    expect send("b", "KIOSK door {north_token}") == "OK 0"
  })
}
