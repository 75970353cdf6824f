// These tests run the real main on a simulated network, disk and clock.
import server/scenarios { write_bytes }

with scenarios

const north_token = "north-0123456789abcdef"
const south_token = "south-0123456789abcdef"

fn with_server(scenario: fn()) {
  scenarios.run(
    main,
    settings: [
      "KIOSK_TOKENS=north:{north_token},south:{south_token}",
      "--listen",
      "127.0.0.1:8090",
    ],
    scenario,
  )
}

// Sends lines on the named connection, which stays open. Returns the reply, which is empty if there
// wasn't one.
fn send(connection: Str, lines: Str) -> Text {
  write_bytes(connection, "{lines}\n", 10s).bytes().utf8_lossy().trim_end()
}

test "a kiosk signs in with its restaurant's token" {
  with_server(() => {
    expect send("a", "KIOSK door {north_token}") == "OK 0"
    expect send("b", "KIOSK door wrong-0123456789abcdef") == "ERR bad_token"
    expect send("c", "KIOSK Door {north_token}") == "ERR bad_name"
    expect send("d", "KIOSK door {"x".repeat(2_000)}") == "ERR too_long"
  })
}

test "a line that isn't a greeting closes the connection, and the lines after it aren't run" {
  with_server(() => {
    reply = write_bytes("stranger", "HELLO\nKIOSK door {north_token}\n", 1s)
    expect reply.bytes() == "ERR bad_request\n"
    expect reply.is_closed()
  })
}
