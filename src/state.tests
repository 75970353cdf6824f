test "a restaurant that has used up its kiosk names keeps them, and doesn't shut out another" {
  var state = State {}
  for n in 0..256 { expect state.admit(("north", "k{n}")) == 0 }

  expect state.admit(("north", "one-more")) fails :too_many_kiosks
  expect state.admit(("north", "k7")) == 0
  expect state.admit(("south", "k7")) == 0
}

const door: KioskId = ("north", "door")

// Handles a line as talk.stet does, but without a disk.
fn State.send(edit self, kiosk: KioskId, line: Str) -> Receipt {
  _ = @admit(kiosk)
  (number, event) = protocol.parse_event(line)
  @receive(kiosk, number, event, Limits { bucket: 4, capacity: 100 })
}

fn State.items_at(self, kiosk: KioskId) -> Text {
  (@menus.get(kiosk) else panic("no menu")).keys().sorted().join(" ")
}

test "each kiosk has its own menu" {
  var state = State {}
  expect state.send(("south", "door"), "MENU 1 burger pie") == :saved
  for line in ["MENU 1 burger pie pie", "OFF 2 pie", "OFF 3 pie", "ON 4 cola", "ON 5 cola"] {
    expect state.send(door, line) == :saved
  }

  expect state.items_at(door) == "burger cola"
  expect state.items_at(("south", "door")) == "burger pie"
  expect state.send(door, "MENU 6") == :saved
  expect state.items_at(door) == ""
}

test "events are applied once, in order" {
  var state = State {}
  expect state.send(door, "MENU 1 burger pie") == :saved
  expect state.send(door, "OFF 2 pie") == :saved
  expect state.send(door, "MENU 1 burger pie") == :repeat
  expect state.send(door, "ON 4 cola") fails :gap
  expect state.send(door, "SKIP 3") == :saved
  expect state.items_at(door) == "burger"
  expect state.admit(door) == 3
}

test "a menu is sent whole at first, and has at most 1,000 items" {
  var state = State {}
  expect state.send(door, "ON 1 pie") fails :no_menu

  items = List.filled_by(1_000, n => "item{n}").join(" ")
  expect state.send(door, "MENU 1 {items} pie") fails :too_many_items
  expect state.send(door, "MENU 1 {items}") == :saved
  expect state.send(door, "ON 2 item7") == :saved
  expect state.send(door, "ON 3 pie") fails :too_many_items
}

test "an order comes after a menu, and counts once however often it's sent" {
  var state = State {}
  expect state.send(door, "ORDER 1 12:00 burger pie") fails :no_menu
  expect state.send(door, "MENU 1 burger pie") == :saved
  expect state.send(door, "ORDER 2 12:00 burger*3 pie pie*2") == :saved
  expect state.send(door, "ORDER 2 12:00 burger*3 pie pie*2") == :repeat
  expect state.counts.summary(:lunch).entries.map((key, entry) => "{key.text()} {entry.count}")
    == ["burger+pie 1"]
}
