test "a kiosk's malformed request is told why" {
  for (line, rejection) in [
    ("", Rejection.bad_request),
    ("MENU", Rejection.bad_request),
    ("OFF 1 pie cola", Rejection.bad_request),
    ("ORDER 1 12:00", Rejection.bad_request),
    ("ORDER 1 24:00 pie", Rejection.bad_time),
    ("ORDER 1 12:60 pie", Rejection.bad_time),
    ("ORDER 1 ab:00 pie", Rejection.bad_time),
    ("ORDER 1 9:00 pie", Rejection.bad_time),
    ("ORDER 1 pie cola", Rejection.bad_time),
    ("ORDER 1 12:00 pie*0", Rejection.bad_number),
    ("ORDER 1 12:00 pie*", Rejection.bad_number),
    ("ORDER 1 12:00 pie:free", Rejection.bad_source),
    ("ORDER 1 12:00 :deal", Rejection.bad_name),
    ("SKIP 0", Rejection.bad_number),
    ("SKIP -1", Rejection.bad_number),
    ("SKIP 99999999999999999999", Rejection.bad_number),
    ("MENU pie cola", Rejection.bad_number),
    ("SUGGEST 12:00", Rejection.bad_request),
    ("SUGGEST 12:00 fish", Rejection.bad_number),
    ("SUGGEST 12:00 3 Fish", Rejection.bad_name),
    ("SUGGEST 12:00 3 fish*0", Rejection.bad_number),
    ("SUGGEST 12:00 3 fish:free", Rejection.bad_source),
    ("ON 1 crème", Rejection.bad_name),
    ("ON 1 a-name-that-is-just-over-forty-bytes-long", Rejection.bad_name),
  ] {
    expect rejection_of(line) == rejection
  }
}

expect parse_kiosk_request(concat(["ON 1 pi", [0xff]])) fails :bad_request

fn rejection_of(line: Str) -> Rejection? {
  _ = parse_kiosk_request(line) catch reason { return reason }
  none
}

test "an order's lines may have a quantity and a source" {
  lines: List<Line> = [
    Line { item: "burger", source: :chosen },
    Line { item: "cola", source: :deal },
    Line { item: "pie", source: :prompt },
  ]
  expect parse_kiosk_request("ORDER 7 12:30 burger*2 cola*3:deal pie:prompt")
    == :event(7, :order(:lunch, lines))
}

type Minute = Int where 0 <= it <= 59
type Quantity = Int where it >= 1

// A line of an order, and how the kiosk chose to write it.
data Written { item: Name, source: Source, quantity: Quantity?, spells_out_chosen: Bool }

fn Written.text(self) -> Text {
  quantity = if @quantity is some(n) { "*{n}" } else { "" }
  source = if @source is :chosen and not @spells_out_chosen { "" } else { ":{@source.name}" }
  "{@item}{quantity}{source}"
}

test "any well-formed order is read as it was written" (
  number: EventNumber,
  hour: Hour,
  minute: Minute,
  first: Written,
  others: List<Written>,
) {
  written = [first] + others
  text = "ORDER {number} {hour.zero_pad(2)}:{minute.zero_pad(2)} {written.map(line => line.text()).join(" ")}"
  lines = written.map(line => Line { item: line.item, source: line.source })
  expect parse_kiosk_request(text) == :event(number, :order(daypart.at(hour), lines))
}

test "any well-formed change of menu is read as it was written" (
  number: EventNumber,
  item: Name,
  items: List<Name>,
) {
  expect parse_kiosk_request("ON {number} {item}") == :event(number, :change_menu(:turn_on(item)))
  expect parse_kiosk_request("OFF {number} {item}") == :event(number, :change_menu(:turn_off(item)))
  expect parse_kiosk_request("MENU {number} {items.join(" ")}")
    == :event(number, :change_menu(:replace(Set.of(items))))
}

test "a name may have 40 bytes, and any of its characters" {
  name = "abcdefghijklmnopqrstuvwxyz0123456789-_xx"
  expect parse_kiosk_request("ON 1 {name}") is :event(1, :change_menu(:turn_on(item)))
    and item == name
  expect rejection_of("ON 1 {name}x") == :bad_name
  expect rejection_of("ON 1 a{each("+", "*", ":", "=", "A")}b") == :bad_name
}

test "each time of day runs up to the start of the next" {
  for (first, last, name) in [
    ("05:00", "10:59", "breakfast"),
    ("11:00", "13:59", "lunch"),
    ("14:00", "16:59", "afternoon"),
    ("17:00", "21:59", "dinner"),
    ("22:00", "23:59", "late"),
    ("00:00", "04:59", "late"),
  ] {
    expect parse_time(first).name == name and parse_time(last).name == name
  }
}

test "a planner's malformed setting is told why" {
  for (line, rejection) in [
    ("SIDE slaw", Rejection.bad_request),
    ("SIDE slaw maybe", Rejection.bad_request),
    ("SIDE slaw yes please", Rejection.bad_request),
    ("SIDE Slaw yes", Rejection.bad_name),
    ("SIDE slaw+fish no", Rejection.bad_name),
    ("SIDES lunch", Rejection.bad_request),
    ("RULE lunch fish+slaw", Rejection.bad_request),
    ("RULE brunch fish+slaw ban", Rejection.bad_daypart),
    ("RULE lunch fish+fish ban", Rejection.bad_combination),
    ("RULE lunch a+b+c+d auto", Rejection.bad_combination),
    ("RULE lunch fish+ keep", Rejection.bad_name),
    ("RULES", Rejection.bad_request),
    ("RULES brunch", Rejection.bad_daypart),
  ] {
    expect planner_rejection_of(line) == rejection
  }
}

test "a planner's malformed question about the whole day is told why" {
  for (line, rejection) in [
    ("TOP all pairings 5 pie", Rejection.bad_listing),
    ("TOP all pairings 0", Rejection.bad_listing),
    ("TOP all best 5", Rejection.bad_listing),
    ("TOP all pairings", Rejection.bad_request),
    ("TOP all deals 10001", Rejection.bad_number),
    ("TOP all deals 5 Pie", Rejection.bad_name),
    ("COUNT all pie+", Rejection.bad_name),
    ("STATUS all day", Rejection.bad_request),
    ("STATUS All", Rejection.bad_daypart),
  ] {
    expect planner_rejection_of(line) == rejection
  }
}

test "a line with several mistakes gets one error" {
  for (line, rejection) in [
    ("TOP brunch best 0", Rejection.bad_listing),
    ("TOP all pairings 0 Pie", Rejection.bad_listing),
    ("TOP brunch pairings 0", Rejection.bad_number),
    ("TOP brunch pairings 5 Pie", Rejection.bad_name),
    ("COUNT brunch pie", Rejection.bad_combination),
    ("RULE brunch pie maybe", Rejection.bad_request),
    ("RULE brunch pie ban", Rejection.bad_daypart),
  ] {
    expect planner_rejection_of(line) == rejection
  }

  for (line, rejection) in [
    ("ORDER 0 25:00 Pie", Rejection.bad_time),
    ("SUGGEST 25:00 0 Pie", Rejection.bad_time),
    ("ORDER 0 12:00 Pie", Rejection.bad_name),
    ("SUGGEST 12:00 0 Pie", Rejection.bad_number),
  ] {
    expect rejection_of(line) == rejection
  }
}

fn planner_rejection_of(line: Str) -> Rejection? {
  _ = parse_planner_request(line) catch reason { return reason }
  none
}
