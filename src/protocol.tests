test "a malformed event is told why" {
  for (line, rejection) in [
    ("", Rejection.bad_request),
    ("MENU", Rejection.bad_request),
    ("OFF 1 pie cola", Rejection.bad_request),
    ("ORDER 1 12:00", Rejection.bad_request),
    ("ORDER 1 24:00 pie", Rejection.bad_time),
    ("ORDER 1 12:60 pie", Rejection.bad_time),
    ("ORDER 1 9:00 pie", Rejection.bad_time),
    ("ORDER 1 pie cola", Rejection.bad_time),
    ("ORDER 1 12:00 pie*0", Rejection.bad_number),
    ("ORDER 1 12:00 pie*", Rejection.bad_number),
    ("ORDER 1 12:00 pie:free", Rejection.bad_source),
    ("ORDER 1 12:00 :deal", Rejection.bad_name),
    ("SKIP 0", Rejection.bad_number),
    ("SKIP -1", Rejection.bad_number),
    ("SKIP 99999999999999999999", Rejection.bad_number),
    ("MENU pie cola", Rejection.bad_number),
    ("ON 1 crème", Rejection.bad_name),
    ("ON 1 a-name-that-is-just-over-forty-bytes-long", Rejection.bad_name),
  ] {
    expect rejection_of(line) == rejection
  }
}

fn rejection_of(line: Str) -> Rejection? {
  _ = parse_event(line) catch reason { return reason }
  none
}

test "an order's lines may have a quantity and a source" {
  lines: List<Line> = [
    Line { item: "burger", source: :chosen },
    Line { item: "cola", source: :deal },
    Line { item: "pie", source: :prompt },
  ]
  expect parse_event("ORDER 7 12:30 burger*2 cola*3:deal pie:prompt") == (7, :order(:lunch, lines))
}

test "each time of day runs up to the start of the next" {
  for (first, last, name) in [
    ("05:00", "10:59", "breakfast"),
    ("11:00", "13:59", "lunch"),
    ("14:00", "16:59", "afternoon"),
    ("17:00", "21:59", "dinner"),
    ("22:00", "23:59", "late"),
    ("00:00", "04:59", "late"),
  ] {
    expect parse_time(first).name == name and parse_time(last).name == name
  }
}
