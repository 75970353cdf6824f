test "a malformed event is told why" {
  for (line, rejection) in [
    ("", Rejection.bad_request),
    ("MENU", Rejection.bad_request),
    ("OFF 1 pie cola", Rejection.bad_request),
    ("SKIP 0", Rejection.bad_number),
    ("SKIP -1", Rejection.bad_number),
    ("SKIP 99999999999999999999", Rejection.bad_number),
    ("MENU pie cola", Rejection.bad_number),
    ("ON 1 crème", Rejection.bad_name),
    ("ON 1 a-name-that-is-just-over-forty-bytes-long", Rejection.bad_name),
  ] {
    expect rejection_of(line) == rejection
  }
}

fn rejection_of(line: Str) -> Rejection? {
  _ = parse_event(line) catch reason { return reason }
  none
}
