fn pair(both: Size, first: Size, second: Size, judged: Size) -> Evidence {
  splits = [Split { item: first, rest: second }, Split { item: second, rest: first }, Split {}]
  Evidence { offered: judged, judged, chosen: both, splits }
}

test "the statistic matches one that was worked out by hand" {
  // 2 * (30 ln(30/20) + 10 ln(10/20) + 20 ln(20/30) + 40 ln(40/30))
  evidence = pair(30, 40, 50, 100)
  expect g_statistic(evidence, evidence.splits[0]).to_fixed(3) == "17.261"
  expect expected(evidence) == 20.0 and lift(evidence) == 1.5
}

test "the same lift is a pairing only once there's enough evidence" {
  expect not is_pairing(pair(30, 40, 50, 100), 2)
  expect is_pairing(pair(60, 80, 100, 200), 2)
  expect not is_pairing(pair(4, 4, 4, 1_000_000), 2)
  expect is_pairing(pair(5, 5, 5, 1_000_000), 2)
}

test "popular items, and items that avoid each other, aren't pairings" {
  expect not is_pairing(pair(7_200, 8_000, 9_000, 10_000), 2)
  expect not is_pairing(pair(100, 5_000, 5_000, 10_000), 2)
  expect not is_pairing(pair(500, 500, 500, 500), 2)
}

test "a real pair with a popular item isn't a real triple" {
  // Burger and fries always go together, and half of all orders have cola.
  with_pair = Split { item: 1_000, rest: 500 }
  splits = [with_pair, Split { item: 5_000, rest: 1_000 }, with_pair]
  evidence = Evidence { offered: 10_000, judged: 10_000, chosen: 500, splits }
  expect not is_pairing(evidence, 3)
  expect lift(evidence) == 1.0
}

test "there's no lift without evidence, and huge counts don't overflow" {
  expect lift(Evidence {}) is none and lift(pair(0, 0, 5, 10)) is none
  expect is_pairing(pair(1 << 50, 1 << 51, 1 << 51, 1 << 54), 2)
}
