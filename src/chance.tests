import ./bands { empty_bands }
import ./evidence { SavedBands }

fn pair_band(both: Size, first: Size, second: Size, judged: Size) -> BandCounts {
  [judged - first - second + both, first - both, second - both, both, 0, 0, 0, 0]
}

// The bands are of orders with two choices, from the smallest up. The rest are empty.
fn judge_bands(first_bands: [BandCounts], item_count: ItemCount) -> Verdict {
  var bands = empty_bands
  for at, band in first_bands { bands[Int(Band.to_3) + at] = band }
  chosen = bands.sum(band => band[(1 << item_count) - 1])
  judge(Evidence { chosen, bands: SavedBands(bands) }, item_count)
}

fn pair(both: Size, first: Size, second: Size, judged: Size) -> Verdict {
  judge_bands([pair_band(both, first, second, judged)], 2)
}

test "the figures match ones that were worked out by hand" {
  expect deviance(30.0, 20.0).to_fixed(3) == "4.328"  // 2 * (30 ln 1.5 - 10)
  verdict = pair(30, 40, 50, 100)
  expect verdict.expected.to_float() == 20.0 and verdict.lift?.to_float() == 1.5
  expect not verdict.is_pairing
}

test "the same lift is a pairing only once there's enough evidence" {
  expect not pair(150, 200, 250, 500).is_pairing
  expect pair(180, 240, 300, 600).is_pairing
  expect not pair(29, 29, 29, 1_000_000).is_pairing
  expect pair(30, 30, 30, 1_000_000).is_pairing
}

test "choices from before an upgrade don't count toward the 30" {
  var bands = empty_bands
  bands[Int(Band.to_3)] = pair_band(29, 29, 29, 1_000_000)
  expect not judge(
    Evidence { chosen: 129, chosen_unjudged: 100, bands: SavedBands(bands) },
    2,
  ).is_pairing
}

test "a slight lift isn't a pairing, however much evidence there is" {
  expect not pair(139_000, 1_000_000, 1_000_000, 10_000_000).is_pairing
  expect pair(141_000, 1_000_000, 1_000_000, 10_000_000).is_pairing
}

test "a lift of exactly 1.4 is a pairing, whatever the counts" {
  for both in 300..2_000 { expect pair(both, both, 5_000, 7_000).is_pairing }
}

test "the same trade over again has exactly the same lift" (counts: [[u16; 8]; 6], times: u16) {
  var once: [BandCounts; 6] = [[0; 8]; 6], again: [BandCounts; 6] = [[0; 8]; 6]
  for at, band in counts {
    for held, orders in band {
      once[at][held] = orders
      again[at][held] = Int(orders) * (1 + Int(times))
    }
  }

  match (judge_bands(once, 3).lift, judge_bands(again, 3).lift) {
    (some(one), some(other)) => expect not one.is_above(other) and not other.is_above(one)
    (one, other) => expect one is none and other is none
  }
}

test "popular items, and items that avoid each other, aren't pairings" {
  expect not pair(7_200, 8_000, 9_000, 10_000).is_pairing
  expect not pair(100, 5_000, 5_000, 10_000).is_pairing
  expect not pair(500, 500, 500, 500).is_pairing
}

test "an item that everyone chooses is in no pairing" (counts: [[u32; 8]; 6], position: u8) {
  item_bit = 1 << Int(position % 3)
  var bands: [BandCounts; 6] = [[0; 8]; 6]
  for at, band in counts {
    for choices, orders in band { bands[at][choices | item_bit] += Int(orders) }
  }

  expect not judge_bands(bands, 3).is_pairing
}

test "a real pair with a popular item isn't a real triple" {
  // Items 0 and 2 always go together, and half of all orders have item 1.
  verdict = judge_bands([[4_500, 0, 4_500, 0, 0, 500, 0, 500]], 3)
  expect verdict.lift?.to_float() == 1.0 and not verdict.is_pairing
}

test "items that are both commoner in large orders aren't a pairing" {
  (small, large) = (pair_band(90, 900, 900, 9_000), pair_band(250, 500, 500, 1_000))
  expect judge_bands([small, [0; 8], large], 2).lift?.to_float() == 1.0
  expect pair(340, 1_400, 1_400, 10_000).is_pairing  // These are the same orders, in one band.
}

test "a band is judged with the next if the combination is in most of it, and not of the next" {
  (most, half) = (pair_band(600, 600, 600, 1_000), pair_band(500, 500, 500, 1_000))
  few = pair_band(0, 0, 0, 1_000)
  expect judge_bands([most, few], 2).expected.to_float() == 180.0  // 600 * 600 / 2,000
  expect judge_bands([half, few], 2).expected.to_float() == 250.0
  expect judge_bands([most, half], 2).expected.to_float() == 360.0 + 250.0
  expect judge_bands([few, most], 2).expected.to_float() == 360.0
  expect judge_bands([most, [0; 8], few], 2).expected.to_float() == 360.0
}

test "an optional item that crosses a size's edge doesn't hide that parties take it more" {
  // Those who dine alone with the second item are a size up, unless they have the first too.
  (without, with_second) = (pair_band(100, 1_000, 100, 9_100), pair_band(0, 0, 900, 900))
  parties = pair_band(200, 500, 400, 1_000)
  expect not judge_bands([without, with_second, [0; 8], parties], 2).is_pairing
}

test "there's no lift without evidence, and huge counts don't overflow" {
  expect judge(Evidence {}, 2).lift is none and pair(0, 0, 5, 10).lift is none
  expect pair(1 << 50, 1 << 51, 1 << 51, 1 << 54).is_pairing
}
