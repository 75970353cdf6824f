// Tells real pairings from items that are simply popular.
//
// A combination is split into one item and the rest, in each possible way, and has to beat chance
// in all of them. So a real pair and a popular drink don't make a real triple.
import ./combination { ItemCount }
import ./evidence { Band, Evidence }

const min_chosen = 5

// A band still mixes parties of different sizes, and with enough orders that effect is significant.
// In made-up chains it's usually a lift of under 1.2, and more where diners order very little.
const min_lift = 1.4

// Chance gets this far in under one try in 250,000. It's strict because a table has tens of
// thousands of combinations, and each is a try.
const min_deviance = 25.0

pub data Verdict {
  expected: F64,  // How many judged orders would have had the combination by chance.
  lift: F64?,     // How many times that it was chosen, unless none were expected.
  is_pairing: Bool,
}

pub fn judge(evidence: Evidence, item_count: ItemCount) -> Verdict {
  // Deals and prompts alone never make a pairing.
  claim if evidence.chosen == 0 { not result.is_pairing }

  // Prompts and deals make some orders larger, which can crowd the rest into one band. So a pairing
  // has to beat chance among all of the orders, as well as band by band.
  var pooled: Band = [0; 8]
  for band in evidence.bands {
    for held, orders in band { pooled[held] += orders }
  }

  var expected = 0.0
  for item in 0..item_count {
    by_band = evidence.bands.sum(band => expected_in(band, item, item_count))
    expected = max(expected, max(by_band, expected_in(pooled, item, item_count)))
  }

  if expected == 0.0 { return Verdict { expected, lift: none, is_pairing: false } }
  chosen = evidence.chosen - evidence.chosen_unjudged
  lift = F64(chosen) / expected
  is_pairing =
    chosen >= min_chosen and lift >= min_lift and deviance(F64(chosen), expected) >= min_deviance
  Verdict { expected, lift, is_pairing }
}

// How many of a band's orders would have had everything, if this item came without regard to the
// rest.
fn expected_in(band: Band, item: Int, item_count: ItemCount) -> F64 {
  (everything, item_bit) = ((1 << item_count) - 1, 1 << item)
  var judged = 0, with_item = 0
  for held, orders in band {
    judged += orders
    if (held & item_bit) != 0 { with_item += orders }
  }

  with_rest = band[everything] + band[everything - item_bit]
  if judged == 0 { 0.0 } else { F64(with_item) * F64(with_rest) / F64(judged) }
}

// The Poisson deviance. By Chernoff's bound, chance exceeds what's expected by this much with a
// probability of at most e^(-deviance / 2), however small the counts are.
fn deviance(observed: F64, expected: F64) -> F64 {
  2.0 * (observed * (observed / expected).ln() - (observed - expected))
}
