// Tells real pairings from items that are simply popular.
//
// A combination is split into one item and the rest, in each possible way, and has to beat chance
// in all of them. So a real pair and a popular drink don't make a real triple.
import ./combination { Combination, ItemCount }
import ./evidence { Band, Bands, Evidence }
import ./fraction { Fraction, higher, Ratio }
import ./names { Name }
import ./order { Order }
import ./truth

part proofs/chance

// A rare combination is judged only on recent orders, where one party can give it a high lift.
const min_chosen = 30

// A band still mixes parties of different sizes, and with enough orders that effect is significant.
// In made-up chains it's usually a lift of under 1.2, and more where diners order very little.
const min_lift = fraction.of(14, 10)

// Chance gets this far in under one try in 250,000. It's strict because a table has tens of
// thousands of combinations, and each is a try.
const min_deviance = 25.0

pub data Verdict {
  expected: Fraction,  // How many judged orders would have had the combination by chance.
  lift: Fraction?,     // How many times that it was chosen, unless none were expected.
  is_pairing: Bool,
}

pub fn judge(evidence: Evidence, item_count: ItemCount) -> Verdict {
  // Deals and prompts alone never make a pairing.
  claim if evidence.chosen == 0 { not result.is_pairing }

  // README.md's three conditions are all needed, and they're enough.
  spec times = evidence.chosen - evidence.chosen_unjudged
  claim result.is_pairing
    == (times >= 30
      and result.lift is some(lift)
      and 10 * lift.value().top >= 14 * lift.value().bottom
      and is_beyond_luck(F64(times), result.expected.to_float()))

  // **Nothing is rounded,** so equal lifts are equal.
  spec by_chance = highest_by_chance(item_count, evidence.bands, item_count)
  claim result.expected.value() == by_chance
  claim (result.lift is none) == (by_chance.top == 0)
  claim if result.lift is some(lift) {
    lift.value() == Ratio { top: by_chance.bottom * times, bottom: by_chance.top }
  }

  expected = expected_by_chance(evidence.bands, item_count)
  chosen = evidence.chosen - evidence.chosen_unjudged
  lift = expected.inverse()?.times(chosen)
    else return Verdict { expected, lift: none, is_pairing: false }
  is_pairing = chosen >= min_chosen
    and not min_lift.is_above(lift)
    and deviance(F64(chosen), expected.to_float()) >= min_deviance
  Verdict { expected, lift, is_pairing }
}

pub fn lift_if_pairing(evidence: Evidence, item_count: ItemCount) -> Fraction? {
  claim if evidence.chosen == 0 { result is none }
  claim if judge(evidence, item_count) returns verdict {
    identical(result, if verdict.is_pairing { verdict.lift } else { none })
  }

  // This saves judging most of a table.
  if evidence.chosen < min_chosen { return none }
  verdict = judge(evidence, item_count)
  if verdict.is_pairing { verdict.lift } else { none }
}

// **A popular item makes no pairing,** however it got into the orders.
pub proof fn popularity_is_no_pairing(
  evidence: Evidence,
  orders: [Order],
  combination: Combination,
  item: Name,
) {
  require evidence.is_judged_on(orders, combination), combination.items().has(item)
  require truth.is_just_popular(orders, combination, item)
  claim if judge(evidence, combination.size()) returns verdict { not verdict.is_pairing }

  at = position_in(combination, item)
  margins_are_true(evidence.bands, orders, combination, item)
  chance_explains(orders, combination, item)
  enough_expected_is_no_pairing(evidence, at, combination.size())
}

// **Nor do single choices,** however many there are, if the item is just popular among the rest.
pub proof fn single_choices_are_no_pairing(
  evidence: Evidence,
  orders: [Order],
  combination: Combination,
  item: Name,
) {
  require evidence.is_judged_on(orders, combination), combination.items().has(item)
  require truth.is_just_popular(truth.with_two_choices(orders), combination, item)
  claim if judge(evidence, combination.size()) returns verdict { not verdict.is_pairing }

  rest_have_margins(evidence.bands, orders, combination, item)
  choices_are_kept(orders, combination)
  chance_explains(truth.with_two_choices(orders), combination, item)
  enough_expected_is_no_pairing(evidence, position_in(combination, item), combination.size())
}

// **Nor do large orders,** if the item is just popular within each size as it's judged, whether
// that's alone or joined to another.
pub proof fn size_is_no_pairing(
  evidence: Evidence,
  orders: [Order],
  combination: Combination,
  item: Name,
) {
  require evidence.is_judged_on(orders, combination), combination.items().has(item)
  require every band in 1..7 {
    truth.is_just_popular(truth.judged_together(orders, combination, band), combination, item)
  }

  claim if judge(evidence, combination.size()) returns verdict { not verdict.is_pairing }

  bands_explain(evidence.bands, orders, combination, item)
  enough_expected_is_no_pairing(evidence, position_in(combination, item), combination.size())
}

// Prompts and deals make some orders larger, which can crowd the rest into one band. So a pairing
// has to beat chance among all of the orders, and among all with two choices, as well as band by
// band among those.
fn expected_by_chance(bands: Bands, item_count: ItemCount) -> Fraction {
  claim result.value() == highest_by_chance(item_count, bands, item_count)

  (all_orders, with_choices) = (pooled(bands, 0), pooled(bands, 1))
  groups = joined(bands, item_count)
  var expected = fraction.of(0)
  for item in 0..item_count {
    invariant expected.value() == highest_by_chance(item, bands, item_count)

    var by_band = fraction.of(0)
    for group in groups[1..] { by_band = by_band.plus(expected_in(group, item, item_count)) }
    unbanded =
      higher(expected_in(all_orders, item, item_count), expected_in(with_choices, item, item_count))
    expected = higher(expected, higher(by_band, unbanded))
  }

  expected
}

// Orders with the whole combination count as smaller, which can leave them in a band with few
// others to compare with. If they're most of that band but not of the next one up, then large
// orders don't explain them, so the two bands are judged as one. The first band stays apart.
fn joined(bands: Bands, item_count: ItemCount) -> Bands {
  claim every at in 0..7 {
    every held in 0..8 {
      result[at][held] == in_group(bands, at, item_count, band => band[held])
    }
  }

  everything = (1 << item_count) - 1
  var groups = copy bands
  for at in 2..bands.size {
    // The bands before `at - 1` are final, and those from `at` on are untouched.
    invariant every each in 0..7 {
      every held in 0..8 {
        groups[each][held]
          == if each >= at or (each == at - 1 and joins_next(bands, each, item_count)) {
            bands[each][held]
          } else {
            in_group(bands, each, item_count, band => band[held])
          }
      }
    }

    (smaller, larger) = (bands[at - 1], bands[at])
    if 2 * smaller[everything] > smaller.sum() and 2 * larger[everything] < larger.sum() {
      groups[at] = added(smaller, larger)
      groups[at - 1] = [0; 8]
    }
  }

  groups
}

fn added(one: Band, other: Band) -> Band {
  claim every held in 0..8 { result[held] == one[held] + other[held] }

  var total = copy one
  for held, orders in other { total[held] += orders }
  total
}

type BandNumber = Int where 0 <= it < 7
type FirstBand = Int where 0 <= it <= 1

fn pooled(bands: Bands, first: FirstBand) -> Band {
  claim every held in 0..8 { result[held] == total_from(first, bands, band => band[held]) }

  var total: Band = [0; 8]
  for band in bands[first..] { total = added(total, band) }
  total
}

// How many of a band's orders would have had everything, if this item came without regard to the
// rest.
fn expected_in(band: Band, item: Int, item_count: ItemCount) -> Fraction {
  proved require 0 <= item < item_count
  claim result.value() == by_chance_in(band, item, item_count)

  (everything, item_bit) = ((1 << item_count) - 1, 1 << item)
  var judged = 0, with_item = 0
  for held, orders in band {
    judged += orders
    if (held & item_bit) != 0 { with_item += orders }
  }

  with_rest = band[everything] + band[everything - item_bit]
  if judged == 0 { fraction.of(0) } else { fraction.of(with_item, judged).times(with_rest) }
}

// The Poisson deviance. By Chernoff's bound, chance exceeds what's expected by this much with a
// probability of at most e^(-deviance / 2), however small the counts are.
fn deviance(observed: F64, expected: F64) -> F64 {
  2.0 * (observed * (observed / expected).ln() - (observed - expected))
}

// ## README.md's rules, for the claims

spec fn is_beyond_luck(chosen: F64, expected: F64) -> Bool {
  2.0 * (chosen * (chosen / expected).ln() - (chosen - expected)) >= 25.0
}

// The highest figure for any of the first so many items.
spec fn highest_by_chance(items: Int, bands: Bands, item_count: ItemCount) -> Ratio {
  opaque

  if items <= 0 { return Ratio { top: 0, bottom: 1 } }
  item = items - 1
  unbanded =
    by_chance_from(0, bands, item, item_count).or_higher(by_chance_from(1, bands, item, item_count))
  highest_by_chance(item, bands, item_count)
    .or_higher(by_chance_band_by_band(bands, item, item_count).or_higher(unbanded))
}

// A figure's total over a band and any that joins it, or 0 if the band itself joins the next.
spec fn in_group(
  bands: Bands,
  at: BandNumber,
  item_count: ItemCount,
  figure: fn(Band) -> Int,
) -> Int {
  if joins_next(bands, at, item_count) { return 0 }
  figure(bands[at]) + if joins_next(bands, at - 1, item_count) { figure(bands[at - 1]) } else { 0 }
}

spec fn joins_next(bands: Bands, at: Int, item_count: ItemCount) -> Bool {
  whole = if item_count == 2 { 3 } else { 7 }
  1 <= at < 6
    and 2 * bands[at][whole] > orders_in(bands[at])
    and 2 * bands[at + 1][whole] < orders_in(bands[at + 1])
}

spec fn by_chance_band_by_band(bands: Bands, item: Int, item_count: ItemCount) -> Ratio {
  opaque

  by_chance_in_group(bands, 1, item, item_count)
    .plus(by_chance_in_group(bands, 2, item, item_count))
    .plus(by_chance_in_group(bands, 3, item, item_count))
    .plus(by_chance_in_group(bands, 4, item, item_count))
    .plus(by_chance_in_group(bands, 5, item, item_count))
    .plus(by_chance_in_group(bands, 6, item, item_count))
}

spec fn by_chance_in_group(
  bands: Bands,
  at: BandNumber,
  item: Int,
  item_count: ItemCount,
) -> Ratio {
  by_chance(
    in_group(bands, at, item_count, band => orders_with_item(band, item)),
    in_group(bands, at, item_count, band => orders_with_rest(band, item, item_count)),
    in_group(bands, at, item_count, band => orders_in(band)),
  )
}

spec fn by_chance_from(first: FirstBand, bands: Bands, item: Int, item_count: ItemCount) -> Ratio {
  by_chance(
    total_from(first, bands, band => orders_with_item(band, item)),
    total_from(first, bands, band => orders_with_rest(band, item, item_count)),
    total_from(first, bands, band => orders_in(band)),
  )
}

spec fn by_chance_in(band: Band, item: Int, item_count: ItemCount) -> Ratio {
  by_chance(orders_with_item(band, item), orders_with_rest(band, item, item_count), orders_in(band))
}

spec fn by_chance(with_item: Int, with_rest: Int, judged: Int) -> Ratio {
  if judged == 0 { return Ratio { top: 0, bottom: 1 } }
  Ratio { top: with_item * with_rest, bottom: judged }
}

spec fn total_from(first: FirstBand, bands: Bands, figure: fn(Band) -> Int) -> Int {
  (if first == 0 { figure(bands[0]) } else { 0 })
    + figure(bands[1])
    + figure(bands[2])
    + figure(bands[3])
    + figure(bands[4])
    + figure(bands[5])
    + figure(bands[6])
}

spec fn orders_in(band: Band) -> Int {
  band[0] + band[1] + band[2] + band[3] + band[4] + band[5] + band[6] + band[7]
}

spec fn orders_with_item(band: Band, item: Int) -> Int {
  match item {
    0 => band[1] + band[3] + band[5] + band[7]
    1 => band[2] + band[3] + band[6] + band[7]
    else => band[4] + band[5] + band[6] + band[7]
  }
}

spec fn orders_with_rest(band: Band, item: Int, item_count: ItemCount) -> Int {
  match (item_count, item) {
    (2, 0) => band[2] + band[3]
    (2, _) => band[1] + band[3]
    (_, 0) => band[6] + band[7]
    (_, 1) => band[5] + band[7]
    else => band[3] + band[7]
  }
}
