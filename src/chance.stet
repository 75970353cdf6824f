// Tells real pairings from items that are simply popular.
//
// A combination is split into one item and the rest, in each possible way, and has to beat chance
// in all of them. So a real pair and a popular drink don't make a real triple.
import arrays
import ./combination { Combination, ItemCount }
import ./evidence { Band, Bands, Evidence }
import ./fraction { Fraction, higher, Ratio }
import ./names { Name }
import ./order { Order }
import ./truth

part proofs/chance

// A rare combination is judged only on recent orders, where one party can give it a high lift.
const min_chosen = 30

// A band still mixes parties of different sizes, and with enough orders that effect is significant.
// In made-up chains it's usually a lift of under 1.2, and more where diners order very little.
const min_lift = fraction.of(14, 10)

// Chance gets this far in under one try in 250,000. It's strict because a table has tens of
// thousands of combinations, and each is a try.
const min_deviance = 25.0

pub data Verdict {
  expected: Fraction,  // How many judged orders would have had the combination by chance.
  lift: Fraction?,     // How many times that it was chosen, unless none were expected.
  is_pairing: Bool,
}

pub fn judge(evidence: Evidence, item_count: ItemCount) -> Verdict {
  // Deals and prompts alone never make a pairing.
  claim if evidence.chosen == 0 { not result.is_pairing }

  // README.md's three conditions are all needed, and they're enough.
  spec times = evidence.chosen - evidence.chosen_unjudged
  claim result.is_pairing
    == (times >= 30
      and result.lift is some(lift)
      and 10 * lift.value().top >= 14 * lift.value().bottom
      and is_beyond_luck(F64(times), result.expected.to_float()))

  // **Nothing is rounded,** so equal lifts are equal.
  spec by_chance = highest_by_chance(item_count, evidence.bands, item_count)
  claim result.expected.value() == by_chance
  claim (result.lift is none) == (by_chance.top == 0)
  claim if result.lift is some(lift) {
    lift.value() == Ratio { top: by_chance.bottom * times, bottom: by_chance.top }
  }

  expected = expected_by_chance(evidence.bands, item_count)
  chosen = evidence.chosen - evidence.chosen_unjudged
  lift = expected.inverse()?.times(chosen)
    else return Verdict { expected, lift: none, is_pairing: false }
  is_pairing = chosen >= min_chosen
    and not min_lift.is_above(lift)
    and deviance(F64(chosen), expected.to_float()) >= min_deviance
  Verdict { expected, lift, is_pairing }
}

pub fn lift_if_pairing(evidence: Evidence, item_count: ItemCount) -> Fraction? {
  claim if evidence.chosen == 0 { result is none }
  claim if judge(evidence, item_count) returns verdict {
    identical(result, if verdict.is_pairing { verdict.lift } else { none })
  }

  // This saves judging most of a table.
  if evidence.chosen < min_chosen { return none }
  verdict = judge(evidence, item_count)
  if verdict.is_pairing { verdict.lift } else { none }
}

// **A popular item makes no pairing,** however it got into the orders.
pub proof fn popularity_is_no_pairing(
  evidence: Evidence,
  orders: [Order],
  combination: Combination,
  item: Name,
) {
  require evidence.is_judged_on(orders, combination), combination.items().has(item)
  require truth.is_just_popular(orders, combination, item)
  claim if judge(evidence, combination.size()) returns verdict { not verdict.is_pairing }

  range_explains(evidence.bands, orders, combination, item, 0)
  enough_expected_is_no_pairing(evidence, position_in(combination, item), combination.size())
}

// **Nor do single choices,** however many there are, if the item is just popular among the rest.
pub proof fn single_choices_are_no_pairing(
  evidence: Evidence,
  orders: [Order],
  combination: Combination,
  item: Name,
) {
  require evidence.is_judged_on(orders, combination), combination.items().has(item)
  require truth.is_just_popular(truth.with_two_choices(orders), combination, item)
  claim if judge(evidence, combination.size()) returns verdict { not verdict.is_pairing }

  range_explains(evidence.bands, orders, combination, item, 1)
  enough_expected_is_no_pairing(evidence, position_in(combination, item), combination.size())
}

// **Nor do large orders,** if the item is just popular within each size as it's judged, whether
// that's alone or joined to another.
pub proof fn size_is_no_pairing(
  evidence: Evidence,
  orders: [Order],
  combination: Combination,
  item: Name,
) {
  require evidence.is_judged_on(orders, combination), combination.items().has(item)
  require every band in 1..7 {
    truth.is_just_popular(truth.judged_together(orders, combination, band), combination, item)
  }

  claim if judge(evidence, combination.size()) returns verdict { not verdict.is_pairing }

  bands_explain(evidence.bands, orders, combination, item)
  enough_expected_is_no_pairing(evidence, position_in(combination, item), combination.size())
}

fn expected_by_chance(bands: Bands, item_count: ItemCount) -> Fraction {
  claim result.value() == highest_by_chance(item_count, bands, item_count)

  var expected = fraction.of(0)
  for item in 0..item_count {
    invariant expected.value() == highest_by_chance(item, bands, item_count)

    expected = higher(expected, expected_for(item, bands, item_count))
  }

  expected
}

// How many orders would have had everything, if this item came without regard to the rest. That
// depends on which orders are compared, so it's the highest figure for any of README.md's ways.
fn expected_for(item: Int, bands: Bands, item_count: ItemCount) -> Fraction {
  proved require 0 <= item < item_count
  claim result.value() == by_chance_for(item, bands, item_count)

  margins = arrays.map(bands, band => margins_of(band, item, item_count))
  [one_choice, to_3, to_5, to_8, to_12, to_18, largest] = margins
  among_all = expected_by_size([total([one_choice, to_3, to_5]), to_8, to_12, to_18, largest])
  higher(expected_by_size(margins[1..]), among_all)
}

// A size's edge can cut through one diner's orders, leaving those with an optional item on one side
// and those without on the other. So the sizes are compared one by one, and also in two lots, the
// smaller and the larger, for each place where parties might begin. The last lot is all of them.
fn expected_by_size(sizes: [Margins]) -> Fraction {
  claim result.value() == by_chance_by_size(sizes)

  var one_by_one = fraction.of(0), in_two = fraction.of(0), start = 0
  for at in 0..sizes.size {
    invariant one_by_one.value() == by_chance_one_by_one(sizes, at)
    invariant in_two.value() == by_chance_in_two(sizes, at)
    invariant start == at - Int(joins_next(sizes, at - 1))

    end = at + 1
    if end < sizes.size and are_one_size(sizes[at], sizes[end]) { continue }
    one_by_one = one_by_one.plus(expected_in(sizes[start..end]))
    in_two = higher(in_two, expected_in(sizes[..end]).plus(expected_in(sizes[end..])))
    start = end
  }

  higher(one_by_one, in_two)
}

// Orders with the whole combination count as smaller, which can leave them in a size with few
// others to compare with. If they're most of that size but not of the next one up, then large
// orders don't explain them, so the two are judged as one.
fn are_one_size(smaller: Margins, larger: Margins) -> Bool {
  2 * smaller.with_all > smaller.judged and 2 * larger.with_all < larger.judged
}

// How many orders there were, and how many had one item, the rest of the combination, and both.
data Margins { judged: Int, with_item: Int, with_rest: Int, with_all: Int }

fn margins_of(band: Band, item: Int, item_count: ItemCount) -> Margins {
  proved require 0 <= item < item_count
  claim result == margins_in(band, item, item_count)

  (everything, item_bit) = ((1 << item_count) - 1, 1 << item)
  var judged = 0, with_item = 0
  for held, orders in band {
    judged += orders
    if (held & item_bit) != 0 { with_item += orders }
  }

  with_all = band[everything]
  Margins { judged, with_item, with_rest: with_all + band[everything - item_bit], with_all }
}

fn total(parts: [Margins]) -> Margins {
  Margins {
    judged: parts.sum(part => part.judged),
    with_item: parts.sum(part => part.with_item),
    with_rest: parts.sum(part => part.with_rest),
    with_all: parts.sum(part => part.with_all),
  }
}

// What chance expects of these orders, taken together.
fn expected_in(parts: [Margins]) -> Fraction {
  claim result.value() == by_chance_in(parts)

  Margins { judged, with_item, with_rest, .. } = total(parts)
  if judged == 0 { fraction.of(0) } else { fraction.of(with_item, judged).times(with_rest) }
}

// The Poisson deviance. By Chernoff's bound, chance exceeds what's expected by this much with a
// probability of at most e^(-deviance / 2), however small the counts are.
fn deviance(observed: F64, expected: F64) -> F64 {
  2.0 * (observed * (observed / expected).ln() - (observed - expected))
}

// ## README.md's rules, for the claims

spec fn is_beyond_luck(chosen: F64, expected: F64) -> Bool {
  2.0 * (chosen * (chosen / expected).ln() - (chosen - expected)) >= 25.0
}

spec fn nothing() -> Ratio { Ratio { top: 0, bottom: 1 } }

// The highest figure for any of the first so many items.
spec fn highest_by_chance(items: Int, bands: Bands, item_count: ItemCount) -> Ratio {
  opaque

  if items <= 0 { return nothing() }
  highest_by_chance(items - 1, bands, item_count)
    .or_higher(by_chance_for(items - 1, bands, item_count))
}

spec fn by_chance_for(item: Int, bands: Bands, item_count: ItemCount) -> Ratio {
  opaque

  each = margins_by_band(bands, item, item_count)
  up_to_five = together(together(each[0], each[1]), each[2])
  by_chance_by_size(each[1..]).or_higher(by_chance_by_size([up_to_five] + each[3..]))
}

spec fn by_chance_by_size(sizes: [Margins]) -> Ratio {
  opaque

  by_chance_one_by_one(sizes, sizes.size).or_higher(by_chance_in_two(sizes, sizes.size))
}

// The total for the first so many sizes. One that joins the next is counted with it.
spec fn by_chance_one_by_one(sizes: [Margins], count: Int) -> Ratio {
  opaque

  if count <= 0 or count > sizes.size { return nothing() }
  (last, earlier) = (count - 1, by_chance_one_by_one(sizes, count - 1))
  if joins_next(sizes, last) { return earlier }
  earlier.plus(by_chance_in(sizes[last - Int(joins_next(sizes, last - 1))..count]))
}

// The highest figure for a split after any of the first so many sizes, unless it joins the next.
spec fn by_chance_in_two(sizes: [Margins], count: Int) -> Ratio {
  opaque

  if count <= 0 or count > sizes.size { return nothing() }
  earlier = by_chance_in_two(sizes, count - 1)
  if joins_next(sizes, count - 1) { return earlier }
  earlier.or_higher(by_chance_in(sizes[..count]).plus(by_chance_in(sizes[count..])))
}

spec fn joins_next(sizes: [Margins], at: Int) -> Bool {
  0 <= at < sizes.size - 1
    and 2 * sizes[at].with_all > sizes[at].judged
    and 2 * sizes[at + 1].with_all < sizes[at + 1].judged
}

spec fn by_chance_in(parts: [Margins]) -> Ratio {
  opaque

  by_chance(
    parts.sum(part => part.with_item),
    parts.sum(part => part.with_rest),
    parts.sum(part => part.judged),
  )
}

spec fn by_chance(with_item: Int, with_rest: Int, judged: Int) -> Ratio {
  if judged == 0 { nothing() } else { Ratio { top: with_item * with_rest, bottom: judged } }
}

spec fn together(one: Margins, other: Margins) -> Margins {
  require one.is_small() and other.is_small()

  Margins {
    judged: one.judged + other.judged,
    with_item: one.with_item + other.with_item,
    with_rest: one.with_rest + other.with_rest,
    with_all: one.with_all + other.with_all,
  }
}

spec fn Margins.is_small(self) -> Bool {
  0 <= @judged < 1 << 61
    and 0 <= @with_item < 1 << 61
    and 0 <= @with_rest < 1 << 61
    and 0 <= @with_all < 1 << 61
}

spec fn margins_by_band(bands: Bands, item: Int, item_count: ItemCount) -> [Margins] {
  bands.map(band => margins_in(band, item, item_count))
}

spec fn margins_in(band: Band, item: Int, item_count: ItemCount) -> Margins {
  Margins {
    judged: band[0] + band[1] + band[2] + band[3] + band[4] + band[5] + band[6] + band[7],
    with_item: match item {
      0 => band[1] + band[3] + band[5] + band[7]
      1 => band[2] + band[3] + band[6] + band[7]
      else => band[4] + band[5] + band[6] + band[7]
    },
    with_rest: match (item_count, item) {
      (2, 0) => band[2] + band[3]
      (2, _) => band[1] + band[3]
      (_, 0) => band[6] + band[7]
      (_, 1) => band[5] + band[7]
      else => band[3] + band[7]
    },
    with_all: if item_count == 2 { band[3] } else { band[7] },
  }
}
