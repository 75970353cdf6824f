// Tells real pairings from items that are simply popular.
//
// A combination is split into one item and the rest, in each possible way, and has to beat chance
// in all of them. So a real pair and a popular drink don't make a real triple.
import ./bands { Band, band_count, BandCounts, Bands, none_held }
import ./combination { Combination, ItemCount }
import ./evidence { Evidence }
import ./fraction { Fraction, higher, lower, Ratio }
import ./names { Name }
import ./order { Order }
import ./truth

part proofs/chance

// A rare combination is judged only on recent orders, where one party can give it a high lift.
const min_chosen = 30

// A band still mixes parties of different sizes, and with enough orders that effect is significant.
// In made-up chains it's usually a lift of under 1.2, and more where diners order very little.
const min_lift = fraction.of(14, 10)

// Chance gets this far in under one try in 250,000. It's strict because a table has tens of
// thousands of combinations, and each is a try.
const min_deviance = 25.0

pub data Verdict {
  expected: Fraction,  // How many judged orders would have had the combination by chance.
  lift: Fraction?,     // How many times that it was chosen, unless none were expected.
  is_pairing: Bool,
}

pub fn judge(evidence: Evidence, item_count: ItemCount) -> Verdict {
  // Deals and prompts alone never make a pairing.
  claim if evidence.chosen == 0 { not result.is_pairing }

  // PAIRINGS.md's three conditions are all needed, and they're enough.
  spec times = evidence.chosen - evidence.chosen_unjudged
  claim result.is_pairing
    == (times >= 30
      and result.lift is some(lift)
      and 10 * lift.value().top >= 14 * lift.value().bottom
      and is_beyond_luck(times, result.expected.value()))

  // **Nothing is rounded,** so equal lifts are equal.
  spec by_chance = highest_by_chance(item_count, evidence, item_count)
  claim result.expected.value() == by_chance
  claim (result.lift is none) == (by_chance.top == 0)
  claim if result.lift is some(lift) {
    lift.value().top == by_chance.bottom * times and lift.value().bottom == by_chance.top
  }

  expected = expected_by_chance(evidence, item_count)
  chosen = evidence.chosen - evidence.chosen_unjudged
  lift = expected.inverse()?.times(chosen)
    else return Verdict { expected, lift: none, is_pairing: false }
  is_pairing = chosen >= min_chosen
    and not min_lift.is_above(lift)
    and deviance(F64(chosen), F64(expected.in_millionths()) / 1e6) >= min_deviance
  Verdict { expected, lift, is_pairing }
}

pub fn lift_if_pairing(evidence: Evidence, item_count: ItemCount) -> Fraction? {
  claim if evidence.chosen == 0 { result is none }
  claim if result is some(lift) { is_pairing_at(evidence, item_count, lift.value()) }
  claim if judge(evidence, item_count) returns verdict {
    identical(result, if verdict.is_pairing { verdict.lift } else { none })
  }

  // Exact figures are slow to work out, and these two tests rule out most of a table.
  chosen = evidence.chosen - evidence.chosen_unjudged
  if chosen < min_chosen or is_plainly_just_popular(evidence, item_count) { return none }
  verdict = judge(evidence, item_count)
  if verdict.is_pairing { verdict.lift } else { none }
}

// Whether the lift is too low by the cheapest of the figures that a pairing has to beat. `judge`
// uses the highest, so its lift is no higher.
fn is_plainly_just_popular(evidence: Evidence, item_count: ItemCount) -> Bool {
  claim if result and judge(evidence, item_count) returns verdict { not verdict.is_pairing }

  // Any item will do. A pair's two give the same figure, and `judge` tries the rest of a triple's.
  item = 0
  expected = expected_in(Breakdown(evidence.bands.value, item, item_count).with_two_choices())
  chosen = evidence.chosen - evidence.chosen_unjudged
  lift = expected.inverse()?.times(chosen) else return false
  if not min_lift.is_above(lift) { return false }
  proof any_way_explains(evidence, item, item_count, chosen)
  proof enough_expected_is_no_pairing(evidence, item, item_count)
  true
}

// **A popular item makes no pairing,** however it got into the orders.
pub proof fn popularity_is_no_pairing(
  evidence: Evidence,
  orders: [Order],
  combination: Combination,
  item: Name,
) {
  require evidence.is_judged_on(orders, combination), combination.items().has(item)
  require truth.is_just_popular(orders, combination, item)
  claim if judge(evidence, combination.size()) returns verdict { not verdict.is_pairing }

  all_orders_explain(evidence, orders, combination, item)
  enough_expected_is_no_pairing(evidence, position_in(combination, item), combination.size())
}

// **Nor do single choices,** however many there are, if the item is just popular among the rest.
pub proof fn single_choices_are_no_pairing(
  evidence: Evidence,
  orders: [Order],
  combination: Combination,
  item: Name,
) {
  require evidence.is_judged_on(orders, combination), combination.items().has(item)
  require truth.is_just_popular(truth.with_two_choices(orders), combination, item)
  claim if judge(evidence, combination.size()) returns verdict { not verdict.is_pairing }

  two_choices_explain(evidence, orders, combination, item)
  enough_expected_is_no_pairing(evidence, position_in(combination, item), combination.size())
}

// **Nor do large orders,** if the item is just popular within each size as it's judged, whether
// that's alone or joined to another. The deal orders have two sizes of their own, and what's chosen
// with a deal's name is compared with other orders instead.
pub proof fn size_is_no_pairing(
  evidence: Evidence,
  orders: [Order],
  combination: Combination,
  item: Name,
) {
  require evidence.is_judged_on(orders, combination), combination.items().has(item)
  require evidence.chosen_in_deal_orders == 0
    or not names_a_deal(evidence.bands.value, combination.size())
  require every band in 1..9 {
    truth.is_just_popular(truth.judged_together(orders, combination, band), combination, item)
  }

  claim if judge(evidence, combination.size()) returns verdict { not verdict.is_pairing }

  bands_explain(evidence, orders, combination, item)
  enough_expected_is_no_pairing(evidence, position_in(combination, item), combination.size())
}

// **Nor do parties that are plainly larger.** The orders are split by how many items they really
// have, at the top of one size, and the item is just popular on each side of that.
pub proof fn parties_are_no_pairing(
  evidence: Evidence,
  orders: [Order],
  combination: Combination,
  item: Name,
  band: Int,
) {
  require evidence.is_judged_on(orders, combination), combination.items().has(item)
  require 1 <= band <= 5, not truth.thins_out_after(orders, combination, band)
  require truth.times_chosen_in_deal_orders(orders, combination) == 0

  spec most = [3, 5, 8, 12, 18][band - 1]
  spec meals = truth.in_bands(orders, combination, 1, 6)

  require every order in orders {
    not (order.holds(combination) and order.items.size == most + 1)
  }

  require truth.is_just_popular(meals.filter(order => order.items.size <= most), combination, item)
  require truth.is_just_popular(meals.filter(order => order.items.size > most), combination, item)

  claim if judge(evidence, combination.size()) returns verdict { not verdict.is_pairing }

  sizes_are_true(orders, combination, band, most)
  split_explains(evidence, orders, combination, item, band)
  enough_expected_is_no_pairing(evidence, position_in(combination, item), combination.size())
}

// **Nor do deal orders,** however many there are and whatever their names, if the item is just
// popular among the other orders with two choices, and nobody chose the combination in one.
pub proof fn deal_orders_are_no_pairing(
  evidence: Evidence,
  orders: [Order],
  combination: Combination,
  item: Name,
) {
  require evidence.is_judged_on(orders, combination), combination.items().has(item)
  require truth.times_chosen_in_deal_orders(orders, combination) == 0
  require truth.is_just_popular(truth.in_bands(orders, combination, 1, 6), combination, item)
  claim if judge(evidence, combination.size()) returns verdict { not verdict.is_pairing }

  split_explains(evidence, orders, combination, item, 6)
  enough_expected_is_no_pairing(evidence, position_in(combination, item), combination.size())
}

fn expected_by_chance(evidence: Evidence, item_count: ItemCount) -> Fraction {
  claim result.value() == highest_by_chance(item_count, evidence, item_count)

  has_name = has_deal_name(evidence.bands.value, item_count)
  var expected = fraction.of(0)
  for item in 0..item_count {
    invariant expected.value() == highest_by_chance(item, evidence, item_count)

    expected = higher(expected, expected_for(item, evidence, item_count, has_name))
  }

  expected
}

// A deal's name is hardly ever in a small order without a deal. But nor is an extra that only the
// deal's buyers take. So where several items are like that, one is only taken for a name if it's in
// nearly all of the deal orders.
fn has_deal_name(bands: Bands, item_count: ItemCount) -> Bool {
  claim result == names_a_deal(bands, item_count)

  var candidates = 0
  for item in 0..item_count {
    invariant candidates == possible_names(item, bands, item_count)
    invariant every earlier in 0..item { not is_surely_a_name(earlier, bands, item_count) }

    orders = Breakdown(bands, item, item_count)
    others = orders.at(:to_3).plus(orders.at(:to_5))
    deals = orders.at(:small_deal).plus(orders.at(:large_deal))
    if not is_nearly_all(deals.with_item, deals.with_item + others.with_item) { continue }
    if is_nearly_all(deals.with_item, deals.judged) { return true }
    candidates += 1
  }

  candidates == 1
}

// A stray order, as from a kiosk that's set up wrongly, shouldn't decide anything for good.
fn is_nearly_all(part: Int, whole: Int) -> Bool { 100 * i128(part) > 99 * i128(whole) }

// How many orders would have had everything, if this item came without regard to the rest. That
// depends on which orders are compared, so it's the highest of PAIRINGS.md's three comparisons.
fn expected_for(item: Int, evidence: Evidence, item_count: ItemCount, has_name: Bool) -> Fraction {
  proved require 0 <= item < item_count
    and has_name == names_a_deal(evidence.bands.value, item_count)
  claim result.value() == by_chance_for(item, evidence, item_count)

  orders = Breakdown(evidence.bands.value, item, item_count)
  pooled = expected_in(orders.with_two_choices())
  apart = expected_with_deals_apart(orders, evidence, has_name)
  prove apart.value() == by_chance_apart(item, evidence, item_count)

  sizes = sizes_of_all_kinds(orders, single_choices_to_compare(orders, evidence, has_name))
  prove sizes == all_sizes(item, evidence.bands.value, item_count)

  higher(pooled, higher(apart, expected_by_size(sizes)))
}

// Meals are compared with meals of like size, and deal orders only with each other. Those explain
// no more than was chosen in them.
fn expected_with_deals_apart(orders: Breakdown, evidence: Evidence, has_name: Bool) -> Fraction {
  among_meals = expected_by_size(orders.meals())

  // A name is only in deal orders, so they would explain whatever goes with it.
  if has_name { return among_meals }
  among_deals = expected_by_size(orders.deal_orders())
  among_meals.plus(lower(among_deals, fraction.of(evidence.chosen_in_deal_orders)))
}

// The sizes for comparing all kinds of order together. The single choices are among the smallest,
// since those who take a main or a named deal alone are there.
fn sizes_of_all_kinds(orders: Breakdown, single_choices: Margins) -> [Margins; 5] {
  [
    single_choices.plus(orders.at(:to_3)).plus(orders.at(:to_5)).plus(orders.at(:small_deal)),
    orders.at(:to_8).plus(orders.at(:large_deal)),
    orders.at(:to_12),
    orders.at(:to_18),
    orders.at(:over_18),
  ]
}

// A name would seem to go with every extra if it were compared with unrelated single choices, such
// as coffees. So for a name, those that have none of the combination's items are left out.
fn single_choices_to_compare(orders: Breakdown, evidence: Evidence, has_name: Bool) -> Margins {
  singles = orders.at(:single_choice)
  if not has_name { return singles }
  unrelated = evidence.bands.value[Int(Band.single_choice)][none_held]
  Margins { ..singles, judged: singles.judged - unrelated }
}

// A size's edge can cut through one diner's orders, leaving those with an optional item on one side
// and those without on the other. So the sizes are compared one by one, and also in two lots, the
// smaller and the larger, for each place where parties might begin. The last lot is all of them.
fn expected_by_size(sizes: [Margins]) -> Fraction {
  claim result.value() == by_chance_by_size(sizes)

  var one_by_one = fraction.of(0), in_two = fraction.of(0), start = 0
  for at in 0..sizes.size {
    invariant one_by_one.value() == by_chance_one_by_one(sizes, at)
    invariant in_two.value() == by_chance_in_two(sizes, at)
    invariant start == at - Int(joins_next(sizes, at - 1))

    end = at + 1
    if end < sizes.size and are_one_size(sizes[at], sizes[end]) { continue }
    one_by_one = one_by_one.plus(expected_in(sizes[start..end]))
    in_two = higher(in_two, expected_in(sizes[..end]).plus(expected_in(sizes[end..])))
    start = end
  }

  higher(one_by_one, in_two)
}

// Orders with the whole combination count as smaller, which can leave them in a size with few
// others to compare with. If they're most of that size but not of the next one up, then large
// orders don't explain them, so the two are judged as one.
fn are_one_size(smaller: Margins, larger: Margins) -> Bool {
  2 * smaller.with_all > smaller.judged and 2 * larger.with_all < larger.judged
}

// How many orders there were, and how many had one item, the rest of the combination, and both.
data Margins { judged: Count, with_item: Count, with_rest: Count, with_all: Count }
type Count = Int where it >= 0

// One item's margins in each band.
type Breakdown { by_band: [Margins; band_count] }

fn Breakdown.new(bands: Bands, item: Int, item_count: ItemCount) -> Breakdown {
  proved require 0 <= item < item_count
  claim result.by_band == margins_by_band(bands, item, item_count)

  var by_band = [Margins { judged: 0, with_item: 0, with_rest: 0, with_all: 0 }; band_count]
  for at, band in bands { by_band[at] = margins_of(band, item, item_count) }
  Breakdown { by_band }
}

fn Breakdown.at(self, band: Band) -> Margins { @by_band[Int(band)] }

fn Breakdown.meals(self) -> [Margins] { @between(:to_3, :over_18) }

fn Breakdown.deal_orders(self) -> [Margins] { @between(:small_deal, :large_deal) }

fn Breakdown.with_two_choices(self) -> [Margins] { @between(:to_3, :large_deal) }

fn Breakdown.between(self, first: Band, last: Band) -> [Margins] {
  @by_band[Int(first)..Int(last) + 1]
}

fn margins_of(band: BandCounts, item: Int, item_count: ItemCount) -> Margins {
  proved require 0 <= item < item_count
  claim result == margins_in(band, item, item_count)

  (everything, item_bit) = ((1 << item_count) - 1, 1 << item)
  var judged = 0, with_item = 0
  for held, orders in band {
    judged += orders
    if (held & item_bit) != 0 { with_item += orders }
  }

  with_all = band[everything]
  Margins { judged, with_item, with_rest: with_all + band[everything - item_bit], with_all }
}

fn Margins.plus(self, more: Margins) -> Margins {
  Margins {
    judged: @judged + more.judged,
    with_item: @with_item + more.with_item,
    with_rest: @with_rest + more.with_rest,
    with_all: @with_all + more.with_all,
  }
}

// What chance expects of these orders, taken together.
fn expected_in(parts: [Margins]) -> Fraction {
  claim result.value() == by_chance_in(parts)

  judged = parts.sum(part => part.judged)
  if judged == 0 { return fraction.of(0) }
  fraction.of(parts.sum(part => part.with_item), judged).times(parts.sum(part => part.with_rest))
}

// The Poisson deviance. By Chernoff's bound, chance exceeds what's expected by this much with a
// probability of at most e^(-deviance / 2), however small the counts are.
fn deviance(observed: F64, expected: F64) -> F64 {
  2.0 * (observed * (observed / expected).ln() - (observed - expected))
}

// ## PAIRINGS.md's rules, for the claims
//
// These keep their own numbers, so that a slip in the code can't change them too. They number the
// bands as truth.band_if does: 0 for single choices, 1 to 6 for meals, and 7 and 8 for deal orders.

// Whether the combination is a pairing, and this is its lift.
pub spec fn is_pairing_at(evidence: Evidence, item_count: ItemCount, lift: Ratio) -> Bool {
  opaque

  times = evidence.chosen - evidence.chosen_unjudged
  expected = highest_by_chance(item_count, evidence, item_count)
  lift.top == expected.bottom * times
    and lift.bottom == expected.top
    and times >= 30
    and 10 * lift.top >= 14 * lift.bottom
    and is_beyond_luck(times, expected)
}

spec fn is_beyond_luck(times: Int, by_chance: Ratio) -> Bool {
  millionths = by_chance.in_millionths()
  if not (0 <= times <= 1 << 56 and 0 <= millionths <= i128.max_value()) { return false }
  (chosen, expected) = (F64(times), F64(i128(millionths)) / 1e6)
  2.0 * (chosen * (chosen / expected).ln() - (chosen - expected)) >= 25.0
}

spec fn nothing() -> Ratio { Ratio { top: 0, bottom: 1 } }

// The highest figure for any of the first so many items.
spec fn highest_by_chance(items: Int, evidence: Evidence, item_count: ItemCount) -> Ratio {
  opaque

  if items <= 0 { return nothing() }
  highest_by_chance(items - 1, evidence, item_count)
    .or_higher(by_chance_for(items - 1, evidence, item_count))
}

spec fn by_chance_for(item: Int, evidence: Evidence, item_count: ItemCount) -> Ratio {
  opaque

  by_chance_in(margins_by_band(evidence.bands.value, item, item_count)[1..]).or_higher(
    by_chance_apart(item, evidence, item_count)
      .or_higher(by_chance_by_size(all_sizes(item, evidence.bands.value, item_count)))
  )
}

// The figure when the deal orders are judged apart from the others with two choices.
spec fn by_chance_apart(item: Int, evidence: Evidence, item_count: ItemCount) -> Ratio {
  opaque

  each = margins_by_band(evidence.bands.value, item, item_count)
  if names_a_deal(evidence.bands.value, item_count) { return by_chance_by_size(each[1..7]) }
  chosen = Ratio { top: evidence.chosen_in_deal_orders, bottom: 1 }
  by_chance_by_size(each[1..7]).plus(by_chance_by_size(each[7..]).or_lower(chosen))
}

// The sizes when all kinds of order are judged together.
spec fn all_sizes(item: Int, bands: Bands, item_count: ItemCount) -> [Margins] {
  each = margins_by_band(bands, item, item_count)
  left_out = if names_a_deal(bands, item_count) { bands[0][0] } else { 0 }
  singles = Margins { ..each[0], judged: each[0].judged - left_out }
  up_to_five = added(added(singles, each[1]), added(each[2], each[7]))
  [up_to_five, added(each[3], each[8]), each[4], each[5], each[6]]
}

spec fn names_a_deal(bands: Bands, item_count: ItemCount) -> Bool {
  opaque

  possible_names(item_count, bands, item_count) == 1
    or any item in 0..item_count { is_surely_a_name(item, bands, item_count) }
}

// How many of the first so many items could be a deal's name.
spec fn possible_names(items: Int, bands: Bands, item_count: ItemCount) -> Int {
  range_list(0, items).count(item => could_be_a_name(item, bands, item_count))
}

spec fn could_be_a_name(item: Int, bands: Bands, item_count: ItemCount) -> Bool {
  each = margins_by_band(bands, item, item_count)
  each[7].with_item + each[8].with_item > 99 * (each[1].with_item + each[2].with_item)
}

spec fn is_surely_a_name(item: Int, bands: Bands, item_count: ItemCount) -> Bool {
  each = margins_by_band(bands, item, item_count)
  could_be_a_name(item, bands, item_count)
    and 100 * (each[7].with_item + each[8].with_item) > 99 * (each[7].judged + each[8].judged)
}

spec fn by_chance_by_size(sizes: [Margins]) -> Ratio {
  opaque

  by_chance_one_by_one(sizes, sizes.size).or_higher(by_chance_in_two(sizes, sizes.size))
}

// The total for the first so many sizes. One that joins the next is counted with it.
spec fn by_chance_one_by_one(sizes: [Margins], count: Int) -> Ratio {
  opaque

  if count <= 0 or count > sizes.size { return nothing() }
  (last, earlier) = (count - 1, by_chance_one_by_one(sizes, count - 1))
  if joins_next(sizes, last) { return earlier }
  earlier.plus(by_chance_in(sizes[last - Int(joins_next(sizes, last - 1))..count]))
}

// The highest figure for a split after any of the first so many sizes, unless it joins the next.
spec fn by_chance_in_two(sizes: [Margins], count: Int) -> Ratio {
  opaque

  if count <= 0 or count > sizes.size { return nothing() }
  earlier = by_chance_in_two(sizes, count - 1)
  if joins_next(sizes, count - 1) { return earlier }
  earlier.or_higher(by_chance_in(sizes[..count]).plus(by_chance_in(sizes[count..])))
}

spec fn joins_next(sizes: [Margins], at: Int) -> Bool {
  0 <= at < sizes.size - 1
    and 2 * sizes[at].with_all > sizes[at].judged
    and 2 * sizes[at + 1].with_all < sizes[at + 1].judged
}

spec fn by_chance_in(parts: [Margins]) -> Ratio {
  opaque

  by_chance(
    parts.sum(part => part.with_item),
    parts.sum(part => part.with_rest),
    parts.sum(part => part.judged),
  )
}

spec fn by_chance(with_item: Int, with_rest: Int, judged: Int) -> Ratio {
  require with_item >= 0, with_rest >= 0, judged >= 0

  if judged == 0 { nothing() } else { Ratio { top: with_item * with_rest, bottom: judged } }
}

spec fn added(one: Margins, other: Margins) -> Margins {
  require one.is_small() and other.is_small()

  Margins {
    judged: one.judged + other.judged,
    with_item: one.with_item + other.with_item,
    with_rest: one.with_rest + other.with_rest,
    with_all: one.with_all + other.with_all,
  }
}

spec fn Margins.is_small(self) -> Bool {
  @judged < 1 << 61 and @with_item < 1 << 61 and @with_rest < 1 << 61 and @with_all < 1 << 61
}

spec fn margins_by_band(bands: Bands, item: Int, item_count: ItemCount) -> [Margins] {
  bands.map(band => margins_in(band, item, item_count))
}

spec fn margins_in(band: BandCounts, item: Int, item_count: ItemCount) -> Margins {
  Margins {
    judged: band[0] + band[1] + band[2] + band[3] + band[4] + band[5] + band[6] + band[7],
    with_item: match item {
      0 => band[1] + band[3] + band[5] + band[7]
      1 => band[2] + band[3] + band[6] + band[7]
      else => band[4] + band[5] + band[6] + band[7]
    },
    with_rest: match (item_count, item) {
      (2, 0) => band[2] + band[3]
      (2, _) => band[1] + band[3]
      (_, 0) => band[6] + band[7]
      (_, 1) => band[5] + band[7]
      else => band[3] + band[7]
    },
    with_all: if item_count == 2 { band[3] } else { band[7] },
  }
}
