part of chance

spec fn position_in(combination: Combination, item: Name) -> Int {
  if item == combination.first { 0 } else if item == combination.second { 1 } else { 2 }
}

spec fn margins_for(evidence: Evidence, combination: Combination, item: Name) -> [Margins] {
  margins_by_band(evidence.bands.value, position_in(combination, item), combination.size())
}

// ## Figures that explain some choices

// Whether so many choices are none, or under 1.4 times the figure.
spec fn explains(figure: Ratio, chosen: Int) -> Bool {
  opaque

  chosen <= 0 or 10 * chosen * figure.bottom < 14 * figure.top
}

proof fn sum_explains(one: Ratio, some_chosen: Int, other: Ratio, more_chosen: Int) {
  require explains(one, some_chosen), explains(other, more_chosen)
  claim explains(one.plus(other), some_chosen + more_chosen)
}

proof fn no_less_explains(low: Ratio, high: Ratio, chosen: Int) {
  require explains(low, chosen), not low.is_above(high)
  claim explains(high, chosen)
}

proof fn higher_explains(one: Ratio, other: Ratio, chosen: Int) {
  require explains(one, chosen) or explains(other, chosen)
  claim explains(one.or_higher(other), chosen)

  if explains(one, chosen) and other.is_above(one) { no_less_explains(one, other, chosen) }
}

proof fn fewer_orders_explain(
  with_item: Int,
  with_rest: Int,
  judged: Int,
  fewer: Int,
  chosen: Int,
) {
  require 0 <= with_item <= fewer <= judged, with_rest >= 0, chosen >= 0
  require explains(by_chance(with_item, with_rest, judged), chosen)
  claim explains(by_chance(with_item, with_rest, fewer), chosen)
}

proof fn chance_explains(orders: [Order], combination: Combination, item: Name) {
  require truth.is_just_popular(orders, combination, item)

  spec figure = by_chance(
    truth.times_with_item(orders, combination, item),
    truth.times_with_rest(orders, combination, item),
    truth.times_offered(orders, combination),
  )
  claim explains(figure, truth.times_chosen(orders, combination))
}

proof fn splits_explain(sizes: [Margins], split: Int, count: Int, chosen: Int) {
  require 0 < split <= count <= sizes.size, not joins_next(sizes, split - 1)
  require explains(by_chance_in(sizes[..split]).plus(by_chance_in(sizes[split..])), chosen)
  decreases count
  claim explains(by_chance_in_two(sizes, count), chosen)

  if split < count { splits_explain(sizes, split, count - 1, chosen) }
  higher_explains(
    by_chance_in_two(sizes, count - 1),
    by_chance_in(sizes[..count]).plus(by_chance_in(sizes[count..])),
    chosen,
  )
}

proof fn two_lots_explain(sizes: [Margins], split: Int, smaller: Int, larger: Int) {
  require 0 < split <= sizes.size, not joins_next(sizes, split - 1)
  require explains(by_chance_in(sizes[..split]), smaller)
  require explains(by_chance_in(sizes[split..]), larger)
  claim explains(by_chance_by_size(sizes), smaller + larger)

  sum_explains(by_chance_in(sizes[..split]), smaller, by_chance_in(sizes[split..]), larger)
  splits_explain(sizes, split, sizes.size, smaller + larger)
  higher_explains(
    by_chance_one_by_one(sizes, sizes.size),
    by_chance_in_two(sizes, sizes.size),
    smaller + larger,
  )
}

proof fn any_way_explains(evidence: Evidence, item: Int, item_count: ItemCount, chosen: Int) {
  spec with_choices = by_chance_in(margins_by_band(evidence.bands.value, item, item_count)[1..])
  spec apart = by_chance_apart(item, evidence, item_count)
  spec together = by_chance_by_size(all_sizes(item, evidence.bands.value, item_count))

  require explains(with_choices, chosen) or explains(apart, chosen) or explains(together, chosen)

  claim explains(by_chance_for(item, evidence, item_count), chosen)

  if not explains(with_choices, chosen) { higher_explains(apart, together, chosen) }
}

proof fn parts_explain(evidence: Evidence, item: Int, item_count: ItemCount, chosen: Int) {
  spec each = margins_by_band(evidence.bands.value, item, item_count)
  spec in_deal_orders = evidence.chosen_in_deal_orders

  require explains(by_chance_by_size(each[1..7]), chosen)
  require explains(by_chance_by_size(each[7..]), in_deal_orders)
  require in_deal_orders == 0 or not names_a_deal(evidence.bands.value, item_count)

  claim explains(by_chance_for(item, evidence, item_count), chosen + in_deal_orders)

  among_deals = by_chance_by_size(each[7..]).or_lower(Ratio { top: in_deal_orders, bottom: 1 })
  sum_explains(by_chance_by_size(each[1..7]), chosen, among_deals, in_deal_orders)
  any_way_explains(evidence, item, item_count, chosen + in_deal_orders)
}

proof fn highest_explains(
  items: Int,
  item: Int,
  evidence: Evidence,
  item_count: ItemCount,
  chosen: Int,
) {
  require 0 <= item < items, explains(by_chance_for(item, evidence, item_count), chosen)
  decreases items
  claim explains(highest_by_chance(items, evidence, item_count), chosen)

  if item < items - 1 {
    highest_explains(items - 1, item, evidence, item_count, chosen)
  }

  higher_explains(
    highest_by_chance(items - 1, evidence, item_count),
    by_chance_for(items - 1, evidence, item_count),
    chosen,
  )
}

proof fn enough_expected_is_no_pairing(evidence: Evidence, item: Int, item_count: ItemCount) {
  spec chosen = evidence.chosen - evidence.chosen_unjudged

  require 0 <= item < item_count, explains(by_chance_for(item, evidence, item_count), chosen)

  claim if judge(evidence, item_count) returns verdict { not verdict.is_pairing }

  highest_explains(item_count, item, evidence, item_count, chosen)
}

// ## From the bands to the orders

spec fn times_held(orders: [Order], combination: Combination, held: Int) -> Int {
  orders.count(
    order => truth.offers(order, combination) and truth.held_in(order, combination) == held
  )
}

// A band that counts these orders has their true totals.
proof fn band_has_margins(band: BandCounts, orders: [Order], combination: Combination, item: Name) {
  require combination.items().has(item)
  require every held in 0..8 { band[held] == times_held(orders, combination, held) }

  spec margins = margins_in(band, position_in(combination, item), combination.size())
  claim margins.judged == truth.times_offered(orders, combination)
  claim margins.with_item == truth.times_with_item(orders, combination, item)
  claim margins.with_rest == truth.times_with_rest(orders, combination, item)

  all_are_held(orders, combination)
  item_is_held(orders, combination, item)
  rest_is_held(orders, combination, item)
}

proof fn all_are_held(orders: [Order], combination: Combination) {
  claim truth.times_offered(orders, combination)
    == times_held(orders, combination, 0)
      + times_held(orders, combination, 1)
      + times_held(orders, combination, 2)
      + times_held(orders, combination, 3)
      + times_held(orders, combination, 4)
      + times_held(orders, combination, 5)
      + times_held(orders, combination, 6)
      + times_held(orders, combination, 7)
}

proof fn item_is_held(orders: [Order], combination: Combination, item: Name) {
  require combination.items().has(item)

  spec at = position_in(combination, item)
  claim truth.times_with_item(orders, combination, item)
    == times_held(orders, combination, if at == 0 { 1 } else if at == 1 { 2 } else { 4 })
      + times_held(orders, combination, if at == 2 { 5 } else { 3 })
      + times_held(orders, combination, if at == 0 { 5 } else { 6 })
      + times_held(orders, combination, 7)
}

proof fn rest_is_held(orders: [Order], combination: Combination, item: Name) {
  require combination.items().has(item)

  spec everything = if combination.third is none { 3 } else { 7 }
  spec item_bit = if item == combination.first {
    1
  } else if item == combination.second {
    2
  } else {
    4
  }

  claim truth.times_with_rest(orders, combination, item)
    == times_held(orders, combination, everything)
      + times_held(orders, combination, everything - item_bit)
}

// Whether these margins add up to the true totals of the orders.
spec fn are_margins_of(
  parts: [Margins],
  orders: [Order],
  combination: Combination,
  item: Name,
) -> Bool {
  parts.sum(part => part.judged) == truth.times_offered(orders, combination)
    and parts.sum(part => part.with_item) == truth.times_with_item(orders, combination, item)
    and parts.sum(part => part.with_rest) == truth.times_with_rest(orders, combination, item)
}

proof fn one_band_is_true(
  evidence: Evidence,
  orders: [Order],
  combination: Combination,
  item: Name,
  band: Int,
) {
  require evidence.is_judged_on(orders, combination), combination.items().has(item), 0 <= band < 9

  spec margins = margins_for(evidence, combination, item)[band]
  spec alike = truth.in_band(orders, combination, band)
  claim margins.judged == truth.times_offered(alike, combination)
  claim margins.with_item == truth.times_with_item(alike, combination, item)
  claim margins.with_rest == truth.times_with_rest(alike, combination, item)
  claim margins.with_all
    == truth.times_judged(orders, combination, band, if combination.third is none { 3 } else { 7 })

  band_has_margins(evidence.bands.value[band], alike, combination, item)
}

proof fn one_more_band(orders: [Order], combination: Combination, item: Name, from: Int, to: Int) {
  require from <= to

  spec whole = truth.in_bands(orders, combination, from, to)
  spec earlier = truth.in_bands(orders, combination, from, to - 1)
  spec last = truth.in_band(orders, combination, to)
  claim truth.times_offered(whole, combination)
    == truth.times_offered(earlier, combination) + truth.times_offered(last, combination)
  claim truth.times_with_item(whole, combination, item)
    == truth.times_with_item(earlier, combination, item)
      + truth.times_with_item(last, combination, item)
  claim truth.times_with_rest(whole, combination, item)
    == truth.times_with_rest(earlier, combination, item)
      + truth.times_with_rest(last, combination, item)
}

proof fn bands_are_true(
  evidence: Evidence,
  orders: [Order],
  combination: Combination,
  item: Name,
  from: Int,
  to: Int,
) {
  require evidence.is_judged_on(orders, combination), combination.items().has(item)
  require 0 <= from <= to + 1 <= 9
  decreases to + 1

  spec each = margins_for(evidence, combination, item)
  claim are_margins_of(
    each[from..to + 1],
    truth.in_bands(orders, combination, from, to),
    combination,
    item,
  )

  if from <= to {
    bands_are_true(evidence, orders, combination, item, from, to - 1)
    one_band_is_true(evidence, orders, combination, item, to)
    one_more_band(orders, combination, item, from, to)
  }
}

spec fn chosen_in(orders: [Order], combination: Combination, from: Int, to: Int) -> Int {
  truth.times_chosen(truth.in_bands(orders, combination, from, to), combination)
}

proof fn choices_add_up(orders: [Order], combination: Combination, from: Int, split: Int, to: Int) {
  require from - 1 <= split <= to
  claim chosen_in(orders, combination, from, to)
    == chosen_in(orders, combination, from, split) + chosen_in(orders, combination, split + 1, to)
}

proof fn choices_are_in_bands(orders: [Order], combination: Combination) {
  claim chosen_in(orders, combination, 1, 8) == truth.times_chosen(orders, combination)
  claim chosen_in(orders, combination, 7, 8)
    == truth.times_chosen_in_deal_orders(orders, combination)

  prove every order in orders {
    if truth.is_unaided(order, combination) { truth.has_two_choices(order) }
  }
}

proof fn range_explains(
  evidence: Evidence,
  orders: [Order],
  combination: Combination,
  item: Name,
  from: Int,
  to: Int,
) {
  require evidence.is_judged_on(orders, combination), combination.items().has(item)
  require 0 <= from <= to + 1 <= 9
  require to < from
    or truth.is_just_popular(truth.in_bands(orders, combination, from, to), combination, item)

  spec figure = by_chance_in(margins_for(evidence, combination, item)[from..to + 1])
  claim explains(figure, chosen_in(orders, combination, from, to))

  if from <= to {
    bands_are_true(evidence, orders, combination, item, from, to)
    chance_explains(truth.in_bands(orders, combination, from, to), combination, item)
  }
}

// The sizes are bands 1 to 6, or 7 and 8.
proof fn join_is_true(
  evidence: Evidence,
  orders: [Order],
  combination: Combination,
  item: Name,
  first: Int,
  last: Int,
  band: Int,
) {
  require evidence.is_judged_on(orders, combination), combination.items().has(item)
  require (first == 1 and last == 6) or (first == 7 and last == 8), first <= band <= last

  spec sizes = margins_for(evidence, combination, item)[first..last + 1]
  claim joins_next(sizes, band - first) == truth.thins_out_after(orders, combination, band)

  one_band_is_true(evidence, orders, combination, item, band)
  if band < last {
    one_band_is_true(evidence, orders, combination, item, band + 1)
  }
}

// ## Each way of comparing the orders

proof fn all_are_in_bands(orders: [Order], combination: Combination) {
  claim identical(truth.in_bands(orders, combination, 0, 8), orders)
  claim identical(truth.in_bands(orders, combination, 1, 8), truth.with_two_choices(orders))
}

proof fn all_sizes_add_up(item: Int, bands: Bands, item_count: ItemCount) {
  spec each = margins_by_band(bands, item, item_count)
  spec sizes = all_sizes(item, bands, item_count)
  claim sizes.size == 5
  claim sizes.sum(part => part.with_item) == each.sum(part => part.with_item)
  claim sizes.sum(part => part.with_rest) == each.sum(part => part.with_rest)
  claim each.sum(part => part.with_item) <= sizes.sum(part => part.judged)
  claim sizes.sum(part => part.judged) <= each.sum(part => part.judged)

  nine_add_up(each, part => part.judged)
  nine_add_up(each, part => part.with_item)
  nine_add_up(each, part => part.with_rest)
}

proof fn nine_add_up(parts: [Margins], figure: fn(Margins) -> Int) {
  require parts.size == 9
  claim parts.sum(figure)
    == figure(parts[0])
      + figure(parts[1])
      + figure(parts[2])
      + figure(parts[3])
      + figure(parts[4])
      + figure(parts[5])
      + figure(parts[6])
      + figure(parts[7])
      + figure(parts[8])

  prove every n in 0..9 {
    parts[..n + 1].sum(figure) == parts[..n].sum(figure) + figure(parts[n])
  }
}

proof fn all_orders_explain(
  evidence: Evidence,
  orders: [Order],
  combination: Combination,
  item: Name,
) {
  require evidence.is_judged_on(orders, combination), combination.items().has(item)
  require truth.is_just_popular(orders, combination, item)

  spec at = position_in(combination, item)
  spec chosen = truth.times_chosen(orders, combination)
  claim explains(by_chance_for(at, evidence, combination.size()), chosen)

  sizes = all_sizes(at, evidence.bands.value, combination.size())
  all_are_in_bands(orders, combination)
  bands_are_true(evidence, orders, combination, item, 0, 8)
  all_sizes_add_up(at, evidence.bands.value, combination.size())

  // All of the orders explain it, and leaving out some that have none of the items only helps.
  chance_explains(orders, combination, item)
  fewer_orders_explain(
    truth.times_with_item(orders, combination, item),
    truth.times_with_rest(orders, combination, item),
    truth.times_offered(orders, combination),
    sizes.sum(part => part.judged),
    chosen,
  )
  two_lots_explain(sizes, 5, chosen, 0)
  any_way_explains(evidence, at, combination.size(), chosen)
}

proof fn two_choices_explain(
  evidence: Evidence,
  orders: [Order],
  combination: Combination,
  item: Name,
) {
  require evidence.is_judged_on(orders, combination), combination.items().has(item)
  require truth.is_just_popular(truth.with_two_choices(orders), combination, item)

  spec at = position_in(combination, item)
  spec chosen = truth.times_chosen(orders, combination)
  claim explains(by_chance_for(at, evidence, combination.size()), chosen)

  all_are_in_bands(orders, combination)
  choices_are_in_bands(orders, combination)
  range_explains(evidence, orders, combination, item, 1, 8)
  any_way_explains(evidence, at, combination.size(), chosen)
}

proof fn sizes_are_true(orders: [Order], combination: Combination, band: Int, most: Int) {
  require 1 <= band <= 5, most == [3, 5, 8, 12, 18][band - 1]
  require every order in orders {
    not (order.holds(combination) and order.items.size == most + 1)
  }

  spec meals = truth.in_bands(orders, combination, 1, 6)
  claim identical(
    meals.filter(order => order.items.size <= most),
    truth.in_bands(orders, combination, 1, band),
  )
  claim identical(
    meals.filter(order => order.items.size > most),
    truth.in_bands(orders, combination, band + 1, 6),
  )
}

proof fn split_explains(
  evidence: Evidence,
  orders: [Order],
  combination: Combination,
  item: Name,
  band: Int,
) {
  require evidence.is_judged_on(orders, combination), combination.items().has(item)
  require 1 <= band <= 6, not truth.thins_out_after(orders, combination, band)
  require truth.times_chosen_in_deal_orders(orders, combination) == 0
  require truth.is_just_popular(truth.in_bands(orders, combination, 1, band), combination, item)
  require band == 6
    or truth.is_just_popular(truth.in_bands(orders, combination, band + 1, 6), combination, item)

  spec at = position_in(combination, item)
  claim explains(
    by_chance_for(at, evidence, combination.size()),
    truth.times_chosen(orders, combination),
  )

  each = margins_for(evidence, combination, item)
  range_explains(evidence, orders, combination, item, 1, band)
  range_explains(evidence, orders, combination, item, band + 1, 6)
  join_is_true(evidence, orders, combination, item, 1, 6, band)
  two_lots_explain(
    each[1..7],
    band,
    chosen_in(orders, combination, 1, band),
    chosen_in(orders, combination, band + 1, 6),
  )
  choices_add_up(orders, combination, 1, band, 6)
  choices_add_up(orders, combination, 1, 6, 8)
  choices_are_in_bands(orders, combination)
  parts_explain(evidence, at, combination.size(), chosen_in(orders, combination, 1, 6))
}

// The sizes up to this band, judged one by one, explain their choices. If it joins the next, its
// own choices are left for that one.
proof fn sizes_explain(
  evidence: Evidence,
  orders: [Order],
  combination: Combination,
  item: Name,
  first: Int,
  last: Int,
  band: Int,
) {
  require evidence.is_judged_on(orders, combination), combination.items().has(item)
  require (first == 1 and last == 6) or (first == 7 and last == 8), first - 1 <= band <= last
  require every each in 1..9 {
    truth.is_just_popular(truth.judged_together(orders, combination, each), combination, item)
  }

  decreases band

  spec sizes = margins_for(evidence, combination, item)[first..last + 1]
  spec count = band + 1 - first
  claim explains(
    by_chance_one_by_one(sizes, count),
    chosen_in(orders, combination, first, band - Int(joins_next(sizes, count - 1))),
  )

  if band < first { return }

  sizes_explain(evidence, orders, combination, item, first, last, band - 1)
  if joins_next(sizes, count - 1) { return }

  from = band - Int(joins_next(sizes, count - 2))
  join_is_true(evidence, orders, combination, item, first, last, band)
  if band > first {
    join_is_true(evidence, orders, combination, item, first, last, band - 1)
  }

  range_explains(evidence, orders, combination, item, from, band)
  sum_explains(
    by_chance_one_by_one(sizes, count - 1),
    chosen_in(orders, combination, first, from - 1),
    by_chance_in(sizes[from - first..count]),
    chosen_in(orders, combination, from, band),
  )
  choices_add_up(orders, combination, first, from - 1, band)
}

proof fn one_by_one_explains(sizes: [Margins], chosen: Int) {
  require explains(by_chance_one_by_one(sizes, sizes.size), chosen)
  claim explains(by_chance_by_size(sizes), chosen)

  higher_explains(
    by_chance_one_by_one(sizes, sizes.size),
    by_chance_in_two(sizes, sizes.size),
    chosen,
  )
}

proof fn bands_explain(evidence: Evidence, orders: [Order], combination: Combination, item: Name) {
  require evidence.is_judged_on(orders, combination), combination.items().has(item)
  require evidence.chosen_in_deal_orders == 0
    or not names_a_deal(evidence.bands.value, combination.size())
  require every band in 1..9 {
    truth.is_just_popular(truth.judged_together(orders, combination, band), combination, item)
  }

  spec at = position_in(combination, item)
  claim explains(
    by_chance_for(at, evidence, combination.size()),
    truth.times_chosen(orders, combination),
  )

  each = margins_for(evidence, combination, item)
  sizes_explain(evidence, orders, combination, item, 1, 6, 6)
  sizes_explain(evidence, orders, combination, item, 7, 8, 8)
  one_by_one_explains(each[1..7], chosen_in(orders, combination, 1, 6))
  choices_add_up(orders, combination, 1, 6, 8)
  choices_are_in_bands(orders, combination)
  parts_explain(evidence, at, combination.size(), chosen_in(orders, combination, 1, 6))
}
