part of chance

spec fn position_in(combination: Combination, item: Name) -> Int {
  if item == combination.first { 0 } else if item == combination.second { 1 } else { 2 }
}

// ## From the bands to the orders

spec fn times_held(orders: [Order], combination: Combination, held: Int) -> Int {
  orders.count(
    order => truth.offers(order, combination) and truth.held_in(order, combination) == held
  )
}

// A band that counts these orders has their true totals.
proof fn band_has_margins(band: Band, orders: [Order], combination: Combination, item: Name) {
  require combination.items().has(item)
  require every held in 0..8 { band[held] == times_held(orders, combination, held) }

  spec at = position_in(combination, item)
  claim orders_in(band) == truth.times_offered(orders, combination)
  claim orders_with_item(band, at) == truth.times_with_item(orders, combination, item)
  claim orders_with_rest(band, at, combination.size())
    == truth.times_with_rest(orders, combination, item)

  rest_is_held(orders, combination, item)
}

proof fn rest_is_held(orders: [Order], combination: Combination, item: Name) {
  require combination.items().has(item)

  spec everything = if combination.third is none { 3 } else { 7 }
  spec item_bit = if item == combination.first {
    1
  } else if item == combination.second {
    2
  } else {
    4
  }

  claim truth.times_with_rest(orders, combination, item)
    == times_held(orders, combination, everything)
      + times_held(orders, combination, everything - item_bit)
}

proof fn bands_divide_orders(orders: [Order], combination: Combination, held: Int) {
  claim times_held(orders, combination, held)
    == truth.times_judged(orders, combination, 0, held)
      + truth.times_judged(orders, combination, 1, held)
      + truth.times_judged(orders, combination, 2, held)
      + truth.times_judged(orders, combination, 3, held)
      + truth.times_judged(orders, combination, 4, held)
      + truth.times_judged(orders, combination, 5, held)
      + truth.times_judged(orders, combination, 6, held)
}

proof fn margins_are_true(bands: Bands, orders: [Order], combination: Combination, item: Name) {
  require combination.items().has(item), evidence.are_bands_of(bands, orders, combination)

  spec at = position_in(combination, item)
  claim total_from(0, bands, band => orders_in(band)) == truth.times_offered(orders, combination)
  claim total_from(0, bands, band => orders_with_item(band, at))
    == truth.times_with_item(orders, combination, item)
  claim total_from(0, bands, band => orders_with_rest(band, at, combination.size()))
    == truth.times_with_rest(orders, combination, item)

  prove every held in 0..8 {
    times_held(orders, combination, held) == total_from(0, bands, band => band[held])
  } by {
    bands_divide_orders(orders, combination, held)
  }

  band_has_margins(band_of(orders, combination), orders, combination, item)
}

spec fn band_of(orders: [Order], combination: Combination) -> Band {
  [
    times_held(orders, combination, 0),
    times_held(orders, combination, 1),
    times_held(orders, combination, 2),
    times_held(orders, combination, 3),
    times_held(orders, combination, 4),
    times_held(orders, combination, 5),
    times_held(orders, combination, 6),
    times_held(orders, combination, 7),
  ]
}

// ## The orders with two choices

proof fn choices_are_kept(orders: [Order], combination: Combination) {
  claim truth.times_chosen(truth.with_two_choices(orders), combination)
    == truth.times_chosen(orders, combination)

  prove every order in orders {
    if truth.is_unaided(order, combination) { truth.has_two_choices(order) }
  }
}

proof fn sizes_divide_rest(orders: [Order], combination: Combination, held: Int) {
  claim times_held(truth.with_two_choices(orders), combination, held)
    == times_held(orders, combination, held) - truth.times_judged(orders, combination, 0, held)
}

proof fn rest_have_margins(bands: Bands, orders: [Order], combination: Combination, item: Name) {
  require combination.items().has(item), evidence.are_bands_of(bands, orders, combination)

  spec at = position_in(combination, item)
  spec rest = truth.with_two_choices(orders)
  claim total_from(1, bands, band => orders_in(band)) == truth.times_offered(rest, combination)
  claim total_from(1, bands, band => orders_with_item(band, at))
    == truth.times_with_item(rest, combination, item)
  claim total_from(1, bands, band => orders_with_rest(band, at, combination.size()))
    == truth.times_with_rest(rest, combination, item)

  prove every held in 0..8 {
    times_held(rest, combination, held) == total_from(1, bands, band => band[held])
  } by {
    bands_divide_orders(orders, combination, held)
    sizes_divide_rest(orders, combination, held)
  }

  band_has_margins(band_of(rest, combination), rest, combination, item)
}

// ## Joining bands

proof fn band_holds_its_orders(orders: [Order], combination: Combination, band: Int) {
  claim truth.times_offered(truth.in_band(orders, combination, band), combination)
    == truth.times_judged(orders, combination, band, 0)
      + truth.times_judged(orders, combination, band, 1)
      + truth.times_judged(orders, combination, band, 2)
      + truth.times_judged(orders, combination, band, 3)
      + truth.times_judged(orders, combination, band, 4)
      + truth.times_judged(orders, combination, band, 5)
      + truth.times_judged(orders, combination, band, 6)
      + truth.times_judged(orders, combination, band, 7)
}

proof fn joins_are_true(bands: Bands, orders: [Order], combination: Combination) {
  require evidence.are_bands_of(bands, orders, combination)
  claim every band in 1..7 {
    joins_next(bands, band, combination.size()) == truth.thins_out_after(orders, combination, band)
  }

  prove every band in 0..7 {
    orders_in(bands[band])
      == truth.times_offered(truth.in_band(orders, combination, band), combination)
  } by {
    band_holds_its_orders(orders, combination, band)
  }
}

// ## From the orders to the verdict

// Whether so many choices are at most 1.39 times the figure.
spec fn explains(figure: Ratio, chosen: Int) -> Bool {
  figure.top >= 0 and figure.bottom > 0 and 100 * chosen * figure.bottom <= 139 * figure.top
}

proof fn chance_explains(orders: [Order], combination: Combination, item: Name) {
  require truth.is_just_popular(orders, combination, item)

  spec figure = by_chance(
    truth.times_with_item(orders, combination, item),
    truth.times_with_rest(orders, combination, item),
    truth.times_offered(orders, combination),
  )
  claim explains(figure, truth.times_chosen(orders, combination))
}

spec fn chosen_in_band(orders: [Order], combination: Combination, band: Int) -> Int {
  truth.times_chosen(truth.in_band(orders, combination, band), combination)
}

// The choices in a band and any that joins it, or 0 if the band itself joins the next.
spec fn chosen_in_group(bands: Bands, orders: [Order], combination: Combination, band: Int) -> Int {
  if joins_next(bands, band, combination.size()) { return 0 }
  is_joined = joins_next(bands, band - 1, combination.size())
  chosen_in_band(orders, combination, band)
    + if is_joined { chosen_in_band(orders, combination, band - 1) } else { 0 }
}

proof fn neighbors_add_up(
  orders: [Order],
  combination: Combination,
  from: Int,
  to: Int,
  held: Int,
) {
  require to - 1 <= from <= to
  claim times_held(truth.in_bands(orders, combination, from, to), combination, held)
    == truth.times_judged(orders, combination, to, held)
      + if from < to { truth.times_judged(orders, combination, from, held) } else { 0 }
}

proof fn choices_add_up(orders: [Order], combination: Combination, from: Int, to: Int) {
  require to - 1 <= from <= to
  claim truth.times_chosen(truth.in_bands(orders, combination, from, to), combination)
    == chosen_in_band(orders, combination, to)
      + if from < to { chosen_in_band(orders, combination, from) } else { 0 }
}

proof fn group_has_margins(
  bands: Bands,
  orders: [Order],
  combination: Combination,
  item: Name,
  band: BandNumber,
) {
  spec item_count = combination.size()

  require combination.items().has(item), evidence.are_bands_of(bands, orders, combination)
  require band >= 1, not joins_next(bands, band, item_count)

  spec at = position_in(combination, item)
  spec alike = truth.judged_together(orders, combination, band)
  claim in_group(bands, band, item_count, each => orders_in(each))
    == truth.times_offered(alike, combination)
  claim in_group(bands, band, item_count, each => orders_with_item(each, at))
    == truth.times_with_item(alike, combination, item)
  claim in_group(bands, band, item_count, each => orders_with_rest(each, at, item_count))
    == truth.times_with_rest(alike, combination, item)
  claim chosen_in_group(bands, orders, combination, band) == truth.times_chosen(alike, combination)

  joins_are_true(bands, orders, combination)
  from = if joins_next(bands, band - 1, item_count) { band - 1 } else { band }
  prove every held in 0..8 {
    times_held(alike, combination, held) == in_group(bands, band, item_count, each => each[held])
  } by {
    neighbors_add_up(orders, combination, from, band, held)
  }

  band_has_margins(band_of(alike, combination), alike, combination, item)
  choices_add_up(orders, combination, from, band)
}

proof fn one_group_explains(
  bands: Bands,
  orders: [Order],
  combination: Combination,
  item: Name,
  band: BandNumber,
) {
  spec alike = truth.judged_together(orders, combination, band)

  require combination.items().has(item), evidence.are_bands_of(bands, orders, combination)
  require band >= 1, truth.is_just_popular(alike, combination, item)

  claim explains(
    by_chance_in_group(bands, band, position_in(combination, item), combination.size()),
    chosen_in_group(bands, orders, combination, band),
  )

  if not joins_next(bands, band, combination.size()) {
    group_has_margins(bands, orders, combination, item, band)
    chance_explains(alike, combination, item)
  }
}

proof fn bands_divide_choices(orders: [Order], combination: Combination) {
  claim truth.times_chosen(orders, combination)
    == chosen_in_band(orders, combination, 1)
      + chosen_in_band(orders, combination, 2)
      + chosen_in_band(orders, combination, 3)
      + chosen_in_band(orders, combination, 4)
      + chosen_in_band(orders, combination, 5)
      + chosen_in_band(orders, combination, 6)

  prove every order in orders {
    if truth.is_unaided(order, combination) { truth.has_two_choices(order) }
  }
}

proof fn groups_divide_choices(bands: Bands, orders: [Order], combination: Combination) {
  claim truth.times_chosen(orders, combination)
    == chosen_in_group(bands, orders, combination, 1)
      + chosen_in_group(bands, orders, combination, 2)
      + chosen_in_group(bands, orders, combination, 3)
      + chosen_in_group(bands, orders, combination, 4)
      + chosen_in_group(bands, orders, combination, 5)
      + chosen_in_group(bands, orders, combination, 6)

  bands_divide_choices(orders, combination)
}

proof fn bands_explain(bands: Bands, orders: [Order], combination: Combination, item: Name) {
  require combination.items().has(item), evidence.are_bands_of(bands, orders, combination)
  require every band in 1..7 {
    truth.is_just_popular(truth.judged_together(orders, combination, band), combination, item)
  }

  spec at = position_in(combination, item)
  claim explains(
    by_chance_band_by_band(bands, at, combination.size()),
    truth.times_chosen(orders, combination),
  )

  prove every band in 1..7 {
    explains(
      by_chance_in_group(bands, band, at, combination.size()),
      chosen_in_group(bands, orders, combination, band),
    )
  } by {
    one_group_explains(bands, orders, combination, item, band)
  }

  groups_divide_choices(bands, orders, combination)
}

proof fn enough_expected_is_no_pairing(evidence: Evidence, item: Int, item_count: ItemCount) {
  spec chosen = evidence.chosen - evidence.chosen_unjudged

  require 0 <= item < item_count
  require explains(by_chance_from(0, evidence.bands, item, item_count), chosen)
    or explains(by_chance_from(1, evidence.bands, item, item_count), chosen)
    or explains(by_chance_band_by_band(evidence.bands, item, item_count), chosen)

  claim if judge(evidence, item_count) returns verdict { not verdict.is_pairing }
}
