part of chance

spec fn position_in(combination: Combination, item: Name) -> Int {
  if item == combination.first { 0 } else if item == combination.second { 1 } else { 2 }
}

// Whether so many choices are at most 1.39 times the figure.
spec fn explains(figure: Ratio, chosen: Int) -> Bool {
  figure.top >= 0 and figure.bottom > 0 and 100 * chosen * figure.bottom <= 139 * figure.top
}

proof fn range_explains(
  evidence: Evidence,
  orders: [Order],
  combination: Combination,
  item: Name,
  first: Int,
) {
  require combination.items().has(item), evidence.is_judged_on(orders, combination)
  require 0 <= first <= 1
  require truth.is_just_popular(truth.in_bands(orders, combination, first, 8), combination, item)

  spec figure = by_chance_for(position_in(combination, item), evidence, combination.size())
  claim explains(figure, truth.times_chosen(orders, combination))
}

proof fn bands_explain(evidence: Evidence, orders: [Order], combination: Combination, item: Name) {
  require combination.items().has(item), evidence.is_judged_on(orders, combination)
  require every band in 1..9 {
    truth.is_just_popular(truth.judged_together(orders, combination, band), combination, item)
  }

  spec figure = by_chance_for(position_in(combination, item), evidence, combination.size())
  claim explains(figure, truth.times_chosen(orders, combination))
}

proof fn enough_expected_is_no_pairing(evidence: Evidence, item: Int, item_count: ItemCount) {
  spec chosen = evidence.chosen - evidence.chosen_unjudged

  require 0 <= item < item_count, explains(by_chance_for(item, evidence, item_count), chosen)

  claim if judge(evidence, item_count) returns verdict { not verdict.is_pairing }
}
