// What's true of a combination in a list of orders, in the reports' terms. The claims compare the
// code with these plain definitions, so the code mustn't use them, or share its constants.
import ./combination { Combination }
import ./names { Name }
import ./order { Order }

// ## One order

pub spec fn all_items(combination: Combination, test: fn(Name) -> Bool) -> Bool {
  test(combination.first)
    and test(combination.second)
    and (combination.third is not some(third) or test(third))
}

pub spec fn has_item(combination: Combination, item: Name) -> Bool {
  item == combination.first or item == combination.second or combination.third == item
}

// Whether all of the items were available when the order was placed.
pub spec fn offers(order: Order, combination: Combination) -> Bool {
  all_items(combination, item => order.menu.value.has(item))
}

pub spec fn is_unaided(order: Order, combination: Combination) -> Bool {
  all_items(combination, item => order.items.get(item) == :chosen)
}

pub spec fn is_outside_deals(order: Order, combination: Combination) -> Bool {
  all_items(combination, item => order.items.get(item) != :deal)
}

// How many different items the customer picked unaided.
spec fn choices_in(order: Order) -> Int { order.items.count((_, source) => source is :chosen) }

pub spec fn has_two_choices(order: Order) -> Bool { choices_in(order) >= 2 }

pub spec fn has_deal(order: Order) -> Bool { order.items.any((_, source) => source is :deal) }

// ## Many orders

// A combination's true count. The next four add up to it.
pub spec fn times_in(orders: [Order], combination: Combination) -> Int {
  orders.count(order => order.holds(combination))
}

pub spec fn times_chosen(orders: [Order], combination: Combination) -> Int {
  orders.count(order => offers(order, combination) and is_unaided(order, combination))
}

pub spec fn times_in_deal(orders: [Order], combination: Combination) -> Int {
  orders.count(order => {
    offers(order, combination)
      and order.holds(combination)
      and not is_outside_deals(order, combination)
  })
}

pub spec fn times_prompted(orders: [Order], combination: Combination) -> Int {
  orders.count(order => {
    offers(order, combination)
      and order.holds(combination)
      and is_outside_deals(order, combination)
      and not is_unaided(order, combination)
  })
}

pub spec fn times_unavailable(orders: [Order], combination: Combination) -> Int {
  orders.count(order => order.holds(combination) and not offers(order, combination))
}

pub spec fn times_offered(orders: [Order], combination: Combination) -> Int {
  orders.count(order => offers(order, combination))
}

pub proof fn parts_add_up(orders: [Order], combination: Combination) {
  claim times_in(orders, combination)
    == times_chosen(orders, combination)
      + times_in_deal(orders, combination)
      + times_prompted(orders, combination)
      + times_unavailable(orders, combination)
}

// ## Popularity

// These two count only the orders that offered the combination, however the items got into them.
pub spec fn times_with_item(orders: [Order], combination: Combination, item: Name) -> Int {
  orders.count(order => offers(order, combination) and order.items.has(item))
}

pub spec fn times_with_rest(orders: [Order], combination: Combination, item: Name) -> Int {
  orders.count(order => {
    offers(order, combination)
      and all_items(combination, each => each == item or order.items.has(each))
  })
}

// Whether the item is just popular: those who had the rest chose the whole combination hardly more
// often than anyone had the item.
pub spec fn is_just_popular(orders: [Order], combination: Combination, item: Name) -> Bool {
  opaque

  100 * times_chosen(orders, combination) * times_offered(orders, combination)
    <= 139 * times_with_item(orders, combination, item) * times_with_rest(orders, combination, item)
}

pub spec fn with_two_choices(orders: [Order]) -> [Order] {
  orders.filter(order => has_two_choices(order))
}

// ## Orders of like size

// Which of the items the order has, with a bit for each.
pub spec fn held_in(order: Order, combination: Combination) -> Int {
  Int(order.items.has(combination.first))
    + 2 * Int(order.items.has(combination.second))
    + 4 * Int(combination.third is some(third) and order.items.has(third))
}

pub spec fn size_band(order: Order, combination: Combination) -> Int {
  band_if(order, order.holds(combination))
}

// An order with the whole combination counts as one item smaller. Band 0 is for the orders with
// fewer than two choices, whatever their size, and bands 7 and 8 are for PAIRINGS.md's deal orders.
pub spec fn band_if(order: Order, has_combination: Bool) -> Int {
  if not has_two_choices(order) { return 0 }
  size = order.items.size - Int(has_combination)
  if has_deal(order) and (size <= 5 or choices_in(order) <= 3) { return 7 + Int(size > 5) }
  1 + Int(size > 3) + Int(size > 5) + Int(size > 8) + Int(size > 12) + Int(size > 18)
}

pub spec fn times_chosen_in_deal_orders(orders: [Order], combination: Combination) -> Int {
  orders.count(order => {
    offers(order, combination)
      and is_unaided(order, combination)
      and size_band(order, combination) >= 7
  })
}

pub spec fn in_band(orders: [Order], combination: Combination, band: Int) -> [Order] {
  orders.filter(order => size_band(order, combination) == band)
}

// How many of the orders offered the combination, were in this band and had just these items of it.
pub spec fn times_judged(orders: [Order], combination: Combination, band: Int, held: Int) -> Int {
  orders.count(order => {
    offers(order, combination)
      and size_band(order, combination) == band
      and held_in(order, combination) == held
  })
}

// Whether the combination is in over half of this band's judged orders, and under half of the
// next's. Bands 6 and 8 are the largest of their kinds, and have no next.
pub spec fn thins_out_after(orders: [Order], combination: Combination, band: Int) -> Bool {
  whole = if combination.third is none { 3 } else { 7 }
  band is not 6 | 8
    and 2 * times_judged(orders, combination, band, whole)
      > times_offered(in_band(orders, combination, band), combination)
    and 2 * times_judged(orders, combination, band + 1, whole)
      < times_offered(in_band(orders, combination, band + 1), combination)
}

pub spec fn in_bands(orders: [Order], combination: Combination, from: Int, to: Int) -> [Order] {
  orders.filter(order => from <= size_band(order, combination) <= to)
}

// The orders of this size, and of the one below or above it if the two are judged as one.
pub spec fn judged_together(orders: [Order], combination: Combination, band: Int) -> [Order] {
  from = if band > 1 and thins_out_after(orders, combination, band - 1) { band - 1 } else { band }
  to = if thins_out_after(orders, combination, band) { band + 1 } else { band }
  in_bands(orders, combination, from, to)
}

// Leaving out the orders that didn't offer one of the items changes none of these figures.
pub proof fn only_offers_count(orders: [Order], combination: Combination, item: Name) {
  require combination.items().has(item)

  spec rest = orders.filter(order => order.menu.value.has(item))
  claim times_offered(rest, combination) == times_offered(orders, combination)
  claim times_chosen(rest, combination) == times_chosen(orders, combination)
  claim times_in_deal(rest, combination) == times_in_deal(orders, combination)
  claim times_prompted(rest, combination) == times_prompted(orders, combination)
  claim times_chosen_in_deal_orders(rest, combination)
    == times_chosen_in_deal_orders(orders, combination)
  claim every band in 0..9 {
    every held in 0..8 {
      times_judged(rest, combination, band, held) == times_judged(orders, combination, band, held)
    }
  }
}
