part of index

// ## Building an index

spec fn Column.records_menus(self, orders: [Order], item: Name) -> Bool {
  @offered.marks(orders, order => order.menu.value.has(item))
}

spec fn Column.records_lines(self, orders: [Order], item: Name) -> Bool {
  @ordered.marks(orders, order => order.items.has(item))
    and @chosen.marks(orders, order => order.items.get(item) == :chosen)
    and @in_deal.marks(orders, order => order.items.get(item) == :deal)
}

// Whether the column is as it was before, apart from what one order's menu adds.
spec fn Column.has_noted_menu(self, before: Column?, position: Int, is_offered: Bool) -> Bool {
  before is some(was)
    and @offered.is_with(was.offered, position, is_offered)
    and identical(self, Column { ..was, offered: @offered })
}

// The same for one order's line. The source is none if the order doesn't have the item.
spec fn Column.has_noted_line(self, before: Column?, position: Int, source: Source?) -> Bool {
  before is some(was)
    and identical(@offered, was.offered)
    and @ordered.is_with(was.ordered, position, source is not none)
    and @chosen.is_with(was.chosen, position, source == :chosen)
    and @in_deal.is_with(was.in_deal, position, source == :deal)
}

spec fn marks_bands(bands: [Positions], orders: [Order], has_combination: Bool) -> Bool {
  bands.size == 9 and every n, band in bands {
    band.marks(orders, order => truth.band_if(order, has_combination) == n)
  }
}

// ## Reading it

proof fn counts_are_true(
  orders: [Order],
  combination: Combination,
  offered: Positions,
  ordered: Positions,
  chosen: Positions,
  without_deals: Positions,
) {
  require offered.marks(orders, order => truth.offers(order, combination))
  require ordered.marks(orders, order => order.holds(combination))
  require chosen.marks(
    orders,
    order => truth.offers(order, combination) and truth.is_unaided(order, combination),
  )
  require without_deals.marks(
    orders,
    order => truth.offers(order, combination) and truth.is_outside_deals(order, combination),
  )
  claim offered.shared_size(offered) == truth.times_offered(orders, combination)
  claim chosen.shared_size(chosen) == truth.times_chosen(orders, combination)
  claim without_deals.shared_size(ordered)
    == truth.times_chosen(orders, combination) + truth.times_prompted(orders, combination)
  claim offered.shared_size(ordered)
    == without_deals.shared_size(ordered) + truth.times_in_deal(orders, combination)

  positions.shared_are_counted(offered, offered, orders, order => truth.offers(order, combination))
  positions.shared_are_counted(
    chosen,
    chosen,
    orders,
    order => truth.offers(order, combination) and truth.is_unaided(order, combination),
  )
  positions.shared_are_counted(
    without_deals,
    ordered,
    orders,
    order => truth.offers(order, combination)
      and truth.is_outside_deals(order, combination)
      and order.holds(combination),
  )
  positions.shared_are_counted(
    offered,
    ordered,
    orders,
    order => truth.offers(order, combination) and order.holds(combination),
  )
}

spec fn is_chosen_in(order: Order, combination: Combination, band: Int) -> Bool {
  truth.offers(order, combination)
    and truth.is_unaided(order, combination)
    and truth.band_if(order, true) == band
}

proof fn deal_orders_are_counted(
  orders: [Order],
  combination: Combination,
  chosen: Positions,
  bands: [Positions],
) {
  require marks_bands(bands, orders, true)
  require chosen.marks(
    orders,
    order => truth.offers(order, combination) and truth.is_unaided(order, combination),
  )
  claim chosen.shared_size(bands[7]) + chosen.shared_size(bands[8])
    == truth.times_chosen_in_deal_orders(orders, combination)

  positions.shared_are_counted(
    chosen,
    bands[7],
    orders,
    order => is_chosen_in(order, combination, 7),
  )
  positions.shared_are_counted(
    chosen,
    bands[8],
    orders,
    order => is_chosen_in(order, combination, 8),
  )
}

// Which of the items the order has, with a bit for each.
spec fn held_among(order: Order, items: [Name]) -> Int {
  claim 0 <= result < 1 << items.size

  last = items.last() else return 0
  held_among(order, items[..items.size - 1])
    + if order.items.has(last) { 1 << (items.size - 1) } else { 0 }
}

spec fn Index.is_split(self, parts: [Positions], whole: Positions, items: [Name]) -> Bool {
  parts.size == 1 << items.size and every held, part in parts {
    every at, order in @orders {
      part.has(at) == (whole.has(at) and held_among(order, items) == held)
    }
      and every at: Int {
        if part.has(at) { whole.has(at) }
      }
  }
}

// Whether the figures are in for each `held` below this one, and for this one below `band`.
spec fn is_filled_to(
  bands: Bands,
  orders: [Order],
  combination: Combination,
  held: Int,
  band: Int,
) -> Bool {
  every at in 0..9 {
    every each in 0..8 {
      bands[at][each]
        == if each < held or (each == held and at < band) {
          truth.times_judged(orders, combination, at, each)
        } else {
          0
        }
    }
  }
}

proof fn band_is_counted(
  orders: [Order],
  combination: Combination,
  band: Int,
  held: Int,
  part: Positions,
  in_band: Positions,
) {
  require part.marks(
    orders,
    order => truth.offers(order, combination) and truth.held_in(order, combination) == held,
  )
  require in_band.marks(
    orders,
    order => truth.band_if(order, held == (1 << combination.size()) - 1) == band,
  )
  claim part.shared_size(in_band) == truth.times_judged(orders, combination, band, held)

  positions.shared_are_counted(
    part,
    in_band,
    orders,
    order => truth.offers(order, combination)
      and truth.size_band(order, combination) == band
      and truth.held_in(order, combination) == held,
  )
}
