// Works out what a batch of orders says about each combination.
import ./bands { Band, band_count, band_of, Bands, empty_bands }
import ./combination { Combination }
import ./evidence { are_bands_of, Evidence, SavedBands }
import ./names { Name }
import ./order { Order, Source }
import ./positions { Positions }
import ./truth

part proofs/index

// What happened to one item, as sets of positions in the batch.
data Column {
  offered: Positions = Positions.new(),
  ordered: Positions = Positions.new(),
  chosen: Positions = Positions.new(),
  in_deal: Positions = Positions.new(),
}

// A batch of orders, arranged by item so that a combination is tested against 64 orders at a time.
pub type Index {
  pub readonly orders: [Order],
  columns: Map<Name, Column>,
  bands_without: List<Positions>,  // Each band's orders, if they lack some of the combination.
  bands_with: List<Positions>,     // The same, if they have it all.
}
  claim every item, column in @columns {
    column.records_menus(@orders, item) and column.records_lines(@orders, item)
  }
  claim marks_bands(@bands_without, @orders, false) and marks_bands(@bands_with, @orders, true)

pub spec fn Index.knows(self, item: Name) -> Bool { @columns.has(item) }

pub fn Index.new(orders: [Order], items: Set<Name>) -> Index {
  claim identical(result.orders, orders)
  claim every item in items { result.knows(item) }

  var columns = Map<Name, Column>()
  for item in items { columns[item] = Column {} }

  for position, order in orders {
    invariant every item, column in columns {
      column.records_menus(orders[..position], item)
        and column.records_lines(orders[..position], item)
    }

    note_menu(edit columns, order, position)
    note_lines(edit columns, order, position)
  }

  Index {
    orders,
    columns,
    bands_without: by_band(orders, false),
    bands_with: by_band(orders, true),
  }
}

fn by_band(orders: [Order], has_combination: Bool) -> List<Positions> {
  claim marks_bands(result, orders, has_combination)

  var bands = List.filled(band_count, Positions.new())
  for position, order in orders {
    invariant marks_bands(bands, orders[..position], has_combination)

    bands[Int(band_of(order, has_combination))].add(position)
  }

  bands
}

fn note_menu(edit columns: Map<Name, Column>, order: Order, position: Size) {
  claim every each, _ in old columns { columns.has(each) }
  claim every each, column in columns {
    column.has_noted_menu((old columns).get(each), position, order.menu.value.has(each))
  }

  for item in order.menu.value {
    invariant every each, column in columns {
      column.has_noted_menu(
        (old columns).get(each),
        position,
        order.menu.value.has(each) and not _rest.has(each),
      )
    }

    if edit columns.get(item) is some(column) { column.offered.add(position) }
  }
}

fn note_lines(edit columns: Map<Name, Column>, order: Order, position: Size) {
  claim every each, _ in old columns { columns.has(each) }
  claim every each, column in columns {
    column.has_noted_line((old columns).get(each), position, order.items.get(each))
  }

  for item, source in order.items {
    invariant every each, column in columns {
      column.has_noted_line(
        (old columns).get(each),
        position,
        if _rest.has(each) { none } else { order.items.get(each) },
      )
    }

    edit column = columns.get(item) else continue
    column.ordered.add(position)
    match source {
      :chosen => column.chosen.add(position)
      :deal => column.in_deal.add(position)
      :prompt => {}
    }
  }
}

// Adds what the batch says about the combination.
pub fn Index.add_to(self, edit total: Evidence, combination: Combination) {
  proved require truth.all_items(combination, item => @knows(item))
  claim total.has_gained(old total, @orders, combination)
  claim total.ordered() <= (old total).ordered() + truth.times_in(@orders, combination)

  proof truth.parts_add_up(@orders, combination)
  total.add(@evidence(combination))
}

pub fn Index.evidence(self, combination: Combination) -> Evidence {
  proved require truth.all_items(combination, item => @knows(item))
  claim result.tallies(@orders, combination) and result.chosen_unjudged == 0
  claim result.is_judged_on(@orders, combination)

  items = combination.items()
  offered = @shared_by(items, column => column.offered)
  ordered = @shared_by(items, column => column.ordered)
  var chosen = @shared_by(items, column => column.chosen)
  chosen.retain_all(offered)
  var without_deals = copy offered
  for at, item in items {
    invariant every each: Int {
      without_deals.has(each)
        == (offered.has(each)
          and every earlier in items[..at] { not @columns[earlier].in_deal.has(each) })
    }

    without_deals.remove_all(@columns[item].in_deal)
  }

  prove offered.marks(@orders, order => truth.offers(order, combination))
  prove ordered.marks(@orders, order => order.holds(combination))
  prove chosen.marks(
    @orders,
    order => truth.offers(order, combination) and truth.is_unaided(order, combination),
  )
  prove without_deals.marks(
    @orders,
    order => truth.offers(order, combination) and truth.is_outside_deals(order, combination),
  )
  proof counts_are_true(@orders, combination, offered, ordered, chosen, without_deals)
  proof deal_orders_are_counted(@orders, combination, chosen, @bands_with)

  (unaided, outside_deals) = (chosen.count(), without_deals.count_shared(ordered))
  small_deals = @bands_with[Int(Band.small_deal)]
  large_deals = @bands_with[Int(Band.large_deal)]
  Evidence {
    offered: offered.count(),
    chosen: unaided,
    prompted: outside_deals - unaided,
    deal: offered.count_shared(ordered) - outside_deals,
    bands: SavedBands(@bands(offered, combination)),
    chosen_in_deal_orders: chosen.count_shared(small_deals) + chosen.count_shared(large_deals),
  }
}

// **Unavailable items.** Orders that were placed while one of a combination's items was off the
// menu can be added, removed or changed, and the evidence stays the same.
pub proof fn unavailable_orders_are_ignored(
  one: Index,
  other: Index,
  combination: Combination,
  item: Name,
) {
  require combination.items().has(item)
  require truth.all_items(combination, each => one.knows(each) and other.knows(each))
  require identical(
    one.orders.filter(order => order.menu.value.has(item)),
    other.orders.filter(order => order.menu.value.has(item)),
  )
  claim if one.evidence(combination) returns first and other.evidence(combination) returns second {
    first == second
  }

  truth.only_offers_count(one.orders, combination, item)
  truth.only_offers_count(other.orders, combination, item)
}

fn Index.bands(self, judged: Positions, combination: Combination) -> Bands {
  proved require judged.marks(@orders, order => truth.offers(order, combination))
  proved require truth.all_items(combination, item => @knows(item))
  claim are_bands_of(result, @orders, combination)
  claim never panics

  items = combination.items()
  var bands = empty_bands
  prove every order in @orders {
    held_among(order, items) == truth.held_in(order, combination)
  }

  for held, part in @split_by_items(judged, items) {
    // The earlier parts are counted in every band.
    invariant is_filled_to(bands, @orders, combination, held, 0)

    has_all = held == (1 << items.size) - 1
    for at, band in if has_all { @bands_with } else { @bands_without } {
      invariant is_filled_to(bands, @orders, combination, held, at)

      proof band_is_counted(@orders, combination, at, held, part, band)
      bands[at][held] = part.count_shared(band)
    }
  }

  bands
}

// Splits the orders by which of the items they have, with the parts numbered as in BandCounts.
fn Index.split_by_items(self, orders: Positions, items: [Name]) -> List<Positions> {
  proved require items.size <= 3 and every item in items { @knows(item) }
  claim @is_split(result, orders, items)
  claim never panics

  var parts: List<Positions> = [orders]
  for at, item in items {
    // Each item splits every part in two.
    invariant @is_split(parts, orders, items[..at])

    ordered = @columns[item].ordered
    var with_item = copy parts
    for edit part in with_item { part.retain_all(ordered) }
    for edit part in parts { part.remove_all(ordered) }
    parts.append(with_item)
  }

  parts
}

// Returns the orders that are in the same set of each item's column.
fn Index.shared_by(self, items: [Name], set_of: fn(Column) -> read Positions) -> Positions {
  var shared = copy set_of(@columns[items[0]])
  for item in items[1..] { shared.retain_all(set_of(@columns[item])) }
  shared
}
