// What a batch of orders says about whether a combination's items go together.
import server/store
import ./combination { Combination }
import ./names { Name }
import ./order { max_items, Order, Source }
import ./positions { Positions }
import ./truth

part proofs/evidence

// A family's order has more of everything, which would make any two items seem to go together. So
// orders are compared within bands, by how many different items they have. Each band starts here.
//
// The combination's own items count, since they're as much a sign of a large party as any others.
// But a real taste can add an item to a meal, so an order with all of them counts as one smaller.
//
// The first band is for the orders that `size_for_judging` sets apart.
const band_starts = [0, 1, 4, 6, 9, 13, 19]

// An order with fewer than two choices, such as one drink or a fixed deal, can't show a pairing.
// Among the others it would make every item look rarer, and so any two seem to go together.
fn size_for_judging(order: Order) -> Size {
  claim result == if truth.has_two_choices(order) { order.items.size } else { 0 }

  choices = order.items.count((_, source) => source is :chosen)
  if choices >= 2 { order.items.size } else { 0 }
}

// A band's orders, counted by which of the combination's items they have. Bit n of a position
// stands for item n, so a pair uses only the first four.
pub type Band = [Size; 8]
pub type Bands = [Band; 7]

// Each of these is a number of orders.
//
// Nobody knows who would have picked a prompted or deal item anyway, so the doubt goes against the
// pairing: the bands count an item however it came, and `chosen` only counts unaided choices.
pub data Evidence {
  offered: Size = 0,  // All of the items were available.
  chosen: Size = 0,  // They were, and the customer chose them all.
  prompted: Size = 0,  // They were all available and ordered, with a prompt but no deal.
  deal: Size = 0,  // They were all available and ordered, and at least one came in a deal.
  bands: Bands = [[0; 8]; 7],  // The offered orders that were judged.
  chosen_unjudged: Size = 0,  // The part of `chosen` that an older version saved.
}

// An older version's bands can't be turned into these, so judging starts afresh.
pub Evidence is store.Row {
  version = 3

  fn upgrade(take old: EvidenceV2) -> Evidence {
    EvidenceV2 { offered, chosen, prompted, deal, .. } = old
    Evidence { offered, chosen, prompted, deal, chosen_unjudged: chosen }
  }
}

data EvidenceV2 {
  offered: Size = 0,
  chosen: Size = 0,
  prompted: Size = 0,
  deal: Size = 0,
  bands: [Band; 6] = [[0; 8]; 6],
  chosen_unjudged: Size = 0,
}

pub EvidenceV2 is store.Row {
  version = 2

  fn upgrade(take old: EvidenceV1) -> EvidenceV2 {
    EvidenceV1 { offered, chosen, prompted, deal, .. } = old
    EvidenceV2 { offered, chosen, prompted, deal, chosen_unjudged: chosen }
  }
}

data EvidenceV1 {
  offered: Size = 0,
  chosen: Size = 0,
  prompted: Size = 0,
  deal: Size = 0,
  bands: [Band; 3] = [[0; 8]; 3],
}

pub EvidenceV1 is store.Row

pub fn Evidence.judged(self) -> Int { @bands.sum(band => band.sum()) }

// The offered orders that had the whole combination, however they came by it.
pub spec fn Evidence.ordered(self) -> Int { @chosen + @deal + @prompted }

pub fn Evidence.add(edit self, more: Evidence) {
  claim every band in 0..7 {
    every held in 0..8 {
      @bands[band][held] == (old @bands)[band][held] + more.bands[band][held]
    }
  }

  @offered += more.offered
  @chosen += more.chosen
  @prompted += more.prompted
  @deal += more.deal
  @chosen_unjudged += more.chosen_unjudged
  for at, band in more.bands {
    for held, orders in band { @bands[at][held] += orders }
  }
}

pub fn Evidence.add_from(edit self, index: Index, combination: Combination) {
  proved require truth.all_items(combination, item => index.knows(item))
  claim @has_gained(old self, index.orders, combination)
  claim @ordered() <= (old self).ordered() + truth.times_in(index.orders, combination)

  proof truth.parts_add_up(index.orders, combination)
  @add(index.evidence(combination))
}

// Whether each figure has grown by just what these orders add to it.
pub spec fn Evidence.has_gained(
  self,
  before: Evidence,
  orders: [Order],
  combination: Combination,
) -> Bool {
  opaque

  @offered == before.offered + truth.times_offered(orders, combination)
    and @chosen == before.chosen + truth.times_chosen(orders, combination)
    and @deal == before.deal + truth.times_in_deal(orders, combination)
    and @prompted == before.prompted + truth.times_prompted(orders, combination)
    and @chosen_unjudged == before.chosen_unjudged
    and every band in 0..7 {
      every held in 0..8 {
        @bands[band][held]
          == before.bands[band][held] + truth.times_judged(orders, combination, band, held)
      }
    }
}

// Whether all that a verdict is made from is true of these orders.
pub spec fn Evidence.is_judged_on(self, orders: [Order], combination: Combination) -> Bool {
  are_bands_of(@bands, orders, combination)
    and @chosen - @chosen_unjudged == truth.times_chosen(orders, combination)
}

// Whether `offered`, `chosen`, `deal` and `prompted` are the true figures for these orders.
pub spec fn Evidence.tallies(self, orders: [Order], combination: Combination) -> Bool {
  @offered == truth.times_offered(orders, combination)
    and @chosen == truth.times_chosen(orders, combination)
    and @deal == truth.times_in_deal(orders, combination)
    and @prompted == truth.times_prompted(orders, combination)
}

pub spec fn are_bands_of(bands: Bands, orders: [Order], combination: Combination) -> Bool {
  every band in 0..7 {
    every held in 0..8 {
      bands[band][held] == truth.times_judged(orders, combination, band, held)
    }
  }
}

pub proof fn all_offered_are_judged(evidence: Evidence, orders: [Order], combination: Combination) {
  require are_bands_of(evidence.bands, orders, combination)
  claim if evidence.judged() returns judged { judged == truth.times_offered(orders, combination) }

  prove every band in 0..7 {
    evidence.bands[band].sum() == offered_in_band(orders, combination, band)
  } by {
    cells_add_up(orders, combination, band)
  }

  bands_add_up(orders, combination)
}

// What happened to one item, as sets of positions in the batch.
data Column {
  offered: Positions = Positions.new(),
  ordered: Positions = Positions.new(),
  chosen: Positions = Positions.new(),
  in_deal: Positions = Positions.new(),
}

// A batch of orders, arranged by item so that a combination is tested against 64 orders at a time.
pub type Index {
  pub readonly orders: [Order],
  columns: Map<Name, Column>,
  with_at_least: List<Positions>,  // For each n, the orders whose size for judging is n or more.
}
  claim every item, column in @columns {
    column.records_menus(@orders, item) and column.records_lines(@orders, item)
  }
  claim @with_at_least.size == max_items + 1
  claim every n, set in @with_at_least { set.marks(@orders, order => size_for_judging(order) >= n) }

pub spec fn Index.knows(self, item: Name) -> Bool { @columns.has(item) }

pub fn Index.new(orders: [Order], items: Set<Name>) -> Index {
  claim identical(result.orders, orders)
  claim every item in items { result.knows(item) }

  var columns = Map<Name, Column>()
  for item in items { columns[item] = Column {} }

  var with_at_least = List.filled(max_items + 1, Positions.new())
  for position, order in orders {
    invariant every item, column in columns {
      column.records_menus(orders[..position], item)
        and column.records_lines(orders[..position], item)
    }

    invariant every n, set in with_at_least {
      set.marks(orders[..position], each => size_for_judging(each) >= n)
    }

    note_size(edit with_at_least, order, position)
    note_menu(edit columns, order, position)
    note_lines(edit columns, order, position)
  }

  Index { orders, columns, with_at_least }
}

fn note_size(edit with_at_least: List<Positions>, order: Order, position: Size) {
  claim with_at_least.size == old with_at_least.size
  claim every n, set in with_at_least {
    set.is_with((old with_at_least)[n], position, size_for_judging(order) >= n)
  }

  for n in 0..=size_for_judging(order) { with_at_least[n].add(position) }
}

fn note_menu(edit columns: Map<Name, Column>, order: Order, position: Size) {
  claim every each, _ in old columns { columns.has(each) }
  claim every each, column in columns {
    column.has_noted_menu((old columns).get(each), position, order.menu.value.has(each))
  }

  for item in order.menu.value {
    invariant every each, column in columns {
      column.has_noted_menu(
        (old columns).get(each),
        position,
        order.menu.value.has(each) and not _rest.has(each),
      )
    }

    if edit columns.get(item) is some(column) { column.offered.add(position) }
  }
}

fn note_lines(edit columns: Map<Name, Column>, order: Order, position: Size) {
  claim every each, _ in old columns { columns.has(each) }
  claim every each, column in columns {
    column.has_noted_line((old columns).get(each), position, order.items.get(each))
  }

  for item, source in order.items {
    invariant every each, column in columns {
      column.has_noted_line(
        (old columns).get(each),
        position,
        if _rest.has(each) { none } else { order.items.get(each) },
      )
    }

    edit column = columns.get(item) else continue
    column.ordered.add(position)
    match source {
      :chosen => column.chosen.add(position)
      :deal => column.in_deal.add(position)
      :prompt => {}
    }
  }
}

pub fn Index.evidence(self, combination: Combination) -> Evidence {
  proved require truth.all_items(combination, item => @knows(item))
  claim result.tallies(@orders, combination) and result.chosen_unjudged == 0
  claim are_bands_of(result.bands, @orders, combination)

  items = combination.items()
  offered = @shared_by(items, column => column.offered)
  ordered = @shared_by(items, column => column.ordered)
  unaided = @shared_by(items, column => column.chosen)
  var without_deals = copy offered
  for at, item in items {
    invariant every each: Int {
      without_deals.has(each)
        == (offered.has(each)
          and every earlier in items[..at] { not @columns[earlier].in_deal.has(each) })
    }

    without_deals.remove_all(@columns[item].in_deal)
  }

  prove offered.marks(@orders, order => truth.offers(order, combination))
  prove ordered.marks(@orders, order => order.holds(combination))
  prove unaided.marks(@orders, order => truth.is_unaided(order, combination))
  prove without_deals.marks(
    @orders,
    order => truth.offers(order, combination) and truth.is_outside_deals(order, combination),
  )
  proof counts_are_true(@orders, combination, offered, ordered, unaided, without_deals)

  chosen = without_deals.count_shared(unaided)
  outside_deals = without_deals.count_shared(ordered)
  Evidence {
    offered: offered.count(),
    chosen,
    prompted: outside_deals - chosen,
    deal: offered.count_shared(ordered) - outside_deals,
    bands: @bands(offered, combination),
  }
}

// **Unavailable items.** Orders that were placed while one of a combination's items was off the
// menu can be added, removed or changed, and the evidence stays the same.
pub proof fn unavailable_orders_are_ignored(
  one: Index,
  other: Index,
  combination: Combination,
  item: Name,
) {
  require combination.items().has(item)
  require truth.all_items(combination, each => one.knows(each) and other.knows(each))
  require identical(
    one.orders.filter(order => order.menu.value.has(item)),
    other.orders.filter(order => order.menu.value.has(item)),
  )
  claim if one.evidence(combination) returns first and other.evidence(combination) returns second {
    first == second
  }

  truth.only_offers_count(one.orders, combination, item)
  truth.only_offers_count(other.orders, combination, item)
}

fn Index.bands(self, judged: Positions, combination: Combination) -> Bands {
  proved require judged.marks(@orders, order => truth.offers(order, combination))
  proved require truth.all_items(combination, item => @knows(item))
  claim are_bands_of(result, @orders, combination)
  claim never panics

  items = combination.items()
  var bands: Bands = [[0; 8]; 7]
  prove every order in @orders {
    held_among(order, items) == truth.held_in(order, combination)
  }

  for held, part in @split_by_items(judged, items) {
    // The earlier parts are counted in all seven bands.
    invariant is_filled_to(bands, @orders, combination, held, 7)

    has_all = held == (1 << items.size) - 1
    var in_higher_bands = 0
    for at, start in reverse band_starts {
      invariant is_filled_to(bands, @orders, combination, held, at)
      invariant in_higher_bands == judged_from(@orders, combination, at, held)

      large_enough = @with_at_least[start + Int(has_all and start > 0)]
      proof band_is_counted(@orders, combination, at, held, part, large_enough)
      from_here_up = part.count_shared(large_enough)
      bands[at][held] = from_here_up - in_higher_bands
      in_higher_bands = from_here_up
    }
  }

  bands
}

// Splits the orders by which of the items they have, with the parts numbered as in a Band.
fn Index.split_by_items(self, orders: Positions, items: [Name]) -> List<Positions> {
  proved require items.size <= 3 and every item in items { @knows(item) }
  claim @is_split(result, orders, items)
  claim never panics

  var parts: List<Positions> = [orders]
  for at, item in items {
    // Each item splits every part in two.
    invariant @is_split(parts, orders, items[..at])

    ordered = @columns[item].ordered
    var with_item = copy parts
    for edit part in with_item { part.retain_all(ordered) }
    for edit part in parts { part.remove_all(ordered) }
    parts.append(with_item)
  }

  parts
}

// Returns the orders that are in the same set of each item's column.
fn Index.shared_by(self, items: [Name], set_of: fn(Column) -> read Positions) -> Positions {
  var shared = copy set_of(@columns[items[0]])
  for item in items[1..] { shared.retain_all(set_of(@columns[item])) }
  shared
}
