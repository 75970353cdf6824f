// What a batch of orders says about whether a combination's items go together.
import leb128
import server/store
import ./combination { Combination }
import ./names { Name }
import ./order { Order, Source }
import ./positions { Positions }
import ./truth

part proofs/evidence

// A family's order has more of everything, which would make any two items seem to go together. So
// orders are compared within bands, by how many different items they have. Bands 1 to 6 start here.
const band_starts = [0, 4, 6, 9, 13, 19]

type BandNumber = Int where 0 <= it < 9

fn band_of(order: Order, has_combination: Bool) -> BandNumber {
  claim result == truth.band_if(order, has_combination)

  // An order with fewer than two choices, such as one drink or a fixed deal, can't show a pairing.
  // Among the others it would make every item look rarer, and so any two seem to go together.
  choices = order.items.count((_, source) => source is :chosen)
  if choices < 2 { return 0 }

  // The combination's own items count, since they're as much a sign of a large party as any others.
  // But a real taste can add an item to a meal, so an order with all of them counts as one smaller.
  size = order.items.size - Int(has_combination)

  // A deal's name looks like a choice, so these may be no more than a fixed deal and a drink. They
  // get bands of their own. A larger order with more choices is more like a party's.
  if order.items.any((_, source) => source is :deal) {
    if size <= 5 { return 7 }
    if choices <= 3 { return 8 }
  }

  band_starts.count(start => start <= size)
}

// A band's orders, counted by which of the combination's items they have. Bit n of a position
// stands for item n, so a pair uses only the first four.
pub type Band = [Size; 8]
pub type Bands = [Band; 9]

// A table is saved as one row, which can't be over 64 MiB. An array would give each count eight
// bytes once one needed five, and the largest table wouldn't fit. So they're saved as varints.
pub type SavedBands = distinct Bands

pub SavedBands is StandIn {
  fn stand_in(self) -> List<u8> {
    var saved = List<u8>()
    for band in @value {
      for orders in band { leb128.put(edit saved, u64(orders)) }
    }

    saved
  }

  fn from_stand_in(take saved: List<u8>) -> SavedBands? {
    var bands: Bands = [[0; 8]; 9], at = 0
    for edit band in bands {
      for edit orders in band { orders = try Size.of(try leb128.read(saved, edit at)) }
    }

    if at == saved.size { SavedBands(bands) } else { none }
  }
}

// Each of these is a number of orders.
//
// Nobody knows who would have picked a prompted or deal item anyway, so the doubt goes against the
// pairing: the bands count an item however it came, and `chosen` only counts unaided choices.
pub data Evidence {
  offered: Size = 0,  // All of the items were available.
  chosen: Size = 0,  // They were, and the customer chose them all.
  prompted: Size = 0,  // They were all available and ordered, with a prompt but no deal.
  deal: Size = 0,  // They were all available and ordered, and at least one came in a deal.
  bands: SavedBands = SavedBands([[0; 8]; 9]),  // The offered orders that were judged.
  chosen_beside_deal: Size = 0,  // The part of `chosen` that's in bands 7 and 8.
  chosen_unjudged: Size = 0,  // The part of `chosen` that an older version saved.
}

// An older version's bands can't be turned into these, so judging starts afresh.
pub Evidence is store.Row {
  version = 4

  fn upgrade(take old: EvidenceV3) -> Evidence {
    EvidenceV3 { offered, chosen, prompted, deal, .. } = old
    Evidence { offered, chosen, prompted, deal, chosen_unjudged: chosen }
  }
}

data EvidenceV3 {
  offered: Size = 0,
  chosen: Size = 0,
  prompted: Size = 0,
  deal: Size = 0,
  bands: [Band; 7] = [[0; 8]; 7],
  chosen_unjudged: Size = 0,
}

pub EvidenceV3 is store.Row {
  version = 3

  fn upgrade(take old: EvidenceV2) -> EvidenceV3 {
    EvidenceV2 { offered, chosen, prompted, deal, .. } = old
    EvidenceV3 { offered, chosen, prompted, deal, chosen_unjudged: chosen }
  }
}

data EvidenceV2 {
  offered: Size = 0,
  chosen: Size = 0,
  prompted: Size = 0,
  deal: Size = 0,
  bands: [Band; 6] = [[0; 8]; 6],
  chosen_unjudged: Size = 0,
}

pub EvidenceV2 is store.Row {
  version = 2

  fn upgrade(take old: EvidenceV1) -> EvidenceV2 {
    EvidenceV1 { offered, chosen, prompted, deal, .. } = old
    EvidenceV2 { offered, chosen, prompted, deal, chosen_unjudged: chosen }
  }
}

data EvidenceV1 {
  offered: Size = 0,
  chosen: Size = 0,
  prompted: Size = 0,
  deal: Size = 0,
  bands: [Band; 3] = [[0; 8]; 3],
}

pub EvidenceV1 is store.Row

pub fn Evidence.judged(self) -> Int { @bands.value.sum(band => band.sum()) }

// The offered orders that had the whole combination, however they came by it.
pub spec fn Evidence.ordered(self) -> Int { @chosen + @deal + @prompted }

pub fn Evidence.add(edit self, more: Evidence) {
  claim every band in 0..9 {
    every held in 0..8 {
      @bands.value[band][held] == (old @bands.value)[band][held] + more.bands.value[band][held]
    }
  }

  @offered += more.offered
  @chosen += more.chosen
  @prompted += more.prompted
  @deal += more.deal
  @chosen_beside_deal += more.chosen_beside_deal
  @chosen_unjudged += more.chosen_unjudged
  for at, band in more.bands.value {
    for held, orders in band { @bands.value[at][held] += orders }
  }
}

pub fn Evidence.add_from(edit self, index: Index, combination: Combination) {
  proved require truth.all_items(combination, item => index.knows(item))
  claim @has_gained(old self, index.orders, combination)
  claim @ordered() <= (old self).ordered() + truth.times_in(index.orders, combination)

  proof truth.parts_add_up(index.orders, combination)
  @add(index.evidence(combination))
}

// Whether each figure has grown by just what these orders add to it.
pub spec fn Evidence.has_gained(
  self,
  before: Evidence,
  orders: [Order],
  combination: Combination,
) -> Bool {
  opaque

  @offered == before.offered + truth.times_offered(orders, combination)
    and @chosen == before.chosen + truth.times_chosen(orders, combination)
    and @deal == before.deal + truth.times_in_deal(orders, combination)
    and @prompted == before.prompted + truth.times_prompted(orders, combination)
    and @chosen_beside_deal
      == before.chosen_beside_deal + truth.times_chosen_beside_deal(orders, combination)
    and @chosen_unjudged == before.chosen_unjudged
    and every band in 0..9 {
      every held in 0..8 {
        @bands.value[band][held]
          == before.bands.value[band][held] + truth.times_judged(orders, combination, band, held)
      }
    }
}

// Whether all that a verdict is made from is true of these orders.
pub spec fn Evidence.is_judged_on(self, orders: [Order], combination: Combination) -> Bool {
  are_bands_of(@bands.value, orders, combination)
    and @chosen - @chosen_unjudged == truth.times_chosen(orders, combination)
    and @chosen_beside_deal == truth.times_chosen_beside_deal(orders, combination)
}

// Whether `offered`, `chosen`, `deal` and `prompted` are the true figures for these orders.
pub spec fn Evidence.tallies(self, orders: [Order], combination: Combination) -> Bool {
  @offered == truth.times_offered(orders, combination)
    and @chosen == truth.times_chosen(orders, combination)
    and @deal == truth.times_in_deal(orders, combination)
    and @prompted == truth.times_prompted(orders, combination)
}

pub spec fn are_bands_of(bands: Bands, orders: [Order], combination: Combination) -> Bool {
  every band in 0..9 {
    every held in 0..8 {
      bands[band][held] == truth.times_judged(orders, combination, band, held)
    }
  }
}

pub proof fn all_offered_are_judged(evidence: Evidence, orders: [Order], combination: Combination) {
  require are_bands_of(evidence.bands.value, orders, combination)
  claim if evidence.judged() returns judged { judged == truth.times_offered(orders, combination) }

  prove every band in 0..9 {
    evidence.bands.value[band].sum() == offered_in_band(orders, combination, band)
  } by {
    cells_add_up(orders, combination, band)
  }

  bands_add_up(orders, combination)
}

// What happened to one item, as sets of positions in the batch.
data Column {
  offered: Positions = Positions.new(),
  ordered: Positions = Positions.new(),
  chosen: Positions = Positions.new(),
  in_deal: Positions = Positions.new(),
}

// A batch of orders, arranged by item so that a combination is tested against 64 orders at a time.
pub type Index {
  pub readonly orders: [Order],
  columns: Map<Name, Column>,
  bands_without: List<Positions>,  // Each band's orders, if they lack some of the combination.
  bands_with: List<Positions>,     // The same, if they have it all.
}
  claim every item, column in @columns {
    column.records_menus(@orders, item) and column.records_lines(@orders, item)
  }
  claim marks_bands(@bands_without, @orders, false) and marks_bands(@bands_with, @orders, true)

pub spec fn Index.knows(self, item: Name) -> Bool { @columns.has(item) }

pub fn Index.new(orders: [Order], items: Set<Name>) -> Index {
  claim identical(result.orders, orders)
  claim every item in items { result.knows(item) }

  var columns = Map<Name, Column>()
  for item in items { columns[item] = Column {} }

  for position, order in orders {
    invariant every item, column in columns {
      column.records_menus(orders[..position], item)
        and column.records_lines(orders[..position], item)
    }

    note_menu(edit columns, order, position)
    note_lines(edit columns, order, position)
  }

  Index {
    orders,
    columns,
    bands_without: by_band(orders, false),
    bands_with: by_band(orders, true),
  }
}

fn by_band(orders: [Order], has_combination: Bool) -> List<Positions> {
  claim marks_bands(result, orders, has_combination)

  var bands = List.filled(9, Positions.new())
  for position, order in orders {
    invariant marks_bands(bands, orders[..position], has_combination)

    bands[band_of(order, has_combination)].add(position)
  }

  bands
}

fn note_menu(edit columns: Map<Name, Column>, order: Order, position: Size) {
  claim every each, _ in old columns { columns.has(each) }
  claim every each, column in columns {
    column.has_noted_menu((old columns).get(each), position, order.menu.value.has(each))
  }

  for item in order.menu.value {
    invariant every each, column in columns {
      column.has_noted_menu(
        (old columns).get(each),
        position,
        order.menu.value.has(each) and not _rest.has(each),
      )
    }

    if edit columns.get(item) is some(column) { column.offered.add(position) }
  }
}

fn note_lines(edit columns: Map<Name, Column>, order: Order, position: Size) {
  claim every each, _ in old columns { columns.has(each) }
  claim every each, column in columns {
    column.has_noted_line((old columns).get(each), position, order.items.get(each))
  }

  for item, source in order.items {
    invariant every each, column in columns {
      column.has_noted_line(
        (old columns).get(each),
        position,
        if _rest.has(each) { none } else { order.items.get(each) },
      )
    }

    edit column = columns.get(item) else continue
    column.ordered.add(position)
    match source {
      :chosen => column.chosen.add(position)
      :deal => column.in_deal.add(position)
      :prompt => {}
    }
  }
}

pub fn Index.evidence(self, combination: Combination) -> Evidence {
  proved require truth.all_items(combination, item => @knows(item))
  claim result.tallies(@orders, combination) and result.chosen_unjudged == 0
  claim result.is_judged_on(@orders, combination)

  items = combination.items()
  offered = @shared_by(items, column => column.offered)
  ordered = @shared_by(items, column => column.ordered)
  unaided = @shared_by(items, column => column.chosen)
  var without_deals = copy offered
  for at, item in items {
    invariant every each: Int {
      without_deals.has(each)
        == (offered.has(each)
          and every earlier in items[..at] { not @columns[earlier].in_deal.has(each) })
    }

    without_deals.remove_all(@columns[item].in_deal)
  }

  prove offered.marks(@orders, order => truth.offers(order, combination))
  prove ordered.marks(@orders, order => order.holds(combination))
  prove unaided.marks(@orders, order => truth.is_unaided(order, combination))
  prove without_deals.marks(
    @orders,
    order => truth.offers(order, combination) and truth.is_outside_deals(order, combination),
  )
  proof counts_are_true(@orders, combination, offered, ordered, unaided, without_deals)

  chosen = without_deals.count_shared(unaided)
  outside_deals = without_deals.count_shared(ordered)
  Evidence {
    offered: offered.count(),
    chosen,
    prompted: outside_deals - chosen,
    deal: offered.count_shared(ordered) - outside_deals,
    bands: SavedBands(@bands(offered, combination)),
    chosen_beside_deal: @chosen_beside_deal(offered, unaided, combination),
  }
}

fn Index.chosen_beside_deal(
  self,
  offered: Positions,
  unaided: Positions,
  combination: Combination,
) -> Size {
  proved require offered.marks(@orders, order => truth.offers(order, combination))
  proved require unaided.marks(@orders, order => truth.is_unaided(order, combination))
  claim result == truth.times_chosen_beside_deal(@orders, combination)
  claim never panics

  var chosen = copy offered
  chosen.retain_all(unaided)
  proof deal_orders_are_counted(@orders, combination, chosen, @bands_with)
  chosen.count_shared(@bands_with[7]) + chosen.count_shared(@bands_with[8])
}

// **Unavailable items.** Orders that were placed while one of a combination's items was off the
// menu can be added, removed or changed, and the evidence stays the same.
pub proof fn unavailable_orders_are_ignored(
  one: Index,
  other: Index,
  combination: Combination,
  item: Name,
) {
  require combination.items().has(item)
  require truth.all_items(combination, each => one.knows(each) and other.knows(each))
  require identical(
    one.orders.filter(order => order.menu.value.has(item)),
    other.orders.filter(order => order.menu.value.has(item)),
  )
  claim if one.evidence(combination) returns first and other.evidence(combination) returns second {
    first == second
  }

  truth.only_offers_count(one.orders, combination, item)
  truth.only_offers_count(other.orders, combination, item)
}

fn Index.bands(self, judged: Positions, combination: Combination) -> Bands {
  proved require judged.marks(@orders, order => truth.offers(order, combination))
  proved require truth.all_items(combination, item => @knows(item))
  claim are_bands_of(result, @orders, combination)
  claim never panics

  items = combination.items()
  var bands: Bands = [[0; 8]; 9]
  prove every order in @orders {
    held_among(order, items) == truth.held_in(order, combination)
  }

  for held, part in @split_by_items(judged, items) {
    // The earlier parts are counted in all nine bands.
    invariant is_filled_to(bands, @orders, combination, held, 0)

    has_all = held == (1 << items.size) - 1
    for at, band in if has_all { @bands_with } else { @bands_without } {
      invariant is_filled_to(bands, @orders, combination, held, at)

      proof band_is_counted(@orders, combination, at, held, part, band)
      bands[at][held] = part.count_shared(band)
    }
  }

  bands
}

// Splits the orders by which of the items they have, with the parts numbered as in a Band.
fn Index.split_by_items(self, orders: Positions, items: [Name]) -> List<Positions> {
  proved require items.size <= 3 and every item in items { @knows(item) }
  claim @is_split(result, orders, items)
  claim never panics

  var parts: List<Positions> = [orders]
  for at, item in items {
    // Each item splits every part in two.
    invariant @is_split(parts, orders, items[..at])

    ordered = @columns[item].ordered
    var with_item = copy parts
    for edit part in with_item { part.retain_all(ordered) }
    for edit part in parts { part.remove_all(ordered) }
    parts.append(with_item)
  }

  parts
}

// Returns the orders that are in the same set of each item's column.
fn Index.shared_by(self, items: [Name], set_of: fn(Column) -> read Positions) -> Positions {
  var shared = copy set_of(@columns[items[0]])
  for item in items[1..] { shared.retain_all(set_of(@columns[item])) }
  shared
}
