// What a batch of orders says about whether a combination's items go together.
import server/store
import ./combination { Combination }
import ./names { Name }
import ./order { max_items, Order }
import ./positions { Positions }

// A family's order has more of everything, which would make any two items seem to go together. So
// orders are compared within bands, by how many different items they have. Each band starts here.
//
// The combination's own items count, since they're as much a sign of a large party as any others.
// But a real taste can add an item to a meal, so an order with all of them counts as one smaller.
const band_starts = [0, 4, 6, 9, 13, 19]

// A band's orders, counted by which of the combination's items they have. Bit n of a position
// stands for item n, so a pair uses only the first four.
pub type Band = [Size; 8]
pub type Bands = [Band; 6]

// Each of these is a number of orders.
//
// Nobody knows who would have picked a prompted or deal item anyway, so the doubt goes against the
// pairing: the bands count an item however it came, and `chosen` only counts unaided choices.
pub data Evidence {
  offered: Size = 0,  // All of the items were available.
  chosen: Size = 0,  // They were, and the customer chose them all.
  prompted: Size = 0,  // They were all available and ordered, with a prompt but no deal.
  deal: Size = 0,  // They were all available and ordered, and at least one came in a deal.
  bands: Bands = [[0; 8]; 6],  // The offered orders that were judged.
  chosen_unjudged: Size = 0,  // The part of `chosen` that was saved as version 1.
}

// Version 1's bands can't be turned into these, so judging starts afresh.
pub Evidence is store.Row {
  version = 2

  fn upgrade(take old: EvidenceV1) -> Evidence {
    EvidenceV1 { offered, chosen, prompted, deal, .. } = old
    Evidence { offered, chosen, prompted, deal, chosen_unjudged: chosen }
  }
}

data EvidenceV1 {
  offered: Size = 0,
  chosen: Size = 0,
  prompted: Size = 0,
  deal: Size = 0,
  bands: [Band; 3] = [[0; 8]; 3],
}

pub EvidenceV1 is store.Row

pub fn Evidence.judged(self) -> Int { @bands.sum(band => band.sum()) }

pub fn Evidence.add(edit self, more: Evidence) {
  @offered += more.offered
  @chosen += more.chosen
  @prompted += more.prompted
  @deal += more.deal
  @chosen_unjudged += more.chosen_unjudged
  for at, band in more.bands {
    for held, orders in band { @bands[at][held] += orders }
  }
}

// What happened to one item, as sets of positions in the batch.
data Column {
  offered: Positions = Positions.new(),
  ordered: Positions = Positions.new(),
  chosen: Positions = Positions.new(),
  in_deal: Positions = Positions.new(),
}

// A batch of orders, arranged by item so that a combination is tested against 64 orders at a time.
pub type Index {
  columns: Map<Name, Column>,
  with_at_least: List<Positions>,  // For each n, the orders with n or more items.
}

pub fn Index.new(orders: [Order], items: Set<Name>) -> Index {
  var columns = Map<Name, Column>()
  for item in items { columns[item] = Column {} }

  var with_at_least = List.filled(max_items + 1, Positions.new())
  for position, order in orders {
    for n in 0..=order.items.size { with_at_least[n].add(position) }

    for item in order.menu.value {
      if edit columns.get(item) is some(column) { column.offered.add(position) }
    }

    for item, source in order.items {
      edit column = columns.get(item) else continue
      column.ordered.add(position)
      match source {
        :chosen => column.chosen.add(position)
        :deal => column.in_deal.add(position)
        :prompt => {}
      }
    }
  }

  Index { columns, with_at_least }
}

// The index has to have been made with the combination's items.
pub fn Index.evidence(self, combination: Combination) -> Evidence {
  items = combination.items()
  offered = @shared_by(items, column => column.offered)
  ordered = @shared_by(items, column => column.ordered)
  var without_deals = copy offered
  for item in items { without_deals.remove_all(@columns[item].in_deal) }

  chosen = without_deals.count_shared(@shared_by(items, column => column.chosen))
  outside_deals = without_deals.count_shared(ordered)
  Evidence {
    offered: offered.count(),
    chosen,
    prompted: outside_deals - chosen,
    deal: offered.count_shared(ordered) - outside_deals,
    bands: @bands(offered, items),
  }
}

fn Index.bands(self, judged: Positions, items: [Name]) -> Bands {
  var bands: Bands = [[0; 8]; 6]
  for held, orders in @split_by_items(judged, items) {
    has_all = held == (1 << items.size) - 1
    var in_higher_bands = 0
    for at, start in reverse band_starts {
      from_here_up = orders.count_shared(@with_at_least[start + Int(has_all)])
      bands[at][held] = from_here_up - in_higher_bands
      in_higher_bands = from_here_up
    }
  }

  bands
}

// Splits the orders by which of the items they have, with the parts numbered as in a Band.
fn Index.split_by_items(self, orders: Positions, items: [Name]) -> List<Positions> {
  var parts: List<Positions> = [orders]
  for item in items {
    ordered = @columns[item].ordered
    var with_item = copy parts
    for edit part in with_item { part.retain_all(ordered) }
    for edit part in parts { part.remove_all(ordered) }
    parts.append(with_item)
  }

  parts
}

// Returns the orders that are in the same set of each item's column.
fn Index.shared_by(self, items: [Name], set_of: fn(Column) -> read Positions) -> Positions {
  var shared = copy set_of(@columns[items[0]])
  for item in items[1..] { shared.retain_all(set_of(@columns[item])) }
  shared
}
