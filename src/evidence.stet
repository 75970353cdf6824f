// What a batch of orders says about whether a combination's items go together.
import bitset { BitSet }
import ./combination { Combination }
import ./names { Name }
import ./order { Order }

// Among the judged orders, how many chose one item, and how many chose all of the others.
pub data Split { item: Size = 0, rest: Size = 0 }

// Each of these is a number of orders.
//
// An order that has one of the items in a deal isn't judged, since the customer had no reason to
// choose it again. An order that has one by a prompt is judged, as not having chosen it. Leaving
// those out would drop mostly orders that lacked the pairing, and so make it look stronger.
pub data Evidence {
  offered: Size = 0,  // All of the items were available.
  judged: Size = 0,  // They were, and none of them came in a deal.
  chosen: Size = 0,  // It was judged, and the customer chose them all.
  prompted: Size = 0,  // It was judged, and had them all, but only after a prompt.
  deal: Size = 0,  // They were all available and ordered, and at least one came in a deal.
  splits: [Split; 3] = [Split {}; 3],  // One for each item, in order. A pair leaves the last empty.
}

pub fn Evidence.add(edit self, more: Evidence) {
  @offered += more.offered
  @judged += more.judged
  @chosen += more.chosen
  @prompted += more.prompted
  @deal += more.deal
  for at, split in more.splits {
    @splits[at].item += split.item
    @splits[at].rest += split.rest
  }
}

// What happened to one item, as sets of positions in the batch.
data Column {
  offered: BitSet = BitSet.new(),
  ordered: BitSet = BitSet.new(),
  chosen: BitSet = BitSet.new(),
  in_deal: BitSet = BitSet.new(),
}

// A batch of orders, arranged by item so that a combination is tested against 64 orders at a time.
pub type Index { order_count: Size, columns: Map<Name, Column> }

pub fn Index.new(orders: [Order], items: Set<Name>) -> Index {
  var columns = Map<Name, Column>()
  for item in items { columns[item] = Column {} }

  for position, order in orders {
    for item in order.menu.value {
      if edit columns.get(item) is some(column) { column.offered.add(position) }
    }

    for item, source in order.items {
      edit column = columns.get(item) else continue
      column.ordered.add(position)
      match source {
        :chosen => column.chosen.add(position)
        :deal => column.in_deal.add(position)
        :prompt => {}
      }
    }
  }

  Index { order_count: orders.size, columns }
}

// The index has to have been made with the combination's items.
pub fn Index.evidence(self, combination: Combination) -> Evidence {
  items = combination.items()
  offered = @shared_by(items, column => column.offered)
  ordered = @shared_by(items, column => column.ordered)
  var judged = copy offered
  for item in items { judged.remove_all(@columns[item].in_deal) }

  var splits = [Split {}; 3]
  for at, item in items {
    rest = @shared_by(items.filter(other => other != item), column => column.chosen)
    splits[at] = Split {
      item: judged.count_shared(@columns[item].chosen),
      rest: judged.count_shared(rest),
    }
  }

  chosen = judged.count_shared(@shared_by(items, column => column.chosen))
  outside_deals = judged.count_shared(ordered)
  Evidence {
    offered: offered.count(),
    judged: judged.count(),
    chosen,
    prompted: outside_deals - chosen,
    deal: offered.count_shared(ordered) - outside_deals,
    splits,
  }
}

// Returns the orders that are in the same set of each item's column.
fn Index.shared_by(self, items: [Name], set_of: fn(Column) -> read BitSet) -> BitSet {
  var shared = BitSet.new().complement(@order_count)
  for item in items { shared.retain_all(set_of(@columns[item])) }
  shared
}
