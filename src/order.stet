// A finished order, and the combinations in it.
import ./combination { Combination }
import ./menu { Menu }
import ./names { Name }
import ./rejection { Rejection }

// This many different items make 5,456 combinations.
const max_items = 32

// How an item came to be in an order. If it came in several ways, the highest rank stands: a second
// helping that was prompted doesn't undo a choice, but having it in a deal sets it apart.
pub table Source | rank: Int {
  prompt         | 0
  chosen         | 1
  deal           | 2
}

// One line of a receipt. Its quantity isn't kept, so no count can depend on it.
pub data Line { item: Name, source: Source }

// The menu is what the kiosk could sell when the order was placed.
pub data Order { items: Map<Name, Source>, menu: Frozen<Menu> } where items.size <= max_items

pub fn of(lines: [Line], menu: Frozen<Menu>) -> Order {
  claim if fits(lines) {
    succeeds and result.is_made_of(lines, menu)
  } else {
    fails Rejection.too_many_items
  }

  var items = Map<Name, Source>()
  for at, line in lines {
    invariant every item: Name { items.get(item) == source_in(lines[..at], item) }
    invariant items.size == different_items(lines[..at])

    edit source = items.get_or_insert(line.item, line.source)
    if line.source.rank > source.rank { source = line.source }
  }

  if items.size > max_items { fail Rejection.too_many_items }
  Order { items, menu }
}

pub spec fn fits(lines: [Line]) -> Bool { different_items(lines) <= 32 }

spec fn different_items(lines: [Line]) -> Int {
  last = lines.last() else return 0
  earlier = lines[..lines.size - 1]
  different_items(earlier) + Int(not earlier.any(line => line.item == last.item))
}

pub spec fn Order.is_made_of(self, lines: [Line], menu: Frozen<Menu>) -> Bool {
  opaque

  identical(@menu, menu) and every item: Name { @items.get(item) == source_in(lines, item) }
}

// A deal outranks a choice, and a choice outranks a prompt.
spec fn source_in(lines: [Line], item: Name) -> Source? {
  if lines.any(line => line.item == item and line.source is :deal) { return :deal }
  if lines.any(line => line.item == item and line.source is :chosen) { return :chosen }
  if lines.any(line => line.item == item) { :prompt } else { none }
}

pub spec fn Order.holds(self, combination: Combination) -> Bool {
  @items.has(combination.first)
    and @items.has(combination.second)
    and (combination.third is not some(third) or @items.has(third))
}

pub fn Order.combinations(self) -> Set<Combination> {
  claim every combination: Combination { result.has(combination) == @holds(combination) }

  items = @items.keys()
  var found = Set<Combination>()
  for i, first in items {
    invariant every each: Combination {
      found.has(each) == (@holds(each) and items[..i].has(each.first))
    }

    spec before = found
    for j, second in items {
      invariant every each: Combination {
        found.has(each)
          == (before.has(each)
            or (@holds(each) and each.first == first and items[..j].has(each.second)))
      }

      if first < second { add_pair_and_triples(edit found, first, second, items) }
    }
  }

  found
}

// Adds the pair, and each triple that it makes with a later item.
fn add_pair_and_triples(edit found: Set<Combination>, first: Name, second: Name, items: [Name]) {
  require first < second
  claim every each: Combination {
    found.has(each) == ((old found).has(each) or extends(each, first, second, items))
  }

  found.put(Combination { first, second })
  for at, third in items {
    invariant every each: Combination {
      found.has(each) == ((old found).has(each) or extends(each, first, second, items[..at]))
    }

    if second < third { found.put(Combination { first, second, third }) }
  }
}

spec fn extends(combination: Combination, first: Name, second: Name, items: [Name]) -> Bool {
  combination.first == first
    and combination.second == second
    and (combination.third is not some(third) or items.has(third))
}

pub fn Order.combination_count(self) -> Size {
  size = @items.size
  size * (size - 1) / 2 + size * (size - 1) * (size - 2) / 6
}
