// The items that planners allow kiosks to suggest, across the whole chain.
import ./names { Name }
import ./rejection { Rejection }

const max_sides = 200

pub type Sides = Set<Name> where it.size <= max_sides

pub fn changed(sides: Sides, item: Name, is_side: Bool) -> Sides {
  claim if is_side and not sides.has(item) and sides.size == 200 {
    fails Rejection.too_many_items
  } else {
    succeeds and follows(result, sides, item, is_side)
  }

  var items: Set<Name> = copy sides
  if is_side { items.add(item) } else { items.swap_remove(item) }
  Sides.of(items) else fail Rejection.too_many_items
}

pub fn list(sides: Sides) -> List<Text> { sides.keys().sorted() }

// Whether the change, and nothing else, has made `after` from `before`.
pub spec fn follows(after: Sides, before: Sides, item: Name, is_side: Bool) -> Bool {
  every each: Name {
    after.has(each) == if each == item { is_side } else { before.has(each) }
  }
}
