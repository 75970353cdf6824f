// What one kiosk can sell at one moment.
import ./names { Name }
import ./rejection { Rejection }

const max_items = 1_000

pub type Menu = Set<Name> where it.size <= max_items

pub type Change = replace(Menu) | turn_on(Name) | turn_off(Name)

pub fn of(items: [Name]) -> Menu { Menu.of(Set.of(items)) else fail Rejection.too_many_items }

// A kiosk has no menu until it has sent a whole one.
pub fn changed(menu: Menu?, change: Change) -> Menu {
  claim succeeds == allows(menu, change)
  claim if succeeds { follows(result, menu, change) }

  match change {
    :replace(whole) => whole
    :turn_on(item) => of(items_of(menu) + [item])
    :turn_off(item) => of(items_of(menu).filter(other => other != item))
  }
}

fn items_of(menu: Menu?) -> List<Name> { (menu else fail Rejection.no_menu).keys() }

pub spec fn allows(menu: Menu?, change: Change) -> Bool {
  match change {
    :replace(_) => true
    :turn_on(item) => menu is some(items) and (items.has(item) or items.size < 1_000)
    :turn_off(_) => menu is not none
  }
}

// Whether the change, and nothing else, has made `after` from `before`.
pub spec fn follows(after: Menu, before: Menu?, change: Change) -> Bool {
  every item: Name {
    was_on = before is some(items) and items.has(item)
    after.has(item) == match change {
      :replace(whole) => whole.has(item)
      :turn_on(added) => was_on or item == added
      :turn_off(removed) => was_on and item != removed
    }
  }
}
