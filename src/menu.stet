// What one kiosk can sell at one moment.
import ./names { Name }
import ./rejection { Rejection }

const max_items = 1_000

pub type Menu = Set<Name> where it.size <= max_items

pub type Change = replace(Menu) | turn_on(Name) | turn_off(Name)

pub fn of(items: [Name]) -> Menu { Menu.of(Set.of(items)) else fail Rejection.too_many_items }

// A kiosk has no menu until it has sent a whole one.
pub fn changed(menu: Menu?, change: Change) -> Menu {
  match change {
    :replace(whole) => whole
    :turn_on(item) => of(items_of(menu) + [item])
    :turn_off(item) => of(items_of(menu).filter(other => other != item))
  }
}

fn items_of(menu: Menu?) -> List<Name> { (menu else fail Rejection.no_menu).keys() }
