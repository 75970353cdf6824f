import ./combination { Combination }
import ./menu
import ./names { Name }
import ./order { Line, Order }

// An order in which the customer chose these items from this menu.
pub fn order_from(on_menu: [Name], items: [Name]) -> Order {
  order.of(items.map(item => Line { item, source: :chosen }), Frozen.of(menu.of(on_menu)))
}

// The same, from a menu with these items and the usual ones.
pub fn order_of(items: [Name]) -> Order {
  usual: List<Name> = ["burger", "cola", "fries", "pie"]
  order_from(usual + items, items)
}

pub fn combination_of(items: [Name]) -> Combination {
  combination.of(items) else panic("not a combination")
}
