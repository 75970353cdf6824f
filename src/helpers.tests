import ./combination { Combination }
import ./menu
import ./names { Name }
import ./order { Line, Order }
import ./summary { Limits }

// What a server has if it's started with no flags.
pub const default_limits = Limits { bucket: 1_000, capacity: 50_000 }

// An order in which the customer chose these items from this menu.
pub fn order_from(on_menu: [Name], items: [Name]) -> Order {
  order.of(items.map(item => Line { item, source: :chosen }), Frozen.of(menu.of(on_menu)))
}

// The same, from a menu with these items and the usual ones.
pub fn order_of(items: [Name]) -> Order {
  usual: List<Name> = ["burger", "cola", "fries", "pie"]
  order_from(usual + items, items)
}

pub fn combination_of(items: [Name]) -> Combination {
  combination.of(items) else panic("not a combination")
}

// Each text is an order's lines, as a kiosk sends them, with how often it's ordered.
pub type Trade = List<(Text, Int)>

// So many orders of the items. For each extra, so many of those add it, and the rest add nothing.
pub fn with_extras(items: Str, orders: Int, extras: [(Text, Int)]) -> Trade {
  plain = orders - extras.sum(((_, times)) => times)
  extras.map(((extra, times)) => ("{items} {extra}", times)) + [(copy items, plain)]
}

pub fn one_by_one(trade: Trade) -> List<Text> {
  trade.flat_map(((text, times)) => List.filled(times, text))
}
