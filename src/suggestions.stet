// Picks the sides that a kiosk should suggest for a basket.
import ./combination { Combination }
import ./counts { Counts }
import ./daypart { Daypart }
import ./evidence { Index }
import ./names { Name }
import ./order { Order }
import ./rulebook { Rulebook }
import ./sides { Sides }

pub type Limit = Int where 1 <= it <= 10

pub data Suggestion { side: Name, combination: Combination, lift: F64 }

pub fn Suggestion.text(self) -> Text {
  "{@side} from={@combination.text()} lift={@lift.to_fixed(2)}"
}

// Returns each side that can be suggested, best first. The basket has its kiosk's menu.
pub fn ranked(
  basket: Order,
  sides: Sides,
  book: Rulebook,
  counts: Counts,
  daypart: Daypart,
) -> List<Suggestion> {
  reasons = basket.items.keys().filter(item => basket.items[item] is not :prompt)
  on_offer = sides.keys().filter(side => basket.menu.value.has(side) and not basket.items.has(side))
  orders = counts.orders_in_batch(daypart)
  batch = Index(orders, Set.of(reasons + on_offer))
  var found = on_offer.filter_map(side => {
    usable = combinations_with(side, reasons).filter_map(combination => {
      lift_now = counts.pairing_lift(daypart, batch, combination)
      Suggestion { side, combination, lift: try rulebook.usable_lift(book, combination, lift_now) }
    })

    usable.min_by(each => (-each.lift, each.combination.text()))
  })

  found.sort_by(each => (-each.lift, each.side[..]))
  found
}

// Returns what the side makes with one or two of the items.
fn combinations_with(side: Name, items: [Name]) -> List<Combination> {
  var found = List<Combination>()
  for at, item in items {
    if combination.of([side, item]) is some(pair) { found.push(pair) }
    for earlier in items[..at] {
      if combination.of([side, item, earlier]) is some(triple) { found.push(triple) }
    }
  }

  found
}
