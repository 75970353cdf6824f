// Which orders are compared with each other when a combination is judged.
import ./order { Order }
import ./truth

// A family's order has more of everything, which would make any two items seem to go together. So
// orders are compared within bands, by how many different items they have. Bands 1 to 6 start here.
const band_starts = [0, 4, 6, 9, 13, 19]

type BandNumber = Int where 0 <= it < 9

pub fn band_of(order: Order, has_combination: Bool) -> BandNumber {
  claim result == truth.band_if(order, has_combination)

  // An order with fewer than two choices, such as one drink or a fixed deal, can't show a pairing.
  // Among the others it would make every item look rarer, and so any two seem to go together.
  choices = order.items.count((_, source) => source is :chosen)
  if choices < 2 { return 0 }

  // The combination's own items count, since they're as much a sign of a large party as any others.
  // But a real taste can add an item to a meal, so an order with all of them counts as one smaller.
  size = order.items.size - Int(has_combination)

  // A deal's name looks like a choice, so these may be no more than a fixed deal and a drink. They
  // get bands of their own. A larger order with more choices is more like a party's.
  if order.items.any((_, source) => source is :deal) {
    if size <= 5 { return 7 }
    if choices <= 3 { return 8 }
  }

  band_starts.count(start => start <= size)
}

// A band's orders, counted by which of the combination's items they have. Bit n of a position
// stands for item n, so a pair uses only the first four.
pub type Band = [Size; 8]
pub type Bands = [Band; 9]
