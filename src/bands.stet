// Which orders are compared with each other when a combination is judged.
import ./order { Order }
import ./truth

// A family's order has more of everything, which would make any two items seem to go together. So
// orders are compared within bands, by how many different items they have.
//
// The counts are saved in this order, and each kind of order goes from small to large.
pub type Band =
  | single_choice  // Fewer than two choices, whatever the size.
  | to_3           // These six are meals, with two or more choices.
  | to_5
  | to_8
  | to_12
  | to_18
  | over_18
  | small_deal  // These two are PAIRINGS.md's deal orders.
  | large_deal

pub fn band_of(order: Order, has_combination: Bool) -> Band {
  claim Int(result) == truth.band_if(order, has_combination)

  // An order with fewer than two choices, such as one drink or a fixed deal, can't show a pairing.
  // Among the others it would make every item look rarer, and so any two seem to go together.
  choices = order.items.count((_, source) => source is :chosen)
  if choices < 2 { return :single_choice }

  // The combination's own items count, since they're as much a sign of a large party as any others.
  // But a real taste can add an item to a meal, so an order with all of them counts as one smaller.
  size = order.items.size - Int(has_combination)

  // A deal's name looks like a choice, so these may be no more than a fixed deal and a drink. They
  // get bands of their own. A larger order with more choices is more like a party's.
  if order.items.any((_, source) => source is :deal) {
    if size <= 5 { return :small_deal }
    if choices <= 3 { return :large_deal }
  }

  meal_band(size)
}

table meal_band(size: Size) -> Band {
  0..=3   => :to_3
  4..=5   => :to_5
  6..=8   => :to_8
  9..=12  => :to_12
  13..=18 => :to_18
  else    => :over_18
}

// A band's orders, counted by which of the combination's items they have. Bit n of a position
// stands for item n, so a pair uses only the first four.
pub type BandCounts = [Size; 8]

// The position for the orders that have none of the items.
pub const none_held = 0

// Each band has its counts at `Int(band)`. This is saved, so its size is written out.
pub type Bands = [BandCounts; 9]

pub const band_count = 9
pub const empty_bands: Bands = [[0; 8]; band_count]

expect Band.all.size == band_count
