// Picks the sides that a kiosk should suggest for a basket.
import ./combination { Combination }
import ./counts { Counts }
import ./daypart { Daypart }
import ./fraction { Fraction }
import ./index { Index }
import ./names { Name }
import ./order { Order }
import ./rulebook { Rulebook }
import ./sides { Sides }
import ./summary { Summary }
import ./truth

pub type Limit = Int where 1 <= it <= 10

pub data Suggestion { side: Name, combination: Combination, lift: Fraction }

pub fn Suggestion.text(self) -> Text {
  "{@side} from={@combination.text()} lift={@lift.to_float().to_fixed(2)}"
}

// Returns each side that can be suggested, best first. The basket has its kiosk's menu.
pub fn ranked(
  basket: Order,
  sides: Sides,
  book: Rulebook,
  counts: Counts,
  daypart: Daypart,
) -> List<Suggestion> {
  claim if counts.summary(daypart) returns summary {
    (every each in result { each.is_allowed(basket, sides, book, summary) })
      and covers_all(result, basket, sides, book, summary)
  }

  reasons = basket.items.keys().filter(item => basket.items[item] is not :prompt)
  on_offer = sides.keys().filter(side => basket.menu.value.has(side) and not basket.items.has(side))
  prove every item: Name {
    reasons.has(item) == (basket.items.get(item) is some(:chosen | :deal))
  }

  prove every item: Name {
    on_offer.has(item)
      == (sides.has(item) and basket.menu.value.has(item) and not basket.items.has(item))
  }

  orders = counts.orders_in_batch(daypart)
  batch = Index(orders, Set.of(reasons + on_offer))
  var found = List<Suggestion>()
  for at, side in on_offer {
    invariant if counts.summary(daypart) returns summary {
      (every each in found { each.is_allowed(basket, sides, book, summary) })
        and every other: Suggestion {
          if other.is_allowed(basket, sides, book, summary) and on_offer[..at].has(other.side) {
            any each in found { each.side == other.side }
          }
        }
    }

    var options = usable_with(side, reasons, book, counts, daypart, batch)
    sort_by_lift(edit options, each => each.combination.text())
    if options.first() is some(best) { found.push(best) }
  }

  sort_by_lift(edit found, each => each.side)
  found
}

// The highest lift comes first, and equal lifts go by name.
fn sort_by_lift(edit suggestions: List<Suggestion>, name: fn(Suggestion) -> Text) {
  suggestions.sort_with((one, other) => {
    by_lift = fraction.compare(one.lift, other.lift)
    if by_lift != 0 { by_lift > 0 } else { name(one) < name(other) }
  })
}

// Returns each usable combination that the side makes with one or two of the reasons.
fn usable_with(
  side: Name,
  reasons: [Name],
  book: Rulebook,
  counts: Counts,
  daypart: Daypart,
  batch: Index,
) -> List<Suggestion> {
  proved require identical(batch.orders, counts.orders_in_batch(daypart))
  proved require batch.knows(side) and every item in reasons { batch.knows(item) }
  claim every each in result { each.side == side and joins(each.combination, side, reasons) }
  claim if counts.summary(daypart) returns summary {
    (every each in result {
      identical(some(each.lift), lift_of(each.combination, book, summary))
    })
      and (result.size > 0 or every each: Combination {
        not joins(each, side, reasons) or lift_of(each, book, summary) is none
      })
  }

  candidates = combinations_with(side, reasons)
  var usable = List<Suggestion>()
  for at, combination in candidates {
    invariant if counts.summary(daypart) returns summary {
      (every each in usable {
        identical(some(each.lift), lift_of(each.combination, book, summary))
      })
        and (usable.size > 0
          or every each in candidates[..at] { lift_of(each, book, summary) is none })
    }

    lift_now = counts.pairing_lift(daypart, batch, combination)
    lift = rulebook.usable_lift(book, combination, lift_now) else continue
    usable.push(Suggestion { side, combination, lift })
  }

  usable
}

// Returns what the side makes with one or two of the items.
fn combinations_with(side: Name, items: [Name]) -> List<Combination> {
  claim every each: Combination { result.has(each) == joins(each, side, items) }

  var found = List<Combination>()
  for at, item in items {
    invariant every each: Combination { found.has(each) == joins(each, side, items[..at]) }

    if combination.of([side, item]) is some(pair) { found.push(pair) }
    for other_at, earlier in items[..at] {
      invariant every each: Combination {
        found.has(each)
          == (joins(each, side, items[..at])
            or (joins(each, side, items[..other_at] + [item]) and truth.has_item(each, item)))
      }

      if combination.of([side, item, earlier]) is some(triple) { found.push(triple) }
    }
  }

  found
}

// ## PROTOCOL.md's rules, for the claims

spec fn joins(combination: Combination, side: Name, items: [Name]) -> Bool {
  truth.has_item(combination, side)
    and truth.all_items(combination, item => item == side or items.has(item))
}

// Whether the kiosk can sell the side, the basket lacks it, and it makes a usable combination, with
// this lift, with items that the basket has for more than a prompt.
pub spec fn Suggestion.is_allowed(
  self,
  basket: Order,
  sides: Sides,
  book: Rulebook,
  summary: Summary,
) -> Bool {
  sides.has(@side)
    and basket.menu.value.has(@side)
    and not basket.items.has(@side)
    and truth.has_item(@combination, @side)
    and truth.all_items(
      @combination,
      item => item == @side or basket.items.get(item) is some(:chosen | :deal),
    )
    and identical(some(@lift), lift_of(@combination, book, summary))
}

// This is none unless the combination is usable.
spec fn lift_of(combination: Combination, book: Rulebook, summary: Summary) -> Fraction? {
  opaque

  rulebook.lift_under(book, combination, summary.pairing_lift(combination))
}

// Whether the list has every side that could be suggested.
pub spec fn covers_all(
  list: [Suggestion],
  basket: Order,
  sides: Sides,
  book: Rulebook,
  summary: Summary,
) -> Bool {
  every other: Suggestion {
    if other.is_allowed(basket, sides, book, summary) {
      any each in list { each.side == other.side }
    }
  }
}
