// Chains where nobody pairs anything, for pairings.tests. These work out each possible order's
// exact share of the trade, so luck plays no part.
import ./menu
import ./names { Name }
import ./order { Line, Source }
import ./trades { pairings_after }

const small_menu: List<Name> = trades.mains[..3] + trades.sides[..3] + trades.drinks[..2]

// How an order came by each item of the small menu, if it did.
type Tray = List<Source?>
type Shares = Map<Tray, F64>

type Weight = Int where 1 <= it <= 5
type Quarters = Int where 0 <= it <= 4
type Position = Int where 0 <= it < 8

fn tray_of(positions: [Int], source: Source) -> Tray {
  List.filled_by(small_menu.size, at => if positions.has(at) { source } else { none })
}

fn merged(one: Tray, other: Tray) -> Tray {
  List.filled_by(one.size, at => if (one[at]?.rank else -1) > (other[at]?.rank else -1) {
    one[at]
  } else {
    other[at]
  })
}

fn together(ones: Shares, others: Shares) -> Shares {
  var shares = Shares()
  for one, share in ones {
    for other, other_share in others {
      shares.get_or_insert(merged(one, other), 0.0) += share * other_share
    }
  }

  shares
}

// Returns the pairings after a billion orders.
pub fn pairings_in_the_long_run(shares: Shares) -> List<Text> {
  on_offer = Frozen.of(menu.of(small_menu))
  pairings_after(shares.map((tray, share) => {
    var lines = List<Line>()
    for at, item in small_menu {
      if tray[at] is some(source) { lines.push(Line { item, source }) }
    }

    (order.of(lines, on_offer), (share * 1e9).to_int() else panic("not a share"))
  }))
}

// ## One diner

// A diner picks a main, a side and a drink, each without regard to the others. The last weight of
// the sides and of the drinks is for going without.
pub data Diner { mains: [Weight; 3], sides: [Weight; 4], drinks: [Weight; 3] }

fn one_of(items: [Name], weights: [Weight]) -> Shares {
  var shares = Shares()
  for at, weight in weights {
    picked: List<Int> = if items.get(at) is some(item) and small_menu.find(item) is some(position) {
      [position]
    } else {
      []
    }

    shares[tray_of(picked, :chosen)] = F64(weight) / F64(weights.sum())
  }

  shares
}

pub fn Diner.meals(self) -> Shares {
  food = together(one_of(trades.mains[..3], @mains), one_of(trades.sides[..3], @sides))
  together(food, one_of(trades.drinks[..2], @drinks))
}

// ## Prompts and deals

// It reaches some of those who'd have picked the item anyway, and wins over some of the rest.
pub data Promotion {
  item: Position,
  beside: Position,
  is_deal: Bool,
  reach: Quarters,
  wins: Quarters,
}

pub type Promotions = List<Promotion> where it.size <= 3

pub fn Promotion.applied_to(self, meals: Shares) -> Shares {
  var shares = Shares()
  for tray, share in meals {
    quarters = if tray[@beside] is none { 0 } else if tray[@item] is none { @wins } else { @reach }
    var promoted = copy tray
    promoted[@item] = if @is_deal { :deal } else { :prompt }
    if @is_deal { promoted[@beside] = :deal }
    if quarters > 0 {
      shares.get_or_insert(promoted, 0.0) += share * F64(quarters) / 4.0
    }

    if quarters < 4 {
      shares.get_or_insert(tray, 0.0) += share * F64(4 - quarters) / 4.0
    }
  }

  shares
}

// ## Parties

// The weight is against 10 for the orders that feed one diner.
data Party { diners: PartySize, weight: Weight }
type PartySize = Int where 2 <= it <= 10
pub type Parties = List<Party> where it.size <= 3

pub fn with_parties(meals: Shares, parties: Parties) -> Shares {
  total = F64(10 + parties.sum(party => party.weight))
  var shares = Shares()
  for tray, share in meals { shares[tray] = share * 10.0 / total }
  for party in parties {
    var trays = copy meals
    for _ in 1..party.diners { trays = together(trays, meals) }
    for tray, share in trays {
      shares.get_or_insert(tray, 0.0) += share * F64(party.weight) / total
    }
  }

  shares
}

// ## Single choices

// A customer who picks one item at most, and takes any others in a deal or from a prompt. The
// weight is against 10 for all of the other orders.
data QuickBuy { item: Position, source: Source, others: Others, weight: QuickWeight }
type Others = List<Other> where it.size <= 3
data Other { item: Position, is_deal: Bool }
type QuickWeight = Int where 1 <= it <= 50
pub type QuickBuys = List<QuickBuy> where 1 <= it.size <= 3

pub fn with_quick_buys(meals: Shares, buys: QuickBuys) -> Shares {
  total = F64(10 + buys.sum(buy => buy.weight))
  var shares = Shares()
  for tray, share in meals { shares[tray] = share * 10.0 / total }
  for buy in buys {
    var tray = tray_of([buy.item], buy.source)
    for other in buy.others {
      tray[other.item] = if other.is_deal { :deal } else { :prompt }
    }

    shares.get_or_insert(tray, 0.0) += F64(buy.weight) / total
  }

  shares
}
