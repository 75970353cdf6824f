// Made-up trade for pairings.tests, from customers whose tastes are known.
import random
import ./chance
import ./combination { Combination }
import ./evidence { Evidence }
import ./helpers { Trade, with_extras }
import ./index { Index }
import ./menu
import ./names { Name }
import ./order { Order }
import ./protocol

pub const mains: List<Name> = ["burger", "chicken", "fish", "cheeseburger", "wrap", "veggie"]
pub const sides: List<Name> = ["fries", "rings", "slaw", "sundae", "pie", "salad", "beans"]
pub const drinks: List<Name> = ["cola", "shake", "water", "lemonade", "coffee"]

// ## Writing orders out

// Each text is an order's lines, as a kiosk sends them. Every item is on the menu.
pub fn orders_of(texts: [Text]) -> List<Order> {
  receipts = texts.map(text => {
    :event(_, :order(_, lines)) =
      protocol.parse_kiosk_request("ORDER 1 12:00 {text}") else panic("not an order")
    lines
  })

  ordered: List<Name> = receipts.flat_map(lines => lines.map(line => line.item))
  on_offer = Frozen.of(menu.of(Set.of(mains + sides + drinks + ordered).keys()))
  receipts.map(lines => order.of(lines, on_offer))
}

pub fn rounds_of(count: Size, texts: [Text]) -> List<Order> {
  List.filled(count, orders_of(texts)).flat_map(round => round)
}

// Each way to take one item from every course.
pub fn meals_of(courses: [Text]) -> List<Text> {
  var meals: List<Text> = [""]
  for course in courses {
    meals = meals.flat_map(meal => course.words().map(item => "{meal} {item}"))
  }

  meals
}

// Each set of so many of the first `count` numbers.
pub fn sets_of(size: Int, count: Int) -> List<List<Int>> {
  numbers = List.filled_by(count, n => n)
  List
    .filled_by(1 << count, bits => numbers.filter(n => ((bits >> n) & 1) == 1))
    .filter(set => set.size == size)
}

pub fn meals_and_named_deals() -> List<Text> {
  meals_of(["chicken fish", "rings slaw", "cola water", "pie sundae"])
    + List<Text>.filled(8, "meal1 burger:deal fries:deal cola")
    + List<Text>.filled(8, "meal1 burger:deal fries:deal water")
}

// Each round is 100 orders, in which nobody pairs anything, or takes wrap with beans.
pub fn usual_trade(rounds: Size) -> List<Order> {
  common = rounds_of(24, ["burger fries", "burger rings", "chicken fries", "chicken rings"])
  rare = orders_of(["wrap fries", "wrap rings", "burger beans", "chicken beans"])
  List.filled(rounds, common + rare).flat_map(round => round)
}

// ## Drawing meals

// Returns a position, with a chance in proportion to its weight.
pub fn draw(edit rng: random.Rng, weights: [Int]) -> Int {
  var left = rng.below(weights.sum())
  for at, weight in weights {
    if left < weight { return at }
    left -= weight
  }

  panic("the weights add up to more than was drawn")
}

// This diner's only real taste is for slaw with fish.
pub fn draw_meal(edit rng: random.Rng) -> List<Name> {
  main = mains[draw(edit rng, [30, 20, 8, 25, 10, 7])]
  var meal: List<Name> = [main]
  for at, percent in [45, 10, if main == "fish" { 35 } else { 6 }, 8, 7, 6, 4] {
    if rng.below(100) < percent { meal.push(sides[at]) }
  }

  if rng.below(100) < 70 { meal.push(drinks[draw(edit rng, [45, 10, 20, 15, 10])]) }
  meal
}

// ## Judging more orders than a test could send

// Each order is placed so many times. There's a batch for each binary digit of those numbers, and
// the evidence is doubled from one digit to the next.
pub fn pairings_after(trade: [(Order, Int)]) -> List<Text> {
  items = trade[0].0.menu.value
  var totals = Map<Combination, Evidence>()
  for (placed, _) in trade {
    for combination in placed.combinations() { totals[combination] = Evidence {} }
  }

  for digit in reverse 0..30 {
    batch =
      trade.filter_map(((each, times)) => if ((times >> digit) & 1) == 1 { each } else { none })
    index = Index(batch, Set.of(items.keys()))
    for combination, edit total in totals {
      total.add(copy total)
      if not batch.is_empty() { total.add(index.evidence(combination)) }
    }
  }

  totals.filter_map((combination, total) => {
    if chance.judge(total, combination.size()).is_pairing { combination.text() } else { none }
  })
}

// Each text is ordered so many thousand times.
pub fn pairings_in_thousands(trade: Trade) -> List<Text> {
  orders = orders_of(trade.map(((text, _)) => text))
  pairings_after(List.filled_by(trade.size, at => (orders[at], 1_000 * trade[at].1)))
}

// ## Meals of a fixed size, with an optional dessert

type FewTenths = Int where 1 <= it <= 3
type MoreTenths = Int where 4 <= it <= 9
type Diners = Int where 5 <= it <= 7
type PerParty = Int where 3 <= it <= 30

// What else goes on among those who dine alone.
pub type Twist =
  | nothing
  | dip_is_prompted    // beside three of the mains
  | main0_comes_alone  // without the staples
  | coffees            // Half of the orders are just a coffee.

// An order has a main for each diner, from a menu of eight, and some staples. Whether it has pie
// depends only on whether it's for a party.
pub data Dining {
  party_size: Diners,
  alone_per_party: PerParty,
  pie_alone: FewTenths,
  pie_in_party: MoreTenths,
}

pub fn Dining.trade(self, staple_count: Size, twist: Twist) -> Trade {
  staples = List.filled_by(staple_count, n => " staple{n}").join("")
  parties = sets_of(@party_size, 8)
  var trade = Trade()
  for party in parties {
    items = party.map(n => "main{n}").join(" ") + staples
    trade += with_extras(items, 80, [("pie", 8 * @pie_in_party)])
  }

  each_main = parties.size * @alone_per_party
  for n in 0..8 {
    rest = match twist {
      :dip_is_prompted if n < 3 => "{staples} dip:prompt"
      :main0_comes_alone if n == 0 => ""
      else => staples
    }

    trade += with_extras("main{n}{rest}", 10 * each_main, [("pie", each_main * @pie_alone)])
  }

  if twist is :coffees { trade.push(("coffee", trade.sum(((_, times)) => times))) }
  trade
}

// ## Named deals, of any size and share

type Courses = Int where 2 <= it <= 5
type DealSize = Int where 2 <= it <= 6
type DealCount = Int where 1 <= it <= 3
type Added = Int where 0 <= it <= 2
type Share = Int where 1 <= it <= 8

// Some customers pick one of two items from each course. Others buy a named deal, and add to it
// from the last few courses. Anyone may take pie too, and some just buy a coffee.
pub data Chain {
  courses: Courses,
  deals: DealCount,
  deal_size: DealSize,
  added: Added,
  deal_tenths: Share,  // The deals' part of all the meals.
  pie: FewTenths,
  has_coffees: Bool,
}

// The first deal's buyers take pie in so many orders out of ten.
pub fn Chain.trade(self, pie_with_first_deal: Int) -> Trade {
  courses = List.filled_by(@courses, n => "a{n} b{n}")
  (meals, additions) = (meals_of(courses), meals_of(courses.last_items(@added)))
  var trade = Trade()
  (each_meal, each_deal) =
    ((10 - @deal_tenths) * @deals * additions.size, @deal_tenths * meals.size)
  for meal in meals {
    trade += with_extras(meal, 10 * each_meal, [("pie", each_meal * @pie)])
  }

  for n in 0..@deals {
    shared = List.filled_by(@deal_size - 1, at => " part{at}:deal").join("")
    for addition in additions {
      tenths = if n == 0 { pie_with_first_deal } else { @pie }
      items = "meal{n} main{n}:deal{shared}{addition}"
      trade += with_extras(items, 10 * each_deal, [("pie", each_deal * tenths)])
    }
  }

  if @has_coffees { trade.push(("coffee", trade.sum(((_, times)) => times))) }
  trade
}
