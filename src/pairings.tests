// What's listed as a pairing, in chains whose customers' tastes are known.
import random
import ./chance
import ./combination { Combination }
import ./evidence { Evidence, Index }
import ./helpers { combination_of, default_limits, one_by_one, order_from, Trade, with_extras }
import ./menu
import ./names { Name }
import ./order { Line, Order, Source }
import ./protocol
import ./report
import ./summary { Summary }

const mains: List<Name> = ["burger", "chicken", "fish", "cheeseburger", "wrap", "veggie"]
const sides: List<Name> = ["fries", "rings", "slaw", "sundae", "pie", "salad", "beans"]
const drinks: List<Name> = ["cola", "shake", "water", "lemonade", "coffee"]

// Each text is an order's lines, as a kiosk sends them. Every item is on the menu.
fn orders_of(texts: [Text]) -> List<Order> {
  receipts = texts.map(text => {
    (_, :order(_, lines)) = protocol.parse_event("ORDER 1 12:00 {text}") else panic("not an order")
    lines
  })

  ordered: List<Name> = receipts.flat_map(lines => lines.map(line => line.item))
  on_offer = Frozen.of(menu.of(Set.of(mains + sides + drinks + ordered).keys()))
  receipts.map(lines => order.of(lines, on_offer))
}

// Counts the orders as a server with the default flags does.
fn Summary.receive(edit self, orders: [Order]) {
  for batch in orders.chunks(1_000) { @absorb(batch, default_limits) }
}

fn rounds_of(count: Size, texts: [Text]) -> List<Order> {
  List.filled(count, orders_of(texts)).flat_map(round => round)
}

fn summary_of(orders: [Order]) -> Summary {
  var summary = Summary.new()
  summary.receive(orders)
  summary
}

fn after_500_rounds(texts: [Text]) -> Summary { summary_of(rounds_of(500, texts)) }

fn Summary.listed(self) -> List<Text> {
  report.answer(self, :list(:pairings, 10_000, none)).map(line => line.cut(' ').0)
}

// Whether the combination's report has each of these fields.
fn Summary.shows(self, items: [Name], fields: Str) -> Bool {
  line = report.answer(self, :count(combination_of(items)))[0]
  fields.words().all(field => line.words().has(field))
}

test "a prompt beside one main makes no pairing for another" {
  summary = after_500_rounds(
    ["burger rings:prompt", "burger", "burger", "burger"]
      + ["chicken rings", "chicken", "chicken", "chicken"]
  )
  expect summary.listed() == []
  expect summary.shows(["chicken", "rings"], "count=500 error=0 chosen=500 pairing=no")
  expect summary.shows(["burger", "rings"], "prompted=500 pairing=no")
}

test "a deal with one main makes no pairing for another" {
  summary = after_500_rounds(["burger:deal fries:deal", "burger", "chicken fries", "chicken"])
  expect summary.listed() == []
  expect summary.shows(["chicken", "fries"], "count=500 error=0 chosen=500 pairing=no")
  expect summary.shows(["burger", "fries"], "deal=500 pairing=no")
}

test "a real pairing is listed, though one of its items is prompted and in a deal elsewhere" {
  var round: List<Text> = ["fish slaw", "fish slaw", "fish slaw"]
  round.extend(["fish fries", "burger slaw:prompt", "wrap:deal slaw:deal"])
  for main in ["burger", "wrap", "chicken"] { round.extend([main, "{main} fries", "{main} rings"]) }

  summary = after_500_rounds(round)
  expect summary.listed().has("fish+slaw")
  expect summary.shows(["fish", "slaw"], "count=1500 error=0 chosen=1500")
  expect not summary.listed().has("burger+slaw") and not summary.listed().has("slaw+wrap")
}

test "a real pairing is listed, though it's also the only deal" {
  var round: List<Text> = ["fish slaw", "fish:deal slaw:deal"]
  for main in mains[..2] { round.extend(sides[..2].map(side => "{main} {side}")) }
  expect after_500_rounds(round).listed().has("fish+slaw")
}

test "orders for three make no pairings, when every sequence of meals is ordered alike" {
  var meals = List<Text>()
  for main in mains[..3] {
    for side in ["", " fries", " rings"] {
      for drink in ["", " cola", " shake"] { meals.push("{main}{side}{drink}") }
    }
  }

  var texts = List<Text>()
  for first in meals {
    for second in meals {
      for third in meals { texts.extend(["{first} {second} {third}", third, third]) }
    }
  }

  var summary = Summary.new()
  summary.receive(orders_of(texts))
  expect summary.order_count == 59_049
  expect summary.listed() == []
  expect summary.shows(["fish", "rings", "shake"], "count=8317 error=0 pairing=no")
}

// Returns a position, with a chance in proportion to its weight.
fn draw(edit rng: random.Rng, weights: [Int]) -> Int {
  var left = rng.below(weights.sum())
  for at, weight in weights {
    if left < weight { return at }
    left -= weight
  }

  panic("the weights add up to more than was drawn")
}

// This diner's only real taste is for slaw with fish.
fn draw_meal(edit rng: random.Rng) -> List<Name> {
  main = mains[draw(edit rng, [30, 20, 8, 25, 10, 7])]
  var meal: List<Name> = [main]
  for at, percent in [45, 10, if main == "fish" { 35 } else { 6 }, 8, 7, 6, 4] {
    if rng.below(100) < percent { meal.push(sides[at]) }
  }

  if rng.below(100) < 70 { meal.push(drinks[draw(edit rng, [45, 10, 20, 15, 10])]) }
  meal
}

test "only the real taste is listed, whether or not some orders feed two or four" {
  party_weights = each([65, 25, 0, 10], [100, 0, 0, 0])
  on_offer = Frozen.of(menu.of(mains + sides + drinks))
  var summary = Summary.new(), rng = random.new(1)
  for thousands in 1..=200 {
    var orders = List<Order>()
    for _ in 0..1_000 {
      var items = List<Name>()
      for _ in 0..=draw(edit rng, party_weights) { items.append(draw_meal(edit rng)) }
      orders.push(order.of(items.map(item => Line { item, source: :chosen }), on_offer))
    }

    summary.receive(orders)
    if thousands is 50 | 200 { expect summary.listed() == ["fish+slaw"] }
  }
}

test "only the real taste is listed, though many just buy a coffee or a fixed meal deal" {
  ready_made = each("burger:deal fries:deal cola:deal", "coffee")
  var rng = random.new(1), texts = List<Text>()
  for _ in 0..20_000 {
    texts.push(if rng.below(100) < 40 { ready_made } else { draw_meal(edit rng).join(" ") })
  }

  var summary = Summary.new()
  summary.receive(orders_of(texts))
  expect summary.listed() == ["fish+slaw"]
}

test "a real taste is listed, whether it adds to a meal of fixed size or changes it" {
  with_fish = each("fries slaw", "slaw")
  var round = List<Text>()
  for drink in ["cola", "shake"] {
    for main in ["burger", "chicken", "wrap"] { round.push("{main} fries {drink}") }
    round.extend(["fish fries {drink}", "fish {with_fish} {drink}"])
  }

  expect after_500_rounds(round).listed().has("fish+slaw")
}

test "a real taste is listed where a meal has four items, and some add a dessert" {
  var round = List<Text>()
  for dessert in ["", "", "", " pie"] {
    round.extend(["fish slaw fries cola{dessert}", "fish slaw rings cola{dessert}"])
    for main in ["burger", "chicken", "wrap"] {
      round.extend(["{main} fries beans cola{dessert}", "{main} rings salad cola{dessert}"])
    }
  }

  expect after_500_rounds(round).listed().has("fish+slaw")
}

// A meal is a main, a side and enough staples to make up its size. Fish buyers all take slaw, and
// the others take each of three sides equally.
test "a strong choice of side is listed, whatever the size of a meal" {
  (size, main_count, quarters_with_dessert) = (each(2..=31), each(4, 6), each(0..=4))
  staples: List<Name> = List.filled_by(size - 2, n => "staple{n}")
  on_menu = mains + sides + staples
  var round = List<Order>()
  for main in mains[..main_count] {
    for side in sides[..3] {
      for quarter in 0..4 {
        var items: List<Name> = [main, if main == "fish" { "slaw" } else { side }]
        if quarter < quarters_with_dessert { items.push("pie") }
        round.push(order_from(on_menu, items + staples))
      }
    }
  }

  one_round = Index(round, Set.of(on_menu)).evidence(combination_of(["fish", "slaw"]))
  var total = Evidence {}
  for _ in 0..100 { total.add(one_round) }
  expect chance.judge(total, 2).is_pairing
}

test "items that are just popular in two sizes that are judged as one make no pairing" {
  var round: List<Text> = List.filled(20, "burger fries")
  round.extend(["fish slaw fries cola pie", "fish slaw fries cola pie", "fish fries cola pie"])
  round.push("burger slaw fries rings cola pie")
  summary = summary_of(rounds_of(100, round))
  expect summary.shows(["fish", "slaw"], "chosen=200 expected=225.0 lift=0.89 pairing=no")
}

// README.md gives this as a limit of the rule for sizes.
test "two extras are a pairing only if some orders of like size go without them" {
  meals: List<Text> = ["burger fries cola", "fish rings shake", "wrap fries water"]
  round = meals + meals + ["burger fries cola coffee pie", "fish rings shake coffee pie"]
  expect not after_500_rounds(round).listed().has("coffee+pie")
  expect after_500_rounds(round + meals.map(meal => "{meal} salad")).listed().has("coffee+pie")
}

// README.md gives this as a limit of the rule for single choices.
test "items are a pairing only if some who pick two or more go without them" {
  round: List<Text> = ["burger fries pie", "cola", "coffee"]
  expect after_500_rounds(round).listed() == []
  expect after_500_rounds(round + ["wrap water"]).listed().has("burger+fries+pie")
}

// README.md gives this as a limit. Each pair is judged on the orders that offered both its items.
test "the items that are left during an outage look like pairings, until later orders water it down" {
  every_pair = List.filled_by(100, n => "main{n / 10} side{n % 10}")
  left: List<Name> = ["main0", "main1", "side0", "side1"]
  during = List.filled_by(500, n => order_from(left, [left[n % 2], left[2 + n / 2 % 2]]))
  var summary = summary_of(rounds_of(50, every_pair) + during + rounds_of(50, every_pair))
  expect summary.listed() == ["main0+side0", "main0+side1", "main1+side0", "main1+side1"]
  expect summary.shows(["main0", "side0"], "lift=1.51")

  summary.receive(rounds_of(100, every_pair))
  expect summary.listed() == []
}

// ## Parties and a dessert

// Each set of so many of the first `count` numbers.
fn sets_of(size: Int, count: Int) -> List<List<Int>> {
  numbers = List.filled_by(count, n => n)
  List
    .filled_by(1 << count, bits => numbers.filter(n => ((bits >> n) & 1) == 1))
    .filter(set => set.size == size)
}

test "a dessert that parties take more often doesn't pair with every main" {
  var trade = Trade()
  for party in sets_of(5, 10) {
    trade += with_extras("{party.map(n => "main{n}").join(" ")} fries cola", 5, [("pie", 2)])
    for n in party { trade += with_extras("main{n} fries cola", 10, [("pie", 1)]) }
  }

  summary = summary_of(orders_of(one_by_one(trade)))
  expect summary.order_count == 13_860
  expect summary.listed() == []
  expect summary.shows(["main0", "pie"], "count=378 error=0 chosen=378 pairing=no")
}

test "only the real taste is listed, where a few orders feed about five and some add a dessert" {
  var rng = random.new(u64(each(1, 2, 3))), texts = List<Text>()
  for _ in 0..50_000 {
    var items = List<Text>()
    diners = if rng.below(100) < 94 { 1 } else { 4 + rng.below(3) }
    for _ in 0..diners {
      main = rng.below(20)
      side = if main == 0 and rng.below(2) == 0 { 0 } else { rng.below(8) }
      items.push("main{main} side{side} drink{rng.below(8)}")
      if rng.below(100) < 5 { items.push("pie") }
    }

    texts.push(items.join(" "))
  }

  expect summary_of(orders_of(texts)).listed() == ["main0+side0"]
}

// ## Named deals

// Each way to take one item from every course.
fn meals_of(courses: [Text]) -> List<Text> {
  var meals: List<Text> = [""]
  for course in courses {
    meals = meals.flat_map(meal => course.words().map(item => "{meal} {item}"))
  }

  meals
}

fn meals_and_named_deals() -> List<Text> {
  meals_of(["chicken fish", "rings slaw", "cola water", "pie sundae"])
    + List<Text>.filled(8, "meal1 burger:deal fries:deal cola")
    + List<Text>.filled(8, "meal1 burger:deal fries:deal water")
}

test "naming a deal makes no pairings among other customers' items" {
  coffees = List<Text>.filled(each(0, 32), "coffee")
  summary = summary_of(rounds_of(200, meals_and_named_deals() + coffees))
  expect summary.listed() == []
  expect summary.shows(["chicken", "pie"], "count=800 error=0 chosen=800 pairing=no")
}

test "only the real pairing is listed beside a named deal" {
  wraps = meals_of(["wrap", "beans", "cola water", "pie sundae"])
  summary = summary_of(rounds_of(200, meals_and_named_deals() + wraps))
  expect summary.listed() == ["beans+wrap"]
  expect summary.shows(["beans", "wrap"], "count=800 error=0 chosen=800")
}

test "a real pairing is listed, though it's also a named deal that people add a drink to" {
  round =
    meals_of(["burger chicken", "fries rings"]) + ["fish slaw", "meal1 fish:deal slaw:deal cola"]
  expect after_500_rounds(round).listed().has("fish+slaw")
}

test "what a deal's buyers add is judged among them, whether or not the deal is named" {
  deal = "{each("", "meal1 ")}burger:deal fries:deal"
  snacks =
    meals_of(["tea coffee", "cake scone", "jam cream"]).flat_map(snack => List.filled(3, snack))
  unpaired = meals_of(["cola water", "pie sundae"]).map(added => "{deal}{added}")
  expect after_500_rounds(snacks + unpaired).listed().all(name => name.contains("meal1"))

  paired: List<Text> = ["{deal} cola pie", "{deal} water sundae"]
  expect after_500_rounds(snacks + paired).listed().filter(name => not name.contains("meal1"))
    == ["cola+pie", "sundae+water"]
}

test "what only a named deal's buyers take is listed with it" {
  var round = meals_of(["chicken fish", "cola water"])
  round.extend(["meal1 burger:deal fries:deal pie", "meal1 burger:deal fries:deal"])
  expect after_500_rounds(round).listed() == ["meal1+pie"]
}

test "a deal's name is still known for one after a stray order without the deal" {
  var round = meals_of(["chicken fish", "cola water", "fries rings slaw pie"])
  round.extend(["meal1 burger:deal fries:deal pie", "meal1 burger:deal fries:deal sundae"])
  expect summary_of(orders_of(["meal1 cola"]) + rounds_of(500, round)).listed().has("meal1+pie")
}

test "parties make no pairings with a named deal" {
  with_name = List.filled_by(10, n => if n == 0 { "meal1 main0:deal" } else { "main{n}" })
  var trade = Trade()
  for party in sets_of(5, 10) {
    trade += with_extras("{party.map(n => with_name[n]).join(" ")} fries cola", 10, [("pie", 4)])
    for n in party {
      trade += with_extras("{with_name[n]} fries cola", 20, [("pie", 2)])
    }
  }

  expect pairings_in_thousands(trade) == []
}

// ## Bursts

// Each round is 100 orders, in which nobody pairs anything, or takes wrap with beans.
fn usual_trade(rounds: Size) -> List<Order> {
  common = rounds_of(24, ["burger fries", "burger rings", "chicken fries", "chicken rings"])
  rare = orders_of(["wrap fries", "wrap rings", "burger beans", "chicken beans"])
  List.filled(rounds, common + rare).flat_map(round => round)
}

test "a dozen orders in a row make no pairing" {
  summary = summary_of(usual_trade(200) + rounds_of(12, ["wrap beans"]) + usual_trade(10))
  expect summary.listed() == []
  expect summary.shows(["wrap", "beans"], "chosen=12 judged=1012 lift=11.86 pairing=no")
}

test "a pairing is listed once it has been chosen 30 times" {
  round: List<Text> = ["fish slaw", "burger fries", "chicken rings", "wrap beans"]
  early = summary_of(rounds_of(29, round))
  expect early.listed() == []
  expect early.shows(["fish", "slaw"], "lift=4.00 pairing=no")
  expect summary_of(rounds_of(30, round)).listed()
    == ["beans+wrap", "burger+fries", "chicken+rings", "fish+slaw"]
}

// ## Chains where nobody pairs anything
//
// These work out each possible order's exact share of the trade, so luck plays no part.

const small_menu: List<Name> = mains[..3] + sides[..3] + drinks[..2]

// How an order came by each item of the small menu, if it did.
type Tray = List<Source?>
type Shares = Map<Tray, F64>

type Weight = Int where 1 <= it <= 5
type Quarters = Int where 0 <= it <= 4
type Position = Int where 0 <= it < 8

// A diner picks a main, a side and a drink, each without regard to the others. The last weight of
// the sides and of the drinks is for going without.
data Diner { mains: [Weight; 3], sides: [Weight; 4], drinks: [Weight; 3] }

// It reaches some of those who'd have picked the item anyway, and wins over some of the rest.
data Promotion { item: Position, beside: Position, is_deal: Bool, reach: Quarters, wins: Quarters }
type Promotions = List<Promotion> where it.size <= 3

fn tray_of(positions: [Int], source: Source) -> Tray {
  List.filled_by(small_menu.size, at => if positions.has(at) { source } else { none })
}

fn merged(one: Tray, other: Tray) -> Tray {
  List.filled_by(one.size, at => if (one[at]?.rank else -1) > (other[at]?.rank else -1) {
    one[at]
  } else {
    other[at]
  })
}

fn together(ones: Shares, others: Shares) -> Shares {
  var shares = Shares()
  for one, share in ones {
    for other, other_share in others {
      shares.get_or_insert(merged(one, other), 0.0) += share * other_share
    }
  }

  shares
}

fn one_of(items: [Name], weights: [Weight]) -> Shares {
  var shares = Shares()
  for at, weight in weights {
    picked: List<Int> = if items.get(at) is some(item) and small_menu.find(item) is some(position) {
      [position]
    } else {
      []
    }

    shares[tray_of(picked, :chosen)] = F64(weight) / F64(weights.sum())
  }

  shares
}

fn Diner.meals(self) -> Shares {
  food = together(one_of(mains[..3], @mains), one_of(sides[..3], @sides))
  together(food, one_of(drinks[..2], @drinks))
}

fn Promotion.applied_to(self, meals: Shares) -> Shares {
  var shares = Shares()
  for tray, share in meals {
    quarters = if tray[@beside] is none { 0 } else if tray[@item] is none { @wins } else { @reach }
    var promoted = copy tray
    promoted[@item] = if @is_deal { :deal } else { :prompt }
    if @is_deal { promoted[@beside] = :deal }
    if quarters > 0 {
      shares.get_or_insert(promoted, 0.0) += share * F64(quarters) / 4.0
    }

    if quarters < 4 {
      shares.get_or_insert(tray, 0.0) += share * F64(4 - quarters) / 4.0
    }
  }

  shares
}

// Returns the pairings after a billion orders.
fn pairings_in_the_long_run(shares: Shares) -> List<Text> {
  on_offer = Frozen.of(menu.of(small_menu))
  pairings_after(shares.map((tray, share) => {
    var lines = List<Line>()
    for at, item in small_menu {
      if tray[at] is some(source) { lines.push(Line { item, source }) }
    }

    (order.of(lines, on_offer), (share * 1e9).to_int() else panic("not a share"))
  }))
}

// Each order is placed so many times. There's a batch for each binary digit of those numbers, and
// the evidence is doubled from one digit to the next.
fn pairings_after(trade: [(Order, Int)]) -> List<Text> {
  items = trade[0].0.menu.value
  var totals = Map<Combination, Evidence>()
  for (placed, _) in trade {
    for combination in placed.combinations() { totals[combination] = Evidence {} }
  }

  for digit in reverse 0..30 {
    batch =
      trade.filter_map(((each, times)) => if ((times >> digit) & 1) == 1 { each } else { none })
    index = Index(batch, Set.of(items.keys()))
    for combination, edit total in totals {
      total.add(copy total)
      if not batch.is_empty() { total.add(index.evidence(combination)) }
    }
  }

  totals.filter_map((combination, total) => {
    if chance.judge(total, combination.size()).is_pairing { combination.text() } else { none }
  })
}

test "prompts and deals make no pairings" (diner: Diner, promotions: Promotions) {
  var meals = diner.meals()
  for promotion in promotions { meals = promotion.applied_to(meals) }
  expect pairings_in_the_long_run(meals) == []
}

// The weight is against 10 for the orders that feed one diner.
data Party { diners: PartySize, weight: Weight }
type PartySize = Int where 2 <= it <= 10
type Parties = List<Party> where it.size <= 3

fn with_parties(meals: Shares, parties: Parties) -> Shares {
  total = F64(10 + parties.sum(party => party.weight))
  var shares = Shares()
  for tray, share in meals { shares[tray] = share * 10.0 / total }
  for party in parties {
    var trays = copy meals
    for _ in 1..party.diners { trays = together(trays, meals) }
    for tray, share in trays {
      shares.get_or_insert(tray, 0.0) += share * F64(party.weight) / total
    }
  }

  shares
}

test "orders for several people make no pairings" (diner: Diner, parties: Parties) {
  expect pairings_in_the_long_run(with_parties(diner.meals(), parties)) == []
}

// A customer who picks one item at most, and takes any others in a deal or from a prompt. The
// weight is against 10 for all of the other orders.
data QuickBuy { item: Position, source: Source, others: Others, weight: QuickWeight }
type Others = List<Other> where it.size <= 3
data Other { item: Position, is_deal: Bool }
type QuickWeight = Int where 1 <= it <= 50
type QuickBuys = List<QuickBuy> where 1 <= it.size <= 3

fn with_quick_buys(meals: Shares, buys: QuickBuys) -> Shares {
  total = F64(10 + buys.sum(buy => buy.weight))
  var shares = Shares()
  for tray, share in meals { shares[tray] = share * 10.0 / total }
  for buy in buys {
    var tray = tray_of([buy.item], buy.source)
    for other in buy.others {
      tray[other.item] = if other.is_deal { :deal } else { :prompt }
    }

    shares.get_or_insert(tray, 0.0) += F64(buy.weight) / total
  }

  shares
}

test "customers who pick one item or none make no pairings" (
  diner: Diner,
  parties: Parties,
  buys: QuickBuys,
) {
  for meals in [diner.meals(), with_parties(diner.meals(), parties)] {
    expect pairings_in_the_long_run(with_quick_buys(meals, buys)) == []
  }
}

// ## Meals of a fixed size, with an optional dessert

// Each text is ordered so many thousand times.
fn pairings_in_thousands(trade: Trade) -> List<Text> {
  orders = orders_of(trade.map(((text, _)) => text))
  pairings_after(List.filled_by(trade.size, at => (orders[at], 1_000 * trade[at].1)))
}

type FewTenths = Int where 1 <= it <= 3
type MoreTenths = Int where 4 <= it <= 9
type Diners = Int where 5 <= it <= 7
type PerParty = Int where 3 <= it <= 30

// What else goes on among those who dine alone.
type Twist =
  | nothing
  | dip_is_prompted    // beside three of the mains
  | main0_comes_alone  // without the staples
  | coffees            // Half of the orders are just a coffee.

// An order has a main for each diner, from a menu of eight, and some staples. Whether it has pie
// depends only on whether it's for a party.
data Dining {
  party_size: Diners,
  alone_per_party: PerParty,
  pie_alone: FewTenths,
  pie_in_party: MoreTenths,
}

fn Dining.trade(self, staple_count: Size, twist: Twist) -> Trade {
  staples = List.filled_by(staple_count, n => " staple{n}").join("")
  parties = sets_of(@party_size, 8)
  var trade = Trade()
  for party in parties {
    items = party.map(n => "main{n}").join(" ") + staples
    trade += with_extras(items, 80, [("pie", 8 * @pie_in_party)])
  }

  each_main = parties.size * @alone_per_party
  for n in 0..8 {
    rest = match twist {
      :dip_is_prompted if n < 3 => "{staples} dip:prompt"
      :main0_comes_alone if n == 0 => ""
      else => staples
    }

    trade += with_extras("main{n}{rest}", 10 * each_main, [("pie", each_main * @pie_alone)])
  }

  if twist is :coffees { trade.push(("coffee", trade.sum(((_, times)) => times))) }
  trade
}

test "however often parties and single diners take a dessert, it pairs with nothing" (
  dining: Dining,
) {
  (staples, twist) = (each(0..=4), each(Twist.all))
  pairings = pairings_in_thousands(dining.trade(staples, twist))
  expect not pairings.any(name => name.contains("pie"))

  // Nor does anything else pair, unless one diner's six items are in the same size as a party's
  // eight, or nine that count as eight. README.md gives that as a limit.
  expect pairings == [] or (staples == 3 and twist is :dip_is_prompted and dining.party_size <= 6)
}

// ## Named deals, of any size and share

type Courses = Int where 2 <= it <= 5
type DealSize = Int where 2 <= it <= 6
type DealCount = Int where 1 <= it <= 3
type Added = Int where 0 <= it <= 2
type Share = Int where 1 <= it <= 8

// Some customers pick one of two items from each course. Others buy a named deal, and add to it
// from the last few courses. Anyone may take pie too, and some just buy a coffee.
data Chain {
  courses: Courses,
  deals: DealCount,
  deal_size: DealSize,
  added: Added,
  deal_tenths: Share,  // The deals' part of all the meals.
  pie: FewTenths,
  has_coffees: Bool,
}

// The first deal's buyers take pie in so many orders out of ten.
fn Chain.trade(self, pie_with_first_deal: Int) -> Trade {
  courses = List.filled_by(@courses, n => "a{n} b{n}")
  (meals, additions) = (meals_of(courses), meals_of(courses.last_items(@added)))
  var trade = Trade()
  (each_meal, each_deal) =
    ((10 - @deal_tenths) * @deals * additions.size, @deal_tenths * meals.size)
  for meal in meals {
    trade += with_extras(meal, 10 * each_meal, [("pie", each_meal * @pie)])
  }

  for n in 0..@deals {
    shared = List.filled_by(@deal_size - 1, at => " part{at}:deal").join("")
    for addition in additions {
      tenths = if n == 0 { pie_with_first_deal } else { @pie }
      items = "meal{n} main{n}:deal{shared}{addition}"
      trade += with_extras(items, 10 * each_deal, [("pie", each_deal * tenths)])
    }
  }

  if @has_coffees { trade.push(("coffee", trade.sum(((_, times)) => times))) }
  trade
}

test "named deals make no pairings, whatever their buyers add" (chain: Chain) {
  expect pairings_in_thousands(chain.trade(chain.pie)) == []
}

// README.md's limits are that the deal comes to at most five items before the pie, as do the other
// meals, and that a lift can't be high if the deal is most of the trade.
test "what a named deal's buyers strongly favor is listed" (chain: Chain) {
  deal_size = each(2, 3, 4)
  within_limits = Chain {
    ..chain,
    deal_size,
    added: min(chain.added, 4 - deal_size),
    deal_tenths: min(chain.deal_tenths, 4),
    pie: 1,
  }

  expect pairings_in_thousands(within_limits.trade(5)) == ["meal0+pie"]
}
