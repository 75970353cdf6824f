// What's listed as a pairing, in chains whose customers' tastes are known. After the real tastes,
// each section is about one thing that could mislead. The orders come from trades.tests and
// shares.tests.
import random
import ./chance
import ./evidence { Evidence }
import ./helpers { combination_of, default_limits, one_by_one, order_from, Trade, with_extras }
import ./index { Index }
import ./menu
import ./names { Name }
import ./order { Line, Order }
import ./report
import ./shares {
  Diner, pairings_in_the_long_run, Parties, Promotions, QuickBuys, with_parties, with_quick_buys,
}
import ./summary { Summary }
import ./trades {
  Chain, Dining, draw, draw_meal, drinks, mains, meals_and_named_deals, meals_of, orders_of,
  pairings_in_thousands, rounds_of, sets_of, sides, Twist, usual_trade,
}

// Counts the orders as a server with the default flags does.
fn Summary.receive(edit self, orders: [Order]) {
  for batch in orders.chunks(1_000) { @absorb(batch, default_limits) }
}

fn summary_of(orders: [Order]) -> Summary {
  var summary = Summary.new()
  summary.receive(orders)
  summary
}

fn after_500_rounds(texts: [Text]) -> Summary { summary_of(rounds_of(500, texts)) }

fn Summary.listed(self) -> List<Text> {
  report.answer_for_daypart(self, :list(:pairings, 10_000, none)).map(line => line.cut(' ').0)
}

// Whether the combination's report has each of these fields.
fn Summary.shows(self, items: [Name], fields: Str) -> Bool {
  line = report.answer_for_daypart(self, :count(combination_of(items)))[0]
  fields.words().all(field => line.words().has(field))
}

// ## Real tastes

test "a real taste is listed, whether it adds to a meal of fixed size or changes it" {
  with_fish = each("fries slaw", "slaw")
  var round = List<Text>()
  for drink in ["cola", "shake"] {
    for main in ["burger", "chicken", "wrap"] { round.push("{main} fries {drink}") }
    round.extend(["fish fries {drink}", "fish {with_fish} {drink}"])
  }

  expect after_500_rounds(round).listed().has("fish+slaw")
}

test "a real taste is listed where a meal has four items, and some add a dessert" {
  var round = List<Text>()
  for dessert in ["", "", "", " pie"] {
    round.extend(["fish slaw fries cola{dessert}", "fish slaw rings cola{dessert}"])
    for main in ["burger", "chicken", "wrap"] {
      round.extend(["{main} fries beans cola{dessert}", "{main} rings salad cola{dessert}"])
    }
  }

  expect after_500_rounds(round).listed().has("fish+slaw")
}

// A meal is a main, a side and enough staples to make up its size. Fish buyers all take slaw, and
// the others take each of three sides equally.
test "a strong choice of side is listed, whatever the size of a meal" {
  (size, main_count, quarters_with_dessert) = (each(2..=31), each(4, 6), each(0..=4))
  staples: List<Name> = List.filled_by(size - 2, n => "staple{n}")
  on_menu = mains + sides + staples
  var round = List<Order>()
  for main in mains[..main_count] {
    for side in sides[..3] {
      for quarter in 0..4 {
        var items: List<Name> = [main, if main == "fish" { "slaw" } else { side }]
        if quarter < quarters_with_dessert { items.push("pie") }
        round.push(order_from(on_menu, items + staples))
      }
    }
  }

  one_round = Index(round, Set.of(on_menu)).evidence(combination_of(["fish", "slaw"]))
  var total = Evidence {}
  for _ in 0..100 { total.add(one_round) }
  expect chance.judge(total, 2).is_pairing
}

// ## Single choices

test "only the real taste is listed, though many just buy a coffee or a fixed meal deal" {
  ready_made = each("burger:deal fries:deal cola:deal", "coffee")
  var rng = random.new(1), texts = List<Text>()
  for _ in 0..20_000 {
    texts.push(if rng.below(100) < 40 { ready_made } else { draw_meal(edit rng).join(" ") })
  }

  var summary = Summary.new()
  summary.receive(orders_of(texts))
  expect summary.listed() == ["fish+slaw"]
}

test "customers who pick one item or none make no pairings" (
  diner: Diner,
  parties: Parties,
  buys: QuickBuys,
) {
  for meals in [diner.meals(), with_parties(diner.meals(), parties)] {
    expect pairings_in_the_long_run(with_quick_buys(meals, buys)) == []
  }
}

// README.md gives this as a limit of the rule for single choices.
test "items are a pairing only if some who pick two or more go without them" {
  round: List<Text> = ["burger fries pie", "cola", "coffee"]
  expect after_500_rounds(round).listed() == []
  expect after_500_rounds(round + ["wrap water"]).listed().has("burger+fries+pie")
}

// ## Order sizes and parties

test "orders for three make no pairings, when every sequence of meals is ordered alike" {
  var meals = List<Text>()
  for main in mains[..3] {
    for side in ["", " fries", " rings"] {
      for drink in ["", " cola", " shake"] { meals.push("{main}{side}{drink}") }
    }
  }

  var texts = List<Text>()
  for first in meals {
    for second in meals {
      for third in meals { texts.extend(["{first} {second} {third}", third, third]) }
    }
  }

  var summary = Summary.new()
  summary.receive(orders_of(texts))
  expect summary.order_count == 59_049
  expect summary.listed() == []
  expect summary.shows(["fish", "rings", "shake"], "count=8317 error=0 pairing=no")
}

test "orders for several people make no pairings" (diner: Diner, parties: Parties) {
  expect pairings_in_the_long_run(with_parties(diner.meals(), parties)) == []
}

test "only the real taste is listed, whether or not some orders feed two or four" {
  party_weights = each([65, 25, 0, 10], [100, 0, 0, 0])
  on_offer = Frozen.of(menu.of(mains + sides + drinks))
  var summary = Summary.new(), rng = random.new(1)
  for thousands in 1..=200 {
    var orders = List<Order>()
    for _ in 0..1_000 {
      var items = List<Name>()
      for _ in 0..=draw(edit rng, party_weights) { items.append(draw_meal(edit rng)) }
      orders.push(order.of(items.map(item => Line { item, source: :chosen }), on_offer))
    }

    summary.receive(orders)
    if thousands is 50 | 200 { expect summary.listed() == ["fish+slaw"] }
  }
}

test "only the real taste is listed, where a few orders feed about five and some add a dessert" {
  var rng = random.new(u64(each(1, 2, 3))), texts = List<Text>()
  for _ in 0..50_000 {
    var items = List<Text>()
    diners = if rng.below(100) < 94 { 1 } else { 4 + rng.below(3) }
    for _ in 0..diners {
      main = rng.below(20)
      side = if main == 0 and rng.below(2) == 0 { 0 } else { rng.below(8) }
      items.push("main{main} side{side} drink{rng.below(8)}")
      if rng.below(100) < 5 { items.push("pie") }
    }

    texts.push(items.join(" "))
  }

  expect summary_of(orders_of(texts)).listed() == ["main0+side0"]
}

test "a dessert that parties take more often doesn't pair with every main" {
  var trade = Trade()
  for party in sets_of(5, 10) {
    trade += with_extras("{party.map(n => "main{n}").join(" ")} fries cola", 5, [("pie", 2)])
    for n in party { trade += with_extras("main{n} fries cola", 10, [("pie", 1)]) }
  }

  summary = summary_of(orders_of(one_by_one(trade)))
  expect summary.order_count == 13_860
  expect summary.listed() == []
  expect summary.shows(["main0", "pie"], "count=378 error=0 chosen=378 pairing=no")
}

test "however often parties and single diners take a dessert, it pairs with nothing" (
  dining: Dining,
) {
  (staples, twist) = (each(0..=4), each(Twist.all))
  pairings = pairings_in_thousands(dining.trade(staples, twist))
  expect not pairings.any(name => name.contains("pie"))

  // Nor does anything else pair, unless one diner's six items are in the same size as a party's
  // eight, or nine that count as eight. README.md gives that as a limit.
  expect pairings == [] or (staples == 3 and twist is :dip_is_prompted and dining.party_size <= 6)
}

test "items that are just popular in two sizes that are judged as one make no pairing" {
  var round: List<Text> = List.filled(20, "burger fries")
  round.extend(["fish slaw fries cola pie", "fish slaw fries cola pie", "fish fries cola pie"])
  round.push("burger slaw fries rings cola pie")
  summary = summary_of(rounds_of(100, round))
  expect summary.shows(["fish", "slaw"], "chosen=200 expected=225.0 lift=0.89 pairing=no")
}

// README.md gives this as a limit of the rule for sizes.
test "two extras are a pairing only if some orders of like size go without them" {
  meals: List<Text> = ["burger fries cola", "fish rings shake", "wrap fries water"]
  round = meals + meals + ["burger fries cola coffee pie", "fish rings shake coffee pie"]
  expect not after_500_rounds(round).listed().has("coffee+pie")
  expect after_500_rounds(round + meals.map(meal => "{meal} salad")).listed().has("coffee+pie")
}

// ## Prompts and deals

test "a prompt beside one main makes no pairing for another" {
  summary = after_500_rounds(
    ["burger rings:prompt", "burger", "burger", "burger"]
      + ["chicken rings", "chicken", "chicken", "chicken"]
  )
  expect summary.listed() == []
  expect summary.shows(["chicken", "rings"], "count=500 error=0 chosen=500 pairing=no")
  expect summary.shows(["burger", "rings"], "prompted=500 pairing=no")
}

test "a deal with one main makes no pairing for another" {
  summary = after_500_rounds(["burger:deal fries:deal", "burger", "chicken fries", "chicken"])
  expect summary.listed() == []
  expect summary.shows(["chicken", "fries"], "count=500 error=0 chosen=500 pairing=no")
  expect summary.shows(["burger", "fries"], "deal=500 pairing=no")
}

test "prompts and deals make no pairings" (diner: Diner, promotions: Promotions) {
  var meals = diner.meals()
  for promotion in promotions { meals = promotion.applied_to(meals) }
  expect pairings_in_the_long_run(meals) == []
}

test "a real pairing is listed, though one of its items is prompted and in a deal elsewhere" {
  var round: List<Text> = ["fish slaw", "fish slaw", "fish slaw"]
  round.extend(["fish fries", "burger slaw:prompt", "wrap:deal slaw:deal"])
  for main in ["burger", "wrap", "chicken"] { round.extend([main, "{main} fries", "{main} rings"]) }

  summary = after_500_rounds(round)
  expect summary.listed().has("fish+slaw")
  expect summary.shows(["fish", "slaw"], "count=1500 error=0 chosen=1500")
  expect not summary.listed().has("burger+slaw") and not summary.listed().has("slaw+wrap")
}

test "a real pairing is listed, though it's also the only deal" {
  var round: List<Text> = ["fish slaw", "fish:deal slaw:deal"]
  for main in mains[..2] { round.extend(sides[..2].map(side => "{main} {side}")) }
  expect after_500_rounds(round).listed().has("fish+slaw")
}

// ## Named deals

test "naming a deal makes no pairings among other customers' items" {
  coffees = List<Text>.filled(each(0, 32), "coffee")
  summary = summary_of(rounds_of(200, meals_and_named_deals() + coffees))
  expect summary.listed() == []
  expect summary.shows(["chicken", "pie"], "count=800 error=0 chosen=800 pairing=no")
}

test "named deals make no pairings, whatever their buyers add" (chain: Chain) {
  expect pairings_in_thousands(chain.trade(chain.pie)) == []
}

test "parties make no pairings with a named deal" {
  with_name = List.filled_by(10, n => if n == 0 { "meal1 main0:deal" } else { "main{n}" })
  var trade = Trade()
  for party in sets_of(5, 10) {
    trade += with_extras("{party.map(n => with_name[n]).join(" ")} fries cola", 10, [("pie", 4)])
    for n in party {
      trade += with_extras("{with_name[n]} fries cola", 20, [("pie", 2)])
    }
  }

  expect pairings_in_thousands(trade) == []
}

test "only the real pairing is listed beside a named deal" {
  wraps = meals_of(["wrap", "beans", "cola water", "pie sundae"])
  summary = summary_of(rounds_of(200, meals_and_named_deals() + wraps))
  expect summary.listed() == ["beans+wrap"]
  expect summary.shows(["beans", "wrap"], "count=800 error=0 chosen=800")
}

test "a real pairing is listed, though it's also a named deal that people add a drink to" {
  round =
    meals_of(["burger chicken", "fries rings"]) + ["fish slaw", "meal1 fish:deal slaw:deal cola"]
  expect after_500_rounds(round).listed().has("fish+slaw")
}

test "what a deal's buyers add is judged among them, whether or not the deal is named" {
  deal = "{each("", "meal1 ")}burger:deal fries:deal"
  snacks =
    meals_of(["tea coffee", "cake scone", "jam cream"]).flat_map(snack => List.filled(3, snack))
  unpaired = meals_of(["cola water", "pie sundae"]).map(added => "{deal}{added}")
  expect after_500_rounds(snacks + unpaired).listed().all(name => name.contains("meal1"))

  paired: List<Text> = ["{deal} cola pie", "{deal} water sundae"]
  expect after_500_rounds(snacks + paired).listed().filter(name => not name.contains("meal1"))
    == ["cola+pie", "sundae+water"]
}

test "what only a named deal's buyers take is listed with it" {
  var round = meals_of(["chicken fish", "cola water"])
  round.extend(["meal1 burger:deal fries:deal pie", "meal1 burger:deal fries:deal"])
  expect after_500_rounds(round).listed() == ["meal1+pie"]
}

// README.md's limits are that the deal comes to at most five items before the pie, as do the other
// meals, and that a lift can't be high if the deal is most of the trade.
test "what a named deal's buyers strongly favor is listed" (chain: Chain) {
  deal_size = each(2, 3, 4)
  within_limits = Chain {
    ..chain,
    deal_size,
    added: min(chain.added, 4 - deal_size),
    deal_tenths: min(chain.deal_tenths, 4),
    pie: 1,
  }

  expect pairings_in_thousands(within_limits.trade(5)) == ["meal0+pie"]
}

test "a deal's name is still known for one after a stray order without the deal" {
  var round = meals_of(["chicken fish", "cola water", "fries rings slaw pie"])
  round.extend(["meal1 burger:deal fries:deal pie", "meal1 burger:deal fries:deal sundae"])
  expect summary_of(orders_of(["meal1 cola"]) + rounds_of(500, round)).listed().has("meal1+pie")
}

// ## Bursts

test "a dozen orders in a row make no pairing" {
  summary = summary_of(usual_trade(200) + rounds_of(12, ["wrap beans"]) + usual_trade(10))
  expect summary.listed() == []
  expect summary.shows(["wrap", "beans"], "chosen=12 judged=1012 lift=11.86 pairing=no")
}

test "a pairing is listed once it has been chosen 30 times" {
  round: List<Text> = ["fish slaw", "burger fries", "chicken rings", "wrap beans"]
  early = summary_of(rounds_of(29, round))
  expect early.listed() == []
  expect early.shows(["fish", "slaw"], "lift=4.00 pairing=no")
  expect summary_of(rounds_of(30, round)).listed()
    == ["beans+wrap", "burger+fries", "chicken+rings", "fish+slaw"]
}

// ## Outages

// README.md gives this as a limit. Each pair is judged on the orders that offered both its items.
test "the items that are left during an outage look like pairings, until later orders water it down" {
  every_pair = List.filled_by(100, n => "main{n / 10} side{n % 10}")
  left: List<Name> = ["main0", "main1", "side0", "side1"]
  during = List.filled_by(500, n => order_from(left, [left[n % 2], left[2 + n / 2 % 2]]))
  var summary = summary_of(rounds_of(50, every_pair) + during + rounds_of(50, every_pair))
  expect summary.listed() == ["main0+side0", "main0+side1", "main1+side0", "main1+side1"]
  expect summary.shows(["main0", "side0"], "lift=1.51")

  summary.receive(rounds_of(100, every_pair))
  expect summary.listed() == []
}
