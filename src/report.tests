// These tests make up a restaurant whose customers' habits are known, and read its reports.
import random
import ./helpers { combination_of, default_limits, order_of }
import ./menu
import ./order { Line, Order, Source }
import ./summary { Limits }

// Customers pick each of these by itself, this often.
const habits: List<(Name, F64)> = [
  ("cola", 0.8),
  ("fries", 0.5),
  ("burger", 0.4),
  ("nuggets", 0.2),
  ("wrap", 0.1),
  ("coffee", 0.1),
  ("pie", 0.05),
  ("salad", 0.05),
  ("toy", 0.02),
]

// These are on the menu for only one order in five, and all at the same times.
const specials: List<(Name, F64)> = [("ribs", 0.3), ("shake", 0.3), ("slaw", 0.1)]

fn pick(edit rng: random.Rng, on_menu: [(Name, F64)]) -> List<Line> {
  var lines = List<Line>()
  for (item, how_often) in on_menu {
    if rng.float() < how_often { lines.push(Line { item, source: :chosen }) }
  }

  lines
}

fn simulated_order(edit rng: random.Rng) -> Order {
  on_menu = if rng.below(5) == 0 { habits + specials } else { habits }
  var lines = pick(edit rng, on_menu)

  // The two real pairings.
  follow(edit lines, "coffee", "pie", :chosen, rng.float() < 0.5)
  follow(edit lines, "ribs", "slaw", :chosen, rng.float() < 0.3)

  // A prompt that works well, and a deal that sells well.
  follow(edit lines, "wrap", "salad", :prompt, rng.float() < 0.7)
  if rng.float() < 0.3 {
    lines.extend([Line { item: "nuggets", source: :deal }, Line { item: "toy", source: :deal }])
  }

  order.of(lines, Frozen.of(menu.of(on_menu.map(habit => habit.0))))
}

fn follow(edit lines: List<Line>, lead: Name, item: Name, source: Source, does: Bool) {
  if does and lines.any(line => line.item == lead) { lines.push(Line { item, source }) }
}

fn simulated_restaurant(seed: u64) -> Summary {
  var summary = Summary.new(), rng = random.new(seed)
  for _ in 0..10 {
    var orders = List<Order>()
    for _ in 0..1_000 { orders.push(simulated_order(edit rng)) }
    summary.absorb(orders, default_limits)
  }

  summary
}

fn top(summary: Summary, listing: Listing, limit: Limit, item: Name? = none) -> List<Text> {
  answer_for_daypart(summary, :list(listing, limit, item)).map(line => line.cut(' ').0)
}

test "only real pairings are listed, and popular items, deals and prompts are set apart" {
  summary = simulated_restaurant(each(1, 2, 3))
  expect top(summary, :pairings, 100) == ["coffee+pie", "ribs+slaw"]
  expect top(summary, :pairings, 100, "slaw") == ["ribs+slaw"]
  expect top(summary, :highest(:common), 1) == ["cola+fries"]
  expect top(summary, :highest(:deals), 1, "toy") == ["nuggets+toy"]
  expect top(summary, :highest(:prompted), 1) == ["salad+wrap"]

  // The specials would look five times likelier than chance if they were judged on every order.
  lift = chance.judge(summary.entry(combination_of(["ribs", "shake"])).evidence, 2).lift
  expect lift?.to_float() is some(times) and 0.8 < times < 1.2
}

test "a triple is a pairing if each item goes with the other two" {
  var summary = Summary.new()
  summary.add(List.filled(30, order_of(["burger", "fries", "pie"])))
  summary.add(List.filled(70, order_of(["cola", "salad"])))
  expect top(summary, :pairings, 10)
    == ["burger+fries", "burger+fries+pie", "burger+pie", "fries+pie"]
  expect top(summary, :highest(:deals), 10).is_empty()
}

test "pairings go by lift, and other listings by their own figure and then by count" {
  on_offer = Frozen.of(menu.of(["a", "b", "c", "d", "e", "f", "g", "h"]))
  var summary = Summary.new()
  for (first, second, chosen, deals) in [("a", "b", 40, 1), ("c", "d", 30, 2), ("e", "f", 50, 1)] {
    for (source, times) in [(Source.chosen, chosen), (Source.deal, deals)] {
      lines =
        [first, second].map(word => Line { item: Name.of(word) else panic("bad name"), source })
      summary.add(List.filled(times, order.of(lines, on_offer)))
    }
  }

  summary.add(List.filled(500, helpers.order_from(on_offer.value.keys(), ["g", "h"])))
  expect top(summary, :pairings, 10) == ["c+d", "a+b", "e+f"]
  expect top(summary, :highest(:common), 10) == ["g+h", "e+f", "a+b", "c+d"]
  expect top(summary, :highest(:deals), 10) == ["c+d", "e+f", "a+b"]
}

test "families' large orders don't make everything a pairing" {
  on_menu: List<(Name, F64)> = List.filled_by(30, n => ("item{n}", 0.07))
  on_offer = Frozen.of(menu.of(on_menu.map(habit => habit.0)))
  var rng = random.new(each(1, 2)), orders = List<Order>()
  for n in 0..20_000 {
    var lines = List<Line>()
    people = if n % 10 == 0 { 5 } else { 1 }
    for _ in 0..people { lines.append(pick(edit rng, on_menu)) }
    follow(edit lines, "item1", "item2", :chosen, rng.float() < 0.3)
    orders.push(order.of(lines, on_offer))
  }

  var summary = Summary.new()
  summary.add(orders)
  expect top(summary, :pairings, 100) == ["item1+item2"]
}

test "a combination is judged from the batch in which it entered the table" {
  limits = Limits { bucket: 10, capacity: 100 }
  var summary = Summary.new()
  summary.absorb(List.filled(10, order_of(["burger", "cola"])), limits)
  summary.absorb(
    List.filled(5, order_of(["burger", "cola"])) + List.filled(5, order_of(["burger", "pie"])),
    limits,
  )

  line = answer_for_daypart(summary, :count(combination_of(["burger", "pie"])))[0]
  expect line.contains(" count=5 error=0 ") and line.contains(" judged=10 ")
}
