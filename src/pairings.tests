// What's listed as a pairing, in chains whose customers' tastes are known.
import ./helpers { combination_of }
import ./menu
import ./names { Name }
import ./order { Line, Order }
import ./protocol
import ./report
import ./summary { Limits, Summary }

const mains: List<Name> = ["burger", "chicken", "fish", "cheeseburger", "wrap", "veggie"]
const sides: List<Name> = ["fries", "rings", "slaw", "sundae", "pie", "salad", "beans"]
const drinks: List<Name> = ["cola", "shake", "water", "lemonade", "coffee"]

// Each text is an order's lines, as a kiosk sends them.
fn orders_of(texts: [Text]) -> List<Order> {
  on_offer = Frozen.of(menu.of(mains + sides + drinks))
  texts.map(text => {
    (_, :order(_, lines)) = protocol.parse_event("ORDER 1 12:00 {text}") else panic("not an order")
    order.of(lines, on_offer)
  })
}

// Counts the orders as a server with the default flags does.
fn Summary.receive(edit self, orders: [Order]) {
  for batch in orders.chunks(1_000) { @absorb(batch, Limits { bucket: 1_000, capacity: 50_000 }) }
}

fn after_500_rounds(texts: [Text]) -> Summary {
  var summary = Summary.new()
  summary.receive(List.filled(500, orders_of(texts)).flat_map(round => round))
  summary
}

fn Summary.listed(self) -> List<Text> {
  report.answer(self, :list(:pairings, 10_000, none)).map(line => line.cut(' ').0)
}

// Whether the combination's report has each of these fields.
fn Summary.shows(self, items: [Name], fields: Str) -> Bool {
  line = report.answer(self, :count(combination_of(items)))[0]
  fields.words().all(field => line.words().has(field))
}

test "a prompt beside one main makes no pairing for another" {
  summary = after_500_rounds(
    ["burger rings:prompt", "burger", "burger", "burger"]
      + ["chicken rings", "chicken", "chicken", "chicken"]
  )
  expect summary.listed() == []
  expect summary.shows(["chicken", "rings"], "count=500 error=0 chosen=500 pairing=no")
  expect summary.shows(["burger", "rings"], "prompted=500 pairing=no")
}

test "a deal with one main makes no pairing for another" {
  summary = after_500_rounds(["burger:deal fries:deal", "burger", "chicken fries", "chicken"])
  expect summary.listed() == []
  expect summary.shows(["chicken", "fries"], "count=500 error=0 chosen=500 pairing=no")
  expect summary.shows(["burger", "fries"], "deal=500 pairing=no")
}

test "a real pairing is listed, though one of its items is prompted and in a deal elsewhere" {
  var round: List<Text> = ["fish slaw", "fish slaw", "fish slaw"]
  round.extend(["fish fries", "burger slaw:prompt", "wrap:deal slaw:deal"])
  for main in ["burger", "wrap", "chicken"] { round.extend([main, "{main} fries", "{main} rings"]) }

  summary = after_500_rounds(round)
  expect summary.listed().has("fish+slaw")
  expect summary.shows(["fish", "slaw"], "count=1500 error=0 chosen=1500")
  expect not summary.listed().has("burger+slaw") and not summary.listed().has("slaw+wrap")
}
