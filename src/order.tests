import ./helpers { order_of }

fn numbered(size: Size) -> List<Name> { List.filled_by(size, n => "item{n}") }

test "an order has each of its pairs and triples once, whatever is repeated" {
  found = order_of(["pie", "cola", "burger", "cola"]).combinations()
  expect found.map(each => each.text()).sorted()
    == ["burger+cola", "burger+cola+pie", "burger+pie", "cola+pie"]
  expect order_of(["pie", "pie"]).combinations().is_empty()
}

test "an order knows how many combinations it has" {
  order = order_of(numbered(each(1, 2, 3, 4, 32)))
  expect order.combination_count() == order.combinations().size
}

test "an order has at most 32 different items, and any number of repeats" {
  expect order_of(numbered(32) + numbered(32)).items.size == 32
  expect order_of(numbered(33)) fails :too_many_items
}

test "a deal outranks a choice, which outranks a prompt" {
  (lower, higher) = each((Source.prompt, Source.chosen), (Source.chosen, Source.deal))
  lines = [Line { item: "pie", source: lower }, Line { item: "pie", source: higher }]
  on_offer = Frozen.of(menu.of(["pie"]))
  expect of(lines, on_offer).items["pie"] == higher
  expect of(lines.reversed(), on_offer).items["pie"] == higher
}

test "a combination is two or three different items, in any order" {
  expect combination.of(["pie", "cola"]) == combination.of(["cola", "pie"])
  expect combination.of(["pie", "burger", "cola"])?.text() == "burger+cola+pie"
  expect combination.of(["pie"]) is none
  expect combination.of(["pie", "cola", "pie"]) is none
  expect combination.of(numbered(4)) is none
}
