import bytes
import ./helpers { combination_of, order_from, order_of }
import ./names { Name }

fn Summary.range(self, items: [Name]) -> (Int, Int) {
  entry = @entry(combination_of(items))
  (entry.count, entry.error)
}

const roomy = Limits { bucket: 3, capacity: 100 }

test "a rare combination is forgotten, and comes back with that as its error" {
  (common, rare) = (order_of(["burger", "fries"]), order_of(["cola", "pie"]))
  var summary = Summary.new()
  summary.absorb([common, rare, common], roomy)
  expect summary.range(["burger", "fries"]) == (2, 0)
  expect summary.range(["cola", "pie"]) == (0, 1)
  expect summary.entries.size == 1

  summary.absorb([rare, rare, common], roomy)
  expect summary.range(["burger", "fries"]) == (3, 0)
  expect summary.range(["cola", "pie"]) == (2, 1)
}

test "a full table keeps the commonest, and states the larger error" {
  var summary = Summary.new()
  for (side, times) in [("cola", 5), ("fries", 9), ("pie", 7)] {
    orders = List.filled(times, order_of(["burger", Name.of(side) else panic("bad name")]))
    summary.absorb(orders, Limits { bucket: 1_000, capacity: 2 })
  }

  expect summary.range(["burger", "fries"]) == (9, 0)
  expect summary.range(["burger", "pie"]) == (7, 0)
  expect summary.range(["burger", "cola"]) == (0, 5)
}

test "a stream of combinations that never repeat leaves nothing behind" {
  var summary = Summary.new()
  for batch in 0..50 {
    on_menu: List<Name> = ["burger", "a{batch}", "b{batch}", "c{batch}"]
    summary.absorb(on_menu[1..].map(side => order_from(on_menu, ["burger", side])), roomy)
    expect summary.entries.is_empty()
  }

  expect summary.max_error == 50
}

test "a combination isn't forgotten while an item is unavailable, but is once it's passed over" {
  var summary = Summary.new()
  summary.absorb(List.filled(3, order_of(["cola", "pie"])), roomy)
  for _ in 0..100 {
    summary.absorb(List.filled(3, order_from(["cola"], ["cola"])), roomy)
  }

  expect summary.range(["cola", "pie"]) == (3, 0)

  summary.absorb(List.filled(3, order_of(["cola"])), roomy)
  expect summary.range(["cola", "pie"]) == (3, 0)
  summary.absorb(List.filled(3, order_of(["cola"])), roomy)
  expect summary.range(["cola", "pie"]) == (0, 3)
}

test "combinations that have left the menu make way for new ones" {
  var summary = Summary.new()
  for batch in 0..300 {
    summary.absorb(List.filled(3, order_of(["burger", "side{batch}"])), roomy)
  }

  expect summary.entries.size == roomy.capacity
  expect summary.range(["burger", "side299"]).0 == 3
  expect summary.max_error <= 300
}

// A table is one row, and the store refuses a change of over 64 MiB, so a larger one could never
// close a batch. This measures a hundredth of it, with a trillion orders in every figure.
test "the largest table fits in one change" {
  huge = 1 << 40
  var evidence = Evidence { offered: huge, chosen: huge, prompted: huge, deal: huge }
  evidence.chosen_unjudged = huge
  evidence.chosen_in_deal_orders = huge
  for edit band in evidence.bands.value { band = [huge; 8] }

  var summary = Summary { order_count: 64 * huge, max_error: huge }
  for n in 0..1_000 {
    items: List<Name> = List.filled_by(3, at => (3 * n + at).zero_pad(40))
    summary.entries[combination_of(items)] = Entry { count: 3 * huge, error: huge, evidence }
  }

  var row = List<u8>()
  bytes.write_row(summary, edit row)
  rest_of_change = 128 << 10  // The batch's last order, and the removal of its rows.
  expect Capacity.of(100_001) is none
  expect 100 * row.size + rest_of_change < 64 << 20
}
