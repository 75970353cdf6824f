import ./helpers { combination_of, order_from, order_of }
import ./names { Name }

test "every order is counted at once, in its own time of day, and full batches aren't kept" {
  var counts = Counts.new()
  limits = Limits { bucket: 4, capacity: 100 }
  pair = combination_of(["burger", "fries"])
  counts.record(:dinner, order_of(["burger", "fries"]), limits)
  for n in 1..=10 {
    counts.record(:lunch, order_of(["burger", "fries"]), limits)
    expect counts.summary(:lunch).entry(pair).count == n
    expect counts.orders_in_batch(:lunch).size == n % 4
  }

  expect counts.summary(:dinner).entry(pair).count == 1
  expect counts.summary(:late).order_count == 0
}

test "very large orders end a batch early" {
  var counts = Counts.new()
  for n in 1..=10 {
    large = order_of(List.filled_by(32, i => "item{i}"))
    counts.record(:lunch, large, Limits { bucket: 1_000, capacity: 100 })
    expect counts.orders_in_batch(:lunch).size == n % 10
  }

  expect counts.saved_summary(:lunch).entries.size == 100
}

test "a closed batch leaves no rows behind, even if the bucket has shrunk" {
  var counts = Counts.new()
  for _ in 0..5 {
    counts.record(:lunch, order_of(["cola", "pie"]), Limits { bucket: 9, capacity: 9 })
  }

  expect counts.batched_orders.size() == 5

  counts.record(:lunch, order_of(["cola", "pie"]), Limits { bucket: 2, capacity: 9 })
  expect counts.batched_orders.size() == 0 and counts.batches.size() == 0
  expect counts.summary(:lunch).entry(combination_of(["cola", "pie"])).count == 6
}

test "one combination's lift is the whole summary's, in a batch, in the table and once forgotten" {
  on_menu: List<Name> = ["burger", "cola", "fish", "fries", "pie", "slaw"]
  limits = Limits { bucket: each(40, 1_000), capacity: each(5, 100) }  // The orders have seven.
  round = [
    order_from(on_menu, ["fish", "slaw"]),
    order_from(on_menu, ["burger", "cola", "pie"]),
    order_from(on_menu, ["burger", "fries"]),
    order_from(on_menu[..5], ["cola", "fries"]),
    order_from(on_menu, ["burger", "fries"]),
  ]
  combinations = order_of(on_menu).combinations()
  var counts = Counts.new(), pairings_seen = 0
  for n in 0..400 {
    counts.record(:lunch, round[n % round.size], limits)
    orders = counts.orders_in_batch(:lunch)
    (summary, batch) = (counts.summary(:lunch), Index(orders, Set.of(on_menu)))
    for combination in combinations {
      verdict = chance.judge(summary.entry(combination).evidence, combination.size())
      expect counts.pairing_lift(:lunch, batch, combination)
        == if verdict.is_pairing { verdict.lift } else { none }
      pairings_seen += Int(verdict.is_pairing)
    }
  }

  expect pairings_seen > 0
}
