import ./helpers { combination_of, order_of }

test "every order is counted at once, in its own time of day, and full batches aren't kept" {
  var counts = Counts.new()
  limits = Limits { bucket: 4, capacity: 100 }
  pair = combination_of(["burger", "fries"])
  counts.record(:dinner, order_of(["burger", "fries"]), limits)
  for n in 1..=10 {
    counts.record(:lunch, order_of(["burger", "fries"]), limits)
    expect counts.summary(:lunch).entry(pair).count == n
    expect counts.orders_in_batch(:lunch).size == n % 4
  }

  expect counts.summary(:dinner).entry(pair).count == 1
  expect counts.summary(:late).order_count == 0
}

test "very large orders end a batch early" {
  var counts = Counts.new()
  for n in 1..=10 {
    large = order_of(List.filled_by(32, i => "item{i}"))
    counts.record(:lunch, large, Limits { bucket: 1_000, capacity: 100 })
    expect counts.orders_in_batch(:lunch).size == n % 10
  }

  expect counts.saved_summary(:lunch).entries.size == 100
}

test "a closed batch leaves no rows behind, even if the bucket has shrunk" {
  var counts = Counts.new()
  for _ in 0..5 {
    counts.record(:lunch, order_of(["cola", "pie"]), Limits { bucket: 9, capacity: 9 })
  }

  expect counts.batched_orders.size() == 5

  counts.record(:lunch, order_of(["cola", "pie"]), Limits { bucket: 2, capacity: 9 })
  expect counts.batched_orders.size() == 0 and counts.batches.size() == 0
  expect counts.summary(:lunch).entry(combination_of(["cola", "pie"])).count == 6
}
