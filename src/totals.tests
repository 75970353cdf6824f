import ./helpers { combination_of, order_of }
import ./names { Name }
import ./summary { Limits }

// A batch closes after every third order, and forgets what it had only once.
fn Counts.place(edit self, daypart: Daypart, times: Int, items: [Name]) {
  for _ in 0..times {
    @record(daypart, order_of(items), Limits { bucket: 3, capacity: 100 })
  }
}

test "every time of day is added, with its batch, and a combination is held once" {
  var counts = Counts.new()
  for daypart in Daypart.all { counts.place(daypart, 4, ["cola", "pie"]) }

  day = of(counts)
  expect (day.order_count, day.tallies.size, day.max_error) == (20, 1, 0)
  expect day.tally(combination_of(["cola", "pie"])) == Tally { count: 20, error: 0, chosen: 20 }
}

test "the error covers the times of day that forgot a combination, before or after one that has it" {
  var counts = Counts.new()
  counts.place(:lunch, 3, ["cola", "pie"])
  for daypart in [Daypart.breakfast, Daypart.late] {
    counts.place(daypart, 1, ["cola", "pie"])
    counts.place(daypart, 1, ["fries", "pie"])
    counts.place(daypart, 1, ["burger"])
  }

  day = of(counts)
  expect (day.order_count, day.tallies.size, day.max_error) == (9, 1, 2)
  expect day.tally(combination_of(["cola", "pie"])) == Tally { count: 3, error: 2, chosen: 3 }
  expect day.tally(combination_of(["fries", "pie"])) == Tally { error: 2 }
}
