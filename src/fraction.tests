test "fractions that round to the same float still go by the higher" {
  (lower, upper) = (of((1 << 60) + 1, 1 << 60), of(1 << 60, (1 << 60) - 1))
  expect lower.to_float() == upper.to_float()
  expect upper.is_above(lower) and not lower.is_above(upper)
}

test "equal fractions tie and print alike, however they were made" {
  (sum, whole) = (of(1, 10).plus(of(2, 10)), of(3, 100).times(10))
  expect not sum.is_above(whole) and not whole.is_above(sum)
  expect sum.to_float() == 0.3 and whole.to_float() == 0.3
}

type SavedLift = F64 where 1.4 <= it <= 1e18

test "a lift that was saved as a float is just as it was" (old: SavedLift) {
  expect Fraction.upgrade(old).to_float() == old
}

test "millionths are rounded up" {
  expect of(1, 3).in_millionths() == 333_334 and of(5, 2).in_millionths() == 2_500_000
}
