fn positions_of(numbers: [u8]) -> Positions {
  var positions = Positions.new()
  for number in numbers { positions.add(Int(number)) }
  positions
}

test "positions are counted as a plain set's are" (ones: List<u8>, others: List<u8>) {
  (one, other) = (positions_of(ones), positions_of(others))
  shared = Set.of(ones).intersection(Set.of(others)).size
  expect one.count() == Set.of(ones).size
  expect one.count_shared(other) == shared

  var both = copy one, only_one = copy one
  both.retain_all(other)
  only_one.remove_all(other)
  expect both.count() == shared and both.count_shared(other) == shared
  expect only_one.count() == one.count() - shared and only_one.count_shared(other) == 0
}
