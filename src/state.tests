test "a restaurant that has used up its kiosk names keeps them, and doesn't shut out another" {
  var state = State {}
  for n in 0..256 { expect state.admit(("north", "k{n}")) == 0 }

  expect state.admit(("north", "one-more")) fails :too_many_kiosks
  expect state.admit(("north", "k7")) == 0
  expect state.admit(("south", "k7")) == 0
}
