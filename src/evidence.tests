test "the bands are read back as they were saved" (bands: Bands) {
  expect SavedBands.from_stand_in(SavedBands(bands).stand_in()) == SavedBands(bands)
}
