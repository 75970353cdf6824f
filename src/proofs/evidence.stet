part of evidence

spec fn offered_in_band(orders: [Order], combination: Combination, band: Int) -> Int {
  orders.count(
    order => truth.offers(order, combination) and truth.size_band(order, combination) == band
  )
}

proof fn cells_add_up(orders: [Order], combination: Combination, band: Int) {
  claim offered_in_band(orders, combination, band)
    == range_list(0, 8).sum(held => truth.times_judged(orders, combination, band, held))
}

proof fn bands_add_up(orders: [Order], combination: Combination) {
  claim truth.times_offered(orders, combination)
    == range_list(0, 9).sum(band => offered_in_band(orders, combination, band))
}
