// What the orders so far say about whether a combination's items go together.
import leb128
import server/store
import ./bands { BandCounts, Bands }
import ./combination { Combination }
import ./order { Order }
import ./truth

part saved_evidence, proofs/evidence

// Each of these is a number of orders.
//
// Nobody knows who would have picked a prompted or deal item anyway, so the doubt goes against the
// pairing: the bands count an item however it came, and `chosen` only counts unaided choices.
pub data Evidence {
  offered: Size = 0,  // All of the items were available.
  chosen: Size = 0,  // They were, and the customer chose them all.
  prompted: Size = 0,  // They were all available and ordered, with a prompt but no deal.
  deal: Size = 0,  // They were all available and ordered, and at least one came in a deal.
  bands: SavedBands = SavedBands([[0; 8]; 9]),  // The offered orders that were judged.
  chosen_in_deal_orders: Size = 0,  // The part of `chosen` that was in deal orders.
  chosen_unjudged: Size = 0,  // The part of `chosen` that an older version saved.
}

pub fn Evidence.judged(self) -> Int { @bands.value.sum(band => band.sum()) }

// The offered orders that had the whole combination, however they came by it.
pub spec fn Evidence.ordered(self) -> Int { @chosen + @deal + @prompted }

pub fn Evidence.add(edit self, more: Evidence) {
  claim every band in 0..9 {
    every held in 0..8 {
      @bands.value[band][held] == (old @bands.value)[band][held] + more.bands.value[band][held]
    }
  }

  @offered += more.offered
  @chosen += more.chosen
  @prompted += more.prompted
  @deal += more.deal
  @chosen_in_deal_orders += more.chosen_in_deal_orders
  @chosen_unjudged += more.chosen_unjudged
  for at, band in more.bands.value {
    for held, orders in band { @bands.value[at][held] += orders }
  }
}

// Whether each figure has grown by just what these orders add to it.
pub spec fn Evidence.has_gained(
  self,
  before: Evidence,
  orders: [Order],
  combination: Combination,
) -> Bool {
  opaque

  @offered == before.offered + truth.times_offered(orders, combination)
    and @chosen == before.chosen + truth.times_chosen(orders, combination)
    and @deal == before.deal + truth.times_in_deal(orders, combination)
    and @prompted == before.prompted + truth.times_prompted(orders, combination)
    and @chosen_in_deal_orders
      == before.chosen_in_deal_orders + truth.times_chosen_in_deal_orders(orders, combination)
    and @chosen_unjudged == before.chosen_unjudged
    and every band in 0..9 {
      every held in 0..8 {
        @bands.value[band][held]
          == before.bands.value[band][held] + truth.times_judged(orders, combination, band, held)
      }
    }
}

// Whether all that a verdict is made from is true of these orders.
pub spec fn Evidence.is_judged_on(self, orders: [Order], combination: Combination) -> Bool {
  are_bands_of(@bands.value, orders, combination)
    and @chosen - @chosen_unjudged == truth.times_chosen(orders, combination)
    and @chosen_in_deal_orders == truth.times_chosen_in_deal_orders(orders, combination)
}

// Whether `offered`, `chosen`, `deal` and `prompted` are the true figures for these orders.
pub spec fn Evidence.tallies(self, orders: [Order], combination: Combination) -> Bool {
  @offered == truth.times_offered(orders, combination)
    and @chosen == truth.times_chosen(orders, combination)
    and @deal == truth.times_in_deal(orders, combination)
    and @prompted == truth.times_prompted(orders, combination)
}

pub spec fn are_bands_of(bands: Bands, orders: [Order], combination: Combination) -> Bool {
  every band in 0..9 {
    every held in 0..8 {
      bands[band][held] == truth.times_judged(orders, combination, band, held)
    }
  }
}

pub proof fn all_offered_are_judged(evidence: Evidence, orders: [Order], combination: Combination) {
  require are_bands_of(evidence.bands.value, orders, combination)
  claim if evidence.judged() returns judged { judged == truth.times_offered(orders, combination) }

  prove every band in 0..9 {
    evidence.bands.value[band].sum() == offered_in_band(orders, combination, band)
  } by {
    cells_add_up(orders, combination, band)
  }

  bands_add_up(orders, combination)
}
