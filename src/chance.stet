// Tells real pairings from items that are simply popular.
//
// A combination is split into one item and the rest, in each possible way, and has to beat chance
// in all of them. So a real pair and a popular drink don't make a real triple.
import ./evidence { Evidence, Split }

const min_chosen = 5

// Chance alone gets this far about once in three million tries. It's strict because a table has
// tens of thousands of combinations, and each is a try.
const min_g_statistic = 25.0

pub type ItemCount = Int where 2 <= it <= 3

// How many judged orders would have chosen the whole combination by chance, for the split that
// explains the most.
pub fn expected(evidence: Evidence) -> F64 {
  if evidence.judged == 0 { return 0.0 }
  var most = 0.0
  for split in evidence.splits {
    most = max(most, F64(split.item) * F64(split.rest) / F64(evidence.judged))
  }

  most
}

// How many times more often it was chosen than chance would have it.
pub fn lift(evidence: Evidence) -> F64? {
  by_chance = expected(evidence)
  if by_chance > 0.0 { F64(evidence.chosen) / by_chance } else { none }
}

pub fn is_pairing(evidence: Evidence, item_count: ItemCount) -> Bool {
  // Each item is chosen more often with the rest than it is in general.
  claim every split in evidence.splits[..item_count] {
    if result { evidence.chosen * evidence.judged > split.item * split.rest }
  }

  // Deals and prompts alone never make a pairing.
  claim if evidence.chosen == 0 { not result }

  // Nor does an item that everyone chooses.
  claim every split in evidence.splits[..item_count] {
    if split.item == evidence.judged and evidence.chosen <= split.rest { not result }
  }

  evidence.chosen >= min_chosen
    and evidence.splits[..item_count].all(split => beats_chance(evidence, split))
}

fn beats_chance(evidence: Evidence, split: Split) -> Bool {
  i128(evidence.chosen) * evidence.judged > i128(split.item) * split.rest
    and g_statistic(evidence, split) >= min_g_statistic
}

// The likelihood-ratio test of the 2 by 2 table, which suits small counts better than chi-squared.
fn g_statistic(evidence: Evidence, split: Split) -> F64 {
  (total, both) = (evidence.judged, evidence.chosen)
  (without_item, without_rest) = (total - split.item, total - split.rest)
  half = g_term(both, split.item, split.rest, total)
    + g_term(split.item - both, split.item, without_rest, total)
    + g_term(split.rest - both, without_item, split.rest, total)
    + g_term(without_item - (split.rest - both), without_item, without_rest, total)
  2.0 * half
}

fn g_term(cell: Int, row: Int, column: Int, total: Int) -> F64 {
  if cell == 0 { return 0.0 }
  F64(cell) * (F64(cell) * F64(total) / (F64(row) * F64(column))).ln()
}
