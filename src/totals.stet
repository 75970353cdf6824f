// The whole day's figures. They aren't stored, but added up from the times of day for each
// question.
import ./combination { Combination }
import ./counts { Counts }
import ./daypart { Daypart }
import ./summary { Entry, Summary }

// The part of an Entry that can be added up over a day. Pairings aren't judged across times of day.
pub data Tally {
  count: Size = 0,
  error: Size,
  chosen: Size = 0,
  deal: Size = 0,
  prompted: Size = 0,
}

pub fn Tally.of_entry(entry: Entry) -> Tally {
  Tally {
    count: entry.count,
    error: entry.error,
    chosen: entry.evidence.chosen,
    deal: entry.evidence.deal,
    prompted: entry.evidence.prompted,
  }
}

fn Tally.add(edit self, more: Tally) {
  @count += more.count
  @error += more.error
  @chosen += more.chosen
  @deal += more.deal
  @prompted += more.prompted
}

pub type Totals {
  pub readonly order_count: Size = 0,
  pub readonly max_error: Size = 0,  // The error of a combination that no time of day holds.
  pub readonly tallies: Map<Combination, Tally> = Map(),
}

pub fn of(counts: Counts) -> Totals {
  // A Summary is large, so each is dropped before the next is read.
  var totals = Totals {}
  for daypart in Daypart.all { totals.add(counts.summary(daypart)) }
  totals
}

pub fn Totals.tally(self, combination: Combination) -> Tally {
  @tallies.get(combination) else Tally { error: @max_error }
}

// A time of day that doesn't hold a combination may have forgotten it, and so adds to its error.
fn Totals.add(edit self, summary: Summary) {
  for combination, _ in summary.entries {
    if not @tallies.has(combination) { @tallies[combination] = Tally { error: @max_error } }
  }

  for combination, edit tally in @tallies { tally.add(Tally.of_entry(summary.entry(combination))) }

  @order_count += summary.order_count
  @max_error += summary.max_error
}
