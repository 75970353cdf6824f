// The whole day's figures. They aren't stored, but added up from the times of day for each
// question.
import ./combination { Combination }
import ./counts { Counts }
import ./daypart { Daypart }
import ./order { Order }
import ./summary { Entry, figures_are_true, Summary }
import ./truth

part proofs/totals

// The part of an Entry that can be added up over a day. Pairings aren't judged across times of day.
pub data Tally {
  count: Size = 0,
  error: Size,
  chosen: Size = 0,
  deal: Size = 0,
  prompted: Size = 0,
}

pub fn Tally.of_entry(entry: Entry) -> Tally {
  Tally {
    count: entry.count,
    error: entry.error,
    chosen: entry.evidence.chosen,
    deal: entry.evidence.deal,
    prompted: entry.evidence.prompted,
  }
}

fn Tally.add(edit self, more: Tally) {
  @count += more.count
  @error += more.error
  @chosen += more.chosen
  @deal += more.deal
  @prompted += more.prompted
}

pub type Totals {
  pub readonly order_count: Size = 0,
  pub readonly max_error: Size = 0,  // The error of a combination that no time of day holds.
  pub readonly tallies: Map<Combination, Tally> = Map(),
}
  claim every _, tally in @tallies { tally.error <= @max_error }
  // **The parts fit.** So what's left for `unavailable` is never negative.
  claim every _, tally in @tallies { tally.chosen + tally.deal + tally.prompted <= tally.count }

pub fn of(counts: Counts) -> Totals {
  // **Each time of day is added once.**
  spec parts = [
    counts.summary(:breakfast),
    counts.summary(:lunch),
    counts.summary(:afternoon),
    counts.summary(:dinner),
    counts.summary(:late),
  ]
  claim result.adds_up(parts)

  // **Honest totals.** They're true of all of the day's orders, wherever some were forgotten.
  claim every histories: [List<Order>; 5] {
    if every daypart: Daypart { counts.accounts_for(daypart, histories[Int(daypart)]) } {
      result.accounts_for(joined(histories))
    }
  } by {
    sums_are_true(result, parts, histories)
  }

  // A Summary is large, so each is dropped before the next is read.
  var totals = Totals {}
  spec var added = List<Summary>()
  for at, daypart in Daypart.all {
    invariant added.size == at and totals.adds_up(added)

    summary = counts.summary(daypart)
    totals.add(summary)
    spec added = added + [summary]
  }

  prove identical(added[..], parts[..])
  totals
}

pub fn Totals.tally(self, combination: Combination) -> Tally {
  @tallies.get(combination) else Tally { error: @max_error }
}

// A time of day that doesn't hold a combination may have forgotten it, and so adds to its error.
fn Totals.add(edit self, summary: Summary) {
  claim @has_added(old self, summary)
  claim every parts: List<Summary> {
    if (old self).adds_up(parts) { @adds_up(parts + [summary]) }
  }

  for combination, _ in summary.entries {
    invariant every each: Combination {
      @tally(each) == (old self).tally(each)
        and @tallies.has(each)
          == ((old @tallies).has(each) or (summary.entries.has(each) and not _rest.has(each)))
    }

    if not @tallies.has(combination) { @tallies[combination] = Tally { error: @max_error } }
  }

  for combination, edit tally in @tallies {
    invariant every each, now in @tallies {
      if _rest.has(each) {
        now == (old self).tally(each)
      } else {
        now.is_sum_of((old self).tally(each), summary.entry(each))
      }
    }

    tally.add(Tally.of_entry(summary.entry(combination)))
  }

  @order_count += summary.order_count
  @max_error += summary.max_error
}

// ## PROTOCOL.md's totals, for the claims

// Whether each figure is the sum of these summaries', and it holds just what one of them holds.
pub spec fn Totals.adds_up(self, parts: [Summary]) -> Bool {
  opaque

  @order_count == parts.sum(part => part.order_count)
    and @max_error == parts.sum(part => part.max_error)
    and every each: Combination {
      @tallies.has(each) == parts.any(part => part.entries.has(each))
        and @tally(each).count == parts.sum(part => part.entry(each).count)
        and @tally(each).error == parts.sum(part => part.entry(each).error)
        and @tally(each).chosen == parts.sum(part => part.entry(each).evidence.chosen)
        and @tally(each).deal == parts.sum(part => part.entry(each).evidence.deal)
        and @tally(each).prompted == parts.sum(part => part.entry(each).evidence.prompted)
    }
}

// Whether it has counted each of these orders once, and every figure is within its error.
pub spec fn Totals.accounts_for(self, history: [Order]) -> Bool {
  opaque

  @order_count == history.size
    and every each: Combination { @tally(each).is_true_of(history, each) }
}

spec fn Tally.is_true_of(self, history: [Order], combination: Combination) -> Bool {
  unavailable = @count - @chosen - @deal - @prompted
  0 <= truth.times_in(history, combination) - @count <= @error
    and 0 <= truth.times_chosen(history, combination) - @chosen <= @error
    and 0 <= truth.times_in_deal(history, combination) - @deal <= @error
    and 0 <= truth.times_prompted(history, combination) - @prompted <= @error
    and 0 <= truth.times_unavailable(history, combination) - unavailable <= @error
}

pub spec fn joined(histories: [List<Order>]) -> [Order] {
  last = histories.last() else return []
  joined(histories[..histories.size - 1]) + last
}
