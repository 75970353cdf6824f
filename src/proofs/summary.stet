part of summary

// A combination with no entry is exact about the orders that are still to come, which are none.
proof fn nothing_is_exact(summary: Summary, history: [Order], combination: Combination) {
  about summary.entry(combination).is_exact_about(history, combination)
  claim if not summary.entries.has(combination) {
    summary.entry(combination).is_exact_about(history, combination)
  }
}

proof fn adding_keeps_exact(before: Summary, after: Summary, history: [Order], orders: [Order]) {
  require before.is_exact_about(history), after.has_weighed(before, orders)
  require every each: Combination { after.has_gained(before, each, times_in(orders, each)) }
  claim after.is_exact_about(history + orders)

  prove every each, entry in after.entries { entry.is_exact_about(history + orders, each) } by {
    entry_stays_exact(before.entry(each), entry, history, orders, each)
  }
}

proof fn entry_stays_exact(
  before: Entry,
  after: Entry,
  history: [Order],
  orders: [Order],
  combination: Combination,
) {
  require before.is_exact_about(history, combination)
  require after.count == before.count + times_in(orders, combination)
  require after.evidence.has_gained(before.evidence, orders, combination)
  claim after.is_exact_about(history + orders, combination)

  prove every from in 0..=history.size {
    identical((history + orders)[from..], history[from..] + orders)
  }

  prove every from in 0..=history.size {
    if before.tallies(history[from..], combination) {
      after.tallies((history + orders)[from..], combination)
    }
  }

  prove every from in 0..=history.size {
    if before.evidence.is_judged_on(history[from..], combination) {
      after.evidence.is_judged_on((history + orders)[from..], combination)
    }
  }
}

// The orders from before `from` had the combination at most `error` times, in all ways together.
proof fn missed_orders_fit_error(
  entry: Entry,
  history: [Order],
  from: Int,
  combination: Combination,
) {
  require 0 <= from <= history.size, entry.tallies(history[from..], combination)
  require entry.allows(times_in(history, combination))
  claim entry.has_parts_within_error(history, combination)

  truth.parts_add_up(history[..from], combination)
  truth.parts_add_up(history[from..], combination)
}
