part of counts

// Whether the other times of day are just as they were.
spec fn Counts.changes_only(self, before: Counts, daypart: Daypart) -> Bool {
  every name: Text {
    name == daypart.name
      or (identical(@summaries.row(name), before.summaries.row(name))
        and identical(@batches.row(name), before.batches.row(name))
        and every at: Int {
          identical(@batched_orders.row((name, at)), before.batched_orders.row((name, at)))
        })
  }
}

spec fn Counts.has_queued(self, before: Counts, daypart: Daypart, order: Order) -> Bool {
  identical(@summaries, before.summaries)
    and @batch(daypart).order_count == before.batch(daypart).order_count + 1
    and identical(
      @batched_orders.row((daypart.name, before.batch(daypart).order_count)),
      some(order),
    )
    and @batched_orders.differs_only_at(
      before.batched_orders,
      (daypart.name, before.batch(daypart).order_count),
    )
}

proof fn queuing_records(before: Counts, after: Counts, daypart: Daypart, order: Order) {
  require after.has_queued(before, daypart, order), after.changes_only(before, daypart)
  claim after.has_recorded(before, daypart, order)
}

// Adding a batch to one entry gives the same lift as adding it to the whole table. If that leaves
// the combination out, then nobody has chosen it.
proof fn lift_is_summarized(
  saved: Summary,
  whole: Summary,
  orders: [Order],
  combination: Combination,
  evidence: Evidence,
) {
  require whole.has_weighed(saved, orders)
  require whole.has_gained(saved, combination, truth.times_in(orders, combination))
  require evidence.has_gained(saved.entry(combination).evidence, orders, combination)
  claim identical(
    whole.pairing_lift(combination),
    chance.lift_if_pairing(evidence, combination.size()),
  )

  truth.parts_add_up(orders, combination)
  prove if whole.entries.has(combination) {
    identical(whole.entry(combination).evidence, evidence)
  } else {
    evidence.chosen == 0
  }
}
