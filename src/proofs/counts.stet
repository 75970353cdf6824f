part of counts

// Whether the other times of day are just as they were.
spec fn Counts.changes_only(self, before: Counts, daypart: Daypart) -> Bool {
  every name: Text {
    name == daypart.name
      or (identical(@summaries.row(name), before.summaries.row(name))
        and identical(@batches.row(name), before.batches.row(name))
        and every at: Int {
          identical(@batched_orders.row((name, at)), before.batched_orders.row((name, at)))
        })
  }
}

spec fn Counts.has_queued(self, before: Counts, daypart: Daypart, order: Order) -> Bool {
  identical(@summaries, before.summaries)
    and @batch(daypart).order_count == before.batch(daypart).order_count + 1
    and identical(
      @batched_orders.row((daypart.name, before.batch(daypart).order_count)),
      some(order),
    )
    and @batched_orders.differs_only_at(
      before.batched_orders,
      (daypart.name, before.batch(daypart).order_count),
    )
}

proof fn queuing_records(before: Counts, after: Counts, daypart: Daypart, order: Order) {
  require after.has_queued(before, daypart, order), after.changes_only(before, daypart)
  claim after.has_recorded(before, daypart, order)
}
