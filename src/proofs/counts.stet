part of counts

// Whether the other times of day are just as they were.
spec fn Counts.changes_only(self, before: Counts, daypart: Daypart) -> Bool {
  every name: Text {
    name == daypart.name
      or (identical(@summaries.row(name), before.summaries.row(name))
        and identical(@batches.row(name), before.batches.row(name))
        and every at: Int {
          identical(@batched_orders.row((name, at)), before.batched_orders.row((name, at)))
        })
  }
}

spec fn Counts.has_queued(self, before: Counts, daypart: Daypart, order: Order) -> Bool {
  identical(@summaries, before.summaries)
    and @batch(daypart).order_count == before.batch(daypart).order_count + 1
    and identical(
      @batched_orders.row((daypart.name, before.batch(daypart).order_count)),
      some(order),
    )
    and @batched_orders.differs_only_at(
      before.batched_orders,
      (daypart.name, before.batch(daypart).order_count),
    )
}

proof fn others_are_kept(
  before: Counts,
  after: Counts,
  daypart: Daypart,
  other: Daypart,
  history: [Order],
) {
  require after.changes_only(before, daypart), other != daypart, before.accounts_for(other, history)
  claim after.accounts_for(other, history)

  prove other.name != daypart.name
  prove identical(after.saved_summary(other), before.saved_summary(other))
  prove after.has_batched(other, history[before.saved_summary(other).order_count..])
}

proof fn batch_grows(
  before: Counts,
  after: Counts,
  daypart: Daypart,
  order: Order,
  orders: [Order],
) {
  require after.has_queued(before, daypart, order), before.has_batched(daypart, orders)
  claim after.has_batched(daypart, orders + [order])
}

proof fn history_grows(
  before: Counts,
  after: Counts,
  daypart: Daypart,
  order: Order,
  history: [Order],
) {
  require after.has_queued(before, daypart, order), before.accounts_for(daypart, history)
  claim after.accounts_for(daypart, history + [order])

  done = before.saved_summary(daypart).order_count
  batch_grows(before, after, daypart, order, history[done..])
  prove identical((history + [order])[..done], history[..done])
  prove identical((history + [order])[done..], history[done..] + [order])
}

proof fn queuing_records(before: Counts, after: Counts, daypart: Daypart, order: Order) {
  require after.has_queued(before, daypart, order), after.changes_only(before, daypart)
  claim after.has_recorded(before, daypart, order)

  prove every history: List<Order> {
    if before.accounts_for(daypart, history) { after.accounts_for(daypart, history + [order]) }
  } by {
    history_grows(before, after, daypart, order, history)
  }

  prove every other: Daypart {
    every history: List<Order> {
      if other != daypart and before.accounts_for(other, history) {
        after.accounts_for(other, history)
      }
    }
  } by {
    others_are_kept(before, after, daypart, other, history)
  }
}

proof fn closing_keeps_record(
  first: Counts,
  before: Counts,
  after: Counts,
  daypart: Daypart,
  order: Order,
) {
  require before.has_recorded(first, daypart, order)
  require after.has_batched(daypart, []), after.changes_only(before, daypart)
  require every history: List<Order> {
    if before.accounts_for(daypart, history) { after.saved_summary(daypart).accounts_for(history) }
  }

  claim after.has_recorded(first, daypart, order)

  prove every history: List<Order> {
    if before.accounts_for(daypart, history) { after.accounts_for(daypart, history) }
  }

  prove every other: Daypart {
    every history: List<Order> {
      if other != daypart and before.accounts_for(other, history) {
        after.accounts_for(other, history)
      }
    }
  } by {
    others_are_kept(before, after, daypart, other, history)
  }
}
