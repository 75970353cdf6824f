// The stored counts for each time of day.
//
// Bringing a Summary up to date visits and rewrites all of it. So an order is saved in a batch, and
// the Summary absorbs the batch when that's full. Reads include both.
import server/store
import ./chance
import ./combination { Combination }
import ./daypart { Daypart }
import ./evidence { Evidence }
import ./fraction { Fraction }
import ./index { Index }
import ./order { Order }
import ./summary { Limits, Summary }
import ./truth

part proofs/counts

const max_batch_orders = 1_000
const max_batch_combinations = 50_000  // This ends a batch of very large orders early.

data Batch { order_count: Size = 0, combination_count: Size = 0 }

fn Batch.is_full(self, limits: Limits) -> Bool {
  @order_count >= min(limits.bucket, max_batch_orders)
    or @combination_count >= max_batch_combinations
}

// Each key begins with a Daypart's name.
pub type Counts {
  summaries: store.Table<Text, Summary> = store.Table(),
  batches: store.Table<Text, Batch> = store.Table(),
  batched_orders: store.Table<(Text, Int), Order> = store.Table(),
}

pub Counts is store.Tables

// Whether this time of day has each order of the history once, and no others. The earlier ones are
// in its Summary, and the rest are in its batch.
pub spec fn Counts.accounts_for(self, daypart: Daypart, history: [Order]) -> Bool {
  opaque

  summary = @saved_summary(daypart)
  summary.order_count <= history.size
    and summary.accounts_for(history[..summary.order_count])
    and @has_batched(daypart, history[summary.order_count..])
}

spec fn Counts.has_batched(self, daypart: Daypart, orders: [Order]) -> Bool {
  opaque

  @batch(daypart).order_count == orders.size
    and (every at, order in orders {
      identical(@batched_orders.row((daypart.name, at)), some(order))
    })
    and (every at: Int {
      0 <= at < orders.size or @batched_orders.row((daypart.name, at)) is none
    })
}

// Whether the order is the only one that has been added, in any time of day. A list has room for
// 2^48 items, so a longer history can't be described.
pub spec fn Counts.has_recorded(self, before: Counts, daypart: Daypart, order: Order) -> Bool {
  every each: Daypart {
    every history: List<Order> {
      if before.accounts_for(each, history) and history.size < 1 << 48 {
        if each == daypart {
          @accounts_for(each, history + [order])
        } else {
          @accounts_for(each, history)
        }
      }
    }
  }
}

spec fn Counts.keeps_budget_of(self, before: Counts, daypart: Daypart, limits: Limits) -> Bool {
  summary = @saved_summary(daypart)
  summary.is_within_budget(limits)
    or summary.entries.size >= limits.capacity
    or not before.saved_summary(daypart).is_within_budget(limits)
}

pub fn Counts.new() -> Counts {
  claim every daypart: Daypart { result.accounts_for(daypart, []) }

  Counts {}
}

pub fn Counts.record(edit self, daypart: Daypart, order: Order, limits: Limits) {
  // **Once per order,** whether it waits in the batch or closes it.
  claim @has_recorded(old self, daypart, order)

  // **Bounded memory.**
  claim @batch(daypart).order_count < min(limits.bucket, 1_000)
  claim identical(@summaries, old @summaries)
    or @saved_summary(daypart).entries.size <= limits.capacity

  // **Small errors.** Only a full table can take the error past its budget.
  claim @keeps_budget_of(old self, daypart, limits)

  @add_to_batch(daypart, order)
  proof queuing_records(old self, self, daypart, order)
  if @batch(daypart).is_full(limits) { @close_batch(daypart, limits) }
}

fn Counts.add_to_batch(edit self, daypart: Daypart, order: Order) {
  claim @has_queued(old self, daypart, order) and @changes_only(old self, daypart)

  var batch = @batch(daypart)
  @batched_orders.insert((daypart.name, batch.order_count), order)
  batch.order_count += 1
  batch.combination_count += order.combination_count()
  @batches.put(daypart.name, batch)
}

fn Counts.close_batch(edit self, daypart: Daypart, limits: Limits) {
  claim every history: List<Order> {
    if (old self).accounts_for(daypart, history) { @saved_summary(daypart).accounts_for(history) }
  }

  claim @has_batched(daypart, []) and @changes_only(old self, daypart)
  claim @saved_summary(daypart).entries.size <= limits.capacity
  claim @keeps_budget_of(old self, daypart, limits)

  var summary = @saved_summary(daypart)
  orders = @orders_in_batch(daypart)
  prove every history: List<Order> {
    if @accounts_for(daypart, history) {
      identical(history[..summary.order_count] + orders, history)
    }
  }

  summary.absorb(orders, limits)
  @summaries.put(daypart.name, summary)
  @batches.remove(daypart.name)
  for key in @batched_orders.all().under(daypart.name).keys() { @batched_orders.remove(key) }
}

// Returns a Summary of every order that has been recorded.
pub fn Counts.summary(self, daypart: Daypart) -> Summary {
  claim every history: List<Order> {
    if @accounts_for(daypart, history) { result.accounts_for(history) }
  }

  claim result.has_weighed(@saved_summary(daypart), @orders_in_batch(daypart))
  claim every each: Combination {
    result.has_gained(
      @saved_summary(daypart),
      each,
      truth.times_in(@orders_in_batch(daypart), each),
    )
  }

  // Reading forgets nothing.
  claim result.max_error == @saved_summary(daypart).max_error
  claim every each, _ in @saved_summary(daypart).entries { result.entries.has(each) }

  var summary = @saved_summary(daypart)
  summary.add(@orders_in_batch(daypart))
  summary
}

// Returns the combination's lift if it's a pairing, just as `summary` would have it. That copies
// the whole table and counts the whole batch, which is too slow for a customer to wait for. The
// index has to be of `orders_in_batch`, and can serve for many combinations.
pub fn Counts.pairing_lift(
  self,
  daypart: Daypart,
  batch: Index,
  combination: Combination,
) -> Fraction? {
  proved require identical(batch.orders, @orders_in_batch(daypart))
  proved require truth.all_items(combination, item => batch.knows(item))
  claim if @summary(daypart) returns whole {
    identical(result, whole.pairing_lift(combination))
      and (result is not some(lift) or whole.has_pairing_at(combination, lift))
  }

  var evidence = @summaries.read(daypart.name, saved => saved.entry(combination).evidence)
    else Evidence {}
  batch.add_to(edit evidence, combination)
  proof lift_is_summarized(
    @saved_summary(daypart),
    @summary(daypart),
    batch.orders,
    combination,
    evidence,
  )
  chance.lift_if_pairing(evidence, combination.size())
}

fn Counts.saved_summary(self, daypart: Daypart) -> Summary {
  @summaries.get(daypart.name) else Summary.new()
}

fn Counts.batch(self, daypart: Daypart) -> Batch { @batches.get(daypart.name) else Batch {} }

pub fn Counts.orders_in_batch(self, daypart: Daypart) -> List<Order> {
  claim every orders: List<Order> {
    if @has_batched(daypart, orders) { identical(result, orders) }
  }

  List.filled_by(@batch(daypart).order_count, at => {
    @batched_orders.get((daypart.name, at)) else panic("a batch has each of its orders")
  })
}
