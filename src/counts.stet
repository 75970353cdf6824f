// The stored counts for each time of day.
//
// Bringing a Summary up to date visits and rewrites all of it. So an order is saved in a batch, and
// the Summary absorbs the batch when that's full. Reads include both.
import server/store
import ./daypart { Daypart }
import ./order { Order }
import ./summary { Limits, Summary }

const max_batch_orders = 1_000
const max_batch_combinations = 50_000  // This ends a batch of very large orders early.

data Batch { order_count: Size = 0, combination_count: Size = 0 }

fn Batch.is_full(self, limits: Limits) -> Bool {
  @order_count >= min(limits.bucket, max_batch_orders)
    or @combination_count >= max_batch_combinations
}

// Each key begins with a Daypart's name.
pub type Counts {
  summaries: store.Table<Text, Summary> = store.Table(),
  batches: store.Table<Text, Batch> = store.Table(),
  batched_orders: store.Table<(Text, Int), Order> = store.Table(),
}

pub Counts is store.Tables

pub fn Counts.new() -> Counts { Counts {} }

pub fn Counts.record(edit self, daypart: Daypart, order: Order, limits: Limits) {
  var batch = @batches.get(daypart.name) else Batch {}
  @batched_orders.insert((daypart.name, batch.order_count), order)
  batch.order_count += 1
  batch.combination_count += order.combination_count()
  if batch.is_full(limits) {
    @close_batch(daypart, limits)
  } else {
    @batches.put(daypart.name, batch)
  }
}

fn Counts.close_batch(edit self, daypart: Daypart, limits: Limits) {
  var summary = @saved_summary(daypart)
  summary.absorb(@orders_in_batch(daypart), limits)
  @summaries.put(daypart.name, summary)
  @batches.remove(daypart.name)
  for key in @batched_orders.all().under(daypart.name).keys() { @batched_orders.remove(key) }
}

// Returns a Summary of every order that has been recorded.
pub fn Counts.summary(self, daypart: Daypart) -> Summary {
  var summary = @saved_summary(daypart)
  summary.add(@orders_in_batch(daypart))
  summary
}

fn Counts.saved_summary(self, daypart: Daypart) -> Summary {
  @summaries.get(daypart.name) else Summary.new()
}

fn Counts.orders_in_batch(self, daypart: Daypart) -> List<Order> {
  @batched_orders.all().under(daypart.name).values()
}
