part of totals

spec fn Totals.has_added(self, before: Totals, summary: Summary) -> Bool {
  @order_count == before.order_count + summary.order_count
    and @max_error == before.max_error + summary.max_error
    and every each: Combination {
      @tallies.has(each) == (before.tallies.has(each) or summary.entries.has(each))
        and @tally(each).is_sum_of(before.tally(each), summary.entry(each))
    }
}

spec fn Tally.is_sum_of(self, before: Tally, entry: Entry) -> Bool {
  @count == before.count + entry.count
    and @error == before.error + entry.error
    and @chosen == before.chosen + entry.evidence.chosen
    and @deal == before.deal + entry.evidence.deal
    and @prompted == before.prompted + entry.evidence.prompted
}

proof fn sums_are_true(totals: Totals, parts: [Summary], histories: [List<Order>]) {
  require totals.adds_up(parts), parts.size == histories.size
  require every at, part in parts { part.accounts_for(histories[at]) }
  claim totals.accounts_for(joined(histories))

  orders_add_up(parts, histories)
  prove every each: Combination { totals.tally(each).is_true_of(joined(histories), each) } by {
    errors_add_up(parts, histories, each)
  }
}

proof fn orders_add_up(parts: [Summary], histories: [List<Order>]) {
  require parts.size == histories.size
  require every at, part in parts { part.order_count == histories[at].size }
  claim parts.sum(part => part.order_count) == joined(histories).size

  if parts.size > 0 {
    orders_add_up(parts[..parts.size - 1], histories[..parts.size - 1])
  }
}

// No time of day's figure is short by more than its error, so no sum is by more than theirs.
proof fn errors_add_up(parts: [Summary], histories: [List<Order>], each: Combination) {
  require parts.size == histories.size
  require every at, part in parts { part.accounts_for(histories[at]) }

  spec history = joined(histories)
  spec count = parts.sum(part => part.entry(each).count)
  spec error = parts.sum(part => part.entry(each).error)
  spec chosen = parts.sum(part => part.entry(each).evidence.chosen)
  spec deal = parts.sum(part => part.entry(each).evidence.deal)
  spec prompted = parts.sum(part => part.entry(each).evidence.prompted)
  claim 0 <= truth.times_in(history, each) - count <= error
  claim 0 <= truth.times_chosen(history, each) - chosen <= error
  claim 0 <= truth.times_in_deal(history, each) - deal <= error
  claim 0 <= truth.times_prompted(history, each) - prompted <= error
  claim 0 <= truth.times_unavailable(history, each) - (count - chosen - deal - prompted) <= error

  if parts.size > 0 {
    last = parts.size - 1
    errors_add_up(parts[..last], histories[..last], each)
    figures_are_true(parts[last].entry(each), histories[last], each)
  }
}
