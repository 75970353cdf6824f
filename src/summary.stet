// Lossy counting (Manku and Motwani, 2002) of the combinations in a stream of orders.
//
// The paper takes a new entry's error from the number of buckets so far. Here it's the most that
// any forgotten combination could have had. That's never more, and it stays true whatever is
// forgotten, so the table can have a hard limit, and the limits can change between runs.
import server/store
import ./chance
import ./combination { Combination }
import ./evidence { all_offered_are_judged, Evidence }
import ./fraction { Fraction }
import ./index { Index }
import ./names { Name }
import ./order { Order }
import ./truth { times_in }

part proofs/summary

pub type Bucket = Int where 1 <= it <= 1_000_000
pub type Capacity = Int where 1 <= it <= 100_000

pub data Limits {
  bucket: Bucket,      // A combination is rare if it's in at most one of this many orders.
  capacity: Capacity,  // The most combinations that are kept.
}

// What's known of a combination. It was in `count` orders since it was last forgotten, and in at
// most `error` before that. The count and the evidence are exact, and are about the same orders:
// those from the start of the batch that added the entry.
pub data Entry { count: Size = 0, error: Size, evidence: Evidence = Evidence {} }

fn Entry.ceiling(self) -> Int { @count + @error }

// The paper only asks whether the ceiling is within the budget. But that would forget a combination
// for going unordered while one of its items was unavailable.
fn Entry.is_rare(self, budget: Int, limits: Limits) -> Bool {
  @ceiling() <= budget and @count <= @evidence.offered / limits.bucket
}

pub spec fn Entry.allows(self, true_count: Int) -> Bool { @count <= true_count <= @count + @error }

// Whether the figures are those of the history's latest orders. Judging may have started later than
// counting did, after an upgrade.
pub spec fn Entry.is_exact_about(self, history: [Order], combination: Combination) -> Bool {
  opaque

  (any from in 0..=history.size { @tallies(history[from..], combination) })
    and (any from in 0..=history.size { @evidence.is_judged_on(history[from..], combination) })
}

pub spec fn Entry.tallies(self, orders: [Order], combination: Combination) -> Bool {
  @count == times_in(orders, combination) and @evidence.tallies(orders, combination)
}

pub type Summary {
  pub readonly order_count: Size = 0,
  pub readonly max_error: Size = 0,  // No forgotten combination was in more orders than this.
  pub readonly entries: Map<Combination, Entry> = Map(),
}
  claim every _, entry in @entries { entry.error <= @max_error }
  // **The parts fit.** So what's left for `unavailable` is never negative.
  claim every _, entry in @entries { entry.evidence.ordered() <= entry.count }

pub Summary is store.Row

pub fn Summary.new() -> Summary {
  claim result.accounts_for([]) and result.entries.is_empty()

  Summary {}
}

pub fn Summary.entry(self, combination: Combination) -> Entry {
  claim result.error <= @max_error and result.evidence.ordered() <= result.count

  @entries.get(combination) else Entry { error: @max_error }
}

// The lift that a report shows for the combination, if it shows it as a pairing.
pub spec fn Summary.pairing_lift(self, combination: Combination) -> Fraction? {
  chance.lift_if_pairing(@entry(combination).evidence, combination.size())
}

// The same as a test, which runs none of the code, so that a store's rule can use it.
pub spec fn Summary.has_pairing_at(self, combination: Combination, lift: Fraction) -> Bool {
  chance.is_pairing_at(@entry(combination).evidence, combination.size(), lift.value())
}

// Whether every combination's true count in these orders is within what the summary states.
pub spec fn Summary.is_honest_about(self, history: [Order]) -> Bool {
  every combination: Combination { @entry(combination).allows(times_in(history, combination)) }
}

pub spec fn Summary.is_exact_about(self, history: [Order]) -> Bool {
  every combination: Combination { @entry(combination).is_exact_about(history, combination) }
}

// Whether it has counted each of these orders once, and no others.
pub spec fn Summary.accounts_for(self, history: [Order]) -> Bool {
  @order_count == history.size and @is_honest_about(history) and @is_exact_about(history)
}

// **Every figure of a report** is within the stated error of the truth, as the count is. And
// `judged` is the number of the latest orders in which all of the items were available.
pub proof fn figures_are_true(entry: Entry, history: [Order], combination: Combination) {
  require entry.allows(times_in(history, combination)), entry.is_exact_about(history, combination)

  spec evidence = entry.evidence
  claim entry.has_parts_within_error(history, combination)
  claim if evidence.judged() returns judged {
    any from in 0..=history.size { judged == truth.times_offered(history[from..], combination) }
  }

  prove every from in 0..=history.size {
    if entry.tallies(history[from..], combination) {
      entry.has_parts_within_error(history, combination)
    }
  } by {
    missed_orders_fit_error(entry, history, from, combination)
  }

  prove every from in 0..=history.size {
    if evidence.is_judged_on(history[from..], combination) {
      if evidence.judged() returns judged {
        judged == truth.times_offered(history[from..], combination)
      }
    }
  } by {
    all_offered_are_judged(evidence, history[from..], combination)
  }
}

pub spec fn Entry.has_parts_within_error(self, history: [Order], combination: Combination) -> Bool {
  unavailable = @count - @evidence.ordered()
  0 <= truth.times_chosen(history, combination) - @evidence.chosen <= @error
    and 0 <= truth.times_in_deal(history, combination) - @evidence.deal <= @error
    and 0 <= truth.times_prompted(history, combination) - @evidence.prompted <= @error
    and 0 <= truth.times_unavailable(history, combination) - unavailable <= @error
}

// Whether every error is at most one for each full bucket of orders.
pub spec fn Summary.is_within_budget(self, limits: Limits) -> Bool {
  @max_error <= @order_count / limits.bucket
}

// ## Counting

pub fn Summary.add(edit self, orders: [Order]) {
  claim every history: List<Order> {
    if (old self).is_honest_about(history) { @is_honest_about(history + orders) }
  }

  claim every history: List<Order> {
    if (old self).is_exact_about(history) { @is_exact_about(history + orders) }
  } by {
    adding_keeps_exact(old self, self, history, orders)
  }

  claim every each: Combination { @has_gained(old self, each, times_in(orders, each)) }
  claim @has_weighed(old self, orders)
  claim @has_keys_of(old self)
  claim @order_count == old @order_count + orders.size and @max_error == old @max_error

  for at, order in orders {
    invariant every each: Combination { @has_gained(old self, each, times_in(orders[..at], each)) }
    invariant @has_evidence_of(old self) and @has_keys_of(old self)

    @add_one(order)
  }

  @add_evidence(orders)
}

fn Summary.add_one(edit self, order: Order) {
  // **Once per order.** It adds one to each combination that it holds, and nothing to any other.
  claim every each: Combination { @has_gained(old self, each, Int(order.holds(each))) }
  claim @order_count == old @order_count + 1 and @max_error == old @max_error
  claim @has_evidence_of(old self) and @has_keys_of(old self)

  combinations = order.combinations()
  for combination in combinations {
    invariant every each: Combination {
      @has_gained(old self, each, Int(combinations.has(each) and not _rest.has(each)))
    }

    invariant @has_evidence_of(old self) and @has_keys_of(old self)

    @entries.get_or_insert(combination, Entry { error: @max_error }).count += 1
  }

  @order_count += 1
}

// The orders have to have been counted already.
fn Summary.add_evidence(edit self, orders: [Order]) {
  proved require every each, entry in @entries {
    entry.evidence.ordered() + times_in(orders, each) <= entry.count
  }

  claim every each: Combination { @has_gained(old self, each, 0) }
  claim @has_weighed(old self, orders) and @has_keys_of(old self)
  claim @order_count == old @order_count and @max_error == old @max_error

  batch = Index(orders, @items())
  for combination, edit entry in @entries {
    invariant every each, now in @entries {
      (old @entries).get(each) is some(was)
        and if _rest.has(each) {
          identical(now, was)
        } else {
          now.evidence.has_gained(was.evidence, orders, each)
        }
    }

    batch.add_to(edit entry.evidence, combination)
  }
}

fn Summary.items(self) -> Set<Name> {
  claim every each, _ in @entries { truth.all_items(each, item => result.has(item)) }

  var items = Set<Name>()
  for combination, _ in @entries { items.extend(combination.items()) }
  items
}

pub spec fn Summary.has_gained(self, before: Summary, combination: Combination, gain: Int) -> Bool {
  @entry(combination).count == before.entry(combination).count + gain
    and @entry(combination).error == before.entry(combination).error
}

// Whether each entry's evidence has gained just what these orders say.
pub spec fn Summary.has_weighed(self, before: Summary, orders: [Order]) -> Bool {
  every each, entry in @entries {
    entry.evidence.has_gained(before.entry(each).evidence, orders, each)
  }
}

spec fn Summary.has_keys_of(self, before: Summary) -> Bool {
  every each: Combination {
    if before.entries.has(each) { @entries.has(each) }
  }
}

spec fn Summary.has_evidence_of(self, before: Summary) -> Bool {
  every each: Combination {
    identical(@entry(each).evidence, before.entry(each).evidence)
  }
}

// ## Forgetting

pub fn Summary.forget_rare(edit self, limits: Limits) {
  claim @loses_no_truth_of(old self) and @is_part_of(old self)
  claim if (old self).is_within_budget(limits) { @is_within_budget(limits) }

  // A combination is only rare among the orders that could have had it.
  claim every each, entry in old @entries {
    if entry.count * limits.bucket > entry.evidence.offered { @entries.has(each) }
  }

  budget = @order_count / limits.bucket
  rare = @entries.filter_map((key, entry) => {
    if entry.is_rare(budget, limits) { key } else { none }
  })

  @forget(rare)
}

// Forgets the combinations that add least to the error, until the rest fit.
pub fn Summary.shrink_to_fit(edit self, limits: Limits) {
  claim @loses_no_truth_of(old self) and @is_part_of(old self)
  claim @entries.size == min(old @entries.size, limits.capacity)
  claim if old @entries.size <= limits.capacity { identical(self, old self) }

  excess = @entries.size - limits.capacity
  if excess <= 0 { return }
  ranked = @entries.keys().sorted_by(key => (@entries[key].ceiling(), @entries[key].count))
  @forget(ranked[..excess])
}

fn Summary.forget(edit self, combinations: [Combination]) {
  claim @loses_no_truth_of(old self) and @is_part_of(old self)

  for combination in combinations {
    entry = @entries.swap_remove(combination) else panic("only an entry is forgotten, and once")
    @max_error = max(@max_error, entry.ceiling())
  }
}

// Whether each combination's range is at least as wide as it was, at both ends.
pub spec fn Summary.loses_no_truth_of(self, before: Summary) -> Bool {
  @order_count == before.order_count and every each: Combination {
    @entry(each).count <= before.entry(each).count
      and @entry(each).count + @entry(each).error
        >= before.entry(each).count + before.entry(each).error
  }
}

// Whether each entry that's kept is just as it was.
pub spec fn Summary.is_part_of(self, before: Summary) -> Bool {
  every each, entry in @entries { identical(before.entries.get(each), some(entry)) }
}

// Counts a batch of orders, and then forgets what it has to.
pub fn Summary.absorb(edit self, orders: [Order], limits: Limits) {
  // **Honest counts.** No count is above the true count, or below it by more than its error.
  claim every history: List<Order> {
    if (old self).is_honest_about(history) { @is_honest_about(history + orders) }
  }

  // **Exact evidence.** What's kept of a combination is true of the orders since it was forgotten.
  claim every history: List<Order> {
    if (old self).is_exact_about(history) { @is_exact_about(history + orders) }
  }

  claim @has_weighed(old self, orders) and @order_count == old @order_count + orders.size

  // Only a full table drops a combination that's common among the orders that offered it.
  claim if @entries.size < limits.capacity {
    every each, was in old @entries {
      if (was.count + times_in(orders, each)) * limits.bucket
          > was.evidence.offered + truth.times_offered(orders, each) {
        @entries.has(each)
      }
    }
  }

  // A panic here would refuse every later order. These three can have one if a count passes 2^56.
  claim never panics except [Summary.add_one, Evidence.add, Summary.forget]

  // **Bounded memory.**
  claim @entries.size <= limits.capacity

  // **Small errors.** Only a full table can take the error past its budget.
  claim if (old self).is_within_budget(limits) and @entries.size < limits.capacity {
    @is_within_budget(limits)
  }

  @add(orders)

  // This makes the search for a proof shorter.
  prove every each, was in old @entries {
    @entries.get(each) is some(now)
      and now.count == was.count + times_in(orders, each)
      and now.evidence.offered == was.evidence.offered + truth.times_offered(orders, each)
  }

  @forget_rare(limits)
  @shrink_to_fit(limits)
}
