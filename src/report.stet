// Answers a planner's questions about one time of day.
import ./chance
import ./combination { Combination }
import ./names { Name }
import ./summary { Entry, Summary }

pub type Question = status | count(Combination) | list(Listing, limit: Limit, item: Name?)

pub type Listing = pairings | common | deals | prompted
pub type Limit = Int where 1 <= it <= 10_000

// Returns the lines of the answer.
pub fn answer(summary: Summary, question: Question) -> List<Text> {
  match question {
    :status => [status(summary)]
    :count(combination) => [describe(combination, summary.entry(combination))]
    :list(listing, limit, item) => ranked(summary, listing, item)
      .first_items(limit)
      .map(key => describe(key, summary.entry(key)))
  }
}

// Returns the combinations that belong in a listing and have the item, best first.
fn ranked(summary: Summary, listing: Listing, item: Name?) -> List<Combination> {
  var rows = summary.entries.filter_map((combination, entry) => {
    if item is some(wanted) and not combination.items().has(wanted) { return none }
    (try score(listing, combination, entry), entry.count, combination.text(), combination)
  })

  rows.sort_by(((points, count, text, _)) => (-points, -count, text[..]))
  rows.map(((_, _, _, combination)) => combination)
}

// Returns none if the combination doesn't belong in the listing.
fn score(listing: Listing, combination: Combination, entry: Entry) -> F64? {
  match listing {
    :pairings => {
      verdict = chance.judge(entry.evidence, combination.size())
      if verdict.is_pairing { verdict.lift } else { none }
    }
    :common => if_any(entry.count)
    :deals => if_any(entry.evidence.deal)
    :prompted => if_any(entry.evidence.prompted)
  }
}

fn if_any(orders: Size) -> F64? {
  if orders > 0 { F64(orders) } else { none }
}

fn status(summary: Summary) -> Text {
  "orders={summary.order_count} combinations={summary.entries.size} max_error={summary.max_error}"
}

fn describe(combination: Combination, entry: Entry) -> Text {
  evidence = entry.evidence
  verdict = chance.judge(evidence, combination.size())
  unavailable = entry.count - evidence.chosen - evidence.deal - evidence.prompted
  "{combination.text()} count={entry.count} error={entry.error} chosen={evidence.chosen} "
    + "deal={evidence.deal} prompted={evidence.prompted} unavailable={unavailable} "
    + "judged={evidence.judged()} expected={verdict.expected.to_fixed(1)} "
    + "lift={verdict.lift?.to_fixed(2) else "-"} "
    + "pairing={if verdict.is_pairing { "yes" } else { "no" }}"
}
