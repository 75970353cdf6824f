// Answers a planner's questions about one time of day, or the whole day.
import ./chance
import ./combination { Combination }
import ./counts { Counts }
import ./daypart { Daypart }
import ./fraction { Fraction }
import ./names { Name }
import ./order { Order }
import ./ranking { best_first, has_no_repeats, Rank }
import ./summary { Entry, figures_are_true, Summary }
import ./totals { Tally, Totals }
import ./truth

// A whole day is only listed by its figures. It has no pairings, since two breakfast favorites
// would look like one.
pub type Query = part_of_day(Daypart, Question<Listing>) | whole_day(Question<Figure>)

pub type Question<By> = status | count(Combination) | list(By, limit: Limit, item: Name?)

pub type Listing = pairings | highest(Figure)
pub type Figure = common | deals | prompted
pub type Limit = Int where 1 <= it <= 10_000

// Returns the lines of the answer, from all of the orders that have been recorded.
pub fn answer(counts: Counts, query: Query) -> List<Text> {
  claim match query {
    :part_of_day(daypart, question) => answers(result, counts.summary(daypart), question)
    :whole_day(question) => answers_for_day(result, totals.of(counts), question)
  }

  // **Honest reports.** The lines show a Summary whose figures are true of the recorded orders.
  claim if query is :part_of_day(daypart, _) {
    every history: List<Order> {
      if counts.accounts_for(daypart, history) { counts.summary(daypart).accounts_for(history) }
    }
  }

  match query {
    :part_of_day(daypart, question) => answer_for_daypart(counts.summary(daypart), question)
    :whole_day(question) => answer_for_day(totals.of(counts), question)
  }
}

// ## One time of day

pub fn answer_for_daypart(summary: Summary, question: Question<Listing>) -> List<Text> {
  claim answers(result, summary, question)

  match question {
    :status => [status(summary.order_count, summary.entries.size, summary.max_error)]
    :count(combination) => [describe(combination, summary.entry(combination))]
    :list(listing, limit, item) => list_for_daypart(summary, listing, limit, item)
  }
}

fn list_for_daypart(summary: Summary, listing: Listing, limit: Limit, item: Name?) -> List<Text> {
  claim lists(result, summary, listing, limit, item)

  ranked_for_daypart(summary, listing, item)
    .first_items(limit)
    .map(key => describe(key, summary.entry(key)))
}

fn ranked_for_daypart(summary: Summary, listing: Listing, item: Name?) -> List<Combination> {
  claim every each: Combination { result.has(each) == belongs(each, summary, listing, item) }

  match listing {
    :pairings => best_first(summary.entries, item, rank_by_lift)
    :highest(figure) =>
      best_first(summary.entries, item, (_, entry) => rank_by_figure(figure, Tally.of_entry(entry)))
  }
}

// Returns none unless the combination is a pairing.
fn rank_by_lift(combination: Combination, entry: Entry) -> Rank<Fraction>? {
  Rank { score: try chance.lift_if_pairing(entry.evidence, combination.size()), count: entry.count }
}

// Returns none if the figure is 0.
fn rank_by_figure(figure: Figure, tally: Tally) -> Rank<Int>? {
  score: Int = match figure {
    :common => tally.count
    :deals => tally.deal
    :prompted => tally.prompted
  }

  if score > 0 { Rank { score, count: tally.count } } else { none }
}

fn status(orders: Size, combinations: Size, max_error: Size) -> Text {
  "orders={orders} combinations={combinations} max_error={max_error}"
}

fn describe(combination: Combination, entry: Entry) -> Text {
  claim shows(result, combination, entry)

  evidence = entry.evidence
  verdict = chance.judge(evidence, combination.size())
  "{describe_tally(combination, Tally.of_entry(entry))} "
    + "judged={evidence.judged()} expected={verdict.expected.to_float().to_fixed(1)} "
    + "lift={verdict.lift?.to_float().to_fixed(2) else "-"} "
    + "pairing={if verdict.is_pairing { "yes" } else { "no" }}"
}

fn describe_tally(combination: Combination, tally: Tally) -> Text {
  unavailable = tally.count - tally.chosen - tally.deal - tally.prompted
  "{combination.text()} count={tally.count} error={tally.error} chosen={tally.chosen} "
    + "deal={tally.deal} prompted={tally.prompted} unavailable={unavailable}"
}

// **A few orders make no pairing,** however they're bunched, and whichever orders are judged.
pub proof fn small_burst_is_no_pairing(
  summary: Summary,
  history: [Order],
  combination: Combination,
) {
  require summary.accounts_for(history), truth.times_chosen(history, combination) < 30

  spec entry = summary.entry(combination)
  claim if chance.judge(entry.evidence, combination.size()) returns verdict {
    not verdict.is_pairing
  }

  figures_are_true(entry, history, combination)
}

// ## The whole day

fn answer_for_day(day: Totals, question: Question<Figure>) -> List<Text> {
  claim answers_for_day(result, day, question)

  match question {
    :status => [status(day.order_count, day.tallies.size, day.max_error)]
    :count(combination) => [describe_tally(combination, day.tally(combination))]
    :list(figure, limit, item) => list_for_day(day, figure, limit, item)
  }
}

fn list_for_day(day: Totals, figure: Figure, limit: Limit, item: Name?) -> List<Text> {
  claim lists_for_day(result, day, figure, limit, item)

  ranked_for_day(day, figure, item)
    .first_items(limit)
    .map(key => describe_tally(key, day.tally(key)))
}

fn ranked_for_day(day: Totals, figure: Figure, item: Name?) -> List<Combination> {
  claim every each: Combination { result.has(each) == belongs_in_day(each, day, figure, item) }
  claim has_no_repeats(result)

  best_first(day.tallies, item, (_, tally) => rank_by_figure(figure, tally))
}

// ## PROTOCOL.md's answers, for the claims

pub spec fn answers(lines: [Text], summary: Summary, question: Question<Listing>) -> Bool {
  opaque

  match question {
    :status => lines is [line]
      and line
        == "orders={summary.order_count} combinations={summary.entries.size} max_error={summary.max_error}"
    :count(combination) => lines is [line] and shows(line, combination, summary.entry(combination))
    :list(listing, limit, item) => lists(lines, summary, listing, limit, item)
  }
}

// Whether every line belongs in the listing, and only the limit has kept any out.
spec fn lists(
  lines: [Text],
  summary: Summary,
  listing: Listing,
  limit: Limit,
  item: Name?,
) -> Bool {
  lines.size <= limit
    and (every line in lines {
      any each: Combination {
        belongs(each, summary, listing, item) and shows(line, each, summary.entry(each))
      }
    })
    and (lines.size == limit or every each: Combination {
      if belongs(each, summary, listing, item) {
        any line in lines { shows(line, each, summary.entry(each)) }
      }
    })
}

spec fn belongs(combination: Combination, summary: Summary, listing: Listing, item: Name?) -> Bool {
  opaque

  entry = summary.entries.get(combination) else return false
  if item is some(wanted) and not combination.items().has(wanted) { return false }
  match listing {
    :pairings => chance.lift_if_pairing(entry.evidence, combination.size()) is not none
    :highest(:common) => entry.count > 0
    :highest(:deals) => entry.evidence.deal > 0
    :highest(:prompted) => entry.evidence.prompted > 0
  }
}

// Whether the line has each of the entry's figures under its own name.
spec fn shows(line: Str, combination: Combination, entry: Entry) -> Bool {
  opaque

  evidence = entry.evidence
  verdict = chance.judge(evidence, combination.size())
  line
    == "{combination.text()} count={entry.count} error={entry.error} chosen={evidence.chosen} "
      + "deal={evidence.deal} prompted={evidence.prompted} unavailable={entry.count - evidence.ordered()} "
      + "judged={evidence.judged()} expected={verdict.expected.to_float().to_fixed(1)} "
      + "lift={verdict.lift?.to_float().to_fixed(2) else "-"} "
      + "pairing={if verdict.is_pairing { "yes" } else { "no" }}"
}

spec fn answers_for_day(lines: [Text], day: Totals, question: Question<Figure>) -> Bool {
  opaque

  match question {
    :status => lines is [line]
      and line
        == "orders={day.order_count} combinations={day.tallies.size} max_error={day.max_error}"
    :count(combination) =>
      lines is [line] and shows_tally(line, combination, day.tally(combination))
    :list(figure, limit, item) => lists_for_day(lines, day, figure, limit, item)
  }
}

// Whether the lines are those of different combinations that belong in the listing, each as `COUNT`
// shows it, and only the limit has kept any out.
spec fn lists_for_day(
  lines: [Text],
  day: Totals,
  figure: Figure,
  limit: Limit,
  item: Name?,
) -> Bool {
  lines.size <= limit and any listed: List<Combination> {
    listed.size == lines.size
      and has_no_repeats(listed)
      and (every at, each in listed {
        belongs_in_day(each, day, figure, item) and shows_tally(lines[at], each, day.tally(each))
      })
      and (lines.size == limit or every each: Combination {
        if belongs_in_day(each, day, figure, item) { listed.has(each) }
      })
  }
}

spec fn belongs_in_day(combination: Combination, day: Totals, figure: Figure, item: Name?) -> Bool {
  opaque

  tally = day.tallies.get(combination) else return false
  if item is some(wanted) and not combination.items().has(wanted) { return false }
  match figure {
    :common => tally.count > 0
    :deals => tally.deal > 0
    :prompted => tally.prompted > 0
  }
}

spec fn shows_tally(line: Str, combination: Combination, tally: Tally) -> Bool {
  opaque

  line
    == "{combination.text()} count={tally.count} error={tally.error} chosen={tally.chosen} "
      + "deal={tally.deal} prompted={tally.prompted} "
      + "unavailable={tally.count - tally.chosen - tally.deal - tally.prompted}"
}
