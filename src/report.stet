// Answers a planner's questions about one time of day.
import ./chance
import ./combination { Combination }
import ./summary { Entry, Summary }

pub type Question = status | count(Combination)

// Returns the lines of the answer.
pub fn answer(summary: Summary, question: Question) -> List<Text> {
  match question {
    :status => [status(summary)]
    :count(combination) => [describe(combination, summary.entry(combination))]
  }
}

fn status(summary: Summary) -> Text {
  "orders={summary.order_count} combinations={summary.entries.size} max_error={summary.max_error}"
}

fn describe(combination: Combination, entry: Entry) -> Text {
  evidence = entry.evidence
  unavailable = entry.count - evidence.chosen - evidence.deal - evidence.prompted
  "{combination.text()} count={entry.count} error={entry.error} chosen={evidence.chosen} "
    + "deal={evidence.deal} prompted={evidence.prompted} unavailable={unavailable} "
    + "judged={evidence.judged} expected={chance.expected(evidence).to_fixed(1)} "
    + "lift={chance.lift(evidence)?.to_fixed(2) else "-"} "
    + "pairing={if is_pairing(combination, entry) { "yes" } else { "no" }}"
}

fn is_pairing(combination: Combination, entry: Entry) -> Bool {
  chance.is_pairing(entry.evidence, if combination.third is none { 2 } else { 3 })
}
