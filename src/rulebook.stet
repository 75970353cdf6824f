// Planners' rules for one time of day, which say what may be used for a suggestion.
import ./combination { Combination }
import ./rejection { Rejection }

const max_rules = 1_000

pub type Rule = keep(lift: F64) | ban

pub type Rulebook = Map<Combination, Rule> where it.size <= max_rules

pub type Change = keep | ban | auto

// `lift_now` is none unless the combination is a pairing.
pub fn changed(
  book: Rulebook,
  combination: Combination,
  change: Change,
  lift_now: F64?,
) -> Rulebook {
  var rules: Map<Combination, Rule> = copy book
  match change {
    :keep => {
      if book.get(combination) is some(:keep(_)) { return book }
      rules[combination] = :keep(lift_now else fail Rejection.not_pairing)
    }
    :ban => rules[combination] = :ban
    :auto => _ = rules.swap_remove(combination)
  }

  Rulebook.of(rules) else fail Rejection.too_many_rules
}

// Returns the lift that a suggestion can use, or none if the combination isn't usable.
pub fn usable_lift(book: Rulebook, combination: Combination, lift_now: F64?) -> F64? {
  if combination.pairs().any(pair => book.get(pair) is some(:ban)) { return none }
  match book.get(combination) {
    some(:keep(lift)) => lift
    some(:ban) => none
    none => lift_now
  }
}

pub fn list(book: Rulebook) -> List<Text> {
  book.keys().sorted_by(key => key.text()).map(key => describe(key, book[key]))
}

fn describe(combination: Combination, rule: Rule) -> Text {
  match rule {
    :keep(lift) => "{combination.text()} keep lift={lift.to_fixed(2)}"
    :ban => "{combination.text()} ban"
  }
}
