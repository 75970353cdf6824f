// Planners' rules for one time of day, which say what may be used for a suggestion.
import ./combination { Combination }
import ./fraction { Fraction }
import ./rejection { Rejection }
import ./truth

const max_rules = 1_000

pub type Rule = keep(lift: Fraction) | ban

pub type Rulebook = Map<Combination, Rule> where it.size <= max_rules

pub type Change = keep | ban | auto

// `lift_now` is none unless the combination is a pairing.
pub fn changed(
  book: Rulebook,
  combination: Combination,
  change: Change,
  lift_now: Fraction?,
) -> Rulebook {
  claim succeeds == allows(book, combination, change, lift_now)
  claim if succeeds { follows(result, book, combination, change, lift_now) }

  var rules: Map<Combination, Rule> = copy book
  match change {
    :keep => {
      if book.get(combination) is some(:keep(_)) { return book }
      rules[combination] = :keep(lift_now else fail Rejection.not_pairing)
    }
    :ban => rules[combination] = :ban
    :auto => _ = rules.swap_remove(combination)
  }

  Rulebook.of(rules) else fail Rejection.too_many_rules
}

// Returns the lift that a suggestion can use, or none if the combination isn't usable.
pub fn usable_lift(book: Rulebook, combination: Combination, lift_now: Fraction?) -> Fraction? {
  claim identical(result, lift_under(book, combination, lift_now))

  if combination.pairs().any(pair => book.get(pair) is some(:ban)) { return none }
  match book.get(combination) {
    some(:keep(lift)) => lift
    some(:ban) => none
    none => lift_now
  }
}

pub fn list(book: Rulebook) -> List<Text> {
  book.keys().sorted_by(key => key.text()).map(key => describe(key, book[key]))
}

fn describe(combination: Combination, rule: Rule) -> Text {
  match rule {
    :keep(lift) => "{combination.text()} keep lift={lift.to_float().to_fixed(2)}"
    :ban => "{combination.text()} ban"
  }
}

// ## PROTOCOL.md's rules, for the claims

pub spec fn allows(
  book: Rulebook,
  combination: Combination,
  change: Change,
  lift_now: Fraction?,
) -> Bool {
  has_room = book.has(combination) or book.size < 1_000
  match change {
    :keep => book.get(combination) is some(:keep(_)) or (lift_now is not none and has_room)
    :ban => has_room
    :auto => true
  }
}

// Whether the change, and nothing else, has made `after` from `before`.
pub spec fn follows(
  after: Rulebook,
  before: Rulebook,
  combination: Combination,
  change: Change,
  lift_now: Fraction?,
) -> Bool {
  (every other: Combination {
    other == combination or identical(after.get(other), before.get(other))
  })
    and match change {
      :keep => after.get(combination) is some(:keep(lift))
        and if before.get(combination) is some(:keep(was)) {
          identical(lift, was)
        } else {
          identical(some(lift), lift_now)
        }
      :ban => after.get(combination) is some(:ban)
      :auto => not after.has(combination)
    }
}

// A ban stops every combination that has all of its items.
pub spec fn is_banned(book: Rulebook, combination: Combination) -> Bool {
  any banned: Combination {
    book.get(banned) is some(:ban)
      and truth.all_items(banned, item => truth.has_item(combination, item))
  }
}

pub spec fn lift_under(book: Rulebook, combination: Combination, lift_now: Fraction?) -> Fraction? {
  if is_banned(book, combination) { return none }
  if book.get(combination) is some(:keep(lift)) { lift } else { lift_now }
}
