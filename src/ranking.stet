// Chooses the combinations for a planner's listing, and puts them in order.
import ./combination { Combination }
import ./fraction { Fraction }
import ./names { Name }

// What a listing goes by, which is a lift or a number of orders.
pub trait Score {
  // Returns a positive number if this one is higher, a negative one if it's lower, or 0 for a tie.
  compare(self, other: Self) -> Int
}

pub Fraction is Score {
  fn compare(self, other: Fraction) -> Int { fraction.compare(self, other) }
}

pub Int is Score {
  fn compare(self, other: Int) -> Int { Int(self > other) - Int(self < other) }
}

pub data Rank<S> { score: S, count: Size }

data Row<S> { rank: Rank<S>, name: Text, combination: Combination }

// The higher score comes first. A tie goes to the higher count, and then by name.
fn Row.is_before<S: Score>(self, other: Row<S>) -> Bool {
  by_score = @rank.score.compare(other.rank.score)
  if by_score != 0 { return by_score > 0 }
  if @rank.count != other.rank.count { @rank.count > other.rank.count } else { @name < other.name }
}

// Returns the table's combinations that have the item, if there is one, and that get a rank.
pub fn best_first<Figures, S: Score>(
  table: Map<Combination, Figures>,
  item: Name?,
  rank_of: fn(Combination, Figures) -> Rank<S>?,
) -> List<Combination> {
  claim every each: Combination {
    result.has(each)
      == (table.get(each) is some(figures)
        and (item is not some(wanted) or each.items().has(wanted))
        and rank_of(each, figures) is not none)
  }

  claim has_no_repeats(result)

  in_order(table.filter_map((combination, figures) => {
    if item is some(wanted) and not combination.items().has(wanted) { return none }
    Row { rank: try rank_of(combination, figures), name: combination.text(), combination }
  }))
}

fn in_order<S: Score>(take rows: List<Row<S>>) -> List<Combination> {
  claim every each: Combination {
    result.has(each) == (old rows).any(row => row.combination == each)
  }

  claim if (old rows).all_distinct(row => row.combination) { has_no_repeats(result) }

  rows.sort_with((one, other) => one.is_before(other))
  rows.map(row => row.combination)
}

pub spec fn has_no_repeats(listed: [Combination]) -> Bool {
  every i in 0..listed.size {
    every j in 0..i { listed[i] != listed[j] }
  }
}
