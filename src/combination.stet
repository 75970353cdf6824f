// A pair or a triple of different items.
import ./names { Name }
import ./truth

// The items are sorted, so that each combination can be written in only one way.
pub data Combination { first: Name, second: Name, third: Name? = none }
  where first < second and (third is not some(last) or second < last)

// Returns none unless there are two or three items, all different.
pub fn of(items: [Name]) -> Combination? {
  claim every each: Combination { (result == each) == is_made_of(each, items) }

  match items.sorted() {
    [first, second] if first < second => Combination { first, second }
    [first, second, third] if first < second < third => Combination { first, second, third }
    else => none
  }
}

spec fn is_made_of(combination: Combination, items: [Name]) -> Bool {
  items.size == combination.size() and truth.all_items(combination, item => items.has(item))
}

pub type ItemCount = Int where 2 <= it <= 3

pub fn Combination.size(self) -> ItemCount {
  if @third is none { 2 } else { 3 }
}

pub fn Combination.items(self) -> List<Name> {
  if @third is some(third) { [@first, @second, third] } else { [@first, @second] }
}

// Returns the three pairs in a triple. A pair has no others in it.
pub fn Combination.pairs(self) -> List<Combination> {
  third = @third else return []
  [
    Combination { first: @first, second: @second },
    Combination { first: @first, second: third },
    Combination { first: @second, second: third },
  ]
}

pub fn Combination.text(self) -> Text {
  claim result
    == if @third is some(third) { "{@first}+{@second}+{third}" } else { "{@first}+{@second}" }

  @items().join("+")
}
