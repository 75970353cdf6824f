// A set of positions in a list, stored as one bit each.
//
// The library's BitSet does the same job, but a proof can't tell what its counts are.
part proofs/positions

pub type Positions { words: List<u64> }

spec fn Positions.word(self, at: Int) -> u64 { @words.get(at) else 0 }

pub spec fn Positions.has(self, position: Int) -> Bool {
  opaque

  position >= 0 and has_bit(@word(position / 64), position % 64)
}

// Whether it has just the positions of the items that pass the test.
pub spec fn Positions.marks<T: Exact>(self, items: [T], test: fn(T) -> Bool) -> Bool {
  every each: Int { @has(each) == (0 <= each < items.size and test(items[each])) }
}

// Whether it's `was`, with this position too if `is_added` is true.
pub spec fn Positions.is_with(self, was: Positions, position: Int, is_added: Bool) -> Bool {
  every each: Int {
    @has(each) == (was.has(each) or (is_added and each == position))
  }
}

pub fn Positions.new() -> Positions {
  claim every each: Int { not result.has(each) }

  Positions { words: [] }
}

pub fn Positions.add(edit self, position: Size) {
  claim @is_with(old self, position, true)

  @words.grow_to(position / 64 + 1, 0)
  @words[position / 64] |= u64(1) << (position % 64)
}

// Keeps only the positions that the other set has too.
pub fn Positions.retain_all(edit self, other: Positions) {
  claim every each: Int { @has(each) == ((old self).has(each) and other.has(each)) }

  @words.truncate(other.words.size)
  for at, edit word in @words { word &= other.words[at] }
}

pub fn Positions.remove_all(edit self, other: Positions) {
  claim every each: Int { @has(each) == ((old self).has(each) and not other.has(each)) }

  for at in 0..min(@words.size, other.words.size) { @words[at] &= ~other.words[at] }
}

pub fn Positions.count(self) -> Size {
  claim result == @shared_size(self)

  @count_shared(self)
}

// Returns how many positions are in both sets.
pub fn Positions.count_shared(self, other: Positions) -> Size {
  claim result == @shared_size(other)

  var total = 0
  for at in 0..min(@words.size, other.words.size) {
    // The total covers the words so far.
    invariant total == @shared_below(other, 64 * at)

    proof word_is_counted(self, other, at)
    total += (@words[at] & other.words[at]).count_ones()
  }

  total
}

pub spec fn Positions.shared_size(self, other: Positions) -> Int {
  opaque

  @shared_below(other, 64 * min(@words.size, other.words.size))
}

spec fn Positions.shared_below(self, other: Positions, end: Int) -> Int {
  range_list(0, end).count(each => @has(each) and other.has(each))
}

// If two sets share just the positions of the items that pass a test, then they share as many as
// there are such items.
pub proof fn shared_are_counted<T: Exact>(
  a: Positions,
  b: Positions,
  items: [T],
  test: fn(T) -> Bool,
) {
  require every each: Int {
    (a.has(each) and b.has(each)) == (0 <= each < items.size and test(items[each]))
  }

  claim a.shared_size(b) == items.count(test)

  end = 64 * min(a.words.size, b.words.size)
  prove every n in 0..=max(end, items.size) {
    a.shared_below(b, n) == items[..min(n, items.size)].count(test)
  }

  prove every n in end..=max(end, items.size) { a.shared_below(b, n) == a.shared_below(b, end) }
}
