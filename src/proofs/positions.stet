part of positions

proof fn word_is_counted(a: Positions, b: Positions, at: Int) {
  require at >= 0
  claim a.shared_below(b, 64 * (at + 1))
    == a.shared_below(b, 64 * at) + (a.word(at) & b.word(at)).count_ones()

  word = a.word(at) & b.word(at)
  ones_are_bits(word)
  prove every bit in 0..64 {
    (a.has(64 * at + bit) and b.has(64 * at + bit)) == has_bit(word, bit)
  }

  prove every n in 0..=64 {
    a.shared_below(b, 64 * at + n) == a.shared_below(b, 64 * at) + bits_below(word, n)
  }
}

spec fn bits_below(word: u64, end: Int) -> Int {
  range_list(0, end).count(bit => has_bit(word, bit))
}

proof fn ones_are_bits(word: u64) { claim word.count_ones() == bits_below(word, 64) }
