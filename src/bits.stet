// Sets of numbers that are compared 64 at a time.

// This has a word for every 64 numbers, up to its largest.
pub type Bits { words: List<u64> = [] }

// This keeps no empty words. A model may need one for each of 65,536 codes, with a few large
// numbers in each, and as the library's BitSets those would take 500 MB.
pub type SparseBits { words: Map<Size, u64> = Map() }

pub fn Bits.new() -> Bits {
  claim every number: Size { not result.has(number) }

  Bits {}
}

pub spec fn Bits.has(self, number: Size) -> Bool { (@word(number / 64) & bit(number)) != 0 }

pub fn Bits.add(edit self, number: Size) {
  claim every other: Size { @has(other) == (other == number or (old self).has(other)) }

  @words.grow_to(number / 64 + 1, 0)
  @words[number / 64] |= bit(number)
}

fn Bits.word(self, at: Size) -> u64 { @words.get(at) else 0 }

pub fn SparseBits.new() -> SparseBits { SparseBits {} }

pub spec fn SparseBits.has(self, number: Size) -> Bool {
  @words.get(number / 64) is some(word) and (word & bit(number)) != 0
}

pub fn SparseBits.add(edit self, number: Size) {
  claim every other: Size { @has(other) == (other == number or (old self).has(other)) }

  @words.get_or_insert(number / 64, 0) |= bit(number)
}

pub fn SparseBits.is_within(self, other: Bits) -> Bool {
  claim if result {
    every number: Size { other.has(number) or not @has(number) }
  }

  @words.all((at, word) => (word & ~other.word(at)) == 0)
}

pub fn SparseBits.overlaps(self, other: Bits) -> Bool {
  claim result or every number: Size { not (@has(number) and other.has(number)) }

  @words.any((at, word) => (word & other.word(at)) != 0)
}

fn bit(number: Size) -> u64 { u64(1) << (number % 64) }

test "they agree with plain sets" (first: List<u8>, second: List<u8>) {
  others = each(second, first + second)
  var sparse = SparseBits(), dense = Bits()
  for number in first { sparse.add(number) }
  for number in others { dense.add(number) }
  expect sparse.is_within(dense) == Set.of(others).has_all(Set.of(first))
  expect sparse.overlaps(dense) == Set.of(others).has_any(Set.of(first))
}
