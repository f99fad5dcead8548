// Compares each operation with the same one on plain lists.

import random { Rng }

fn CodeSets.of(edit self, codes: [Int]) -> CodeSet {
  var set = no_codes
  for code in codes { set = @union(set, @stretch(code, 1)) }
  set
}

fn codes_where(end: Int, is_kept: fn(Int) -> Bool) -> List<Int> {
  List.filled_by(end, code => code).filter(is_kept)
}

// Code 0 and some others, which may be few or nearly all.
fn random_codes(edit rng: Rng, bits: Int) -> List<Int> {
  share = rng.float()
  codes_where(1 << bits, code => code == 0 or rng.chance(share))
}

test "sets are joined, subtracted, moved and stacked as lists are" (seed: Int) {
  var rng = random.new(seed), sets = CodeSets()
  a = random_codes(edit rng, rng.below(6))
  b = random_codes(edit rng, 3)
  (a_set, b_set) = (sets.of(a), sets.of(b))
  offset = rng.below(70)
  expect sets.union(a_set, b_set) == sets.of(b + a)
  expect sets.without(a_set, b_set) == sets.of(a.filter(code => not b.has(code)))
  expect sets.moved(a_set, offset) == sets.of(a.map(code => code + offset))
  expect sets.stack(a_set, b_set, 3) == sets.of(a.flat_map(high => b.map(low => high * 8 + low)))
}

test "the first stretch of each size is found" (seed: Int) {
  var rng = random.new(seed), sets = CodeSets()
  codes = random_codes(edit rng, 6)
  set = sets.of(codes)
  for size in 1..=65 {
    first = codes.first_where(start => codes.count(code => start <= code < start + size) == size)
    expect (sets.longest(set) >= size) == (first is not none)
    if first is some(start) {
      expect sets.first_stretch(set, size) == start
      expect sets.stretch(start, size) == sets.of(List.filled_by(size, at => start + at))
    }
  }
}

test "rows and the codes under others are those that trying each would find" (seed: Int) {
  var rng = random.new(seed), sets = CodeSets()
  codes = random_codes(edit rng, 7)
  few = random_codes(edit rng, 2)
  (set, few_set) = (sets.of(codes), sets.of(few))
  (origin, bits) = (rng.below(140), rng.between(2, 8))
  rows = codes_where(1 << (bits - 2), row => few.all(low => codes.has(origin + row * 4 + low)))
  expect sets.rows_in(set, origin, bits, Row { codes: few_set, bits: 2 }) == sets.of(rows)

  common = codes_where(8, low => few.all(high => codes.has(origin + high * 8 + low)))
  expect sets.under_all(set, origin, few_set, 3) == sets.of(common)
}

test "the first rows of each count are those that trying each would find" (seed: Int) {
  var rng = random.new(seed), sets = CodeSets()
  codes = random_codes(edit rng, 7)
  bits = rng.between(1, 3)
  few = random_codes(edit rng, bits)
  (set, row) = (sets.of(codes), Row { codes: sets.of(few), bits })
  origin = rng.below(40)
  rows = codes_where(128 >> bits, at => few.all(low => codes.has(origin + (at << bits) + low)))

  // What one search remembers mustn't mislead the next, whether that wants more rows or fewer.
  var search = RowSearch(origin, 7, row), counts = List.filled_by((128 >> bits) + 1, at => at + 1)
  rng.shuffle(edit counts)
  for count in counts {
    first = rows.first_where(start => rows.count(at => start <= at < start + count) == count)
    expect sets.first_rows(set, count, edit search) == first.map(start => i128(start))
  }
}

test "a pattern that repeats 2^62 times is small" {
  var sets = CodeSets()
  pattern = sets.stack(sets.stretch(0, 1 << 62), sets.stretch(0, 3), 2)
  free = sets.without(sets.stretch(0, i128(1) << 64), sets.moved(pattern, 1))
  expect sets.longest(free) == 1 and sets.first_stretch(sets.without(free, only_zero), 1) == 4
  expect sets.entries.size < 1000
}
