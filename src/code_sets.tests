// Compares each operation with the same one on plain lists.

import random
import ./views { moved }
import /tests/support/code_lists { random_codes, set_of }

test "sets are joined, subtracted, moved and stacked as lists are" (seed: Int) {
  var rng = random.new(seed), sets = CodeSets()
  a = random_codes(edit rng, rng.below(6))
  b = random_codes(edit rng, 3)
  (a_set, b_set) = (set_of(edit sets, a), set_of(edit sets, b))
  offset = rng.below(70)
  expect sets.union(a_set, b_set) == set_of(edit sets, b + a)
  expect sets.without(a_set, b_set) == set_of(edit sets, a.filter(code => not b.has(code)))
  expect sets.intersection(a_set, b_set) == set_of(edit sets, a.filter(code => b.has(code)))
  expect sets.from(a_set, offset) == set_of(edit sets, a.filter(code => code >= offset))
  expect moved(edit sets, a_set, offset) == set_of(edit sets, a.map(code => code + offset))
  expect sets.stack(a_set, b_set, 3)
    == set_of(edit sets, a.flat_map(high => b.map(low => high * 8 + low)))
}

test "the first stretch of each size is found" (seed: Int) {
  var rng = random.new(seed), sets = CodeSets()
  codes = random_codes(edit rng, 6)
  set = set_of(edit sets, codes)
  for size in 1..=65 {
    first = codes.first_where(start => codes.count(code => start <= code < start + size) == size)
    expect (sets.longest(set) >= size) == (first is not none)
    if first is some(start) {
      expect sets.first_stretch(set, size) == start
      expect sets.stretch(start, size) == set_of(edit sets, List.filled_by(size, at => start + at))
    }
  }
}

test "a pattern that repeats 2^62 times is small" {
  var sets = CodeSets()
  pattern = sets.stack(sets.stretch(0, 1 << 62), sets.stretch(0, 3), 2)
  free = sets.without(sets.stretch(0, i128(1) << 64), moved(edit sets, pattern, 1))
  expect sets.longest(free) == 1 and sets.first_stretch(sets.without(free, only_zero), 1) == 4
  expect sets.entries.size < 1000
}
