// Compares each search with trying every code of a plain list.

import random
import ./views { under_all }
import /tests/support/code_lists { codes_where, random_codes, set_of }

test "rows and the codes under others are those that trying each would find" (seed: Int) {
  var rng = random.new(seed), sets = CodeSets()
  codes = random_codes(edit rng, 7)
  few = random_codes(edit rng, 2)
  (set, few_set) = (set_of(edit sets, codes), set_of(edit sets, few))
  (origin, bits) = (rng.below(140), rng.between(2, 8))
  rows = codes_where(1 << (bits - 2), row => few.all(low => codes.has(origin + row * 4 + low)))
  expect rows_in(edit sets, View(sets, set, origin, bits), Row { codes: few_set, bits: 2 })
    == set_of(edit sets, rows)

  common = codes_where(8, low => few.all(high => codes.has(origin + high * 8 + low)))
  expect under_all(edit sets, set, origin, few_set, 3) == set_of(edit sets, common)
}

test "the first rows of each count are those that trying each would find" (seed: Int) {
  var rng = random.new(seed), sets = CodeSets()
  codes = random_codes(edit rng, 7)
  bits = rng.between(0, 3)
  few = random_codes(edit rng, bits)
  (set, row) = (set_of(edit sets, codes), Row { codes: set_of(edit sets, few), bits })
  origin = rng.below(40)
  rows = codes_where(128 >> bits, at => few.all(low => codes.has(origin + (at << bits) + low)))

  // What one search remembers mustn't mislead the next, whether that wants more rows or fewer.
  var search = RowSearch(origin, row), counts = List.filled_by((128 >> bits) + 1, at => at + 1)
  rng.shuffle(edit counts)
  for count in counts {
    starts = rows.filter(start => rows.count(at => start <= at < start + count) == count)
    for from in [0, rng.below(20)] {
      first = starts.first_where(start => start >= from)
      expect search.first_rows(edit sets, set, from, count) == first.map(start => i128(start))
    }
  }
}
