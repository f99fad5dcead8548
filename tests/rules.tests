// Checks the rules in NOTES.md against the model, on random shapes.

import random
import sparetags { InvalidWord, Shape, plan }
import ./support/model { bits_with_separate_tags }
import ./support/random_shapes { random_shape, random_value, small_shape }
import ./support/word_checks { expect_exact_layout }

test "in a small shape, each value has one word, and every other word is rejected" (seed: Int) {
  var rng = random.new(seed)
  for _ in 0..4 {
    expect_exact_layout(small_shape(edit rng, rng.between(0, 8)))
  }
}

test "a wide shape fits if separate tags would, and its values unpack unchanged" (seed: Int) {
  var rng = random.new(seed)
  shape = random_shape(edit rng, min(64, rng.between(10, 90)))
  layout = plan(shape)
  expect layout.bits() <= bits_with_separate_tags(shape)
  for _ in 0..20 {
    value = random_value(edit rng, shape)
    word = layout.pack(value)
    expect word.bit_width() <= layout.bits()
    expect layout.unpack(word) == value

    // A word nearby is either rejected, or is the one word of some other value.
    for nearby in [word +% 1, word -% 1, word ^ (u64(1) << rng.below(64))] {
      if layout.is_valid(nearby) {
        expect layout.pack(layout.unpack(nearby)) == nearby
      } else {
        expect layout.unpack(nearby) fails InvalidWord { .. }
      }
    }
  }
}

// `is_valid` changes its method at 16 fields with holes, and a small random shape has fewer.
test "words are rejected exactly, however many fields have holes" (seed: Int) {
  var rng = random.new(seed), cases = List<(Text, Shape)>()
  for at in 0..each(16, 17, 30) {
    low = Shape.range(1, if rng.chance(0.5) { 3 } else { 5 })
    cases.push(("case{at}", :record([("low", low), ("high", :range(1, 5))])))
  }

  cases.push(("extra", small_shape(edit rng, rng.between(0, 3))))
  expect_exact_layout(:choice(cases))
}
