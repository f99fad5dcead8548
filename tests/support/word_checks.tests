// Checks a layout's words, and what `compare` says of them, by trying each in turn.

import sparetags { InvalidWord, Layout, Shape, Value, compare, plan }
import ./model { all_values, bits_with_separate_tags }

// Tries every value of a small shape, and every word of one more bit than it uses.
pub fn expect_exact_layout(shape: Shape) { expect_exact_words(plan(shape), shape) }

pub fn expect_exact_words(layout: Layout, shape: Shape) {
  expect layout.bits() <= bits_with_separate_tags(shape)

  var meanings = Map<u64, Value>()
  for value in all_values(shape) {
    word = layout.pack(value)
    expect word < u64(1) << layout.bits()
    expect not meanings.has(word)
    meanings[word] = value
  }

  expect layout.value_count() == meanings.size
  expect layout.spare_count() == (1 << layout.bits()) - meanings.size
  for word in u64(0)..u64(2) << layout.bits() {
    expect layout.is_valid(word) == meanings.has(word)
    if meanings.get(word) is some(value) {
      expect layout.unpack(word) == value
    } else {
      expect layout.unpack(word) fails InvalidWord { .. }
    }
  }
}

fn meaning(layout: Layout, word: u64) -> Value? {
  layout.unpack(word) catch _ { none }
}

// The plain version asks about each value in turn.
pub fn expect_verdict(before: Layout, after: Layout, values: [Value]) {
  match compare(before, after) {
    :compatible => expect values.all(value => meaning(after, before.pack(value)) == value)
    :incompatible(changes) => {
      expect not changes.is_empty()
      for change in changes {
        expect change.before == before.unpack(change.word)
        expect change.after == meaning(after, change.word)
        expect change.after != change.before
      }
    }
  }
}
