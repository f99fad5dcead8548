// The promises that take more than one call to state. Each is proved of the calls that users make.

import ./sparetags { Layout, Shape, Value, plan }
import ./src/shapes { has_shape, is_same }

pub proof fn only_values_of_the_shape_pack(shape: Shape, value: Value) {
  claim if plan(shape) returns layout { (layout.pack(value) succeeds) == has_shape(value, shape) }
}

pub proof fn values_unpack_unchanged(layout: Layout, value: Value) {
  claim if layout.pack(value) returns word { is_same(layout.unpack(word), value) }

  if layout.has_value(value) { layout.pairs_off(layout.pack(value), value) }
}

pub proof fn values_never_share_a_word(layout: Layout, a: Value, b: Value) {
  require layout.has_value(a), layout.has_value(b)
  claim if layout.pack(a) == layout.pack(b) { is_same(a, b) }

  layout.pairs_off(layout.pack(b), b)
}

// With `values_unpack_unchanged`, this says that `unpack` accepts the words that `pack` gives and
// no others.
pub proof fn only_packed_words_unpack(layout: Layout, word: u64) {
  claim if layout.unpack(word) returns value { layout.pack(value) == word }

  if layout.unpack(word) succeeds { layout.pairs_off(word, layout.unpack(word)) }
}
