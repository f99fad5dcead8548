// The promises that take more than one call to state. Each is proved of the calls that users make.

part of sparetags

// Packing

pub proof fn only_values_of_the_shape_pack(shape: Shape, value: Value) {
  claim if plan(shape) returns layout { (layout.pack(value) succeeds) == has_shape(value, shape) }
}

pub proof fn values_unpack_unchanged(layout: Layout, value: Value) {
  claim if layout.pack(value) returns word { is_same(layout.unpack(word), value) }

  if layout.pack(value) succeeds {
    word = layout.pack(value)
    one_value_per_code(layout.root, word, layout.unpack(word), value)
  }
}

pub proof fn values_never_share_a_word(layout: Layout, a: Value, b: Value) {
  require layout.pack(a) succeeds, layout.pack(b) succeeds
  claim if layout.pack(a) == layout.pack(b) { is_same(a, b) }

  if layout.pack(a) == layout.pack(b) { one_value_per_code(layout.root, layout.pack(a), a, b) }
}

// With `values_unpack_unchanged`, this says that `unpack` accepts the words that `pack` gives and
// no others.
pub proof fn only_packed_words_unpack(layout: Layout, word: u64) {
  claim if layout.unpack(word) returns value { layout.pack(value) == word }

  if layout.unpack(word) succeeds {
    value = layout.unpack(word)
    has_what_it_means(layout.root, word, value)
    one_code_per_value(layout.root, layout.pack(value), word, value)
  }
}

// Accessors, on any valid word. `part_at` follows a trail through the unpacked value.

pub proof fn get_reads_what_unpack_would(layout: Layout, trail: [Str], word: u64) {
  require layout.unpack(word) succeeds, layout.number(trail) succeeds
  claim layout.number(trail).get(word) == number_in(layout.unpack(word), trail)

  get_is_right(layout.number(trail), layout.root, trail, word, layout.unpack(word))
}

pub proof fn matches_reads_what_unpack_would(layout: Layout, trail: [Str], word: u64) {
  require layout.unpack(word) succeeds, layout.case(trail) succeeds
  claim layout.case(trail).matches(word) == (part_at(layout.unpack(word), trail) is not none)

  matches_is_right(layout.case(trail), layout.root, trail, word, layout.unpack(word))
}

pub proof fn position_reads_what_unpack_would(layout: Layout, trail: [Str], word: u64) {
  require layout.unpack(word) succeeds, layout.choice(trail) succeeds
  claim if layout.choice(trail).position(word) is some(position) {
    part_at(layout.unpack(word), trail) is some(:case(name, _))
      and node_at(layout.root, trail) is some(node)
      and node.form is :choice(choice)
      and choice.cases.position(name) == position
  } else {
    part_at(layout.unpack(word), trail) is none
  }

  position_is_right(layout.choice(trail), layout.root, trail, word, layout.unpack(word))
}

// A part that any value has can be looked up, so the promises above aren't met by refusing.
pub proof fn every_part_has_an_accessor(layout: Layout, trail: [Str], word: u64) {
  require layout.unpack(word) succeeds

  spec part = part_at(layout.unpack(word), trail)

  claim if layout.number(trail) fails _ { part is not some(:number(_)) }
  claim if layout.choice(trail) fails _ { part is not some(:case(_, _)) }
  claim if layout.case(trail) fails _ and trail.size > 0 {
    not (part_at(layout.unpack(word), trail[..trail.size - 1]) is some(:case(name, _))
      and name == trail[trail.size - 1])
  }

  code_at_means_part_at(layout.root, word, layout.unpack(word), trail)
  if trail.size > 0 {
    code_at_means_part_at(layout.root, word, layout.unpack(word), trail[..trail.size - 1])
  }
}
