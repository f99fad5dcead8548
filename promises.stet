// The promises that take more than one call to state. Each is proved of the calls that users make.

part of sparetags

// Packing

pub proof fn only_values_of_the_shape_pack(shape: Shape, value: Value) {
  claim if plan(shape) returns layout { (layout.pack(value) succeeds) == has_shape(value, shape) }
}

pub proof fn values_unpack_unchanged(layout: Layout, value: Value) {
  claim if layout.pack(value) returns word { is_same(layout.unpack(word), value) }

  if layout.pack(value) succeeds {
    word = layout.pack(value)
    one_value_per_code(layout.root, word, layout.unpack(word), value)
  }
}

pub proof fn values_never_share_a_word(layout: Layout, a: Value, b: Value) {
  require layout.pack(a) succeeds, layout.pack(b) succeeds
  claim if layout.pack(a) == layout.pack(b) { is_same(a, b) }

  if layout.pack(a) == layout.pack(b) { one_value_per_code(layout.root, layout.pack(a), a, b) }
}

// With `values_unpack_unchanged`, this says that `unpack` accepts the words that `pack` gives and
// no others.
pub proof fn only_packed_words_unpack(layout: Layout, word: u64) {
  claim if layout.unpack(word) returns value { layout.pack(value) == word }

  if layout.unpack(word) succeeds {
    value = layout.unpack(word)
    has_what_it_means(layout.root, word, value)
    one_code_per_value(layout.root, layout.pack(value), word, value)
  }
}

pub proof fn is_valid_agrees_with_unpack(layout: Layout, word: u64) {
  claim layout.is_valid(word) == (layout.unpack(word) succeeds)
}

// Lists of words. No list that a program can hold is longer than `Size.max_items()`.

pub proof fn lists_read_back_unchanged(layout: Layout, words: [u64]) {
  require words.size <= Size.max_items()
  claim if layout.write_list(words) returns bytes { layout.read_list(bytes) == words }

  // A layout is one of its own compatible releases.
  a_layout_is_compatible_with_itself(layout)

  // So it reads what it wrote.
  if layout.write_list(words) succeeds { compatible_releases_read_old_lists(layout, layout, words) }
}

pub proof fn lists_take_just_their_bits(layout: Layout, words: [u64]) {
  require words.size <= Size.max_items()
  claim if layout.write_list(words) returns bytes {
    bytes.size == 10 + (words.size * layout.bits() + 7) / 8
  }
}

pub proof fn every_word_that_is_read_unpacks(layout: Layout, bytes: [u8]) {
  claim if layout.read_list(bytes) returns words {
    every word in words { layout.unpack(word) succeeds }
  }
}

// So a list's bytes are refused if they're cut short, and if they have more added.
pub proof fn no_list_starts_with_another(layout: Layout, bytes: [u8], size: Int) {
  require 0 <= size < bytes.size
  claim not (layout.read_list(bytes) succeeds and layout.read_list(bytes[..size]) succeeds)
}

pub proof fn compatible_releases_read_old_lists(before: Layout, after: Layout, words: [u64]) {
  require words.size <= Size.max_items()
  require compare(before, after) is :compatible, after.bits() > 0 or words.size <= 1_000_000
  claim if before.write_list(words) returns bytes { after.read_list(bytes) == words }

  if before.write_list(words) returns bytes {
    prove every word in words { has_code(after.root, word) } by {
      other_has_code(before.root, word, after.root, word)
    }

    prove word_lists.read(bytes) == words
  }
}

// Accessors, on any valid word. `part_at` follows a trail through the unpacked value.

pub proof fn get_reads_what_unpack_would(layout: Layout, trail: [Str], word: u64) {
  require layout.unpack(word) succeeds, layout.number(trail) succeeds
  claim layout.number(trail).get(word) == number_in(layout.unpack(word), trail)

  get_is_right(layout.number(trail), layout.root, trail, word, layout.unpack(word))
}

pub proof fn matches_reads_what_unpack_would(layout: Layout, trail: [Str], word: u64) {
  require layout.unpack(word) succeeds, layout.case(trail) succeeds
  claim layout.case(trail).matches(word) == (part_at(layout.unpack(word), trail) is not none)

  matches_is_right(layout.case(trail), layout.root, trail, word, layout.unpack(word))
}

pub proof fn position_reads_what_unpack_would(layout: Layout, trail: [Str], word: u64) {
  require layout.unpack(word) succeeds, layout.choice(trail) succeeds
  claim if layout.choice(trail).position(word) is some(position) {
    part_at(layout.unpack(word), trail) is some(:case(name, _))
      and node_at(layout.root, trail) is some(node)
      and node.form is :choice(choice)
      and choice.cases.position(name) == position
  } else {
    part_at(layout.unpack(word), trail) is none
  }

  position_is_right(layout.choice(trail), layout.root, trail, word, layout.unpack(word))
}

pub proof fn set_changes_only_its_number(layout: Layout, trail: [Str], word: u64, n: Int) {
  require layout.unpack(word) succeeds, layout.number(trail) succeeds
  claim if layout.number(trail).set(word, n) returns changed {
    number_in(layout.unpack(changed), trail) == n
      and differ_only_at(layout.unpack(word), layout.unpack(changed), trail)
  }

  set_is_right(layout.number(trail), layout.root, trail, word, layout.unpack(word), n)
}

// If the word has the part, it can be set to any number that some valid word has there.
pub proof fn set_takes_any_number_of_the_range(
  layout: Layout,
  trail: [Str],
  word: u64,
  other: u64,
) {
  require layout.unpack(word) succeeds, layout.unpack(other) succeeds, layout.number(trail) succeeds
  require part_at(layout.unpack(word), trail) is not none
  claim if number_in(layout.unpack(other), trail) is some(n) {
    layout.number(trail).set(word, n) succeeds
  }

  code_at_means_part_at(layout.root, other, layout.unpack(other), trail)
  if number_in(layout.unpack(other), trail) is some(n) {
    set_is_right(layout.number(trail), layout.root, trail, word, layout.unpack(word), n)
  }
}

pub proof fn select_changes_only_its_choice(layout: Layout, trail: [Str], word: u64) {
  require layout.unpack(word) succeeds, layout.case(trail) succeeds, trail.size > 0

  spec choice_trail = trail[..trail.size - 1]

  claim (layout.case(trail).select(word) succeeds)
    == (part_at(layout.unpack(word), choice_trail) is not none)
  claim if layout.case(trail).select(word) returns changed {
    is_reset_at(layout.root, layout.unpack(changed), trail)
      and differ_only_at(layout.unpack(word), layout.unpack(changed), choice_trail)
  }

  select_is_right(layout.case(trail), layout.root, trail, word, layout.unpack(word))
}

// A part that any value has can be looked up, so the promises above aren't met by refusing.
pub proof fn every_part_has_an_accessor(layout: Layout, trail: [Str], word: u64) {
  require layout.unpack(word) succeeds

  spec part = part_at(layout.unpack(word), trail)

  claim if layout.number(trail) fails _ { part is not some(:number(_)) }
  claim if layout.choice(trail) fails _ { part is not some(:case(_, _)) }
  claim if layout.case(trail) fails _ and trail.size > 0 {
    not (part_at(layout.unpack(word), trail[..trail.size - 1]) is some(:case(name, _))
      and name == trail[trail.size - 1])
  }

  code_at_means_part_at(layout.root, word, layout.unpack(word), trail)
  if trail.size > 0 {
    code_at_means_part_at(layout.root, word, layout.unpack(word), trail[..trail.size - 1])
  }
}

// Releases

pub proof fn compatible_releases_keep_every_word(before: Layout, after: Layout, word: u64) {
  require compare(before, after) is :compatible, before.unpack(word) succeeds
  claim is_same(after.unpack(word), before.unpack(word))

  value = before.unpack(word)
  alike_keeps_meaning(before.root, word, after.root, word, value)
  one_value_per_code(after.root, word, after.unpack(word), value)
}

// So a release is called incompatible only if some word really changes its meaning.
pub proof fn every_reported_change_is_real(before: Layout, after: Layout) {
  claim if compare(before, after) is :incompatible(changes) {
    changes.size > 0 and every change in changes { is_real(change, before.root, after.root) }
  }
}

// Growing and saving. The promises above are about any Layout, so they cover grown and loaded ones.

// Planning starts a history, since a layout is compatible with itself, and each `grow`, or `save`
// and `load`, carries it on. So by `compatible_releases_keep_every_word`, no release ever loses a
// word.
pub proof fn growing_keeps_every_earlier_release(earlier: Layout, latest: Layout, shape: Shape) {
  require compare(earlier, latest) is :compatible
  claim if latest.grow(shape) returns grown { compare(earlier, grown) is :compatible }

  if latest.grow(shape) succeeds {
    compatibility_carries_on(earlier, latest, latest.grow(shape))
  }
}

pub proof fn saving_keeps_every_earlier_release(earlier: Layout, latest: Layout) {
  require compare(earlier, latest) is :compatible
  claim if latest.save() returns text { compare(earlier, load(text)) is :compatible }

  if latest.save() returns text { compatibility_carries_on(earlier, latest, load(text)) }
}

pub proof fn a_layout_is_compatible_with_itself(layout: Layout) {
  claim compare(layout, layout) is :compatible

  if compare(layout, layout) is :incompatible(changes) and changes[0].after is some(after) {
    one_value_per_code(layout.root, changes[0].word, changes[0].before, after)
  }

  if compare(layout, layout) is :incompatible(changes) {
    has_what_it_means(layout.root, changes[0].word, changes[0].before)
  }
}

proof fn compatibility_carries_on(a: Layout, b: Layout, c: Layout) {
  require compare(a, b) is :compatible, compare(b, c) is :compatible
  claim compare(a, c) is :compatible

  // No word can be the example of a change.
  if compare(a, c) is :incompatible(changes) {
    word = changes[0].word
    value = changes[0].before
    has_what_it_means(a.root, word, value)
    alike_keeps_meaning(a.root, word, b.root, word, value)
    has_what_it_means(b.root, word, value)
    alike_keeps_meaning(b.root, word, c.root, word, value)
    has_what_it_means(c.root, word, value)
    if changes[0].after is some(after) { one_value_per_code(c.root, word, value, after) }
  }
}
