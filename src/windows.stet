// Reaches one node's code in a whole word, however deep the node is, with one subtraction, one mask
// and one shift. That works because a word is a sum: each case on the way down adds its offset, and
// no part carries into the bits of another.

import ./nodes { Bits, Case, Field, Node, Shift, low_mask }
import ./proofs/records { field_is_in_span }
import ./proofs/soundness { field_code, has_fields }

// `(word - base) & mask` is the node's code, with `shift` bits of other fields below it. That's at
// most `last` if the code is in the node's span.
//
// `base` is also a valid word: the one that has this node, with code 0 here and in every other
// field.
pub data Window { base: u64, mask: u64, last: u64, shift: Shift }

// The mask has all 64 bits, so that a stray high bit puts a word out of the span.
pub fn Window.of_root(root: Node) -> Window {
  Window { base: 0, mask: u64.max_value(), last: root.last, shift: 0 }
}

// The top field keeps its record's mask, so its window tests all that the record's does.
pub fn Window.of_field(self, record: Node, field: Field) -> Window {
  shift = @shift + field.shift
  mask = if field.is_top_of(record) { @mask } else { low_mask(shift + field.node.bits) }
  Window { base: @base, mask, last: scaled_last(field.node.last, shift), shift }
}

// If a case's span is part of its choice's, its window tests all that the choice's does.
pub fn Window.of_case(self, case: Case) -> Window { @narrowed(case.offset, case.node.last) }

// The window that has just the codes from `start` to `last`.
pub fn Window.only(self, start: u64, last: u64) -> Window { @narrowed(start, last - start) }

// The window that has all of this one's patterns except the codes from `start` to `last`.
pub fn Window.except(self, start: u64, last: u64) -> Window { @only(start, last).complement() }

// Its span starts just after this one's, and wraps around to just before it.
fn Window.complement(self) -> Window {
  Window { ..self, base: @base +% @last +% 1, last: @mask - @last - 1 }
}

fn Window.narrowed(self, offset: u64, last: u64) -> Window {
  Window { ..self, base: @base +% (offset << @shift), last: scaled_last(last, @shift) }
}

fn scaled_last(last: u64, shift: Shift) -> u64 { (last << shift) | low_mask(shift) }

pub fn Window.has(self, word: u64) -> Bool { ((word -% @base) & @mask) <= @last }

pub fn Window.code_in(self, word: u64) -> u64 { ((word -% @base) & @mask) >> @shift }

// The wraps let the difference between the two codes be negative.
pub fn Window.with_code(self, word: u64, code: u64) -> u64 {
  word +% ((code -% @code_in(word)) <<% @shift)
}

// The mask is a word's low bits, and the span is made of whole codes, and fits in the mask.
// slots.stet proves this of the window that each accessor reads and writes through.
pub spec fn Window.is_sound(self) -> Bool {
  (@mask & (@mask +% 1)) == 0 and (@last & low_mask(@shift)) == low_mask(@shift) and @last <= @mask
}

// The window is one that this node can be seen through.
pub spec fn Window.shows(self, node: Node) -> Bool {
  @is_sound()
    and @last + 1 == (node.last + 1) << @shift
    and @shift + node.bits <= 64
    and 1 << (@shift + node.bits) <= @mask + 1
}

pub proof fn span_test_is_exact(window: Window, node: Node, word: u64) {
  require window.shows(node)
  claim window.has(word) == (window.code_in(word) <= node.last)
}

proof fn scaled_last_is_exact(last: u64, shift: Shift) {
  require (last + 1) << shift <= 1 << 64
  claim scaled_last(last, shift) + 1 == (last + 1) << shift
  claim (scaled_last(last, shift) & low_mask(shift)) == low_mask(shift)
}

pub proof fn case_window_is_exact(window: Window, choice: Node, case: Case) {
  require window.shows(choice), case.node.bits <= choice.bits, case.offset <= choice.last

  spec inner = window.of_case(case)
  spec end = case.offset + case.node.last

  claim inner.shows(case.node) and inner.shift == window.shift
  claim every word: u64 {
    if case.offset <= window.code_in(word) {
      inner.code_in(word) == window.code_in(word) - case.offset
    }
  }

  claim every word: u64 {
    if end <= choice.last {
      inner.has(word) == (case.offset <= window.code_in(word) <= end)
    }
  }

  prove (case.node.last + 1) << window.shift <= 1 << (window.shift + case.node.bits)
  scaled_last_is_exact(case.node.last, window.shift)
  prove every word: u64 {
    if case.offset <= window.code_in(word) {
      inner.code_in(word) == window.code_in(word) - case.offset
    }
  } by {
    offset_is_subtracted(word -% window.base, window.mask, case.offset, window.shift)
  }

  prove every word: u64 {
    if end <= choice.last {
      inner.has(word) == (case.offset <= window.code_in(word) <= end)
    }
  } by {
    tag_test_is_exact(window, case.offset, case.node.last, word)
  }
}

proof fn offset_is_subtracted(word: u64, mask: u64, offset: u64, shift: Shift) {
  require (mask & (mask +% 1)) == 0, offset <= (word & mask) >> shift
  claim ((word -% (offset <<% shift)) & mask) >> shift == ((word & mask) >> shift) - offset

  start = offset <<% shift
  prove start == offset << shift and start <= word & mask
  mask_keeps_difference(word, mask, start)
}

proof fn mask_keeps_difference(word: u64, mask: u64, start: u64) {
  require (mask & (mask +% 1)) == 0, start <= word & mask
  claim (word -% start) & mask == (word & mask) -% start by bits
}

pub proof fn field_window_is_exact(window: Window, record: Node, fields: [Field], at: Int) {
  require window.shows(record), has_fields(record, fields), 0 <= at < fields.size

  spec field = fields[at]
  spec inner = window.of_field(record, field)

  claim window.shift + field.shift < 64
  claim inner.shows(field.node)
    and inner.shift == window.shift + field.shift
    and inner.base == window.base
  claim if field.is_top_of(record) { inner.mask == window.mask and inner.last == window.last }
  claim every word: u64 {
    if window.has(word) {
      inner.code_in(word) == field_code(field, window.code_in(word))
    }
  }

  shift = window.shift + field.shift
  field_is_in_span(record, fields, at)
  shift_of_sum(window.shift, field.shift)
  prove (field.node.last + 1) << shift <= window.last + 1
  prove (field.node.last + 1) << shift <= 1 << (shift + field.node.bits)
  scaled_last_is_exact(field.node.last, shift)
  low_mask_is_a_mask(shift + field.node.bits)
  if field.is_top_of(record) {
    prove record.last + 1 == (field.node.last + 1) << field.shift
    prove (field.node.last + 1) << shift == window.last + 1
  }

  prove every word: u64 {
    if window.has(word) {
      inner.code_in(word) == field_code(field, window.code_in(word))
    }
  } by {
    prove field.code_in(window.code_in(word)) == field_code(field, window.code_in(word))
    masks_nest(word -% window.base, window.mask, shift + field.node.bits)
    field_of_seen((word -% window.base) & window.mask, window.shift, field.shift, field.node.bits)
  }
}

proof fn low_mask_is_a_mask(bits: Bits) {
  claim (low_mask(bits) & (low_mask(bits) +% 1)) == 0 by bits
  claim low_mask(bits) + 1 == 1 << bits
}

proof fn masks_nest(word: u64, mask: u64, bits: Int) {
  require (mask & (mask +% 1)) == 0, 0 <= bits <= 64, low_mask(bits) <= mask
  claim (word & mask) & low_mask(bits) == word & low_mask(bits) by bits
  claim if word & mask <= low_mask(bits) { word & low_mask(bits) == word & mask } by bits
}

proof fn field_of_seen(seen: u64, below: Int, shift: Int, bits: Int) {
  require 0 <= below, 0 <= shift, below + shift < 64, 0 <= bits, below + shift + bits <= 64
  claim ((seen >> below) >> shift) & low_mask(bits)
    == (seen & low_mask(below + shift + bits)) >> (below + shift)
}

// The wraps in a write are exact whenever the sum is a word.
pub proof fn write_is_a_sum(window: Window, word: u64, code: u64) {
  spec sum = word + ((code - window.code_in(word)) << window.shift)

  require 0 <= sum < 1 << 64

  claim window.with_code(word, code) == sum
}

// A write can be read back, and leaves alone the fields below and above its own.
pub proof fn write_is_exact(window: Window, word: u64, code: u64) {
  require window.is_sound(), code <= window.last >> window.shift

  spec written = window.with_code(word, code)
  spec changed = (written -% window.base) ^ (word -% window.base)

  claim window.code_in(written) == code by bits
  claim (changed & low_mask(window.shift)) == 0 by bits
  claim (changed & ~window.mask) == 0 by bits
}

// A case's window accepts the words that have its codes, and no others.
pub proof fn tag_test_is_exact(window: Window, offset: u64, last: u64, word: u64) {
  require window.is_sound(), offset + last <= window.last >> window.shift

  claim window.narrowed(offset, last).has(word) == (offset <= window.code_in(word) <= offset + last)

  start = offset <<% window.shift
  end = (last <<% window.shift) | low_mask(window.shift)
  seen = (word -% window.base) & window.mask
  top = offset +% last
  prove last <= top and offset <= top and top <= window.last >> window.shift by bits
  prove start +% end == (top <<% window.shift) | low_mask(window.shift) by bits
  prove start <= start +% end and start +% end <= window.last by bits
  prove start >> window.shift == offset and (last <<% window.shift) >> window.shift == last by bits
  prove (start <= seen) == (offset <= seen >> window.shift) by bits
  prove (seen <= start +% end) == (seen >> window.shift <= top) by bits
  one_comparison(word -% window.base, window.mask, start, end)
}

// Subtracting the start of a stretch lets one comparison test both of its ends.
proof fn one_comparison(word: u64, mask: u64, start: u64, extent: u64) {
  require (mask & (mask +% 1)) == 0, start <= start +% extent, start +% extent <= mask

  claim (((word -% start) & mask) <= extent) == (start <= (word & mask) <= start +% extent) by bits
}

// The guard against a hidden case rejects the words that have its codes, and no others.
pub proof fn guard_is_exact(window: Window, start: u64, last: u64, word: u64) {
  require window.is_sound(), 0 < start <= last <= window.last >> window.shift

  claim window.except(start, last).has(word) == not (start <= window.code_in(word) <= last)

  tag_test_is_exact(window, start, last - start, word)
  complement_is_opposite(window.narrowed(start, last - start), word)
}

proof fn complement_is_opposite(window: Window, word: u64) {
  require (window.mask & (window.mask +% 1)) == 0, window.last < window.mask

  claim window.complement().has(word) != window.has(word) by bits
}
