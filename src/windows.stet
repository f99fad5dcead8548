// Reaches one node's code in a whole word, however deep the node is, with one subtraction, one mask
// and one shift. That works because a word is a sum: each case on the way down adds its offset, and
// no part carries into the bits of another.

import ./nodes { Case, Field, Node, Shift, low_mask }

// `(word - base) & mask` is the node's code, with `shift` bits of other fields below it. That's at
// most `last` if the code is in the node's span.
//
// `base` is also a valid word: the one that has this node, with code 0 here and in every other
// field.
pub data Window { base: u64, mask: u64, last: u64, shift: Shift }

// The mask has all 64 bits, so that a stray high bit puts a word out of the span.
pub fn Window.of_root(root: Node) -> Window {
  Window { base: 0, mask: u64.max_value(), last: root.last, shift: 0 }
}

// The top field keeps its record's mask, so its window tests all that the record's does.
pub fn Window.of_field(self, record: Node, field: Field) -> Window {
  shift = @shift + field.shift
  mask = if field.is_top_of(record) { @mask } else { low_mask(shift + field.node.bits) }
  Window { base: @base, mask, last: scaled_last(field.node.last, shift), shift }
}

// A case's span is part of its choice's, so its window tests all that the choice's does.
pub fn Window.of_case(self, case: Case) -> Window { @narrowed(case.offset, case.node.last) }

// The window that has all of this one's patterns except the codes from `start` to `last`. Its span
// starts just after them, and wraps around to just before them.
pub fn Window.except(self, start: u64, last: u64) -> Window {
  skipped = @narrowed(start, last - start)
  Window { ..self, base: skipped.base +% skipped.last +% 1, last: @mask - skipped.last - 1 }
}

fn Window.narrowed(self, offset: u64, last: u64) -> Window {
  Window { ..self, base: @base + (offset << @shift), last: scaled_last(last, @shift) }
}

fn scaled_last(last: u64, shift: Shift) -> u64 { (last << shift) | low_mask(shift) }

pub fn Window.has(self, word: u64) -> Bool { ((word -% @base) & @mask) <= @last }

pub fn Window.code_in(self, word: u64) -> u64 { ((word -% @base) & @mask) >> @shift }

// The wraps let the difference between the two codes be negative.
pub fn Window.with_code(self, word: u64, code: u64) -> u64 {
  word +% ((code -% @code_in(word)) <<% @shift)
}
