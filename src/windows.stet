// Reaches one node's code in a whole word, however deep the node is, with one subtraction, one mask
// and one shift. That works because a word is a sum: each case on the way down adds its offset, and
// no part carries into the bits of another.

import ./nodes { Case, Field, Node, Shift, low_mask }

// `(word - base) & mask` is the node's code, with `shift` bits of other fields below it. That's at
// most `last` if the code is in the node's span.
//
// `base` is also a valid word: the one that has this node, with code 0 here and in every other
// field.
pub data Window { base: u64, mask: u64, last: u64, shift: Shift }

// The mask has all 64 bits, so that a stray high bit puts a word out of the span.
pub fn Window.of_root(root: Node) -> Window {
  Window { base: 0, mask: u64.max_value(), last: root.last, shift: 0 }
}

// The top field keeps its record's mask, so its window tests all that the record's does.
pub fn Window.of_field(self, record: Node, field: Field) -> Window {
  shift = @shift + field.shift
  mask = if field.is_top_of(record) { @mask } else { low_mask(shift + field.node.bits) }
  Window { base: @base, mask, last: scaled_last(field.node.last, shift), shift }
}

// A case's span is part of its choice's, so its window tests all that the choice's does.
pub fn Window.of_case(self, case: Case) -> Window { @narrowed(case.offset, case.node.last) }

// The window that has all of this one's patterns except the codes from `start` to `last`.
pub fn Window.except(self, start: u64, last: u64) -> Window {
  @narrowed(start, last - start).complement()
}

// Its span starts just after this one's, and wraps around to just before it.
fn Window.complement(self) -> Window {
  Window { ..self, base: @base +% @last +% 1, last: @mask - @last - 1 }
}

fn Window.narrowed(self, offset: u64, last: u64) -> Window {
  Window { ..self, base: @base + (offset << @shift), last: scaled_last(last, @shift) }
}

fn scaled_last(last: u64, shift: Shift) -> u64 { (last << shift) | low_mask(shift) }

pub fn Window.has(self, word: u64) -> Bool { ((word -% @base) & @mask) <= @last }

pub fn Window.code_in(self, word: u64) -> u64 { ((word -% @base) & @mask) >> @shift }

// The wraps let the difference between the two codes be negative.
pub fn Window.with_code(self, word: u64, code: u64) -> u64 {
  word +% ((code -% @code_in(word)) <<% @shift)
}

// What the claims below take for granted. The mask is a word's low bits, and the span is made of
// whole codes, and fits in both the mask and the word.
pub spec fn Window.is_sound(self) -> Bool {
  (@mask & (@mask +% 1)) == 0
    and (@last & low_mask(@shift)) == low_mask(@shift)
    and @last <= @mask
    and @last <= ~@base
}

// A write can be read back, and leaves alone the fields below and above its own.
pub proof fn write_is_exact(window: Window, word: u64, code: u64) {
  require window.is_sound(), code <= window.last >> window.shift

  spec written = window.with_code(word, code)
  spec changed = (written -% window.base) ^ (word -% window.base)

  claim window.code_in(written) == code by bits
  claim (changed & low_mask(window.shift)) == 0 by bits
  claim (changed & ~window.mask) == 0 by bits
}

// A case's window accepts the words that have its codes, and no others.
pub proof fn tag_test_is_exact(window: Window, offset: u64, last: u64, word: u64) {
  require window.is_sound(), offset + last <= window.last >> window.shift

  claim window.narrowed(offset, last).has(word) == (offset <= window.code_in(word) <= offset + last)

  start = offset <<% window.shift
  end = (last <<% window.shift) | low_mask(window.shift)
  seen = (word -% window.base) & window.mask
  top = offset +% last
  prove last <= top and offset <= top and top <= window.last >> window.shift by bits
  prove start +% end == (top <<% window.shift) | low_mask(window.shift) by bits
  prove start <= start +% end and start +% end <= window.last by bits
  prove start >> window.shift == offset and (last <<% window.shift) >> window.shift == last by bits
  prove window.base <= window.base +% start by bits
  prove (start <= seen) == (offset <= seen >> window.shift) by bits
  prove (seen <= start +% end) == (seen >> window.shift <= top) by bits
  one_comparison(word -% window.base, window.mask, start, end)
}

// Subtracting the start of a stretch lets one comparison test both of its ends.
proof fn one_comparison(word: u64, mask: u64, start: u64, extent: u64) {
  require (mask & (mask +% 1)) == 0, start <= start +% extent, start +% extent <= mask

  claim (((word -% start) & mask) <= extent) == (start <= (word & mask) <= start +% extent) by bits
}

// The guard against a hidden case rejects the words that have its codes, and no others.
pub proof fn guard_is_exact(window: Window, start: u64, last: u64, word: u64) {
  require window.is_sound(), 0 < start <= last <= window.last >> window.shift

  claim window.except(start, last).has(word) == not (start <= window.code_in(word) <= last)

  tag_test_is_exact(window, start, last - start, word)
  extent = last -% start
  end = (extent <<% window.shift) | low_mask(window.shift)
  prove end < window.mask by bits
  complement_is_opposite(window.narrowed(start, last - start), word)
}

proof fn complement_is_opposite(window: Window, word: u64) {
  require (window.mask & (window.mask +% 1)) == 0, window.last < window.mask

  claim window.complement().has(word) != window.has(word) by bits
}
