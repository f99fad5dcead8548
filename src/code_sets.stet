// Sets of codes, for working out which ones are free. A set is split into the halves of its highest
// bit, and equal halves are stored once. So a long stretch is small, and so is a pattern that
// repeats 2^60 times, and the work on a set depends on that size and not on how many codes it has.

// A set's index in its CodeSets. Equal sets have the same index.
pub type CodeSet = Int

pub const no_codes: CodeSet = 0
pub const only_zero: CodeSet = 1

// A set whose highest code has this many bits. `high` counts from the start of the upper half.
// `head` and `tail` are how many codes it has in a row at each end of those bits' patterns, and
// `longest` is the most that it has in a row anywhere.
type Entry { bits: Int, low: CodeSet, high: CodeSet, head: i128, tail: i128, longest: i128 }

// What tells one entry from another.
type Split { low: CodeSet, high: CodeSet, bits: Int }

// One operation's answers so far, by its two operands. It comes to the same ones by many routes.
type Known = Map<(CodeSet, CodeSet), CodeSet>

pub type CodeSets { entries: List<Entry>, by_split: Map<Split, CodeSet> }

pub fn CodeSets.new() -> CodeSets {
  empty = Entry { bits: 0, low: no_codes, high: no_codes, head: 0, tail: 0, longest: 0 }
  CodeSets { entries: [empty, Entry { ..empty, head: 1, tail: 1, longest: 1 }], by_split: Map() }
}

// How many bits the set's highest code has.
pub fn CodeSets.bits(self, set: CodeSet) -> Int { @entries[set].bits }

// The set's codes in the lower and upper half of these bits' patterns, each counted from 0.
pub fn CodeSets.halves(self, set: CodeSet, bits: Int) -> (CodeSet, CodeSet) {
  entry = @entries[set]
  if entry.bits < bits { (set, no_codes) } else { (entry.low, entry.high) }
}

// How many codes the set has in a row from 0.
pub fn CodeSets.head(self, set: CodeSet) -> i128 { @entries[set].head }

// How many it has in a row at the end of these bits' patterns.
pub fn CodeSets.tail(self, set: CodeSet, bits: Int) -> i128 {
  if @entries[set].bits < bits { 0 } else { @entries[set].tail }
}

// The opposite of `halves`.
pub fn CodeSets.join(edit self, low: CodeSet, high: CodeSet, bits: Int) -> CodeSet {
  if high == no_codes { return low }
  if @by_split.get(Split { low, high, bits }) is some(set) { return set }

  half = i128(1) << (bits - 1)
  (low_head, low_tail) = (@entries[low].head, @tail(low, bits - 1))
  (high_head, high_tail) = (@entries[high].head, @tail(high, bits - 1))
  head = if low_head == half { half + high_head } else { low_head }
  tail = if high_tail == half { half + low_tail } else { high_tail }
  longest = max(max(@longest(low), @longest(high)), low_tail + high_head)
  @entries.push(Entry { bits, low, high, head, tail, longest })
  @by_split[Split { low, high, bits }] = @entries.size - 1
  @entries.size - 1
}

// The most codes that the set has in a row.
pub fn CodeSets.longest(self, set: CodeSet) -> i128 { @entries[set].longest }

// The lowest code from which the set has this many in a row.
// allow(may-not-terminate): each call has one bit fewer.
pub fn CodeSets.first_stretch(self, set: CodeSet, size: i128) -> i128 {
  require 0 < size <= @longest(set)

  if set == only_zero { return 0 }

  Entry { bits, low, high, .. } = @entries[set]
  half = i128(1) << (bits - 1)
  if @longest(low) >= size { return @first_stretch(low, size) }
  if @tail(low, bits - 1) + @entries[high].head >= size { return half - @tail(low, bits - 1) }

  half + @first_stretch(high, size)
}

// The `size` codes from `start`.
// allow(may-not-terminate): each call has one bit fewer.
pub fn CodeSets.stretch(edit self, start: i128, size: i128) -> CodeSet {
  if size <= 0 { return no_codes }
  if start + size == 1 { return only_zero }

  // The last code can have 65 bits.
  bits = u64((start + size - 1) >> 1).bit_width() + 1
  half = i128(1) << (bits - 1)
  in_low = max(half - start, 0)
  low = @stretch(start, in_low)
  high = if size == 2 * half { low } else { @stretch(start + in_low - half, size - in_low) }
  @join(low, high, bits)
}

// The set's codes that are at least `start`.
// allow(may-not-terminate): each call has one bit fewer.
pub fn CodeSets.from(edit self, set: CodeSet, start: i128) -> CodeSet {
  if start <= 0 { return set }

  Entry { bits, low, high, .. } = @entries[set]
  if start >= i128(1) << bits { return no_codes }

  new_low = @from(low, start)
  new_high = @from(high, start - (i128(1) << (bits - 1)))
  @join(new_low, new_high, bits)
}

type Operation = union | difference

pub fn CodeSets.union(edit self, a: CodeSet, b: CodeSet) -> CodeSet {
  var known = Known()
  @combine(:union, a, b, edit known)
}

pub fn CodeSets.without(edit self, a: CodeSet, b: CodeSet) -> CodeSet {
  var known = Known()
  @combine(:difference, a, b, edit known)
}

pub fn CodeSets.intersection(edit self, a: CodeSet, b: CodeSet) -> CodeSet {
  @without(a, @without(a, b))
}

// allow(may-not-terminate): each call has one bit fewer.
fn CodeSets.combine(
  edit self,
  operation: Operation,
  a: CodeSet,
  b: CodeSet,
  edit known: Known,
) -> CodeSet {
  if b == no_codes { return a }

  // Where `b` has every code, there's no need to read `a`, which may be most of a layout.
  bits = max(@entries[a].bits, @entries[b].bits)
  if a == no_codes or a == b or @entries[b].head == i128(1) << bits {
    return if operation == :union { b } else { no_codes }
  }

  if known.get((a, b)) is some(set) { return set }

  (a_low, a_high) = @halves(a, bits)
  (b_low, b_high) = @halves(b, bits)
  low = @combine(operation, a_low, b_low, edit known)
  high = @combine(operation, a_high, b_high, edit known)
  set = @join(low, high, bits)
  known[(a, b)] = set
  set
}

// Each code of `upper`, with each of `lower` in the `shift` bits below it.
pub fn CodeSets.stack(edit self, upper: CodeSet, lower: CodeSet, shift: Int) -> CodeSet {
  if lower == only_zero and shift == 0 { return upper }

  var known = Known()
  @stack_with(upper, lower, shift, edit known)
}

// allow(may-not-terminate): each call has one bit fewer.
fn CodeSets.stack_with(
  edit self,
  upper: CodeSet,
  lower: CodeSet,
  shift: Int,
  edit known: Known,
) -> CodeSet {
  if upper == no_codes { return no_codes }
  if upper == only_zero { return lower }
  if known.get((upper, lower)) is some(set) { return set }

  Entry { bits, low, high, .. } = @entries[upper]
  new_low = @stack_with(low, lower, shift, edit known)
  new_high = @stack_with(high, lower, shift, edit known)
  set = @join(new_low, new_high, bits + shift)
  known[(upper, lower)] = set
  set
}
