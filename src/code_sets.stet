// Sets of codes, for working out which ones are free. A set is split into the halves of its highest
// bit, and equal halves are stored once. So a long stretch is small, and so is a pattern that
// repeats 2^60 times, and the work on a set depends on that size and not on how many codes it has.

// A set's place in its CodeSets. Equal sets have the same place.
pub type CodeSet = Int

pub const no_codes: CodeSet = 0
pub const only_zero: CodeSet = 1

// A set whose highest code has this many bits. `high` counts from the start of the upper half.
// `head` and `tail` are how many codes it has in a row at each end of those bits' patterns, and
// `longest` is the most that it has in a row anywhere.
type Entry { bits: Int, low: CodeSet, high: CodeSet, head: i128, tail: i128, longest: i128 }

// Two sets, and the bits that they're seen in.
type Pair = (CodeSet, CodeSet, Int)

// One operation's answers so far. It comes to the same halves by many routes.
type Known = Map<Pair, CodeSet>

pub type CodeSets { entries: List<Entry>, places: Map<Pair, CodeSet> }

pub fn CodeSets.new() -> CodeSets {
  empty = Entry { bits: 0, low: no_codes, high: no_codes, head: 0, tail: 0, longest: 0 }
  CodeSets { entries: [empty, Entry { ..empty, head: 1, tail: 1, longest: 1 }], places: Map() }
}

fn CodeSets.halves(self, set: CodeSet, bits: Int) -> (CodeSet, CodeSet) {
  entry = @entries[set]
  if entry.bits < bits { (set, no_codes) } else { (entry.low, entry.high) }
}

fn CodeSets.tail(self, set: CodeSet, bits: Int) -> i128 {
  if @entries[set].bits < bits { 0 } else { @entries[set].tail }
}

fn CodeSets.join(edit self, low: CodeSet, high: CodeSet, bits: Int) -> CodeSet {
  if high == no_codes { return low }
  if @places.get((low, high, bits)) is some(set) { return set }

  half = i128(1) << (bits - 1)
  (low_head, low_tail) = (@entries[low].head, @tail(low, bits - 1))
  (high_head, high_tail) = (@entries[high].head, @tail(high, bits - 1))
  head = if low_head == half { half + high_head } else { low_head }
  tail = if high_tail == half { half + low_tail } else { high_tail }
  longest = max(max(@longest(low), @longest(high)), low_tail + high_head)
  @entries.push(Entry { bits, low, high, head, tail, longest })
  @places[(low, high, bits)] = @entries.size - 1
  @entries.size - 1
}

// The most codes that the set has in a row.
pub fn CodeSets.longest(self, set: CodeSet) -> i128 { @entries[set].longest }

// The lowest code from which the set has this many in a row.
// allow(may-not-terminate): each call has one bit fewer.
pub fn CodeSets.first_stretch(self, set: CodeSet, size: i128) -> i128 {
  require 0 < size <= @longest(set)

  if set == only_zero { return 0 }

  Entry { bits, low, high, .. } = @entries[set]
  half = i128(1) << (bits - 1)
  if @longest(low) >= size { return @first_stretch(low, size) }
  if @tail(low, bits - 1) + @entries[high].head >= size { return half - @tail(low, bits - 1) }

  half + @first_stretch(high, size)
}

// The `size` codes from `start`.
// allow(may-not-terminate): each call has one bit fewer.
pub fn CodeSets.stretch(edit self, start: i128, size: i128) -> CodeSet {
  if size <= 0 { return no_codes }
  if start + size == 1 { return only_zero }

  // The last code can have 65 bits.
  bits = u64((start + size - 1) >> 1).bit_width() + 1
  half = i128(1) << (bits - 1)
  in_low = max(half - start, 0)
  low = @stretch(start, in_low)
  high = if size == 2 * half { low } else { @stretch(start + in_low - half, size - in_low) }
  @join(low, high, bits)
}

type Operation = union | difference

pub fn CodeSets.union(edit self, a: CodeSet, b: CodeSet) -> CodeSet {
  var known = Known()
  @combine(:union, a, b, edit known)
}

pub fn CodeSets.without(edit self, a: CodeSet, b: CodeSet) -> CodeSet {
  var known = Known()
  @combine(:difference, a, b, edit known)
}

// allow(may-not-terminate): each call has one bit fewer.
fn CodeSets.combine(
  edit self,
  operation: Operation,
  a: CodeSet,
  b: CodeSet,
  edit known: Known,
) -> CodeSet {
  if b == no_codes { return a }
  if a == no_codes or a == b {
    return if operation == :union { b } else { no_codes }
  }

  bits = max(@entries[a].bits, @entries[b].bits)
  if known.get((a, b, bits)) is some(set) { return set }

  (a_low, a_high) = @halves(a, bits)
  (b_low, b_high) = @halves(b, bits)
  low = @combine(operation, a_low, b_low, edit known)
  high = @combine(operation, a_high, b_high, edit known)
  set = @join(low, high, bits)
  known[(a, b, bits)] = set
  set
}

// Each code of `upper`, with each of `lower` in the `shift` bits below it.
pub fn CodeSets.stack(edit self, upper: CodeSet, lower: CodeSet, shift: Int) -> CodeSet {
  var known = Known()
  @stack_with(upper, lower, shift, edit known)
}

// allow(may-not-terminate): each call has one bit fewer.
fn CodeSets.stack_with(
  edit self,
  upper: CodeSet,
  lower: CodeSet,
  shift: Int,
  edit known: Known,
) -> CodeSet {
  if upper == no_codes { return no_codes }
  if upper == only_zero { return lower }
  if known.get((upper, lower, shift)) is some(set) { return set }

  Entry { bits, low, high, .. } = @entries[upper]
  new_low = @stack_with(low, lower, shift, edit known)
  new_high = @stack_with(high, lower, shift, edit known)
  set = @join(new_low, new_high, bits + shift)
  known[(upper, lower, shift)] = set
  set
}

// Adds `offset` to each code.
pub fn CodeSets.moved(edit self, set: CodeSet, offset: i128) -> CodeSet {
  if offset == 0 { return set }

  bits = max(@entries[set].bits, u64(offset).bit_width()) + 1
  var known = Known()
  @slide(
    no_codes,
    set,
    bits,
    (i128(1) << bits) - offset,
    Row { codes: only_zero, bits: 0 },
    edit known,
  )
}

// The codes that a record's lower fields have in their bits.
pub data Row { codes: CodeSet, bits: Int }

// Cuts the 2^bits codes from `origin` into rows, and gives the numbers of those in which the set
// has all of the row's codes.
pub fn CodeSets.rows_in(edit self, set: CodeSet, origin: i128, bits: Int, row: Row) -> CodeSet {
  index = origin >> bits
  var known = Known()
  @slide(
    @block(set, index, bits),
    @block(set, index + 1, bits),
    bits,
    origin - (index << bits),
    row,
    edit known,
  )
}

// The set's codes that have `index` above these low bits.
// allow(may-not-terminate): each call has one bit fewer.
fn CodeSets.block(self, set: CodeSet, index: i128, bits: Int) -> CodeSet {
  entry = @entries[set]
  if entry.bits <= bits {
    return if index == 0 { set } else { no_codes }
  }

  half = i128(1) << (entry.bits - 1 - bits)
  if index < half { @block(entry.low, index, bits) } else { @block(entry.high, index - half, bits) }
}

// The same as `rows_in`, for the codes from `offset` in block `a`, which go on into block `b`.
// allow(may-not-terminate): each call has one bit fewer.
fn CodeSets.slide(
  edit self,
  a: CodeSet,
  b: CodeSet,
  bits: Int,
  offset: i128,
  row: Row,
  edit known: Known,
) -> CodeSet {
  longest = max(max(@longest(a), @longest(b)), @tail(a, bits) + @entries[b].head)
  if longest < @longest(row.codes) { return no_codes }
  if offset == 0 and row.bits == 0 { return a }
  if known.get((a, b, bits)) is some(set) { return set }

  set = if bits == row.bits {
    var inner = Known()
    seen = @slide(a, b, bits, offset, Row { codes: only_zero, bits: 0 }, edit inner)
    if @without(row.codes, seen) == no_codes { only_zero } else { no_codes }
  } else {
    (a_low, a_high) = @halves(a, bits)
    (b_low, b_high) = @halves(b, bits)
    half = i128(1) << (bits - 1)
    parts = if offset < half { [a_low, a_high, b_low] } else { [a_high, b_low, b_high] }
    low = @slide(parts[0], parts[1], bits - 1, offset % half, row, edit known)
    high = @slide(parts[1], parts[2], bits - 1, offset % half, row, edit known)
    @join(low, high, bits - row.bits)
  }

  known[(a, b, bits)] = set
  set
}

// The codes of `bits` bits that the set has under every code of `upper`, which can't be empty.
pub fn CodeSets.under_all(edit self, set: CodeSet, upper: CodeSet, bits: Int) -> CodeSet {
  var known = Known()
  @under_all_with(set, upper, bits, edit known)
}

// allow(may-not-terminate): each call has one bit fewer.
fn CodeSets.under_all_with(
  edit self,
  set: CodeSet,
  upper: CodeSet,
  bits: Int,
  edit known: Known,
) -> CodeSet {
  if upper == only_zero { return @block(set, 0, bits) }
  if known.get((set, upper, bits)) is some(found) { return found }

  Entry { bits: upper_bits, low, high, .. } = @entries[upper]
  half_bits = upper_bits - 1 + bits
  var common = @under_all_with(@block(set, 1, half_bits), high, bits, edit known)
  if low != no_codes {
    others = @under_all_with(@block(set, 0, half_bits), low, bits, edit known)
    common = @without(common, @without(common, others))
  }

  known[(set, upper, bits)] = common
  common
}
