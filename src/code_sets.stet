// Sets of codes, for working out which ones are free. A set is split into the halves of its highest
// bit, and equal halves are stored once. So a long stretch is small, and so is a pattern that
// repeats 2^60 times, and the work on a set depends on that size and not on how many codes it has.

// A set's place in its CodeSets. Equal sets have the same place.
pub type CodeSet = Int

pub const no_codes: CodeSet = 0
pub const only_zero: CodeSet = 1

// A set whose highest code has this many bits. `high` counts from the start of the upper half.
// `head` and `tail` are how many codes it has in a row at each end of those bits' patterns, and
// `longest` is the most that it has in a row anywhere.
type Entry { bits: Int, low: CodeSet, high: CodeSet, head: i128, tail: i128, longest: i128 }

// Two sets, and the bits that they're seen in.
type Pair = (CodeSet, CodeSet, Int)

// One operation's answers so far. It comes to the same halves by many routes.
type Known = Map<Pair, CodeSet>

pub type CodeSets { entries: List<Entry>, places: Map<Pair, CodeSet> }

pub fn CodeSets.new() -> CodeSets {
  empty = Entry { bits: 0, low: no_codes, high: no_codes, head: 0, tail: 0, longest: 0 }
  CodeSets { entries: [empty, Entry { ..empty, head: 1, tail: 1, longest: 1 }], places: Map() }
}

fn CodeSets.halves(self, set: CodeSet, bits: Int) -> (CodeSet, CodeSet) {
  entry = @entries[set]
  if entry.bits < bits { (set, no_codes) } else { (entry.low, entry.high) }
}

fn CodeSets.tail(self, set: CodeSet, bits: Int) -> i128 {
  if @entries[set].bits < bits { 0 } else { @entries[set].tail }
}

fn CodeSets.join(edit self, low: CodeSet, high: CodeSet, bits: Int) -> CodeSet {
  if high == no_codes { return low }
  if @places.get((low, high, bits)) is some(set) { return set }

  half = i128(1) << (bits - 1)
  (low_head, low_tail) = (@entries[low].head, @tail(low, bits - 1))
  (high_head, high_tail) = (@entries[high].head, @tail(high, bits - 1))
  head = if low_head == half { half + high_head } else { low_head }
  tail = if high_tail == half { half + low_tail } else { high_tail }
  longest = max(max(@longest(low), @longest(high)), low_tail + high_head)
  @entries.push(Entry { bits, low, high, head, tail, longest })
  @places[(low, high, bits)] = @entries.size - 1
  @entries.size - 1
}

// The most codes that the set has in a row.
pub fn CodeSets.longest(self, set: CodeSet) -> i128 { @entries[set].longest }

// The lowest code from which the set has this many in a row.
// allow(may-not-terminate): each call has one bit fewer.
pub fn CodeSets.first_stretch(self, set: CodeSet, size: i128) -> i128 {
  require 0 < size <= @longest(set)

  if set == only_zero { return 0 }

  Entry { bits, low, high, .. } = @entries[set]
  half = i128(1) << (bits - 1)
  if @longest(low) >= size { return @first_stretch(low, size) }
  if @tail(low, bits - 1) + @entries[high].head >= size { return half - @tail(low, bits - 1) }

  half + @first_stretch(high, size)
}

// The `size` codes from `start`.
// allow(may-not-terminate): each call has one bit fewer.
pub fn CodeSets.stretch(edit self, start: i128, size: i128) -> CodeSet {
  if size <= 0 { return no_codes }
  if start + size == 1 { return only_zero }

  // The last code can have 65 bits.
  bits = u64((start + size - 1) >> 1).bit_width() + 1
  half = i128(1) << (bits - 1)
  in_low = max(half - start, 0)
  low = @stretch(start, in_low)
  high = if size == 2 * half { low } else { @stretch(start + in_low - half, size - in_low) }
  @join(low, high, bits)
}

type Operation = union | difference

pub fn CodeSets.union(edit self, a: CodeSet, b: CodeSet) -> CodeSet {
  var known = Known()
  @combine(:union, a, b, edit known)
}

pub fn CodeSets.without(edit self, a: CodeSet, b: CodeSet) -> CodeSet {
  var known = Known()
  @combine(:difference, a, b, edit known)
}

// allow(may-not-terminate): each call has one bit fewer.
fn CodeSets.combine(
  edit self,
  operation: Operation,
  a: CodeSet,
  b: CodeSet,
  edit known: Known,
) -> CodeSet {
  if b == no_codes { return a }

  // Where `b` has every code, there's no need to read `a`, which may be most of a layout.
  bits = max(@entries[a].bits, @entries[b].bits)
  if a == no_codes or a == b or @entries[b].head == i128(1) << bits {
    return if operation == :union { b } else { no_codes }
  }

  if known.get((a, b, bits)) is some(set) { return set }

  (a_low, a_high) = @halves(a, bits)
  (b_low, b_high) = @halves(b, bits)
  low = @combine(operation, a_low, b_low, edit known)
  high = @combine(operation, a_high, b_high, edit known)
  set = @join(low, high, bits)
  known[(a, b, bits)] = set
  set
}

// Each code of `upper`, with each of `lower` in the `shift` bits below it.
pub fn CodeSets.stack(edit self, upper: CodeSet, lower: CodeSet, shift: Int) -> CodeSet {
  if lower == only_zero and shift == 0 { return upper }

  var known = Known()
  @stack_with(upper, lower, shift, edit known)
}

// allow(may-not-terminate): each call has one bit fewer.
fn CodeSets.stack_with(
  edit self,
  upper: CodeSet,
  lower: CodeSet,
  shift: Int,
  edit known: Known,
) -> CodeSet {
  if upper == no_codes { return no_codes }
  if upper == only_zero { return lower }
  if known.get((upper, lower, shift)) is some(set) { return set }

  Entry { bits, low, high, .. } = @entries[upper]
  new_low = @stack_with(low, lower, shift, edit known)
  new_high = @stack_with(high, lower, shift, edit known)
  set = @join(new_low, new_high, bits + shift)
  known[(upper, lower, shift)] = set
  set
}

// Adds `offset` to each code.
pub fn CodeSets.moved(edit self, set: CodeSet, offset: i128) -> CodeSet {
  if offset == 0 { return set }

  bits = max(@entries[set].bits, u64(offset).bit_width()) + 1
  @rows_of(View { a: no_codes, b: set, bits, offset: (i128(1) << bits) - offset }, no_fields)
}

// The 2^bits codes from `offset` in block `a`, which go on into block `b`. So it shows a part of a
// set that starts anywhere, without the work of moving it.
type View { a: CodeSet, b: CodeSet, bits: Int, offset: i128 }

// In one operation, all of the views of one size have the same offset.
fn View.key(self) -> Pair { (@a, @b, @bits) }

fn CodeSets.view(self, set: CodeSet, origin: i128, bits: Int) -> View {
  index = origin >> bits
  View {
    a: @block(set, index, bits),
    b: @block(set, index + 1, bits),
    bits,
    offset: origin - (index << bits),
  }
}

// The set's codes that have `index` above these low bits.
// allow(may-not-terminate): each call has one bit fewer.
fn CodeSets.block(self, set: CodeSet, index: i128, bits: Int) -> CodeSet {
  entry = @entries[set]
  if entry.bits <= bits {
    return if index == 0 { set } else { no_codes }
  }

  half = i128(1) << (entry.bits - 1 - bits)
  if index < half { @block(entry.low, index, bits) } else { @block(entry.high, index - half, bits) }
}

// The view's lower and upper halves.
inline fn CodeSets.split(self, view: View) -> (View, View) {
  (a_low, a_high) = @halves(view.a, view.bits)
  (b_low, b_high) = @halves(view.b, view.bits)
  bits = view.bits - 1
  half = i128(1) << bits
  (parts, offset) = if view.offset < half {
    ([a_low, a_high, b_low], view.offset)
  } else {
    ([a_high, b_low, b_high], view.offset - half)
  }

  (View { a: parts[0], b: parts[1], bits, offset }, View { a: parts[1], b: parts[2], bits, offset })
}

// The view has no more codes in a row than this.
inline fn CodeSets.most_in_a_row(self, view: View) -> i128 {
  across = @tail(view.a, view.bits) + @entries[view.b].head
  max(max(@longest(view.a), @longest(view.b)), across)
}

inline fn CodeSets.is_full(self, view: View) -> Bool {
  rest = (i128(1) << view.bits) - view.offset
  @tail(view.a, view.bits) >= rest and @entries[view.b].head >= view.offset
}

// The codes that a record's lower fields have in their bits. A set is cut into rows of that size,
// and is said to have a row if it has all of those codes there.
pub data Row { codes: CodeSet, bits: Int }

pub const no_fields = Row { codes: only_zero, bits: 0 }

// Where a view has been found to have all of a set's codes.
type Covered = Set<(Pair, CodeSet)>

// allow(may-not-terminate): each call has one bit fewer.
fn CodeSets.has_all(self, view: View, codes: CodeSet, edit covered: Covered) -> Bool {
  if codes == no_codes or @is_full(view) { return true }
  if view.bits == 0 or @most_in_a_row(view) < @longest(codes) { return false }

  (low, high) = @split(view)
  (low_codes, high_codes) = @halves(codes, view.bits)

  // A glance at the upper half often saves a long way down the lower one.
  if @most_in_a_row(high) < @longest(high_codes) { return false }
  if not @has_all(low, low_codes, edit covered) { return false }

  // Most tests fail on their first way down, so only the upper halves are worth remembering.
  if high_codes == no_codes or covered.has((high.key(), high_codes)) { return true }
  if not @has_all(high, high_codes, edit covered) { return false }

  covered.add((high.key(), high_codes))
  true
}

// The numbers of the rows that the set has among the 2^bits codes from `origin`.
pub fn CodeSets.rows_in(edit self, set: CodeSet, origin: i128, bits: Int, row: Row) -> CodeSet {
  @rows_of(@view(set, origin, bits), row)
}

fn CodeSets.rows_of(edit self, view: View, row: Row) -> CodeSet {
  var known = Known()
  @rows_with(view, row, edit known)
}

// allow(may-not-terminate): each call has one bit fewer.
fn CodeSets.rows_with(edit self, view: View, row: Row, edit known: Known) -> CodeSet {
  if @most_in_a_row(view) < @longest(row.codes) { return no_codes }
  if view.offset == 0 and row.bits == 0 { return view.a }
  if known.get(view.key()) is some(set) { return set }

  set = if view.bits == row.bits {
    var covered = Covered()
    if @has_all(view, row.codes, edit covered) { only_zero } else { no_codes }
  } else {
    (low, high) = @split(view)
    low_rows = @rows_with(low, row, edit known)
    high_rows = @rows_with(high, row, edit known)
    @join(low_rows, high_rows, view.bits - row.bits)
  }

  known[view.key()] = set
  set
}

type End = head | tail

// Searches for rows among the 2^bits codes from `origin`, and remembers what it has seen. That
// stays true whatever set is searched next. `too_many` is the least count that each view has
// lacked.
pub type RowSearch {
  pub readonly origin: i128,
  pub readonly bits: Int,
  pub readonly row: Row,
  too_many: Map<Pair, i128> = Map(),
  ends: Map<(Pair, End), i128> = Map(),
  covered: Covered = Set(),
}

pub fn RowSearch.new(origin: i128, bits: Int, row: Row) -> RowSearch {
  RowSearch { origin, bits, row }
}

// The start of the first stretch of `count` rows among those that `rows_in` gives. It stops there,
// and makes no set, so it takes far less time and memory than listing them all.
pub fn CodeSets.first_rows(self, set: CodeSet, count: i128, edit search: RowSearch) -> i128? {
  @find_rows(@view(set, search.origin, search.bits), count, edit search)
}

// allow(may-not-terminate): each call has one bit fewer.
fn CodeSets.find_rows(self, view: View, count: i128, edit search: RowSearch) -> i128? {
  row = search.row
  rows = i128(1) << (view.bits - row.bits)
  if rows < count { return none }

  has_holes = @longest(row.codes) < i128(1) << row.bits
  needed = if has_holes { @longest(row.codes) } else { count << row.bits }
  if @most_in_a_row(view) < needed { return none }
  if search.too_many.get(view.key()) is some(least) and count >= least { return none }

  if rows == 1 {
    if @has_all(view, row.codes, edit search.covered) { return 0 }
  } else {
    (low, high) = @split(view)
    if @find_rows(low, count, edit search) is some(start) { return start }

    before = if count > 1 { @rows_at(:tail, low, edit search) } else { 0 }
    if before > 0 and before + @rows_at(:head, high, edit search) >= count {
      return rows / 2 - before
    }

    if @find_rows(high, count, edit search) is some(start) { return rows / 2 + start }
  }

  search.too_many[view.key()] = count
  none
}

// The size of the stretch of rows that the view has at one end.
// allow(may-not-terminate): each call has one bit fewer.
fn CodeSets.rows_at(self, end: End, view: View, edit search: RowSearch) -> i128 {
  if @most_in_a_row(view) < @longest(search.row.codes) { return 0 }
  if search.ends.get((view.key(), end)) is some(count) { return count }

  count: i128 = if view.bits == search.row.bits {
    Int(@has_all(view, search.row.codes, edit search.covered))
  } else {
    (low, high) = @split(view)
    (near, far) = if end == :head { (low, high) } else { (high, low) }
    found = @rows_at(end, near, edit search)
    is_all = found == i128(1) << (near.bits - search.row.bits)
    if is_all { found + @rows_at(end, far, edit search) } else { found }
  }

  search.ends[(view.key(), end)] = count
  count
}

// The codes of `bits` bits that the set has under every code of `upper`, which can't be empty. The
// set is counted from `origin`.
pub fn CodeSets.under_all(
  edit self,
  set: CodeSet,
  origin: i128,
  upper: CodeSet,
  bits: Int,
) -> CodeSet {
  var known = Map<(Pair, CodeSet), CodeSet>()
  @under_all_with(@view(set, origin, @entries[upper].bits + bits), upper, bits, edit known)
}

// allow(may-not-terminate): each call has one bit fewer.
fn CodeSets.under_all_with(
  edit self,
  view: View,
  upper: CodeSet,
  bits: Int,
  edit known: Map<(Pair, CodeSet), CodeSet>,
) -> CodeSet {
  if known.get((view.key(), upper)) is some(found) { return found }

  common = if view.bits == bits {
    @rows_of(view, no_fields)
  } else {
    (low, high) = @split(view)
    (low_upper, high_upper) = @halves(upper, view.bits - bits)
    if high_upper == no_codes { return @under_all_with(low, low_upper, bits, edit known) }
    if low_upper == no_codes { return @under_all_with(high, high_upper, bits, edit known) }

    under_low = @under_all_with(low, low_upper, bits, edit known)
    under_high = @under_all_with(high, high_upper, bits, edit known)
    @without(under_low, @without(under_low, under_high))
  }

  known[(view.key(), upper)] = common
  common
}
