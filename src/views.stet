// Shows a part of a set of codes that starts anywhere, without the work of moving it.

import ./code_sets { CodeSet, CodeSets, no_codes }

// The 2^bits codes from `offset` in the block `first`, which go on into the block `second`. A block
// is a part of the set that has 2^bits patterns, and starts at a multiple of that.
pub type View { first: CodeSet, second: CodeSet, pub readonly bits: Int, offset: i128 }

// Tells apart the views that come from one origin, since those of one size have the same offset.
pub type ViewKey { first: CodeSet, second: CodeSet, bits: Int }

pub fn View.key(self) -> ViewKey { ViewKey { first: @first, second: @second, bits: @bits } }

// The 2^bits codes of the set from `origin`, which the view counts as 0.
pub fn View.new(sets: CodeSets, set: CodeSet, origin: i128, bits: Int) -> View {
  index = origin >> bits
  View {
    first: block(sets, set, index, bits),
    second: block(sets, set, index + 1, bits),
    bits,
    offset: origin - (index << bits),
  }
}

// The set's codes that have `index` above these low bits.
// allow(may-not-terminate): each call has one bit fewer.
fn block(sets: CodeSets, set: CodeSet, index: i128, bits: Int) -> CodeSet {
  if sets.bits(set) <= bits {
    return if index == 0 { set } else { no_codes }
  }

  (low, high) = sets.halves(set, sets.bits(set))
  half = i128(1) << (sets.bits(set) - 1 - bits)
  if index < half { block(sets, low, index, bits) } else { block(sets, high, index - half, bits) }
}

pub inline fn View.halves(self, sets: CodeSets) -> (View, View) {
  (first_low, first_high) = sets.halves(@first, @bits)
  (second_low, second_high) = sets.halves(@second, @bits)
  bits = @bits - 1
  half = i128(1) << bits
  (blocks, offset) = if @offset < half {
    ([first_low, first_high, second_low], @offset)
  } else {
    ([first_high, second_low, second_high], @offset - half)
  }

  low = View { first: blocks[0], second: blocks[1], bits, offset }
  (low, View { first: blocks[1], second: blocks[2], bits, offset })
}

// The view has no more codes in a row than this.
pub inline fn View.most_in_a_row(self, sets: CodeSets) -> i128 {
  across = sets.tail(@first, @bits) + sets.head(@second)
  max(max(sets.longest(@first), sets.longest(@second)), across)
}

pub inline fn View.is_full(self, sets: CodeSets) -> Bool {
  sets.tail(@first, @bits) >= (i128(1) << @bits) - @offset and sets.head(@second) >= @offset
}

// The view's codes, as a set of their own.
pub fn View.to_set(self, edit sets: CodeSets) -> CodeSet {
  var known = Map<ViewKey, CodeSet>()
  @to_set_with(edit sets, edit known)
}

// allow(may-not-terminate): each call has one bit fewer.
fn View.to_set_with(self, edit sets: CodeSets, edit known: Map<ViewKey, CodeSet>) -> CodeSet {
  if @offset == 0 { return @first }
  if @first == no_codes and @second == no_codes { return no_codes }
  if known.get(@key()) is some(set) { return set }

  (low, high) = @halves(sets)
  low_set = low.to_set_with(edit sets, edit known)
  high_set = high.to_set_with(edit sets, edit known)
  set = sets.join(low_set, high_set, @bits)
  known[@key()] = set
  set
}

// Adds `offset` to each code, by viewing the set from that far before its start.
pub fn moved(edit sets: CodeSets, set: CodeSet, offset: i128) -> CodeSet {
  if offset == 0 { return set }

  bits = max(sets.bits(set), u64(offset).bit_width()) + 1
  View { first: no_codes, second: set, bits, offset: (i128(1) << bits) - offset }.to_set(edit sets)
}

// The codes of `bits` bits that the set has under every code of `upper`, which can't be empty. The
// set is counted from `origin`.
pub fn under_all(
  edit sets: CodeSets,
  set: CodeSet,
  origin: i128,
  upper: CodeSet,
  bits: Int,
) -> CodeSet {
  var known = Map<(ViewKey, CodeSet), CodeSet>()
  View(sets, set, origin, sets.bits(upper) + bits).under_all(edit sets, upper, bits, edit known)
}

// allow(may-not-terminate): each call has one bit fewer.
fn View.under_all(
  self,
  edit sets: CodeSets,
  upper: CodeSet,
  bits: Int,
  edit known: Map<(ViewKey, CodeSet), CodeSet>,
) -> CodeSet {
  if known.get((@key(), upper)) is some(found) { return found }

  common = if @bits == bits {
    @to_set(edit sets)
  } else {
    (low, high) = @halves(sets)
    (low_upper, high_upper) = sets.halves(upper, @bits - bits)
    if high_upper == no_codes { return low.under_all(edit sets, low_upper, bits, edit known) }
    if low_upper == no_codes {
      return high.under_all(edit sets, high_upper, bits, edit known)
    }

    under_low = low.under_all(edit sets, low_upper, bits, edit known)
    under_high = high.under_all(edit sets, high_upper, bits, edit known)
    sets.intersection(under_low, under_high)
  }

  known[(@key(), upper)] = common
  common
}
