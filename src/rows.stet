// Finds a record's rows in a set of codes. Each code of a record's top field makes one row of the
// record's codes, with each value of the fields below it.

import ./code_sets { CodeSet, CodeSets, no_codes, only_zero }
import ./views { View, ViewKey, moved }

// The codes that a record's lower fields have in their bits. A set is cut into rows of that size,
// and is said to have a row if it has all of those codes there.
pub data Row { codes: CodeSet, bits: Int }

// With no field below, each code is a row.
pub const no_fields = Row { codes: only_zero, bits: 0 }

fn Row.has_holes(self, sets: CodeSets) -> Bool { sets.longest(@codes) < i128(1) << @bits }

// Where a view has been found to have all of a set's codes.
type Covered = Set<(ViewKey, CodeSet)>

// allow(may-not-terminate): each call has one bit fewer.
fn has_all(sets: CodeSets, view: View, codes: CodeSet, edit covered: Covered) -> Bool {
  if codes == no_codes or view.is_full(sets) { return true }
  if view.bits == 0 or view.most_in_a_row(sets) < sets.longest(codes) { return false }

  (low, high) = view.halves(sets)
  (low_codes, high_codes) = sets.halves(codes, view.bits)

  // A glance at the upper half often saves a long way down the lower one.
  if high.most_in_a_row(sets) < sets.longest(high_codes) { return false }
  if not has_all(sets, low, low_codes, edit covered) { return false }

  // Most tests fail on their first way down, so only the upper halves are worth remembering.
  if high_codes == no_codes or covered.has((high.key(), high_codes)) { return true }
  if not has_all(sets, high, high_codes, edit covered) { return false }

  covered.add((high.key(), high_codes))
  true
}

// The numbers of the rows that the view has.
pub fn rows_in(edit sets: CodeSets, view: View, row: Row) -> CodeSet {
  if row == no_fields { return view.to_set(edit sets) }

  var known = Map<ViewKey, CodeSet>()
  rows_with(edit sets, view, row, edit known)
}

// allow(may-not-terminate): each call has one bit fewer.
fn rows_with(
  edit sets: CodeSets,
  view: View,
  row: Row,
  edit known: Map<ViewKey, CodeSet>,
) -> CodeSet {
  if view.most_in_a_row(sets) < sets.longest(row.codes) { return no_codes }
  if known.get(view.key()) is some(set) { return set }

  set = if view.bits == row.bits {
    var covered = Covered()
    if has_all(sets, view, row.codes, edit covered) { only_zero } else { no_codes }
  } else {
    (low, high) = view.halves(sets)
    low_rows = rows_with(edit sets, low, row, edit known)
    high_rows = rows_with(edit sets, high, row, edit known)
    sets.join(low_rows, high_rows, view.bits - row.bits)
  }

  known[view.key()] = set
  set
}

type End = head | tail

// Searches for rows, which are numbered from the code `origin`, and remembers what it has seen.
// That stays true whatever set is searched next. `too_many` is the least count that each view has
// lacked.
pub type RowSearch {
  pub readonly origin: i128,
  pub readonly row: Row,
  too_many: Map<ViewKey, i128> = Map(),
  ends: Map<(ViewKey, End), i128> = Map(),
  covered: Covered = Set(),
}

pub fn RowSearch.new(origin: i128, row: Row) -> RowSearch { RowSearch { origin, row } }

// The code at which the row of this number starts.
pub fn RowSearch.start_of(self, number: i128) -> i128 { @origin + (number << @row.bits) }

// The codes in the rows that have these numbers, counting from the row `first`.
pub fn RowSearch.codes_of(self, edit sets: CodeSets, numbers: CodeSet, first: i128) -> CodeSet {
  moved(edit sets, sets.stack(numbers, @row.codes, @row.bits), @start_of(first))
}

// The codes in `count` rows, from the row `first` on.
pub fn RowSearch.codes_of_stretch(self, edit sets: CodeSets, first: i128, count: i128) -> CodeSet {
  if not @row.has_holes(sets) { return sets.stretch(@start_of(first), count << @row.bits) }

  @codes_of(edit sets, sets.stretch(0, count), first)
}

// The lowest row, from the row `first` on, at which the set has a stretch of `count` rows. It stops
// there, so it takes far less time and memory than `rows_in` does to list them all.
pub fn RowSearch.first_rows(
  edit self,
  edit sets: CodeSets,
  set: CodeSet,
  first: i128,
  count: i128,
) -> i128? {
  later = sets.from(set, @start_of(first))
  if @row == no_fields {
    // A set knows its own stretches, so there's no need to search.
    return if sets.longest(later) < count {
      none
    } else {
      sets.first_stretch(later, count) - @origin
    }
  }

  @find(sets, View(sets, later, @origin, max(sets.bits(later), @row.bits)), count)
}

// allow(may-not-terminate): each call has one bit fewer.
fn RowSearch.find(edit self, sets: CodeSets, view: View, count: i128) -> i128? {
  row = @row
  rows = i128(1) << (view.bits - row.bits)
  if rows < count { return none }

  needed = if row.has_holes(sets) { sets.longest(row.codes) } else { count << row.bits }
  if view.most_in_a_row(sets) < needed { return none }
  if @too_many.get(view.key()) is some(least) and count >= least { return none }

  if rows == 1 {
    if has_all(sets, view, row.codes, edit @covered) { return 0 }
  } else {
    (low, high) = view.halves(sets)
    if @find(sets, low, count) is some(start) { return start }

    before = if count > 1 { @rows_at(sets, :tail, low) } else { 0 }
    if before > 0 and before + @rows_at(sets, :head, high) >= count { return rows / 2 - before }
    if @find(sets, high, count) is some(start) { return rows / 2 + start }
  }

  @too_many[view.key()] = count
  none
}

// The size of the stretch of rows that the view has at one end.
// allow(may-not-terminate): each call has one bit fewer.
fn RowSearch.rows_at(edit self, sets: CodeSets, end: End, view: View) -> i128 {
  if view.most_in_a_row(sets) < sets.longest(@row.codes) { return 0 }
  if @ends.get((view.key(), end)) is some(count) { return count }

  count: i128 = if view.bits == @row.bits {
    Int(has_all(sets, view, @row.codes, edit @covered))
  } else {
    (low, high) = view.halves(sets)
    (near, far) = if end == :head { (low, high) } else { (high, low) }
    found = @rows_at(sets, end, near)
    is_all = found == i128(1) << (near.bits - @row.bits)
    if is_all { found + @rows_at(sets, end, far) } else { found }
  }

  @ends[(view.key(), end)] = count
  count
}
