// Keeps track of which of a part's codes are free, as a layout grows. It only answers questions,
// and room.stet decides. So how this finds its answers can change without moving any word.

import ./code_sets { CodeSet, CodeSets }
import ./node_codes { codes_of, codes_of_fields, with_field }
import ./nodes { Field, Node, word_bits }
import ./rows { Row, RowSearch, no_fields, rows_in }
import ./views { View, under_all }

// A code is free if the set has the row of that number. Working out a set of a top field's own
// codes means reading the whole layout, so it keeps its record's set, and has a longer row instead.
pub type FreeCodes { set: CodeSet, rows: RowSearch, grown_records: Int = 0 }

pub fn FreeCodes.new(set: CodeSet) -> FreeCodes { FreeCodes { set, rows: RowSearch(0, no_fields) } }

// Where the first `size` free codes in a row start, counting from `origin`.
pub fn FreeCodes.first_stretch(edit self, edit sets: CodeSets, origin: i128, size: i128) -> i128? {
  (try @rows.first_rows(edit sets, @set, origin, size)) - origin
}

// The most free codes that are in a row, from `origin` on.
pub fn FreeCodes.longest_stretch(edit self, edit sets: CodeSets, origin: i128) -> i128 {
  @drop_lower_fields(edit sets)
  sets.longest(sets.from(@set, @rows.start_of(origin)))
}

pub fn FreeCodes.remove_stretch(edit self, edit sets: CodeSets, start: i128, size: i128) {
  @set = sets.without(@set, @rows.codes_of_stretch(edit sets, start, size))
}

// Removes the codes of a node whose code 0 is at `origin`.
pub fn FreeCodes.remove(edit self, edit sets: CodeSets, node: Node, origin: i128) {
  if not node.has_holes() { return @remove_stretch(edit sets, origin, node.span()) }

  @set = sets.without(@set, @rows.codes_of(edit sets, codes_of(edit sets, node), origin))
}

// Each record that grows in a field makes a search of its own, which is quicker with shorter rows.
// So after this many, it's worth reading the whole layout once.
const max_records_in_long_rows = 8

// The same as `remove`, for a record whose fields have just been given codes.
pub fn FreeCodes.remove_grown_record(edit self, edit sets: CodeSets, record: Node, origin: i128) {
  @remove(edit sets, record, origin)
  @grown_records += 1
  if @grown_records == max_records_in_long_rows { @drop_lower_fields(edit sets) }
}

// Works out the set of the part's own codes, so that each is a row. The same codes stay free.
fn FreeCodes.drop_lower_fields(edit self, edit sets: CodeSets) {
  if @rows.row == no_fields { return }

  self = FreeCodes(rows_in(edit sets, View(sets, @set, @rows.origin, word_bits + 1), @rows.row))
}

// Gives each field of a record its free codes, from the lowest field up. A field's code is free if
// it makes a free code of the record with all of the other fields' values.
//
// The record starts at `origin` in the set, and `lower` has the fields below the current one.
pub type FieldCodes { set: CodeSet, origin: i128, lower: Row }

// Starts at the lowest field of a record whose code 0 is at `origin`.
pub fn FreeCodes.for_fields(self, origin: i128) -> FieldCodes {
  FieldCodes { set: @set, origin: @rows.start_of(origin), lower: @rows.row }
}

// The current field has no other's bits above it, so it may take more bits.
pub fn FieldCodes.of_top_field(self) -> FreeCodes {
  FreeCodes { set: @set, rows: RowSearch(@origin, @lower) }
}

// The current field has to stay within its bits, since the `upper` fields are above them.
pub fn FieldCodes.of_held_field(
  self,
  edit sets: CodeSets,
  field: Node,
  upper: [Field],
) -> FreeCodes {
  bits = @lower.bits + field.bits
  common = under_all(edit sets, @set, @origin, codes_of_fields(edit sets, upper), bits)
  FreeCodes(rows_in(edit sets, View(sets, common, 0, bits), @lower))
}

// Goes on to the next field, given what the current one has grown to. With `needs_whole_rows`, a
// later field's code is free only if the lower fields' holes are free there too.
pub fn FieldCodes.move_up(edit self, edit sets: CodeSets, grown: Node, needs_whole_rows: Bool) {
  @lower = with_field(edit sets, @lower, grown)
  if needs_whole_rows { @lower.codes = sets.stretch(0, i128(1) << @lower.bits) }
}
