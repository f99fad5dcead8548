// Gives a new shape's new values the codes that are free. No case's offset and no field's shift
// ever changes, so neither does an old word. Stored words depend on every decision that's made
// here.
//
// A part is given its free codes, which are those that make no word that's in use. A case shares
// its choice's, and counts from its own `origin` there. A field gets its own.

import ./assembly { assemble_choice, assemble_record }
import ./code_sets { CodeSet, CodeSets, no_codes }
import ./matching { places_of }
import ./nodes { Case, Choice, Field, Node, word_bits }
import ./planner
import ./ranges { Piece, Range }
import ./rows { Row, RowSearch, no_fields, rows_in }
import ./scanning { next_in_case }
import ./shapes { Shape, Trail }
import ./views { View, moved, under_all }

// A part is `held` if it's inside a field that has another's bits above it, and otherwise `open`. A
// layout grows in those two stages, and so does each such field.
pub type Stage = held | open

// `is_woven` says that there were free codes, but that they made too many runs.
pub data NoRoom { trail: Trail = [], is_woven: Bool = false }

// A code is free if the set has its row. Listing a top field's free codes means reading the whole
// layout, so it's given its record's set, and searches that. `records` is how many have grown in
// it.
type Free { set: CodeSet, rows: RowSearch, records: Int = 0 }

// The set's rows are counted from `origin`.
fn Free.new(set: CodeSet, origin: i128 = 0, row: Row = no_fields) -> Free {
  Free { set, rows: RowSearch(origin, word_bits + 1, row) }
}

fn Free.is_listed(self) -> Bool { @rows.row.bits == 0 }

// Where this code's row starts in the set.
fn Free.start_of(self, code: i128) -> i128 { @rows.origin + (code << @rows.row.bits) }

// Each record that grows in a field makes a search of its own, which is quicker in a list. So after
// this many, the field's codes are listed after all. That changes no place.
const max_unlisted_records = 8

// What a range gains at one end is split into at most this many pieces. Otherwise it could take
// one hole for each of its numbers.
const max_new_pieces = 64

// With `needs_whole_rows`, a field takes a code only if the lower fields' holes are free there too.
// `is_past_word` says that a held part found codes whose words need a 65th bit. That's kept for
// later, since another part's lack of room has to be reported first.
pub type Room {
  sets: CodeSets,
  needs_whole_rows: Bool = false,
  pub readonly is_past_word: Bool = false,
}

pub fn Room.new() -> Room { Room { sets: CodeSets() } }

// The shape has to be legal, and to have all of the root's values.
pub fn Room.grow_within(edit self, root: Node, shape: Shape, stage: Stage, bits: Int) -> Node
    fails NoRoom {
  free = @sets.without(@sets.stretch(0, i128(1) << bits), @codes_of(root))
  loop {
    var left = Free(free)
    return @grow(root, shape, stage, edit left, 0) catch e {
      if not e.is_woven or @needs_whole_rows { fail e }

      @needs_whole_rows = true
      continue
    }
  }
}

// Removes the codes that it uses from `free`.
fn Room.grow(
  edit self,
  node: Node,
  shape: Shape,
  stage: Stage,
  edit free: Free,
  origin: i128,
) -> Node fails NoRoom {
  match node.form {
    :number(_) if stage == :held => node
    :number(range) if shape is :range(low, high) => {
      above = @place_numbers(i128(range.high) + 1, high, edit free, origin)
      below = @place_numbers(low, i128(range.low) - 1, edit free, origin)
      pieces = joined(below + range.by_number + above)
      Node.of_range(Range.of(pieces) else panic("a range's new codes were free"))
    }
    :record(fields) if shape is :record(parts) => {
      grown = @grow_record(node, fields, parts, stage, free, origin)
      if grown.value_count > node.value_count {
        @use(grown, edit free, origin)
        free.records += 1
        if free.records == max_unlisted_records { @list_codes(edit free) }
      }

      grown
    }
    :choice(choice) if shape is :choice(parts) =>
      @grow_choice(node, choice, parts, stage, edit free, origin)
    else => panic("a part that changes its kind is refused before this")
  }
}

// Takes the first stretch that has room for all of the numbers, or else the longest ones.
fn Room.place_numbers(
  edit self,
  low: i128,
  high: i128,
  edit free: Free,
  origin: i128,
) -> List<Piece> fails NoRoom {
  var pieces = List<Piece>(), next = low
  while next <= high {
    if pieces.size == max_new_pieces { fail NoRoom {} }

    (start, size) = @find_room(edit free, origin, high - next + 1)
    @use_stretch(size, edit free, origin + start)
    pieces.push(Piece {
      start: u64(start),
      last: u64(start + size - 1),
      low: Int(next),
      high: Int(next + size - 1),
    })

    next += size
  }

  pieces
}

// Merges the pieces whose codes follow on as their numbers do.
fn joined(pieces: [Piece]) -> List<Piece> {
  var result = List<Piece>()
  for next in pieces {
    if edit result.last() is some(last) and i128(last.last) + 1 == next.start {
      last = Piece { ..last, last: next.last, high: next.high }
    } else {
      result.push(next)
    }
  }

  result
}

fn Room.grow_choice(
  edit self,
  node: Node,
  choice: Choice,
  parts: [(Text, Shape)],
  stage: Stage,
  edit free: Free,
  origin: i128,
) -> Node fails NoRoom {
  var cases = Map<Text, Case>(), bits = node.bits
  for (name, payload) in parts {
    case = {
      if choice.cases.get(name) is some(Case { offset, node: before }) {
        Case { offset, node: @grow(before, payload, stage, edit free, origin + offset) }
      } else if stage == :open {
        @place_case(payload, edit free, origin)
      } else {
        continue
      }
    } catch e {
      fail NoRoom { ..e, trail: [name] + e.trail }
    }

    bits = max(bits, case.node.bits)
    while next_in_case(case, i128(1) << bits) is not none { bits += 1 }
    cases[name] = case
  }

  if bits > word_bits { return @past_word(node) }

  assemble_choice(cases, bits) catch e {
    if e is :unsound { panic("a choice's new codes were free") }
    fail NoRoom { is_woven: true }
  }
}

// A new case's payload is planned afresh, and takes the first stretch that has room for its span.
fn Room.place_case(edit self, payload: Shape, edit free: Free, origin: i128) -> Case fails NoRoom {
  node = planner.plan(payload, is_in_choice: true) catch _ { fail NoRoom {} }
  (offset, size) = @find_room(edit free, origin, node.span())
  if size < node.span() { fail NoRoom {} }

  @use(node, edit free, origin + offset)
  Case { offset: u64(offset), node }
}

// Goes from the lowest field up. A field's code is free if it makes a free code of the record with
// all of the other fields' values, including those that the lower ones have just gained.
fn Room.grow_record(
  edit self,
  node: Node,
  fields: [Field],
  parts: [(Text, Shape)],
  stage: Stage,
  free: Free,
  origin: i128,
) -> Node fails NoRoom {
  places = places_of(parts)
  top = fields.find_last_where(field => field.node.bits > 0) else 0
  var grown = List<(Text, Node)>(), lower = free.rows.row
  for at, field in fields {
    shape = parts[places[field.name]].1
    is_held = at < top

    var own = Free(no_codes)
    if not is_held {
      own = Free(free.set, free.start_of(origin), lower)
    } else if value_count(shape) > field.node.value_count {
      bits = lower.bits + field.node.bits
      upper = @codes_of_fields(fields[at + 1..])
      common = under_all(edit @sets, free.set, free.start_of(origin), upper, bits)
      own = Free(rows_in(edit @sets, View(@sets, common, 0, bits), lower))
    }

    part = @grow_field(field.node, shape, stage, is_held, edit own) catch e {
      fail NoRoom { ..e, trail: [field.name] + e.trail }
    }

    if at < fields.size - 1 { lower = @with_field(lower, part) }
    if @needs_whole_rows { lower.codes = @sets.stretch(0, i128(1) << lower.bits) }
    grown.push((field.name, part))
  }

  if grown.sum(((_, part)) => part.bits) > word_bits { return @past_word(node) }

  assemble_record(grown) catch _ { panic("a record's fields have their own names, and fit") }
}

fn Room.past_word(edit self, node: Node) -> Node {
  @is_past_word = true
  node
}

fn Room.grow_field(
  edit self,
  node: Node,
  shape: Shape,
  stage: Stage,
  is_held: Bool,
  edit free: Free,
) -> Node fails NoRoom {
  if not is_held { return @grow(node, shape, stage, edit free, 0) }
  if stage == :open { return node }

  inner = @grow(node, shape, :held, edit free, 0)
  @grow(inner, shape, :open, edit free, 0)
}

// The start and size of the first `wanted` free codes in a row, counting from `origin`. If there
// aren't that many, it's the first of the longest stretches.
fn Room.find_room(edit self, edit free: Free, origin: i128, wanted: i128) -> (i128, i128)
    fails NoRoom {
  if not free.is_listed() {
    later = @free_from(free, origin)
    found = free.rows.first_rows(@sets, later, wanted)
    if found is some(start) { return (start - origin, wanted) }

    @list_codes(edit free)
  }

  own = @free_from(free, origin)
  size = min(wanted, @sets.longest(own))
  if size == 0 { fail NoRoom {} }

  (@sets.first_stretch(own, size) - free.start_of(origin), size)
}

fn Room.free_from(edit self, free: Free, origin: i128) -> CodeSet {
  @sets.without(free.set, @sets.stretch(0, free.start_of(origin)))
}

fn Room.list_codes(edit self, edit free: Free) {
  if free.is_listed() { return }

  free = Free(
    rows_in(edit @sets, View(@sets, free.set, free.rows.origin, free.rows.bits), free.rows.row)
  )
}

fn Room.use(edit self, node: Node, edit free: Free, origin: i128) {
  if not node.has_holes() { return @use_stretch(node.span(), edit free, origin) }

  @use_codes(@codes_of(node), edit free, origin)
}

fn Room.use_stretch(edit self, size: i128, edit free: Free, origin: i128) {
  if not free.is_listed() { return @use_codes(@sets.stretch(0, size), edit free, origin) }

  free.set = @sets.without(free.set, @sets.stretch(free.start_of(origin), size))
}

fn Room.use_codes(edit self, codes: CodeSet, edit free: Free, origin: i128) {
  rows = @sets.stack(codes, free.rows.row.codes, free.rows.row.bits)
  free.set = @sets.without(free.set, moved(edit @sets, rows, free.start_of(origin)))
}

fn Room.codes_at(edit self, node: Node, origin: i128) -> CodeSet {
  if node.has_holes() {
    moved(edit @sets, @codes_of(node), origin)
  } else {
    @sets.stretch(origin, node.span())
  }
}

fn Room.codes_of(edit self, node: Node) -> CodeSet {
  if not node.has_holes() { return @sets.stretch(0, node.span()) }

  var codes = no_codes
  match node.form {
    :number(range) => for piece in range.by_code {
      codes = @sets.union(codes, @sets.stretch(piece.start, i128(piece.last) - piece.start + 1))
    }
    :record(fields) => codes = @codes_of_fields(fields)
    :choice(choice) => for _, case in choice.cases {
      codes = @sets.union(codes, @codes_at(case.node, case.offset))
    }
  }

  codes
}

// The codes of these fields, if the first were at bit 0.
fn Room.codes_of_fields(edit self, fields: [Field]) -> CodeSet {
  var row = no_fields
  for field in fields { row = @with_field(row, field.node) }
  row.codes
}

fn Room.with_field(edit self, lower: Row, node: Node) -> Row {
  Row { codes: @sets.stack(@codes_of(node), lower.codes, lower.bits), bits: lower.bits + node.bits }
}

// Any count that's too high for a word is given as this one.
const too_many_values: i128 = (i128(1) << word_bits) + 1

pub fn value_count(shape: Shape) -> i128 {
  match shape {
    :range(low, high) => i128(high) - low + 1
    :choice(cases) => min(cases.sum(((_, payload)) => value_count(payload)), too_many_values)
    :record(fields) => {
      var count: i128 = 1
      for (_, field) in fields {
        count = min(count.checked_mul(value_count(field)) else too_many_values, too_many_values)
      }

      count
    }
  }
}
