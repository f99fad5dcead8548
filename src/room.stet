// Gives a new shape's new values the codes that are free. No case's offset and no field's shift
// ever changes, so neither does an old word. Stored words depend on every decision that's made
// here.
//
// A part is given its free codes, which are those that make no word that's in use. A case shares
// its choice's, and counts from its own `origin` there. A field gets its own.

import ./assembly { assemble_choice, assemble_record }
import ./code_sets { CodeSets, no_codes }
import ./free_codes { FieldCodes, FreeCodes }
import ./node_codes { codes_of }
import ./nodes { Bits, Case, Choice, Field, Node, word_bits }
import ./planner
import ./ranges { Piece, Range }
import ./scanning { next_in_case }
import ./shape_sizes { value_count }
import ./shapes { Shape, Trail, indexes_by_name }

// A part is `held` if it's inside a field that has another's bits above it, and otherwise `open`. A
// layout grows in those two stages, and so does each such field.
type Stage = held | open

// `is_woven` says that there were free codes, but that they made too many runs.
pub data NoRoom { trail: Trail = [], is_woven: Bool = false }

fn NoRoom.inside(take self, name: Text) -> NoRoom {
  @trail.insert(0, name)
  self
}

// There were free codes, but their words need a 65th bit.
pub data PastWord {}

// What a range gains at one end is split into at most this many pieces. Otherwise it could take
// one hole for each of its numbers.
const max_new_pieces = 64

// With `needs_whole_rows`, a field takes a code only if the lower fields' holes are free there too.
// `postponed` is a refusal that's only given if no part lacks room.
pub type Room { sets: CodeSets, needs_whole_rows: Bool = false, postponed: PastWord? = none }

pub fn Room.new() -> Room { Room { sets: CodeSets() } }

// The first stage. The shape has to be legal, and to have all of the root's values.
pub fn Room.grow_held(edit self, root: Node, shape: Shape) -> Node fails NoRoom | PastWord {
  grown = @grow_within(root, shape, :held, word_bits + 1)
  if @postponed is some(refusal) { fail refusal }

  grown
}

// The second stage, which takes what the first returned. It only uses words of this many bits.
pub fn Room.grow_open(edit self, root: Node, shape: Shape, bits: Bits) -> Node fails NoRoom {
  @grow_within(root, shape, :open, bits)
}

fn Room.grow_within(edit self, root: Node, shape: Shape, stage: Stage, bits: Int) -> Node
    fails NoRoom {
  free = @sets.without(@sets.stretch(0, i128(1) << bits), codes_of(edit @sets, root))
  loop {
    var left = FreeCodes(free)
    return @grow(root, shape, stage, edit left, 0) catch e {
      if not e.is_woven or @needs_whole_rows { fail e }

      @needs_whole_rows = true
      continue
    }
  }
}

// Removes the codes that it uses from `free`.
fn Room.grow(
  edit self,
  node: Node,
  shape: Shape,
  stage: Stage,
  edit free: FreeCodes,
  origin: i128,
) -> Node fails NoRoom {
  {
    match node.form {
      :number(_) if stage == :held => node
      :number(range) if shape is :range(low, high) =>
        @grow_range(range, low, high, edit free, origin)
      :record(fields) if shape is :record(parts) => {
        grown = @grow_record(fields, parts, stage, free, origin)
        if grown.value_count > node.value_count {
          free.remove_grown_record(edit @sets, grown, origin)
        }

        grown
      }
      :choice(choice) if shape is :choice(parts) =>
        @grow_choice(node, choice, parts, stage, edit free, origin)
      else => panic("a part that changes its kind is refused before this")
    }
  } catch PastWord(refusal) {
    // The release will be refused, but a lack of room has to be reported first. So the other parts
    // are still tried, with this one left as it was.
    @postponed = refusal
    node
  }
}

fn Room.grow_range(
  edit self,
  range: Range,
  low: Int,
  high: Int,
  edit free: FreeCodes,
  origin: i128,
) -> Node fails NoRoom {
  above = @place_numbers(i128(range.high) + 1, high, edit free, origin)
  below = @place_numbers(low, i128(range.low) - 1, edit free, origin)
  pieces = joined(below + (copy range.by_number) + above)
  Node.of_range(Range.of(pieces) else panic("a range's new codes were free"))
}

// Takes the first stretch that has room for all of the numbers, or else the longest ones.
fn Room.place_numbers(
  edit self,
  low: i128,
  high: i128,
  edit free: FreeCodes,
  origin: i128,
) -> List<Piece> fails NoRoom {
  var pieces = List<Piece>(), next = low
  while next <= high {
    if pieces.size == max_new_pieces { fail NoRoom {} }

    (start, size) = @find_room(edit free, origin, high - next + 1) else fail NoRoom {}
    free.remove_stretch(edit @sets, origin + start, size)
    pieces.push(Piece {
      start: u64(start),
      last: u64(start + size - 1),
      low: Int(next),
      high: Int(next + size - 1),
    })

    next += size
  }

  pieces
}

// The start and size of the first `wanted` free codes in a row, counting from `origin`. If there
// aren't that many, it's the first of the longest stretches.
fn Room.find_room(edit self, edit free: FreeCodes, origin: i128, wanted: i128) -> (i128, i128)? {
  if free.first_stretch(edit @sets, origin, wanted) is some(start) { return (start, wanted) }

  size = free.longest_stretch(edit @sets, origin)
  if size == 0 { none } else { (try free.first_stretch(edit @sets, origin, size), size) }
}

// Merges the pieces whose codes follow on as their numbers do.
fn joined(pieces: [Piece]) -> List<Piece> {
  var result = List<Piece>()
  for next in pieces {
    if edit result.last() is some(last) and i128(last.last) + 1 == next.start {
      last = Piece { ..last, last: next.last, high: next.high }
    } else {
      result.push(next)
    }
  }

  result
}

fn Room.grow_choice(
  edit self,
  node: Node,
  choice: Choice,
  parts: [(Text, Shape)],
  stage: Stage,
  edit free: FreeCodes,
  origin: i128,
) -> Node fails NoRoom | PastWord {
  var cases = Map<Text, Case>(), bits = node.bits
  for (name, payload) in parts {
    case = {
      if choice.cases.get(name) is some(Case { offset, node: before }) {
        Case { offset, node: @grow(before, payload, stage, edit free, origin + offset) }
      } else if stage == :open {
        @place_case(payload, edit free, origin)
      } else {
        continue
      }
    } catch e {
      fail e.inside(name)
    }

    bits = max(bits, case.node.bits)
    while next_in_case(case, i128(1) << bits) is not none { bits += 1 }
    cases[name] = case
  }

  if bits > word_bits { fail PastWord {} }

  assemble_choice(cases, bits) catch e {
    if e is :unsound { panic("a choice's new codes were free") }
    fail NoRoom { is_woven: true }
  }
}

// A new case's payload is planned afresh, and takes the first stretch that has room for its span.
fn Room.place_case(edit self, payload: Shape, edit free: FreeCodes, origin: i128) -> Case
    fails NoRoom {
  node = planner.plan(payload, is_in_choice: true) catch _ { fail NoRoom {} }
  offset = free.first_stretch(edit @sets, origin, node.span()) else fail NoRoom {}
  free.remove(edit @sets, node, origin + offset)
  Case { offset: u64(offset), node }
}

// Goes from the lowest field up, so a field's new codes have to be free with the values that the
// lower ones have just gained.
fn Room.grow_record(
  edit self,
  fields: [Field],
  parts: [(Text, Shape)],
  stage: Stage,
  free: FreeCodes,
  origin: i128,
) -> Node fails NoRoom | PastWord {
  indexes = indexes_by_name(parts)
  top = fields.find_last_where(field => field.node.bits > 0) else 0
  var grown = List<(Text, Node)>(), codes = free.for_fields(origin)
  for at, field in fields {
    shape = parts[indexes[field.name]].1
    upper = fields[at + 1..]
    part = {
      if at < top {
        @grow_held_field(field.node, shape, stage, codes, upper)
      } else {
        var own = codes.of_top_field()
        @grow(field.node, shape, stage, edit own, 0)
      }
    } catch e {
      fail e.inside(field.name)
    }

    if not upper.is_empty() { codes.move_up(edit @sets, part, @needs_whole_rows) }
    grown.push((field.name, part))
  }

  if grown.sum(((_, part)) => part.bits) > word_bits { fail PastWord {} }

  assemble_record(grown) catch _ { panic("a record's fields have their own names, and fit") }
}

// The field goes through both of its own stages during the layout's first.
fn Room.grow_held_field(
  edit self,
  node: Node,
  shape: Shape,
  stage: Stage,
  codes: FieldCodes,
  upper: [Field],
) -> Node fails NoRoom {
  if stage == :open { return node }

  // A field that gains no value needs no codes, but its cases may be in a new order.
  var free = if value_count(shape) > node.value_count {
    codes.of_held_field(edit @sets, node, upper)
  } else {
    FreeCodes(no_codes)
  }

  inner = @grow(node, shape, :held, edit free, 0)
  @grow(inner, shape, :open, edit free, 0)
}
