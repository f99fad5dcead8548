// Finds unused codes in the middle of a node's span, such as those that a record's lower fields
// leave. A node can have 2^60 holes, so they're worked out from its structure and never listed.
//
// A node inside a record is scaled by a shift: each of its codes covers 2^shift of the codes that
// are being searched, one for each pattern of the fields below it.

import ./nodes { Choice, Field, Node, Run }
import ./records { shifts_add_up }
import ./soundness { field_code, has_cases, has_code, runs_follow_offsets }

part proofs/holes

// The codes from `start` up to, but not including, `end`.
pub data Stretch { start: i128, end: i128 }

spec fn Stretch.holds(self, start: Int, size: Int) -> Bool {
  @start <= start and start + size <= @end
}

// The node has none of the `size` codes from `start`.
pub spec fn is_hole(node: Node, shift: Int, start: Int, size: Int) -> Bool {
  require shift >= 0

  every code in start..start + size { not has_code(node, code >> shift) }
}

// Those codes are all in this run, and its case has none of them.
pub spec fn is_hole_in_run(choice: Choice, run: Run, shift: Int, start: Int, size: Int) -> Bool {
  require shift >= 0

  run.start << shift <= start
    and start + size <= (run.last + 1) << shift
    and 0 <= run.position < choice.cases.size
    and {
      case = choice.cases.value_at(run.position)
      is_hole(case.node, shift, start - (case.offset << shift), size)
    }
}

// The part of this stretch that's in `start..end`, counted from `origin`.
fn Stretch.clip(self, start: i128, end: i128, origin: i128) -> Stretch {
  Stretch { start: max(@start, start) - origin, end: min(@end, end) - origin }
}

// The areas of a node in which one search has found nothing, and the same for each of its fields or
// cases, by position. A search comes to the same few areas of an inner node by many routes, whose
// number can double at each level.
type DeadEnds { areas: Set<Stretch> = Set(), parts: Map<Int, DeadEnds> = Map() }

fn DeadEnds.of_part(edit self, position: Int) -> edit DeadEnds {
  @parts.get_or_insert(position, DeadEnds {})
}

// Returns the start of `size` codes in a row that no case uses. It can miss a hole that's made of
// several smaller ones, but never misses a single unused code.
pub fn search(choice: Choice, area: Stretch, size: i128) -> i128? {
  proved require area.start >= 0, size > 0, runs_follow_offsets(choice)
  claim if result is some(hole) {
    any run in choice.runs { is_hole_in_run(choice, run, 0, hole, size) }
  }

  var dead_ends = DeadEnds {}
  find_in_choice(choice, 0, area, size, edit dead_ends)
}

fn find_in_choice(
  choice: Choice,
  shift: Int,
  area: Stretch,
  size: i128,
  edit dead_ends: DeadEnds,
) -> i128? {
  proved require shift >= 0, area.start >= 0, size > 0, runs_follow_offsets(choice)
  claim if result is some(hole) {
    area.holds(hole, size)
      and any run in choice.runs { is_hole_in_run(choice, run, shift, hole, size) }
  }

  for run in choice.runs[choice.run_at(u64(area.start >> shift))..] {
    start = i128(run.start) << shift
    if start >= area.end { break }

    case = choice.cases.value_at(run.position)
    if not case.node.has_holes() { continue }

    origin = i128(case.offset) << shift
    part = area.clip(start, (i128(run.last) + 1) << shift, origin)
    if find(case.node, shift, part, size, edit dead_ends.of_part(run.position)) is some(hole) {
      return origin + hole
    }
  }

  none
}

fn find(node: Node, shift: Int, area: Stretch, size: i128, edit dead_ends: DeadEnds) -> i128? {
  proved require shift >= 0, area.start >= 0, size > 0
  claim if result is some(hole) { area.holds(hole, size) and is_hole(node, shift, hole, size) }

  if area.end - area.start < size { return none }
  if node.has_holes() and find_inside(node, shift, area, size, edit dead_ends) is some(hole) {
    return hole
  }

  past_last = max(area.start, node.span() << shift)
  if past_last + size <= area.end { past_last } else { none }
}

fn find_inside(
  node: Node,
  shift: Int,
  area: Stretch,
  size: i128,
  edit dead_ends: DeadEnds,
) -> i128? {
  proved require shift >= 0, area.start >= 0, size > 0
  claim if result is some(hole) { area.holds(hole, size) and is_hole(node, shift, hole, size) }

  match node.form {
    :number(_) => none
    :choice(choice) => {
      hole = try find_in_choice(choice, shift, area, size, edit dead_ends)
      proof hole_in_choice(node, choice, shift, hole, size)
      hole
    }
    :record(fields) => {
      for at, field in fields {
        edit in_field = dead_ends.of_part(at)
        if find_in_field(field, shift + field.shift, area, size, edit in_field) is some(hole) {
          proof hole_in_field(node, field, shift, hole, size)
          return hole
        }
      }

      none
    }
  }
}

// A field's holes repeat for each pattern of the fields above it. So it's enough to search the
// period that the area starts in, and the next one if the area has only part of the first.
fn find_in_field(
  field: Field,
  shift: Int,
  area: Stretch,
  size: i128,
  edit dead_ends: DeadEnds,
) -> i128? {
  proved require shift >= 0, area.start >= 0, size > 0
  claim if result is some(hole) {
    area.holds(hole, size) and is_field_hole(field, shift, hole, size)
  }

  period = i128(1) << (shift + field.node.bits)
  first = area.start - area.start % period
  periods = if first == area.start { 1 } else { 2 }
  for index in 0..periods {
    origin = first + period * index
    part = area.clip(origin, origin + period, origin)
    if dead_ends.areas.has(part) { continue }
    if find(field.node, shift, part, size, edit dead_ends) is some(hole) {
      proof hole_repeats(field, shift, area.start / period + index, hole, size)
      return origin + hole
    }

    // A field without holes is settled at once, so it isn't worth remembering.
    if field.node.has_holes() { dead_ends.areas.add(part) }
  }

  none
}
