// Finds unused codes in the middle of a node's span, such as those that a record's lower fields
// leave. A node can have 2^60 holes, so they're worked out from its structure and never listed.
//
// A node inside a record is scaled by a shift: each of its codes covers 2^shift of the codes that
// are being searched, one for each pattern of the fields below it.

import ./nodes { Choice, Field, Node, Run }
import ./stretches { Stretch }
import ./proofs/records { shifts_add_up }
import ./proofs/soundness { field_code, has_cases, has_code, runs_follow_offsets, tile }

part proofs/holes

// The node has none of the `size` codes from `start`.
pub spec fn is_hole(node: Node, shift: Int, start: Int, size: Int) -> Bool {
  require shift >= 0

  every code in start..start + size { not has_code(node, code >> shift) }
}

// Those codes are all in this run, and its case has none of them.
pub spec fn is_hole_in_run(choice: Choice, run: Run, shift: Int, start: Int, size: Int) -> Bool {
  require shift >= 0

  run.start << shift <= start
    and start + size <= (run.last + 1) << shift
    and 0 <= run.position < choice.cases.size
    and {
      case = choice.cases.value_at(run.position)
      is_hole(case.node, shift, start - (case.offset << shift), size)
    }
}

// Where a hole starts. If none is large enough, then a size that none is larger than.
type Outcome = hole(i128) | at_most(i128)

// What searches have learned of the sizes of a node's holes. Holes only shrink, so it stays true,
// and a search passes over whatever is too small for it.
type Survey = number | record(Map<Int, FieldSurvey>) | choice(ChoiceSurvey)

fn Survey.new(node: Node) -> Survey {
  match node.form {
    :number(_) => :number
    :record(_) => :record(Map())
    :choice(_) => :choice(ChoiceSurvey {})
  }
}

// Each area has a size that no hole there exceeds. One search comes to the same few areas of a
// field by many routes, whose number can double at each level.
type FieldSurvey { areas: Map<Stretch, i128> = Map(), inner: Survey }

// Each run has a size that no hole there exceeds. The cases are by position.
type ChoiceSurvey { runs: List<u64> = [], cases: Map<Int, Survey> = Map() }

const not_searched = u64.max_value()

// Finds one hole after another in a choice whose cases are being placed. Between two searches, the
// choice may gain runs at its end, and the run that had the last hole may be cut into several.
//
// For each size, `starts` has the code below which no hole is large enough, so the next search can
// start there. The survey helps a search for a size that's new.
pub type HoleSearch {
  starts: Map<i128, u64> = Map(),
  survey: ChoiceSurvey = ChoiceSurvey {},
  last_host: Host? = none,
}

// The index and the last code of a run in which a hole was found.
type Host { index: Int, last: u64 }

pub fn HoleSearch.new() -> HoleSearch { HoleSearch {} }

// Where a hole starts, and the index of the run that it's in.
pub data Hole { start: i128, run: Int }

// Finds `size` codes in a row that no case uses, among the choice's, which stop at `end`. It can
// miss a hole that's made of several smaller ones, but never misses a single unused code.
pub fn HoleSearch.next(edit self, choice: Choice, end: i128, size: i128) -> Hole? {
  proved require size > 0, tile(choice.runs, end), runs_follow_offsets(choice)
  claim if result is some(hole) {
    0 <= hole.run < choice.runs.size
      and is_hole_in_run(choice, choice.runs[hole.run], 0, hole.start, size)
  }

  if @last_host.take() is some(host) { @survey.follow_cuts(choice, host) }

  area = Stretch { start: @starts.get(size) else 0, end }
  :hole(start) = find_in_choice(choice, 0, area, size, edit @survey) else return none
  index = choice.run_at(u64(start))
  @starts[size] = choice.runs[index].start
  @last_host = Host { index, last: choice.runs[index].last }
  Hole { start, run: index }
}

// Gives each of the runs that the host has been cut into what was known of the whole.
fn ChoiceSurvey.follow_cuts(edit self, choice: Choice, host: Host) {
  added = choice.runs[host.index..].find_where(run => run.last == host.last)
    else panic("a run's last piece ends where it did")
  @runs.replace_range(host.index, host.index, List.filled(added, @runs[host.index]))
}

fn find_in_choice(
  choice: Choice,
  shift: Int,
  area: Stretch,
  size: i128,
  edit survey: ChoiceSurvey,
) -> Outcome {
  proved require shift >= 0, area.start >= 0, size > 0, runs_follow_offsets(choice)
  claim if result is :hole(hole) {
    area.holds(hole, size)
      and any run in choice.runs { is_hole_in_run(choice, run, shift, hole, size) }
  }

  survey.runs.grow_to(choice.runs.size, not_searched)
  past_area = choice.runs.partition_point(run => i128(run.start) << shift < area.end)
  var longest: i128 = 0, at = choice.run_at(u64(area.start >> shift))
  while at < past_area {
    (count, passed) = too_small(survey.runs[at..past_area], size)
    longest = max(longest, passed)
    at += count
    if at == past_area { break }

    run = choice.runs[at]
    case = choice.cases.value_at(run.position)
    (start, end) = (i128(run.start) << shift, (i128(run.last) + 1) << shift)
    origin = i128(case.offset) << shift
    outcome: Outcome = if case.node.has_holes() {
      part = area.clip(start, end, origin)
      edit inner = survey.cases.get_or_insert(run.position, Survey(case.node))
      find(case.node, shift, part, size, edit inner)
    } else {
      :at_most(0)
    }

    match outcome {
      :hole(hole) => return :hole(origin + hole)
      :at_most(most) => {
        longest = max(longest, most)
        if area.start <= start and end <= area.end { survey.runs[at] = u64(most) }
      }
    }

    at += 1
  }

  :at_most(longest)
}

// How many of the first sizes are below `size`, and the largest of those.
fn too_small(sizes: [u64], size: i128) -> (Size, u64) {
  claim result.0 <= sizes.size

  enough = u64(min(size, not_searched))
  var largest: u64 = 0
  for count, each in sizes {
    if each >= enough { return (count, largest) }
    largest = max(largest, each)
  }

  (sizes.size, largest)
}

// It looks inside even an area that's smaller than `size`, so that later searches needn't.
fn find(node: Node, shift: Int, area: Stretch, size: i128, edit survey: Survey) -> Outcome {
  proved require shift >= 0, area.start >= 0, size > 0
  claim if result is :hole(hole) { area.holds(hole, size) and is_hole(node, shift, hole, size) }

  if area.end <= area.start { return :at_most(0) }

  var longest: i128 = 0
  if node.has_holes() {
    match find_inside(node, shift, area, size, edit survey) {
      :hole(hole) => return :hole(hole)
      :at_most(most) => longest = most
    }
  }

  past_last = max(area.start, node.span() << shift)
  if past_last + size <= area.end { return :hole(past_last) }

  :at_most(max(longest, area.end - past_last))
}

fn find_inside(node: Node, shift: Int, area: Stretch, size: i128, edit survey: Survey) -> Outcome {
  proved require shift >= 0, area.start >= 0, size > 0
  claim if result is :hole(hole) { area.holds(hole, size) and is_hole(node, shift, hole, size) }

  match node.form {
    :number(_) => :at_most(0)
    :choice(choice) if edit survey is :choice(own) => {
      outcome = find_in_choice(choice, shift, area, size, edit own)
      proof if outcome is :hole(hole) { hole_in_choice(node, choice, shift, hole, size) }
      outcome
    }
    :record(fields) if edit survey is :record(by_index) => {
      var longest: i128 = 0
      for at, field in fields {
        edit own = by_index.get_or_insert(at, FieldSurvey { inner: Survey(field.node) })
        match find_in_field(field, shift + field.shift, area, size, edit own) {
          :hole(hole) => {
            proof hole_in_field(node, field, shift, hole, size)
            return :hole(hole)
          }
          :at_most(most) => longest = max(longest, most)
        }
      }

      :at_most(longest)
    }
    else => panic("a survey has its node's form")
  }
}

// A field's holes repeat for each pattern of the fields above it. So it's enough to search the
// period that the area starts in, and the next one if the area has only part of the first.
fn find_in_field(
  field: Field,
  shift: Int,
  area: Stretch,
  size: i128,
  edit survey: FieldSurvey,
) -> Outcome {
  proved require shift >= 0, area.start >= 0, size > 0
  claim if result is :hole(hole) {
    area.holds(hole, size) and is_field_hole(field, shift, hole, size)
  }

  period = i128(1) << (shift + field.node.bits)
  first = area.start - area.start % period
  periods = if first == area.start { 1 } else { 2 }
  var longest: i128 = 0
  for index in 0..periods {
    origin = first + period * index
    part = area.clip(origin, origin + period, origin)
    if survey.areas.get(part) is some(most) and most < size {
      longest = max(longest, most)
      continue
    }

    match find(field.node, shift, part, size, edit survey.inner) {
      :hole(hole) => {
        proof hole_repeats(field, shift, area.start / period + index, hole, size)
        return :hole(origin + hole)
      }
      :at_most(most) => {
        longest = max(longest, most)

        // A field without holes is settled at once, so it isn't worth remembering.
        if field.node.has_holes() { survey.areas[part] = most }
      }
    }
  }

  :at_most(longest)
}
