// Places a choice's cases. Each gets a stretch of the choice's codes, which starts where the case
// before it ran out. So the stretch that a code is in serves as its tag, and needs no bits of its
// own. A case that would overflow into a new bit is first offered the holes in the other cases.

import ./holes { HoleSearch, is_hole_in_run }
import ./nodes { Case, Choice, Node, Run, word_bits }
import ./shapes { Value }
import ./proofs/meaning { has_one_part, has_value }
import ./proofs/soundness {
  avoids, has_distinct_names, is_choice, owns_its_codes, runs_follow_offsets, tile,
}

part proofs/choices

// The case at this position needs `size` codes in a row.
type Request { position: Int, size: i128 } where size > 0

// Uses the fewest bits that it can fit the cases in. Returns none if a word isn't enough.
pub fn place_cases(take parts: List<(Text, Node)>) -> Node? {
  proved require has_distinct_names(parts), parts.size > 0

  claim if result is some(node) {
    every value: Value { has_value(node, value) == has_one_part(value, parts) }
  }

  // It's never wider than the cases would be end to end.
  claim every bits in 0..=word_bits {
    if (old parts).all(((_, node)) => node.bits <= bits)
        and (old parts).sum(((_, node)) => node.last + 1) <= 1 << bits {
      result is some(node) and node.bits <= bits
    }
  }

  widest = parts.map(((_, node)) => node.bits).max() else 0
  declared =
    List.filled_by(parts.size, position => Request { position, size: parts[position].1.span() })

  spec planned = parts
  var choice = unplaced_choice(parts)

  // The declared order goes first, since it's the likeliest to keep old words when a case is added.
  largest_first = declared.sorted_by(request => -request.size)
  proof requests_in_any_order(declared, largest_first, choice)
  for bits in widest..=word_bits {
    invariant is_choice_of(choice, planned)

    limit = i128(1) << bits
    if place_all(edit choice, declared, limit) or place_all(edit choice, largest_first, limit) {
      last = choice.runs[choice.runs.size - 1].last
      proof complete_choice_is_well_formed(choice, planned, bits)
      node = Node.of_choice(bits, last, choice)
      proof has_values_of_parts(node, planned)
      return node
    }
  }

  none
}

fn unplaced_choice(take parts: List<(Text, Node)>) -> Choice {
  proved require has_distinct_names(parts)
  claim is_choice_of(result, parts)

  var choice = Choice.without_runs(Map())
  for (name, node) in take parts { choice.cases[name] = Case { offset: 0, node } }

  choice
}

// Starts afresh, and says whether every case found room below `limit`.
fn place_all(edit choice: Choice, requests: [Request], limit: i128) -> Bool {
  proved require are_requests_for(requests, choice), limit >= 0
  claim has_same_cases(choice, old choice)
  claim if result { is_complete(choice, limit) }
  claim if requests.sum(request => request.size) <= limit { result }

  choice.runs.clear()

  var search = HoleSearch(), end: i128 = 0
  for done, Request { position, size } in requests {
    invariant end <= requests[..done].sum(request => request.size)
    invariant 0 <= end <= limit and tile(choice.runs, end) and runs_follow_offsets(choice)
    invariant every at in 0..done { is_placed(choice, requests[at].position, end) }
    invariant every at in done..requests.size { has_no_run(choice, requests[at].position) }

    if end + size <= limit {
      place_at_end(edit choice, position, end)
      end += size
    } else {
      hole = search.next(choice, end, size) else return false
      place_in_hole(edit choice, position, hole.start, hole.run)
    }
  }

  true
}

fn place_at_end(edit choice: Choice, position: Int, end: i128) {
  proved require tile(choice.runs, end), runs_follow_offsets(choice), has_no_run(choice, position)
  claim adds_case(old choice, choice, position, end, end + span_of(old choice, position))

  choice.runs.push(assign(edit choice, position, end))
}

// The hole is in the run at `at`.
fn place_in_hole(edit choice: Choice, position: Int, hole: i128, at: Int) {
  spec end = end_of((old choice).runs)

  proved require tile(choice.runs, end), runs_follow_offsets(choice), has_no_run(choice, position)
  proved require 0 <= at < choice.runs.size
  proved require is_hole_in_run(choice, choice.runs[at], 0, hole, span_of(choice, position))
  claim adds_case(old choice, choice, position, end, end)

  spec host = choice.runs[at]
  run = assign(edit choice, position, hole)
  prove avoids(choice.cases.value_at(host.position), run.start, run.last)
  split_run(edit choice.runs, at, run)
}

// Gives a case its offset, and returns the run that it covers.
fn assign(edit choice: Choice, position: Int, offset: i128) -> Run {
  edit case = choice.cases.value_at(position)
  case.offset = u64(offset)
  Run { start: case.offset, last: case.offset + case.node.last, position }
}

// Puts `guest` in the middle of the run at `at`, which keeps whatever is left on each side.
fn split_run(edit runs: List<Run>, at: Int, guest: Run) {
  proved require tile(runs, end_of(runs)), 0 <= at < runs.size
  proved require runs[at].start <= guest.start <= guest.last <= runs[at].last
  claim tile(runs, end_of(old runs))
  claim every run in runs {
    run == guest
      or ((run.last < guest.start or guest.last < run.start)
        and any whole in old runs { is_piece_of(run, whole) })
  }

  host = runs[at]
  var pieces = List<Run>()
  if host.start < guest.start { pieces.push(Run { ..host, last: guest.start - 1 }) }
  pieces.push(guest)
  if guest.last < host.last { pieces.push(Run { ..host, start: guest.last + 1 }) }

  // The later runs move only once, which is most of the time that hiding a case can take.
  runs.replace_range(at, at + 1, pieces)
}
