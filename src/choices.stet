// Places a choice's cases. Each gets a stretch of the choice's codes, which starts where the case
// before it ran out. So the stretch that a code is in serves as its tag, and needs no bits of its
// own. A case that would overflow into a new bit is first offered the holes in the other cases.

import ./holes { Stretch }
import ./nodes { Case, Choice, Node, Run, word_bits }

// The case at this position needs `size` codes in a row.
type Request { position: Int, size: i128 } where size > 0

// Uses the fewest bits that it can fit the cases in. Returns none if a word isn't enough.
pub fn place_cases(take parts: List<(Text, Node)>) -> Node? {
  // It's never wider than the cases would be end to end.
  claim every bits in 0..=word_bits {
    if (old parts).all(((_, node)) => node.bits <= bits)
        and (old parts).sum(((_, node)) => node.last + 1) <= 1 << bits {
      result is some(node) and node.bits <= bits
    }
  }

  var declared = List<Request>()
  var choice = Choice { cases: Map(), runs: [] }, value_count: i128 = 0, widest = 0
  for position, (name, node) in take parts {
    value_count += node.value_count
    widest = max(widest, node.bits)
    declared.push(Request { position, size: node.span() })
    choice.cases[name] = Case { offset: 0, node }
  }

  // The declared order goes first, since it's the likeliest to keep old words when a case is added.
  largest_first = declared.sorted_by(request => -request.size)
  for bits in widest..=word_bits {
    limit = i128(1) << bits
    if place_all(edit choice, declared, limit) or place_all(edit choice, largest_first, limit) {
      last = choice.runs[choice.runs.size - 1].last
      return Node { bits, last, value_count, form: :choice(choice) }
    }
  }

  none
}

// Starts afresh, and says whether every case found room below `limit`.
fn place_all(edit choice: Choice, requests: [Request], limit: i128) -> Bool {
  claim if requests.sum(request => request.size) <= limit { result }

  choice.runs.clear()

  // For each size, the code below which no hole is large enough. Holes only shrink, so the next
  // search can start there, which keeps a choice of thousands of cases quick to plan.
  var searched = Map<i128, i128>()
  var end: i128 = 0
  for done, Request { position, size } in requests {
    invariant end <= requests[..done].sum(request => request.size)

    if end + size <= limit {
      choice.runs.push(assign(edit choice, position, end, host: none))
      end += size
      continue
    }

    area = Stretch { start: searched.get(size) else 0, end }
    hole = holes.find_in_choice(choice, 0, area, size) else return false
    at = choice.run_at(u64(hole))
    searched[size] = choice.runs[at].start
    run = assign(edit choice, position, hole, host: choice.runs[at].position)
    split_run(edit choice.runs, at, run)
  }

  true
}

// Gives a case its offset, and returns the run that it covers.
fn assign(edit choice: Choice, position: Int, offset: i128, host: Int?) -> Run {
  edit case = choice.cases.value_at(position)
  case.offset = u64(offset)
  case.host = host
  Run { start: case.offset, last: case.offset + case.node.last, position }
}

// Puts `guest` in the middle of the run at `at`, which keeps whatever is left on each side.
fn split_run(edit runs: List<Run>, at: Int, guest: Run) {
  host = runs[at]
  runs[at] = guest
  if guest.last < host.last { runs.insert(at + 1, Run { ..host, start: guest.last + 1 }) }
  if host.start < guest.start { runs.insert(at, Run { ..host, last: guest.start - 1 }) }
}
