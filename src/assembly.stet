// Makes a record or a choice from parts that are already placed, as they are when a layout grows or
// is loaded. Working out a choice's runs isn't proved, so they're checked.

import ./nodes { Bits, Case, Choice, Node, Run }
import ./planner { plan_record }
import ./scanning { next_in_case }
import ./stretches { case_stretches }
import ./proofs/meaning { is_owner }
import ./proofs/soundness { avoids, case_has, has_distinct_names, is_choice, tile }

// `unsound` is for parts that share a name or a code, leave code 0 unused or don't fit in the bits.
pub type Flaw = unsound | too_many_runs

// Each stretch of a case needs up to two runs. Only records that fill each other's holes need more,
// and they can need one for each of 2^60 rows. Stored words depend on this number.
const max_extra_runs = 65_536

// The fields are listed from the lowest bit up.
pub fn assemble_record(take fields: List<(Text, Node)>) -> Node fails Flaw {
  var names = Set<Text>()
  for done, (name, _) in fields {
    invariant has_distinct_names(fields[..done]) and every at in 0..done { names.has(fields[at].0) }

    if names.has(name) { fail :unsound }
    names.add(name)
  }

  plan_record(fields) catch _ { fail :unsound }
}

pub fn assemble_choice(take cases: Map<Text, Case>, bits: Bits) -> Node fails Flaw {
  var choice = Choice.without_runs(cases)
  ends = choice.cases.map((_, case) => case.offset + case.node.span())
  end = min(ends.max() else fail :unsound, i128(1) << bits)
  choice.runs = runs_of(choice, end)
  if not is_sound(choice, bits, u64(end - 1)) { fail :unsound }

  Node.of_choice(bits, u64(end - 1), choice)
}

// The next valid code of the case at this position.
type Turn { code: i128, position: Int }

fn is_earlier(a: Turn, b: Turn) -> Bool { a.code < b.code }

// An unused code goes to the innermost case whose span it's in, or else to the run before it. So
// the cases of a planned choice get the runs that the planner gave them.
fn runs_of(choice: Choice, end: i128) -> List<Run> fails Flaw {
  firsts = List.filled_by(choice.cases.size, position => {
    Turn { code: choice.cases.value_at(position).offset, position }
  })

  var turns = Heap.of(firsts, is_earlier), begun = List<Int>(), runs = List<Run>()
  var max_runs = max_extra_runs, code: i128 = 0
  while code < end {
    while begun.last() is some(position) and span_end(choice, position) <= code { _ = begun.pop() }
    turn = if turns.peek()?.code == code { turns.pop(is_earlier) } else { none }
    position = turn?.position else begun.last() else runs.last()?.position else fail :unsound
    case = choice.cases.value_at(position)
    if code == case.offset { begun.push(position) }

    var stop = min(turns.peek()?.code else end, end)
    if code < span_end(choice, position) { stop = min(stop, span_end(choice, position)) }
    if stop <= code { fail :unsound }
    add_run(edit runs, Run { start: u64(code), last: u64(stop - 1), position })
    if turn is not none and next_in_case(case, stop) is some(next) {
      turns.push(Turn { code: next, position }, is_earlier)
    }

    // Counting the stretches takes time, so it waits until it matters.
    if runs.size > max_runs {
      max_runs = max_extra_runs + 2 * case_stretches(choice, end).size
      if runs.size > max_runs { fail :too_many_runs }
    }

    code = stop
  }

  runs
}

fn span_end(choice: Choice, position: Int) -> i128 {
  case = choice.cases.value_at(position)
  case.offset + case.node.span()
}

fn add_run(edit runs: List<Run>, run: Run) {
  if edit runs.last() is some(previous) and previous.position == run.position {
    previous.last = run.last
  } else {
    runs.push(run)
  }
}

fn is_sound(choice: Choice, bits: Int, last: u64) -> Bool {
  claim if result { is_choice(choice, bits, last) }

  // For each case, the code after its latest run.
  var resumes = List.filled(choice.cases.size, i128(0)), end: i128 = 0
  for done, run in choice.runs {
    invariant resumes.size == choice.cases.size and tile(choice.runs[..done], end)
    invariant every at in 0..done {
      earlier = choice.runs[at]
      0 <= earlier.position < choice.cases.size
        and choice.cases.value_at(earlier.position).offset <= earlier.start
    }

    invariant every position in 0..choice.cases.size {
      0 <= resumes[position] <= end and owns_codes_below(choice, position, resumes[position])
    }

    if run.start != end or run.last < run.start { return false }
    if not 0 <= run.position < choice.cases.size { return false }
    case = choice.cases.value_at(run.position)
    if run.start < case.offset { return false }
    if next_in_case(case, resumes[run.position]) is some(code) and code < run.start { return false }

    end = i128(run.last) + 1
    resumes[run.position] = end
  }

  if end != i128(last) + 1 { return false }
  for position in 0..choice.cases.size {
    invariant every done in 0..position {
      case = choice.cases.value_at(done)
      case.node.bits <= bits
        and case.offset <= last
        and avoids(case, resumes[done], case.offset + case.node.last)
    }

    case = choice.cases.value_at(position)
    if case.node.bits > bits or case.offset > last { return false }
    if next_in_case(case, resumes[position]) is not none { return false }
  }

  true
}

// Each of the case's codes below `end` is in one of its own runs.
spec fn owns_codes_below(choice: Choice, position: Int, end: Int) -> Bool {
  every code in 0..end {
    if case_has(choice, position, code) { is_owner(choice, position, code) }
  }
}
