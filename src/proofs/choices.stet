// How far the placing of a choice's cases has got.

part of choices

// There's one request for each case.
spec fn are_requests_for(requests: [Request], choice: Choice) -> Bool {
  (every request in requests {
    0 <= request.position < choice.cases.size and request.size == span_of(choice, request.position)
  })
    and (every position in 0..choice.cases.size {
      any request in requests { request.position == position }
    })
    and every j in 0..requests.size {
      every i in 0..j { requests[i].position != requests[j].position }
    }
}

proof fn requests_in_any_order(requests: [Request], reordered: [Request], choice: Choice) {
  require are_requests_for(requests, choice), is_permutation(reordered, requests)
  claim are_requests_for(reordered, choice)
}

spec fn span_of(choice: Choice, position: Int) -> Int {
  require 0 <= position < choice.cases.size

  choice.cases.value_at(position).node.last + 1
}

spec fn end_of(runs: [Run]) -> Int {
  if runs.size == 0 { 0 } else { runs[runs.size - 1].last + 1 }
}

// The names and payloads are the same, wherever they're placed.
spec fn has_same_cases(a: Choice, b: Choice) -> Bool {
  a.cases.size == b.cases.size and every at in 0..a.cases.size {
    a.cases.key_at(at) == b.cases.key_at(at)
      and identical(a.cases.value_at(at).node, b.cases.value_at(at).node)
  }
}

spec fn has_no_run(choice: Choice, position: Int) -> Bool {
  0 <= position < choice.cases.size and every run in choice.runs { run.position != position }
}

// The case is below `end`, and shares no code with another.
spec fn is_placed(choice: Choice, position: Int, end: Int) -> Bool {
  0 <= position < choice.cases.size
    and choice.cases.value_at(position).offset + span_of(choice, position) <= end
    and owns_its_codes(choice, position)
}

spec fn is_complete(choice: Choice, limit: Int) -> Bool {
  end = end_of(choice.runs)
  end <= limit
    and tile(choice.runs, end)
    and runs_follow_offsets(choice)
    and every position in 0..choice.cases.size { is_placed(choice, position, end) }
}

// One more case is placed, and the others are no worse off.
spec fn adds_case(before: Choice, after: Choice, position: Int, old_end: Int, end: Int) -> Bool {
  has_same_cases(after, before)
    and tile(after.runs, end)
    and runs_follow_offsets(after)
    and is_placed(after, position, end)
    and every other in 0..before.cases.size {
      if other != position {
        (if is_placed(before, other, old_end) { is_placed(after, other, end) })
          and (if has_no_run(before, other) { has_no_run(after, other) })
      }
    }
}

spec fn is_piece_of(run: Run, whole: Run) -> Bool {
  run.position == whole.position and whole.start <= run.start and run.last <= whole.last
}

// The choice has these cases, in this order.
spec fn is_choice_of(choice: Choice, parts: [(Text, Node)]) -> Bool {
  choice.cases.size == parts.size and every at in 0..parts.size {
    choice.cases.key_at(at) == parts[at].0
      and identical(choice.cases.value_at(at).node, parts[at].1)
  }
}

proof fn complete_choice_is_well_formed(choice: Choice, parts: [(Text, Node)], bits: Int) {
  require 0 <= bits <= word_bits, is_choice_of(choice, parts), is_complete(choice, 1 << bits)
  require every part in parts { part.1.bits <= bits }
  claim is_choice(choice, bits, end_of(choice.runs) - 1)
}

proof fn has_values_of_parts(node: Node, parts: [(Text, Node)]) {
  require node.form is :choice(choice) and is_choice_of(choice, parts)
  claim every value: Value { has_value(node, value) == has_one_part(value, parts) }
}
