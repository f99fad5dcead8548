// Finds a node's next valid code, without trying the codes one by one.

import ./nodes { Case, Choice, Field, Node }
import ./proofs/records { low_part, next_field }
import ./proofs/soundness { avoids, field_code, has_cases, has_code, has_fields }

// The lowest of the case's codes that's at least `from`, counted as its choice counts them.
pub fn next_in_case(case: Case, from: i128) -> i128? {
  claim if result is some(next) {
    from <= next and avoids(case, from, next - 1)
  } else {
    avoids(case, from, case.offset + case.node.last)
  }

  case.offset + (try next_code(case.node, max(from - case.offset, 0)))
}

spec fn has_none_between(node: Node, from: Int, end: Int) -> Bool {
  every code in from..end { not has_code(node, code) }
}

fn next_code(node: Node, from: i128) -> i128? {
  proved require from >= 0
  claim if result is some(next) { from <= next <= node.last }
  claim has_none_between(node, from, result else node.last + 1)

  if from > node.last { return none }
  if from == 0 or not node.has_holes() { return from }

  match node.form {
    :number(range) => range.next_code(u64(from))
    :record(fields) => {
      next = next_in_record(node, fields, u64(from))
      if next <= node.last { next } else { none }
    }
    :choice(choice) => next_in_choice(node, choice, u64(from))
  }
}

fn next_in_choice(node: Node, choice: Choice, from: u64) -> i128? {
  proved require has_cases(node, choice), from <= node.last
  claim if result is some(next) { from <= next <= node.last }
  claim has_none_between(node, from, result else node.last + 1)

  for at in choice.run_at(from)..choice.runs.size {
    invariant at == 0 or has_none_between(node, from, choice.runs[at - 1].last + 1)

    run = choice.runs[at]
    next = next_in_case(choice.cases.value_at(run.position), max(from, run.start))
    if next is some(code) and code <= run.last { return code }
  }

  none
}

// Rounds up one field at a time, from the lowest, and carries as an odometer does. The result is
// past the record's bits if the top field carries.
fn next_in_record(node: Node, fields: [Field], from: u64) -> i128 {
  proved require has_fields(node, fields), from <= node.last
  claim from <= result and has_none_between(node, from, result)

  var next: i128 = 0
  for at, field in fields {
    invariant rounds_up(node, fields, at, from, next)

    proof next_field(node, fields, at, from)
    if field.node.bits == 0 { continue }

    own = field.code_in(from)
    carry = if next >= i128(1) << field.shift { 1 } else { 0 }
    digit = next_code(field.node, i128(own) + carry) else (i128(1) << field.node.bits)
    proof round_up_field(node, fields, at, from, next, digit)
    next = (digit << field.shift) + if digit == own { next } else { 0 }
  }

  next
}

// In the first `count` fields, no valid code is as high as `from` is there, and yet below `next`.
spec fn rounds_up(node: Node, fields: [Field], count: Int, from: Int, next: Int) -> Bool {
  require 0 <= count <= fields.size

  low_part(fields, count, from) <= next and every code in 0..node.last + 1 {
    if has_code(node, code) and low_part(fields, count, from) <= low_part(fields, count, code) {
      next <= low_part(fields, count, code)
    }
  }
}

proof fn round_up_field(node: Node, fields: [Field], at: Int, from: Int, next: Int, digit: Int) {
  require has_fields(node, fields), 0 <= at < fields.size, from >= 0, fields[at].node.bits > 0

  spec field = fields[at]
  spec own = field_code(field, from)
  spec least = own + if next >= 1 << field.shift { 1 } else { 0 }
  spec rounded = (digit << field.shift) + if digit == own { next } else { 0 }

  require rounds_up(node, fields, at, from, next)
  require least <= digit, has_none_between(field.node, least, digit)

  claim rounds_up(node, fields, at + 1, from, rounded)

  next_field(node, fields, at, from)
  prove every code in 0..node.last + 1 {
    if has_code(node, code) and low_part(fields, at + 1, from) <= low_part(fields, at + 1, code) {
      rounded <= low_part(fields, at + 1, code)
    }
  } by {
    its = field_code(field, code)
    digits_decide(
      1 << field.shift,
      its,
      low_part(fields, at, code),
      own,
      low_part(fields, at, from),
    )
    digits_decide(1 << field.shift, digit, if digit == own { next } else { 0 }, its, 0)
  }
}

proof fn digits_decide(unit: Int, a: Int, a_rest: Int, b: Int, b_rest: Int) {
  require unit > 0
  claim if a < b and a_rest < unit and b_rest >= 0 { a * unit + a_rest < b * unit + b_rest }
}
