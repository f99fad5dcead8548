// What makes a node well formed, and which codes it then has. Every Node is proved to be well
// formed where it's made, and the other proofs start from that. Nothing here is compiled.

import ../nodes { Case, Choice, Field, Form, Node, Run }
import ../ranges { count_of }

// Says whether the code stands for a value.
pub spec fn has_code(node: Node, code: Int) -> Bool {
  0 <= code <= node.last and match node.form {
    :number(range) => range.number_of(code) is not none
    :record(fields) => every field in fields { has_code(field.node, field_code(field, code)) }
    :choice(choice) => any at in 0..choice.cases.size {
      has_code(choice.cases.value_at(at).node, code - choice.cases.value_at(at).offset)
    }
  }
}

// The part of a record's code that's in this field's bits.
pub spec fn field_code(field: Field, code: Int) -> Int {
  opaque

  claim if code >= 0 { 0 <= result < 1 << field.node.bits }

  (code >> field.shift) % (1 << field.node.bits)
}

pub spec fn is_well_formed(bits: Int, last: Int, value_count: Int, form: Form) -> Bool {
  match form {
    :number(range) => last == range.last() and value_count == count_of(range.by_code)
    :record(fields) => is_record(fields, bits, last) and value_count == product_of_counts(fields)
    :choice(choice) => is_choice(choice, bits, last)
      and are_linked(choice.runs, choice.next_runs)
      and value_count == sum_of_counts(choice, choice.cases.size)
  }
}

// Records

pub spec fn has_fields(node: Node, fields: [Field]) -> Bool {
  node.form is :record(own) and identical(own, fields)
}

pub spec fn product_of_counts(fields: [Field]) -> Int {
  if fields.size == 0 { return 1 }
  product_of_counts(fields[..fields.size - 1]) * fields[fields.size - 1].node.value_count
}

// The fields are stacked from bit 0 with no gaps, and the record's span ends where its top one's
// does.
pub spec fn is_record(fields: [Field], bits: Int, last: Int) -> Bool {
  bits == bits_below(fields, fields.size)
    and (every at in 0..fields.size {
      fields[at].shift == if fields[at].node.bits == 0 { 0 } else { bits_below(fields, at) }
    })
    and (every field in fields { field.shift + field.node.bits <= bits })
    and (bits == 0 or any field in fields { field.shift + field.node.bits == bits })
    and (every field in fields {
      if field.shift + field.node.bits == bits { last + 1 == (field.node.last + 1) << field.shift }
    })
    and every j in 0..fields.size {
      every i in 0..j { fields[i].name != fields[j].name }
    }
}

pub spec fn bits_below(fields: [Field], at: Int) -> Int {
  require 0 <= at <= fields.size

  fields[..at].sum(field => field.node.bits)
}

pub proof fn stack_field(below: [Field], fields: [Field], last_below: Int, last: Int) {
  spec bits = bits_below(below, below.size)

  require fields.size == below.size + 1, identical(fields[..below.size], below)
  require is_record(below, bits, last_below), 0 <= last_below < 1 << bits
  require {
    top = fields[below.size]
    (every field in below { field.name != top.name })
      and if top.node.bits == 0 {
        top.shift == 0 and last == last_below
      } else {
        top.shift == bits and last + 1 == (top.node.last + 1) << bits
      }
  }

  claim is_record(fields, bits + fields[below.size].node.bits, last)
  claim last < 1 << (bits + fields[below.size].node.bits)

  shift_of_sum(bits, fields[below.size].node.bits)
}

pub spec fn has_distinct_names(parts: [(Text, Node)]) -> Bool {
  every j in 0..parts.size {
    every i in 0..j { parts[i].0 != parts[j].0 }
  }
}

// Choices

pub spec fn has_cases(node: Node, choice: Choice) -> Bool {
  node.form is :choice(own) and identical(own, choice)
}

// The code stands for a value of the case at this position.
pub spec fn case_has(choice: Choice, position: Int, code: Int) -> Bool {
  0 <= position < choice.cases.size
    and has_code(
      choice.cases.value_at(position).node,
      code - choice.cases.value_at(position).offset,
    )
}

// The number of values in the first `count` cases. It recurses because an importer has to prove
// that `value_at` can't panic, and that fails in the closure of a `sum` over `range_list`.
pub spec fn sum_of_counts(choice: Choice, count: Int) -> Int {
  require 0 <= count <= choice.cases.size

  if count == 0 { return 0 }
  sum_of_counts(choice, count - 1) + choice.cases.value_at(count - 1).node.value_count
}

pub spec fn is_choice(choice: Choice, bits: Int, last: Int) -> Bool {
  tile(choice.runs, last + 1) and runs_follow_offsets(choice) and every at in 0..choice.cases.size {
    case = choice.cases.value_at(at)
    case.node.bits <= bits and ends_by(case, last) and owns_its_codes(choice, at)
  }
}

// Only holes of the case's span are past `last`.
pub spec fn ends_by(case: Case, last: Int) -> Bool {
  case.offset <= last and avoids(case, last + 1, case.offset + case.node.last)
}

// The runs are in order, and cover the codes below `end` with no gaps or overlaps.
pub spec fn tile(runs: [Run], end: Int) -> Bool {
  (if runs.size == 0 {
    end == 0
  } else {
    runs[0].start == 0 and runs[runs.size - 1].last + 1 == end
  })
    and (every run in runs { run.start <= run.last < end })
    and (every at in 1..runs.size { runs[at].start == runs[at - 1].last + 1 })
    and every j in 0..runs.size {
      every i in 0..j { runs[i].last < runs[j].start }
    }
}

// Each run is linked to the next of its case's.
pub spec fn are_linked(runs: [Run], links: [Int]) -> Bool {
  opaque

  links.size == runs.size
    and every at in 0..runs.size { is_first_run(runs, runs[at].position, at + 1, links[at]) }
}

// From the index `from` on, the first run of the case at this position is at `found`. That's the
// number of runs if there's none.
pub spec fn is_first_run(runs: [Run], position: Int, from: Int, found: Int) -> Bool {
  0 <= from <= found <= runs.size
    and (found == runs.size or runs[found].position == position)
    and every at in from..found { runs[at].position != position }
}

// No run starts before its own case does. One may go on past its case's span, over a gap.
pub spec fn runs_follow_offsets(choice: Choice) -> Bool {
  every run in choice.runs {
    0 <= run.position < choice.cases.size
      and choice.cases.value_at(run.position).offset <= run.start
  }
}

// None of this case's values has its code in another case's run. So no two cases share a code.
pub spec fn owns_its_codes(choice: Choice, position: Int) -> Bool {
  require 0 <= position < choice.cases.size

  every run in choice.runs {
    if run.position != position { avoids(choice.cases.value_at(position), run.start, run.last) }
  }
}

// The case has none of its choice's codes from `start` to `last`.
pub spec fn avoids(case: Case, start: Int, last: Int) -> Bool {
  every code in start..=last { not has_code(case.node, code - case.offset) }
}
