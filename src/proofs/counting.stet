// Why a node's `value_count` is the number of its codes. `is_valid` skips a node whose count says
// that it has no holes, so this has to be exact. Nothing here is compiled.

import ./meaning { case_code_fits, one_case_per_code }
import ./records { is_in_record_span, stack_code }
import ./soundness {
  bits_below, case_has, field_code, has_cases, has_code, has_fields, product_of_counts,
  sum_of_counts,
}
import ../nodes { Choice, Field, Node }
import ../ranges { Range, code_is_in_piece, count_of }

// How many of the codes below `end` stand for a value.
pub spec fn codes_below(node: Node, end: Int) -> Int {
  decreases max(end, 0)

  claim 0 <= result <= max(end, 0)

  if end <= 0 { 0 } else { codes_below(node, end - 1) + Int(has_code(node, end - 1)) }
}

pub proof fn has_every_code(node: Node, code: Int) {
  require node.value_count >= node.last + 1, 0 <= code <= node.last
  claim has_code(node, code)

  count_is_exact(node, node.last + 1)
  none_is_missing(node, node.last + 1, code)
}

proof fn none_is_missing(node: Node, end: Int, code: Int) {
  require 0 <= code < end, codes_below(node, end) == end
  decreases end
  claim has_code(node, code)

  if code < end - 1 { none_is_missing(node, end - 1, code) }
}

pub proof fn count_is_exact(node: Node, end: Int) {
  require end > node.last
  claim codes_below(node, end) == node.value_count

  none_from(node, node.last + 1, end)
  if node.form is :number(range) {
    count_pieces(node, range, range.by_code.size - 1, node.last + 1)
  }

  if node.form is :record(fields) {
    prove every field in fields {
      codes_below(field.node, 1 << field.node.bits) == field.node.value_count
    } by {
      count_is_exact(field.node, 1 << field.node.bits)
    }

    count_fields(node, fields, fields.size)
    count_record(node, fields, 1 << node.bits)
  }

  if node.form is :choice(choice) {
    prove every at in 0..choice.cases.size {
      case = choice.cases.value_at(at)
      codes_below(case.node, node.last + 1 - case.offset) == case.node.value_count
    } by {
      case = choice.cases.value_at(at)
      own_end = node.last + 1 - case.offset
      count_is_exact(case.node, own_end + case.node.last + 1)

      // Any of its span that's past the choice's is only holes.
      prove every code in own_end..own_end + case.node.last + 1 {
        not has_code(case.node, code)
      } by {
        if has_code(case.node, code) { case_code_fits(node, choice, choice.cases.key_at(at), code) }
      }

      none_from(case.node, own_end, own_end + case.node.last + 1)
    }

    count_choice(node, choice, node.last + 1)
    count_cases(choice, choice.cases.size, node.last + 1)
  }
}

proof fn none_from(node: Node, from: Int, end: Int) {
  require 0 <= from <= end, every code in from..end { not has_code(node, code) }
  decreases end
  claim codes_below(node, end) == codes_below(node, from)

  if end > from { none_from(node, from, end - 1) }
}

// A range's count is a sum, since its pieces follow one another.
proof fn count_pieces(node: Node, range: Range, at: Int, end: Int) {
  require node.form is :number(own) and identical(own, range), 0 <= at < range.by_code.size

  spec piece = range.by_code[at]

  require 0 <= end <= piece.last + 1, at == 0 or end > range.by_code[at - 1].last
  decreases (at, end)

  claim codes_below(node, end) == count_of(range.by_code[..at]) + max(end - piece.start, 0)

  if at > 0 and end == range.by_code[at - 1].last + 1 {
    count_pieces(node, range, at - 1, end)
  } else if end > 0 {
    count_pieces(node, range, at, end - 1)
    code_is_in_piece(range, at, end - 1)
  }
}

// A record's count is a product, since each code of a field repeats all that's below it.

spec fn first_fields_have(fields: [Field], count: Int, code: Int) -> Bool {
  require 0 <= count <= fields.size

  every at in 0..count { has_code(fields[at].node, field_code(fields[at], code)) }
}

spec fn field_codes_below(fields: [Field], count: Int, end: Int) -> Int {
  require 0 <= count <= fields.size
  decreases max(end, 0)

  if end <= 0 { return 0 }
  field_codes_below(fields, count, end - 1) + Int(first_fields_have(fields, count, end - 1))
}

proof fn count_record(node: Node, fields: [Field], end: Int) {
  require has_fields(node, fields), 0 <= end <= 1 << node.bits
  decreases end
  claim codes_below(node, end) == field_codes_below(fields, fields.size, end)

  if end > 0 {
    count_record(node, fields, end - 1)
    if first_fields_have(fields, fields.size, end - 1) { is_in_record_span(node, fields, end - 1) }
  }
}

proof fn count_fields(node: Node, fields: [Field], count: Int) {
  require has_fields(node, fields), 0 <= count <= fields.size
  require every field in fields {
    codes_below(field.node, 1 << field.node.bits) == field.node.value_count
  }

  decreases count
  claim field_codes_below(fields, count, 1 << bits_below(fields, count))
    == product_of_counts(fields[..count])

  if count > 0 {
    at = count - 1
    count_fields(node, fields, at)
    count_rows(node, fields, at, 1 << fields[at].node.bits)
  }
}

// A row is the codes in which the field at `at` has one pattern.
proof fn count_rows(node: Node, fields: [Field], at: Int, rows: Int) {
  require has_fields(node, fields), 0 <= at < fields.size, 0 <= rows <= 1 << fields[at].node.bits
  decreases rows

  spec width = 1 << bits_below(fields, at)

  claim field_codes_below(fields, at + 1, rows * width)
    == codes_below(fields[at].node, rows) * field_codes_below(fields, at, width)

  if rows > 0 {
    count_rows(node, fields, at, rows - 1)
    count_row(node, fields, at, rows - 1, width)
  }
}

proof fn count_row(node: Node, fields: [Field], at: Int, row: Int, end: Int) {
  require has_fields(node, fields), 0 <= at < fields.size, 0 <= row < 1 << fields[at].node.bits
  require 0 <= end <= 1 << bits_below(fields, at)
  decreases end

  spec start = row * (1 << bits_below(fields, at))

  claim field_codes_below(fields, at + 1, start + end) - field_codes_below(fields, at + 1, start)
    == if has_code(fields[at].node, row) { field_codes_below(fields, at, end) } else { 0 }

  if end > 0 {
    count_row(node, fields, at, row, end - 1)
    stack_code(node, fields, at, end - 1, row)
    prove start == row << fields[at].shift
  }
}

// A choice's count is a sum, since no two cases share a code.

spec fn case_codes_below(choice: Choice, count: Int, end: Int) -> Int {
  require 0 <= count <= choice.cases.size
  decreases count

  if count == 0 { return 0 }
  case = choice.cases.value_at(count - 1)
  case_codes_below(choice, count - 1, end) + codes_below(case.node, end - case.offset)
}

proof fn count_cases(choice: Choice, count: Int, end: Int) {
  require 0 <= count <= choice.cases.size
  require every at in 0..count {
    case = choice.cases.value_at(at)
    codes_below(case.node, end - case.offset) == case.node.value_count
  }

  decreases count
  claim case_codes_below(choice, count, end) == sum_of_counts(choice, count)

  if count > 0 { count_cases(choice, count - 1, end) }
}

proof fn count_choice(node: Node, choice: Choice, end: Int) {
  require has_cases(node, choice), 0 <= end
  decreases end
  claim codes_below(node, end) == case_codes_below(choice, choice.cases.size, end)

  count_code(node, choice, choice.cases.size, end - 1)
  if end > 0 { count_choice(node, choice, end - 1) }
}

proof fn count_code(node: Node, choice: Choice, count: Int, code: Int) {
  require has_cases(node, choice), 0 <= count <= choice.cases.size
  decreases count
  claim if code < 0 { case_codes_below(choice, count, code + 1) == 0 }
  claim case_codes_below(choice, count, code + 1) - case_codes_below(choice, count, code)
    == Int(any at in 0..count { case_has(choice, at, code) })

  if count > 0 {
    count_code(node, choice, count - 1, code)
    if case_has(choice, count - 1, code) {
      prove every at in 0..count - 1 { not case_has(choice, at, code) } by {
        one_case_per_code(node, choice, code, at, count - 1)
      }
    }
  }
}
