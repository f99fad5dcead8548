// Says when codes of two layouts stand for the same value, without naming that value. Nothing here
// is compiled.

import ./meaning { has_what_it_means, means, one_case_per_code }
import ./records { fields_make_code }
import ./soundness { case_has, field_code, has_cases, has_code }
import ./trails { field_named }
import ../nodes { Choice, Node }
import ../ranges { one_code_per_number }
import ../shapes { Value, is_same }

pub spec fn alike(a: Node, a_code: Int, b: Node, b_code: Int) -> Bool {
  0 <= a_code <= a.last and 0 <= b_code <= b.last and match a.form {
    :number(a_range) => b.form is :number(b_range)
      and a_range.number_of(a_code) is some(number)
      and b_range.number_of(b_code) == number
    :record(a_fields) => b.form is :record(b_fields)
      and (every field in b_fields { field_named(a_fields, field.name) is not none })
      and every field in a_fields {
        field_named(b_fields, field.name) is some(at)
          and alike(
            field.node,
            field_code(field, a_code),
            b_fields[at].node,
            field_code(b_fields[at], b_code),
          )
      }
    :choice(a_choice) => b.form is :choice(b_choice) and any at in 0..a_choice.cases.size {
      b_choice.cases.get(a_choice.cases.key_at(at)) is some(b_case)
        and alike(
          a_choice.cases.value_at(at).node,
          a_code - a_choice.cases.value_at(at).offset,
          b_case.node,
          b_code - b_case.offset,
        )
    }
  }
}

pub proof fn same_values_are_alike(
  a: Node,
  a_code: Int,
  a_value: Value,
  b: Node,
  b_code: Int,
  b_value: Value,
) {
  require means(a, a_code, a_value), means(b, b_code, b_value), is_same(a_value, b_value)
  claim alike(a, a_code, b, b_code)

  if a.form is :record(a_fields)
      and b.form is :record(b_fields)
      and a_value is :fields(a_parts)
      and b_value is :fields(b_parts) {
    prove every field in a_fields {
      field_named(b_fields, field.name) is some(at)
        and alike(
          field.node,
          field_code(field, a_code),
          b_fields[at].node,
          field_code(b_fields[at], b_code),
        )
    } by {
      other = b_fields[field_named(b_fields, field.name) else 0]
      same_values_are_alike(
        field.node,
        field_code(field, a_code),
        a_parts[field.name],
        other.node,
        field_code(other, b_code),
        b_parts[field.name],
      )
    }
  }

  if a.form is :choice(a_choice)
      and b.form is :choice(b_choice)
      and a_value is :case(name, a_payload)
      and b_value is :case(_, b_payload) {
    a_case = a_choice.cases.value_at(a_choice.cases.position(name) else 0)
    b_case = b_choice.cases[name]
    same_values_are_alike(
      a_case.node,
      a_code - a_case.offset,
      a_payload,
      b_case.node,
      b_code - b_case.offset,
      b_payload,
    )
  }
}

proof fn alike_has_code(a: Node, a_code: Int, b: Node, b_code: Int) {
  require alike(a, a_code, b, b_code)
  claim has_code(a, a_code)

  if a.form is :record(a_fields) and b.form is :record(b_fields) {
    prove every field in a_fields { has_code(field.node, field_code(field, a_code)) } by {
      other = b_fields[field_named(b_fields, field.name) else 0]
      alike_has_code(field.node, field_code(field, a_code), other.node, field_code(other, b_code))
    }
  }

  if a.form is :choice(a_choice) and b.form is :choice(b_choice) {
    prove every at in 0..a_choice.cases.size {
      if alike_in_case(a_choice, at, a_code, b_choice, b_code) { case_has(a_choice, at, a_code) }
    } by {
      a_case = a_choice.cases.value_at(at)
      b_case = b_choice.cases[a_choice.cases.key_at(at)]
      alike_has_code(a_case.node, a_code - a_case.offset, b_case.node, b_code - b_case.offset)
    }
  }
}

pub proof fn other_has_code(a: Node, a_code: Int, b: Node, b_code: Int) {
  require alike(a, a_code, b, b_code)
  claim has_code(b, b_code)

  if a.form is :record(a_fields) and b.form is :record(b_fields) {
    prove every other in b_fields { has_code(other.node, field_code(other, b_code)) } by {
      field = a_fields[field_named(a_fields, other.name) else 0]
      other_has_code(field.node, field_code(field, a_code), other.node, field_code(other, b_code))
    }
  }

  if a.form is :choice(a_choice) and b.form is :choice(b_choice) {
    prove every at in 0..a_choice.cases.size {
      if alike_in_case(a_choice, at, a_code, b_choice, b_code) { has_code(b, b_code) }
    } by {
      a_case = a_choice.cases.value_at(at)
      b_case = b_choice.cases[a_choice.cases.key_at(at)]
      other_has_code(a_case.node, a_code - a_case.offset, b_case.node, b_code - b_case.offset)
    }
  }
}

pub spec fn alike_in_case(a: Choice, position: Int, a_code: Int, b: Choice, b_code: Int) -> Bool {
  0 <= position < a.cases.size
    and b.cases.get(a.cases.key_at(position)) is some(b_case)
    and alike(
      a.cases.value_at(position).node,
      a_code - a.cases.value_at(position).offset,
      b_case.node,
      b_code - b_case.offset,
    )
}

// It's in the case that has the code that they're alike.
pub proof fn case_is_alike(
  a: Node,
  a_choice: Choice,
  position: Int,
  a_code: Int,
  b: Node,
  b_code: Int,
) {
  require has_cases(a, a_choice), case_has(a_choice, position, a_code), alike(a, a_code, b, b_code)
  claim b.form is :choice(b_choice) and alike_in_case(a_choice, position, a_code, b_choice, b_code)

  if b.form is :choice(b_choice) {
    prove every at in 0..a_choice.cases.size {
      if alike_in_case(a_choice, at, a_code, b_choice, b_code) { at == position }
    } by {
      a_case = a_choice.cases.value_at(at)
      b_case = b_choice.cases[a_choice.cases.key_at(at)]
      alike_has_code(a_case.node, a_code - a_case.offset, b_case.node, b_code - b_case.offset)
      one_case_per_code(a, a_choice, a_code, at, position)
    }
  }
}

pub proof fn alike_keeps_meaning(a: Node, a_code: Int, b: Node, b_code: Int, value: Value) {
  require alike(a, a_code, b, b_code), means(a, a_code, value)
  claim means(b, b_code, value)

  if a.form is :record(a_fields) and b.form is :record(b_fields) and value is :fields(parts) {
    prove every other in b_fields {
      parts.get(other.name) is some(part) and means(other.node, field_code(other, b_code), part)
    } by {
      field = a_fields[field_named(a_fields, other.name) else 0]
      alike_keeps_meaning(
        field.node,
        field_code(field, a_code),
        other.node,
        field_code(other, b_code),
        parts[field.name],
      )
    }
  }

  if a.form is :choice(a_choice) and b.form is :choice(b_choice) and value is :case(name, payload) {
    position = a_choice.cases.position(name) else 0
    a_case = a_choice.cases.value_at(position)
    has_what_it_means(a_case.node, a_code - a_case.offset, payload)
    case_is_alike(a, a_choice, position, a_code, b, b_code)
    b_case = b_choice.cases[name]
    alike_keeps_meaning(
      a_case.node,
      a_code - a_case.offset,
      b_case.node,
      b_code - b_case.offset,
      payload,
    )
  }
}

pub proof fn one_code_is_alike(a: Node, a_code: Int, b: Node, first: Int, second: Int) {
  require alike(a, a_code, b, first), alike(a, a_code, b, second)
  claim first == second

  if b.form is :number(range) { one_code_per_number(range, first, second) }
  if a.form is :record(a_fields) and b.form is :record(b_fields) {
    prove every other in b_fields { field_code(other, first) == field_code(other, second) } by {
      field = a_fields[field_named(a_fields, other.name) else 0]
      one_code_is_alike(
        field.node,
        field_code(field, a_code),
        other.node,
        field_code(other, first),
        field_code(other, second),
      )
    }

    fields_make_code(b, b_fields, first, second)
  }

  if a.form is :choice(a_choice) and b.form is :choice(b_choice) {
    alike_has_code(a, a_code, b, first)
    prove every at in 0..a_choice.cases.size {
      if case_has(a_choice, at, a_code) { first == second }
    } by {
      case_is_alike(a, a_choice, at, a_code, b, first)
      case_is_alike(a, a_choice, at, a_code, b, second)
      a_case = a_choice.cases.value_at(at)
      b_case = b_choice.cases[a_choice.cases.key_at(at)]
      one_code_is_alike(
        a_case.node,
        a_code - a_case.offset,
        b_case.node,
        first - b_case.offset,
        second - b_case.offset,
      )
    }
  }
}
