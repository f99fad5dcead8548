// Which value each code stands for, and why codes and values pair off one to one. The codec, the
// accessors and the comparison of releases are each proved against this. Nothing here is compiled.

import ./records { fields_make_code }
import ./soundness { case_has, field_code, has_cases, has_code, tile }
import ../nodes { Choice, Field, Node, Run }
import ../ranges { one_code_per_number }
import ../shapes { Shape, Value, has_shape, is_same }

// Says whether the code stands for this value.
pub spec fn means(node: Node, code: Int, value: Value) -> Bool {
  0 <= code <= node.last and match node.form {
    :number(range) => value is :number(number) and range.number_of(code) == number
    :record(fields) => value is :fields(given)
      and has_only(given, fields)
      and every field in fields {
        given.get(field.name) is some(part) and means(field.node, field_code(field, code), part)
      }
    :choice(choice) => value is :case(name, payload)
      and choice.cases.get(name) is some(case)
      and means(case.node, code - case.offset, payload)
  }
}

// Says whether the node has this value, wherever its parts are placed.
pub spec fn has_value(node: Node, value: Value) -> Bool {
  match node.form {
    :number(range) => value is :number(number) and range.low <= number <= range.high
    :record(fields) => value is :fields(given)
      and has_only(given, fields)
      and every field in fields {
        given.get(field.name) is some(part) and has_value(field.node, part)
      }
    :choice(choice) => value is :case(name, payload)
      and choice.cases.get(name) is some(case)
      and has_value(case.node, payload)
  }
}

pub spec fn has_only(given: Map<Text, Value>, fields: [Field]) -> Bool {
  every name, _ in given {
    any field in fields { field.name == name }
  }
}

// The node has the shape's values, and no others.
pub spec fn is_plan_of(node: Node, shape: Shape) -> Bool {
  every value: Value { has_value(node, value) == has_shape(value, shape) }
}

// The values of a record or a choice whose parts are planned, but not yet placed.

pub spec fn has_all_parts(value: Value, parts: [(Text, Node)]) -> Bool {
  value is :fields(given)
    and (every name, _ in given {
      any part in parts { part.0 == name }
    })
    and every part in parts {
      given.get(part.0) is some(field) and has_value(part.1, field)
    }
}

pub spec fn has_one_part(value: Value, parts: [(Text, Node)]) -> Bool {
  value is :case(name, payload)
    and any part in parts { part.0 == name and has_value(part.1, payload) }
}

pub proof fn has_what_it_means(node: Node, code: Int, value: Value) {
  require means(node, code, value)
  claim has_code(node, code) and has_value(node, value)

  if node.form is :record(fields) and value is :fields(given) {
    prove every field in fields {
      has_code(field.node, field_code(field, code)) and has_value(field.node, given[field.name])
    } by {
      has_what_it_means(field.node, field_code(field, code), given[field.name])
    }
  }

  if node.form is :choice(choice) and value is :case(name, payload) {
    case = choice.cases[name]
    has_what_it_means(case.node, code - case.offset, payload)
  }
}

// A valid code of a case is in its choice's span, even if the case's own span isn't.
pub proof fn case_code_fits(node: Node, choice: Choice, name: Str, code: Int) {
  require has_cases(node, choice),
    choice.cases.get(name) is some(case) and has_code(case.node, code)
  claim choice.cases[name].offset + code <= node.last
}

pub proof fn some_run_has(runs: [Run], end: Int, code: Int) {
  require tile(runs, end), 0 <= code < end
  claim any run in runs { run.start <= code <= run.last }

  top = runs[runs.size - 1]
  if code < top.start { some_run_has(runs[..runs.size - 1], top.start, code) }
}

pub proof fn one_case_per_code(node: Node, choice: Choice, code: Int, a: Int, b: Int) {
  require has_cases(node, choice), case_has(choice, a, code), case_has(choice, b, code)
  claim a == b

  some_run_has(choice.runs, node.last + 1, code)
}

// The code is in one of the runs of the case at this position.
pub spec fn is_owner(choice: Choice, position: Int, code: Int) -> Bool {
  any run in choice.runs { run.position == position and run.start <= code <= run.last }
}

pub proof fn owner_has_code(node: Node, choice: Choice, position: Int, code: Int) {
  require has_cases(node, choice), case_has(choice, position, code)
  claim every other in 0..choice.cases.size { is_owner(choice, other, code) == (other == position) }

  some_run_has(choice.runs, node.last + 1, code)
}

pub proof fn case_decides_name(node: Node, choice: Choice, position: Int, code: Int, value: Value) {
  require has_cases(node, choice), case_has(choice, position, code), means(node, code, value)
  claim value is :case(name, _) and choice.cases.position(name) == position

  if value is :case(name, payload) {
    case = choice.cases[name]
    has_what_it_means(case.node, code - case.offset, payload)
    one_case_per_code(node, choice, code, position, choice.cases.position(name) else 0)
  }
}

pub proof fn zero_is_a_code(node: Node) {
  claim has_code(node, 0)

  if node.form is :record(fields) {
    prove every field in fields { has_code(field.node, field_code(field, 0)) } by {
      zero_is_a_code(field.node)
    }
  }

  if node.form is :choice(choice) {
    zero_is_a_code(choice.cases.value_at(choice.runs[0].position).node)
  }
}

pub proof fn one_value_per_code(node: Node, code: Int, a: Value, b: Value) {
  require means(node, code, a), means(node, code, b)
  claim is_same(a, b)

  if node.form is :record(fields) and a is :fields(a_parts) and b is :fields(b_parts) {
    prove every field in fields { is_same(a_parts[field.name], b_parts[field.name]) } by {
      one_value_per_code(
        field.node,
        field_code(field, code),
        a_parts[field.name],
        b_parts[field.name],
      )
    }
  }

  if node.form is :choice(choice)
      and a is :case(a_name, a_payload)
      and b is :case(b_name, b_payload) {
    a_case = choice.cases[a_name]
    has_what_it_means(a_case.node, code - a_case.offset, a_payload)
    one_case_per_code(
      node,
      choice,
      code,
      choice.cases.position(a_name) else 0,
      choice.cases.position(b_name) else 0,
    )
    one_value_per_code(a_case.node, code - a_case.offset, a_payload, b_payload)
  }
}

pub proof fn one_code_per_value(node: Node, a: Int, b: Int, value: Value) {
  require means(node, a, value), means(node, b, value)
  claim a == b

  if node.form is :number(range) { one_code_per_number(range, a, b) }
  if node.form is :record(fields) and value is :fields(given) {
    prove every field in fields { field_code(field, a) == field_code(field, b) } by {
      one_code_per_value(field.node, field_code(field, a), field_code(field, b), given[field.name])
    }

    fields_make_code(node, fields, a, b)
  }

  if node.form is :choice(choice) and value is :case(name, payload) {
    case = choice.cases[name]
    one_code_per_value(case.node, a - case.offset, b - case.offset, payload)
  }
}
