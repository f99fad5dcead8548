// Why a write is one addition: a part's code counts in the whole word at its own shift, and never
// carries into another's bits. Nothing here is compiled.

import ./meaning { case_decides_name, is_owner, means, one_value_per_code, owner_has_code }
import ./records { is_in_record_span, is_replacement, replace_field, shifts_compose }
import ./soundness { case_has, field_code, has_cases, has_code, has_fields }
import ./trails { code_at, field_named, node_at, shift_at }
import ../nodes { Choice, Field, Node }
import ../shapes { Value, is_same }

// The two values are in the same cases along the trail, and all that's off it is the same.
pub spec fn differ_only_at(before: Value, after: Value, trail: [Str]) -> Bool {
  decreases trail.size

  if trail.size == 0 { return true }
  match before {
    :number(_) => false
    :fields(parts) => after is :fields(others)
      and (every name, _ in others { parts.has(name) })
      and every name, part in parts {
        others.get(name) is some(other)
          and if name == trail[0] {
            differ_only_at(part, other, trail[1..])
          } else {
            is_same(part, other)
          }
      }
    :case(name, payload) => after is :case(chosen, other)
      and chosen == name
      and name == trail[0]
      and differ_only_at(payload, other, trail[1..])
  }
}

// The code is valid and has the part, and `part` is another valid code for it.
pub spec fn can_write(node: Node, code: Int, trail: [Str], part: Int) -> Bool {
  has_code(node, code)
    and code_at(node, code, trail) is not none
    and node_at(node, trail) is some(end)
    and has_code(end, part)
}

pub spec fn written(node: Node, code: Int, trail: [Str], part: Int) -> Int {
  code + ((part - (code_at(node, code, trail) else part)) << shift_at(node, trail))
}

pub proof fn write_is_valid(node: Node, code: Int, trail: [Str], part: Int) {
  require can_write(node, code, trail, part)
  decreases trail.size

  spec after = written(node, code, trail, part)

  claim has_code(node, after) and code_at(node, after, trail) == part

  if trail.size == 0 { return }
  if node.form is :record(fields) and field_named(fields, trail[0]) is some(at) {
    field = fields[at]
    write_is_valid(field.node, field_code(field, code), trail[1..], part)
    write_in_field(node, fields, at, code, trail, part)
    is_in_record_span(node, fields, after)
  }

  if node.form is :choice(choice) and choice.cases.position(trail[0]) is some(position) {
    case = choice.cases.value_at(position)
    write_in_case(node, choice, position, code, trail, part)
    write_is_valid(case.node, code - case.offset, trail[1..], part)
    owner_has_code(node, choice, position, after)
  }
}

pub proof fn write_changes_nothing_else(
  node: Node,
  code: Int,
  trail: [Str],
  part: Int,
  before: Value,
  after: Value,
) {
  require can_write(node, code, trail, part)
  require means(node, code, before), means(node, written(node, code, trail, part), after)
  decreases trail.size
  claim differ_only_at(before, after, trail)

  if trail.size == 0 { return }
  new_code = written(node, code, trail, part)
  if node.form is :record(fields)
      and field_named(fields, trail[0]) is some(at)
      and before is :fields(parts)
      and after is :fields(others) {
    field = fields[at]
    write_is_valid(field.node, field_code(field, code), trail[1..], part)
    write_in_field(node, fields, at, code, trail, part)
    write_changes_nothing_else(
      field.node,
      field_code(field, code),
      trail[1..],
      part,
      parts[field.name],
      others[field.name],
    )
    prove every index, other in fields {
      index == at or is_same(parts[other.name], others[other.name])
    } by {
      one_value_per_code(other.node, field_code(other, code), parts[other.name], others[other.name])
    }
  }

  if node.form is :choice(choice)
      and choice.cases.position(trail[0]) is some(position)
      and before is :case(name, payload)
      and after is :case(chosen, other) {
    case = choice.cases.value_at(position)
    write_in_case(node, choice, position, code, trail, part)
    write_is_valid(case.node, code - case.offset, trail[1..], part)
    case_decides_name(node, choice, position, code, before)
    case_decides_name(node, choice, position, new_code, after)
    write_changes_nothing_else(case.node, code - case.offset, trail[1..], part, payload, other)
  }
}

proof fn write_in_field(node: Node, fields: [Field], at: Int, code: Int, trail: [Str], part: Int) {
  require has_fields(node, fields), trail.size > 0, field_named(fields, trail[0]) == at
  require can_write(node, code, trail, part)

  spec field = fields[at]
  spec inner = written(field.node, field_code(field, code), trail[1..], part)

  require has_code(field.node, inner)

  claim is_replacement(node, fields, at, code, inner, written(node, code, trail, part))

  change = part - (code_at(node, code, trail) else part)
  shifts_compose(change, shift_at(field.node, trail[1..]), field.shift)
  replace_field(node, fields, at, code, inner)
}

proof fn write_in_case(
  node: Node,
  choice: Choice,
  position: Int,
  code: Int,
  trail: [Str],
  part: Int,
) {
  require has_cases(node, choice), trail.size > 0, choice.cases.position(trail[0]) == position
  require can_write(node, code, trail, part)

  spec case = choice.cases.value_at(position)

  claim can_write(case.node, code - case.offset, trail[1..], part)
  claim written(node, code, trail, part)
    == case.offset + written(case.node, code - case.offset, trail[1..], part)

  prove is_owner(choice, position, code) and case_has(choice, position, code)
}
