// What's at the end of a trail: in a value, in a layout and in a code. The accessors are proved
// against this. Nothing here is compiled.

import ./meaning { has_what_it_means, is_owner, means, owner_has_code }
import ./soundness { field_code, has_code, has_fields }
import ../nodes { Field, Node }
import ../shapes { Value }

// Returns none if the value is in another case, or has no such part.
pub spec fn part_at(value: Value, trail: [Str]) -> Value? {
  decreases trail.size

  if trail.size == 0 { return value }
  match value {
    :fields(parts) => part_at(try parts.get(trail[0]), trail[1..])
    :case(name, payload) if name == trail[0] => part_at(payload, trail[1..])
    else => none
  }
}

pub spec fn number_in(value: Value, trail: [Str]) -> Int? {
  if part_at(value, trail) is some(:number(number)) { number } else { none }
}

pub spec fn field_named(fields: [Field], name: Str) -> Int? {
  claim if result is some(at) {
    0 <= at < fields.size and fields[at].name == name
  } else {
    every field in fields { field.name != name }
  }

  fields.find_where(field => field.name == name)
}

// No other field of the record has its name.
pub proof fn field_is_found(node: Node, fields: [Field], at: Int) {
  require has_fields(node, fields), 0 <= at < fields.size
  claim field_named(fields, fields[at].name) == at
}

// The field or case with this name.
pub spec fn child_named(node: Node, name: Str) -> Node? {
  match node.form {
    :number(_) => none
    :record(fields) => fields[try field_named(fields, name)].node
    :choice(choice) => choice.cases.value_at(try choice.cases.position(name)).node
  }
}

// Its code. Returns none if the code is in another case's run, or past the node's span.
pub spec fn child_code(node: Node, code: Int, name: Str) -> Int? {
  if not 0 <= code <= node.last { return none }
  match node.form {
    :number(_) => none
    :record(fields) => field_code(fields[try field_named(fields, name)], code)
    :choice(choice) => {
      position = try choice.cases.position(name)
      if is_owner(choice, position, code) {
        code - choice.cases.value_at(position).offset
      } else {
        none
      }
    }
  }
}

pub spec fn child_shift(node: Node, name: Str) -> Int {
  claim result >= 0

  if node.form is :record(fields) and field_named(fields, name) is some(at) {
    fields[at].shift
  } else {
    0
  }
}

pub spec fn node_at(node: Node, trail: [Str]) -> Node? {
  decreases trail.size

  if trail.size == 0 { node } else { node_at(try child_named(node, trail[0]), trail[1..]) }
}

// Returns none unless the code is in the span of every node on the way, and in every case.
pub spec fn code_at(node: Node, code: Int, trail: [Str]) -> Int? {
  decreases trail.size

  claim if result is some(found) { node_at(node, trail) is some(end) and 0 <= found <= end.last }

  if not 0 <= code <= node.last { return none }
  if trail.size == 0 { return code }
  code_at(try child_named(node, trail[0]), try child_code(node, code, trail[0]), trail[1..])
}

// How many bits of other fields are below the part.
pub spec fn shift_at(node: Node, trail: [Str]) -> Int {
  decreases trail.size

  claim result >= 0

  if trail.size == 0 { return 0 }
  child = child_named(node, trail[0]) else return 0
  child_shift(node, trail[0]) + shift_at(child, trail[1..])
}

// A valid code has a part exactly if its value does, and that part's code stands for that value's.
pub proof fn code_at_means_part_at(node: Node, code: Int, value: Value, trail: [Str]) {
  require means(node, code, value)
  decreases trail.size
  claim (code_at(node, code, trail) is none) == (part_at(value, trail) is none)
  claim if code_at(node, code, trail) is some(found) {
    node_at(node, trail) is some(end)
      and part_at(value, trail) is some(part)
      and means(end, found, part)
  }

  if trail.size == 0 { return }
  if node.form is :record(fields)
      and value is :fields(parts)
      and field_named(fields, trail[0]) is some(at) {
    code_at_means_part_at(
      fields[at].node,
      field_code(fields[at], code),
      parts[trail[0]],
      trail[1..],
    )
  }

  if node.form is :choice(choice) and value is :case(name, payload) {
    position = choice.cases.position(name) else 0
    case = choice.cases.value_at(position)
    has_what_it_means(case.node, code - case.offset, payload)
    owner_has_code(node, choice, position, code)
    code_at_means_part_at(case.node, code - case.offset, payload, trail[1..])
  }
}

// The same steps, taken from the other end of the trail.
pub proof fn last_step(node: Node, code: Int, trail: [Str], name: Str) {
  decreases trail.size
  claim if node_at(node, trail) is some(parent) {
    identical(node_at(node, trail + [name]), child_named(parent, name))
  } else {
    node_at(node, trail + [name]) is none
  }

  claim if node_at(node, trail) is some(parent) and code_at(node, code, trail) is some(found) {
    code_at(node, code, trail + [name]) == code_at(parent, found, [name])
  } else {
    code_at(node, code, trail + [name]) is none
  }

  if trail.size > 0 and child_named(node, trail[0]) is some(child) {
    last_step(child, child_code(node, code, trail[0]) else 0, trail[1..], name)
  }
}

pub spec fn is_node_at(root: Node, trail: [Str], node: Node) -> Bool {
  node_at(root, trail) is some(end) and identical(node, end)
}

pub proof fn parts_are_valid(node: Node, code: Int, trail: [Str]) {
  require has_code(node, code)
  decreases trail.size
  claim if code_at(node, code, trail) is some(found) {
    node_at(node, trail) is some(end) and has_code(end, found)
  }

  if trail.size > 0
      and child_named(node, trail[0]) is some(child)
      and child_code(node, code, trail[0]) is some(inner) {
    parts_are_valid(child, inner, trail[1..])
  }
}
