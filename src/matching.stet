// Checks a layout against a shape. The planner is proved to need no such checks, but a layout
// that's grown or loaded has them made on every call.

import ./nodes { Choice, Field, Node }
import ./shape_sizes { tagged_bits }
import ./shapes { Shape, indexes_by_name, is_legal }
import ./proofs/meaning { is_plan_of }
import ./proofs/separate_tags { bits_with_separate_tags }

pub fn shape_of(node: Node) -> Shape {
  claim is_legal(result) and is_plan_of(node, result)

  match node.form {
    :number(range) => :range(range.low, range.high)
    :record(fields) => {
      var parts = List<(Text, Shape)>()
      for done, field in fields {
        invariant parts.size == done and every at in 0..done {
          parts[at].0 == fields[at].name
            and is_legal(parts[at].1)
            and is_plan_of(fields[at].node, parts[at].1)
        }

        parts.push((field.name, shape_of(field.node)))
      }

      :record(parts)
    }
    :choice(choice) => {
      var parts = List<(Text, Shape)>()
      for done in 0..choice.cases.size {
        invariant parts.size == done and every at in 0..done {
          parts[at].0 == choice.cases.key_at(at)
            and is_legal(parts[at].1)
            and is_plan_of(choice.cases.value_at(at).node, parts[at].1)
        }

        parts.push((choice.cases.key_at(done), shape_of(choice.cases.value_at(done).node)))
      }

      :choice(parts)
    }
  }
}

// Says whether the node has exactly the shape's values, with its cases in the same order.
pub fn describes(node: Node, shape: Shape) -> Bool {
  claim if result { is_plan_of(node, shape) }

  match node.form {
    :number(range) => shape is :range(low, high) and low == range.low and high == range.high
    :record(fields) => shape is :record(parts) and describe_fields(fields, parts)
    :choice(choice) => shape is :choice(parts) and describe_cases(choice, parts)
  }
}

fn describe_fields(fields: [Field], parts: [(Text, Shape)]) -> Bool {
  claim if result {
    (every field in fields {
      any part in parts { part.0 == field.name }
    })
      and every part in parts {
        any field in fields { field.name == part.0 and is_plan_of(field.node, part.1) }
      }
  }

  indexes = indexes_by_name(parts)
  var is_found = List.filled(parts.size, false)
  for done, field in fields {
    invariant every at in 0..done {
      any part in parts { part.0 == fields[at].name }
    }

    invariant every at in 0..parts.size {
      if is_found[at] {
        any found in fields {
          found.name == parts[at].0 and is_plan_of(found.node, parts[at].1)
        }
      }
    }

    index = indexes.get(field.name) else return false
    if parts[index].0 != field.name or not describes(field.node, parts[index].1) { return false }
    is_found[index] = true
  }

  not is_found.has(false)
}

fn describe_cases(choice: Choice, parts: [(Text, Shape)]) -> Bool {
  claim if result {
    choice.cases.size == parts.size and every at in 0..parts.size {
      choice.cases.key_at(at) == parts[at].0
        and is_plan_of(choice.cases.value_at(at).node, parts[at].1)
    }
  }

  if choice.cases.size != parts.size { return false }
  for at, (name, payload) in parts {
    if choice.cases.key_at(at) != name { return false }
    if not describes(choice.cases.value_at(at).node, payload) { return false }
  }

  true
}

pub fn is_as_narrow_as_tags(node: Node, shape: Shape) -> Bool {
  claim result == (node.bits <= bits_with_separate_tags(shape))

  node.bits <= tagged_bits(shape)
}
