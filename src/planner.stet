// Decides where each part of a shape goes.

import ./nodes { Field, Node, low_mask, number_code, word_bits }
import ./shapes { Shape, Trail, message_at }

pub type ShapeProblem = empty_range | repeated_name(Text) | too_wide

// Says why a shape has no layout, and which part of it is at fault.
pub data ShapeError { trail: Trail = [], problem: ShapeProblem }

pub ShapeError is Shown {
  fn text(self) -> Text {
    message_at(@trail, match @problem {
      :empty_range => "the range ends before it starts"
      :repeated_name(name) => "the name {name} is used twice"
      :too_wide => "it needs more than {word_bits} bits"
    })
  }
}

pub fn plan(shape: Shape) -> Node fails ShapeError {
  match shape {
    :range(low, high) => plan_range(low, high)
    :record(fields) => plan_record(plan_parts(fields))
  }
}

fn plan_parts(parts: [(Text, Shape)]) -> List<(Text, Node)> fails ShapeError {
  var names = Set<Text>(), planned = List<(Text, Node)>()
  for (name, shape) in parts {
    if names.has(name) { fail ShapeError { problem: :repeated_name(name) } }
    names.add(name)
    node = plan(shape) catch e { fail ShapeError { ..e, trail: [name] + e.trail } }
    planned.push((name, node))
  }

  planned
}

fn plan_range(low: Int, high: Int) -> Node fails ShapeError {
  if high < low { fail ShapeError { problem: :empty_range } }

  last = number_code(low, high)
  Node { bits: last.bit_width(), last, value_count: i128(last) + 1, form: :number(low) }
}

// Stacks the fields from the lowest bit up.
fn plan_record(take parts: List<(Text, Node)>) -> Node fails ShapeError {
  if parts.sum(((_, node)) => node.bits) > word_bits { fail ShapeError { problem: :too_wide } }

  var fields = List<Field>(), bits = 0, last: u64 = 0, value_count: i128 = 1
  for (name, node) in take parts {
    // A field of no bits stays at 0, since the word may be full, with no bit 64 to put it at.
    shift = if node.bits == 0 { 0 } else { bits }
    if node.bits > 0 { last = (node.last << shift) | low_mask(shift) }
    bits += node.bits
    value_count *= node.value_count
    fields.push(Field { name, shift, mask: low_mask(node.bits), node })
  }

  Node { bits, last, value_count, form: :record(fields) }
}
