// Decides where each part of a shape goes.

import ./choices
import ./nodes { Field, Node, low_mask, word_bits }
import ./ranges { Range }
import ./shapes { Shape, Trail, Value, are_legal, has_shape, is_legal, message_at }
import ./proofs/meaning { has_all_parts, has_one_part, has_value, is_plan_of }
import ./proofs/separate_tags {
  bits_for, bits_with_separate_tags, cases_fit, fields_add_up, widest_bits,
}
import ./proofs/soundness { has_distinct_names, is_record, product_of_counts, stack_field }

pub type ShapeProblem = empty_range | no_cases | repeated_name(Text) | too_wide

// Says why a shape has no layout, and which part of it is at fault.
pub data ShapeError { trail: Trail = [], problem: ShapeProblem }

pub ShapeError is Shown {
  fn text(self) -> Text {
    message_at(@trail, match @problem {
      :empty_range => "the range ends before it starts"
      :no_cases => "the choice has no cases"
      :repeated_name(name) => "the name {name} is used twice"
      :too_wide => "it needs more than {word_bits} bits"
    })
  }
}

// `is_in_choice` says that another case may want the codes above this shape's last.
pub fn plan(shape: Shape, is_in_choice: Bool = false) -> Node fails ShapeError {
  claim if succeeds { is_legal(shape) }
  claim if is_legal(shape) { succeeds or fails ShapeError { problem: :too_wide, .. } }
  claim if succeeds { is_plan_of(result, shape) }
  claim if succeeds { result.bits <= bits_with_separate_tags(shape) }
  claim if fails ShapeError { problem: :too_wide, .. } {
    bits_with_separate_tags(shape) > word_bits
  }

  match shape {
    :range(low, high) => plan_range(low, high)
    :record(fields) => {
      var parts = plan_parts(fields, is_in_choice)
      proof fields_add_up(fields, parts)
      prove every value: Value { has_all_parts(value, parts) == has_shape(value, shape) }
      if is_in_choice { move_roomiest_last(edit parts) }
      plan_record(parts)
    }
    :choice(cases) => {
      parts = plan_parts(cases, is_in_choice: true)
      proof cases_fit(parts, widest_bits(cases), bits_for(cases.size))
      plan_choice(parts)
    }
  }
}

fn plan_parts(parts: [(Text, Shape)], is_in_choice: Bool) -> List<(Text, Node)> fails ShapeError {
  claim if succeeds { are_legal(parts) }
  claim if are_legal(parts) { succeeds or fails ShapeError { problem: :too_wide, .. } }
  claim if succeeds {
    result.size == parts.size
      and every at in 0..parts.size { result[at].1.bits <= bits_with_separate_tags(parts[at].1) }
  }

  claim if succeeds {
    has_distinct_names(result) and every at in 0..parts.size {
      result[at].0 == parts[at].0 and is_plan_of(result[at].1, parts[at].1)
    }
  }

  claim if fails ShapeError { problem: :too_wide, .. } {
    any at in 0..parts.size { bits_with_separate_tags(parts[at].1) > word_bits }
  }

  var names = Set<Text>(), planned = List<(Text, Node)>()
  for (name, shape) in parts {
    invariant has_distinct_names(planned) and every part in planned { names.has(part.0) }
    invariant every seen in names {
      any at in 0..planned.size { parts[at].0 == seen }
    }

    if names.has(name) { fail ShapeError { problem: :repeated_name(name) } }
    names.add(name)
    node = plan(shape, is_in_choice) catch e { fail ShapeError { ..e, trail: [name] + e.trail } }
    planned.push((name, node))
  }

  planned
}

fn plan_range(low: Int, high: Int) -> Node fails ShapeError {
  claim if succeeds { result.bits <= bits_for(high - low + 1) }
  claim never fails ShapeError { problem: :too_wide, .. }

  if high < low { fail ShapeError { problem: :empty_range } }

  Node.of_range(Range(low, high))
}

// Only the top field's spare codes form one stretch at the end of a record's, so the field that
// leaves the largest share of its patterns should go there. In a tie, the later field wins.
fn move_roomiest_last(edit parts: List<(Text, Node)>) {
  claim parts.sum(((_, node)) => node.bits) == (old parts).sum(((_, node)) => node.bits)
  claim if has_distinct_names(old parts) { has_distinct_names(parts) }
  claim every value: Value {
    has_all_parts(value, parts) == has_all_parts(value, old parts)
  }

  least = parts.map(((_, node)) => fullness(node)).min() else return
  if parts.find_last_where(((_, node)) => fullness(node) == least) is some(roomiest) {
    parts.push(parts.remove(roomiest))
  }
}

// The share of its patterns that a node spans, out of 2^64.
fn fullness(node: Node) -> i128 { node.span() << (word_bits - node.bits) }

// Stacks the fields from the lowest bit up.
pub fn plan_record(take parts: List<(Text, Node)>) -> Node fails ShapeError {
  proved require has_distinct_names(parts)

  spec total = (old parts).sum(((_, node)) => node.bits)

  claim if succeeds { result.bits == total } else { total > word_bits }
  claim if succeeds {
    every value: Value { has_value(result, value) == has_all_parts(value, parts) }
  }

  if parts.sum(((_, node)) => node.bits) > word_bits { fail ShapeError { problem: :too_wide } }

  var fields = List<Field>(), bits = 0, last: u64 = 0, value_count: i128 = 1
  for done, (name, node) in take parts {
    invariant fields.size == done and is_record(fields, bits, last) and last < 1 << bits
    invariant every at in 0..done {
      fields[at].name == (old parts)[at].0 and identical(fields[at].node, (old parts)[at].1)
    }

    // A field of no bits stays at 0, since the word may be full, with no bit 64 to put it at.
    shift = if node.bits == 0 { 0 } else { bits }
    spec below = fields
    spec last_below = last
    if node.bits > 0 { last = (node.last << shift) | low_mask(shift) }
    prove if node.bits > 0 { last + 1 == (node.last + 1) << shift }
    bits += node.bits
    value_count *= node.value_count
    fields.push(Field { name, shift, mask: low_mask(node.bits), node })
    proof stack_field(below, fields, last_below, last)
  }

  Node.of_record(bits, last, value_count, fields)
}

fn plan_choice(take parts: List<(Text, Node)>) -> Node fails ShapeError {
  proved require has_distinct_names(parts)

  if parts.is_empty() { fail ShapeError { problem: :no_cases } }

  choices.place_cases(parts) else fail ShapeError { problem: :too_wide }
}
