// Checks a layout against a shape. The planner is proved to need no such checks, but a layout
// that's grown or loaded has them made on every call.

import ./meaning { is_plan_of }
import ./nodes { Node }
import ./separate_tags { bits_for, bits_with_separate_tags, total_bits, widest_bits }
import ./shapes { Shape, is_legal }

pub fn shape_of(node: Node) -> Shape {
  claim is_legal(result) and is_plan_of(node, result)

  match node.form {
    :number(range) => :range(range.low, range.high)
    :record(fields) => :record(fields.map(field => (field.name, shape_of(field.node))))
    :choice(choice) => :choice(choice.cases.map((name, case) => (name, shape_of(case.node))))
  }
}

pub fn is_as_narrow_as_tags(node: Node, shape: Shape) -> Bool {
  claim result == (node.bits <= bits_with_separate_tags(shape))

  node.bits <= tagged_bits(shape)
}

fn tagged_bits(shape: Shape) -> Int {
  claim result == bits_with_separate_tags(shape)

  match shape {
    :range(low, high) => fewest_bits(i128(high) - low + 1)
    :record(fields) => {
      var total = 0
      for done, (_, field) in fields {
        invariant total == total_bits(fields[..done])

        total += tagged_bits(field)
      }

      total
    }
    :choice(cases) => {
      var widest = 0
      for done, (_, payload) in cases {
        invariant widest == widest_bits(cases[..done])

        widest = max(widest, tagged_bits(payload))
      }

      fewest_bits(cases.size) + widest
    }
  }
}

// The fewest bits that have this many patterns.
pub fn fewest_bits(count: i128) -> Int {
  claim result == bits_for(count)

  var bits = 0
  while (i128(1) << bits) < count { bits += 1 }
  bits
}
