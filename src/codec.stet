// Turns whole values into codes and back.

import ./nodes { Field, Node }
import ./shapes { Trail, Value, message_at }
import ./proofs/meaning { case_code_fits, has_only, has_value, has_what_it_means, means }
import ./proofs/records { is_in_record_span, or_is_sum, stack_code }
import ./proofs/soundness { bits_below, field_code, has_code, has_fields }

pub type ValueProblem = wrong_kind | out_of_range(Int) | missing_field(Text) | unknown_name(Text)

// Says why a value doesn't fit a shape, and where.
pub data ValueError { trail: Trail = [], problem: ValueProblem }

pub ValueError is Shown {
  fn text(self) -> Text {
    message_at(@trail, match @problem {
      :wrong_kind => "the shape has another kind of part here"
      :out_of_range(number) => "{number} is out of range"
      :missing_field(name) => "the field {name} is missing"
      :unknown_name(name) => "nothing is named {name}"
    })
  }
}

pub fn encode(node: Node, value: Value) -> u64 fails ValueError {
  claim succeeds == has_value(node, value)
  claim if succeeds { means(node, result, value) }

  match node.form {
    :number(range) if value is :number(number) => {
      if not range.has(number) { fail ValueError { problem: :out_of_range(number) } }

      range.code_for(number)
    }
    :record(fields) if value is :fields(given) => encode_record(node, fields, given)
    :choice(choice) if value is :case(name, payload) => {
      case = choice.cases.get(name) else fail ValueError { problem: :unknown_name(name) }
      code = encode_part(name, case.node, payload)

      // The sum fits, since the code is valid.
      proof has_what_it_means(case.node, code, payload)
      proof case_code_fits(node, choice, name, code)
      case.offset + code
    }
    else => fail ValueError { problem: :wrong_kind }
  }
}

fn encode_record(node: Node, fields: [Field], given: Map<Text, Value>) -> u64 fails ValueError {
  proved require has_fields(node, fields)
  claim succeeds == has_value(node, :fields(given))
  claim if succeeds { means(node, result, :fields(given)) }

  var code: u64 = 0
  for done, field in fields {
    invariant code < 1 << bits_below(fields, done)

    // Each field that's done keeps its code as the later ones are stacked above it.
    invariant every at in 0..done {
      given.get(fields[at].name) is some(part)
        and has_value(fields[at].node, part)
        and means(fields[at].node, field_code(fields[at], code), part)
    }

    value = given.get(field.name) else fail ValueError { problem: :missing_field(field.name) }
    part = encode_part(field.name, field.node, value)
    proof stack_code(node, fields, done, code, part)
    proof or_is_sum(code, part, field.shift)
    code |= part << field.shift
  }

  proof is_in_record_span(node, fields, code)

  // Every field was found, so only a larger map can hold one that would be lost.
  if given.size > fields.size {
    for name, _ in given {
      if not fields.any(field => field.name == name) {
        fail ValueError { problem: :unknown_name(name) }
      }
    }
  } else {
    proof no_room_for_more(fields, given)
  }

  code
}

proof fn no_room_for_more(fields: [Field], given: Map<Text, Value>) {
  require given.size <= fields.size, every field in fields { given.has(field.name) }
  require every j in 0..fields.size {
    every i in 0..j { fields[i].name != fields[j].name }
  }

  claim has_only(given, fields)

  pigeonhole(fields, field => field.name, given.keys())
}

fn encode_part(name: Text, node: Node, value: Value) -> u64 fails ValueError {
  claim succeeds == has_value(node, value)
  claim if succeeds { means(node, result, value) }

  encode(node, value) catch e { fail ValueError { ..e, trail: [name] + e.trail } }
}

pub fn decode(node: Node, code: u64) -> Value? {
  claim (result is not none) == has_code(node, code)
  claim if result is some(value) { means(node, code, value) }

  if code > node.last { return none }

  match node.form {
    :number(range) => :number(try range.number_at(code))
    :record(fields) => {
      var values = Map<Text, Value>()
      for done, field in fields {
        invariant has_only(values, fields)
        invariant every at in 0..done {
          has_code(fields[at].node, field_code(fields[at], code))
            and values.get(fields[at].name) is some(part)
            and means(fields[at].node, field_code(fields[at], code), part)
        }

        values[field.name] = try decode(field.node, field.code_in(code))
      }

      :fields(values)
    }
    :choice(choice) => {
      position = choice.position_of(code)
      case = choice.cases.value_at(position)
      :case(choice.cases.key_at(position), try decode(case.node, code - case.offset))
    }
  }
}
