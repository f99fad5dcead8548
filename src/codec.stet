// Turns whole values into codes and back.

import ./nodes { Field, Node, number_at, number_code }
import ./shapes { Trail, Value, message_at }

pub type ValueProblem = wrong_kind | out_of_range(Int) | missing_field(Text) | unknown_name(Text)

// Says why a value doesn't fit a shape, and where.
pub data ValueError { trail: Trail = [], problem: ValueProblem }

pub ValueError is Shown {
  fn text(self) -> Text {
    message_at(@trail, match @problem {
      :wrong_kind => "the shape has another kind of part here"
      :out_of_range(number) => "{number} is out of range"
      :missing_field(name) => "the field {name} is missing"
      :unknown_name(name) => "nothing is named {name}"
    })
  }
}

pub fn encode(node: Node, value: Value) -> u64 fails ValueError {
  match node.form {
    :number(low) if value is :number(number) => encode_number(low, node.last, number)
    :record(fields) if value is :fields(given) => encode_record(fields, given)
    :choice(choice) if value is :case(name, payload) => {
      case = choice.cases.get(name) else fail ValueError { problem: :unknown_name(name) }
      case.offset + encode_part(name, case.node, payload)
    }
    else => fail ValueError { problem: :wrong_kind }
  }
}

fn encode_number(low: Int, last: u64, number: Int) -> u64 fails ValueError {
  if number < low or number_code(low, number) > last {
    fail ValueError { problem: :out_of_range(number) }
  }

  number_code(low, number)
}

fn encode_record(fields: [Field], given: Map<Text, Value>) -> u64 fails ValueError {
  var code: u64 = 0
  for field in fields {
    value = given.get(field.name) else fail ValueError { problem: :missing_field(field.name) }
    code |= encode_part(field.name, field.node, value) << field.shift
  }

  // Every field was found, so only a larger map can hold one that would be lost.
  if given.size > fields.size {
    for name, _ in given {
      if not fields.any(field => field.name == name) {
        fail ValueError { problem: :unknown_name(name) }
      }
    }
  }

  code
}

fn encode_part(name: Text, node: Node, value: Value) -> u64 fails ValueError {
  encode(node, value) catch e { fail ValueError { ..e, trail: [name] + e.trail } }
}

pub fn decode(node: Node, code: u64) -> Value? {
  if code > node.last { return none }

  match node.form {
    :number(low) => :number(number_at(low, code))
    :record(fields) => {
      var values = Map<Text, Value>()
      for field in fields {
        values[field.name] = try decode(field.node, field.code_in(code))
      }

      :fields(values)
    }
    :choice(choice) => {
      position = choice.position_of(code)
      case = choice.cases.value_at(position)
      :case(choice.cases.key_at(position), try decode(case.node, code - case.offset))
    }
  }
}
