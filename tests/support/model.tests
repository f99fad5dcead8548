// A slow, plain account of shapes that knows nothing of layouts.

import sparetags { Shape, Value }

// Lists every value of a small shape, once.
pub fn all_values(shape: Shape) -> List<Value> {
  match shape {
    :range(low, high) => List.filled_by(high - low + 1, step => Value.number(low + step))
    :choice(cases) => cases.flat_map(((name, payload)) => {
      all_values(payload).map(value => Value.case(name, value))
    })
    :record(fields) => {
      var records: List<Map<Text, Value>> = [Map()]
      for (name, field) in fields {
        values = all_values(field)
        records = records.flat_map(start => values.map(value => with_field(start, name, value)))
      }

      records.map(record => Value.fields(record))
    }
  }
}

fn with_field(take record: Map<Text, Value>, name: Text, value: Value) -> Map<Text, Value> {
  record[name] = value
  record
}

// The fewest bits that have this many patterns.
pub fn bits_for(count: i128) -> Int {
  var bits = 0
  while (i128(1) << bits) < count { bits += 1 }
  bits
}

// The size of a shape if every choice has a tag beside its widest payload.
pub fn bits_with_separate_tags(shape: Shape) -> Int {
  match shape {
    :range(low, high) => bits_for(i128(high) - low + 1)
    :record(fields) => fields.sum(((_, field)) => bits_with_separate_tags(field))
    :choice(cases) => {
      widest = cases.map(((_, payload)) => bits_with_separate_tags(payload)).max() else 0
      bits_for(cases.size) + widest
    }
  }
}

// The plain version of the accessors, which works on unpacked values.

// The part of a value at the end of a trail, or none if the value is in another case.
pub fn part_at(value: Value, trail: [Str]) -> Value? {
  [name, ..] = trail else return value
  match value {
    :fields(fields) => part_at(try fields.get(name), trail[1..])
    :case(chosen, payload) if chosen == name => part_at(payload, trail[1..])
    else => none
  }
}

pub fn replacing(value: Value, trail: [Str], part: Value) -> Value {
  [name, ..] = trail else return part
  match value {
    :fields(fields) => :fields(with_field(fields, name, replacing(fields[name], trail[1..], part)))
    :case(chosen, payload) => :case(chosen, replacing(payload, trail[1..], part))
    :number(_) => panic("a number has no parts")
  }
}
