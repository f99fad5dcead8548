// What a user describes: shapes, and the values that have them.

import json

// A set of values. Nothing about a shape is checked until it's planned.
pub type Shape = range(Int, Int) | record(List<(Text, Shape)>) | choice(List<(Text, Shape)>)

// Two records are equal if their fields are, in any order.
pub type Value = number(Int) | fields(Map<Text, Value>) | case(Text, Value)

// Where each name is among a record's fields, or a choice's cases.
pub fn indexes_by_name(parts: [(Text, Shape)]) -> Map<Text, Int> {
  var indexes = Map<Text, Int>()
  for at, (name, _) in parts { indexes[name] = at }
  indexes
}

// The shape has no empty range or choice, and no record or choice that uses a name twice.
pub spec fn is_legal(shape: Shape) -> Bool {
  match shape {
    :range(low, high) => low <= high
    :record(fields) => are_legal(fields)
    :choice(cases) => cases.size > 0 and are_legal(cases)
  }
}

pub spec fn are_legal(parts: [(Text, Shape)]) -> Bool {
  every at in 0..parts.size {
    is_legal(parts[at].1) and every earlier in 0..at { parts[earlier].0 != parts[at].0 }
  }
}

// Says whether a value is one of those that a shape describes.
pub spec fn has_shape(value: Value, shape: Shape) -> Bool {
  match shape {
    :range(low, high) => value is :number(number) and low <= number <= high
    :record(fields) => value is :fields(given)
      and (every name, _ in given {
        any field in fields { field.0 == name }
      })
      and every field in fields {
        given.get(field.0) is some(part) and has_shape(part, field.1)
      }
    :choice(cases) => value is :case(name, payload)
      and any case in cases { case.0 == name and has_shape(payload, case.1) }
  }
}

// What `==` means for values. Claims use this since the prover can't see inside the `==` of a Map
// whose values hold such a Map themselves.
pub spec fn is_same(a: Value, b: Value) -> Bool {
  match a {
    :number(number) => b is :number(other) and other == number
    :fields(parts) => b is :fields(others)
      and (every name, _ in others { parts.has(name) })
      and every name, part in parts { others.get(name) is some(other) and is_same(part, other) }
    :case(name, payload) => b is :case(chosen, other) and chosen == name and is_same(payload, other)
  }
}

// The same as `a == b`, for code whose proof depends on the answer.
pub fn are_equal(a: Value, b: Value) -> Bool {
  claim result == is_same(a, b)

  match a {
    :number(number) => b is :number(other) and other == number
    :fields(parts) => b is :fields(others)
      and others.all((name, _) => parts.has(name))
      and parts.all((name, part) => others.get(name) is some(other) and are_equal(part, other))
    :case(name, payload) =>
      b is :case(chosen, other) and chosen == name and are_equal(payload, other)
  }
}

Value is Shown {
  fn text(self) -> Text {
    match self {
      :number(n) => "{n}"
      :fields(fields) => "\{{fields.map((name, value) => "{name}: {value.text()}").join(", ")}}"
      :case(name, :fields(fields)) if fields.is_empty() => name
      :case(name, payload) => "{name}({payload.text()})"
    }
  }
}

// The calls that would build the value. Unlike its usual text, this is never that of another value,
// whatever its names are.
pub fn as_calls(value: Value) -> Text {
  match value {
    :number(n) => "number({n})"
    :fields(fields) => {
      parts = fields.map((name, part) => "({json.quote(name)}, {as_calls(part)})")
      "fields([{parts.join(", ")}])"
    }
    :case(name, :fields(fields)) if fields.is_empty() => "case({json.quote(name)})"
    :case(name, payload) => "case({json.quote(name)}, {as_calls(payload)})"
  }
}

// The names of the fields and cases that lead from a whole shape to one of its parts.
pub type Trail = List<Text>

// Words a message about the part at the end of `trail`.
pub fn message_at(trail: [Text], message: Str) -> Text {
  if trail.is_empty() { message } else { "{trail.join(".")}: {message}" }
}
