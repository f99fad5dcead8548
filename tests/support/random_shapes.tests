// Random shapes, and random values of them.

import random { Rng }
import sparetags { Shape, Value, case, choice, nothing, plan, range, record }
import ./model { bits_for, replacing }

// A shape that would take at most this many bits with separate tags.
pub fn random_shape(edit rng: Rng, bits: Int, depth: Int = 4) -> Shape {
  kind = if depth == 0 { 0 } else { rng.below(5) }
  if kind == 0 { return random_range(edit rng, bits) }

  var parts = List<(Text, Shape)>()
  if kind <= 2 {
    var bits_left = bits
    count = rng.between(2, 3)
    for at in 0..count {
      share = if at == count - 1 { bits_left } else { rng.between(bits_left / 4, bits_left / 2) }
      parts.push(("field{at}", random_shape(edit rng, share, depth - 1)))
      bits_left -= share
    }

    return :record(parts)
  }

  count = rng.between(1, 1 << min(bits, rng.between(1, 3)))
  for at in 0..count {
    room = bits - bits_for(count)
    payload: Shape = match rng.below(3) {
      0 => :record([])
      1 => random_shape(edit rng, rng.between(0, room), depth - 1)
      else => random_shape(edit rng, room, depth - 1)
    }

    parts.push(("case{at}", payload))
  }

  :choice(parts)
}

fn random_range(edit rng: Rng, bits: Int) -> Shape {
  most = (i128(1) << bits) - 1
  extent = max(0, if rng.chance(0.5) { most - rng.below(3) } else { i128(rng.next()) & most })
  low = if bits >= 63 { Int.min_value() } else { rng.between(-3, 3) }
  :range(low, Int(extent + low))
}

// A choice whose first case is full of holes, and whose others are small enough to hide there.
pub fn crowded_shape(edit rng: Rng, bits: Int) -> Shape {
  low = random_shape(edit rng, bits / 2)
  high = random_shape(edit rng, bits - bits / 2)
  var cases: List<(Text, Shape)> = [("host", :record([("low", low), ("high", high)]))]
  for at in 0..rng.between(1, 12) {
    cases.push(("guest{at}", random_shape(edit rng, rng.between(0, bits / 2))))
  }

  if rng.chance(0.3) { rng.shuffle(edit cases) }
  :choice(cases)
}

// A shape of about this many bits, in which cases are often hidden, some of them two levels down.
pub fn small_shape(edit rng: Rng, bits: Int) -> Shape {
  match rng.below(4) {
    0 => random_shape(edit rng, bits)
    1 => crowded_shape(edit rng, bits)
    2 => :choice([("outer", crowded_shape(edit rng, bits)), ("extra", random_shape(edit rng, 2))])
    else => {
      inner = crowded_shape(edit rng, bits / 2)
      pair = Shape.record([("inner", inner), ("other", random_shape(edit rng, 3))])
      :choice([("extra", random_shape(edit rng, 2)), ("pair", pair)])
    }
  }
}

// A choice of exactly this many bits, at least 8, whose first two cases take every code. So its
// others have to hide in holes, which those of a wide `crowded_shape` seldom need to.
pub fn full_shape(edit rng: Rng, bits: Int) -> Shape {
  // Both fields leave nearly half of their patterns, and `high` leaves the larger share.
  low_bits = rng.between(3, bits / 2)
  high_bits = rng.between(low_bits, bits - low_bits)
  rest_bits = bits - low_bits - high_bits
  low = Shape.range(0, 1 << (low_bits - 1))
  high = Shape.range(0, 1 << (high_bits - 1))
  rest = if rest_bits >= 8 {
    full_shape(edit rng, rest_bits)
  } else {
    Shape.range(1, 1 << rest_bits)
  }

  host = Shape.record([("rest", rest), ("low", low), ("high", high)])
  filler = Shape.range(1, ((1 << (high_bits - 1)) - 1) << (bits - high_bits))

  var cases: List<(Text, Shape)> = [("host", host), ("filler", filler)]
  for at in 0..rng.between(1, 4) {
    room = rng.between(0, rest_bits + low_bits - 2)
    cases.push(("guest{at}", random_shape(edit rng, room, depth: 2)))
  }

  :choice(cases)
}

// A shape of up to 64 bits, of any of those kinds.
pub fn wide_shape(edit rng: Rng) -> Shape {
  bits = min(64, rng.between(10, 80))
  match rng.below(4) {
    0 => random_shape(edit rng, bits)
    1 => small_shape(edit rng, bits - 6)
    else => full_shape(edit rng, bits)
  }
}

// Up to `count` ranges, each of up to `bits` bits.
pub fn record_of_ranges(edit rng: Rng, count: Int, bits: Int) -> Shape {
  :record(List.filled_by(rng.between(1, count), at => {
    ("field{at}", Shape.range(0, rng.between(1, (1 << rng.between(1, bits)) - 1)))
  }))
}

// A choice of records of many sizes, so that their rows are out of step, and the small ones fit in
// the holes of the large ones. A few of its cases are such choices themselves.
pub fn mixed_shape(edit rng: Rng, bits: Int) -> Shape {
  :choice(List.filled_by(rng.between(2, 3 * bits), at => {
    payload: Shape = match rng.below(10) {
      0 if bits > 2 => mixed_shape(edit rng, bits / 2)
      1 if bits > 2 => :record([("low", :range(0, 2)), ("high", mixed_shape(edit rng, bits / 2))])
      else => record_of_ranges(edit rng, 4, bits)
    }

    ("case{at}", payload)
  }))
}

// Records with holes of many sizes, and then a range that takes every code that they leave at the
// end. So the other cases have to hide, and some of those have holes of their own.
pub fn packed_shape(edit rng: Rng, depth: Int) -> Shape {
  var cases = List.filled_by(rng.between(1, 8), at => {
    host = match if depth > 0 { rng.below(6) } else { 2 } {
      0 => packed_shape(edit rng, depth - 1)
      1 => record([("inner", packed_shape(edit rng, depth - 1)), ("top", range(0, 4))])
      else => record_of_ranges(edit rng, 3, 6)
    }

    ("host{at}", host)
  })

  hosts = plan(choice(cases + [("end", nothing())]))
  cases.push(("filler", range(Int(hosts.pack(case("end"))) + 1, 1 << hosts.bits())))
  for at in 0..rng.below(40) {
    guest = if rng.chance(0.2) {
      record_of_ranges(edit rng, 2, 3)
    } else {
      range(0, rng.below(1 << rng.below(6)))
    }

    cases.push(("guest{at}", guest))
  }

  choice(cases)
}

// `hole` is the most unused codes that the shape has in a row.
pub data DeepShape { shape: Shape, hole: Int }

// A choice of exactly this many bits, at least 6, with no code left at its end. Each level adds a
// field of one bit and a few cases that have to hide, so it's nearly as deep as it is wide.
pub fn deep_shape(edit rng: Rng, bits: Int) -> DeepShape {
  square = Shape.record([("x", :range(0, 4)), ("y", :range(0, 4))])
  var shape = Shape.choice([("square", square), ("filler", :range(1, 24))])
  var hole = 3, untouched_holes = 5
  for _ in 6..bits {
    var fields: List<(Text, Shape)> = [("rest", shape), ("flag", :range(0, 1))]

    // A field below makes each hole twice as large, and one above makes twice as many.
    if rng.chance(0.2) {
      fields.reverse()
      hole *= 2
    } else {
      untouched_holes *= 2
    }

    var cases: List<(Text, Shape)> = [("host", :record(fields))]
    for at in 0..rng.between(0, min(3, untouched_holes - 1)) {
      cases.push(("guest{at}", :range(1, rng.between(1, hole))))
      untouched_holes -= 1
    }

    rng.shuffle(edit cases)
    shape = :choice(cases)
  }

  DeepShape { shape, hole }
}

// Values that between them have every case, and the ends and the inside of every range. The fields
// beside the one that's being varied are random.
pub fn values_of_every_part(edit rng: Rng, shape: Shape) -> List<Value> {
  match shape {
    :range(low, high) => [:number(low), :number(high), :number(random_between(edit rng, low, high))]
    :choice(cases) => cases.flat_map(((name, payload)) => {
      values_of_every_part(edit rng, payload).map(value => Value.case(name, value))
    })
    :record(fields) => [random_value(edit rng, shape)] + fields.flat_map(((name, field)) => {
      values_of_every_part(edit rng, field)
        .map(value => replacing(random_value(edit rng, shape), [name[..]], value))
    })
  }
}

fn random_between(edit rng: Rng, low: Int, high: Int) -> Int {
  Int(i128(rng.next()) % (i128(high) - low + 1) + low)
}

// Leans toward the ends of ranges, where one case's words meet another's.
pub fn random_value(edit rng: Rng, shape: Shape) -> Value {
  match shape {
    :range(low, high) => :number(match rng.below(3) {
      0 => low
      1 => high
      else => random_between(edit rng, low, high)
    })
    :record(fields) => {
      :fields(Map.of(fields, ((name, field)) => (name, random_value(edit rng, field))))
    }
    :choice(cases) => {
      (name, payload) = cases[rng.below(cases.size)]
      :case(name, random_value(edit rng, payload))
    }
  }
}
