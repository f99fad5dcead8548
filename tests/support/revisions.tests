// Random changes to a shape that lose no value, and the releases that they make.

import random { Rng }
import sparetags { GrowError, Layout, Shape, Value, load, nothing, plan }
import ./random_shapes { random_shape }

// Adds one number, or one case with no payload. Returns the trail to the range or the choice, and
// its new value.
pub fn add_one_value(edit rng: Rng, edit shape: Shape) -> (List<Text>, Value)? {
  match edit shape {
    :range(low, high) => if rng.chance(0.5) {
      low = try low.checked_sub(1)
      (List<Text>(), Value.number(low))
    } else {
      high = try high.checked_add(1)
      (List<Text>(), Value.number(high))
    }
    :choice(cases) if rng.chance(0.25) => {
      name = "new{cases.size}"
      cases.insert(rng.below(cases.size + 1), (name, nothing()))
      (List<Text>(), Value.case(name, :fields(Map())))
    }
    :record(parts) | :choice(parts) => {
      if parts.is_empty() { return none }

      at = rng.below(parts.size)
      (trail, added) = try add_one_value(edit rng, edit parts[at].1)
      ([parts[at].0] + trail, added)
    }
  }
}

// Changes about this share of the parts, at any depth. What's added has up to `bits` bits.
pub fn enlarge(edit rng: Rng, edit shape: Shape, share: F64, bits: Int) {
  match edit shape {
    :range(low, high) => {
      if rng.chance(share) {
        low = low.saturating_sub(rng.between(1, 1 << rng.below(bits + 1)))
      }

      if rng.chance(share) {
        high = high.saturating_add(rng.between(1, 1 << rng.below(bits + 1)))
      }
    }
    :record(fields) => enlarge_parts(edit rng, edit fields, share, bits)
    :choice(cases) => {
      enlarge_parts(edit rng, edit cases, share, bits)
      while rng.chance(share) {
        payload = if rng.chance(0.5) {
          nothing()
        } else {
          random_shape(edit rng, rng.below(bits + 1), 2)
        }

        cases.insert(rng.below(cases.size + 1), ("new{cases.size}", payload))
      }
    }
  }
}

fn enlarge_parts(edit rng: Rng, edit parts: List<(Text, Shape)>, share: F64, bits: Int) {
  for edit part in parts { enlarge(edit rng, edit part.1, share, bits) }
  if rng.chance(share) { rng.shuffle(edit parts) }
}

pub data History { shapes: List<Shape>, layouts: List<Layout> }

// Tries this many releases, whose additions have up to `bits` bits, and keeps those that have room.
pub fn random_history(edit rng: Rng, first: Shape, releases: Int, bits: Int) -> History {
  var history = History { shapes: [first], layouts: [plan(first)] }
  for _ in 0..releases {
    var shape = history.shapes[history.shapes.size - 1]
    var before = history.layouts[history.layouts.size - 1]
    if rng.chance(0.5) { before = load(before.save()) }
    if rng.chance(0.4) {
      _ = add_one_value(edit rng, edit shape)
    } else {
      enlarge(edit rng, edit shape, rng.float() * 0.2, bits)
    }

    layout = before.grow(shape) catch GrowError { problem: :no_room | :too_wide, .. } { continue }
    history.layouts.push(layout)
    history.shapes.push(shape)
  }

  history
}
