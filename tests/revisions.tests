// Random changes to a shape that lose no value.

import random { Rng }
import sparetags { Shape, Value, nothing }
import ./model { random_shape }

// Adds one number, or one case with no payload. Returns the trail to the range or the choice, and
// its new value.
pub fn add_one_value(edit rng: Rng, edit shape: Shape) -> (List<Text>, Value)? {
  match edit shape {
    :range(low, high) => if rng.chance(0.5) {
      low = try low.checked_sub(1)
      (List<Text>(), Value.number(low))
    } else {
      high = try high.checked_add(1)
      (List<Text>(), Value.number(high))
    }
    :choice(cases) if rng.chance(0.25) => {
      name = "new{cases.size}"
      cases.insert(rng.below(cases.size + 1), (name, nothing()))
      (List<Text>(), Value.case(name, :fields(Map())))
    }
    :record(parts) | :choice(parts) => {
      if parts.is_empty() { return none }

      at = rng.below(parts.size)
      (trail, added) = try add_one_value(edit rng, edit parts[at].1)
      ([parts[at].0] + trail, added)
    }
  }
}

// Changes about this share of the parts, at any depth. What's added has up to `bits` bits.
pub fn enlarge(edit rng: Rng, edit shape: Shape, share: F64, bits: Int) {
  match edit shape {
    :range(low, high) => {
      if rng.chance(share) {
        low = low.saturating_sub(rng.between(1, 1 << rng.below(bits + 1)))
      }

      if rng.chance(share) {
        high = high.saturating_add(rng.between(1, 1 << rng.below(bits + 1)))
      }
    }
    :record(fields) => enlarge_parts(edit rng, edit fields, share, bits)
    :choice(cases) => {
      enlarge_parts(edit rng, edit cases, share, bits)
      while rng.chance(share) {
        payload = if rng.chance(0.5) {
          nothing()
        } else {
          random_shape(edit rng, rng.below(bits + 1), 2)
        }

        cases.insert(rng.below(cases.size + 1), ("new{cases.size}", payload))
      }
    }
  }
}

fn enlarge_parts(edit rng: Rng, edit parts: List<(Text, Shape)>, share: F64, bits: Int) {
  for edit part in parts { enlarge(edit rng, edit part.1, share, bits) }
  if rng.chance(share) { rng.shuffle(edit parts) }
}
