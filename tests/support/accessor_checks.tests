// Compares each accessor with the plain model's version of it.

import sparetags { Layout, Shape, Value, plan }
import ./model { part_at, replacing }

data Sample { word: u64, value: Value }

// Tries every accessor of a layout that was planned for the first shape, and grown to the others.
pub fn expect_accessors_of(layout: Layout, shapes: [Shape], values: [Value]) {
  expect_accessors(layout, shapes, [], values.map(value => Sample {
    word: layout.pack(value),
    value,
  }))
}

// `shapes` are those that the part at the end of `trail` has had.
fn expect_accessors(layout: Layout, shapes: [Shape], trail: List<Str>, samples: [Sample]) {
  match shapes[shapes.size - 1] {
    :range(low, high) => expect_number(layout, trail, low, high, samples)
    :record(parts) => for (name, _) in parts {
      expect_accessors(layout, parts_named(shapes, name), trail + [name[..]], samples)
    }
    :choice(cases) => for position, (name, _) in cases {
      payloads = parts_named(shapes, name)
      expect_case(layout, trail + [name[..]], position, plan_zero(payloads[0]), samples)
      expect_accessors(layout, payloads, trail + [name[..]], samples)
    }
  }
}

fn parts_named(shapes: [Shape], name: Str) -> List<Shape> {
  shapes.flat_map(shape => match shape {
    :range(_, _) => List<Shape>()
    :record(parts) | :choice(parts) => parts.filter(part => part.0 == name).map(part => part.1)
  })
}

fn plan_zero(shape: Shape) -> Value { plan(shape).unpack(0) }

fn expect_number(layout: Layout, trail: [Str], low: Int, high: Int, samples: [Sample]) {
  accessor = layout.number(trail)
  for Sample { word, value } in samples {
    if part_at(value, trail) is some(:number(n)) {
      expect accessor.get(word) == n
      for end in [low, high] {
        expect layout.unpack(accessor.set(word, end)) == replacing(value, trail, :number(end))
      }
    } else {
      expect accessor.get(word) is none
      expect accessor.set(word, low) fails :absent
    }
  }

  if low.checked_sub(1) is some(n) { expect accessor.set(0, n) fails :out_of_range(_) }
  if high.checked_add(1) is some(n) { expect accessor.set(0, n) fails :out_of_range(_) }
}

fn expect_case(layout: Layout, trail: [Str], position: Int, payload: Value, samples: [Sample]) {
  choice_trail = trail[..trail.size - 1]
  selected = Value.case(trail[trail.size - 1], payload)
  accessor = layout.case(trail)
  chooser = layout.choice(choice_trail)
  for Sample { word, value } in samples {
    is_chosen = part_at(value, trail) is not none
    expect accessor.matches(word) == is_chosen
    expect (chooser.position(word) == position) == is_chosen
    if part_at(value, choice_trail) is none {
      expect chooser.position(word) is none
      expect accessor.select(word) fails :absent
    } else {
      expect layout.unpack(accessor.select(word)) == replacing(value, choice_trail, selected)
    }
  }
}
