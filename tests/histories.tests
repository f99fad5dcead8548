// Grows random shapes through several releases, and checks of each all that's promised of a plan.

import random { Rng }
import sparetags { compare, load, plan }
import ./support/accessor_checks { expect_accessors_of }
import ./support/diagram_checks { expect_diagram_shows }
import ./support/model { all_values, bits_with_separate_tags }
import ./support/random_shapes { deep_shape, small_shape, values_of_every_part, wide_shape }
import ./support/revisions { History, random_history }
import ./support/saved_texts { expect_same_answers }
import ./support/word_checks { expect_exact_words, expect_verdict }

fn expect_promises(edit rng: Rng, history: History) {
  shape = history.shapes[history.shapes.size - 1]
  layout = history.layouts[history.layouts.size - 1]
  expect layout.bits() <= bits_with_separate_tags(shape)
  expect layout.grow(shape).save() == layout.save()
  for at, earlier in history.layouts {
    expect compare(earlier, layout) is :compatible
    expect (compare(layout, earlier) is :compatible)
      == (earlier.value_count() == layout.value_count())
    stored = values_of_every_part(edit rng, history.shapes[at])
    for value in stored { expect layout.unpack(earlier.pack(value)) == value }

    words = stored.map(value => earlier.pack(value))
    expect layout.read_list(earlier.write_list(words)) == words
  }

  values = values_of_every_part(edit rng, shape)
  samples = List.filled_by(12, _ => values[rng.below(values.size)])
  expect_accessors_of(layout, history.shapes, samples)
  expect_diagram_shows(layout, samples)
  nearby = samples.map(value => layout.pack(value) +% u64(rng.below(3)))
  expect_same_answers(load(layout.save()), layout, shape, nearby)
}

test "a small layout keeps every promise through its releases" (seed: Int) {
  var rng = random.new(seed)
  history = random_history(edit rng, small_shape(edit rng, rng.between(0, 5)), 6, 2)
  expect_promises(edit rng, history)

  // The latest release that's small enough has every word tried.
  if history.layouts.find_last_where(layout => layout.bits() <= 10) is some(at) {
    expect_exact_words(history.layouts[at], history.shapes[at])
  }
}

test "a wide or deep layout keeps every promise through its releases" (seed: Int, is_deep: Bool) {
  var rng = random.new(seed)
  shape = if is_deep {
    deep_shape(edit rng, rng.between(6, 12)).shape
  } else {
    wide_shape(edit rng)
  }

  expect_promises(edit rng, random_history(edit rng, shape, 4, rng.between(0, 40)))
}

test "layouts with different pasts are compatible exactly if every value keeps its word" (
  seed: Int,
) {
  var rng = random.new(seed)
  first = small_shape(edit rng, rng.between(0, 3))
  a = random_history(edit rng, first, 3, 1)
  b = random_history(edit rng, first, 5, 1)
  for at, before in a.layouts {
    if before.value_count() > 1000 { break }
    values = all_values(a.shapes[at])
    for after in b.layouts + [plan(a.shapes[at])] { expect_verdict(before, after, values) }
  }
}
