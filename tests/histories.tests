// Grows random shapes through several releases, and checks of each all that's promised of a plan.

import crc
import random { Rng }
import sparetags { compare, load, plan }
import ./support/accessor_checks { expect_accessors_of }
import ./support/diagram_checks { expect_diagram_shows }
import ./support/model { all_values, bits_with_separate_tags }
import ./support/random_shapes {
  deep_shape, mixed_shape, small_shape, values_of_every_part, wide_shape,
}
import ./support/revisions { History, enlarge, random_history }
import ./support/saved_texts { expect_same_answers }
import ./support/word_checks { expect_exact_words, expect_verdict }

fn expect_promises(edit rng: Rng, history: History) {
  shape = history.shapes[history.shapes.size - 1]
  layout = history.layouts[history.layouts.size - 1]
  expect layout.bits() <= bits_with_separate_tags(shape)
  expect layout.grow(shape).save() == layout.save()
  for at, earlier in history.layouts {
    expect compare(earlier, layout) is :compatible
    expect (compare(layout, earlier) is :compatible)
      == (earlier.value_count() == layout.value_count())
    stored = values_of_every_part(edit rng, history.shapes[at])
    for value in stored { expect layout.unpack(earlier.pack(value)) == value }

    words = stored.map(value => earlier.pack(value))
    expect layout.read_list(earlier.write_list(words)) == words
  }

  values = values_of_every_part(edit rng, shape)
  samples = List.filled_by(12, _ => values[rng.below(values.size)])
  expect_accessors_of(layout, history.shapes, samples)
  expect_diagram_shows(layout, samples)
  nearby = samples.map(value => layout.pack(value) +% u64(rng.below(3)))
  expect_same_answers(load(layout.save()), layout, shape, nearby)
}

test "a small layout keeps every promise through its releases" (seed: Int) {
  var rng = random.new(seed)
  history = random_history(edit rng, small_shape(edit rng, rng.between(0, 5)), 6, 2)
  expect_promises(edit rng, history)

  // The latest release that's small enough has every word tried.
  if history.layouts.find_last_where(layout => layout.bits() <= 10) is some(at) {
    expect_exact_words(history.layouts[at], history.shapes[at])
  }
}

test "a wide or deep layout keeps every promise through its releases" (seed: Int, is_deep: Bool) {
  var rng = random.new(seed)
  shape = if is_deep {
    deep_shape(edit rng, rng.between(6, 12)).shape
  } else {
    wide_shape(edit rng)
  }

  expect_promises(edit rng, random_history(edit rng, shape, 4, rng.between(0, 40)))
}

test "layouts with different pasts are compatible exactly if every value keeps its word" (
  seed: Int,
) {
  var rng = random.new(seed)
  first = small_shape(edit rng, rng.between(0, 3))
  a = random_history(edit rng, first, 3, 1)
  b = random_history(edit rng, first, 5, 1)
  for at, before in a.layouts {
    if before.value_count() > 1000 { break }
    values = all_values(a.shapes[at])
    for after in b.layouts + [plan(a.shapes[at])] { expect_verdict(before, after, values) }
  }
}

// Users' stored words depend on this. If you change the random shapes or revisions, get the new
// number in a commit that leaves src/ alone.
test "growing keeps placing things where it always has" {
  var rng = random.new(2027), digest: u32 = 0
  for round in 0..120 {
    shape = if round % 6 == 0 {
      wide_shape(edit rng)
    } else {
      small_shape(edit rng, rng.between(0, 8))
    }

    for layout in random_history(edit rng, shape, 4, rng.between(0, 6)).layouts {
      digest = crc.crc32(digest, layout.save())
    }
  }

  expect digest == 4_038_788_395
}

// The same goes for this number, which also covers refusals.
test "records of mixed sizes keep growing as they always have" {
  var rng = random.new(2027), digest: u32 = 0
  for _ in 0..60 {
    var shape = mixed_shape(edit rng, rng.between(2, 8)), layout = plan(shape)
    for _ in 0..8 {
      var next = copy shape
      enlarge(edit rng, edit next, rng.float() * 0.05, rng.below(6))
      layout = layout.grow(next) catch e {
        digest = crc.crc32(digest, "{e}")
        continue
      }

      shape = next
    }

    digest = crc.crc32(digest, layout.save())
  }

  expect digest == 1_930_071_194
}
