// Each test here boils many of the package's answers down to one number. Users' stored words depend
// on those answers, so never change a number to make a test pass. If you change the random shapes
// or revisions, get the new numbers in a commit that leaves src/ alone.
//
// These reach larger shapes than pinned_layouts.txt does, and test/large_layouts.sh has larger
// ones still.

import crc
import random
import sparetags { choice, plan, range, record }
import ./support/random_shapes {
  deep_shape, mixed_shape, packed_shape, random_value, small_shape, values_of_every_part,
  wide_shape,
}
import ./support/revisions { enlarge, random_history }

// Use this kind for a new test.
type TextDigest { value: u32 = 0 }

fn TextDigest.add(edit self, text: Str) { @value = crc.crc32(@value, text) }

// Three numbers were pinned with this kind, and they would change with any other.
type NumberDigest { value: u64 = 0 }

fn NumberDigest.add(edit self, number: u64) { @value = @value *% 1_000_003 +% number }

test "the planner keeps placing things where it always has" {
  var rng = random.new(2027), digest = NumberDigest {}
  for _ in 0..300 {
    shape = small_shape(edit rng, rng.between(2, 40))
    layout = plan(shape)
    for _ in 0..10 { digest.add(layout.pack(random_value(edit rng, shape))) }
  }

  expect digest.value == 3_740_111_027_917_844_865
}

test "the planner keeps the places in deeply nested shapes too" {
  var rng = random.new(2027), digest = NumberDigest {}
  for _ in 0..100 {
    shape = deep_shape(edit rng, rng.between(7, 20)).shape
    layout = plan(shape)
    for value in values_of_every_part(edit rng, shape) { digest.add(layout.pack(value)) }
  }

  expect digest.value == 7_778_051_257_335_486_534
}

test "cases of many sizes keep hiding where they always have" {
  var rng = random.new(2027), digest = TextDigest {}
  for _ in 0..150 { digest.add(plan(packed_shape(edit rng, 2)).save()) }

  expect digest.value == 2_914_123_755
}

test "growing keeps placing things where it always has" {
  var rng = random.new(2027), digest = TextDigest {}
  for round in 0..120 {
    shape = if round % 6 == 0 {
      wide_shape(edit rng)
    } else {
      small_shape(edit rng, rng.between(0, 8))
    }

    for layout in random_history(edit rng, shape, 4, rng.between(0, 6)).layouts {
      digest.add(layout.save())
    }
  }

  expect digest.value == 4_038_788_395
}

// This also covers refusals.
test "records of mixed sizes keep growing as they always have" {
  var rng = random.new(2027), digest = TextDigest {}
  for _ in 0..60 {
    var shape = mixed_shape(edit rng, rng.between(2, 8)), layout = plan(shape)
    for _ in 0..8 {
      var next = copy shape
      enlarge(edit rng, edit next, rng.float() * 0.05, rng.below(6))
      layout = layout.grow(next) catch e {
        digest.add("{e}")
        continue
      }

      shape = next
    }

    digest.add(layout.save())
  }

  expect digest.value == 1_930_071_194
}

test "planned layouts are drawn as they always were" {
  var rng = random.new(2027), digest = TextDigest {}
  for _ in 0..200 {
    for shape in [small_shape(edit rng, rng.between(2, 20)), wide_shape(edit rng)] {
      digest.add(plan(shape).diagram())
    }
  }

  expect digest.value == 2_380_662_430
}

// Hidden cases and releases cut a case's span into runs, and some of its own have no valid code.
test "a case keeps matching the same words, even among those that stand for no value" {
  host = record([("low", range(0, 4)), ("high", range(1, 40))])
  shapes = List.filled_by(60, more => choice([
    ("key", range(0, 99 + more)),
    ("host", host),
    ("scroll", range(-2 * more, 0)),
    ("rows", record([("x", range(0, 2)), ("y", range(0, 4 + more / 2))])),
  ]))

  var layout = plan(shapes[0]), digest = NumberDigest {}
  for shape in shapes {
    layout = layout.grow(shape)
    for name in ["key", "host", "scroll", "rows"] {
      accessor = layout.case([name])
      for word in u64(0)..u64(2) << layout.bits() { digest.add(u64(Int(accessor.matches(word)))) }
    }
  }

  expect digest.value == 59_770_211_188_869_183
}
