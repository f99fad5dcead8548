import random
import sparetags { Shape, case, choice, fields, nothing, number, optional, plan, range, record }
import ./support/examples { square }
import ./support/random_shapes {
  DeepShape, crowded_shape, deep_shape, full_shape, random_value, small_shape, values_of_every_part,
}
import ./support/word_checks { expect_exact_layout }

fn with_bare_cases(take cases: List<(Text, Shape)>, count: Int) -> Shape {
  for at in 0..count { cases.push(("bare{at}", nothing())) }
  choice(cases)
}

test "tags go past the end first, then into a lower field's holes, and only then into a new bit" {
  layout = plan(with_bare_cases([("square", square())], 7))
  expect List.filled_by(7, at => layout.pack(case("bare{at}"))) == [12, 13, 14, 15, 3, 7, 11]
  expect layout.bits() == 4
  expect plan(with_bare_cases([("square", square())], 8)).bits() == 5
}

test "a case with a payload can hide in a hole, even if it's declared first" {
  wide = record([("low", range(0, 4)), ("high", range(0, 4))])
  shape = choice([("tiny", range(0, 2)), ("wide", wide), ("rest", range(0, 23))])
  layout = plan(shape)
  expect layout.bits() == 6
  expect layout.pack(case("tiny", number(0))) == 0b000_101
  expect layout.pack(case("wide", fields([("low", number(0)), ("high", number(1))]))) == 0b001_000
  expect_exact_layout(shape)
}

test "a hole is found in a full word, without listing the 2^60 others" {
  big = record([("low", range(0, 2)), ("high", range(1, (1 << 62) - (1 << 60)))])
  layout = plan(optional(choice([("big", big), ("rest", range(1, 1 << 62))])))
  expect layout.bits() == 64 and layout.pack(case("none")) == 3
  expect layout.unpack(3) == case("none") and not layout.is_valid(7)
}

test "a case that fits no hole of a deeply nested shape takes a new bit, without a long search" {
  var flags = choice([("square", square()), ("four", range(0, 3))])
  for _ in 0..40 {
    flags = optional(record([("rest", flags), ("flag", range(0, 1))]))
  }

  expect plan(flags).bits() == 44
  expect plan(choice([("flags", flags), ("two", range(0, 1))])).bits() == 45
}

// A record that spans all of 7 bits, and has holes of this size two levels down.
fn with_holes_of(size: Int) -> Shape {
  side = range(1, 8 - size)
  rest = choice([("square", record([("x", side), ("y", side)])), ("filler", range(1, 8 * size))])
  record([("rest", rest), ("flag", range(0, 1))])
}

test "finding no room in one case doesn't stop the search of the same place in the next" {
  shape = choice([("tight", with_holes_of(1)), ("roomy", with_holes_of(3)), ("guest", range(1, 3))])
  expect plan(shape).bits() == 8
  expect plan(shape).pack(case("guest", number(1))) == 128 + 5
}

test "thousands of cases can hide in one" {
  host = record([("low", range(0, 2)), ("high", range(1, 3072))])
  layout = plan(with_bare_cases([("host", host)], 4096 + 3072))
  expect layout.bits() == 14 and layout.spare_count() == 0
  expect layout.diagram().count("hidden in host") == 3072

  is_host = layout.case(["host"])
  for word in u64(0)..1 << 14 by 7 {
    value = layout.unpack(word)
    expect layout.pack(value) == word
    expect is_host.matches(word) == (value is :case("host", _))
  }
}

// It would run out of steps if each call made a test for each hidden case.
test "a word is quick to check and read, even with 49,152 cases hidden in its own" {
  host = record([("low", range(0, 2)), ("high", range(1, 49_152))])
  layout = plan(with_bare_cases([("host", host), ("filler", range(1, 65_536))], 49_152))
  is_host = layout.case(["host"])
  high = layout.number(["host", "high"])
  for word in u64(0)..1 << 18 {
    is_in_host = word < 4 * 49_152 and word % 4 != 3
    expect layout.is_valid(word)
    expect is_host.matches(word) == is_in_host
    expect high.get(word) == if is_in_host { Int(word / 4) + 1 } else { none }
  }
}

test "bare cases take every spare pattern before they take a bit" (seed: Int) {
  var rng = random.new(seed)
  shape = small_shape(edit rng, rng.between(0, 7))
  alone = plan(shape)
  spare = Int(alone.spare_count())

  filled = with_bare_cases([("host", shape)], spare)
  expect plan(filled).bits() == alone.bits()
  expect_exact_layout(filled)
  expect plan(optional(filled)).bits() == alone.bits() + 1
}

test "an optional costs a bit only if no pattern is spare, at any depth" (seed: Int) {
  var rng = random.new(seed), shape = small_shape(edit rng, rng.between(0, 6))
  for _ in 0..20 {
    before = plan(shape)
    shape = optional(shape)
    expect plan(shape).bits() == before.bits() + Int(before.spare_count() == 0)
  }
}

test "values unpack unchanged from wide shapes with hidden cases" (seed: Int) {
  var rng = random.new(seed)
  shape = crowded_shape(edit rng, rng.between(10, 60))
  layout = plan(shape)
  for _ in 0..30 {
    value = random_value(edit rng, shape)
    expect layout.unpack(layout.pack(value)) == value
  }
}

test "cases hide in a wide choice that has no code left at its end" (seed: Int) {
  var rng = random.new(seed)
  bits = min(64, rng.between(8, 80))
  shape = full_shape(edit rng, bits)
  layout = plan(shape)
  expect layout.bits() == bits and layout.diagram().contains("hidden in host")
  for value in values_of_every_part(edit rng, shape) {
    word = layout.pack(value)
    expect layout.is_valid(word) and layout.unpack(word) == value
  }
}

test "at any depth, a case hides if a hole is large enough, and otherwise takes one bit" (
  seed: Int,
) {
  var rng = random.new(seed)
  bits = rng.between(6, 63)
  DeepShape { shape, hole } = deep_shape(edit rng, bits)
  for excess in 0..=1 {
    whole = choice([("deep", shape), ("extra", range(1, hole + excess))])
    layout = plan(whole)
    expect layout.bits() == bits + excess

    value = random_value(edit rng, whole)
    expect layout.unpack(layout.pack(value)) == value
  }
}
