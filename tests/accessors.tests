import random { Rng }
import sparetags {
  NoSuchPart, Shape, WriteError, case, choice, fields, nothing, number, plan, range, record,
}
import ./support/accessor_checks { expect_accessors_of }
import ./support/model { all_values }
import ./support/random_shapes {
  crowded_shape, full_shape, random_shape, random_value, small_shape,
}
import ./support/word_checks { expect_exact_layout }

fn event() -> Shape {
  choice([
    ("key", range(0, 99)),
    ("move", record([("x", range(-8, 7)), ("y", range(-2, 2))])),
    ("quit", nothing()),
  ])
}

test "a word is built, read and changed with accessors alone" {
  layout = plan(event())
  move = layout.case(["move"])
  x = layout.number(["move", "x"])
  y = layout.number(["move", "y"])

  word = y.set(x.set(move.select(0), -3), 2)
  expect layout.unpack(word) == case("move", fields([("x", number(-3)), ("y", number(2))]))
  expect move.matches(word) and x.get(word) == -3 and y.get(word) == 2
  expect layout.choice([]).position(word) == 1
  expect layout.number(["key"]).get(word) is none

  expect y.set(word, 3) fails :out_of_range(3)
  expect x.set(layout.pack(case("quit")), 0) fails :absent
}

test "a word that's past every case has none of their parts" {
  layout = plan(event())
  word: u64 = each(181, 255, (1 << 40) + 100)
  expect layout.choice([]).position(word) is none
  expect layout.number(["move", "x"]).get(word) is none
  expect layout.case(["quit"]).select(word) fails :absent
}

test "an accessor looks only at its own part of an invalid word" {
  layout = plan(record([("x", range(0, 4)), ("y", range(0, 2))]))
  y = layout.number(["y"])
  expect not layout.is_valid(13)
  expect y.get(13) == 1 and layout.number(["x"]).get(13) is none
  expect y.set(13, 0) == 5 and not layout.is_valid(5)
}

test "a trail has to lead to the right kind of part" {
  layout = plan(event())
  expect layout.number(["move"]) fails NoSuchPart { trail: ["move"], wanted: :number }
  expect layout.number(["move", "z"]) fails NoSuchPart { .. }
  expect layout.number(["key", "x"]) fails NoSuchPart { .. }
  expect layout.case([]) fails NoSuchPart { wanted: :case, .. }
  expect layout.case(["jump"]) fails NoSuchPart { .. }
  expect layout.case(["move", "x"]) fails NoSuchPart { .. }
  expect layout.choice(["key"]) fails NoSuchPart { wanted: :choice, .. }
  expect layout.choice(["jump"]) fails NoSuchPart { .. }
}

fn expect_accessors_agree(edit rng: Rng, shape: Shape) {
  expect_accessors_of(plan(shape), [shape], List.filled_by(40, _ => random_value(edit rng, shape)))
}

test "every accessor of a small shape agrees with unpacking" (seed: Int) {
  var rng = random.new(seed)
  shape = small_shape(edit rng, rng.between(0, 9))
  expect_accessors_agree(edit rng, shape)
}

test "every accessor of a wide shape agrees with unpacking" (seed: Int, is_crowded: Bool) {
  var rng = random.new(seed)
  shape = if is_crowded { crowded_shape(edit rng, 60) } else { random_shape(edit rng, 64) }
  expect_accessors_agree(edit rng, shape)
}

test "every accessor of a wide shape with hidden cases agrees with unpacking" (seed: Int) {
  var rng = random.new(seed)
  shape = full_shape(edit rng, min(64, rng.between(8, 80)))
  expect_accessors_agree(edit rng, shape)
}

// An accessor changes its method when more than 32 stretches are hidden in one case.
test "every accessor agrees with unpacking, however many cases are hidden" {
  host = record([("low", range(0, 4)), ("high", range(1, 40))])
  var cases: List<(Text, Shape)> = [("filler", range(1, 192)), ("host", host)]
  for at in 0..each(32, 33, 40) { cases.push(("guest{at}", range(0, 1 + at % 2))) }

  crowded = record([("below", range(0, 1)), ("crowded", choice(cases)), ("above", range(0, 1))])
  shape = choice([("first", range(0, 2)), ("rest", crowded)])
  layout = plan(shape)
  expect layout.diagram().count("hidden in host") == cases.size - 2

  expect_accessors_of(layout, [shape], all_values(shape))
  expect_exact_layout(shape)
}

expect "{NoSuchPart { trail: ["move"], wanted: :number }}" == "move: the shape has no number here"
expect "{WriteError.out_of_range(3)}" == "3 is out of range"
expect "{WriteError.absent}" == "the word is in a case that doesn't have this part"
