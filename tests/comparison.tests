import random { Rng }
import sparetags {
  Shape, ShapeError, choice, compare, nothing, one_of, optional, plan, range, record,
}
import ./support/examples { pair }
import ./support/model { all_values, bits_with_separate_tags }
import ./support/random_shapes { random_value, small_shape, values_of_every_part, wide_shape }
import ./support/word_checks { expect_verdict }

fn verdict(before: Shape, after: Shape) -> Text { "{compare(plan(before), plan(after))}" }

fn is_compatible(before: Shape, after: Shape) -> Bool {
  compare(plan(before), plan(after)) is :compatible
}

test is_compatible {
  range(0, 9), range(0, 1000)                                     => true
  range(0, 9), range(0, 8)                                        => false
  range(0, 9), range(-1, 9)                                       => false
  one_of(["a", "b"]), one_of(["a", "b", "c"])                     => true
  one_of(["a", "b"]), one_of(["b", "a"])                          => false
  one_of(["a", "b"]), one_of(["a", "renamed"])                    => false
  pair(range(0, 4), range(0, 4)), pair(range(0, 7), range(0, 99)) => true
  pair(range(0, 4), range(0, 4)), pair(range(0, 8), range(0, 4))  => false
  pair(range(0, 4), range(0, 4)), record([("high", range(0, 4)), ("low", range(0, 4))]) => false
  pair(range(0, 4), range(7, 7)), record([("high", range(7, 7)), ("low", range(0, 4))]) => true
  record([("low", range(0, 4))]), pair(range(0, 4), range(0, 4))  => false
  record([("low", range(0, 4))]), pair(range(0, 4), nothing())    => false
  record([("low", range(0, 4))]), record([("renamed", range(0, 4))]) => false
  range(0, 4), optional(range(0, 4))                              => false
}

test "a new case that takes the place of a hidden tag is reported, with the word that it spoils" {
  before = optional(one_of(["red", "green", "blue"]))
  after = optional(one_of(["red", "green", "blue", "pink"]))
  expect verdict(before, after) == "incompatible:\n  word 3 meant none, and now means some(pink)"
  expect verdict(range(1, 9), range(1, 8)) == "incompatible:\n  word 8 meant 9, and now is rejected"
  expect verdict(before, before) == "compatible: every stored word keeps its meaning"
}

test "an example shows how its meanings differ, even if they print alike" {
  expect verdict(one_of(["200", "404", "500"]), range(200, 202)).lines() == [
    "incompatible:",
    `  word 0 meant case("200"), and now means number(200)`,
    "  word 1 meant 404, and now means 201",
    "  word 2 meant 500, and now means 202",
  ]

  expect verdict(record([("x", one_of(["1"]))]), record([("x", range(1, 1))])).lines()[1]
    == `  word 0 meant fields([("x", case("1"))]), and now means fields([("x", number(1))])`
  expect verdict(one_of(["a(1)"]), choice([("a", range(1, 1))])).lines()[1]
    == `  word 0 meant case("a(1)"), and now means case("a", number(1))`
  expect verdict(one_of([`{}`]), nothing()).lines()[1]
    == `  word 0 meant case("{}"), and now means fields([])`
  expect "{plan(one_of(["200"])).unpack(0)}" == "200"
}

// A shape of one value. Its names are made of what a value's text is.
fn odd_shape(edit rng: Rng, depth: Int) -> Shape {
  marks = ["1", "a", "(", ")", "\{", "}", ": ", ", ", `"`, `\`, `", case("`, "number(1)"]
  name = List.filled_by(rng.below(3), _ => marks[rng.below(marks.size)]).join("")
  match if depth == 0 { rng.below(2) } else { rng.below(5) } {
    0 => range(1, 1)
    1 => nothing()
    2 => record([(name, odd_shape(edit rng, depth - 1))])
    3 => record([
      ("{name}a", odd_shape(edit rng, depth - 1)),
      (name, odd_shape(edit rng, depth - 1)),
    ])
    else => choice([(name, odd_shape(edit rng, depth - 1))])
  }
}

// Replaces some parts by a case or a field whose name is the text that they print as.
fn disguise(edit rng: Rng, shape: Shape) -> Shape {
  match shape {
    :record([(name, first), (last, second)]) if rng.chance(0.3) =>
      record([("{name}: {plan(first).unpack(0)}, {last}", disguise(edit rng, second))])
    :record(fields) if rng.chance(0.7) =>
      record(fields.map(((name, field)) => (name, disguise(edit rng, field))))
    :choice([(name, payload)]) if rng.chance(0.7) => choice([(name, disguise(edit rng, payload))])
    else => one_of(["{plan(shape).unpack(0)}"])
  }
}

test "no example has one text for both meanings, and others read as their values do" (seed: Int) {
  var rng = random.new(seed)
  shape = odd_shape(edit rng, 3)
  shapes = [shape, disguise(edit rng, shape), disguise(edit rng, shape), odd_shape(edit rng, 1)]
  for before in shapes {
    for after in shapes {
      :incompatible([change]) = compare(plan(before), plan(after)) else continue
      (was, now) = "{change}".trim_prefix("word 0 meant ").cut_text(", and now means ")
      expect now is some(text) and text != was

      alone = [before, after].map(each => "{plan(each).unpack(0)}")
      if alone[0] != alone[1] { expect was == alone[0] and now == alone[1][..] }
    }
  }
}

test "one lost word among 2^64 is found" {
  all = range(Int.min_value(), Int.max_value())
  :incompatible([change]) = compare(plan(all), plan(range(Int.min_value(), Int.max_value() - 1)))
    else panic("expected one change")
  expect change.word == u64.max_value() and change.after is none
}

// Makes one small edit somewhere in a shape, as a new release might.
fn revise(edit rng: Rng, edit shape: Shape) {
  match edit shape {
    :range(low, high) => match rng.below(4) {
      0 if low > Int.min_value() => low -= 1
      1 if low < high => high -= 1
      else => high = high.saturating_add(rng.between(1, 3))
    }
    :record(parts) | :choice(parts) => revise_parts(edit rng, edit parts)
  }
}

fn revise_parts(edit rng: Rng, edit parts: List<(Text, Shape)>) {
  added = ("added{rng.next()}", if rng.chance(0.5) { nothing() } else { range(0, rng.below(5)) })
  if parts.is_empty() { return parts.push(added) }

  at = rng.below(parts.size)
  match rng.below(12) {
    0 | 1 => parts.push(added)
    2 => parts.insert(at, added)
    3 => parts.swap(at, rng.below(parts.size))
    4 => parts[at].0 = added.0
    5 if parts.size > 1 => _ = parts.remove(at)
    else => revise(edit rng, edit parts[at].1)
  }
}

test "a small release is compatible exactly if every old value keeps its word" (seed: Int) {
  var rng = random.new(seed)
  shape = small_shape(edit rng, rng.between(0, 7))
  values = all_values(shape)
  for _ in 0..10 {
    var revised = copy shape
    for _ in 0..rng.between(1, 2) { revise(edit rng, edit revised) }
    expect_verdict(plan(shape), plan(revised), values)
    expect_verdict(plan(revised), plan(shape), all_values(revised))
  }
}

test "a wide release that's called compatible keeps the words of every part" (seed: Int) {
  var rng = random.new(seed)
  shape = wide_shape(edit rng)
  before = plan(shape)
  values =
    values_of_every_part(edit rng, shape) + List.filled_by(30, _ => random_value(edit rng, shape))
  for _ in 0..10 {
    var revised = copy shape
    revise(edit rng, edit revised)
    after = plan(revised) catch ShapeError { problem: :too_wide, .. } {
      expect bits_with_separate_tags(revised) > 64
      continue
    }

    expect_verdict(before, after, values)
  }
}

test "a bare case at the end of the outer choice is compatible while a pattern is spare" (
  seed: Int,
) {
  var rng = random.new(seed)
  shape = if each(false, true) {
    wide_shape(edit rng)
  } else {
    small_shape(edit rng, rng.between(2, 12))
  }

  :choice(cases) = shape else return
  before = plan(choice(cases))
  if before.spare_count() > 0 {
    after = plan(choice(cases + [("added", nothing())]))
    expect compare(before, after) is :compatible
    expect after.bits() == before.bits()
  }
}
