// The corners of finding free codes.

import sparetags {
  GrowError, Layout, Shape, Value, case, choice, compare, fields, load, nothing, number, one_of,
  optional, plan, range, record,
}
import ./support/accessor_checks { expect_accessors_of }
import ./support/examples { pair }
import ./support/model { all_values }
import ./support/saved_texts { forged }
import ./support/word_checks { expect_exact_words }

fn pair_of(low: Int, high: Int) -> Value { fields([("low", number(low)), ("high", number(high))]) }

// Plans the first shape, grows it to the others, and tries every word and accessor.
fn checked_growth(shapes: [Shape]) -> Layout {
  var layout = plan(shapes[0])
  for shape in shapes[1..] { layout = layout.grow(shape) }
  expect_exact_words(layout, shapes[shapes.size - 1])
  expect_accessors_of(layout, shapes, all_values(shapes[shapes.size - 1]))
  layout
}

// The record starts at code 1, so its last row ends one past a power of two, with a hole.
fn after_one(high: Int) -> Shape {
  choice([("first", nothing()), ("rows", pair(range(0, 2), range(0, high)))])
}

test "the holes at the end of a record cost no bit" {
  expect checked_growth([after_one(2), after_one(3)]).bits() == 4
  expect checked_growth([2, 3].map(high => pair(after_one(high), range(0, 2)))).bits() == 6
  expect checked_growth([2, 3, 4].map(high => optional(after_one(high)))).bits() == 5
}

test "the holes at the end of a record can be past the end of the word" {
  shapes = [(3 << 60) - 1, (1 << 62) - 1].map(high => after_one(high))
  layout = plan(shapes[0]).grow(shapes[1])
  top = case("rows", pair_of(2, (1 << 62) - 1))
  expect layout.pack(top) == u64.max_value() and load(layout.save()).unpack(u64.max_value()) == top
  expect_accessors_of(layout, shapes, [top, case("first")])
  expect layout.grow(after_one(1 << 62)) fails GrowError { problem: :too_wide, .. }
}

test "a lower field whose free code needs a 65th bit is too wide, and not short of room" {
  top = (1 << each(62, 61)) - 1
  shapes = [(2, top - top / 4 - 1), (2, top), (3, top)].map(((low, high)) => {
    rows = choice([("first", nothing()), ("rows", pair(range(0, low), range(0, high)))])
    if top >> 61 == 1 { rows } else { pair(range(0, 1), rows) }
  })

  layout = plan(shapes[0]).grow(shapes[1])
  expect layout.bits() == 64
  expect layout.grow(shapes[2]) fails GrowError { trail: [], problem: :too_wide }
}

test "a part that lacks room is reported, even after another has needed a 65th bit" {
  // The five values of `small` put the last hole of `rows` just past the end of the word.
  small = ("small", pair(range(0, 0), range(0, 4)))
  top = (1 << 62) - 2
  layout = plan(choice([small, ("rows", pair(range(0, 2), range(0, top / 4 * 3)))]))
    .grow(choice([small, ("rows", pair(range(0, 2), range(0, top)))]))

  rows = ("rows", pair(range(0, 3), range(0, top)))
  expect layout.grow(choice([rows, small])) fails GrowError { trail: [], problem: :too_wide }
  expect layout.grow(choice([rows, ("small", pair(range(0, 1), range(0, 4)))])) fails GrowError {
    trail: ["small", "low"],
    problem: :no_room,
  }
}

test "a field of no bits grows only if no field after it has any" {
  expect checked_growth([7, 8].map(end => pair(range(0, 4), range(7, end)))).bits() == 4
  expect checked_growth([0, 1].map(end => pair(range(0, end), range(0, end)))).bits() == 2
  expect checked_growth([4, 8].map(end => pair(range(0, end), range(7, 7)))).bits() == 4
  expect plan(pair(range(7, 7), range(0, 4))).grow(pair(range(7, 8), range(0, 4))) fails GrowError {
    trail: ["low"],
    problem: :no_room,
  }
}

test "a new case with no room is named" {
  expect plan(pair(one_of(["a", "b"]), range(0, 1)))
    .grow(pair(one_of(["a", "b", "c"]), range(0, 1))) fails GrowError {
      trail: ["low", "c"],
      problem: :no_room,
    }
}

test "a lower field gets its spare codes before another part can take them" {
  layout = checked_growth([0, 1].map(more => {
    choice([("key", range(0, 3 + more)), ("rows", pair(range(0, 2 + more), range(0, 2)))])
  }))

  expect layout.value_count() == 17
}

// Every code is used but one in each of the first case's rows.
fn porous(rows: Int, more: Int) -> Shape {
  choice([("key", range(1 - more, rows)), ("rows", pair(range(0, 2), range(1, rows * 3 / 4)))])
}

test "a range is split among up to 64 holes before it takes a bit" {
  expect checked_growth([porous(128, 0), porous(128, 64)]).bits() == 9
  expect checked_growth([porous(128, 0), porous(128, 65)]).bits() == 10
}

test "growing doesn't visit each of 2^58 holes" {
  first = plan(porous(1 << 58, 0))
  expect first.grow(porous(1 << 58, 1)).bits() == 60
  expect first.grow(porous(1 << 58, 1 << 50)).bits() == 61
}

test "a top field passes over 2^58 rows that each have a word in use" {
  shapes = [2, 3].map(high => {
    big = pair(range(0, 2), range(0, 1 << 58))
    choice([("small", pair(range(0, 2), range(0, high))), ("big", big)])
  })

  expect plan(shapes[0]).grow(shapes[1]).pack(case("small", pair_of(0, 3))) == (1 << 60) + 16
}

test "a range that widens by one in each of 200 releases keeps every word" {
  shapes = List.filled_by(200, more => choice([("a", range(0, more)), ("b", range(-more, 0))]))
  expect checked_growth(shapes).bits() == 9
}

test "a layout that would be wider than separate tags is refused" {
  shapes = [(1, 0), (2, 0), (2, 1)].map(((b, c)) => {
    rows = record([("a", range(0, 1)), ("b", range(0, b)), ("c", range(0, c))])
    choice([("rows", rows), ("key", range(0, 15))])
  })

  // The third value of b is past the keys, so c would need a sixth bit, where tags take five.
  layout = checked_growth(shapes[..2])
  expect layout.bits() == 5
  expect layout.grow(shapes[2]) fails GrowError { trail: [], problem: :too_wide }
}

test "ranges that agree at their ends are compared in between too" {
  shuffled = load(forged("@0 range 0..1@0 2..3@4 4..5@2 6..7@6"))
  expect compare(plan(range(0, 7)), shuffled) is :incompatible(_)
  expect compare(shuffled, plan(range(0, 7))) is :incompatible(_)
}

// The lowest fields use under half of their patterns, and the filler puts them out of step. So a
// new row of the first record fits in the holes of the second, and they alternate once for each
// `middle`.
fn weaving(middle: Int, top: Int) -> Shape {
  sparse = choice([("a", range(0, 24)), ("b", pair(range(0, 4), range(0, 4)))])
  first = record([("low", sparse), ("middle", range(1, middle)), ("top", range(0, top))])
  choice([
    ("first", first),
    ("filler", range(1, 64)),
    ("second", pair(sparse, range(0, 256 * middle))),
  ])
}

test "two records fill each other's holes, unless they'd alternate too often" {
  (middle, code) = each((1 << 14, 130), (1 << 15, 130), (1 << 16, 386), (1 << 40, 386))
  shapes = [weaving(middle, 128), weaving(middle, 129)]
  layout = load(plan(shapes[0]).grow(shapes[1]).save())
  word = layout.number(["first", "top"]).set(0, 129)
  expect word == u64(code * middle * 128)
  expect_accessors_of(
    layout,
    shapes,
    [word, word + 64, word + 128]
      .filter(near => layout.is_valid(near))
      .map(near => layout.unpack(near)),
  )
}
