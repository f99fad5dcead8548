import sparetags { InvalidWord, Shape, Value, ValueError, fields, number, plan, range, record }

fn point() -> Shape { record([("x", range(-2, 2)), ("y", range(10, 12))]) }

fn point_at(x: Int, y: Int) -> Value { fields([("x", number(x)), ("y", number(y))]) }

test "a range is counted from its low end" {
  layout = plan(range(1990, 2020))
  expect layout.bits() == 5 and layout.value_count() == 31 and layout.spare_count() == 1
  expect layout.pack(number(1993)) == 3
  expect layout.unpack(30) == number(2020)
  expect layout.unpack(31) fails InvalidWord { word: 31 }
}

test "any range packs just its own numbers" (a: Int, b: Int, n: Int) {
  layout = plan(range(min(a, b), max(a, b)))
  if min(a, b) <= n <= max(a, b) {
    expect layout.unpack(layout.pack(number(n))) == number(n)
  } else {
    expect layout.pack(number(n)) fails ValueError { problem: :out_of_range(_), .. }
  }
}

test "fields are stacked from the lowest bit, in the order they were declared" {
  layout = plan(point())
  expect layout.bits() == 5
  expect layout.pack(point_at(1, 12)) == 0b10_011
  expect layout.pack(fields([("y", number(12)), ("x", number(1))])) == 0b10_011
  expect layout.unpack(0b10_011) == point_at(1, 12)
  expect "{layout.unpack(0b10_011)}" == "\{x: 1, y: 12}"
}

test "a spare pattern in any field, or a stray high bit, is rejected" {
  word: u64 = each(0b00_101, 0b11_000, 0b1_00_000, 1 << 63)
  expect plan(point()).unpack(word) fails InvalidWord { .. }
  expect not plan(point()).is_valid(word)
}

test "a record can fill the word, and still have a field of no bits" {
  layout = plan(record([("all", range(Int.min_value(), Int.max_value())), ("one", range(7, 7))]))
  value = fields([("all", number(Int.max_value())), ("one", number(7))])
  expect layout.bits() == 64 and layout.spare_count() == 0
  expect layout.pack(value) == u64.max_value()
  expect layout.unpack(u64.max_value()) == value
}

fn shape_refusal(shape: Shape) -> Text {
  _ = plan(shape) catch e { return "{e}" }
  "planned"
}

test shape_refusal {
  record([("a", record([("b", range(1, 0))]))])                => "a.b: the range ends before it starts"
  record([("a", range(0, 1)), ("a", range(0, 1))])             => "the name a is used twice"
  record([("a", range(0, 1 << 32)), ("b", range(1, 1 << 32))]) => "it needs more than 64 bits"
}

fn value_refusal(value: Value) -> Text {
  _ = plan(point()).pack(value) catch ValueError(e) { return "{e}" }
  "packed"
}

test value_refusal {
  point_at(3, 10)            => "x: 3 is out of range"
  point_at(0, 9)             => "y: 9 is out of range"
  number(0)                  => "the shape has another kind of part here"
  fields([("x", number(0))]) => "the field y is missing"
  fields([("x", number(0)), ("y", number(10)), ("z", number(0))]) => "nothing is named z"
}
