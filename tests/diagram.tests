import crc
import random
import sparetags { Layout, Value, choice, nothing, one_of, optional, plan, range, record }
import ./support/model { part_at }
import ./support/random_shapes { random_value, small_shape, wide_shape }

test "a tag is shown in the spare pattern of a field" {
  lamp = optional(record([("color", one_of(["red", "green", "blue"])), ("level", range(1, 512))]))
  expect plan(lamp).diagram().lines() == [
    "1537 values in 11 bits, with 511 to spare",
    "           1",
    "bit        098 76543210",
    "some       *** ********  codes 0 to 1535",
    "  color    ##. ........  3 cases",
    "    red    00. ........  code 0",
    "    green  01. ........  code 1",
    "    blue   10. ........  code 2",
    "  level    ..# ########  1 to 512",
    "none       110 00000000  code 1536",
    "(spare)    11* ********  codes 1537 to 2047",
  ]
}

test "a hidden case names its host, and a payload says what to subtract" {
  wide = record([("low", range(0, 4)), ("high", range(0, 4))])
  shape = choice([("tiny", range(0, 2)), ("wide", wide), ("rest", range(0, 23))])
  expect plan(shape).diagram().lines() == [
    "52 values in 6 bits, with 12 to spare",
    "bit         543210",
    "tiny        0001**  codes 5 to 7, hidden in wide",
    "  (number)  ....##  0 to 2, in word - 5",
    "wide        ******  codes 0 to 39",
    "  high      ###...  0 to 4",
    "  low       ...###  0 to 4",
    "rest        1*****  codes 40 to 63",
    "  (number)  .#####  0 to 23, in word - 40",
  ]
}

test "the smallest and largest layouts can be drawn" {
  expect plan(nothing()).diagram() == "1 value in 0 bits, with 0 to spare\n"
  full = plan(range(Int.min_value(), Int.max_value())).diagram()
  expect full.starts_with("18446744073709551616 values in 64 bits") and full.count("#") == 64
}

// A row's marks, from the highest bit down, and what it says to subtract from a word first.
data Picture { marks: Text, base: u64 }

fn picture_in(row: Str) -> Picture {
  (_, subtracted) = row.cut_text(", in word - ")
  columns = row.split_text("  ").filter(column => not column.is_blank())
  Picture {
    marks: columns[1].replace(" ", ""),
    base: (subtracted else "0").to_u64() else panic("{row}"),
  }
}

// The number in the bits that aren't dotted.
fn Picture.code_in(self, word: u64) -> Int {
  var code = 0
  for at, mark in @marks.bytes {
    if mark != '.' { code = code * 2 + @bit_under(at, word) }
  }

  code
}

fn Picture.bit_under(self, at: Int, word: u64) -> Int {
  Int(((word - @base) >> (@marks.size - 1 - at)) & 1)
}

// The ends of a note such as "-2 to 2", "codes 5 to 7" or "code 3".
fn ends_in(row: Str) -> (Int, Int) {
  (note, _) = (row.split_text("  ").last() else panic("{row}")).cut(',')
  numbers = note.words().filter_map(word => word.to_int())
  (numbers[0], numbers[numbers.size - 1])
}

// A row, and the names that lead to its part. A piece's row has the trail of its number.
data Row { trail: List<Str>, text: Str, is_piece: Bool }

fn rows_of(diagram: Str) -> List<Row> {
  var rows = List<Row>(), names = List<Str>()
  for text in (diagram.cut_text("\nbit ").1 else panic("there's no ruler")).lines()[1..] {
    name = text.words().first() else panic("{text}")
    names.truncate((text.size - text.trim_start().size) / 2)
    is_piece = name.to_int() is not none
    if not is_piece { names.push(name) }
    rows.push(Row { trail: names.filter(each => each != "(number)"), text, is_piece })
  }

  rows
}

// Reads a word as a person would, from a row of codes alone.
fn has_codes_of(row: Str, word: u64) -> Bool {
  picture = picture_in(row)
  (first, last) = ends_in(row)
  if not first <= picture.code_in(word) <= last { return false }

  for at, mark in picture.marks.bytes {
    if mark.to_digit(2) is some(bit) { expect picture.bit_under(at, word) == bit }
  }

  true
}

// The rows are all those of one part, which the word has.
fn expect_rows_show(rows: [Row], word: u64, part: Value) {
  stretches = rows.filter(row => row.text.contains("code") and not row.is_piece)
  expect stretches.is_empty() or stretches.count(row => has_codes_of(row.text, word)) == 1

  :number(n) = part else return
  own = rows.first_where(row => not row.text.contains("code")) else panic("a number has no row")
  (low, high) = ends_in(own.text)
  code = picture_in(own.text).code_in(word)
  expect low <= n <= high
  if not rows.any(row => row.is_piece) {
    expect low + code == n
    return
  }

  [piece] =
    rows.filter(row => row.is_piece and has_codes_of(row.text, word)) else panic("not one piece")
  expect piece.text.words().first()?.to_int() == n - (code - ends_in(piece.text).0)
}

// Its codes have to fit in an Int.
pub fn expect_diagram_shows(layout: Layout, values: [Value]) {
  if not 0 < layout.bits() < 63 { return }

  diagram = layout.diagram()
  for _, rows in rows_of(diagram).group_by(row => row.trail.join(".")) {
    for value in values {
      if part_at(value, rows[0].trail) is some(part) {
        expect_rows_show(rows, layout.pack(value), part)
      }
    }
  }
}

test "each number and each case is where the diagram says it is" (seed: Int) {
  var rng = random.new(seed)
  shape = small_shape(edit rng, rng.between(1, 20))
  expect_diagram_shows(plan(shape), List.filled_by(10, _ => random_value(edit rng, shape)))
}

// The number is from before diagrams worked out a hidden case's host for themselves.
test "planned layouts are drawn as they always were" {
  var rng = random.new(2027), digest: u32 = 0
  for _ in 0..200 {
    for shape in [small_shape(edit rng, rng.between(2, 20)), wide_shape(edit rng)] {
      digest = crc.crc32(digest, plan(shape).diagram())
    }
  }

  expect digest == 2_380_662_430
}
