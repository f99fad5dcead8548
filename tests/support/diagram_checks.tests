// Reads a diagram's text as a person would, and compares it with what's packed.

import sparetags { Layout, Value }
import ./model { part_at }

// A row's marks, from the highest bit down, and what it says to subtract from a word first.
data Picture { marks: Text, base: u64 }

fn picture_in(row: Str) -> Picture {
  (_, subtracted) = row.cut_text(", in word - ")
  columns = row.split_text("  ").filter(column => not column.is_blank())
  Picture {
    marks: columns[1].replace(" ", ""),
    base: (subtracted else "0").to_u64() else panic("{row}"),
  }
}

// The number in the bits that aren't dotted.
fn Picture.code_in(self, word: u64) -> Int {
  var code = 0
  for at, mark in @marks.bytes {
    if mark != '.' { code = code * 2 + @bit_under(at, word) }
  }

  code
}

fn Picture.bit_under(self, at: Int, word: u64) -> Int {
  Int(((word - @base) >> (@marks.size - 1 - at)) & 1)
}

// The ends of a note such as "-2 to 2", "codes 5 to 7" or "code 3".
fn ends_in(row: Str) -> (Int, Int) {
  (note, _) = (row.split_text("  ").last() else panic("{row}")).cut(',')
  numbers = note.words().filter_map(word => word.to_int())
  (numbers[0], numbers[numbers.size - 1])
}

// A row, and the names that lead to its part. A piece's row has the trail of its number.
data Row { trail: List<Str>, text: Str, is_piece: Bool }

fn rows_of(diagram: Str) -> List<Row> {
  var rows = List<Row>(), names = List<Str>()
  for text in (diagram.cut_text("\nbit ").1 else panic("there's no ruler")).lines()[1..] {
    name = text.words().first() else panic("{text}")
    names.truncate((text.size - text.trim_start().size) / 2)
    is_piece = name.to_int() is not none
    if not is_piece { names.push(name) }
    rows.push(Row { trail: names.filter(each => each != "(number)"), text, is_piece })
  }

  rows
}

// Reads a word as a person would, from a row of codes alone.
fn has_codes_of(row: Str, word: u64) -> Bool {
  picture = picture_in(row)
  (first, last) = ends_in(row)
  if not first <= picture.code_in(word) <= last { return false }

  for at, mark in picture.marks.bytes {
    if mark.to_digit(2) is some(bit) { expect picture.bit_under(at, word) == bit }
  }

  true
}

// The rows are all those of one part, which the word has.
fn expect_rows_show(rows: [Row], word: u64, part: Value) {
  stretches = rows.filter(row => row.text.contains("code") and not row.is_piece)
  expect stretches.is_empty() or stretches.count(row => has_codes_of(row.text, word)) == 1

  :number(n) = part else return
  own = rows.first_where(row => not row.text.contains("code")) else panic("a number has no row")
  (low, high) = ends_in(own.text)
  code = picture_in(own.text).code_in(word)
  expect low <= n <= high
  if not rows.any(row => row.is_piece) {
    expect low + code == n
    return
  }

  [piece] =
    rows.filter(row => row.is_piece and has_codes_of(row.text, word)) else panic("not one piece")
  expect piece.text.words().first()?.to_int() == n - (code - ends_in(piece.text).0)
}

// Its codes have to fit in an Int.
pub fn expect_diagram_shows(layout: Layout, values: [Value]) {
  if not 0 < layout.bits() < 63 { return }

  diagram = layout.diagram()
  for _, rows in rows_of(diagram).group_by(row => row.trail.join(".")) {
    for value in values {
      if part_at(value, rows[0].trail) is some(part) {
        expect_rows_show(rows, layout.pack(value), part)
      }
    }
  }
}
