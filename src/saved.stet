// Writes a layout as text, and reads it back. Every later version has to load what this one writes.
//
//   sparetags layout 1
//   @0 choice of 2 in 3 bits
//   some@0 range 1..5@0 6..6@6
//   none@5 record of 0
//   check 676e8f36
//
// Each part has a line, and those of its cases or fields follow. After an @ comes a case's first
// code, a field's lowest bit or a piece's first code. Names are percent-encoded. The last line has
// the CRC-32 of the others.

import crc
import unicode
import ./assembly { assemble_choice, assemble_record }
import ./matching { is_as_narrow_as_tags, shape_of }
import ./nodes { Bits, Case, Node }
import ./ranges { Piece, Range, distance }
import ./proofs/separate_tags { bits_with_separate_tags }

const first_line = "sparetags layout 1\n"

pub type LoadError = not_a_layout | damaged

pub LoadError is Shown {
  fn text(self) -> Text {
    match self {
      :not_a_layout => "the text isn't a saved layout"
      :damaged => "the saved layout has been cut short or changed"
    }
  }
}

pub fn write(root: Node) -> Text {
  var text: Text = first_line
  add_part(edit text, "", 0, root)
  text + last_line(text)
}

// It has no line end, since white space around the text is ignored and so couldn't be checked.
fn last_line(lines: Str) -> Text { "check {Int(crc.crc32(0, lines)).hex(8)}" }

fn add_part(edit text: Text, name: Str, start: u64, node: Node) {
  text.add("{name.percent_encode()}@{start} ")
  match node.form {
    :number(range) => {
      pieces = range.by_number.map(piece => "{piece.low}..{piece.high}@{piece.start}")
      text.add("range {pieces.join(" ")}\n")
    }
    :record(fields) => {
      text.add("record of {fields.size}\n")
      for field in fields {
        add_part(edit text, field.name, u64(field.shift), field.node)
      }
    }
    :choice(choice) => {
      text.add("choice of {choice.cases.size} in {node.bits} bits\n")
      for own, case in choice.cases { add_part(edit text, own, case.offset, case.node) }
    }
  }
}

pub fn read(given: Str) -> Node fails LoadError {
  claim if succeeds { result.bits <= bits_with_separate_tags(shape_of(result)) }

  // Git and editors may have changed the line ends, and no name has one of its own.
  text = unicode.trim(given).replace("\r\n", "\n")
  if not text.starts_with(first_line) { fail :not_a_layout }

  (lines, check) = text.cut_last('\n')
  if check != last_line("{lines}\n") { fail :damaged }

  // Anyone can work out a checksum, so the layout is checked too. Writing it again finds whatever
  // the reading let by, such as a repeated case or a field at the wrong bit.
  root = read_parts(lines.lines()[1..]) else fail :damaged
  if write(root) != text or not is_as_narrow_as_tags(root, shape_of(root)) { fail :damaged }

  root
}

// `start` is a case's first code, or a field's lowest bit. `depth` is how many levels of parts are
// inside it.
type Part { name: Text, start: u64, node: Node, depth: Int }

// No saved layout is deeper, since planning runs out of stack by 150,000 levels. Loading would run
// out too, somewhere past 300,000.
const max_depth = 200_000

// Goes from the last line to the first, so that a part's cases or fields are ready when it's read.
fn read_parts(lines: [Str]) -> Node? {
  var ready = List<Part>()
  for line in reverse lines {
    words = line.split(' ').list()
    count = if words is [_, _, "of", number, ..] { try number.to_int() } else { 0 }
    if not 0 <= count <= ready.size { return none }

    var inner = ready.split_off(ready.size - count)
    inner.reverse()
    depth = inner.map(part => part.depth + 1).max() else 0
    if depth > max_depth { return none }

    (name, start) = try read_start(try words.first())
    node = try read_node(words[1..], inner)
    ready.push(Part { name: try name.percent_decode(), start, node, depth })
  }

  if ready.size == 1 { (try ready.pop()).node } else { none }
}

fn read_node(words: [Str], take inner: List<Part>) -> Node? {
  match words {
    ["range", ..] => {
      var pieces = List<Piece>()
      for word in words[1..] { pieces.push(try read_piece(word)) }
      Node.of_range(try Range.of(pieces))
    }
    ["record", "of", _] => {
      var fields = List<(Text, Node)>()
      for Part { name, node, .. } in take inner { fields.push((name, node)) }
      assemble_record(fields) catch _ { none }
    }
    ["choice", "of", _, "in", bits, "bits"] => {
      var cases = Map<Text, Case>()
      for Part { name, start, node, .. } in take inner {
        cases[name] = Case { offset: start, node }
      }

      assemble_choice(cases, try Bits.of(try bits.to_int())) catch _ { none }
    }
    else => none
  }
}

fn read_piece(word: Str) -> Piece? {
  (numbers, start) = try read_start(word)
  (first, rest) = numbers.cut_text("..")
  low = try first.to_int()
  high = try (try rest).to_int()
  if high < low { return none }

  Piece { start, last: try start.checked_add(distance(low, high)), low, high }
}

// Splits a word such as key@12.
fn read_start(word: Str) -> (Str, u64)? {
  (before, after) = word.cut('@')
  (before, try (try after).to_u64())
}
