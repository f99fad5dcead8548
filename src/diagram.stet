// Draws a layout as text, with a row for each part and a column for each bit.

import unicode
import ./nodes { Choice, Node, low_mask }
import ./ranges { Piece }
import ./stretches { CaseStretch, case_stretches }
import ./windows { Window }

type Diagram { bits: Int, rows: List<List<Text>> = [] }

// Where a node is in the word, and how far its rows are indented.
type Frame { window: Window, depth: Int }

pub fn draw(root: Node) -> Text {
  var diagram = Diagram { bits: root.bits }
  diagram.add_ruler()
  frame = Frame { window: Window.of_root(root), depth: 0 }
  diagram.add_contents(root, frame)

  // A payload's spare codes may belong to the cases after it, so only the root lists its own.
  if root.form is :choice(_) and root.last < low_mask(root.bits) {
    diagram.add_codes("(spare)", root, frame, root.last + 1, low_mask(root.bits), "")
  }

  values = if root.value_count == 1 { "value" } else { "values" }
  size = root.bits.with_noun("bit", "bits")
  summary = "{root.value_count} {values} in {size}, with {root.spare_count()} to spare"
  "{summary}\n{unicode.format_table(diagram.rows, [])}"
}

fn Diagram.add_ruler(edit self) {
  if @bits > 10 {
    tens = @picture(bit => if bit < 10 { " " } else { "{bit / 10}" })
    @rows.push(["", tens.trim_end()])
  }

  if @bits > 0 { @rows.push(["bit", @picture(bit => "{bit % 10}")]) }
}

// Adds the rows for what's inside a node.
fn Diagram.add_contents(edit self, node: Node, frame: Frame) {
  depth = frame.depth + 1
  match node.form {
    :number(_) => @add_field("(number)", node, frame)
    :record(fields) => for field in reverse fields {
      window = frame.window.of_field(node, field)
      @add_field(field.name, field.node, Frame { ..frame, window })
      if field.node.form is not :number(_) { @add_contents(field.node, Frame { window, depth }) }
    }
    :choice(choice) => @add_cases(node, choice, frame)
  }
}

// A case has a row for each stretch of its codes, and then the rows of its payload.
fn Diagram.add_cases(edit self, node: Node, choice: Choice, frame: Frame) {
  stretches = case_stretches(choice, node.span()).sorted_by(stretch => stretch.position)
  for at, CaseStretch { position, codes, host } in stretches {
    hidden = if host is some(other) { ", hidden in {choice.cases.key_at(other)}" } else { "" }
    name = choice.cases.key_at(position)
    @add_codes(name, node, frame, u64(codes.start), u64(codes.end - 1), hidden)
    if stretches.get(at + 1)?.position == position { continue }

    case = choice.cases.value_at(position)
    @add_contents(case.node, Frame { window: frame.window.of_case(case), depth: frame.depth + 1 })
  }
}

fn Diagram.add_field(edit self, name: Str, node: Node, frame: Frame) {
  note = match node.form {
    :number(range) => "{range.low} to {range.high}"
    :record(fields) => fields.size.with_noun("field", "fields")
    :choice(choice) => choice.cases.size.with_noun("case", "cases")
  }

  @add_row(name, node, frame, note, _ => "#")
  if node.form is :number(range) and not range.is_one_piece() {
    for Piece { start, last, low, high } in range.by_number {
      numbers = if low == high { "{low}" } else { "{low} to {high}" }
      @add_codes(numbers, node, Frame { ..frame, depth: frame.depth + 1 }, start, last, "")
    }
  }
}

// Shows the leading bits that all of these codes share, and a * for each of the rest.
fn Diagram.add_codes(
  edit self,
  name: Str,
  node: Node,
  frame: Frame,
  first: u64,
  last: u64,
  remark: Str,
) {
  codes = if first == last { "code {first}" } else { "codes {first} to {last}" }
  varying = (first ^ last).bit_width()
  @add_row(name, node, frame, codes + remark, bit => {
    if bit < varying { "*" } else { "{(first >> bit) & 1}" }
  })
}

// `mark` is given each of the node's own bits, counted from its lowest.
fn Diagram.add_row(
  edit self,
  name: Str,
  node: Node,
  frame: Frame,
  note: Str,
  mark: fn(Int) -> Text,
) {
  Window { base, shift, .. } = frame.window
  picture = @picture(bit => if shift <= bit < shift + node.bits { mark(bit - shift) } else { "." })
  is_offset = node.bits > 0 and (base & low_mask(shift + node.bits)) != 0
  source = if is_offset { ", in word - {base}" } else { "" }
  @rows.push(["{"  ".repeat(frame.depth)}{name}", picture, note + source])
}

// One mark for each bit, from the highest down, with a space between bytes.
fn Diagram.picture(self, mark: fn(Int) -> Text) -> Text {
  var picture = ""
  for bit in reverse 0..@bits {
    picture.add(mark(bit))
    if bit > 0 and bit % 8 == 0 { picture.add(" ") }
  }

  picture
}
