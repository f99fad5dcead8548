// Draws a layout as text, with a row for each part and a column for each bit.

import unicode
import ./nodes { Node, low_mask }
import ./windows { Window }

type Diagram { bits: Int, rows: List<List<Text>> = [] }

// Where a node is in the word, and how far its rows are indented.
type Place { window: Window, depth: Int }

pub fn draw(root: Node) -> Text {
  var diagram = Diagram { bits: root.bits }
  diagram.add_ruler()
  place = Place { window: Window.of_root(root), depth: 0 }
  diagram.add_contents(root, place)

  // A payload's spare codes may belong to the cases after it, so only the root lists its own.
  if root.form is :choice(_) and root.last < low_mask(root.bits) {
    diagram.add_codes("(spare)", root, place, root.last + 1, low_mask(root.bits), "")
  }

  values = if root.value_count == 1 { "value" } else { "values" }
  size = root.bits.with_noun("bit", "bits")
  summary = "{root.value_count} {values} in {size}, with {root.spare_count()} to spare"
  "{summary}\n{unicode.format_table(diagram.rows, [])}"
}

fn Diagram.add_ruler(edit self) {
  if @bits > 10 {
    tens = @picture(bit => if bit < 10 { " " } else { "{bit / 10}" })
    @rows.push(["", tens.trim_end()])
  }

  if @bits > 0 { @rows.push(["bit", @picture(bit => "{bit % 10}")]) }
}

// Adds the rows for what's inside a node.
fn Diagram.add_contents(edit self, node: Node, place: Place) {
  depth = place.depth + 1
  match node.form {
    :number(_) => @add_field("(number)", node, place)
    :record(fields) => for field in reverse fields {
      window = place.window.of_field(node, field)
      @add_field(field.name, field.node, Place { ..place, window })
      if field.node.form is not :number(_) { @add_contents(field.node, Place { window, depth }) }
    }
    :choice(choice) => for name, case in choice.cases {
      hidden = if case.host is some(host) { ", hidden in {choice.cases.key_at(host)}" } else { "" }
      @add_codes(name, node, place, case.offset, case.offset + case.node.last, hidden)
      @add_contents(case.node, Place { window: place.window.of_case(case), depth })
    }
  }
}

fn Diagram.add_field(edit self, name: Str, node: Node, place: Place) {
  note = match node.form {
    :number(range) => "{range.low} to {range.high}"
    :record(fields) => fields.size.with_noun("field", "fields")
    :choice(choice) => choice.cases.size.with_noun("case", "cases")
  }

  @add_row(name, node, place, note, _ => "#")
}

// Shows the leading bits that all of these codes share, and a * for each of the rest.
fn Diagram.add_codes(
  edit self,
  name: Str,
  node: Node,
  place: Place,
  first: u64,
  last: u64,
  remark: Str,
) {
  codes = if first == last { "code {first}" } else { "codes {first} to {last}" }
  varying = (first ^ last).bit_width()
  @add_row(name, node, place, codes + remark, bit => {
    if bit < varying { "*" } else { "{(first >> bit) & 1}" }
  })
}

// `mark` is given each of the node's own bits, counted from its lowest.
fn Diagram.add_row(
  edit self,
  name: Str,
  node: Node,
  place: Place,
  note: Str,
  mark: fn(Int) -> Text,
) {
  Window { base, shift, .. } = place.window
  picture = @picture(bit => if shift <= bit < shift + node.bits { mark(bit - shift) } else { "." })
  is_offset = node.bits > 0 and (base & low_mask(shift + node.bits)) != 0
  source = if is_offset { ", in word - {base}" } else { "" }
  @rows.push(["{"  ".repeat(place.depth)}{name}", picture, note + source])
}

// One mark for each bit, from the highest down, with a space between bytes.
fn Diagram.picture(self, mark: fn(Int) -> Text) -> Text {
  var picture = ""
  for bit in reverse 0..@bits {
    picture.add(mark(bit))
    if bit > 0 and bit % 8 == 0 { picture.add(" ") }
  }

  picture
}
