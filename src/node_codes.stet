// The codes that a node uses, as a set.

import ./code_sets { CodeSet, CodeSets, no_codes }
import ./nodes { Field, Node }
import ./rows { Row, no_fields }
import ./views { moved }

pub fn codes_of(edit sets: CodeSets, node: Node) -> CodeSet {
  if not node.has_holes() { return sets.stretch(0, node.span()) }

  var codes = no_codes
  match node.form {
    :number(range) => for piece in range.by_code {
      codes = sets.union(codes, sets.stretch(piece.start, i128(piece.last) - piece.start + 1))
    }
    :record(fields) => codes = codes_of_fields(edit sets, fields)
    :choice(choice) => for _, case in choice.cases {
      codes = sets.union(codes, codes_at(edit sets, case.node, case.offset))
    }
  }

  codes
}

fn codes_at(edit sets: CodeSets, node: Node, origin: i128) -> CodeSet {
  if node.has_holes() {
    moved(edit sets, codes_of(edit sets, node), origin)
  } else {
    sets.stretch(origin, node.span())
  }
}

// The codes of these fields, if the first were at bit 0.
pub fn codes_of_fields(edit sets: CodeSets, fields: [Field]) -> CodeSet {
  var row = no_fields
  for field in fields { row = with_field(edit sets, row, field.node) }
  row.codes
}

// The row with one more field on top.
pub fn with_field(edit sets: CodeSets, lower: Row, node: Node) -> Row {
  codes = sets.stack(codes_of(edit sets, node), lower.codes, lower.bits)
  Row { codes, bits: lower.bits + node.bits }
}
