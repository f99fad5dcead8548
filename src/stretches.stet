// Says where a node's codes lie, leaving out the holes that a record's lower fields make. A planned
// node has one stretch of codes, and one that has grown may have several.

import ./nodes { Case, Choice, Node }

// The codes from `start` up to, but not including, `end`.
pub data Stretch { start: i128, end: i128 }

pub spec fn Stretch.holds(self, start: Int, size: Int) -> Bool {
  @start <= start and start + size <= @end
}

// The part of this stretch that's in `start..end`, counted from `origin`.
pub fn Stretch.clip(self, start: i128, end: i128, origin: i128) -> Stretch {
  Stretch { start: max(@start, start) - origin, end: min(@end, end) - origin }
}

// The stretches are in order, and each starts with a valid code.
pub fn stretches_of(node: Node) -> List<Stretch> {
  if not node.has_holes() { return [Stretch { start: 0, end: node.span() }] }

  match node.form {
    :number(range) => joined(range.by_code.map(piece => {
      Stretch { start: piece.start, end: i128(piece.last) + 1 }
    }))
    :record(fields) => {
      top = fields.first_where(field => field.is_top_of(node)) else panic("it has holes, so bits")
      stretches_of(top.node).map(rows => {
        Stretch { start: rows.start << top.shift, end: rows.end << top.shift }
      })
    }
    :choice(choice) => joined(case_stretches(choice, node.span()).map(found => found.codes))
  }
}

// `host` is the position of the case in whose stretch this one starts, if any.
pub data CaseStretch { position: Int, codes: Stretch, host: Int? = none }

// The stretches of all of a choice's cases, in order of code. `end` is where the choice's codes
// end.
pub fn case_stretches(choice: Choice, end: i128) -> List<CaseStretch> {
  var all = List<CaseStretch>()
  for position in 0..choice.cases.size {
    Case { offset, node } = choice.cases.value_at(position)
    for own in stretches_of(node) {
      codes = Stretch { start: offset + own.start, end: min(offset + own.end, end) }
      all.push(CaseStretch { position, codes })
    }
  }

  all.sort_by(found => found.codes.start)

  // The innermost stretch that has begun and not ended is on top.
  var open = List<CaseStretch>()
  for edit found in all {
    while open.last() is some(outer) and outer.codes.end <= found.codes.start { _ = open.pop() }
    found.host = open.last()?.position
    open.push(found)
  }

  all
}

// Merges the stretches that touch or overlap. They're in order of their starts.
fn joined(stretches: [Stretch]) -> List<Stretch> {
  var result = List<Stretch>()
  for next in stretches {
    if edit result.last() is some(last) and next.start <= last.end {
      last.end = max(last.end, next.end)
    } else {
      result.push(next)
    }
  }

  result
}
