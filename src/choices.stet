// Places a choice's cases. Each gets a stretch of the choice's codes, which starts where the case
// before it ran out. So the stretch that a code is in serves as its tag, and needs no bits of its
// own.

import ./nodes { Case, Choice, Node, Run }

// Returns none if the cases don't fit in a word.
pub fn place_cases(take parts: List<(Text, Node)>) -> Node? {
  var cases = Map<Text, Case>(), runs = List<Run>(), end: i128 = 0, value_count: i128 = 0
  for (name, node) in take parts {
    offset = try u64.of(end)
    end += node.span()
    value_count += node.value_count
    runs.push(Run { start: offset, position: cases.size })
    cases[name] = Case { offset, node }
  }

  last = try u64.of(end - 1)
  Node { bits: last.bit_width(), last, value_count, form: :choice(Choice { cases, runs }) }
}
