// The layout that the planner is proved never to lose to. Nothing here is compiled.

import ../nodes { Node }
import ../shapes { Shape }

// The size of a shape if every choice has a tag beside its widest payload.
pub spec fn bits_with_separate_tags(shape: Shape) -> Int {
  claim result >= 0

  match shape {
    :range(low, high) => bits_for(high - low + 1)
    :record(fields) => total_bits(fields)
    :choice(cases) => bits_for(cases.size) + widest_bits(cases)
  }
}

pub spec fn total_bits(parts: [(Text, Shape)]) -> Int {
  claim result >= 0
  claim every at in 0..parts.size { bits_with_separate_tags(parts[at].1) <= result }

  if parts.size == 0 { return 0 }
  total_bits(parts[..parts.size - 1]) + bits_with_separate_tags(parts[parts.size - 1].1)
}

pub spec fn widest_bits(parts: [(Text, Shape)]) -> Int {
  claim result >= 0
  claim every at in 0..parts.size { bits_with_separate_tags(parts[at].1) <= result }

  if parts.size == 0 { return 0 }
  max(widest_bits(parts[..parts.size - 1]), bits_with_separate_tags(parts[parts.size - 1].1))
}

// The fewest bits that have this many patterns.
pub spec fn bits_for(count: Int) -> Int {
  decreases max(count, 0)

  claim result >= 0 and count <= 1 << result
  claim result == 0 or count > 1 << (result - 1)

  if count <= 1 { 0 } else { 1 + bits_for((count + 1) / 2) }
}

pub proof fn fields_add_up(fields: [(Text, Shape)], planned: [(Text, Node)]) {
  require planned.size == fields.size
  require every at in 0..fields.size { planned[at].1.bits <= bits_with_separate_tags(fields[at].1) }

  claim planned.sum(((_, node)) => node.bits) <= total_bits(fields)

  if fields.size > 0 {
    fields_add_up(fields[..fields.size - 1], planned[..planned.size - 1])
  }
}

// End to end, the cases take no more codes than they would if each had the widest one's patterns.
pub proof fn cases_fit(planned: [(Text, Node)], widest: Int, tag_bits: Int) {
  require widest >= 0, tag_bits >= 0, planned.size <= 1 << tag_bits
  require planned.all(((_, node)) => node.bits <= widest)

  claim planned.sum(((_, node)) => node.last + 1) <= 1 << (tag_bits + widest)

  shift_of_sum(tag_bits, widest)
}
