// Why a few words settle a comparison for all of them. Nothing here is compiled.
//
// In any layout, a value's word is a sum with one term for each of its cases and numbers, and a
// number's term grows evenly with it within a piece of its range. So if two layouts agree on the
// lowest word of each case, and wherever either has the end of a piece, they agree on every term.

import ./likeness { alike, case_is_alike, one_code_is_alike, other_has_code }
import ./meaning { case_code_fits, zero_is_a_code }
import ./records { is_in_record_span, low_part, next_field, replace_field, shifts_compose }
import ./soundness { case_has, field_code, has_cases, has_code, has_fields }
import ./trails { child_named, field_is_found, field_named }
import ../nodes { Case, Choice, Field, Node }
import ../ranges { Range, one_code_per_number, piece_has_numbers }

// The code is 0, the end of a piece, or a telling code of one part with 0 in the rest. `other` is
// what the node is compared with.
pub spec fn is_telling(node: Node, other: Node, code: Int) -> Bool {
  has_code(node, code)
    and (code == 0 or match node.form {
      :number(range) => (any piece in range.by_code { code == piece.start or code == piece.last })
        or (other.form is :number(pieces)
          and range.number_of(code) is some(number)
          and is_at_joint(pieces, number))
      :record(fields) => any field in fields {
        code == field_code(field, code) << field.shift
          and is_telling(field.node, counterpart(other, field.name), field_code(field, code))
      }
      :choice(choice) => any at in 0..choice.cases.size {
        is_telling(
          choice.cases.value_at(at).node,
          counterpart(other, choice.cases.key_at(at)),
          code - choice.cases.value_at(at).offset,
        )
      }
    })
}

// The number is on one side of a joint, where two pieces meet.
pub spec fn is_at_joint(range: Range, number: Int) -> Bool {
  any piece in range.by_number {
    range.low < piece.low == number or number == piece.high < range.high
  }
}

// If there's no part with this name, then any node will do, since code 0 already tells.
pub spec fn counterpart(other: Node, name: Str) -> Node { child_named(other, name) else other }

pub proof fn telling_words_settle_it(before: Node, after: Node, word: Int) {
  require every code in 0..before.last + 1 {
    if is_telling(before, after, code) { alike(before, code, after, code) }
  }

  require has_code(before, word)
  claim alike(before, word, after, word)

  same = Scale { old_shift: 0, new_shift: 0, zero: 0 }

  keeps_every_code(before, after, same, word)
}

// How a part's codes have to correspond if whole words are to stay the same. The part is at these
// shifts in the two layouts, and its old code 0 is now `zero`.
spec data Scale { old_shift: Int, new_shift: Int, zero: Int }
  where old_shift >= 0 and new_shift >= 0

// The two codes are as far from their zeros, once they're shifted into a word.
spec fn Scale.maps(self, old_code: Int, new_code: Int) -> Bool {
  (new_code - @zero) << @new_shift == old_code << @old_shift
}

spec fn Scale.image(self, old_code: Int) -> Int {
  opaque

  @zero + ((old_code << @old_shift) >> @new_shift)
}

proof fn image_is(scale: Scale, old_code: Int, new_code: Int) {
  require scale.maps(old_code, new_code)
  claim scale.image(old_code) == new_code
}

spec fn keeps(a: Node, b: Node, scale: Scale, code: Int) -> Bool {
  scale.maps(code, scale.image(code)) and alike(a, code, b, scale.image(code))
}

spec fn keeps_telling(a: Node, b: Node, scale: Scale) -> Bool {
  every code in 0..a.last + 1 {
    if is_telling(a, b, code) { keeps(a, b, scale, code) }
  }
}

proof fn zero_is_kept(a: Node, b: Node, scale: Scale) {
  require keeps_telling(a, b, scale)
  claim keeps(a, b, scale, 0) and alike(a, 0, b, scale.zero)

  zero_is_a_code(a)
}

proof fn keeps_every_code(a: Node, b: Node, scale: Scale, code: Int) {
  require keeps_telling(a, b, scale), has_code(a, code)
  claim keeps(a, b, scale, code)

  zero_is_kept(a, b, scale)
  if a.form is :number(a_range) and b.form is :number(b_range) {
    keeps_numbers(a, a_range, b, b_range, scale, code)
  }

  if a.form is :record(a_fields) and b.form is :record(b_fields) {
    prove every at, field in a_fields {
      keeps_field(a_fields, b_fields, scale, at, field_code(field, code))
    } by {
      field_keeps_telling(a, a_fields, b, b_fields, scale, at)
      other = partner(a_fields, b_fields, at)
      keeps_every_code(
        field.node,
        b_fields[other].node,
        field_scale(scale, field, b_fields[other]),
        field_code(field, code),
      )
    }

    keeps_fields(a, a_fields, b, b_fields, scale, code, a_fields.size)
  }

  if a.form is :choice(a_choice) and b.form is :choice(b_choice) {
    prove every at in 0..a_choice.cases.size {
      if case_has(a_choice, at, code) { keeps(a, b, scale, code) }
    } by {
      case_keeps_telling(a, a_choice, b, b_choice, scale, at)
      a_case = a_choice.cases.value_at(at)
      b_case = b_choice.cases[a_choice.cases.key_at(at)]
      inner = case_scale(scale, a_case, b_case)
      keeps_every_code(a_case.node, b_case.node, inner, code - a_case.offset)
      image = inner.image(code - a_case.offset)
      other_has_code(a_case.node, code - a_case.offset, b_case.node, image)
      case_code_fits(b, b_choice, a_choice.cases.key_at(at), image)
      case_scale_agrees(scale, a_case, b_case, code - a_case.offset, image)
    }
  }
}

// A number is between two telling ones that share a piece with it in both layouts. If those are
// kept, the range hasn't moved to another shift.
proof fn keeps_numbers(a: Node, a_range: Range, b: Node, b_range: Range, scale: Scale, code: Int) {
  require a.form is :number(own) and identical(own, a_range)
  require b.form is :number(own) and identical(own, b_range)
  require keeps_telling(a, b, scale), has_code(a, code)
  claim keeps(a, b, scale, code)

  number = a_range.number_of(code) else 0
  mine = a_range.piece_with(number)
  piece_has_numbers(a_range, mine, mine.start)
  piece_has_numbers(a_range, mine, mine.last)
  prove is_telling(a, b, mine.start) and is_telling(a, b, mine.last)

  // Without this step and the next, the search is too long for an importer.
  prove keeps(a, b, scale, mine.start) and keeps(a, b, scale, mine.last)

  // So the other range has both ends of the piece.
  prove b_range.number_of(scale.image(mine.start)) == mine.low
    and b_range.number_of(scale.image(mine.last)) == mine.high
  prove b_range.low <= mine.low and mine.high <= b_range.high

  theirs = b_range.piece_with(number)
  low = max(mine.low, theirs.low)
  high = min(mine.high, theirs.high)
  a_zero = mine.start - mine.low
  b_zero = theirs.start - theirs.low
  prove every end in low..high + 1 {
    if end == low or end == high { scale.maps(a_zero + end, b_zero + end) }
  } by {
    piece_has_numbers(a_range, mine, a_zero + end)
    piece_has_numbers(b_range, theirs, b_zero + end)
    prove is_telling(a, b, a_zero + end)
    one_code_per_number(b_range, scale.image(a_zero + end), b_zero + end)
  }

  maps_between(scale, a_zero, b_zero, low, high, number)
  piece_has_numbers(b_range, theirs, b_zero + number)
  one_code_per_number(a_range, code, a_zero + number)
  image_is(scale, code, b_zero + number)
}

proof fn maps_between(scale: Scale, a_zero: Int, b_zero: Int, low: Int, high: Int, number: Int) {
  require scale.maps(a_zero + low, b_zero + low), scale.maps(a_zero + high, b_zero + high)
  require low <= number <= high
  claim scale.maps(a_zero + number, b_zero + number)

  // Two numbers that are both kept show that the shifts are the same.
  if low < high { prove 1 << scale.new_shift == 1 << scale.old_shift }
}

// Choices

spec fn case_scale(scale: Scale, a_case: Case, b_case: Case) -> Scale {
  Scale { ..scale, zero: scale.image(a_case.offset) - b_case.offset }
}

proof fn case_scale_agrees(scale: Scale, a_case: Case, b_case: Case, old_code: Int, new_code: Int) {
  require scale.maps(a_case.offset, scale.image(a_case.offset))
  claim case_scale(scale, a_case, b_case).maps(old_code, new_code)
    == scale.maps(a_case.offset + old_code, b_case.offset + new_code)
}

proof fn case_keeps_telling(
  a: Node,
  a_choice: Choice,
  b: Node,
  b_choice: Choice,
  scale: Scale,
  at: Int,
) {
  require has_cases(a, a_choice), has_cases(b, b_choice), 0 <= at < a_choice.cases.size
  require keeps_telling(a, b, scale)

  spec a_case = a_choice.cases.value_at(at)

  claim scale.maps(a_case.offset, scale.image(a_case.offset))
  claim b_choice.cases.get(a_choice.cases.key_at(at)) is some(b_case)
    and keeps_telling(a_case.node, b_case.node, case_scale(scale, a_case, b_case))

  zero_is_a_code(a_case.node)
  prove is_telling(a_case.node, counterpart(b, a_choice.cases.key_at(at)), 0)
  prove is_telling(a, b, a_case.offset)
  case_is_alike(a, a_choice, at, a_case.offset, b, scale.image(a_case.offset))
  b_case = b_choice.cases[a_choice.cases.key_at(at)]
  inner = case_scale(scale, a_case, b_case)
  prove every code in 0..a_case.node.last + 1 {
    if is_telling(a_case.node, b_case.node, code) { keeps(a_case.node, b_case.node, inner, code) }
  } by {
    whole = a_case.offset + code
    prove is_telling(a, b, whole)
    case_is_alike(a, a_choice, at, whole, b, scale.image(whole))
    case_scale_agrees(scale, a_case, b_case, code, scale.image(whole) - b_case.offset)
  }
}

// Records. Their fields may be in different orders, so these change one field at a time.

spec fn partner(a_fields: [Field], b_fields: [Field], at: Int) -> Int {
  require 0 <= at < a_fields.size

  field_named(b_fields, a_fields[at].name) else 0
}

spec fn field_scale(scale: Scale, a_field: Field, b_field: Field) -> Scale {
  Scale {
    old_shift: scale.old_shift + a_field.shift,
    new_shift: scale.new_shift + b_field.shift,
    zero: field_code(b_field, scale.zero),
  }
}

spec fn keeps_field(
  a_fields: [Field],
  b_fields: [Field],
  scale: Scale,
  at: Int,
  part: Int,
) -> Bool {
  0 <= at < a_fields.size
    and field_named(b_fields, a_fields[at].name) is some(other)
    and keeps(
      a_fields[at].node,
      b_fields[other].node,
      field_scale(scale, a_fields[at], b_fields[other]),
      part,
    )
}

// Raising one field from its zero keeps the codes in step exactly if it does for that field alone.
proof fn field_scale_agrees(
  scale: Scale,
  a_field: Field,
  b_field: Field,
  old_code: Int,
  new_code: Int,
  old_part: Int,
  new_part: Int,
) {
  require scale.maps(old_code, new_code)

  spec inner = field_scale(scale, a_field, b_field)

  claim inner.maps(old_part, new_part) == scale.maps(
    old_code + (old_part << a_field.shift),
    new_code + ((new_part - inner.zero) << b_field.shift),
  )

  shifts_compose(old_part, a_field.shift, scale.old_shift)
  shifts_compose(new_part - inner.zero, b_field.shift, scale.new_shift)
}

// Replacing a field by alike codes on both sides leaves the records alike.
proof fn replace_alike(
  a: Node,
  a_fields: [Field],
  a_code: Int,
  b: Node,
  b_fields: [Field],
  b_code: Int,
  at: Int,
  a_part: Int,
  b_part: Int,
) {
  require has_fields(a, a_fields),
    has_fields(b, b_fields),
    alike(a, a_code, b, b_code),
    0 <= at < a_fields.size

  spec other = partner(a_fields, b_fields, at)
  spec a_after = a_code + ((a_part - field_code(a_fields[at], a_code)) << a_fields[at].shift)
  spec b_after = b_code + ((b_part - field_code(b_fields[other], b_code)) << b_fields[other].shift)

  require alike(a_fields[at].node, a_part, b_fields[other].node, b_part)

  claim alike(a, a_after, b, b_after)

  replace_field(a, a_fields, at, a_code, a_part)
  replace_field(b, b_fields, other, b_code, b_part)
  prove every index, field in a_fields {
    field_named(b_fields, field.name) is some(found)
      and (found == other) == (index == at)
      and alike(
        field.node,
        field_code(field, a_after),
        b_fields[found].node,
        field_code(b_fields[found], b_after),
      )
  }

  prove every field in a_fields { field_code(field, a_after) <= field.node.last }
  prove every index, field in b_fields { field_code(field, b_after) <= field.node.last } by {
    prove field_code(field, b_code) <= field.node.last by { field_is_found(b, b_fields, index) }
  }

  is_in_record_span(a, a_fields, a_after)
  is_in_record_span(b, b_fields, b_after)
}

proof fn field_keeps_telling(
  a: Node,
  a_fields: [Field],
  b: Node,
  b_fields: [Field],
  scale: Scale,
  at: Int,
) {
  require has_fields(a, a_fields), has_fields(b, b_fields), 0 <= at < a_fields.size
  require keeps_telling(a, b, scale)
  claim field_named(b_fields, a_fields[at].name) is some(other)
    and keeps_telling(
      a_fields[at].node,
      b_fields[other].node,
      field_scale(scale, a_fields[at], b_fields[other]),
    )

  zero_is_kept(a, b, scale)
  a_field = a_fields[at]
  b_field = b_fields[partner(a_fields, b_fields, at)]
  inner = field_scale(scale, a_field, b_field)
  prove every part in 0..a_field.node.last + 1 {
    if is_telling(a_field.node, b_field.node, part) {
      keeps(a_field.node, b_field.node, inner, part)
    }
  } by {
    whole = part << a_field.shift
    field_is_telling(a, a_fields, b, at, part)
    prove keeps(a, b, scale, whole)
    new_part = field_code(b_field, scale.image(whole))
    replace_alike(a, a_fields, 0, b, b_fields, scale.zero, at, part, new_part)
    one_code_is_alike(
      a,
      whole,
      b,
      scale.image(whole),
      scale.zero + ((new_part - inner.zero) << b_field.shift),
    )
    field_scale_agrees(scale, a_field, b_field, 0, scale.zero, part, new_part)
    image_is(inner, part, new_part)
  }
}

proof fn field_is_telling(node: Node, fields: [Field], other: Node, at: Int, part: Int) {
  require has_fields(node, fields), 0 <= at < fields.size
  require is_telling(fields[at].node, counterpart(other, fields[at].name), part)

  spec code = part << fields[at].shift

  claim is_telling(node, other, code)
    and field_code(fields[at], code) == part
    and field_code(fields[at], 0) == 0

  zero_is_a_code(node)
  prove every field in fields { field_code(field, 0) == 0 }
  replace_field(node, fields, at, 0, part)
  is_in_record_span(node, fields, code)
}

// Builds the code up from 0, a field at a time.
proof fn keeps_fields(
  a: Node,
  a_fields: [Field],
  b: Node,
  b_fields: [Field],
  scale: Scale,
  code: Int,
  count: Int,
) {
  require has_fields(a, a_fields), has_fields(b, b_fields), 0 <= count <= a_fields.size, code >= 0
  require keeps(a, b, scale, 0), alike(a, 0, b, scale.zero)
  require every at, field in a_fields {
    keeps_field(a_fields, b_fields, scale, at, field_code(field, code))
  }

  decreases count

  spec built = low_part(a_fields, count, code)

  claim keeps(a, b, scale, built)
  claim every at in count..a_fields.size { field_code(a_fields[at], built) == 0 }

  if count == 0 { return }
  at = count - 1
  keeps_fields(a, a_fields, b, b_fields, scale, code, at)
  next_field(a, a_fields, at, code)
  keeps_one_more(
    a,
    a_fields,
    b,
    b_fields,
    scale,
    low_part(a_fields, at, code),
    at,
    field_code(a_fields[at], code),
  )
  replace_field(a, a_fields, at, low_part(a_fields, at, code), field_code(a_fields[at], code))
}

proof fn keeps_one_more(
  a: Node,
  a_fields: [Field],
  b: Node,
  b_fields: [Field],
  scale: Scale,
  code: Int,
  at: Int,
  part: Int,
) {
  require has_fields(a, a_fields),
    has_fields(b, b_fields),
    keeps_field(a_fields, b_fields, scale, at, part)
  require alike(a, 0, b, scale.zero), keeps(a, b, scale, code)
  require field_code(a_fields[at], code) == 0, field_code(a_fields[at], 0) == 0
  claim keeps(a, b, scale, code + (part << a_fields[at].shift))

  a_field = a_fields[at]
  b_field = b_fields[partner(a_fields, b_fields, at)]
  inner = field_scale(scale, a_field, b_field)
  new_code = scale.image(code)
  one_code_is_alike(a_field.node, 0, b_field.node, field_code(b_field, new_code), inner.zero)
  replace_alike(a, a_fields, code, b, b_fields, new_code, at, part, inner.image(part))
  field_scale_agrees(scale, a_field, b_field, code, new_code, part, inner.image(part))
  image_is(
    scale,
    code + (part << a_field.shift),
    new_code + ((inner.image(part) - inner.zero) << b_field.shift),
  )
}
