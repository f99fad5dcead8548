// The arithmetic of a record's code. Nothing here is compiled.

import ./soundness { bits_below, field_code, has_fields }
import ../nodes { Field, Node }

// The part of a record's code that's in its first `count` fields.
pub spec fn low_part(fields: [Field], count: Int, code: Int) -> Int {
  require 0 <= count <= fields.size

  code % (1 << bits_below(fields, count))
}

// One more field adds its own code, above those before it.
pub proof fn next_field(node: Node, fields: [Field], at: Int, code: Int) {
  require has_fields(node, fields), 0 <= at < fields.size, code >= 0
  claim low_part(fields, at + 1, code)
    == low_part(fields, at, code) + (field_code(fields[at], code) << fields[at].shift)

  prove bits_below(fields, at + 1) == bits_below(fields, at) + fields[at].node.bits

  split_remainder(code, bits_below(fields, at), fields[at].node.bits)
}

proof fn split_remainder(code: Int, shift: Int, bits: Int) {
  require code >= 0, shift >= 0, bits >= 0
  claim code % (1 << (shift + bits))
    == code % (1 << shift) + (((code >> shift) % (1 << bits)) << shift)
}

// A record has no bits besides its fields'.
pub proof fn fields_make_code(node: Node, fields: [Field], a: Int, b: Int) {
  require has_fields(node, fields), 0 <= a <= node.last, 0 <= b <= node.last
  require every field in fields { field_code(field, a) == field_code(field, b) }
  claim a == b

  prove every count in 0..=fields.size {
    low_part(fields, count, a) == low_part(fields, count, b)
  } by {
    // Both codes are built from the same fields, one at a time.
    if count > 0 {
      next_field(node, fields, count - 1, a)
      next_field(node, fields, count - 1, b)
    }
  }
}

// A record's span has every code whose fields are all in theirs.
pub proof fn is_in_record_span(node: Node, fields: [Field], code: Int) {
  require has_fields(node, fields), 0 <= code < 1 << node.bits
  require every field in fields {
    field.shift + field.node.bits < node.bits or field_code(field, code) <= field.node.last
  }

  claim code <= node.last

  prove every field in fields {
    if field.shift + field.node.bits == node.bits { code <= node.last }
  } by {
    top_field(field, code)
  }
}

// Nothing is above the top field.
pub proof fn top_field(field: Field, code: Int) {
  require 0 <= code < 1 << (field.shift + field.node.bits)
  claim field_code(field, code) == code >> field.shift
}

// Adding to the bits above a field leaves it alone.
pub proof fn add_above(field: Field, code: Int, amount: Int, shift: Int) {
  require code >= 0, shift >= field.shift + field.node.bits, code + (amount << shift) >= 0
  claim field_code(field, code + (amount << shift)) == field_code(field, code)

  gap = shift - field.shift - field.node.bits

  // The amount is a whole number of the field's periods.
  shifts_compose(amount, gap, field.node.bits)
  prove amount << shift == amount * (1 << gap) * (1 << field.node.bits) * (1 << field.shift) by {
    shifts_compose(amount, gap + field.node.bits, field.shift)
  }

  // So it drops out of the remainder.
  unfold field_code(field, code)
  unfold field_code(field, code + (amount << shift))
  add_multiple(code, amount * (1 << gap), 1 << field.shift, 1 << field.node.bits)
}

proof fn add_multiple(code: Int, times: Int, unit: Int, patterns: Int) {
  require code >= 0, unit > 0, patterns > 0, code + times * patterns * unit >= 0
  claim (code + times * patterns * unit) / unit % patterns == code / unit % patterns

  prove (code + times * patterns * unit) / unit == code / unit + times * patterns
}

// Puts the next field's code on top of those before it.
pub proof fn stack_code(node: Node, fields: [Field], at: Int, below: Int, part: Int) {
  require has_fields(node, fields), 0 <= at < fields.size
  require 0 <= below < 1 << bits_below(fields, at), 0 <= part < 1 << fields[at].node.bits

  spec field = fields[at]
  spec code = below + (part << field.shift)

  claim code < 1 << bits_below(fields, at + 1) and code < 1 << 64
  claim field_code(field, code) == part
  claim every lower in 0..at {
    field_code(fields[lower], code) == field_code(fields[lower], below)
  }

  prove bits_below(fields, at + 1) == bits_below(fields, at) + field.node.bits
  bits_only_grow(fields, at + 1, fields.size)

  // Without this step the search is too long for an importer, who doesn't get proofs/found/.
  stack_fits(below, bits_below(fields, at), part, field.node.bits)
  if field.node.bits > 0 {
    top_field(field, code)
    prove every lower in 0..at {
      field_code(fields[lower], code) == field_code(fields[lower], below)
    } by {
      is_below(node, fields, lower, at)
      add_above(fields[lower], below, part, field.shift)
    }
  }
}

proof fn stack_fits(below: Int, shift: Int, part: Int, bits: Int) {
  require shift >= 0, bits >= 0, shift + bits <= 64
  require 0 <= below < 1 << shift, 0 <= part < 1 << bits
  claim 0 <= below + (part << shift) < 1 << (shift + bits) <= 1 << 64
}

pub proof fn or_is_sum(below: u64, part: u64, shift: Int) {
  require 0 <= shift < 64, part == 0 or below < 1 << shift, part << shift < 1 << 64
  claim below | (part <<% shift) == below + (part << shift) and part <<% shift == part << shift
}

pub proof fn is_below(node: Node, fields: [Field], lower: Int, upper: Int) {
  require has_fields(node, fields), 0 <= lower < upper < fields.size, fields[upper].node.bits > 0
  claim fields[lower].shift + fields[lower].node.bits <= fields[upper].shift

  prove bits_below(fields, lower + 1) == bits_below(fields, lower) + fields[lower].node.bits

  bits_only_grow(fields, lower + 1, upper)
}

proof fn bits_only_grow(fields: [Field], lower: Int, upper: Int) {
  require 0 <= lower <= upper <= fields.size
  claim bits_below(fields, lower) <= bits_below(fields, upper)
}

// A field's span, with all that's below it, is within its record's.
pub proof fn field_is_in_span(node: Node, fields: [Field], at: Int) {
  require has_fields(node, fields), 0 <= at < fields.size
  claim (fields[at].node.last + 1) << fields[at].shift <= node.last + 1

  field = fields[at]
  if field.node.bits > 0 and field.shift + field.node.bits < node.bits {
    top = fields.find_where(other => other.shift + other.node.bits == node.bits) else 0
    if top < at { is_below(node, fields, top, at) } else { is_below(node, fields, at, top) }
    shift_of_sum(field.shift, field.node.bits)
  }
}

// `after` is `code` with the field at `at` set to `part`.
pub spec fn is_replacement(
  node: Node,
  fields: [Field],
  at: Int,
  code: Int,
  part: Int,
  after: Int,
) -> Bool {
  0 <= after < 1 << node.bits and every index, field in fields {
    field_code(field, after) == if index == at { part } else { field_code(field, code) }
  }
}

pub proof fn replace_field(node: Node, fields: [Field], at: Int, code: Int, part: Int) {
  require has_fields(node, fields), 0 <= at < fields.size
  require 0 <= code < 1 << node.bits, 0 <= part < 1 << fields[at].node.bits

  spec field = fields[at]
  spec after = code + ((part - field_code(field, code)) << field.shift)

  claim is_replacement(node, fields, at, code, part, after)

  if field.node.bits == 0 { return }
  end = field.shift + field.node.bits
  replace_bits(field, code, part)
  shift_of_sum(end, node.bits - end)
  prove code >> end < 1 << (node.bits - end)
  prove after < 1 << node.bits
  prove every index, other in fields {
    index == at or field_code(other, after) == field_code(other, code)
  } by {
    if other.node.bits > 0 and index < at {
      add_above(other, code, part - field_code(field, code), field.shift)
    }

    if other.node.bits > 0 and index > at { ignores_bits_below(other, code, after, end) }
  }
}

proof fn replace_bits(field: Field, code: Int, part: Int) {
  require code >= 0, 0 <= part < 1 << field.node.bits

  spec end = field.shift + field.node.bits
  spec after = code + ((part - field_code(field, code)) << field.shift)

  claim after >= 0 and field_code(field, after) == part and after >> end == code >> end

  prove after >> field.shift == (code >> field.shift) + part - field_code(field, code)
  prove after >> field.shift
    == ((code >> field.shift) >> field.node.bits) * (1 << field.node.bits) + part
  shifts_add_up(code, field.shift, field.node.bits)
  shifts_add_up(after, field.shift, field.node.bits)
}

proof fn ignores_bits_below(field: Field, a: Int, b: Int, end: Int) {
  require a >= 0, b >= 0, 0 <= end <= field.shift, a >> end == b >> end
  claim field_code(field, a) == field_code(field, b)

  shifts_add_up(a, end, field.shift - end)
  shifts_add_up(b, end, field.shift - end)
}

pub proof fn shifts_add_up(code: Int, first: Int, second: Int) {
  require code >= 0, first >= 0, second >= 0
  claim (code >> first) >> second == code >> (first + second)

  shift_of_sum(first, second)
}

pub proof fn shifts_compose(amount: Int, first: Int, second: Int) {
  require first >= 0, second >= 0
  claim (amount << first) << second == amount << (first + second)
}
