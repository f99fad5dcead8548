// Why the codes that the search finds are unused.

part of holes

spec fn is_field_hole(field: Field, shift: Int, start: Int, size: Int) -> Bool {
  require shift >= 0

  every code in start..start + size {
    not has_code(field.node, (code >> shift) % (1 << field.node.bits))
  }
}

proof fn hole_repeats(field: Field, shift: Int, periods: Int, hole: Int, size: Int) {
  spec period = 1 << (shift + field.node.bits)

  require shift >= 0, periods >= 0, hole >= 0, hole + size <= period
  require is_hole(field.node, shift, hole, size)

  claim is_field_hole(field, shift, periods * period + hole, size)

  origin = periods * period
  prove every code in origin + hole..origin + hole + size {
    not has_code(field.node, (code >> shift) % (1 << field.node.bits))
  } by {
    bits_in_period(code - origin, periods, shift, field.node.bits)
  }
}

proof fn bits_in_period(code: Int, periods: Int, shift: Int, bits: Int) {
  require shift >= 0, bits >= 0, periods >= 0, 0 <= code < 1 << (shift + bits)
  claim ((periods * (1 << (shift + bits)) + code) >> shift) % (1 << bits) == code >> shift

  shift_of_sum(shift, bits)
  prove (periods * (1 << (shift + bits)) + code) >> shift == periods * (1 << bits) + (code >> shift)
}

proof fn hole_in_field(record: Node, field: Field, shift: Int, hole: Int, size: Int) {
  require record.form is :record(fields) and any each in fields { identical(each, field) }
  require shift >= 0, hole >= 0, is_field_hole(field, shift + field.shift, hole, size)
  claim is_hole(record, shift, hole, size)

  prove every code in hole..hole + size { not has_code(record, code >> shift) } by {
    shifts_add_up(code, shift, field.shift)
    unfold field_code(field, code >> shift)
  }
}

proof fn hole_in_choice(node: Node, choice: Choice, shift: Int, hole: Int, size: Int) {
  require has_cases(node, choice)
  require shift >= 0, any run in choice.runs { is_hole_in_run(choice, run, shift, hole, size) }
  claim is_hole(node, shift, hole, size)

  prove every run in choice.runs {
    if is_hole_in_run(choice, run, shift, hole, size) { is_hole(node, shift, hole, size) }
  } by {
    offset = choice.cases.value_at(run.position).offset
    prove every code in hole..hole + size { not has_code(node, code >> shift) } by {
      prove (code - (offset << shift)) >> shift == (code >> shift) - offset
    }
  }
}
