// Why the checks reject every hole, and no valid word.

part of validity

spec fn is_gapless(node: Node) -> Bool {
  node.value_count > node.last or match node.form {
    :number(_) => false
    :record(fields) => every field in fields { is_gapless(field.node) }
    :choice(choice) => runs_end_in_spans(choice)
      and every _, case in choice.cases { is_gapless(case.node) }
  }
}

spec fn runs_end_in_spans(choice: Choice) -> Bool {
  every run in choice.runs {
    0 <= run.position < choice.cases.size and {
      case = choice.cases.value_at(run.position)
      run.last <= case.offset + case.node.last
    }
  }
}

spec fn FieldCheck.allows(self, word: u64) -> Bool { not @record.accepts(word) or @field.has(word) }

spec fn all_allow(checks: [FieldCheck], word: u64) -> Bool {
  every check in checks { check.allows(word) }
}

// There are more checks now, and the new ones reject no valid word.
spec fn extends(checks: [FieldCheck], earlier: [FieldCheck], root: Node) -> Bool {
  checks.size >= earlier.size and every word: u64 {
    if all_allow(checks, word) {
      all_allow(earlier, word)
    } else {
      not (all_allow(earlier, word) and has_code(root, word))
    }
  }
}

// In a word that passes, this part is valid if it's there at all. Too many checks are never used.
spec fn covers(checks: [FieldCheck], root: Node, trail: [Str], node: Node) -> Bool {
  checks.size > max_checks or every word: u64 {
    if all_allow(checks, word) and code_at(root, word, trail) is some(code) { has_code(node, code) }
  }
}

// The same of one field of the record at the end of the trail.
spec fn covers_field(checks: [FieldCheck], root: Node, trail: [Str], field: Field) -> Bool {
  checks.size > max_checks or every word: u64 {
    if all_allow(checks, word) and code_at(root, word, trail) is some(code) {
      has_code(field.node, field_code(field, code))
    }
  }
}

// The same of one case of the choice there.
spec fn covers_case(
  checks: [FieldCheck],
  root: Node,
  trail: [Str],
  choice: Choice,
  position: Int,
) -> Bool {
  checks.size > max_checks or every word: u64 {
    if all_allow(checks, word)
        and code_at(root, word, trail) is some(code)
        and is_owner(choice, position, code) {
      case_has(choice, position, code)
    }
  }
}

// In a word that passes, the field's code is at least in its span.
spec fn bounds_field(checks: [FieldCheck], root: Node, trail: [Str], field: Field) -> Bool {
  every word: u64 {
    if all_allow(checks, word) and code_at(root, word, trail) is some(code) {
      field_code(field, code) <= field.node.last
    }
  }
}

proof fn check_is_exact(
  check: FieldCheck,
  root: Node,
  trail: [Str],
  node: Node,
  fields: [Field],
  at: Int,
) {
  require is_node_at(root, trail, node), has_fields(node, fields), 0 <= at < fields.size
  require check.record.leads_to(root, trail),
    check.field == check.record.window.of_field(node, fields[at])
  claim every word: u64 {
    if has_code(root, word) { check.allows(word) }
  }

  claim every word: u64 {
    if check.allows(word) and code_at(root, word, trail) is some(code) {
      field_code(fields[at], code) <= fields[at].node.last
    }
  }

  field_window_is_exact(check.record.window, node, fields, at)
  prove every word: u64 {
    check.field.has(word) == (check.field.code_in(word) <= fields[at].node.last)
  } by {
    span_test_is_exact(check.field, fields[at].node, word)
  }

  prove every word: u64 {
    if has_code(root, word) { check.allows(word) }
  } by {
    parts_are_valid(root, word, trail)
  }
}

proof fn field_needs_no_check(node: Node, fields: [Field], at: Int) {
  require has_fields(node, fields), 0 <= at < fields.size
  require fields[at].node.last >= fields[at].mask or fields[at].is_top_of(node)
  claim every code in 0..node.last + 1 { field_code(fields[at], code) <= fields[at].node.last }

  if fields[at].is_top_of(node) {
    prove every code in 0..node.last + 1 {
      field_code(fields[at], code) <= fields[at].node.last
    } by {
      top_field(fields[at], code)
    }
  }
}

proof fn step_to_field(root: Node, trail: [Str], node: Node, fields: [Field], at: Int, name: Str) {
  require is_node_at(root, trail, node),
    has_fields(node, fields),
    0 <= at < fields.size,
    name == fields[at].name
  claim is_node_at(root, trail + [name], fields[at].node)
  claim every word: u64 {
    if code_at(root, word, trail) is some(code)
        and field_code(fields[at], code) <= fields[at].node.last {
      code_at(root, word, trail + [name]) == field_code(fields[at], code)
    }
  }

  prove field_named(fields, name) == at

  prove every word: u64 {
    if code_at(root, word, trail) is some(code)
        and field_code(fields[at], code) <= fields[at].node.last {
      code_at(root, word, trail + [name]) == field_code(fields[at], code)
    }
  } by {
    last_step(root, word, trail, name)
  }
}

proof fn step_to_case(
  root: Node,
  trail: [Str],
  node: Node,
  choice: Choice,
  position: Int,
  name: Str,
) {
  require is_node_at(root, trail, node),
    has_cases(node, choice),
    choice.cases.position(name) == position,
    runs_end_in_spans(choice)

  spec case = choice.cases.value_at(position)

  claim is_node_at(root, trail + [name], case.node)
  claim every word: u64 {
    if code_at(root, word, trail) is some(code) and is_owner(choice, position, code) {
      code_at(root, word, trail + [name]) == code - case.offset
    }
  }

  last_step(root, 0, trail, name)
  prove every word: u64 {
    if code_at(root, word, trail) is some(code) and is_owner(choice, position, code) {
      code_at(root, word, trail + [name]) == code - case.offset
    }
  } by {
    last_step(root, word, trail, name)
    unfold code_at(node, code_at(root, word, trail) else 0, [name]) 2
  }
}

proof fn cases_cover_choice(
  checks: [FieldCheck],
  root: Node,
  trail: [Str],
  node: Node,
  choice: Choice,
) {
  require is_node_at(root, trail, node), has_cases(node, choice)
  require every position in 0..choice.cases.size {
    covers_case(checks, root, trail, choice, position)
  }

  claim covers(checks, root, trail, node)

  prove every word: u64 {
    if checks.size <= max_checks
        and all_allow(checks, word)
        and code_at(root, word, trail) is some(code) {
      has_code(node, code)
    }
  } by {
    some_run_has(choice.runs, node.last + 1, code_at(root, word, trail) else 0)
  }
}
