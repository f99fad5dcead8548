// Each accessor does to a word what its name says of the word's value. promises.stet has the same
// in terms of a Layout.

part of accessors

// What each lookup promises.

pub spec fn is_number_at(accessor: NumberAccessor, root: Node, trail: [Str]) -> Bool {
  accessor.slot.leads_to(root, trail)
    and node_at(root, trail) is some(node)
    and node.form is :number(range)
    and identical(accessor.range, range)
}

pub spec fn is_case_at(accessor: CaseAccessor, root: Node, trail: [Str]) -> Bool {
  trail.size > 0
    and accessor.slot.leads_to(root, trail)
    and accessor.choice_slot.leads_to(root, trail[..trail.size - 1])
    and node_at(root, trail[..trail.size - 1]) is some(node)
    and node.form is :choice(choice)
    and choice.cases.get(trail[trail.size - 1]) is some(case)
    and accessor.offset == case.offset
}

pub spec fn is_choice_at(accessor: ChoiceAccessor, root: Node, trail: [Str]) -> Bool {
  accessor.slot.leads_to(root, trail)
    and node_at(root, trail) is some(node)
    and node.form is :choice(choice)
    and accessor.lasts == choice.runs.map(run => run.last)
    and accessor.positions == choice.runs.map(run => run.position)
}

// Reads

proof fn slot_finds_part(slot: Slot, root: Node, trail: [Str], word: u64, value: Value) {
  require slot.leads_to(root, trail), means(root, word, value)
  claim slot.accepts(word) == (part_at(value, trail) is not none)
  claim if part_at(value, trail) is some(part) {
    code_at(root, word, trail) == slot.window.code_in(word)
      and node_at(root, trail) is some(node)
      and means(node, slot.window.code_in(word), part)
  }

  has_what_it_means(root, word, value)
  code_at_means_part_at(root, word, value, trail)
}

pub proof fn get_is_right(
  accessor: NumberAccessor,
  root: Node,
  trail: [Str],
  word: u64,
  value: Value,
) {
  require is_number_at(accessor, root, trail), means(root, word, value)
  claim accessor.get(word) == number_in(value, trail)

  slot_finds_part(accessor.slot, root, trail, word, value)
}

pub proof fn matches_is_right(
  accessor: CaseAccessor,
  root: Node,
  trail: [Str],
  word: u64,
  value: Value,
) {
  require is_case_at(accessor, root, trail), means(root, word, value)
  claim accessor.matches(word) == (part_at(value, trail) is not none)

  slot_finds_part(accessor.slot, root, trail, word, value)
}

pub proof fn position_is_right(
  accessor: ChoiceAccessor,
  root: Node,
  trail: [Str],
  word: u64,
  value: Value,
) {
  require is_choice_at(accessor, root, trail), means(root, word, value)
  claim if part_at(value, trail) is some(part) {
    part is :case(name, _)
      and node_at(root, trail) is some(node)
      and node.form is :choice(choice)
      and accessor.position(word) is some(position)
      and choice.cases.position(name) == position
  } else {
    accessor.position(word) is none
  }

  slot_finds_part(accessor.slot, root, trail, word, value)
  if part_at(value, trail) is some(:case(name, payload))
      and node_at(root, trail) is some(node)
      and node.form is :choice(choice) {
    code = accessor.slot.window.code_in(word)
    position = choice.cases.position(name) else 0
    case = choice.cases.value_at(position)
    has_what_it_means(case.node, code - case.offset, payload)
    owner_has_code(node, choice, position, code)
  }
}

// Writes

proof fn slot_writes_part(
  slot: Slot,
  root: Node,
  trail: [Str],
  word: u64,
  before: Value,
  part: u64,
) {
  require slot.leads_to(root, trail), means(root, word, before), slot.accepts(word)
  require node_at(root, trail) is some(node) and has_code(node, part)

  spec changed = slot.window.with_code(word, part)

  claim has_code(root, changed) and code_at(root, changed, trail) == part
  claim every after: Value {
    if means(root, changed, after) { differ_only_at(before, after, trail) }
  }

  has_what_it_means(root, word, before)
  write_is_valid(root, word, trail, part)
  prove code_at(root, word, trail) == slot.window.code_in(word)
  write_is_a_sum(slot.window, word, part)
  prove every after: Value {
    if means(root, changed, after) { differ_only_at(before, after, trail) }
  } by {
    write_changes_nothing_else(root, word, trail, part, before, after)
  }
}

pub proof fn set_is_right(
  accessor: NumberAccessor,
  root: Node,
  trail: [Str],
  word: u64,
  before: Value,
  n: Int,
) {
  require is_number_at(accessor, root, trail), means(root, word, before)
  claim if accessor.set(word, n) returns changed {
    has_code(root, changed) and every after: Value {
      if means(root, changed, after) {
        number_in(after, trail) == n and differ_only_at(before, after, trail)
      }
    }
  }

  claim if accessor.set(word, n) fails :absent { part_at(before, trail) is none }
  claim if accessor.set(word, n) fails :out_of_range(_) {
    node_at(root, trail) is some(node) and not has_value(node, :number(n))
  }

  slot_finds_part(accessor.slot, root, trail, word, before)

  // A proof's `n` has no limit, and an importer needs the range to see that it fits in an Int.
  if accessor.range.low <= n <= accessor.range.high and accessor.set(word, n) succeeds {
    changed = accessor.set(word, n)
    slot_writes_part(accessor.slot, root, trail, word, before, accessor.range.code_for(n))
    prove every after: Value {
      if means(root, changed, after) { number_in(after, trail) == n }
    } by {
      code_at_means_part_at(root, changed, after, trail)
    }
  }
}

pub proof fn select_is_right(
  accessor: CaseAccessor,
  root: Node,
  trail: [Str],
  word: u64,
  before: Value,
) {
  require is_case_at(accessor, root, trail), means(root, word, before)

  spec choice_trail = trail[..trail.size - 1]

  claim (accessor.select(word) succeeds) == (part_at(before, choice_trail) is not none)
  claim if accessor.select(word) returns changed {
    has_code(root, changed) and every after: Value {
      if means(root, changed, after) {
        is_reset_at(root, after, trail) and differ_only_at(before, after, choice_trail)
      }
    }
  }

  slot_finds_part(accessor.choice_slot, root, choice_trail, word, before)
  name = trail[trail.size - 1]
  if accessor.select(word) succeeds
      and node_at(root, choice_trail) is some(node)
      and node.form is :choice(choice) {
    changed = accessor.select(word)
    position = choice.cases.position(name) else 0
    zero_is_a_code(choice.cases.value_at(position).node)
    owner_has_code(node, choice, position, accessor.offset)
    slot_writes_part(accessor.choice_slot, root, choice_trail, word, before, accessor.offset)
    last_step(root, changed, choice_trail, name)
    prove code_at(node, accessor.offset, [name]) == 0

    prove every after: Value {
      if means(root, changed, after) { is_reset_at(root, after, trail) }
    } by {
      code_at_means_part_at(root, changed, after, trail)
    }
  }
}

// The value has the part, and it's the one whose code is 0.
pub spec fn is_reset_at(root: Node, value: Value, trail: [Str]) -> Bool {
  node_at(root, trail) is some(node)
    and part_at(value, trail) is some(part)
    and means(node, 0, part)
}
