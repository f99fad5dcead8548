// Each accessor does to a word what its name says of the word's value. proved.stet has the same
// in terms of a Layout.

part of accessors

// What each lookup promises.

pub spec fn is_number_at(accessor: NumberAccessor, root: Node, trail: [Str]) -> Bool {
  accessor.slot.leads_to(root, trail)
    and node_at(root, trail) is some(node)
    and node.form is :number(low)
    and accessor.low == low
    and accessor.high == low + node.last
}

pub spec fn is_case_at(accessor: CaseAccessor, root: Node, trail: [Str]) -> Bool {
  trail.size > 0
    and accessor.slot.leads_to(root, trail)
    and accessor.choice_slot.leads_to(root, trail[..trail.size - 1])
    and node_at(root, trail[..trail.size - 1]) is some(node)
    and node.form is :choice(choice)
    and choice.cases.get(trail[trail.size - 1]) is some(case)
    and accessor.offset == case.offset
}

pub spec fn is_choice_at(accessor: ChoiceAccessor, root: Node, trail: [Str]) -> Bool {
  accessor.slot.leads_to(root, trail)
    and node_at(root, trail) is some(node)
    and node.form is :choice(choice)
    and accessor.lasts == choice.runs.map(run => run.last)
    and accessor.positions == choice.runs.map(run => run.position)
}

// Reads

proof fn slot_finds_part(slot: Slot, root: Node, trail: [Str], word: u64, value: Value) {
  require slot.leads_to(root, trail), means(root, word, value)
  claim slot.accepts(word) == (part_at(value, trail) is not none)
  claim if part_at(value, trail) is some(part) {
    code_at(root, word, trail) == slot.window.code_in(word)
      and node_at(root, trail) is some(node)
      and means(node, slot.window.code_in(word), part)
  }

  has_what_it_means(root, word, value)
  code_at_means_part_at(root, word, value, trail)
}

pub proof fn get_is_right(
  accessor: NumberAccessor,
  root: Node,
  trail: [Str],
  word: u64,
  value: Value,
) {
  require is_number_at(accessor, root, trail), means(root, word, value)
  claim accessor.get(word) == number_in(value, trail)

  slot_finds_part(accessor.slot, root, trail, word, value)
}

pub proof fn matches_is_right(
  accessor: CaseAccessor,
  root: Node,
  trail: [Str],
  word: u64,
  value: Value,
) {
  require is_case_at(accessor, root, trail), means(root, word, value)
  claim accessor.matches(word) == (part_at(value, trail) is not none)

  slot_finds_part(accessor.slot, root, trail, word, value)
}

pub proof fn position_is_right(
  accessor: ChoiceAccessor,
  root: Node,
  trail: [Str],
  word: u64,
  value: Value,
) {
  require is_choice_at(accessor, root, trail), means(root, word, value)
  claim if part_at(value, trail) is some(part) {
    part is :case(name, _)
      and node_at(root, trail) is some(node)
      and node.form is :choice(choice)
      and accessor.position(word) is some(position)
      and choice.cases.position(name) == position
  } else {
    accessor.position(word) is none
  }

  slot_finds_part(accessor.slot, root, trail, word, value)
  if part_at(value, trail) is some(:case(name, payload))
      and node_at(root, trail) is some(node)
      and node.form is :choice(choice) {
    code = accessor.slot.window.code_in(word)
    position = choice.cases.position(name) else 0
    case = choice.cases.value_at(position)
    has_what_it_means(case.node, code - case.offset, payload)
    owner_has_code(node, choice, position, code)
  }
}
