// Works out the few tests that say whether a word has some part of a shape.

import ./nodes { Choice, Node }
import ./windows { Window }

// A valid word has the part exactly if it's in the part's window and in all of its guards. Few
// parts have more than one guard, so the first is kept out of the list.
pub type Slot { pub readonly window: Window, first_guard: Window, other_guards: List<Window> }

const any_word = Window { base: 0, mask: 0, last: 0, shift: 0 }

// This uses `&` because a word's case is hard to predict, so each branch would be costly.
pub inline fn Slot.is_in(self, word: u64) -> Bool {
  var is_in = @window.has(word) & @first_guard.has(word)
  for guard in @other_guards { is_in = is_in & guard.has(word) }
  is_in
}

pub data Part { slot: Slot, node: read Node }

// Follows the names of fields and cases down from the root.
pub fn find(root: Node, trail: [Str]) -> Part? {
  descend(root, Window.of_root(root), trail, guards: [], is_conditional: false)
}

// `is_conditional` says that `window` tests for a case, and that no guard does so yet.
fn descend(
  node: Node,
  window: Window,
  trail: [Str],
  take guards: List<Window>,
  is_conditional: Bool,
) -> Part? {
  [name, ..] = trail else {
    first_guard = guards.pop() else any_word
    return Part { slot: Slot { window, first_guard, other_guards: guards }, node }
  }

  match node.form {
    :number(_) => none
    :record(fields) => {
      field = try fields.first_where(field => field.name == name)
      is_top = field.is_top_of(node)
      if is_conditional and not is_top { guards.push(window) }
      descend(
        field.node,
        window.of_field(node, field),
        trail[1..],
        guards,
        is_conditional and is_top,
      )
    }
    :choice(choice) => {
      position = try choice.cases.position(name)
      case = choice.cases.value_at(position)
      guards.append(guards_against_guests(choice, position, window))
      descend(case.node, window.of_case(case), trail[1..], guards, is_conditional: true)
    }
  }
}

// Rules out each stretch of a case's span that other cases are hidden in.
fn guards_against_guests(choice: Choice, position: Int, window: Window) -> List<Window> {
  case = choice.cases.value_at(position)
  runs = choice.runs[choice.run_at(case.offset)..=choice.run_at(case.offset + case.node.last)]
  runs
    .split_where(run => run.position == position)
    .filter_map(guests => window.except((try guests.first()).start, (try guests.last()).last))
}
