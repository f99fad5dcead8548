// Works out the few tests that say whether a word has some part of a shape.

import ./nodes { Case, Choice, Node, Run }
import ./windows {
  Window, case_window_is_exact, field_window_is_exact, guard_is_exact, span_test_is_exact,
  tag_test_is_exact,
}
import ./proofs/meaning { is_owner, zero_is_a_code }
import ./proofs/soundness { are_linked, has_cases, has_code }
import ./proofs/trails { code_at, field_named, node_at, shift_at }

part proofs/slots

// A valid word has the part exactly if it's in the part's window and passes all of its guards. Few
// parts need more than one mask as a guard, so that one is kept out of the list.
pub type Slot { pub readonly window: Window, first_guard: Window, other_guards: List<Guard> }

type Guard = mask(Window) | search(RunSearch)

inline fn Guard.has(self, word: u64) -> Bool {
  match self {
    :mask(window) => window.has(word)
    :search(search) => search.has(word)
  }
}

// Accepts the words whose code in `window` is in one of these runs, which are all of one case's.
type RunSearch { window: Window, runs: List<Run> }

fn RunSearch.has(self, word: u64) -> Bool {
  code = @window.code_in(word)
  @runs.get(@runs.partition_point(run => run.last < code)) is some(run) and run.start <= code
}

// A case that would need more masks than this gets one search, which is then quicker.
const max_guards_per_name = 32

const any_word = Window { base: 0, mask: 0, last: 0, shift: 0 }

// This uses `&` because a word's case is hard to predict, so each branch would be costly.
pub inline fn Slot.is_in(self, word: u64) -> Bool {
  claim result == @accepts(word)

  var is_in = @window.has(word) & @first_guard.has(word)
  for guard in @other_guards { is_in = is_in & guard.has(word) }
  is_in
}

pub spec fn Slot.accepts(self, word: u64) -> Bool {
  @window.has(word) and @first_guard.has(word) and passes(@other_guards, word)
}

// The slot finds the part at the end of the trail in every word that has it, and in no other valid
// one.
pub spec fn Slot.leads_to(self, root: Node, trail: [Str]) -> Bool {
  node_at(root, trail) is some(end)
    and @window.shows(end)
    and @window.shift == shift_at(root, trail)
    and every word: u64 {
      if code_at(root, word, trail) is some(code) {
        @accepts(word) and @window.code_in(word) == code
      } else {
        not (@accepts(word) and has_code(root, word))
      }
    }
}

pub data Part { slot: Slot, node: read Node }

// Follows the names of fields and cases down from the root.
pub fn find(root: Node, trail: [Str]) -> Part? {
  claim if result is some(part) {
    part.slot.leads_to(root, trail)
      and node_at(root, trail) is some(end)
      and identical(part.node, end)
  } else {
    node_at(root, trail) is none
  }

  // The number of tests depends on how deep the part is, and not on how many cases there are.
  claim if result is some(part) {
    part.slot.other_guards.size <= max_guards_per_name * trail.size
  }

  descend(root, Window.of_root(root), trail, guards: [], is_conditional: false)
}

// `is_conditional` says that `window` tests for a case, and that no guard does so yet.
fn descend(
  node: Node,
  window: Window,
  trail: [Str],
  take guards: List<Guard>,
  is_conditional: Bool,
) -> Part? {
  proved require window.shows(node)
  claim if result is some(part) {
    part.is_below(node, window, trail, guards, is_conditional)
  } else {
    node_at(node, trail) is none
  }

  claim if result is some(part) {
    part.slot.other_guards.size <= guards.size + max_guards_per_name * trail.size
  }

  prove every word: u64 { window.has(word) == (window.code_in(word) <= node.last) } by {
    span_test_is_exact(window, node, word)
  }

  [name, ..] = trail else {
    first_guard = pop_mask(edit guards) else any_word
    return Part { slot: Slot { window, first_guard, other_guards: guards }, node }
  }

  match node.form {
    :number(_) => none
    :record(fields) => {
      at = try fields.find_where(field => field.name == name)
      field = fields[at]
      proof field_window_is_exact(window, node, fields, at)
      is_top = field.is_top_of(node)
      if is_conditional and not is_top { guards.push(:mask(window)) }
      descend(
        field.node,
        window.of_field(node, field),
        trail[1..],
        guards,
        is_conditional and is_top,
      )
    }
    :choice(choice) => {
      position = try choice.cases.position(name)
      case = choice.cases.value_at(position)
      proof case_window_is_exact(window, node, case)

      // A valid code in one of this case's runs is one of its values.
      prove every word: u64 {
        code = window.code_in(word)
        if has_code(node, code) and is_owner(choice, position, code) {
          has_code(case.node, code - case.offset)
        }
      }

      guards.append(guards_for_case(node, choice, position, window))
      descend(case.node, window.of_case(case), trail[1..], guards, is_conditional: true)
    }
  }
}

// Removes the last guard, if it's a mask.
fn pop_mask(edit guards: List<Guard>) -> Window? {
  claim every word: u64 {
    passes(old guards, word) == (passes(guards, word) and (result else any_word).has(word))
  }

  some(:mask(window)) = guards.last() else return none
  _ = guards.pop()
  window
}

// Rules out each stretch of a case's span that other cases are hidden in, or that's past its
// choice's.
fn guards_for_case(node: Node, choice: Choice, position: Int, window: Window) -> List<Guard> {
  proved require has_cases(node, choice), 0 <= position < choice.cases.size, window.shows(node)

  spec own = choice.cases.value_at(position)

  claim result.size <= max_guards_per_name

  // So an accessor's size doesn't depend on how many runs the other cases have.
  claim every guard in result {
    if guard is :search(search) {
      every run in search.runs { run.position == position }
    }
  }

  claim every word: u64 {
    code = window.code_in(word)
    if own.offset <= code <= min(own.offset + own.node.last, node.last) {
      passes(result, word) == is_owner(choice, position, code)
    } else if own.offset + own.node.last > node.last {
      not passes(result, word)
    }
  }

  case = choice.cases.value_at(position)
  end = case.offset + min(case.node.last, node.last - case.offset)
  runs = runs_of_case(node, choice, position, end)
  proof runs_have_own_codes(runs, choice, position, end)

  bounds = bounds_against_wrapping(window, case, end)
  masks = masks_between(window, runs, end)
  if bounds.size + masks.size <= max_guards_per_name { return bounds + masks }

  bounds + [search_among(window, runs)]
}

// A case's window that goes on past its choice's can wrap around to the choice's first codes. `end`
// is the last code that's in both.
fn bounds_against_wrapping(window: Window, case: Case, end: u64) -> List<Guard> {
  proved require window.is_sound(), case.offset <= end, (end + 1) << window.shift <= window.last + 1
  claim result.size <= 1 and are_masks(result)
  claim every word: u64 {
    passes(result, word)
      == (case.offset + case.node.last <= end or case.offset <= window.code_in(word) <= end)
  }

  if case.node.last <= end - case.offset { return [] }

  bound = window.only(case.offset, end)
  prove every word: u64 {
    bound.has(word) == (case.offset <= window.code_in(word) <= end)
  } by {
    tag_test_is_exact(window, case.offset, end - case.offset, word)
  }

  [:mask(bound)]
}

// A mask against each gap between the runs, and against any that's left up to `end`.
fn masks_between(window: Window, runs: [Run], end: u64) -> List<Guard> {
  proved require window.is_sound(), (end + 1) << window.shift <= window.last + 1
  proved require runs.size > 0, are_in_order(runs), runs[runs.size - 1].start <= end
  claim are_masks(result)
  claim every word: u64 {
    code = window.code_in(word)
    if runs[0].start <= code <= end { passes(result, word) == is_in_runs(runs, code) }
  }

  var masks = List<Guard>()
  for at in 1..runs.size {
    invariant every word: u64 {
      code = window.code_in(word)
      if code >= runs[0].start {
        passes(masks, word) == (code > runs[at - 1].last or is_in_runs(runs, code))
      }
    }

    rule_out(edit masks, window, runs[at - 1].last, runs[at].start - 1)
  }

  rule_out(edit masks, window, runs[runs.size - 1].last, end)
  masks
}

// One guard that does the work of all of those masks.
fn search_among(window: Window, take runs: List<Run>) -> Guard {
  proved require are_in_order(runs)
  claim result is :search(search) and search.runs == runs
  claim every word: u64 { result.has(word) == is_in_runs(runs, window.code_in(word)) }

  search = RunSearch { window, runs }

  // Without this step, the search for the proof is too long for an importer.
  prove every word: u64 {
    search.has(word) == is_in_runs(search.runs, window.code_in(word))
  } by {
    search_is_exact(search, word)
  }

  :search(search)
}

// The runs of the case at this position that start by `end`, in order.
fn runs_of_case(node: Node, choice: Choice, position: Int, end: u64) -> List<Run> {
  proved require has_cases(node, choice), 0 <= position < choice.cases.size
  proved require choice.cases.value_at(position).offset <= end
  claim result.size > 0 and result[0].start == choice.cases.value_at(position).offset
  claim are_runs_of(result, choice, position, end + 1)

  case = choice.cases.value_at(position)
  proof zero_is_a_code(case.node)
  proof unfold are_linked(choice.runs, choice.next_runs)

  var at = choice.run_at(case.offset), runs: List<Run> = [choice.runs[at]]
  prove choice.runs[at].position == position and choice.runs[at].start == case.offset
  loop {
    invariant 0 <= at < choice.runs.size and runs.size > 0 and runs[0].start == case.offset
    invariant runs[runs.size - 1] == choice.runs[at] and choice.runs[at].start <= end
    invariant are_runs_of(runs, choice, position, choice.runs[at].start + 1)
    decreases choice.runs.size - at

    next = choice.next_runs[at]
    if next == choice.runs.size or choice.runs[next].start > end { return runs }

    runs.push(choice.runs[next])
    at = next
  }
}

// Adds a guard against the codes after `kept`, up to `last`, if there are any.
fn rule_out(edit guards: List<Guard>, window: Window, kept: u64, last: u64) {
  proved require window.is_sound(), (last + 1) << window.shift <= window.last + 1
  claim if are_masks(old guards) { are_masks(guards) }
  claim every word: u64 {
    passes(guards, word) == (passes(old guards, word) and not kept < window.code_in(word) <= last)
  }

  if kept < last {
    guard = window.except(kept + 1, last)
    prove every word: u64 { guard.has(word) == not (kept < window.code_in(word) <= last) } by {
      guard_is_exact(window, kept + 1, last, word)
    }

    guards.push(:mask(guard))
  }
}
