// What each step down a trail keeps true.

part of slots

spec fn passes(guards: [Guard], word: u64) -> Bool {
  every guard in guards { guard.has(word) }
}

spec fn are_masks(guards: [Guard]) -> Bool {
  every guard in guards { guard is :mask(_) }
}

// The slot does what's left of the job, from `node` down.
spec fn Slot.follows(
  self,
  node: Node,
  window: Window,
  trail: [Str],
  guards: [Guard],
  is_conditional: Bool,
  word: u64,
) -> Bool {
  code = window.code_in(word)
  (if passes(guards, word) and code_at(node, code, trail) is some(found) {
    @accepts(word) and @window.code_in(word) == found
  })
    and if @accepts(word) {
      passes(guards, word)
        and (if is_conditional { window.has(word) })
        and (if has_code(node, code) { code_at(node, code, trail) is not none })
    }
}

spec fn Part.is_below(
  self,
  node: Node,
  window: Window,
  trail: [Str],
  guards: [Guard],
  is_conditional: Bool,
) -> Bool {
  node_at(node, trail) is some(end)
    and identical(@node, end)
    and @slot.window.shows(end)
    and @slot.window.shift == window.shift + shift_at(node, trail)
    and every word: u64 {
      @slot.follows(node, window, trail, guards, is_conditional, word)
    }
}

// These are the case's runs that start below `end`, in order.
spec fn are_runs_of(runs: [Run], choice: Choice, position: Int, end: Int) -> Bool {
  (every run in runs {
    run.position == position and run.start < end and choice.runs.has(run)
  })
    and (every run in choice.runs {
      if run.position == position and run.start < end { runs.has(run) }
    })
    and every j in 0..runs.size {
      every i in 0..j { runs[i].last < runs[j].start }
    }
}

spec fn are_in_order(runs: [Run]) -> Bool {
  (every run in runs { run.start <= run.last }) and every j in 0..runs.size {
    every i in 0..j { runs[i].last < runs[j].start }
  }
}

spec fn is_in_runs(runs: [Run], code: Int) -> Bool {
  any run in runs { run.start <= code <= run.last }
}

proof fn runs_have_own_codes(runs: [Run], choice: Choice, position: Int, end: Int) {
  require are_runs_of(runs, choice, position, end + 1)
  require every run in choice.runs { run.start <= run.last }

  claim are_in_order(runs)
  claim every code in 0..end + 1 { is_in_runs(runs, code) == is_owner(choice, position, code) }
}

proof fn search_is_exact(search: RunSearch, word: u64) {
  require are_in_order(search.runs)
  claim search.has(word) == is_in_runs(search.runs, search.window.code_in(word))
}
