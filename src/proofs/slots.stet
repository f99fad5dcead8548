// What each step down a trail keeps true.

part of slots

spec fn passes(guards: [Guard], word: u64) -> Bool {
  every guard in guards { guard.has(word) }
}

// The slot does what's left of the job, from `node` down.
spec fn Slot.follows(
  self,
  node: Node,
  window: Window,
  trail: [Str],
  guards: [Guard],
  is_conditional: Bool,
  word: u64,
) -> Bool {
  code = window.code_in(word)
  (if passes(guards, word) and code_at(node, code, trail) is some(found) {
    @accepts(word) and @window.code_in(word) == found
  })
    and if @accepts(word) {
      passes(guards, word)
        and (if is_conditional { window.has(word) })
        and (if has_code(node, code) { code_at(node, code, trail) is not none })
    }
}

spec fn Part.is_below(
  self,
  node: Node,
  window: Window,
  trail: [Str],
  guards: [Guard],
  is_conditional: Bool,
) -> Bool {
  node_at(node, trail) is some(end)
    and identical(@node, end)
    and @slot.window.shows(end)
    and @slot.window.shift == window.shift + shift_at(node, trail)
    and every word: u64 {
      @slot.follows(node, window, trail, guards, is_conditional, word)
    }
}
