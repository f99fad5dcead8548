// Reads and writes one part of a word, without unpacking the rest.
//
// An accessor looks only at its own part and the tags above it, so it can't tell whether the other
// fields are valid. Check a word from outside with `Layout.is_valid` first. A write to a valid word
// gives a valid word.

import ./nodes { Choice, Node }
import ./ranges { Range, number_after }
import ./shapes { Trail, Value, message_at }
import ./slots { Slot }
import ./windows { write_is_a_sum }
import ./proofs/meaning { has_value, has_what_it_means, means, owner_has_code, zero_is_a_code }
import ./proofs/soundness { has_code }
import ./proofs/trails { code_at, code_at_means_part_at, last_step, node_at, number_in, part_at }
import ./proofs/writes { differ_only_at, write_changes_nothing_else, write_is_valid, written }

part proofs/accessors

pub type PartKind = number | choice | case

// The shape has no part of this kind at the end of this trail.
pub data NoSuchPart { trail: Trail, wanted: PartKind }

pub NoSuchPart is Shown {
  fn text(self) -> Text { message_at(@trail, "the shape has no {@wanted} here") }
}

fn no_such(wanted: PartKind, trail: [Str]) -> NoSuchPart {
  NoSuchPart { trail: trail.map(name => copy name), wanted }
}

pub type WriteError = absent | out_of_range(Int)

pub WriteError is Shown {
  fn text(self) -> Text {
    match self {
      :absent => "the word is in a case that doesn't have this part"
      :out_of_range(number) => "{number} is out of range"
    }
  }
}

pub type NumberAccessor { slot: Slot, range: Range }

pub fn number(root: Node, trail: [Str]) -> NumberAccessor fails NoSuchPart {
  claim succeeds == (node_at(root, trail) is some(node) and node.form is :number(_))
  claim if succeeds { is_number_at(result, root, trail) }

  part = slots.find(root, trail) else fail no_such(:number, trail)
  :number(range) = part.node.form else fail no_such(:number, trail)
  NumberAccessor { slot: part.slot, range }
}

// Returns none if the word is in a case that doesn't have this number.
pub inline fn NumberAccessor.get(self, word: u64) -> Int? {
  claim never panics
  claim never allocates

  // With an early return for several pieces, a range of one would also get a branch on the word's
  // case, which is hard to predict.
  code = @slot.window.code_in(word)
  var number = number_after(@range.low, code), is_in = @slot.is_in(word)
  if not @range.is_one_piece() {
    found = @range.number_at(code)
    number = found else 0
    is_in = is_in & (found is not none)
  }

  if is_in { number } else { none }
}

// Returns the word with this number replaced, and all else as it was.
pub inline fn NumberAccessor.set(self, word: u64, n: Int) -> u64 fails WriteError {
  claim never panics
  claim never allocates

  if not @range.has(n) { fail :out_of_range(n) }
  if not @slot.is_in(word) { fail :absent }

  @slot.window.with_code(word, @range.code_for(n))
}

pub type CaseAccessor { slot: Slot, choice_slot: Slot, offset: u64 }

pub fn case(root: Node, trail: [Str]) -> CaseAccessor fails NoSuchPart {
  claim succeeds
    == (trail.size > 0
      and node_at(root, trail[..trail.size - 1]) is some(node)
      and node.form is :choice(choice)
      and choice.cases.has(trail[trail.size - 1]))
  claim if succeeds { is_case_at(result, root, trail) }

  [.., name] = trail else fail no_such(:case, trail)
  proof last_step(root, 0, trail[..trail.size - 1], name)
  part = slots.find(root, trail) else fail no_such(:case, trail)
  parent = slots.find(root, trail[..trail.size - 1]) else panic("a part's parent exists")
  :choice(choice) = parent.node.form else fail no_such(:case, trail)
  CaseAccessor { slot: part.slot, choice_slot: parent.slot, offset: choice.cases[name].offset }
}

pub inline fn CaseAccessor.matches(self, word: u64) -> Bool {
  claim never panics
  claim never allocates

  @slot.is_in(word)
}

// Returns the word with its choice switched to this case, and all else as it was. The payload is
// reset to the value that it would pack as 0, even if the word was already in this case.
pub inline fn CaseAccessor.select(self, word: u64) -> u64 fails WriteError {
  claim never panics
  claim never allocates

  if not @choice_slot.is_in(word) { fail :absent }

  @choice_slot.window.with_code(word, @offset)
}

// `lasts` and `positions` are the choice's runs, in two lists so that the search reads less.
pub type ChoiceAccessor { slot: Slot, lasts: List<u64>, positions: List<Int> }
  claim @lasts.size == @positions.size and @lasts.size > 0
  claim @slot.window.last >> @slot.window.shift == @lasts[@lasts.size - 1]

pub fn choice(root: Node, trail: [Str]) -> ChoiceAccessor fails NoSuchPart {
  claim succeeds == (node_at(root, trail) is some(node) and node.form is :choice(_))
  claim if succeeds { is_choice_at(result, root, trail) }

  part = slots.find(root, trail) else fail no_such(:choice, trail)
  :choice(Choice { runs, .. }) = part.node.form else fail no_such(:choice, trail)
  ChoiceAccessor {
    slot: part.slot,
    lasts: runs.map(run => run.last),
    positions: runs.map(run => run.position),
  }
}

// Says which case the word is in, counting from 0 in the order they were declared. Returns none if
// the word doesn't have this choice.
pub inline fn ChoiceAccessor.position(self, word: u64) -> Int? {
  claim never panics
  claim never allocates

  if not @slot.is_in(word) { return none }

  @position_of(@slot.window.code_in(word))
}

// This isn't inline, since an importer's check would then have to prove its index, and can't.
fn ChoiceAccessor.position_of(self, code: u64) -> Int {
  proved require code <= @lasts[@lasts.size - 1]

  @positions[@lasts.partition_point(last => last < code)]
}
