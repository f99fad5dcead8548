// A planned shape. Each node numbers its own values from 0, and those numbers are its "codes". The
// root's codes are the packed words.

import ./ranges { Range }
import ./proofs/soundness {
  are_linked, field_code, is_choice, is_first_run, is_record, is_well_formed, product_of_counts,
  sum_of_counts,
}

pub const word_bits = 64

pub type Bits = Int where 0 <= it <= word_bits
pub type Shift = Int where 0 <= it < word_bits

// Code 0 always stands for a value, and no code above `last` does. Between them there may be holes,
// which are codes that stand for nothing.
pub type Node {
  pub readonly bits: Bits,
  pub readonly last: u64,
  pub readonly value_count: i128,
  pub readonly form: Form,
} where last <= low_mask(bits)
  claim is_well_formed(@bits, @last, @value_count, @form)

fn Node.new(bits: Bits, last: u64, value_count: i128, take form: Form) -> Node {
  proved require is_well_formed(bits, last, value_count, form)

  Node { bits, last, value_count, form }
}

pub fn Node.of_range(take range: Range) -> Node {
  Node(range.last().bit_width(), range.last(), range.count(), :number(range))
}

pub fn Node.of_record(bits: Bits, last: u64, value_count: i128, take fields: List<Field>) -> Node {
  proved require is_record(fields, bits, last), value_count == product_of_counts(fields)

  Node(bits, last, value_count, :record(fields))
}

// This is the only way to make a choice's node, so its runs are always linked.
pub fn Node.of_choice(bits: Bits, last: u64, take placed: Choice) -> Node {
  proved require is_choice(placed, bits, last)
  claim result.bits == bits
  claim result.form is :choice(choice) and identical(choice.cases, placed.cases)

  next_runs = link_runs(placed.runs, placed.cases.size)
  choice = Choice { ..placed, next_runs }
  Node(bits, last, count_values(choice), :choice(choice))
}

pub type Form = number(Range) | record(List<Field>) | choice(Choice)

// A record's code is its fields' codes side by side, each in bits of its own.
pub data Field { name: Text, shift: Shift, mask: u64, node: Node } where mask == low_mask(node.bits)

pub fn Field.code_in(self, record_code: u64) -> u64 {
  claim result == field_code(self, record_code)

  (record_code >> @shift) & @mask
}

pub fn Field.is_top_of(self, record: Node) -> Bool { @shift + @node.bits == record.bits }

// The cases are in the order they were declared. The runs are in order of code, and cover them all.
//
// `Node.of_choice` works out `next_runs`. For each run, it has the index of its case's next one, or
// else the number of runs. So a case's runs can be listed without reading those of the others.
pub type Choice {
  pub cases: Map<Text, Case>,
  pub runs: List<Run>,
  pub readonly next_runs: List<Int>,
}

// A choice whose runs are still to be worked out.
pub fn Choice.without_runs(take cases: Map<Text, Case>) -> Choice {
  Choice { cases, runs: [], next_runs: [] }
}

fn link_runs(runs: [Run], case_count: Size) -> List<Int> {
  claim are_linked(runs, result)

  var links = List.filled(runs.size, 0), upcoming = List.filled(case_count, runs.size)
  for at in reverse 0..runs.size {
    invariant every position in 0..case_count {
      is_first_run(runs, position, at, upcoming[position])
    }

    // So each run that's done is linked to the first after it.
    invariant every done in at..runs.size {
      is_first_run(runs, runs[done].position, done + 1, links[done])
    }

    links[at] = upcoming[runs[at].position]
    upcoming[runs[at].position] = at
  }

  links
}

fn count_values(choice: Choice) -> i128 {
  claim result == sum_of_counts(choice, choice.cases.size)

  var count: i128 = 0
  for position in 0..choice.cases.size { count += choice.cases.value_at(position).node.value_count }

  count
}

// A choice's code is its case's offset plus the code of that case's payload. In a grown choice, the
// holes at the end of a payload's span may be past the choice's own, so that they cost no bit.
pub data Case { offset: u64, node: Node }

// The codes from `start` to `last` belong to the case at this position. A case has one run, unless
// others are in its holes. In a grown choice, a run also has any gap that's between two cases.
pub data Run { start: u64, last: u64, position: Int }

// The index of the run that has this code, or the number of runs if the code is past them all.
pub fn Choice.run_at(self, code: u64) -> Int { @runs.partition_point(run => run.last < code) }

// The position of the only case that could have this code.
pub fn Choice.position_of(self, code: u64) -> Int {
  proved require @runs.size > 0 and code <= @runs[@runs.size - 1].last

  @runs[@run_at(code)].position
}

// How many codes there are from 0 to `last`, holes included.
pub fn Node.span(self) -> i128 { i128(@last) + 1 }

pub fn Node.has_holes(self) -> Bool { @value_count < @span() }

pub fn Node.spare_count(self) -> i128 { (i128(1) << @bits) - @value_count }

pub fn low_mask(bits: Bits) -> u64 {
  if bits == word_bits { u64.max_value() } else { (u64(1) << bits) - 1 }
}
