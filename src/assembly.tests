import random
import ./codec { decode }
import ./planner { plan }
import ./scanning { next_in_case }
import ./shapes { Shape }
import /tests/support/examples { square }
import /tests/support/random_shapes { small_shape, wide_shape }

fn cases_at(places: [(u64, Shape)]) -> Map<Text, Case> {
  Map.of(places, ((offset, shape)) => ("at{offset}", Case { offset, node: plan(shape) }))
}

fn bare() -> Shape { :record([]) }

test "a case's next code is the one that trying each would find" (seed: Int) {
  var rng = random.new(seed)
  case = Case { offset: 3, node: plan(small_shape(edit rng, rng.between(0, 8))) }
  var next: i128? = none
  for code in reverse 0..Int(case.node.span()) + 5 {
    if code >= 3 and decode(case.node, u64(code - 3)) is not none { next = code }
    expect next_in_case(case, code) == next
  }
}

test "a planned choice's cases get the runs that the planner gave them" (seed: Int) {
  var rng = random.new(seed)
  for shape in [small_shape(edit rng, rng.between(0, 12)), wide_shape(edit rng)] {
    planned = plan(shape)
    if planned.form is :choice(choice) {
      expect assemble_choice(choice.cases, planned.bits) == planned
    }
  }
}

test "a choice can have gaps, and can end before a case's last holes" {
  node = assemble_choice(cases_at([(0, bare()), (5, square())]), 4)
  expect node.last == 15 and node.value_count == 10
  expect List.filled_by(17, at => u64(at)).filter(code => decode(node, code) is not none)
    == [0, 5, 6, 7, 9, 10, 11, 13, 14, 15]
}

test "cases that share a code, skip code 0 or overflow are refused" {
  expect assemble_choice(cases_at([(0, square()), (each(1, 6, 10), bare())]), 4) fails :unsound
  expect assemble_choice(cases_at([(0, square()), (7, :range(0, 1))]), 4) fails :unsound
  expect assemble_choice(cases_at([(1, bare())]), 4) fails :unsound
  expect assemble_choice(cases_at([(0, bare()), (each(6, 16), square())]), 4) fails :unsound
  expect assemble_choice(Map(), 0) fails :unsound
}
