// Says whether a word stands for a value, without building that value.

import ./nodes { Choice, Field, Node, Run }
import ./slots { Slot }
import ./windows { Window, field_window_is_exact, span_test_is_exact }
import ./proofs/counting { has_every_code }
import ./proofs/meaning { is_owner, some_run_has }
import ./proofs/records { top_field }
import ./proofs/soundness { case_has, field_code, has_cases, has_code, has_fields }
import ./proofs/trails { code_at, field_named, is_node_at, last_step, parts_are_valid }

part proofs/validity

// In a layout with no gaps, the only holes are the spare codes of lower fields. This rules out
// those of one.
type FieldCheck { record: Slot, field: Window }

// Trying every check needs no branch that depends on the word, and takes about 1 ns for each.
// Walking the tree takes 15 ns or more, but skips the cases that the word isn't in.
const max_checks = 16

// `checks` is none if the layout has gaps, or needs too many.
pub type Validator { root: Window, checks: List<FieldCheck>? }

pub spec fn Validator.is_for(self, root: Node) -> Bool {
  @root == Window.of_root(root)
    and if @checks is some(checks) {
      every word: u64 {
        (word <= root.last and all_allow(checks, word)) == has_code(root, word)
      }
    }
}

pub fn Validator.new(root: Node) -> Validator {
  claim result.is_for(root)

  if has_gaps(root) {
    return Validator { root: Window.of_root(root), checks: none }
  }

  var checks = List<FieldCheck>()
  add_checks(edit checks, root, root, [])
  Validator {
    root: Window.of_root(root),
    checks: if checks.size <= max_checks { checks } else { none },
  }
}

// Says whether some hole is between two pieces of a range, or between two cases. Growing leaves
// those.
fn has_gaps(node: Node) -> Bool {
  claim result == not is_gapless(node)

  node.has_holes() and match node.form {
    :number(_) => true
    :record(fields) => fields.any(field => has_gaps(field.node))
    :choice(choice) => choice.runs.any(run => is_past_span(choice, run))
      or choice.cases.any((_, case) => has_gaps(case.node))
  }
}

fn is_past_span(choice: Choice, run: Run) -> Bool {
  case = choice.cases.value_at(run.position)
  run.last - case.offset > case.node.last
}

// Gives up once there are too many. `node` is at the end of `trail`.
fn add_checks(edit checks: List<FieldCheck>, root: Node, node: Node, trail: [Str]) {
  proved require is_node_at(root, trail, node), is_gapless(node)
  claim extends(checks, old checks, root) and covers(checks, root, trail, node)

  prove every code in 0..node.last + 1 { node.has_holes() or has_code(node, code) } by {
    has_every_code(node, code)
  }

  if not node.has_holes() or checks.size > max_checks { return }

  match node.form {
    :number(_) => {}
    :record(fields) => for at, field in fields {
      invariant every done in 0..at { covers_field(checks, root, trail, fields[done]) }

      spec earlier = checks
      add_field_check(edit checks, root, trail, node, fields, at)
      proof step_to_field(root, trail, node, fields, at, field.name)
      add_checks(edit checks, root, field.node, trail + [field.name[..]])
      prove extends(checks, earlier, root) and covers_field(checks, root, trail, field)
    }
    :choice(choice) => {
      for position in 0..choice.cases.size {
        invariant every done in 0..position { covers_case(checks, root, trail, choice, done) }

        name = choice.cases.key_at(position)
        proof step_to_case(root, trail, node, choice, position, name)
        add_checks(edit checks, root, choice.cases.value_at(position).node, trail + [name[..]])
      }

      proof cases_cover_choice(checks, root, trail, node, choice)
    }
  }
}

// Rules out the codes past the span of the record's field at `at`, unless none can occur.
fn add_field_check(
  edit checks: List<FieldCheck>,
  root: Node,
  trail: [Str],
  node: Node,
  fields: [Field],
  at: Int,
) {
  proved require is_node_at(root, trail, node), has_fields(node, fields), 0 <= at < fields.size
  claim extends(checks, old checks, root) and bounds_field(checks, root, trail, fields[at])

  field = fields[at]
  if field.node.last == field.mask or field.is_top_of(node) {
    proof field_needs_no_check(node, fields, at)
    return
  }

  record = slots.find(root, trail) else panic("the trail was made by walking the root")
  check = FieldCheck { record: record.slot, field: record.slot.window.of_field(node, field) }
  proof check_is_exact(check, root, trail, node, fields, at)
  checks.push(check)
}

pub inline fn Validator.accepts(self, root: Node, word: u64) -> Bool {
  proved require @is_for(root)
  claim result == has_code(root, word)

  checks = @checks else return is_used(root, word)
  var is_valid = @root.has(word)
  for done, check in checks {
    invariant is_valid == (word <= root.last and all_allow(checks[..done], word))

    is_valid = is_valid & ((not check.record.is_in(word)) | check.field.has(word))
  }

  is_valid
}

fn is_used(node: Node, code: u64) -> Bool {
  claim result == has_code(node, code)

  if code > node.last { return false }
  proof if not node.has_holes() { has_every_code(node, code) }
  if not node.has_holes() { return true }

  match node.form {
    :number(range) => range.number_at(code) is not none
    :record(fields) => fields.all(field => is_used(field.node, field.code_in(code)))
    :choice(choice) => {
      position = choice.position_of(code)

      // No other case can have a code in this one's run.
      prove has_code(node, code) == case_has(choice, position, code)
      case = choice.cases.value_at(position)
      is_used(case.node, code - case.offset)
    }
  }
}
