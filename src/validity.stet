// Says whether a word stands for a value, without building that value.

import ./nodes { Node }
import ./slots { Slot }
import ./windows { Window }

// A choice's runs cover its whole span, and a record's span ends where its top field's does. So
// the only holes are the spare codes of lower fields, and this rules out those of one.
type FieldCheck { record: Slot, field: Window }

// Trying every check needs no branch that depends on the word, and takes about 1 ns for each.
// Walking the tree takes 15 ns or more, but skips the cases that the word isn't in.
const max_checks = 16

// `checks` is none if the layout needs too many.
pub type Validator { root: Window, checks: List<FieldCheck>? }

pub fn Validator.new(root: Node) -> Validator {
  var checks = List<FieldCheck>()
  add_checks(edit checks, root, root, [])
  Validator {
    root: Window.of_root(root),
    checks: if checks.size <= max_checks { checks } else { none },
  }
}

// Gives up once there are too many. `node` is at the end of `trail`.
fn add_checks(edit checks: List<FieldCheck>, root: Node, node: Node, trail: [Str]) {
  if not node.has_holes() or checks.size > max_checks { return }

  match node.form {
    :number(_) => {}
    :record(fields) => for field in fields {
      if field.node.last < field.mask and not field.is_top_of(node) {
        record = slots.find(root, trail) else panic("the trail was made by walking the root")
        checks.push(FieldCheck {
          record: record.slot,
          field: record.slot.window.of_field(node, field),
        })
      }

      add_checks(edit checks, root, field.node, trail + [field.name[..]])
    }
    :choice(choice) => for name, case in choice.cases {
      add_checks(edit checks, root, case.node, trail + [name[..]])
    }
  }
}

pub inline fn Validator.accepts(self, root: Node, word: u64) -> Bool {
  checks = @checks else return is_used(root, word)
  var is_valid = @root.has(word)
  for check in checks {
    is_valid = is_valid & ((not check.record.is_in(word)) | check.field.has(word))
  }

  is_valid
}

fn is_used(node: Node, code: u64) -> Bool {
  if code > node.last { return false }
  if not node.has_holes() { return true }

  match node.form {
    :number(_) => true
    :record(fields) => fields.all(field => is_used(field.node, field.code_in(code)))
    :choice(choice) => {
      case = choice.cases.value_at(choice.position_of(code))
      is_used(case.node, code - case.offset)
    }
  }
}
