// Grows a layout to a new shape, so that every old word keeps its meaning. room.stet finds codes
// for the new values, and this decides what's refused, and checks the layout that comes back.

import ./comparison { compare }
import ./matching { describes, is_as_narrow_as_tags }
import ./nodes { Node, word_bits }
import ./planner { ShapeError, ShapeProblem }
import ./room { NoRoom, PastWord, Room }
import ./shape_sizes { fewest_bits, tagged_bits, value_count }
import ./shapes { Shape, Trail, are_legal, indexes_by_name, is_legal, message_at }
import ./proofs/meaning { is_plan_of }
import ./proofs/separate_tags { bits_with_separate_tags }

// These are in order of precedence. `illegal` never holds `too_wide`.
pub type GrowProblem = illegal(ShapeProblem) | lost_value | no_room | too_wide

// Says why a layout can't grow to a shape, and which part is at fault.
pub data GrowError { trail: Trail = [], problem: GrowProblem }

pub GrowError is Shown {
  fn text(self) -> Text {
    message_at(@trail, match @problem {
      :illegal(problem) => "{ShapeError { problem }}"
      :lost_value => "an old value would be lost"
      :no_room => "there's no room within the field's bits"
      :too_wide => "it needs more than {word_bits} bits, or more than separate tags would take"
    })
  }
}

pub fn grow(root: Node, shape: Shape) -> Node fails GrowError {
  claim (fails GrowError { problem: :illegal(_), .. }) == not is_legal(shape)
  claim if succeeds {
    is_plan_of(result, shape) and result.bits <= bits_with_separate_tags(shape)
  }

  claim if succeeds { compare(root, result) is :compatible }

  check_legal(shape) catch e {
    fail GrowError { trail: e.trail, problem: :illegal(e.problem) }
  }

  if first_loss(root, shape) is some(trail) { fail GrowError { trail, problem: :lost_value } }

  grown = place_new_values(root, shape)
  is_right = describes(grown, shape) and is_as_narrow_as_tags(grown, shape)
  if not is_right or compare(root, grown) is not :compatible { panic("a layout was grown wrongly") }

  grown
}

// The parts that are held within a field's bits go first, since they have nowhere else to go.
fn place_new_values(root: Node, shape: Shape) -> Node fails GrowError {
  claim never fails GrowError { problem: :illegal(_), .. }

  var room = Room()
  held = room.grow_held(root, shape) catch e {
    fail match e {
      NoRoom(lack) => GrowError { trail: lack.trail, problem: :no_room }
      PastWord(_) => GrowError { problem: :too_wide }
    }
  }

  fewest = max(held.bits, fewest_bits(value_count(shape)))
  for bits in fewest..=min(word_bits, tagged_bits(shape)) {
    return room.grow_open(held, shape, bits) catch _ { continue }
  }

  fail GrowError { problem: :too_wide }
}

// Finds the fault that planning would. Planning won't do here, since it stops at a part that's too
// wide.
fn check_legal(shape: Shape) fails ShapeError {
  claim succeeds == is_legal(shape)

  match shape {
    :range(low, high) => if high < low { fail ShapeError { problem: :empty_range } }
    :record(fields) => check_parts(fields)
    :choice(cases) => {
      if cases.is_empty() { fail ShapeError { problem: :no_cases } }
      check_parts(cases)
    }
  }
}

fn check_parts(parts: [(Text, Shape)]) fails ShapeError {
  claim succeeds == are_legal(parts)

  var names = Set<Text>()
  for done, (name, shape) in parts {
    invariant every seen in names {
      any at in 0..done { parts[at].0 == seen }
    }

    if names.has(name) { fail ShapeError { problem: :repeated_name(name) } }
    names.add(name)
    check_legal(shape) catch e { fail ShapeError { ..e, trail: [name] + e.trail } }
  }
}

// The trail to the first part that would lose an old value.
fn first_loss(node: Node, shape: Shape) -> Trail? {
  match node.form {
    :number(range) if shape is :range(low, high) and low <= range.low and range.high <= high => none
    :record(fields) if shape is :record(parts) => {
      indexes = indexes_by_name(parts)
      for field in fields {
        if loss_in_part(field.name, field.node, parts, indexes) is some(trail) { return trail }
      }

      names = Set.of(fields.map(field => field.name))
      [(try parts.first_where(((name, _)) => not names.has(name))).0]
    }
    :choice(choice) if shape is :choice(parts) => {
      indexes = indexes_by_name(parts)
      for name, case in choice.cases {
        if loss_in_part(name, case.node, parts, indexes) is some(trail) { return trail }
      }

      none
    }
    else => Trail()
  }
}

fn loss_in_part(name: Text, node: Node, parts: [(Text, Shape)], indexes: Map<Text, Int>) -> Trail? {
  index = indexes.get(name) else return [name]
  [name] + (try first_loss(node, parts[index].1))
}
