// Compares growing by one value with a slow model, which looks for the lowest free code by trying
// each code on each word. The model reads where a layout's parts are, so it's here and not in
// tests/.

import random { Rng }
import ./codec { decode, encode }
import ./planner { plan }
import ./shapes { Value }
import /tests/support/model { part_at, replacing }
import /tests/support/random_shapes { small_shape }
import /tests/support/revisions { add_one_value }

// The node's code once the part at the end of the trail has the code `part`. Returns none if that
// doesn't fit in a field that has another's bits above it.
fn code_with(node: Node, code: Int, trail: [Str], part: Int) -> Int? {
  [name, ..] = trail else return part
  match node.form {
    :number(_) => panic("a number has no parts")
    :choice(choice) => {
      offset = Int(choice.cases[name].offset)
      offset + (try code_with(choice.cases[name].node, code - offset, trail[1..], part))
    }
    :record(fields) => {
      at = fields.find_where(field => field.name == name) else panic("the trail is the shape's")
      shift = fields[..at].sum(field => field.node.bits)
      patterns = 1 << fields[at].node.bits
      before = (code >> shift) % patterns
      after = try code_with(fields[at].node, before, trail[1..], part)
      if after >= patterns and fields[at + 1..].any(field => field.node.bits > 0) { return none }

      code + ((after - before) << shift)
    }
  }
}

// The words that the part's lowest free code would make, one for each of `words`.
fn first_free_words(root: Node, trail: [Str], words: [Int]) -> List<Int>? {
  var code = 0
  loop {
    made = words.filter_map(word => code_with(root, word, trail, code))
    if made.size < words.size { return none }
    if made.all(word => decode(root, u64(word)) is none) { return made }
    code += 1
  }
}

fn value_of(root: Node, word: Int) -> Value { decode(root, u64(word)) else panic("it's valid") }

// Returns the grown layout, or none if it's rightly refused.
fn grow_as_modeled(root: Node, shape: Shape, trail: [Str], added: Value) -> Node? {
  valid =
    List.filled_by(1 << root.bits, word => word).filter(word => decode(root, u64(word)) is not none)
  first = valid.filter_map(word => part_at(value_of(root, word), trail))[0]
  words = valid.filter(word => part_at(value_of(root, word), trail) == first)
  made = first_free_words(root, trail, words) else {
    at_fault = trail.map(name => copy name) + if added is :case(name, _) { [name] } else { Trail() }
    expect grow(root, shape) fails GrowError { trail: named, problem: :no_room }
      and named == at_fault
    return none
  }

  bits = max(root.bits, u64(made.max() else 0).bit_width())
  if bits > model.bits_with_separate_tags(shape) {
    expect grow(root, shape) fails GrowError { problem: :too_wide, .. }
    return none
  }

  grown = grow(root, shape)
  expect grown.bits == bits
  for at, word in words {
    expect encode(grown, replacing(value_of(root, word), trail, added)) == made[at]
  }

  grown
}

test "one new value takes the lowest free code, and is refused only if there's none" (seed: Int) {
  var rng = random.new(seed), shape = small_shape(edit rng, rng.between(0, 5)), root = plan(shape)
  for _ in 0..8 {
    var next = copy shape
    (trail, added) = add_one_value(edit rng, edit next) else continue
    root = grow_as_modeled(root, next, trail.map(name => name[..]), added) else continue
    shape = next
    if root.bits > 9 { break }
  }
}
