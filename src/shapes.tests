// The proofs compare values by `is_same`, which `are_equal` is proved to work out. Users write
// `==`.

// Records of every subset of two fields, in both orders, and cases and numbers, nested this deep.
fn small_values(depth: Int) -> List<Value> {
  var values: List<Value> = [:number(0), :number(1), :fields(Map())]
  if depth == 0 { return values }

  parts = small_values(depth - 1)
  for part in parts {
    for (name, other_name) in [("a", "b"), ("b", "a")] {
      values.push(:case(name, part))
      values.push(:fields(Map.of_pairs([(copy name, part)])))
      for other in parts.first_items(2) {
        values.push(:fields(Map.of_pairs([(copy name, part), (copy other_name, other)])))
      }
    }
  }

  values
}

test "the proofs' idea of equal values is the same as ==" {
  values = small_values(2)
  for a in values {
    for b in values { expect are_equal(a, b) == (a == b) }
  }
}

test "it is for generated values too" (a: Value, b: Value) {
  expect are_equal(a, a) and are_equal(a, b) == (a == b)
}
