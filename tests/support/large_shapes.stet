// The parts that the tests and the benchmark build large shapes from. The answers in
// test/large_layouts.sh depend on these, down to their names.

import sparetags { Layout, Shape, choice, nothing, plan, range, record }

// Fields or cases whose names are the prefix and a number, counting from 0.
pub fn named(prefix: Str, count: Int, part: fn(Int) -> Shape) -> List<(Text, Shape)> {
  List.filled_by(count, at => ("{prefix}{at}", part(at)))
}

// The cases k0, k1 and so on, with no payload.
pub fn bare_cases(count: Int) -> List<(Text, Shape)> { named("k", count, _ => nothing()) }

// A choice of c0, c1 and so on, each with this payload.
pub fn copies(count: Int, payload: Shape) -> Shape { choice(named("c", count, _ => payload)) }

pub fn point(last_x: Int, last_y: Int) -> Shape {
  record([("x", range(0, last_x)), ("y", range(0, last_y))])
}

// Copies of the range from 0 to 99, each of which gains one number in every release.
pub fn widened_ranges(count: Int, releases: Int) -> Layout {
  var layout = plan(copies(count, range(0, 99)))
  for release in 1..=releases { layout = layout.grow(copies(count, range(0, 99 + release))) }

  layout
}
