// Does the job that its argument names, for test/large_layouts.sh.

import sparetags { Layout, Shape, choice, nothing, plan, range, record }

fn named(prefix: Str, count: Int, part: fn(Int) -> Shape) -> List<(Text, Shape)> {
  List.filled_by(count, at => ("{prefix}{at}", part(at)))
}

fn summary(layout: Layout) -> Text {
  "{layout.value_count()} values in {layout.bits()} bits, {layout.save().last_bytes(14)}"
}

fn events(last_kind: Int) -> Shape {
  choice(named("c", 3000, at => record([
    ("level", range(0, 99)),
    ("id", range(0, if at % 2 == 0 { 9 } else { 999_999_999 })),
    ("kind", range(0, last_kind)),
  ])))
}

fn small_ranges(kinds: Int) -> Shape {
  choice(named("c", 1000, at => {
    ranges = named("f", 1 + at % 5, field => range(0, 1 + (37 * at + 101 * field) % 999))
    record(ranges + [("kind", choice(named("k", kinds, _ => nothing())))])
  }))
}

fn main() {
  args = Env.args()
  Console.print(match args.map(arg => arg[..]) {
    ["events"] => summary(plan(events(16)).grow(events(17)))
    ["small_ranges"] => summary(plan(small_ranges(9)).grow(small_ranges(10)))
    else => panic("there's no such job")
  })
}
