// Times the package on a million random words, beside masks written by hand, and then times the
// planner on choices far larger than a real one.

import random
import sparetags {
  Layout, Shape, choice, compare, load, nothing, one_of, optional, plan, range, record,
}
import /tests/support/large_shapes { bare_cases, copies, point, widened_ranges }

const word_count = 1_000_000

fn colors() -> Shape { one_of(["red", "green", "blue", "black", "white"]) }

fn event() -> Shape {
  choice([
    ("click", record([("column", range(1, 100)), ("row", range(1, 200))])),
    ("paint", optional(colors())),
    ("text", range(0, 9999)),
    ("scroll", range(-5000, 5000)),
    ("quit", nothing()),
  ])
}

fn random_words(layout: Layout) -> List<u64> {
  var rng = random.new(1), words = List<u64>()
  while words.size < word_count {
    word = u64(rng.below(1 << layout.bits()))
    if layout.is_valid(word) { words.push(word) }
  }

  words
}

// Prints the best of five rounds. The total is printed so that the work can't be dropped.
inline fn time_each<E>(name: Str, words: [u64], work: fn(u64) -> Int fails E) fails E {
  var best = 1h, total = 0
  for _ in 0..5 {
    start = Clock.monotonic()
    for word in words { total = total +% work(word) }
    best = min(best, Clock.monotonic() - start)
  }

  nanoseconds = best.float_seconds() * 1e9 / F64(words.size)
  Console.print("{name.pad_end(20)}{nanoseconds.to_fixed(1).pad_start(7)} ns  (total {total})")
}

fn time_words() {
  layout = plan(event())
  words = random_words(layout)
  column = layout.number(["click", "column"])
  click = layout.case(["click"])
  kind = layout.choice([])
  clicks = words.filter(word => click.matches(word))

  time_each("get, by hand", words, word => if word < 25_600 { Int(word & 127) + 1 } else { 0 })
  time_each("get", words, word => column.get(word) else 0)
  time_each("set", clicks, word => Int(column.set(word, 7)))
  time_each("matches", words, word => Int(click.matches(word)))
  time_each("position", words, word => kind.position(word) else 0)
  time_each("is_valid", words, word => Int(layout.is_valid(word)))
  time_each("unpack, then pack", words, word => Int(layout.pack(layout.unpack(word))))
}

fn time_list(name: Str, layout: Layout, words: [u64]) {
  start = Clock.monotonic()
  bytes = layout.write_list(words)
  written = Clock.monotonic()
  count = layout.read_list(bytes).size
  Console.print("{count.with_commas()} {name}, in {bytes.size.with_commas()} bytes")
  Console.print("  write {written - start}, read {Clock.monotonic() - written}")
}

fn time_lists() {
  color = plan(optional(colors()))
  time_list("colors", color, List.filled_by(10 * word_count, at => u64(at % 6)))
  time_list("events", plan(event()), random_words(plan(event())))

  var rng = random.new(1)
  whole = plan(range(Int.min_value(), Int.max_value()))
  time_list("whole words", whole, List.filled_by(10 * word_count, _ => rng.next()))
}

fn time_crowded_words(count: Int) {
  layout = plan(hiding(count))
  words = random_words(layout)
  high = layout.number(["host", "high"])

  Console.print("With {count.with_commas()} hidden cases:")
  time_each("  get", words, word => high.get(word) else 0)
  time_each("  is_valid", words, word => Int(layout.is_valid(word)))
}

fn time_planning(name: Str, shape: Shape) {
  start = Clock.monotonic()
  layout = plan(shape)
  planned = Clock.monotonic()
  verdict = compare(layout, layout)
  compared = Clock.monotonic()
  lines = layout.diagram().lines().size
  drawn = Clock.monotonic()
  Console.print("{name}, in {layout.bits()} bits, is {verdict}")
  Console.print(
    "  plan {planned - start}, compare {compared - planned}, {lines} rows {drawn - compared}"
  )
}

fn time_grown_words() {
  :choice(cases) = event() else panic("an event is a choice")
  layout = plan(event()).grow(choice(cases[..2] + [("text", range(-100, 12_000))] + cases[3..]))
  words = random_words(layout)
  text = layout.number(["text"])
  texts = words.filter(word => text.get(word) is not none)

  Console.print("With a range in three pieces:")
  time_each("  get", words, word => text.get(word) else 0)
  time_each("  set", texts, word => Int(text.set(word, 11_000)))
  time_each("  is_valid", words, word => Int(layout.is_valid(word)))
}

fn time_growing(name: Str, before: Shape, after: Shape) {
  layout = plan(before)
  start = Clock.monotonic()
  grown = layout.grow(after)
  grew = Clock.monotonic()
  text = grown.save()
  saved = Clock.monotonic()
  loaded = load(text)
  Console.print("{name}, from {layout.bits()} bits to {loaded.bits()}")
  Console.print("  grow {grew - start}, save {saved - grew}, load {Clock.monotonic() - saved}")
}

fn time_lookups(name: Str, layout: Layout, count: Int) {
  start = Clock.monotonic()
  accessors = List.filled_by(count, at => layout.number(["c{at}"]))
  Console.print("{accessors.size.with_commas()} accessors, {name}: {Clock.monotonic() - start}")
}

fn nested(depth: Int, take shape: Shape) -> Shape {
  for _ in 0..depth { shape = optional(shape) }
  shape
}

// The first two cases take every code, so the rest have to hide in the holes of `low`.
fn hiding(count: Int) -> Shape {
  host = record([("low", range(0, 2)), ("high", range(1, 3 << 16))])
  choice([("host", host), ("filler", range(1, 1 << 18))] + bare_cases(count))
}

fn main() {
  time_words()
  for count in [8, 32, 33, 200, 100_000] { time_crowded_words(count) }
  time_grown_words()
  time_lists()
  time_planning("A choice of 100,000 cases", choice(bare_cases(100_000)))
  time_planning("A choice with 100,000 hidden", hiding(100_000))
  time_planning("An optional 1,000 deep", nested(1000, range(0, 4)))

  time_lookups("as planned", widened_ranges(100_000, 0), 100_000)
  time_lookups("after a release", widened_ranges(100_000, 1), 100_000)

  many = bare_cases(110_000)
  time_growing("100,000 cases gain 10,000", choice(many[10_000..]), choice(many))
  time_growing("100,000 hidden cases gain 10,000", hiding(100_000), hiding(110_000))
  time_growing("100,000 ranges widen", copies(100_000, range(0, 2)), copies(100_000, range(0, 4)))
  time_growing("10,000 records widen", copies(10_000, point(2, 2)), copies(10_000, point(2, 3)))
  time_growing(
    "A range 1,000 deep widens",
    nested(1000, point(2, 2)),
    nested(1000, point(2, 1 << 40)),
  )
}
