// Does the job that its first argument names, for test/large_layouts.sh and slow/memory.sh. A
// second is the seed for a job that draws its shapes.

import random { Rng }
import sparetags { Layout, Shape, case, choice, nothing, number, optional, plan, range, record }
import ./large_shapes { bare_cases, named, point, widened_ranges }

fn summary(layout: Layout) -> Text {
  "{layout.value_count()} values in {layout.bits()} bits, {layout.save().last_bytes(14)}"
}

fn events(last_kind: Int) -> Shape {
  choice(named("c", 3000, at => record([
    ("level", range(0, 99)),
    ("id", range(0, if at % 2 == 0 { 9 } else { 999_999_999 })),
    ("kind", range(0, last_kind)),
  ])))
}

fn small_ranges(kinds: Int) -> Shape {
  choice(named("c", 1000, at => {
    ranges = named("f", 1 + at % 5, field => range(0, 1 + (37 * at + 101 * field) % 999))
    record(ranges + [("kind", choice(bare_cases(kinds)))])
  }))
}

fn many_sizes() -> Shape {
  choice(
    named("p", 80_000, _ => point(4, 4))
      + [("point", point(39_999, 39_999)), ("raw", range(0, 1_670_000_000))]
      + named("r", 20_000, at => range(0, at))
  )
}

// Keeps an accessor for each range, and reads the highest number of `own` with two of them.
fn look_up_ranges(count: Int, releases: Int, own: Int, other: Int) -> Text {
  layout = widened_ranges(count, releases)
  start = Clock.monotonic()
  accessors = List.filled_by(count, at => layout.number(["c{at}"]))
  if Clock.monotonic() - start > 2s { return "its accessors in over two seconds" }

  word = layout.pack(case("c{own}", number(99 + releases)))
  reads = [own, other].map(at => accessors[at].get(word).map(n => "{n}") else "none")
  "{summary(layout)}, read {reads.join(" and ")}"
}

// The widths of up to four fields, which have at least `least` bits in all.
fn widths(edit rng: Rng, least: Int) -> List<Int> {
  count = rng.between(1, 4)
  List.filled_by(count, _ => max(4, least.ceil_div(count) + rng.below(4)))
}

// How much a release has added to each record's fields.
data Gains { lowest: Int = 0, top: Int = 0 }

// 1,000 records of three sizes, whose lower fields have from 4 to 44 bits. `top` is the roomiest
// field, and every other has room for one more number.
fn drawn_records(seed: Int, gains: Gains) -> Shape {
  var rng = random.new(seed)
  sizes = [0, rng.below(30), 30].map(least => widths(edit rng, least))
  cases = choice(named("c", 1000, _ => {
    own = sizes[rng.below(sizes.size)]
    lower = named("f", own.size, at => {
      high = rng.between(5 << (own[at] - 3), (1 << own[at]) - 2)
      range(0, if at == 0 { high + gains.lowest } else { high })
    })

    count = 17 + gains.top
    top = if seed % 2 == 0 { range(1, count) } else { choice(bare_cases(count)) }
    record(lower + [("top", top)])
  }))

  if seed % 3 == 0 { optional(record([("flag", range(0, 1)), ("cases", cases)])) } else { cases }
}

// The top fields gain a value, then the lowest ones do, and then the top ones gain several.
fn widen_records(seed: Int) -> Text {
  summary(
    plan(drawn_records(seed, Gains {}))
      .grow(drawn_records(seed, Gains { top: 1 }))
      .grow(drawn_records(seed, Gains { lowest: 1, top: 1 }))
      .grow(drawn_records(seed, Gains { lowest: 1, top: 4 }))
  )
}

// 40,000 ranges, choices and records, some of which gain values in each release.
fn drawn_parts(seed: Int, release: Int) -> Shape {
  var rng = random.new(seed)
  cases = choice(named("c", 40_000, _ => {
    (size, gain) = (rng.between(1, 4), release * rng.below(3))
    match rng.below(10) {
      0 => point(2, 4 + gain)
      1 | 2 => choice(bare_cases(size + gain))
      else => range(-gain, size + gain)
    }
  }))

  if seed % 2 == 0 { optional(cases) } else { cases }
}

// Looks up every accessor of this part, and counts those that find their part in the word.
fn count_parts(layout: Layout, shape: Shape, trail: [Str], word: u64) -> Int {
  match shape {
    :range(_, _) => Int(layout.number(trail).get(word) is not none)
    :record(fields) =>
      fields.sum(((name, field)) => { count_parts(layout, field, (copy trail) + [name[..]], word) })
    :choice(cases) => Int(layout.choice(trail).position(word) is not none)
      + cases.sum(((name, payload)) => {
        inner = (copy trail) + [name[..]]
        Int(layout.case(inner).matches(word)) + count_parts(layout, payload, inner, word)
      })
  }
}

fn look_up_parts(seed: Int) -> Text {
  shape = drawn_parts(seed, 2)
  layout = plan(drawn_parts(seed, 0)).grow(drawn_parts(seed, 1)).grow(shape)
  start = Clock.monotonic()
  count = count_parts(layout, shape, [], 0)
  if Clock.monotonic() - start > 2s { return "its accessors in over two seconds" }

  "{summary(layout)}, found {count}"
}

// 30,000 records with small holes, among which a few have large ones, may be cases of a choice of
// their own. A range takes the codes that are left, so 15,000 cases of different sizes have to
// hide. They come smallest first, largest first, or in no order.
fn drawn_guests(seed: Int) -> Shape {
  var rng = random.new(seed)
  var cases = named("h", 30_000, at => {
    is_large = at > 20_000 and at % 2000 == 0
    last = if is_large { rng.between(32_768, 40_000) } else { rng.between(2, 99) }
    point(last, last)
  })

  if seed % 2 == 0 { cases = [("group", choice(cases))] }
  hosts = plan(choice(cases + [("end", nothing())]))
  cases.push(("filler", range(Int(hosts.pack(case("end"))) + 1, 1 << hosts.bits())))

  var guests = named("g", 15_000, at => range(0, at))
  if seed % 3 == 1 { guests.reverse() }
  if seed % 3 == 2 { rng.shuffle(edit guests) }
  choice(cases + guests)
}

fn main() {
  args = Env.args()
  seed = args.get(1)?.to_int() else 0
  Console.print(match args[0][..] {
    "events" => summary(plan(events(16)).grow(events(17)))
    "small_ranges" => summary(plan(small_ranges(9)).grow(small_ranges(10)))
    "many_sizes" => summary(plan(many_sizes()))
    "many_releases" => look_up_ranges(2000, 33, own: 7, other: 8)
    "many_ranges" => look_up_ranges(100_000, 1, own: 99_999, other: 0)
    "widen_records" => widen_records(seed)
    "look_up_parts" => look_up_parts(seed)
    "hide_guests" => summary(plan(drawn_guests(seed)))
    else => panic("there's no such job")
  })
}
