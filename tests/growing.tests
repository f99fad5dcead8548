// Worked examples of growing a layout: where new values go, and what's refused.

import sparetags {
  GrowError, InvalidWord, Layout, Shape, case, choice, compare, fields, load, nothing, number,
  one_of, optional, plan, range, record,
}
import ./support/examples { click, color, colors, event_cases, events, first_events }
import ./support/large_shapes { bare_cases }
import ./support/saved_texts { expect_damage_is_refused, expect_same_answers }

fn with_paste() -> Shape {
  events([("key", range(0, 127)), ("scroll", range(-5, 5)), ("paste", range(0, 49))])
}

fn size(layout: Layout) -> (i128, Int) { (layout.value_count(), layout.bits()) }

fn expect_old_words(before: Layout, after: Layout) {
  expect compare(before, after) is :compatible
  for word in u64(0)..u64(1) << before.bits() {
    if before.is_valid(word) { expect after.unpack(word) == before.unpack(word) }
  }
}

test "an optional color gains three more, and none keeps its word" {
  first = color()
  pink = first.grow(optional(colors(["pink"])))
  expect size(pink) == (7, 3)
  expect List.filled_by(7, word => "{pink.unpack(u64(word))}").join(" ")
    == "some(red) some(green) some(blue) some(black) some(white) none some(pink)"
  expect pink.unpack(7) fails InvalidWord { .. }
  expect pink.choice(["some"]).position(6) == 0 and pink.choice(["some"]).position(0) == 1

  grey = pink.grow(optional(colors(["pink", "grey"])))
  teal = grey.grow(optional(colors(["pink", "grey", "teal"])))
  expect size(grey) == (8, 3) and size(teal) == (9, 4)
  releases = [first, pink, grey, teal]
  for i, a in releases {
    for j, b in releases { expect (compare(a, b) is :compatible) == (i <= j) }
  }
}

test "a color in a record gains one, and switching to it keeps the other field" {
  first = plan(optional(record([("color", colors()), ("level", range(0, 255))])))
  lamp = first.grow(optional(record([("color", colors(["pink"])), ("level", range(0, 255))])))
  expect size(lamp) == (1537, 11) and lamp.unpack(1280) == case("none")
  expect lamp.unpack(40) == case("some", fields([("color", case("red")), ("level", number(40))]))
  expect lamp.unpack(lamp.case(["some", "color", "pink"]).select(40))
    == case("some", fields([("color", case("pink")), ("level", number(40))]))
}

test "one release widens two ranges and adds a first case" {
  first = first_events()
  expect size(first) == (216, 9) and first.unpack(275) == case("quit")
  expect first.unpack(101) == case("click", fields([("x", number(0)), ("y", number(0))]))

  grown = first.grow(with_paste())
  expect size(grown) == (297, 9)
  expect_old_words(first, grown)

  key = grown.number(["key"]).set(100, 101)
  expect key != 101 and grown.unpack(key) == case("key", number(101))

  scroll = grown.number(["scroll"])
  expect grown.case(["scroll"]).select(0) == 261
  expect scroll.get(scroll.set(261, -5)) == -5 and scroll.set(scroll.set(261, -5), -3) == 261
}

test "a lower field grows within its bits, and the top one past the next cases" {
  first = first_events()
  expect size(first.grow(events([("click", click(x: 15))]))) == (276, 9)
  expect first.grow(events([("click", click(x: 16))])) fails GrowError {
    trail: ["click", "x"],
    problem: :no_room,
  }

  expect size(first.grow(events([("click", click(y: 10))]))) == (226, 9)
}

test "listing the parts in another order changes positions and no word" {
  var cases = event_cases().reversed()
  cases[3] = ("click", record([("y", range(0, 9)), ("x", range(0, 9))]))
  grown = first_events().grow(choice(cases))
  expect_old_words(first_events(), grown)
  expect_old_words(grown, first_events())
  expect grown.choice([]).position(275) == 0
}

fn crowded(a: Int, bare: Int) -> Shape {
  host = record([("a", range(0, a)), ("b", range(0, 2))])
  choice([("h", host)] + List.filled_by(bare, at => ("bare{at}", nothing())))
}

test "a field's code isn't free if a hidden case has one of its words" {
  first = plan(crowded(2, 5))
  expect first.unpack(3) == case("bare4")
  expect first.grow(crowded(3, 5)) fails GrowError { trail: ["h", "a"], problem: :no_room }

  // Word 15 is in use here too, but no value of b would make it.
  expect size(plan(crowded(2, 4)).grow(crowded(3, 4))) == (16, 4)
}

// `a` and `y` are the high ends of those ranges.
fn rivals(a: Int, y: Int) -> List<(Text, Shape)> {
  [("a", range(1, a)), ("b", record([("x", range(0, 1)), ("y", range(0, y))]))]
}

test "a refused release can fit with its cases in another order, or as two releases" {
  first = plan(choice(rivals(3, 0)))
  expect first.grow(choice(rivals(4, 1))) fails GrowError { trail: [], problem: :too_wide }

  reordered = first.grow(choice(rivals(4, 1).reversed()))
  in_two = first.grow(choice(rivals(3, 1))).grow(choice(rivals(4, 1)))
  for grown in [reordered, in_two] {
    expect size(grown) == (8, 3) and grown.pack(case("a", number(4))) == 7
  }
}

test "a record's last field is on top and can widen, unless a choice has put another there" {
  lamps = [255, 256].map(high => record([("color", colors()), ("level", range(0, high))]))
  grown = plan(lamps[0]).grow(lamps[1])
  expect size(grown) == (1285, 12)
  expect grown.pack(fields([("color", case("red")), ("level", number(256))])) == 2048
  expect plan(optional(lamps[0])).grow(optional(lamps[1])) fails GrowError {
    trail: ["some", "level"],
    problem: :no_room,
  }
}

test "a full word can't grow" {
  most = range(Int.min_value(), Int.max_value() - 1)
  expect plan(optional(most))
    .grow(choice([("some", most), ("none", nothing()), ("third", nothing())])) fails GrowError {
      trail: [],
      problem: :too_wide,
    }
}

test "a range grows at once, however many numbers it gains" {
  grown = plan(range(0, 9)).grow(range(-1_000_000_000_000, 1_000_000_000_000))
  expect grown.bits() == 41 and grown.unpack(9) == number(9)

  all = grown.grow(range(Int.min_value(), Int.max_value()))
  expect all.bits() == 64 and all.spare_count() == 0
  n = each(Int.min_value(), -1, 9, Int.max_value())
  expect all.number([]).get(all.number([]).set(0, n)) == n
}

fn refusal(layout: Layout, shape: Shape) -> Text {
  _ = layout.grow(shape) catch e { return "{e}" }
  "none"
}

test "a release that would lose a value is refused, and the part is named" {
  first = first_events()
  expect first.grow(events([("key", range(1, 200))])) fails GrowError {
    trail: ["key"],
    problem: :lost_value,
  }

  renamed = choice(event_cases()[..4] + [("exit", nothing())])
  with_z = record([("x", range(0, 9)), ("y", range(0, 9)), ("z", range(0, 0))])
  (shape, part) = each(
    (renamed, "quit"),
    (events([("click", with_z)]), "click.z"),
    (events([("click", record([("x", range(0, 9))]))]), "click.y"),
    (events([("key", range(1, 100)), ("click", click(x: 16))]), "key"),
    (events([("click", click(x: 16)), ("scroll", range(-3, 2))]), "scroll"),
    (events([("quit", range(0, 0))]), "quit"),
    (events([("focus", one_of(["none"]))]), "focus.some"),
  )

  expect refusal(first, shape) == "{part}: an old value would be lost"
}

test "an illegal shape is refused before anything else, and a lack of room before width" {
  first = first_events()
  all = range(Int.min_value(), Int.max_value())
  huge = record([("a", all), ("b", all)])
  expect first.grow(events([("key", range(5, 4))])) fails GrowError {
    trail: ["key"],
    problem: :illegal(:empty_range),
  }

  expect refusal(first, events([("huge", huge), ("key", range(1, 1)), ("quit", choice([]))]))
    == "quit: the choice has no cases"
  expect refusal(first, one_of(["a", "a"])) == "the name a is used twice"
  expect refusal(first, events([("huge", huge), ("key", all), ("click", click(x: 16))]))
    == "click.x: there's no room within the field's bits"
  expect refusal(first, events([("huge", huge)]))
    == "it needs more than 64 bits, or more than separate tags would take"
}

test "a grown layout is saved and loaded, and then grows as it would have" {
  grown = first_events().grow(with_paste())
  loaded = load(grown.save() + "\n")
  expect_same_answers(loaded, grown, with_paste(), List.filled_by(1024, word => u64(word)))

  :choice(cases) = with_paste() else panic("events are a choice")
  next = choice(cases + [("a \"b\", c\n", nothing())])
  expect loaded.grow(next).save() == grown.grow(next).save()
  expect load(loaded.grow(next).save()).value_count() == 298
  expect_damage_is_refused(grown.save())
}

test "a choice of 100,000 cases gains 10,000 at its front, and is saved and loaded" {
  set_time_limit(120s)
  cases = bare_cases(110_000)
  first = plan(choice(cases[10_000..]))
  loaded = load(first.grow(choice(cases)).save())
  expect loaded.bits() == 17 and compare(first, loaded) is :compatible
}

test "a diagram shows each stretch of a part's codes" {
  first = plan(choice([("key", range(0, 2)), ("quit", nothing()), ("scroll", range(0, 1))]))
  grown = first.grow(choice([("key", range(-1, 4)), ("quit", nothing()), ("scroll", range(0, 1))]))
  expect grown.diagram().lines() == [
    "9 values in 4 bits, with 7 to spare",
    "bit         3210",
    "key         00**  codes 0 to 2",
    "key         ****  codes 6 to 8",
    "  (number)  ####  -1 to 4",
    "    -1      1000  code 8",
    "    0 to 2  00**  codes 0 to 2",
    "    3 to 4  011*  codes 6 to 7",
    "quit        0011  code 3",
    "scroll      010*  codes 4 to 5",
    "  (number)  ...#  0 to 1",
    "(spare)     1***  codes 9 to 15",
  ]
}
