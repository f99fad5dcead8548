// The shapes and layouts that several files of tests use.

import sparetags { Layout, Shape, choice, nothing, one_of, optional, plan, range, record }

// Five colors, after any that are added.
pub fn colors(added: List<Str> = []) -> Shape {
  one_of(added + ["red", "green", "blue", "black", "white"])
}

// An optional one of those, in 3 bits.
pub fn color() -> Layout { plan(optional(colors())) }

pub fn pair(low: Shape, high: Shape) -> Shape { record([("low", low), ("high", high)]) }

// Nine values in four bits. The codes 3, 7 and 11 are holes, and 12 to 15 are past the end.
pub fn square() -> Shape { record([("x", range(0, 2)), ("y", range(0, 2))]) }

pub fn click(x: Int = 9, y: Int = 9) -> Shape { record([("x", range(0, x)), ("y", range(0, y))]) }

pub fn event_cases() -> List<(Text, Shape)> {
  [
    ("key", range(0, 100)),
    ("click", click()),
    ("scroll", range(-3, 3)),
    ("focus", optional(range(1, 6))),
    ("quit", nothing()),
  ]
}

// The events, with these payloads in place of their own. A new name goes first.
pub fn events(changes: [(Text, Shape)]) -> Shape {
  var cases = event_cases()
  for change in changes {
    if cases.find_where(((name, _)) => name == change.0) is some(at) {
      cases[at] = change
    } else {
      cases.insert(0, change)
    }
  }

  choice(cases)
}

pub fn first_events() -> Layout { plan(events([])) }
