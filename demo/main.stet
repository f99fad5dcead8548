// Packs an editor's input events into 15 bits, and tries some new releases against stored words.

import sparetags { Shape, case, choice, compare, fields, nothing, number, one_of, optional }
import sparetags { load, plan, range, record }

fn events(colors: [Str], columns: Int = 128) -> List<(Text, Shape)> {
  [
    ("click", record([("column", range(1, columns)), ("row", range(1, 200))])),
    ("paint", optional(one_of(colors))),
    ("key", range(0, 127)),
    ("scroll", range(-20, 20)),
    ("quit", nothing()),
  ]
}

fn main() {
  colors: List<Str> = ["red", "green", "blue", "black", "white"]
  layout = plan(choice(events(colors)))
  Console.print(layout.diagram())

  word = layout.pack(case("click", fields([("column", number(12)), ("row", number(40))])))
  Console.print("{word} is {layout.unpack(word)}")

  // Accessors work on the word itself. Check it first if it came from outside.
  row = layout.number(["click", "row"])
  if layout.is_valid(word) and row.get(word) is some(clicked) {
    lower = row.set(word, clicked + 1)
    Console.print("{lower} is {layout.unpack(lower)}")
  }

  _ = layout.unpack(30_000) catch e { Console.print("{e}") }

  with_zoom = plan(choice(events(colors) + [("zoom", range(-3, 3))]))
  Console.print("\nAdding an event is {compare(layout, with_zoom)}")

  with_pink = plan(choice(events(colors + ["pink"])))
  Console.print("Adding a color is {compare(layout, with_pink)}")

  // A real release would read this text from the file that the last one saved.
  last = load(layout.save())
  grown = last.grow(choice(events(colors + ["pink"])))
  Console.print("Growing the saved layout instead is {compare(layout, grown)}")

  _ = grown.grow(choice(events(colors + ["pink"], columns: 129))) catch e {
    Console.print("Adding a column is refused at {e}")
  }
}
