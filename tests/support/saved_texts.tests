// Checks what loading gives and refuses, and forges texts to load.

import crc
import sparetags { Layout, Shape, load }

// Everything that the accessors of `shape`, which is at the end of `trail`, say of a word.
fn answers(layout: Layout, shape: Shape, trail: List<Str>, words: [u64]) -> List<Text> {
  match shape {
    :range(_, high) => {
      accessor = layout.number(trail)
      words.map(word => "{accessor.get(word) else -999} {accessor.set(word, high) catch _ { 0 }}")
    }
    :record(parts) =>
      parts.flat_map(((name, part)) => answers(layout, part, trail + [name[..]], words))
    :choice(cases) => {
      chooser = layout.choice(trail)
      words.map(word => "{chooser.position(word) else -1}") + cases.flat_map(((name, payload)) => {
        accessor = layout.case(trail + [name[..]])
        words.map(word => "{accessor.matches(word)} {accessor.select(word) catch _ { 0 }}")
          + answers(layout, payload, trail + [name[..]], words)
      })
    }
  }
}

// The two agree even on the words that stand for no value.
pub fn expect_same_answers(a: Layout, b: Layout, shape: Shape, words: [u64]) {
  expect a.save() == b.save() and a.diagram() == b.diagram()
  expect answers(a, shape, [], words) == answers(b, shape, [], words)
  for word in words {
    expect a.is_valid(word) == b.is_valid(word)
    if a.is_valid(word) { expect "{a.unpack(word)}" == "{b.unpack(word)}" }
  }
}

pub fn expect_damage_is_refused(text: Str) {
  for at in 0..text.size {
    expect load(text[..at]) fails _
    for other in ["0", "1", "a", "A", " ", "\n", "\r", "@", "é"] {
      changed = "{text[..at]}{other}{text[at + 1..]}"
      if changed != text { expect load(changed) fails _ }
    }
  }
}

// Gives these lines the first line and the checksum of a saved layout.
pub fn forged(lines: Str) -> Text {
  text = "sparetags layout 1\n{lines}\n"
  "{text}check {Int(crc.crc32(0, text)).hex(8)}"
}
