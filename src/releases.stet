// Compares two layouts, to see whether the words stored under one mean the same under the other.

import ./codec { decode }
import ./nodes { Node }
import ./shapes { Value }
import ./windows { Window }

// A word of the old layout that the new one reads differently. `after` is none if it's rejected.
pub data Change { word: u64, before: Value, after: Value? }

pub Change is Shown {
  fn text(self) -> Text {
    now = if @after is some(value) { "means {value}" } else { "is rejected" }
    "word {@word} meant {@before}, and now {now}"
  }
}

// The changes are examples, in order of word, and there's always at least one.
pub type Comparison = compatible | incompatible(List<Change>)

pub Comparison is Shown {
  fn text(self) -> Text {
    match self {
      :compatible => "compatible: every stored word keeps its meaning"
      :incompatible(changes) => "incompatible:{changes.map(change => "\n  {change}").join("")}"
    }
  }
}

// A few words settle it for all of them. In any layout, a value's word is a sum with one term for
// each of its cases and numbers, and a number's term grows evenly with it. So if two layouts agree
// on the lowest word of each case, and on both ends of each range, they agree on every term.
pub fn compare(before: Node, after: Node) -> Comparison {
  var words = Set<u64>()
  add_telling_words(edit words, before, Window.of_root(before))
  changes = words.keys().sorted().filter_map(word => change_at(word, before, after))
  if changes.is_empty() { :compatible } else { :incompatible(changes) }
}

fn add_telling_words(edit words: Set<u64>, node: Node, window: Window) {
  words.add(window.base)
  match node.form {
    :number(_) => words.add(window.with_code(window.base, node.last))
    :record(fields) => for field in fields {
      add_telling_words(edit words, field.node, window.of_field(node, field))
    }
    :choice(choice) => for _, case in choice.cases {
      add_telling_words(edit words, case.node, window.of_case(case))
    }
  }
}

fn change_at(word: u64, old_root: Node, new_root: Node) -> Change? {
  before = decode(old_root, word) else panic("a telling word is valid in its own layout")
  after = decode(new_root, word)
  if after == before { none } else { Change { word, before, after } }
}
