// Compares two layouts, to see whether the words stored under one mean the same under the other.

import ./codec { decode }
import ./likeness { alike, same_values_are_alike }
import ./meaning { means }
import ./nodes { Case, Choice, Field, Node }
import ./records { shifts_compose }
import ./shapes { Value, are_equal, is_same }
import ./soundness { field_code, has_cases, has_code, has_fields }
import ./telling_words { is_telling, telling_words_settle_it }
import ./windows { Window, case_window_is_exact, field_window_is_exact, write_is_a_sum }

// A word of the old layout that the new one reads differently. `after` is none if it's rejected.
pub data Change { word: u64, before: Value, after: Value? }

pub Change is Shown {
  fn text(self) -> Text {
    now = if @after is some(value) { "means {value}" } else { "is rejected" }
    "word {@word} meant {@before}, and now {now}"
  }
}

// The changes are examples, in order of word, and there's always at least one.
pub type Comparison = compatible | incompatible(List<Change>)

pub Comparison is Shown {
  fn text(self) -> Text {
    match self {
      :compatible => "compatible: every stored word keeps its meaning"
      :incompatible(changes) => "incompatible:{changes.map(change => "\n  {change}").join("")}"
    }
  }
}

// The word was valid, and the new layout rejects it or reads another value.
pub spec fn is_real(change: Change, before: Node, after: Node) -> Bool {
  means(before, change.word, change.before)
    and if change.after is some(value) {
      means(after, change.word, value) and not is_same(change.before, value)
    } else {
      not has_code(after, change.word)
    }
}

// A few words settle it for all of them, as telling_words.stet proves.
pub fn compare(before: Node, after: Node) -> Comparison {
  claim match result {
    :compatible => every word: u64 {
      if has_code(before, word) { alike(before, word, after, word) }
    }
    :incompatible(changes) => changes.size > 0
      and every change in changes { is_real(change, before, after) }
  }

  var words = Set<u64>()
  add_telling_words(edit words, before, Window.of_root(before))
  changes = changes_among(words.keys().sorted(), before, after)
  if not changes.is_empty() { return :incompatible(changes) }

  prove every word: u64 {
    if has_code(before, word) { alike(before, word, after, word) }
  } by {
    telling_words_settle_it(before, after, word)
  }

  :compatible
}

spec fn has_word(words: Set<u64>, word: Int) -> Bool {
  0 <= word < 1 << 64 and words.has(u64(word))
}

spec fn has_telling_words(words: Set<u64>, node: Node, base: Int, shift: Int) -> Bool {
  require shift >= 0

  every code in 0..node.last + 1 {
    if is_telling(node, code) { has_word(words, base + (code << shift)) }
  }
}

fn add_telling_words(edit words: Set<u64>, node: Node, window: Window) {
  proved require window.shows(node)
  claim every word in old words { words.has(word) }
  claim has_telling_words(words, node, window.base, window.shift)

  words.add(window.base)
  match node.form {
    :number(_) => words.add(window.with_code(window.base, node.last))
    :record(fields) => {
      for at, field in fields {
        invariant every done in 0..at {
          has_telling_words(
            words,
            fields[done].node,
            window.base,
            window.shift + fields[done].shift,
          )
        }

        proof field_window_is_exact(window, node, fields, at)
        add_telling_words(edit words, field.node, window.of_field(node, field))
      }

      proof fields_tell_all(words, node, fields, window)
    }
    :choice(choice) => {
      for at in 0..choice.cases.size {
        invariant every done in 0..at { has_case_words(words, choice.cases.value_at(done), window) }

        case = choice.cases.value_at(at)
        proof case_window_is_exact(window, node, case)
        add_telling_words(edit words, case.node, window.of_case(case))
      }

      proof cases_tell_all(words, node, choice, window)
    }
  }
}

spec fn has_case_words(words: Set<u64>, case: Case, window: Window) -> Bool {
  has_telling_words(words, case.node, window.base + (case.offset << window.shift), window.shift)
}

proof fn fields_tell_all(words: Set<u64>, node: Node, fields: [Field], window: Window) {
  require has_fields(node, fields), words.has(window.base)
  require every field in fields {
    has_telling_words(words, field.node, window.base, window.shift + field.shift)
  }

  claim has_telling_words(words, node, window.base, window.shift)

  prove every code in 0..node.last + 1 {
    every field in fields {
      if code == field_code(field, code) << field.shift
          and is_telling(field.node, field_code(field, code)) {
        has_word(words, window.base + (code << window.shift))
      }
    }
  } by {
    shifts_compose(field_code(field, code), field.shift, window.shift)
  }
}

proof fn cases_tell_all(words: Set<u64>, node: Node, choice: Choice, window: Window) {
  require has_cases(node, choice), words.has(window.base)
  require every at in 0..choice.cases.size {
    has_case_words(words, choice.cases.value_at(at), window)
  }

  claim has_telling_words(words, node, window.base, window.shift)
}

fn changes_among(words: [u64], old_root: Node, new_root: Node) -> List<Change> {
  claim every change in result { is_real(change, old_root, new_root) }
  claim if result.is_empty() {
    every word in words { alike(old_root, word, new_root, word) }
  }

  var changes = List<Change>()
  for word in words {
    if change_at(word, old_root, new_root) is some(change) { changes.push(change) }
  }

  changes
}

fn change_at(word: u64, old_root: Node, new_root: Node) -> Change? {
  claim if result is some(change) {
    is_real(change, old_root, new_root)
  } else {
    alike(old_root, word, new_root, word)
  }

  before = decode(old_root, word) else panic("a telling word is valid in its own layout")
  after = decode(new_root, word)
  if after is some(value) and are_equal(before, value) {
    proof same_values_are_alike(old_root, word, before, new_root, word, value)
    return none
  }

  Change { word, before, after }
}
