// Compares two layouts, to see whether the words stored under one mean the same under the other.

import ./codec { decode }
import ./nodes { Choice, Field, Node }
import ./ranges { Range, one_code_per_number }
import ./shapes { Value, are_equal, as_calls, is_same }
import ./proofs/likeness { alike, same_values_are_alike }
import ./proofs/meaning { means }
import ./proofs/records { shifts_compose }
import ./proofs/soundness { field_code, has_cases, has_code, has_fields }
import ./proofs/telling_words { counterpart, is_at_joint, is_telling, telling_words_settle_it }

part proofs/comparison

// A word of the old layout that the new one reads differently. `after` is none if it's rejected.
pub data Change { word: u64, before: Value, after: Value? }

pub Change is Shown {
  fn text(self) -> Text {
    after = @after else return "word {@word} meant {@before}, and now is rejected"
    var was = "{@before}", now = "{after}"

    // A name can be any text, so a case can print as a number does, or as any other value.
    if was == now { (was, now) = (as_calls(@before), as_calls(after)) }
    "word {@word} meant {was}, and now means {now}"
  }
}

// The changes are examples, in order of word, and there's always at least one.
pub type Comparison = compatible | incompatible(List<Change>)

pub Comparison is Shown {
  fn text(self) -> Text {
    match self {
      :compatible => "compatible: every stored word keeps its meaning"
      :incompatible(changes) => "incompatible:{changes.map(change => "\n  {change}").join("")}"
    }
  }
}

// A few words settle it for all of them, as telling_words.stet proves.
pub fn compare(before: Node, after: Node) -> Comparison {
  claim match result {
    :compatible => every word: u64 {
      if has_code(before, word) { alike(before, word, after, word) }
    }
    :incompatible(changes) => changes.size > 0
      and every change in changes { is_real(change, before, after) }
  }

  var words = Set<u64>()
  add_telling_words(edit words, before, after, base: 0, shift: 0)
  changes = changes_among(words.keys().sorted(), before, after)
  if not changes.is_empty() { return :incompatible(changes) }

  prove every word: u64 {
    if has_code(before, word) { alike(before, word, after, word) }
  } by {
    telling_words_settle_it(before, after, word)
  }

  :compatible
}

// The node's code 0 makes the word `base`, and `shift` bits of other fields are below it.
fn add_telling_words(edit words: Set<u64>, node: Node, other: Node, base: u64, shift: Size) {
  claim every word in old words { words.has(word) }
  claim has_telling_words(words, node, other, base, shift)

  words.add(base)
  if node.last == 0 { return }

  match node.form {
    :number(range) => {
      codes = telling_codes(range, other)
      for done, code in codes {
        invariant every at in 0..done { has_word(words, base + (codes[at] << shift)) }

        words.add(word_at(base, code, shift))
      }

      prove every code in 1..node.last + 1 {
        if is_telling(node, other, code) { has_word(words, base + (code << shift)) }
      } by {
        one_code_per_number(range, code, range.code_for(range.number_of(code) else range.low))
      }
    }
    :record(fields) => {
      for at, field in fields {
        invariant every done in 0..at { has_field_words(words, fields[done], other, base, shift) }

        // A record can have any number of fields without bits, so those aren't looked up.
        inner = if field.node.last == 0 { other } else { part_named(other, field.name) }
        add_telling_words(edit words, field.node, inner, base, shift + field.shift)
        prove has_field_words(words, field, other, base, shift)
      }

      proof fields_tell_all(words, node, fields, other, base, shift)
    }
    :choice(choice) => {
      for at in 0..choice.cases.size {
        invariant every done in 0..at { has_case_words(words, choice, done, other, base, shift) }

        case = choice.cases.value_at(at)
        inner = part_named(other, choice.cases.key_at(at))
        add_telling_words(edit words, case.node, inner, word_at(base, case.offset, shift), shift)
      }

      proof cases_tell_all(words, node, choice, other, base, shift)
    }
  }
}

fn word_at(base: u64, code: u64, shift: Size) -> u64 { u64(base + (i128(code) << shift)) }

fn part_named(node: Node, name: Str) -> read Node {
  claim identical(result, counterpart(node, name))

  match node.form {
    :number(_) => node
    :record(fields) => fields[fields.find_where(field => field.name == name) else return node].node
    :choice(choice) => choice.cases.value_at(choice.cases.position(name) else return node).node
  }
}

fn telling_codes(range: Range, other: Node) -> List<u64> {
  claim every piece in range.by_code { result.has(piece.start) and result.has(piece.last) }
  claim every number in range.low..=range.high {
    if other.form is :number(pieces) and is_at_joint(pieces, number) {
      result.has(range.code_for(number))
    }
  }

  var codes = List<u64>()
  for piece in range.by_code { codes.extend([piece.start, piece.last]) }

  :number(pieces) = other.form else return codes
  for piece in pieces.by_number {
    if pieces.low < piece.low and range.has(piece.low) { codes.push(range.code_for(piece.low)) }
    if piece.high < pieces.high and range.has(piece.high) { codes.push(range.code_for(piece.high)) }
  }

  codes
}

fn changes_among(words: [u64], old_root: Node, new_root: Node) -> List<Change> {
  claim every change in result { is_real(change, old_root, new_root) }
  claim if result.is_empty() {
    every word in words { alike(old_root, word, new_root, word) }
  }

  var changes = List<Change>()
  for word in words {
    if change_at(word, old_root, new_root) is some(change) { changes.push(change) }
  }

  changes
}

fn change_at(word: u64, old_root: Node, new_root: Node) -> Change? {
  claim if result is some(change) {
    is_real(change, old_root, new_root)
  } else {
    alike(old_root, word, new_root, word)
  }

  before = decode(old_root, word) else panic("a telling word is valid in its own layout")
  after = decode(new_root, word)
  if after is some(value) and are_equal(before, value) {
    proof same_values_are_alike(old_root, word, before, new_root, word, value)
    return none
  }

  Change { word, before, after }
}
