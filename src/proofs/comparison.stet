// What makes a change real, and why the words that are compared include every telling one.

part of comparison

// The word was valid, and the new layout rejects it or reads another value.
pub spec fn is_real(change: Change, before: Node, after: Node) -> Bool {
  means(before, change.word, change.before)
    and if change.after is some(value) {
      means(after, change.word, value) and not is_same(change.before, value)
    } else {
      not has_code(after, change.word)
    }
}

spec fn has_word(words: Set<u64>, word: Int) -> Bool {
  0 <= word < 1 << 64 and words.has(u64(word))
}

spec fn has_telling_words(words: Set<u64>, node: Node, other: Node, base: Int, shift: Int) -> Bool {
  require shift >= 0

  every code in 0..node.last + 1 {
    if is_telling(node, other, code) { has_word(words, base + (code << shift)) }
  }
}

spec fn has_field_words(words: Set<u64>, field: Field, other: Node, base: Int, shift: Int) -> Bool {
  require shift >= 0

  has_telling_words(words, field.node, counterpart(other, field.name), base, shift + field.shift)
}

spec fn has_case_words(
  words: Set<u64>,
  choice: Choice,
  at: Int,
  other: Node,
  base: Int,
  shift: Int,
) -> Bool {
  require shift >= 0, 0 <= at < choice.cases.size

  case = choice.cases.value_at(at)
  inner = counterpart(other, choice.cases.key_at(at))
  has_telling_words(words, case.node, inner, base + (case.offset << shift), shift)
}

proof fn fields_tell_all(
  words: Set<u64>,
  node: Node,
  fields: [Field],
  other: Node,
  base: Int,
  shift: Int,
) {
  require has_fields(node, fields), has_word(words, base), shift >= 0
  require every field in fields { has_field_words(words, field, other, base, shift) }

  claim has_telling_words(words, node, other, base, shift)

  prove every code in 0..node.last + 1 {
    every field in fields {
      if code == field_code(field, code) << field.shift
          and is_telling(field.node, counterpart(other, field.name), field_code(field, code)) {
        has_word(words, base + (code << shift))
      }
    }
  } by {
    shifts_compose(field_code(field, code), field.shift, shift)
  }
}

proof fn cases_tell_all(
  words: Set<u64>,
  node: Node,
  choice: Choice,
  other: Node,
  base: Int,
  shift: Int,
) {
  require has_cases(node, choice), has_word(words, base), shift >= 0
  require every at in 0..choice.cases.size { has_case_words(words, choice, at, other, base, shift) }

  claim has_telling_words(words, node, other, base, shift)
}
