// Packs nested choices and records into one word, and hides their tags in the bit patterns that
// fields never use. Describe a Shape, `plan` it once, and keep the Layout.

pub module

import ./src/accessors {
  get_is_right, is_reset_at, matches_is_right, position_is_right, select_is_right, set_is_right,
}
import ./src/codec
import ./src/comparison { is_real }
import ./src/diagram
import ./src/growth
import ./src/matching { shape_of }
import ./src/nodes { Node, word_bits }
import ./src/planner
import ./src/saved
import ./src/shapes { has_shape, is_legal, is_same }
import ./src/validity { Validator }
import ./src/word_lists { holds }
import ./src/proofs/counting { codes_below, count_is_exact }
import ./src/proofs/likeness { alike_keeps_meaning, other_has_code }
import ./src/proofs/meaning {
  has_value, has_what_it_means, means, one_code_per_value, one_value_per_code,
}
import ./src/proofs/separate_tags { bits_with_separate_tags }
import ./src/proofs/soundness { has_code }
import ./src/proofs/trails { code_at_means_part_at, node_at, number_in, part_at }
import ./src/proofs/writes { differ_only_at }

part promises

pub type Shape = shapes.Shape
pub type Value = shapes.Value
pub type ShapeError = planner.ShapeError
pub type ShapeProblem = planner.ShapeProblem
pub type ValueError = codec.ValueError
pub type ValueProblem = codec.ValueProblem
pub type NumberAccessor = accessors.NumberAccessor
pub type CaseAccessor = accessors.CaseAccessor
pub type ChoiceAccessor = accessors.ChoiceAccessor
pub type NoSuchPart = accessors.NoSuchPart
pub type PartKind = accessors.PartKind
pub type WriteError = accessors.WriteError
pub type Comparison = comparison.Comparison
pub type Change = comparison.Change
pub type GrowError = growth.GrowError
pub type GrowProblem = growth.GrowProblem
pub type LoadError = saved.LoadError
pub type ListError = word_lists.ListError

// Shapes

// The whole numbers from `low` to `high`, including both.
pub fn range(low: Int, high: Int) -> Shape { :range(low, high) }

// All of these fields at once.
pub fn record(take parts: List<(Text, Shape)>) -> Shape { :record(parts) }

// Exactly one of these cases, each with the shape of its payload.
pub fn choice(take parts: List<(Text, Shape)>) -> Shape { :choice(parts) }

// The payload of a case that holds nothing.
pub fn nothing() -> Shape { record([]) }

// A choice among cases that hold nothing.
pub fn one_of(names: [Str]) -> Shape { choice(names.map(name => (copy name, nothing()))) }

// A choice between "some", which holds the payload, and "none".
pub fn optional(take payload: Shape) -> Shape { choice([("some", payload), ("none", nothing())]) }

// Values

pub fn number(n: Int) -> Value { :number(n) }

// A record's value. The fields can come in any order, but each only once.
pub fn fields(take parts: List<(Text, Value)>) -> Value {
  claim result is :fields(given) and given.size == parts.size and every part in parts {
    given.get(part.0) is some(value) and identical(value, part.1)
  }

  count = parts.size
  by_name = Map.of_pairs(parts)
  if by_name.size < count { panic("a record's value names a field twice") }

  :fields(by_name)
}

// A choice's value. Leave out the payload if the case holds nothing.
pub fn case(take name: Text, take payload: Value = fields([])) -> Value { :case(name, payload) }

// Layouts

pub type Layout { root: Node, validator: Validator }
  claim @validator.is_for(@root)

// A word that stands for no value.
pub data InvalidWord { word: u64 }

InvalidWord is Shown {
  fn text(self) -> Text { "the word {@word} stands for no value" }
}

// The same shape always gets the same layout.
pub fn plan(shape: Shape) -> Layout fails ShapeError {
  claim if succeeds { is_legal(shape) }
  claim if is_legal(shape) and bits_with_separate_tags(shape) <= 64 { succeeds }
  claim if succeeds {
    every value: Value { has_value(result.root, value) == has_shape(value, shape) }
  }

  claim if succeeds { result.bits() <= bits_with_separate_tags(shape) }
  claim if fails ShapeError { problem: :too_wide, .. } { bits_with_separate_tags(shape) > 64 }

  root = planner.plan(shape)
  Layout { validator: Validator(root), root }
}

// How many of a word's low bits are used. The rest are 0.
pub fn Layout.bits(self) -> Int { @root.bits }

pub fn Layout.value_count(self) -> i128 {
  // It's the number of words that stand for a value.
  claim result == codes_below(@root, 1 << word_bits) by { count_is_exact(@root, 1 << word_bits) }

  @root.value_count
}

// How many patterns of `bits()` bits stand for no value.
pub fn Layout.spare_count(self) -> i128 {
  claim result == (1 << @bits()) - @value_count()

  @root.spare_count()
}

// A picture of where each part lives. README.md explains how to read it.
pub fn Layout.diagram(self) -> Text { diagram.draw(@root) }

pub fn Layout.pack(self, value: Value) -> u64 fails ValueError {
  claim never panics except ["deep recursion"]
  claim succeeds == has_value(@root, value)
  claim if succeeds { means(@root, result, value) and result < 1 << @bits() }

  codec.encode(@root, value)
}

pub fn Layout.unpack(self, word: u64) -> Value fails InvalidWord {
  claim never panics except ["deep recursion"]
  claim succeeds == has_code(@root, word)
  claim if succeeds {
    means(@root, word, result)
  } else {
    every value: Value { not means(@root, word, value) }
  }

  prove every value: Value {
    if means(@root, word, value) { has_code(@root, word) }
  } by {
    has_what_it_means(@root, word, value)
  }

  codec.decode(@root, word) else fail InvalidWord { word }
}

// Says whether `unpack` would succeed, and allocates nothing.
pub inline fn Layout.is_valid(self, word: u64) -> Bool {
  claim never panics except ["deep recursion"]
  claim result == has_code(@root, word)

  @validator.accepts(@root, word)
}

// Lists of words

// Bytes that hold each word in just `bits()` bits. `read_list` reads them, in this and every later
// version.
pub fn Layout.write_list(self, words: [u64]) -> List<u8> fails ListError {
  claim never panics except ["deep recursion"]
  claim if words.find_where(word => not has_code(@root, word)) is some(first) {
    fails :invalid_word(first)
  } else if @bits() == 0 and words.size > 1_000_000 {
    fails :too_long
  } else {
    succeeds and holds(result, words) and result[1] == @bits()
  }

  @check_words(words)
  word_lists.write(words, @bits())
}

// The bytes may also have been written by an earlier release, even a narrower one.
pub fn Layout.read_list(self, bytes: [u8]) -> List<u64> fails ListError {
  claim never panics except ["deep recursion"]
  claim if succeeds {
    holds(bytes, result) and every word in result { has_code(@root, word) }
  }

  claim if succeeds { @bits() > 0 or result.size <= 1_000_000 }

  words = word_lists.read(bytes)
  @check_words(words)

  // The bytes' own width has been checked, but it needn't be this layout's.
  if word_lists.is_too_long(u64(words.size), @bits()) { fail :too_long }

  words
}

fn Layout.check_words(self, words: [u64]) fails ListError {
  claim if words.find_where(word => not has_code(@root, word)) is some(first) {
    fails :invalid_word(first)
  } else {
    succeeds
  }

  if words.find_where(word => not @is_valid(word)) is some(at) { fail :invalid_word(at) }
}

// Accessors. A trail is the names of the fields and cases that lead to a part, such as
// ["move", "x"], and [] is the whole shape. Look an accessor up once, and use it on many words.

pub fn Layout.number(self, trail: [Str]) -> NumberAccessor fails NoSuchPart {
  accessors.number(@root, trail)
}

pub fn Layout.case(self, trail: [Str]) -> CaseAccessor fails NoSuchPart {
  accessors.case(@root, trail)
}

pub fn Layout.choice(self, trail: [Str]) -> ChoiceAccessor fails NoSuchPart {
  accessors.choice(@root, trail)
}

// Releases

// Says whether every valid word of `before` unpacks to the same value under `after`. Swap the two
// to ask whether an old release can read what a new one stores.
pub fn compare(before: Layout, after: Layout) -> Comparison {
  comparison.compare(before.root, after.root)
}

// A layout of the new shape in which every word of this one keeps its meaning. The same layout and
// shape always give the same result.
pub fn Layout.grow(self, shape: Shape) -> Layout fails GrowError {
  claim (fails GrowError { problem: :illegal(_), .. }) == not is_legal(shape)
  claim if succeeds {
    every value: Value { has_value(result.root, value) == has_shape(value, shape) }
  }

  claim if succeeds { result.bits() <= bits_with_separate_tags(shape) }
  claim if succeeds { compare(self, result) is :compatible }

  root = growth.grow(@root, shape)
  Layout { validator: Validator(root), root }
}

// A text that `load` reads, in this and every later version.
pub fn Layout.save(self) -> Text {
  claim load(result) returns loaded and compare(self, loaded) is :compatible

  // The text may become the only record of what stored words mean, so it's tried first.
  text = saved.write(@root)
  loaded = load(text) catch e { panic("a layout's own text was refused: {e}") }
  if compare(self, loaded) is not :compatible { panic("a layout's own text changed its words") }

  text
}

pub fn load(text: Str) -> Layout fails LoadError {
  claim if succeeds {
    result.bits() <= bits_with_separate_tags(shape_of(result.root))
  }

  root = saved.read(text)
  Layout { validator: Validator(root), root }
}
