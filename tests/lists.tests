// Writes lists of words as bytes, and reads them back, through a layout.

import random
import sparetags { Layout, ListError, load, optional, plan, range }
import ./support/examples { color, colors, first_events }
import ./support/random_shapes { random_value, small_shape, wide_shape }

fn event_words() -> List<u64> {
  layout = first_events()
  List.filled_by(1 << layout.bits(), at => u64(at)).filter(word => layout.is_valid(word))
}

fn zeros(count: Int) -> List<u64> { List.filled(count, u64(0)) }

fn expect_round_trip(layout: Layout, words: [u64], size: Int) {
  bytes = layout.write_list(words)
  expect bytes.size == size
  expect layout.read_list(bytes) == words
}

test "colors read back, each list with its own length" {
  expect_round_trip(color(), [0, 1, 2, 3, 4, 5, 5, 0], 13)
  expect_round_trip(color(), [], 10)
  expect_round_trip(color(), [0], 11)
  expect_round_trip(color(), [0, 0], 11)
}

test "reading ignores a list's padding, and writing makes it zero" {
  start: List<u8> = [1, 3, 5, 0, 0, 0, 0, 0, 0, 0, 209]
  expect color().read_list(start + [216]) == [1, 2, 3, 4, 5]
  expect color().write_list([1, 2, 3, 4, 5]) == start + [88]
}

test "writing gives the position of the first word that stands for no value" {
  expect color().write_list([0, 5, 6, 7]) fails :invalid_word(2)
  expect color().write_list([8]) fails :invalid_word(0)
  expect first_events().write_list([110, 111]) fails :invalid_word(1)
  expect plan(range(7, 7)).write_list(zeros(1_000_000) + [1]) fails :invalid_word(1_000_000)
}

test "every event reads back" {
  expect event_words().size == 216
  expect_round_trip(first_events(), event_words(), 253)
}

test "bytes that are cut short or have more added are refused" {
  layout = first_events()
  bytes = layout.write_list(event_words())
  for size in 0..bytes.size { expect layout.read_list(bytes[..size]) fails :cut_short }
  expect layout.read_list(bytes + [0]) fails :trailing_bytes
}

test "bytes with a bit flipped are refused, or give only valid words" {
  layout = first_events()
  bytes = layout.write_list(event_words())
  for bit in 0..8 * bytes.size {
    var flipped = copy bytes
    flipped[bit / 8] ^= u8(1) << (bit % 8)
    words = layout.read_list(flipped) catch _ { continue }
    for word in words { expect layout.unpack(word) succeeds }
  }
}

test "reading gives the position of the first word that stands for no value" {
  expect color().read_list(plan(range(0, 7)).write_list([0, 5, 6, 7])) fails :invalid_word(2)
}

test "words of 64 bits read back" {
  words: List<u64> = [0, 18_446_744_073_709_551_615, 9_223_372_036_854_775_808]
  expect_round_trip(plan(range(Int.min_value(), Int.max_value())), words, 34)
}

test "a list may have a million words of no bits, and no more" {
  layout = plan(range(7, 7))
  expect_round_trip(layout, [], 10)
  expect_round_trip(layout, zeros(1_000_000), 10)
  expect layout.write_list(zeros(1_000_001)) fails :too_long

  var bytes = layout.write_list(zeros(1_000_000))
  bytes[2] += 1
  expect layout.read_list(bytes) fails :too_long
  expect color().read_list(bytes) fails :too_long
  expect layout.read_list(color().write_list(zeros(1_000_001))) fails :too_long
}

test "a loaded layout writes the same bytes, and reads them" {
  bytes = first_events().write_list(event_words())
  loaded = load(first_events().save())
  expect loaded.write_list(event_words()) == bytes
  expect loaded.read_list(bytes) == event_words()
}

test "a layout that has grown wider reads its old lists" {
  grown = color().grow(optional(colors(["pink", "gray", "brown"])))
  expect grown.bits() == 4
  expect grown.read_list(color().write_list([5, 0, 4])) == [5, 0, 4]
  expect plan(range(7, 7)).grow(range(7, 9)).read_list(plan(range(7, 7)).write_list([0])) == [0]

  // The old release can read a new list too, unless it has a new value.
  expect color().read_list(grown.write_list([5, 0, 4])) == [5, 0, 4]
  expect color().read_list(grown.write_list([5, 8])) fails :invalid_word(1)
}

test "a list of any shape reads back, unless a word doesn't unpack" (seed: Int, is_wide: Bool) {
  var rng = random.new(seed)
  shape = if is_wide { wide_shape(edit rng) } else { small_shape(edit rng, rng.between(0, 8)) }
  layout = plan(shape)
  words = List.filled_by(rng.below(30), _ => layout.pack(random_value(edit rng, shape)))
  expect_round_trip(layout, words, 10 + (words.size * layout.bits()).ceil_div(8))

  nearby = words.map(word => word +% u64(rng.below(2)))
  if nearby.find_where(word => (some(layout.unpack(word)) catch _ { none }) is none) is some(at) {
    expect layout.write_list(nearby) fails :invalid_word(at)
  } else {
    expect layout.read_list(layout.write_list(nearby)) == nearby
  }
}

test "a refusal says what's wrong" {
  expect "{ListError.invalid_word(2)}" == "the word at position 2 stands for no value"
  expect "{ListError.too_long}" == "the list has over 1,000,000 words that take no bits"
}
