// Stores a list of words in just their bits. Every later version has to read what this one writes.
//
//   1 byte    the form's version, which is 1
//   1 byte    how many bits each word takes, from 0 to 64
//   8 bytes   how many words there are, lowest byte first
//   the rest  the words end to end, lowest bit first, and padded with zeros to a whole byte
//
// The bytes give their own width, so that a layout that has grown wider can still read them.

import cursor/low_bits { Writer, number_at }
import ./nodes { Bits, low_mask, word_bits }

part proofs/word_lists

const version: u8 = 1
const header_size = 10

// Otherwise a few bytes could ask for any amount of memory.
const max_words_of_no_bits = 1_000_000

// A Writer takes at most this many bits at a time, so a wider word goes in two halves.
const half_bits = 32

// `invalid_word` has the position of the first word that stands for no value.
pub type ListError = invalid_word(Int) | too_long | not_a_list | cut_short | trailing_bytes

pub ListError is Shown {
  fn text(self) -> Text {
    match self {
      :invalid_word(position) => "the word at position {position} stands for no value"
      :too_long => "the list has over {max_words_of_no_bits.with_commas()} words that take no bits"
      :not_a_list => "the bytes aren't a list of words"
      :cut_short => "the list's bytes have been cut short"
      :trailing_bytes => "there are more bytes after the end of the list"
    }
  }
}

// The bytes have a possible header, and just the size that it calls for. These two spell out the
// form's numbers, so that a change to one of the constants above can't get past the proofs.
pub spec fn is_whole_list(bytes: [u8]) -> Bool {
  bytes.size >= 10
    and bytes[0] == 1
    and bytes[1] <= 64
    and (bytes[1] > 0 or bytes.load_le64(2) <= 1_000_000)
    and bytes.size == 10 + (bytes.load_le64(2) * bytes[1] + 7) / 8
}

pub spec fn holds(bytes: [u8], words: [u64]) -> Bool {
  is_whole_list(bytes)
    and bytes.load_le64(2) == words.size
    and every at in 0..words.size { number_at(bytes, 80 + at * bytes[1], bytes[1]) == words[at] }
}

pub fn is_too_long(count: u64, bits: Bits) -> Bool { bits == 0 and count > max_words_of_no_bits }

pub fn write(words: [u64], bits: Bits) -> List<u8> fails ListError {
  proved require every word in words { word < 1 << bits }
  claim (fails :too_long) == (bits == 0 and words.size > 1_000_000)
  claim if fails { fails :too_long } else { holds(result, words) and result[1] == bits }

  count = u64(words.size)
  if is_too_long(count, bits) { fail :too_long }

  var header: List<u8> = [version, u8(bits)]
  header.put_le64(count)

  var writer = Writer.append_to(header)
  spec start = writer.out
  for done, word in words {
    invariant writer.out.starts_with(start) and has_written(writer, words, done, bits)

    spec before = writer
    put_word(edit writer, word, bits)
    proof one_more_word(before, writer, words, done, bits)
  }

  spec unpadded = writer
  writer.align()
  proof padding_keeps_words(unpadded, writer, words, bits)
  writer.finish()
}

inline fn put_word(edit writer: Writer, word: u64, bits: Bits) {
  proved require word < 1 << bits
  claim writer.out.starts_with((old writer).out) and appends(old writer, writer, word, bits)

  spec before = writer
  writer.put(Int(word & low_mask(half_bits)), min(bits, half_bits))
  if bits > half_bits {
    spec halfway = writer
    writer.put(Int(word >> half_bits), bits - half_bits)
    proof halves_make_word(before, halfway, writer, word, bits)
  }
}

pub fn read(bytes: [u8]) -> List<u64> fails ListError {
  claim never panics
  claim succeeds == is_whole_list(bytes)
  claim if succeeds { holds(bytes, result) }

  if bytes.size < header_size { fail :cut_short }
  if bytes[0] != version or bytes[1] > word_bits { fail :not_a_list }

  bits: Bits = bytes[1]
  count = bytes.load_le64(2)
  if is_too_long(count, bits) { fail :too_long }

  // The count is checked against the bytes before any memory is set aside for it.
  size = header_size + (i128(count) * bits + 7) / 8
  if bytes.size < size { fail :cut_short }
  if bytes.size > size { fail :trailing_bytes }

  // With a closure here, an importer's release couldn't use the tests above.
  var words = List.filled(Int(count), u64(0))
  for at in 0..words.size {
    // The words before `at` are in place.
    invariant words.size == count
      and every done in 0..at { words[done] == number_at(bytes, 80 + done * bits, bits) }

    words[at] = word_at(bytes, 8 * header_size + at * bits, bits)
  }

  words
}

inline fn word_at(bytes: [u8], start: Int, bits: Bits) -> u64 {
  proved require 0 <= start <= 8 * bytes.size
  claim result == number_at(bytes, start, bits)

  low = half_at(bytes, start, min(bits, half_bits))
  if bits <= half_bits { return low }

  proof low_bits.number_splits(bytes, start, half_bits, bits - half_bits)
  low + (half_at(bytes, start + half_bits, bits - half_bits) << half_bits)
}

inline fn half_at(bytes: [u8], start: Int, bits: Bits) -> u64 {
  proved require start >= 0, bits <= half_bits
  claim result == number_at(bytes, start, bits) and result < 1 << half_bits

  next = low_bits.peek_at(bytes, start)
  proof low_bits.buffer_has_number(next, bytes, start, 64 - (start & 7), bits)
  next & low_mask(bits)
}
