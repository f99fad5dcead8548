// Why the words that go into a Writer are the numbers in its bytes.

part of word_lists

// The writer has a header, and then just the first `count` words.
spec fn has_written(writer: Writer, words: [u64], count: Int, bits: Int) -> Bool {
  0 <= count <= words.size
    and writer.position() == 80 + count * bits
    and every at in 0..count { writer.number_at(80 + at * bits, bits) == words[at] }
}

// `after` has the bits of `before`, and then this number.
spec fn appends(before: Writer, after: Writer, number: Int, bits: Int) -> Bool {
  after.extends(before)
    and after.position() == before.position() + bits
    and after.number_at(before.position(), bits) == number
}

proof fn keeps_number(before: Writer, after: Writer, start: Int, bits: Int) {
  require after.extends(before), start >= 0, start + bits <= before.position()
  claim after.number_at(start, bits) == before.number_at(start, bits)
}

proof fn number_splits(writer: Writer, start: Int, low: Int, high: Int) {
  require low >= 0, high >= 0
  decreases low
  claim writer.number_at(start, low + high)
    == writer.number_at(start, low) + pow2(low) * writer.number_at(start + low, high)

  if low > 0 { number_splits(writer, start + 1, low - 1, high) }
}

proof fn halves_make_word(before: Writer, halfway: Writer, after: Writer, word: u64, bits: Int) {
  require bits > 32, appends(before, halfway, word % (1 << 32), 32)
  require appends(halfway, after, word >> 32, bits - 32)
  claim appends(before, after, word, bits)

  keeps_number(halfway, after, before.position(), 32)
  number_splits(after, before.position(), 32, bits - 32)
}

proof fn one_more_word(before: Writer, after: Writer, words: [u64], count: Int, bits: Int) {
  require bits >= 0, has_written(before, words, count, bits), count < words.size
  require appends(before, after, words[count], bits)
  claim has_written(after, words, count + 1, bits)

  prove every at in 0..count { after.number_at(80 + at * bits, bits) == words[at] } by {
    keeps_number(before, after, 80 + at * bits, bits)
  }
}

proof fn padding_keeps_words(before: Writer, after: Writer, words: [u64], bits: Int) {
  require bits >= 0, has_written(before, words, words.size, bits)
  require after.is_padding_of(before), before.position() <= 8 * after.out.size
  claim every at in 0..words.size { number_at(after.out, 80 + at * bits, bits) == words[at] }

  prove every at in 0..words.size { number_at(after.out, 80 + at * bits, bits) == words[at] } by {
    low_bits.written_number_reads_back(
      after.out,
      before.out,
      before.out.size,
      before.buffer,
      80 + at * bits,
      bits,
    )
  }
}
