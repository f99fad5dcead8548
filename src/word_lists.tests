import random

fn header(bits: u8, count: u64) -> List<u8> { concat([[1, bits], count.le_bytes()]) }

// Follows the form one bit at a time. A round trip would miss a slip that both directions share.
fn plain_bytes(words: [u64], bits: Bits) -> List<u8> {
  var bytes = header(u8(bits), u64(words.size)), next = 0
  for word in words {
    for bit in 0..bits {
      if next % 8 == 0 { bytes.push(0) }
      bytes[bytes.size - 1] |= u8((word >> bit) & 1) << (next % 8)
      next += 1
    }
  }

  bytes
}

test "at every width, a list is written as a plain version would, and reads back" (seed: Int) {
  var rng = random.new(seed)
  for bits in 0..=64 {
    words = List.filled_by(rng.below(20), _ => {
      low_mask(bits) & [0, u64.max_value(), rng.next(), rng.next()][rng.below(4)]
    })

    bytes = write(words, bits)
    expect bytes == plain_bytes(words, bits)
    expect read(bytes) == words
    expect read(bytes[..rng.below(bytes.size)]) fails :cut_short
    expect read(bytes + [u8(rng.below(256))]) fails :trailing_bytes
  }
}

test "another version, or a width that no word has, is refused" {
  expect read(header(each(65, 255), 0)) fails :not_a_list
  expect read([each(u8(0), 2)] + header(3, 0)[1..]) fails :not_a_list
}

// At 64 bits each, some of these counts have a size that would wrap around to 0.
test "a count that the bytes don't bear out is refused" {
  count = each(1_000_001, u64(1) << 58, u64(1) << 61, u64(1) << 63, u64.max_value())
  expect read(header(each(1, 8, 64), count)) fails :cut_short
  expect read(header(0, count)) fails :too_long
}

test "any bytes after a header are refused, or have its count of words" (
  bits: u8,
  count: u8,
  rest: List<u8>,
) {
  words = read(header(bits, count) + rest) catch _ {
    expect bits > 64 or rest.size != (Int(count) * bits).ceil_div(8)
    return
  }

  expect words.size == count and words.all(word => word.bit_width() <= bits)
}
