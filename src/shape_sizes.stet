// How many values a shape has, and how many bits it would take, without planning it.

import ./nodes { word_bits }
import ./shapes { Shape }
import ./proofs/separate_tags { bits_for, bits_with_separate_tags }

// Any count that's too high for a word is given as this one.
const too_many_values: i128 = (i128(1) << word_bits) + 1

pub fn value_count(shape: Shape) -> i128 {
  match shape {
    :range(low, high) => i128(high) - low + 1
    :choice(cases) => min(cases.sum(((_, payload)) => value_count(payload)), too_many_values)
    :record(fields) => {
      var count: i128 = 1
      for (_, field) in fields {
        count = min(count.checked_mul(value_count(field)) else too_many_values, too_many_values)
      }

      count
    }
  }
}

pub fn tagged_bits(shape: Shape) -> Int {
  claim result == bits_with_separate_tags(shape)

  match shape {
    :range(low, high) => fewest_bits(i128(high) - low + 1)
    :record(fields) => {
      var total = 0
      for (_, field) in fields { total += tagged_bits(field) }

      total
    }
    :choice(cases) => {
      var widest = 0
      for (_, payload) in cases { widest = max(widest, tagged_bits(payload)) }

      fewest_bits(cases.size) + widest
    }
  }
}

// The fewest bits that have this many patterns.
pub fn fewest_bits(count: i128) -> Int {
  claim result == bits_for(count)

  var bits = 0
  while (i128(1) << bits) < count { bits += 1 }
  bits
}
