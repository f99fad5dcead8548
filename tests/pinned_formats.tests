// Users keep saved layouts and lists like these, so never change one to make a test pass.

import sparetags { case, load, number }
import ./support/examples { color, pair }

test "the first version's text still loads" {
  text = """
    sparetags layout 1
    @0 choice of 3 in 5 bits
    a%20b@0 range -1..-1@20 0..2@0
    pair@3 record of 2
    x@0 range 0..2@0
    y@2 range 7..9@0
    %C3%A9@6 record of 0
    check ed04bf89
    """
  layout = load(text)
  expect layout.save() == text
  expect layout.unpack(20) == case("a b", number(-1)) and layout.unpack(6) == case("é")
  expect "{layout.unpack(13)}" == "pair(\{x: 2, y: 9})"
}

// These bytes were worked out by hand.
test "a list keeps its bytes in every version" {
  words: List<u64> = [0, 1, 2, 3, 4, 5, 5, 0]
  bytes: List<u8> = [1, 3, 8, 0, 0, 0, 0, 0, 0, 0, 0b10_001_000, 0b1_100_011_0, 0b000_101_10]
  expect color().write_list(words) == bytes
  expect color().read_list(bytes) == words
}
