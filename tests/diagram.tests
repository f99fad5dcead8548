import random
import sparetags { choice, nothing, one_of, optional, plan, range, record }
import ./support/diagram_checks { expect_diagram_shows }
import ./support/random_shapes { random_value, small_shape }

test "a tag is shown in the spare pattern of a field" {
  lamp = optional(record([("color", one_of(["red", "green", "blue"])), ("level", range(1, 512))]))
  expect plan(lamp).diagram().lines() == [
    "1537 values in 11 bits, with 511 to spare",
    "           1",
    "bit        098 76543210",
    "some       *** ********  codes 0 to 1535",
    "  color    ##. ........  3 cases",
    "    red    00. ........  code 0",
    "    green  01. ........  code 1",
    "    blue   10. ........  code 2",
    "  level    ..# ########  1 to 512",
    "none       110 00000000  code 1536",
    "(spare)    11* ********  codes 1537 to 2047",
  ]
}

test "a hidden case names its host, and a payload says what to subtract" {
  wide = record([("low", range(0, 4)), ("high", range(0, 4))])
  shape = choice([("tiny", range(0, 2)), ("wide", wide), ("rest", range(0, 23))])
  expect plan(shape).diagram().lines() == [
    "52 values in 6 bits, with 12 to spare",
    "bit         543210",
    "tiny        0001**  codes 5 to 7, hidden in wide",
    "  (number)  ....##  0 to 2, in word - 5",
    "wide        ******  codes 0 to 39",
    "  high      ###...  0 to 4",
    "  low       ...###  0 to 4",
    "rest        1*****  codes 40 to 63",
    "  (number)  .#####  0 to 23, in word - 40",
  ]
}

test "the smallest and largest layouts can be drawn" {
  expect plan(nothing()).diagram() == "1 value in 0 bits, with 0 to spare\n"
  full = plan(range(Int.min_value(), Int.max_value())).diagram()
  expect full.starts_with("18446744073709551616 values in 64 bits") and full.count("#") == 64
}

test "each number and each case is where the diagram says it is" (seed: Int) {
  var rng = random.new(seed)
  shape = small_shape(edit rng, rng.between(1, 20))
  expect_diagram_shows(plan(shape), List.filled_by(10, _ => random_value(edit rng, shape)))
}
