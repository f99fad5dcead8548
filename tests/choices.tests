import sparetags {
  InvalidWord, ShapeError, ValueError, case, choice, fields, nothing, number, one_of, optional,
  plan, range, record,
}
import ./support/examples { colors }

test "three tags hide in the patterns that a five-way choice leaves, and a fourth needs a bit" {
  thrice = optional(optional(optional(colors())))
  layout = plan(thrice)
  expect layout.bits() == 3 and layout.spare_count() == 0
  expect "{layout.unpack(4)}" == "some(some(some(white)))"
  expect "{layout.unpack(5)}" == "some(some(none))"
  expect "{layout.unpack(6)}" == "some(none)"
  expect layout.pack(case("none")) == 7
  expect plan(optional(thrice)).bits() == 4
}

test "cases with payloads share the codes of one word, with none wasted between them" {
  layout = plan(choice([("percent", range(0, 100)), ("letter", range(1, 26)), ("off", nothing())]))
  expect layout.bits() == 7 and layout.spare_count() == 0
  expect layout.pack(case("percent", number(100))) == 100
  expect layout.pack(case("letter", number(1))) == 101
  expect layout.unpack(127) == case("off")
}

test "inside a choice, the field with the most room goes on top" {
  layout = plan(optional(record([("color", colors()), ("level", range(0, 255))])))
  expect layout.bits() == 11
  lit = case("some", fields([("color", case("blue")), ("level", number(3))]))
  expect layout.pack(lit) == 0b010_00000011
  expect layout.pack(case("none")) == 0b101_00000000
  expect layout.unpack(0b101_00000001) fails InvalidWord { .. }
}

test "a choice of one case needs no tag" {
  expect plan(one_of(["only"])).bits() == 0
  expect plan(choice([("only", range(0, 7))])).bits() == 3
}

test "a tag can take the very last word" {
  layout = plan(optional(range(Int.min_value() + 1, Int.max_value())))
  expect layout.bits() == 64 and layout.pack(case("none")) == u64.max_value()
  expect layout.unpack(u64.max_value() - 1) == case("some", number(Int.max_value()))

  all = range(Int.min_value(), Int.max_value())
  expect plan(optional(all)) fails ShapeError { problem: :too_wide, .. }
  expect plan(choice([("a", nothing()), ("b", all)])) fails ShapeError { problem: :too_wide, .. }
}

test "a choice needs cases, each with a name of its own" {
  expect plan(optional(one_of([]))) fails ShapeError { trail: ["some"], problem: :no_cases }
  expect plan(one_of(["a", "a"])) fails ShapeError { problem: :repeated_name("a"), .. }
}

test "a value has to name a real case, and give it the right payload" {
  layout = plan(optional(colors()))
  expect layout.pack(case("some", case("pink"))) fails ValueError {
    trail: ["some"],
    problem: :unknown_name("pink"),
  }

  expect layout.pack(case("some")) fails ValueError { trail: ["some"], problem: :wrong_kind }
  expect layout.pack(case("none", number(1))) fails ValueError { problem: :wrong_kind, .. }
}
