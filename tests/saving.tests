import random
import sparetags {
  LoadError, case, choice, compare, load, nothing, one_of, optional, plan, range, record,
}
import ./support/examples { color }
import ./support/random_shapes { deep_shape, small_shape, values_of_every_part, wide_shape }
import ./support/saved_texts { expect_damage_is_refused, expect_same_answers, forged }

test "a small layout gives the same answers once it's saved and loaded" (seed: Int) {
  var rng = random.new(seed)
  shape = small_shape(edit rng, rng.between(0, 6))
  layout = plan(shape)
  words = List.filled_by(40, _ => u64(rng.below(2 << layout.bits())))
  expect_same_answers(load(layout.save()), layout, shape, words)
}

test "a wide or deep layout keeps its words once it's saved and loaded" (seed: Int, is_deep: Bool) {
  var rng = random.new(seed)
  shape = if is_deep {
    deep_shape(edit rng, rng.between(6, 16)).shape
  } else {
    wide_shape(edit rng)
  }

  layout = plan(shape)
  loaded = load(layout.save())
  expect loaded.diagram() == layout.diagram()
  for value in values_of_every_part(edit rng, shape) {
    expect loaded.pack(value) == layout.pack(value)
  }
}

test "a name can have any characters" (name: Text) {
  names: List<Str> = [
    "",
    " ",
    "a \"b\", c\n",
    "\r\n",
    "%41",
    "A",
    "a@1",
    "+",
    "é",
    "e\u{301}",
    "\u{0}",
  ]
  for own in [name[..]] + names {
    layout = plan(choice([(own, record([(own, range(0, 1))])), ("{own}2", nothing())]))
    loaded = load(layout.save())
    expect loaded.unpack(1) == layout.unpack(1) and loaded.save() == layout.save()
  }
}

test "white space around the text is ignored, and so is the kind of line end" {
  text = plan(optional(range(1, 5))).save()
  expect load(each(" \t\r\n{text}\n\n ", "\u{a0}{text}\u{2003}", text.replace("\n", "\r\n"))).save()
    == text
}

test "a text that's cut short or has a character changed is refused" {
  text = plan(optional(record([("a", one_of(["b", "c"])), ("d", range(-1, 1))]))).save()
  expect_damage_is_refused(text)
  expect load("") fails :not_a_layout
  expect load(text[..text.size / 2]) fails :damaged
}

test "an edited text loads once its checksum is right, and comparing shows what changed" {
  planned = color()
  edited = planned.save().replace("red@0", "red@1").replace("green@1", "green@0")
  expect load(edited) fails :damaged

  loaded = load("{edited.cut_last('\n').0}\ncheck fa8b536f")
  expect loaded.unpack(0) == case("some", case("green"))
  expect "{compare(planned, loaded)}".lines() == [
    "incompatible:",
    "  word 0 meant some(red), and now means some(green)",
    "  word 1 meant some(green), and now means some(red)",
  ]
}

test "an unsound layout is refused, even with the right checksum" {
  expect load(forged("@0 choice of 2 in 2 bits\na@0 range 0..1@0\nb@3 record of 0")).bits() == 2
  lines = each(
    "",
    "@0 range",
    "@0 range 1..0@0",
    "@0 range 0..1@0 2..3@1",
    "@0 range 0..0@0 1..2@18446744073709551615",
    "@0 range 0..0@0 1..1@2",
    "@0 range 0..1@0\n@0 range 0..1@0",
    "@0 record of -1",
    "@0 record of 9223372036854775807",
    "@0 record of 2\na@0 range 0..1@0\na@1 range 0..1@0",
    "@0 record of 2\na@0 range 0..1@0\nb@0 range 0..1@0",
    "@0 record of 2\na@0 range 0..9223372036854775807@0\nb@63 range 0..3@0",
    "@0 choice of 0 in 0 bits",
    "@0 choice of 1 in 65 bits\na@0 record of 0",
    "@0 choice of 1 in 0 bits\n%FF@0 record of 0",
    "@0 choice of 2 in 1 bits\na@0 record of 0\na@0 record of 0",
    "@0 choice of 2 in 2 bits\na@0 range 0..1@0\nb@1 record of 0",
    "@0 choice of 2 in 1 bits\na@0 range 0..1@0\nb@2 record of 0",
    "@0 choice of 2 in 3 bits\na@0 range 0..1@0\nb@3 record of 0",
  )

  expect load(forged(lines)) fails :damaged
}

test "a text that's nested more deeply than any layout is refused" {
  set_time_limit(120s)
  lines = "@0 record of 1\n{"a@0 record of 1\n".repeat(500_000)}a@0 range 0..1@0"
  expect load(forged(lines)) fails :damaged
}

test "no edit to a text's numbers makes loading panic or give an unsound layout" (seed: Int) {
  var rng = random.new(seed)
  lines = plan(small_shape(edit rng, rng.between(0, 6))).save().lines().map(line => copy line)
  for _ in 0..20 {
    var body = lines[1..lines.size - 1].join("\n").into_bytes()
    at = rng.below(body.size)
    body[at + (body[at..].find_where(byte => byte.is_digit()) else 0)] = '0' + u8(rng.below(10))
    layout = load(forged(body.utf8_lossy())) catch _ { continue }
    words =
      List.filled_by(1 << layout.bits(), word => u64(word)).filter(word => layout.is_valid(word))
    expect layout.value_count() == words.size
    for word in words { expect layout.pack(layout.unpack(word)) == word }
  }
}

expect "{LoadError.not_a_layout}" == "the text isn't a saved layout"
expect "{LoadError.damaged}" == "the saved layout has been cut short or changed"
