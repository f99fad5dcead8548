// Users plan an old release's shape again to compare it, so a planner that moved anything would
// spoil their stored words and hide that from them. The shapes and their places are both written
// out in pinned_layouts.txt, so no change to the tests' random shapes is a reason to touch them.

import sparetags { Shape, Value, plan }

const pinned: [u8] = embed "pinned_layouts.txt"

// A shape, and enough of its values and their codes to show where each part is.
data Pinned { shape: Shape, samples: List<Sample> }
data Sample { value: Value, code: u64 }

// Reads a shape that starts with `first`, and takes the rest of it from the end of `tokens`.
fn read_shape(first: Str, edit tokens: List<Str>) -> Pinned {
  match first {
    "-" => pinned_record([])
    "(" => pinned_record(read_parts(")", edit tokens))
    "[" => pinned_choice(read_parts("]", edit tokens))
    else => {
      (low, high) = first.cut_text("..")
      pinned_range(read_int(low), read_int(high else panic("{first} isn't a shape")))
    }
  }
}

fn read_int(text: Str) -> Int { text.to_int() else panic("{text} isn't a number") }

// `start` is a field's lowest bit, or a case's first code.
data Part { name: Text, start: u64, pinned: Pinned }

fn read_part(name: Text, token: Str, edit tokens: List<Str>) -> Part {
  (start, first) = token.cut(':')
  Part {
    name,
    start: start.to_u64() else panic("{token} has no start"),
    pinned: read_shape(first else panic("{token} has no shape"), edit tokens),
  }
}

fn read_parts(closer: Str, edit tokens: List<Str>) -> List<Part> {
  var parts = List<Part>()
  while tokens.pop() is some(token) and token != closer {
    // The names aren't in order, so a planner that sorted by them would be caught.
    parts.push(read_part("part{(parts.size * 37 + 50) % 101}", token, edit tokens))
  }

  parts
}

fn pinned_range(low: Int, high: Int) -> Pinned {
  samples = [low, high].map(n => Sample { value: :number(n), code: u64(i128(n) - low) })
  Pinned { shape: :range(low, high), samples }
}

fn pinned_choice(cases: [Part]) -> Pinned {
  samples = cases.flat_map(case => case.pinned.samples.map(sample => {
    Sample { value: :case(case.name, sample.value), code: case.start + sample.code }
  }))

  Pinned { shape: :choice(cases.map(case => (case.name, case.pinned.shape))), samples }
}

// Varies one field at a time.
fn pinned_record(fields: [Part]) -> Pinned {
  firsts = fields.map(field => field.pinned.samples[0])
  var samples: List<Sample> = [record_sample(fields, firsts)]
  for at, field in fields {
    for sample in field.pinned.samples[1..] {
      var chosen = copy firsts
      chosen[at] = sample
      samples.push(record_sample(fields, chosen))
    }
  }

  Pinned { shape: :record(fields.map(field => (field.name, field.pinned.shape))), samples }
}

fn record_sample(fields: [Part], chosen: [Sample]) -> Sample {
  var values = Map<Text, Value>(), code: u64 = 0
  for at, field in fields {
    values[field.name] = chosen[at].value
    code += chosen[at].code << Int(field.start)
  }

  Sample { value: :fields(values), code }
}

test "every pinned shape keeps its layout" {
  text = pinned.utf8_lossy()
  lines = text.lines().filter(line => not line.starts_with("#"))
  expect lines.size == 89
  for line in lines {
    var tokens = line.words().list().reversed()
    whole = read_part("", tokens.pop() else panic("a line is blank"), edit tokens)
    layout = plan(whole.pinned.shape)
    expect tokens.is_empty()
    expect (line, layout.bits()) == (line, Int(whole.start))
    for Sample { value, code } in whole.pinned.samples {
      expect (line, layout.pack(value)) == (line, code)
    }
  }
}
