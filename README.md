# sparetags
sparetags packs a structured value, such as an optional color or one of five small events, into one integer of up to 64 bits, called a *word*. It hides each choice's tag in bit patterns that the fields never use, before it spends a new bit. Later releases of your program can add values, and the words that you've already stored keep their meaning.

Add it with `stet add DIR you/sparetags`, where DIR is this folder. Your first `stet release` then takes a minute or so longer, since it proves some of the package's claims again. `stet prove deps` proves them all, in a few minutes.

## Packing a value
You describe your values as a *shape*, made of ranges, records and choices. `plan` turns that into a *layout*, which packs and unpacks them. An *accessor* reads or changes one part of a word without unpacking the rest.
```stet
import you/sparetags { case, compare, fields, number, one_of, optional, plan, range, record }

fn main() {
  color = one_of(["red", "green", "blue", "black", "white"])
  lamp = plan(optional(record([("color", color), ("level", range(0, 255))])))
  Console.print(lamp.diagram())

  word = lamp.pack(case("some", fields([("color", case("blue")), ("level", number(40))])))
  Console.print("word {word} is {lamp.unpack(word)}")

  level = lamp.number(["some", "level"])
  Console.print("{lamp.unpack(level.set(word, 99))}")

  more = one_of(["red", "green", "blue", "black", "white", "pink"])
  next = plan(optional(record([("color", more), ("level", range(0, 255))])))
  Console.print("{compare(lamp, next)}")
}
```
```text
1281 values in 11 bits, with 767 to spare
           1
bit        098 76543210
some       *** ********  codes 0 to 1279
  color    ### ........  5 cases
    red    000 ........  code 0
    green  001 ........  code 1
    blue   010 ........  code 2
    black  011 ........  code 3
    white  100 ........  code 4
  level    ... ########  0 to 255
none       101 00000000  code 1280
(spare)    1** ********  codes 1281 to 2047

word 552 is some({level: 40, color: blue})
some({level: 99, color: blue})
incompatible:
  word 1280 meant none, and now means some({level: 0, color: pink})
```
Five colors leave three patterns of their bits unused, so `none` takes one of those and costs no bit. demo/main.stet is a longer example.

**An accessor looks only at its own part,** so check a word from outside with `is_valid` first. On an invalid word, `get` may still give a number, and `set` or `select` may give a valid word of another case.

## Making a new release
Once words are stored, don't plan a changed shape afresh: above, that turned `none` into pink. Grow the last release's layout instead. A grown layout depends on its past, so keep it as a file beside your code, and have your program `load` that text where it called `plan`.

For the first release, write `plan(shape).save()` to the file. For an optional five-way color, colors.layout is:
```layout
sparetags layout 1
@0 choice of 2 in 3 bits
some@0 choice of 5 in 3 bits
red@0 record of 0
green@1 record of 0
blue@2 record of 0
black@3 record of 0
white@4 record of 0
none@5 record of 0
check db694061
```
For each later release, run a program like this once, and commit the file. Running it again changes nothing. If your project limits the files that it may edit, `stet needs src/main.stet --fix` allows this one.
```stet
import io
import you/sparetags { case, load, one_of, optional }

fn main() -> u8 {
  last = load(io.read_text("colors.layout"))

  shape = optional(one_of(["pink", "red", "green", "blue", "black", "white"]))
  next = last.grow(shape) catch e {
    // The file stays as it was. Change the shape as the table below says, and try again.
    Log.line("this release can't keep the stored words: {e}")
    return 1
  }

  io.save("colors.layout", next.save())
  Console.print("word 5 is still {next.unpack(5)}, and pink is {next.pack(case("some", case("pink")))}")
  0
}
```
```text
word 5 is still none, and pink is 6
```
At any depth, a choice may gain cases anywhere in its list, a range may widen at either end, and cases and fields may be listed in another order.

**Store words, and not positions.** An accessor's `position` counts a choice's cases in the order that the latest shape lists them. So a compatible release can change what it says of a stored word. Above, word 0 is still red, but its position goes from 0 to 1.

A refusal has the `trail` of names that leads to the part at fault, and the first of these as its `problem`:

| Problem | Why | What to do |
|-|-|-|
| `:illegal(why)` | A range or choice is empty, or a name is repeated. | Mend the shape. |
| `:lost_value` | A range narrows, a case goes, a part is renamed or changes its kind, or a record gains or loses a field. | Keep the old part, and add a new case for the new form. |
| `:no_room` | The part is in a field that has another's bits above it, and too few of that field's patterns are free. | Add less there, or add a new case with a wider record to a choice around it. |
| `:too_wide` | It would take more than 64 bits, or more than separate tags would. | Add less. |

`grow` places one part at a time and doesn't try every order, so **a refused release may fit if you list its cases in another order, or split it into two releases.** If nothing else will do, plan the new shape afresh, and convert each stored word by unpacking it with the old layout and packing it with the new.

## What's proved
The compiler proves these for every shape, value and word. promises.stet and the claims in sparetags.stet state them exactly.
- **Packing.** `pack` takes exactly the values of the shape. Different values never share a word, every value unpacks unchanged, and every word fits in `bits()`. `unpack` and `is_valid` reject all other words, and `value_count()` and `spare_count()` are exact.
- **Size.** A layout never takes more bits than *separate tags* would, where each choice has tag bits beside its widest payload. `plan` accepts every shape that would fit in 64 bits that way, unless it has an empty range or choice, or a repeated name. It and `grow` always refuse those.
- **Accessors.** Every number, choice and case has one. On a valid word, it reads what unpacking would, and a write gives a valid word that has the new number or case, with nothing else changed. A write is refused only if the word lacks that number or choice, or the number is out of range. Using an accessor allocates nothing.
- **Comparing.** A release is called compatible only if every old word keeps its meaning. Otherwise there's at least one example, and each is a word whose meaning really changes.
- **Lists.** A written list takes just its words' bits and a header, and reads back unchanged, in any compatible release too. Writing refuses only an invalid word, or over 1,000,000 words of no bits, which no release reads either. Reading never gives an invalid word, and refuses bytes that are cut short or have more added.
- **Crashes.** No input makes `pack`, `unpack`, `is_valid`, the list calls or an accessor panic, unless memory or stack runs out.

Growing, saving and loading aren't proved step by step. Their answers are checked on every call, by checks that are proved to be enough. If one failed, `grow` or `save` would panic, and `load` would refuse the text.
- All of the above holds of a grown or loaded layout, and a grown one has exactly the new shape's values.
- However often a layout is grown, saved and loaded, every word of its earlier releases keeps its meaning. That needs exactly the text that `save` returned. An edited text with a new checksum can load, and give words other meanings.

## What's only tested
The tests compare the package with a plain model on random shapes of up to 64 bits, and try every value and word of small ones. They alone show that:
- Later versions of this package plan and grow the same layouts, and read this one's texts and lists.
- `grow` finds room as described below, and a case with no payload, added to the end of a choice, doesn't widen it while it has a spare pattern.
- `plan`, `grow`, `save`, `load`, `compare`, `diagram` and looking up an accessor finish without a panic, since the proofs about them cover only the calls that return. They do run out of stack on a shape that's tens of thousands of levels deep.
- A loaded layout has the saved one's bits, values and answers, and grows the same way. A text that's cut short or has a character changed is refused.
- `position` counts in the declared order, and the value that `select` resets a payload to is the one that NOTES.md gives.
- Diagrams agree with unpacking, failures have the right trail, reason and message, and a list's padding is zero. An example of an incompatible release never has the same text for both meanings.
- The calls that build shapes and values give what they say, though that's proved of `fields`. `==` compares values as the proofs do, by their names and numbers.
- A program that adds the package can be released, can prove its claims and gets no warning about it. Proving them all is tried by slow/prove_deps.sh, which is run by hand.
- The 19 large jobs in test/large_layouts.sh each take under ten seconds.

## Reference
### Calls
| Shapes | Their values |
|-|-|
| `range(low, high)`, including both | `number(n)` |
| `record([(name, shape), …])` | `fields([(name, value), …])`, in any order |
| `choice([(name, shape), …])` | `case(name, payload)` |
| `one_of([name, …])`, whose cases each hold `nothing()` | `case(name)` |
| `optional(shape)` | `case("some", value)` or `case("none")` |

To take a value apart, match `:number(n)`, `:fields(map)` and `:case(name, payload)`.

| Call | What it does |
|-|-|
| `plan(shape)` | Returns a Layout. It fails for an illegal shape, or one that it can't fit in 64 bits. |
| `layout.pack(value)`, `.unpack(word)` | Convert whole values. They fail for a value of another shape, and a word that stands for no value. |
| `.is_valid(word)` | Says whether `unpack` would succeed. |
| `.bits()`, `.value_count()`, `.spare_count()`, `.diagram()` | Describe the layout. It uses a word's lowest bits, and the rest have to be 0. |
| `.number(trail)` | Returns an accessor with `get(word)`, which is none in another case, and `set(word, n)`. |
| `.case(trail)` | Returns one with `matches(word)`, and `select(word)`, which switches to the case and always resets its payload. |
| `.choice(trail)` | Returns one with `position(word)`, which says which case it is, counting from 0. |
| `.write_list(words)`, `.read_list(bytes)` | Convert a list of words to bytes and back. |
| `.grow(shape)` | Returns a layout of the new shape, in which every old word keeps its meaning. |
| `.save()`, `load(text)` | Convert a layout to text and back. |
| `compare(before, after)` | Returns `:compatible`, or `:incompatible` with examples of old words that change their meaning. |

A trail is the names that lead to a part, as in `["some", "level"]`. The word 0 is always valid, so you can build any word from it with `select` and `set`.

`load` ignores white space around the text, and accepts CR LF line ends. It fails with `:not_a_layout` or `:damaged` for any other change, so restore the file and don't edit it. Its checksum catches accidents, and not forgery.

If an example's two meanings would print as the same text, it gives the calls that build them instead, as in `word 0 meant case("200"), and now means number(200)`.

### Diagrams
Each part numbers its own values from 0, and those numbers are its *codes*. `#` marks a field's bits. A case has a row for each stretch of its codes, with the leading bits that they share, and `*` for the rest. A range that has grown has a row for each piece. A row that says `in word - 100` shows the bits after that subtraction, and one that says `hidden in` uses codes that the named case leaves unused.

### Lists of words
`write_list` lays words end to end, each in just the layout's bits, and `read_list` needs only those bytes to get them back.
```stet
import you/sparetags { one_of, optional, plan }

fn main() {
  color = plan(optional(one_of(["red", "green", "blue", "black", "white"])))
  bytes = color.write_list([0, 1, 2, 3, 4, 5, 5, 0])
  Console.print("{bytes.size} bytes: {bytes.map(byte => Int(byte))}")
  Console.print("{color.read_list(bytes)}")
}
```
```text
13 bytes: [1, 3, 8, 0, 0, 0, 0, 0, 0, 0, 136, 198, 22]
[0, 1, 2, 3, 4, 5, 5, 0]
```
Every later version of the package will read this form:

| Bytes | What they hold |
|-|-|
| 0 | The form's version, which is 1. |
| 1 | How many bits each word takes, from 0 to 64. That's the writing layout's `bits()`. |
| 2 to 9 | How many words there are, lowest byte first. |
| The rest | The words in order, each from its lowest bit, filling each byte from its lowest bit. The last byte is padded with zeros, which reading ignores. |

A list is read at its own width, so a layout that has grown wider still reads its old lists. But the bytes don't say which layout wrote them, and have no checksum. Damage, or an unrelated layout, may go unnoticed if every word is still valid.

| Failure | Why |
|-|-|
| `:invalid_word(position)` | A word stands for no value. This is the first, counting from 0. |
| `:too_long` | There are over 1,000,000 words, and they take no bits, in the list or in the layout. |
| `:cut_short`, `:trailing_bytes` | There are fewer or more bytes than the list takes. |
| `:not_a_list` | The version isn't 1, or the width is over 64. |

### How it packs
A record's fields lie side by side. A choice has no tag bits of its own: each case starts at the code where the one before it ran out, so 101 percentages, 26 letters and "off" share 7 bits. Inside a choice, a record's roomiest field goes on top, to leave the longest stretch for the next case. A case that would still overflow into a new bit is offered the holes that other cases' fields leave. That search is greedy, and a case needs all of its codes in a row, so the packing may not be the tightest there is.

### How it grows
No field moves, and no case's first code does. New values take free codes, counting up from their part's first code. A code is free if no word that it would make is in use.

A release that adds one number, or one case with no payload, takes the lowest free code. So it succeeds whenever there's room, in the fewest bits. A larger one may take an extra bit or be refused, though a tighter placement exists:
- Parts are placed one at a time, starting with those that have to stay within a field's bits.
- A new case's payload is planned afresh, and needs all of its codes in a row.
- What a range gains at one end goes in one stretch if that needs no new bit, and otherwise in at most 64.

There's one exception, even for a single value. If its words would make two records alternate more than 65,536 times, each in the other's holes, the release gives a field a code only if the holes of the fields below it are free there too. That may cost a bit or be refused. A choice of up to 16 bits never meets this.

## Speed and memory
These figures come from bench/main.stet, or were measured by hand, on one core.

On an event of five cases, `get`, `set` and `matches` take 1 to 3 ns, `position` and `is_valid` 3 to 6 ns, and unpacking and packing again 60 ns. After a release has split a range in three, its accessor takes 5 to 20 ns, and `is_valid` 35 ns. In a case that others hide in, they take 20 ns with 200 hidden stretches, and under 100 ns with 100,000. Ten million colors are written as a list in 40 ms, and read in 50 ms, into 8 bytes each.

No call goes through a range's numbers one by one. But the sizes of ranges decide where a record's holes are, so they do affect how long it takes to find room. The memory here is the whole program's peak:

| Job | Time | Memory |
|-|-|-|
| Plan 100,000 cases with no payload | 60 ms | 50 MB |
| Plan 100,000 records of up to six fields | 0.3 s | 300 MB |
| Plan 100,000 cases, of which 19,000 of different sizes have to hide | 1.5 s | 160 MB |
| Add 10,000 cases to 100,000, and save and load them | 0.6 s | 130 MB |
| Widen 100,000 ranges | 1.5 s | 250 MB |
| Widen 10,000 records that are alike | 0.6 s | 70 MB |
| Widen 10,000 records of many sizes | 4 s | 400 MB |
| Widen 3,000 records, of which half are small and half have about 40 bits | 2 to 8 s | 130 MB |
| Look up an accessor for each of 100,000 planned ranges | 40 ms | 70 MB |
| The same, after a release has widened them all | 40 ms | 350 MB |
| Widen 2,000 ranges in each of 33 releases, and keep an accessor for each | 2 s | 45 MB |

An accessor keeps a few dozen bytes for each piece of its range, and each stretch of the cases on its trail. One from `choice` keeps 16 bytes for each stretch of every case, so look it up once.

**These can still take minutes or gigabytes:**
- Widening many large records of one size among small ones takes 35 s or more with 10,000, and several minutes with 30,000.
- Any release of 100,000 records of mixed sizes takes 15 s and 2 GB, and widening them all takes minutes and 4 GB or more. Adding 300,000 cases to the fields of 3,000 takes 40 s and 2 GB.
- Planning a choice whose cases have to hide can take 40 s with 300,000 cases, and minutes beyond that.
- 10,000 accessors inside a case that 10,000 others hide in take 1.3 GB.
- Time and memory can grow with the square of a shape's depth. `compare`, which `grow` and `save` call, takes seconds at 5,000 levels, and `plan` can take 1.5 GB at 10,000.
- `compare` unpacks a value for each case and range, which is slow if values have tens of thousands of parts.
- Each choice in which two records alternate tens of thousands of times takes about 2.5 MB.
