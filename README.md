# sparetags
A layout planner that packs nested choices and records into one 64-bit word. It hides tags in the bit patterns that fields never use, such as the three that a five-way choice leaves, before it spends a new bit. You get packing and unpacking, a diagram, accessors that take a few instructions, lists stored in just their bits, and a way for a new release to gain values while old words keep their meaning.

Add it with `stet add DIR you/sparetags`, where DIR is this folder. Your first `stet release` proves some of the package's claims again, which takes about a minute on four cores. `stet prove deps` proves them all, in two or three minutes.

```stet
import you/sparetags { case, compare, fields, number, one_of, optional, plan, range, record }

fn main() {
  color = one_of(["red", "green", "blue", "black", "white"])
  lamp = plan(optional(record([("color", color), ("level", range(0, 255))])))
  Console.print(lamp.diagram())

  word = lamp.pack(case("some", fields([("color", case("blue")), ("level", number(40))])))
  level = lamp.number(["some", "level"])
  Console.print("{lamp.unpack(level.set(word, 99))}")  // some({level: 99, color: blue})

  more = one_of(["red", "green", "blue", "black", "white", "pink"])
  next = plan(optional(record([("color", more), ("level", range(0, 255))])))
  Console.print("{compare(lamp, next)}")  // word 1280 meant none, and now means some(…pink…)
}
```
```text
1281 values in 11 bits, with 767 to spare
           1
bit        098 76543210
some       *** ********  codes 0 to 1279
  color    ### ........  5 cases
    red    000 ........  code 0
    green  001 ........  code 1
    blue   010 ........  code 2
    black  011 ........  code 3
    white  100 ........  code 4
  level    ... ########  0 to 255
none       101 00000000  code 1280
(spare)    1** ********  codes 1281 to 2047
```
`none` is a sixth color, so it costs no bit. In a diagram, `#` marks a field's bits. A case's row has the leading bits that all of its codes share, and `*` for the rest. A row that says `in word - 100` shows the bits after that subtraction, and one that says `hidden in` uses codes that the named case leaves unused.

demo/main.stet is a longer example, with five kinds of event.

## Making a new release
Once words are stored, don't plan a changed shape afresh: above, that turned `none` into pink. Grow the last release's layout instead. A grown layout depends on its past, so keep it as a file beside your code, and have your program `load` that text where it called `plan`.

For the first release, write `plan(shape).save()` to the file. For an optional five-way color, colors.layout is:
```layout
sparetags layout 1
@0 choice of 2 in 3 bits
some@0 choice of 5 in 3 bits
red@0 record of 0
green@1 record of 0
blue@2 record of 0
black@3 record of 0
white@4 record of 0
none@5 record of 0
check db694061
```
For each later release, run a program like this once, and commit the file. Running it again changes nothing. If your project limits the files that it may edit, `stet needs src/main.stet --fix` allows this one.
```stet
import io
import you/sparetags { case, load, one_of, optional }

fn main() -> u8 {
  last = load(io.read_text("colors.layout"))

  shape = optional(one_of(["pink", "red", "green", "blue", "black", "white"]))
  next = last.grow(shape) catch e {
    // The file stays as it was. Change the shape as the table below says, and try again.
    Log.line("this release can't keep the stored words: {e}")
    return 1
  }

  io.save("colors.layout", next.save())
  Console.print("word 5 is still {next.unpack(5)}, and pink is {next.pack(case("some", case("pink")))}")
  0
}
```
```text
word 5 is still none, and pink is 6
```
At any depth, a choice may gain cases anywhere in its list, a range may widen at either end, and cases and fields may be listed in another order. A refusal has the `trail` to the part at fault, and the first of these as its `problem`:

| Problem | Why | What to do |
|-|-|-|
| `:illegal(why)` | An empty range or choice, or a repeated name. | Mend the shape. |
| `:lost_value` | A range narrows, a case goes, a part is renamed or changes its kind, or a record gains or loses a field. | Keep the old part, and add a new case for the new form. |
| `:no_room` | The part is in a field that has another's bits above it, and too few of that field's codes are free. | Add less there, or add a new case with a wider record to a choice around it. |
| `:too_wide` | It would take more than 64 bits, or more than separate tags would. | Add less. |

If none of those will do, plan the new shape afresh, and convert each stored word by unpacking it with the old layout and packing it with the new.

`load` ignores white space around the text, and accepts CR LF line ends. It fails with `:not_a_layout` or `:damaged` for any other change, so restore the file and don't edit it. The text ends with a checksum, which catches accidents and not forgery.

## Storing a list of words
`write_list` lays words end to end, each in just the layout's bits, and `read_list` needs only those bytes to get them back.
```stet
import you/sparetags { one_of, optional, plan }

fn main() {
  color = plan(optional(one_of(["red", "green", "blue", "black", "white"])))
  bytes = color.write_list([0, 1, 2, 3, 4, 5, 5, 0])
  Console.print("{bytes.size} bytes: {bytes.map(byte => Int(byte))}")
  Console.print("{color.read_list(bytes)}")
}
```
```text
13 bytes: [1, 3, 8, 0, 0, 0, 0, 0, 0, 0, 136, 198, 22]
[0, 1, 2, 3, 4, 5, 5, 0]
```
Every later version of the package will read this form:

| Bytes | What they hold |
|-|-|
| 0 | The form's version, which is 1. |
| 1 | How many bits each word takes, from 0 to 64. That's the writing layout's `bits()`. |
| 2 to 9 | How many words there are, lowest byte first. |
| The rest | The words in order, each from its lowest bit, filling each byte from its lowest bit. The last byte is padded with zeros, which reading ignores. |

A list is read at its own width, so a layout that has grown wider still reads its old lists. But the bytes don't say which layout wrote them, and have no checksum. Damage, or an unrelated layout, may go unnoticed if every word is still valid.

| Failure | Why |
|-|-|
| `:invalid_word(position)` | A word stands for no value. This is the first, counting from 0. |
| `:too_long` | There are over 1,000,000 words, and they take no bits, in the list or in the layout. |
| `:cut_short`, `:trailing_bytes` | There are fewer or more bytes than the list takes. |
| `:not_a_list` | The version isn't 1, or the width is over 64. |

Ten million colors are written in about 40 ms, and read in about 50 ms. The words that are read take 8 bytes each in memory.

## Calls
| Shapes | Their values |
|-|-|
| `range(low, high)`, including both | `number(n)` |
| `record([(name, shape), …])` | `fields([(name, value), …])`, in any order |
| `choice([(name, shape), …])` | `case(name, payload)` |
| `one_of([name, …])`, whose cases each hold `nothing()` | `case(name)` |
| `optional(shape)` | `case("some", value)` or `case("none")` |

To take a value apart, match `:number(n)`, `:fields(map)` and `:case(name, payload)`.

| Call | What it does |
|-|-|
| `plan(shape)` | Returns a Layout. It fails for an empty range or choice, a repeated name, or a shape that it can't fit in 64 bits. |
| `layout.pack(value)`, `.unpack(word)` | Convert whole values. They fail for a value of another shape, and a word that stands for no value. |
| `.is_valid(word)` | Says whether `unpack` would succeed. |
| `.write_list(words)`, `.read_list(bytes)` | Convert a list of words to bytes and back, in this and every later version. |
| `.bits()`, `.value_count()`, `.spare_count()`, `.diagram()` | Describe the layout. It uses a word's lowest bits. |
| `.number(trail)` | An accessor with `get(word)`, which is none in another case, and `set(word, n)`. |
| `.case(trail)` | An accessor with `matches(word)`, and `select(word)`, which switches to the case and resets its payload. |
| `.choice(trail)` | An accessor with `position(word)`, which says which case it is, counting from 0. |
| `.grow(shape)` | Returns a layout of the new shape, in which every old word keeps its meaning. |
| `.save()`, `load(text)` | Convert a layout to text and back, in this and every later version. |
| `compare(before, after)` | Returns `:compatible`, or `:incompatible` with examples of old words that change their meaning. |

A trail is the names that lead to a part. The word 0 is always valid, so you can build any word from it with `select` and `set`.

**An accessor looks only at its own part.** Check a word that comes from outside with `is_valid` before you use accessors on it. On an invalid word, `get` may still give a number, and `set` or `select` may give a valid word of another case.

To compare releases, load or plan both. An example prints as in "word 1 meant 404, and now means 201". If its two meanings would print alike, it gives the calls that build them instead, as in `word 0 meant case("200"), and now means number(200)`.

## How it packs
A record's fields lie side by side. A choice has no tag bits of its own: each case starts at the code where the one before it ran out, so 101 percentages, 26 letters and "off" share 7 bits. Inside a choice, a record's roomiest field goes on top, to leave the longest stretch for the next case. A case that would still overflow into a new bit is offered the holes that other cases' fields leave. That search is greedy, and a case needs all of its codes in a row, so cases with payloads may not get the tightest packing there is.

On an event of five cases, bench/main.stet measures 1 to 3 ns for `get`, `set` and `matches`, 3 to 6 ns for `position` and `is_valid`, and 60 ns to unpack and pack again. If other cases hide in one, `is_valid` and the accessors for that case and its parts make one more test for each stretch of hidden codes, or a binary search if there are over 32. That takes about 20 ns with 200 stretches, and under 100 ns with 100,000.

## How it grows
No field moves, and no case's first code does. New values take free codes, counting up from their part's first code. A code is free if no word that it would make is in use, so it may be far from the part's old codes. A diagram then has a row for each stretch of a case's codes, and for each piece of a range.

A release that adds one number, or one case with no payload, takes the lowest free code. So it succeeds whenever there's room, in the fewest bits. **For larger changes the search is greedy, and may take an extra bit or be refused though a tighter placement exists:**
- Parts are placed one at a time, starting with those that have to stay within a field's bits.
- A new case's payload is planned afresh, and needs all of its codes in a row.
- What a range gains at one end goes in one stretch if that needs no new bit, and otherwise in at most 64.

There's one exception for a single value too. If its words would make two records alternate more than 65,536 times, each in the other's holes, the release uses only codes whose rows are wholly free, which may cost a bit or be refused. That's because a choice lists each change of case. A choice of up to 16 bits never meets this.

On a range in several pieces, `get` and `set` make a binary search of the pieces, and take 5 to 20 ns with three. If growing leaves a gap in a part's codes, `is_valid` walks the layout, which takes about 35 ns on that event.

## Large layouts
No call goes through a range's numbers one by one. But the sizes of ranges decide how many bits a record has, and where its holes are, so they do affect how long it takes to find room. These were measured on one core, and the memory is the whole program's peak:

| Job | Time | Memory |
|-|-|-|
| Plan 100,000 cases with no payload | 60 ms | 50 MB |
| Plan 100,000 records of up to six fields | 0.3 s | 300 MB |
| Plan 100,000 cases, of which 19,000 of different sizes have to hide | 1.5 s | 160 MB |
| Add 10,000 cases to 100,000, and save and load them | 0.6 s | 130 MB |
| Widen 100,000 ranges | 1.5 s | 250 MB |
| Widen 10,000 records that are alike | 0.6 s | 70 MB |
| Widen 10,000 records of many sizes | 4 s | 400 MB |
| Widen 3,000 records, of which half are small and half have about 40 bits | 2 to 8 s | 130 MB |
| Look up an accessor for each of 100,000 planned ranges | 40 ms | 70 MB |
| The same, after a release has widened them all | 40 ms | 350 MB |
| Widen 2,000 ranges in each of 33 releases, and keep an accessor for each | 2 s | 45 MB |

Looking up an accessor takes time and memory for each name in its trail, and for each stretch that the cases on the trail are cut into by hidden cases or by releases. The accessor keeps its own copy of those, and of a range's pieces, at a few dozen bytes each. It finds a field by trying each one in its record, but a choice's other cases make no difference to the memory, and next to none to the time. The exception is `choice`, which copies 16 bytes for each stretch of every case, so look that one up once.

**These kinds of shape can still take minutes or gigabytes:**
- **Widening many large records of about one size, with small ones among them.** Each tries the holes of all the others, so the time grows with the square of their number. The job above with 3,000 records takes 35 s or more with 10,000, and several minutes with 30,000.
- **Any release of tens of thousands of records of mixed sizes,** even one that changes nothing. With 100,000, adding one case takes 15 s and 2 GB, and widening them all takes minutes and 4 GB or more. Adding 300,000 cases to the fields of 3,000 such records takes 40 s and 2 GB.
- **Hiding hundreds of thousands of cases.** Each moves the list of the stretches after it, so the time can grow with the square of the number of cases. It can be several seconds with 100,000 cases, 40 s with 300,000, and minutes beyond that.
- **Thousands of accessors inside a case that thousands of others hide in.** With 10,000 of each, the accessors take 1.3 GB.
- **Shapes that are thousands of levels deep.** The time of `plan`, `compare` and `diagram`, and the memory of `plan` and `grow`, can grow with the square of the depth. `compare` takes 60 ms at 1,000 levels and seconds at 5,000, and `grow` and `save` each call it. `plan` can take 1.5 GB at 10,000.
- **Values that have tens of thousands of parts,** as a record of that many fields of no bits does. `compare` unpacks a value for each case and range in the layout.
- **Hundreds of choices in each of which two records alternate** tens of thousands of times, as described above. Each such choice takes about 2.5 MB.

## What's proved
These hold for every shape, value and word. For a grown or loaded layout, they rest on the checks in the next list. promises.stet and the claims in sparetags.stet state them.
- A value that `fields` returns has exactly the fields that it was given.
- `pack` takes exactly the values of the shape. Different values never share a word, every value unpacks unchanged, and every word fits in `bits()`.
- `unpack` and `is_valid` accept the words that `pack` gives, and reject all others. `value_count()` is how many those are, and `spare_count()` is how many other patterns of `bits()` bits there are.
- A layout's `bits()` is never more than separate tags would take, where each choice has tag bits beside its widest payload.
- `plan` refuses a shape that has an empty range or choice, or a repeated name. It accepts every other shape that would fit in 64 bits with separate tags.
- Every number, choice and case has an accessor. On a valid word, `get`, `matches` and `position` read what unpacking would.
- On a valid word, `set` and `select` give a valid word with the new number or case. `select` resets the case's payload, even if the word was already in that case, and nothing else changes. They only refuse a number or choice that the word doesn't have, or a number that's out of range.
- A release is called compatible only if every old word keeps its meaning. Otherwise there's at least one example, and each is a word whose meaning really changes.
- `grow` calls a shape illegal exactly if it has an empty range or choice, or a repeated name.
- `write_list` refuses a list that has an invalid word, and gives the position of the first. Otherwise it only refuses over 1,000,000 words of no bits. It writes the 10-byte header and then the words, as described above, rounded up to a whole byte.
- A list that's written reads back as the same words, in the same order. Any compatible release reads it too, unless that one takes no bits and the list has over 1,000,000 words.
- `read_list` gives only words that unpack, and never over 1,000,000 of no bits. It refuses a list's bytes if they're cut short or have more added.
- Once an accessor is looked up, using it allocates nothing.
- No word, value or bytes make `pack`, `unpack`, `is_valid`, `write_list`, `read_list` or an accessor panic, unless memory runs out, or the shape is nested deeply enough to run out of stack.

These are checked on every call, by checks that are proved to be enough.
- A grown or loaded layout gives each value a word of its own, and takes no more bits than separate tags would. A grown one has exactly the new shape's values. If a check failed, `grow` would panic, and `load` would refuse the text.
- However often a layout is grown, saved and loaded, every word of the releases that it came from keeps its meaning. `grow` and `save` would panic rather than break this.

Where the proofs stop:
- Saving is proved to keep words only if `load` is given exactly the text that `save` returned. An edited text with a new checksum can load, and give words other meanings. That loading keeps `bits()` and adds no value is only tested.
- The proofs cover one version of this package. That a later version reads this one's words, lists and saved layouts is only tested.
- They don't say that `grow` ever succeeds. That it finds room is only tested.
- For `plan`, `grow`, `save`, `load`, `compare` and looking up an accessor, they cover the calls that return. Overflows and indexes in those, and in `diagram`, are checked at run time. A shape that's nested too deeply for the stack makes them panic, which takes tens of thousands of levels in a native program.
- They call two values the same if they have the same names and numbers. That `==` means just that is only tested.
- `position` is proved to be the case's place in the layout's list of cases. That this is the order they were declared in is only tested.
- `select` is proved to reset a payload to the value whose code is 0. Which value that is, is only tested.

## What's only tested
The tests compare the package with a plain model on random shapes of up to 64 bits, and try every value and word of small ones.
- A shape keeps its layout in every version. tests/pinned_layouts.txt says where each part of 89 shapes goes, and digests cover 550 larger ones.
- A layout grows the same way in every version, and a saved text still loads. Digests cover the releases of 180 shapes.
- `grow` finds room as described above, never panics, and gives the right refusal and trail. Adding one value is compared with a model that tries every code on every word.
- An unchanged shape changes nothing. A loaded layout has no value that the saved one lacked, gives the same answers and grows the same way.
- `load` refuses a text that's cut short or has a character changed, without a panic.
- A list's last byte is padded with zeros, and `read_list` gives the right reason when it refuses. The bytes are compared with a plain version at every width.
- A case with no payload, added to the end of a choice, doesn't widen that choice while it has a spare pattern.
- `plan` finishes on shapes that nest a record and a choice for nearly every bit.
- An example of an incompatible release never has the same text for its old and new meanings.
- Large layouts are planned and grown within ten seconds, and their accessors are looked up within two. test/large_layouts.sh tries 19 of them, and slow/memory.sh, which is run by hand, measures the memory of two. The other figures above were measured by bench/main.stet or by hand.
- Diagrams agree with unpacking, and a failure has the right trail, reason and message.
- The other calls that build shapes and values, such as `optional` and `one_of`, give what they say.
- A program that adds the package can be released. In new projects, the scripts in test/ prove each public call alone, and release the examples and a program that uses every call and promise. Checking any public call there lists no guard in the package, even in a function that has unproved guards of its own. slow/prove_deps.sh, which is run by hand, proves all of the claims there.
