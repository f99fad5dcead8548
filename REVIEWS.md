# Reviews

## 2027-01-08, at cf74216
I found one bug, which is about time. I saw no wrong word or lost value.

### Bug: widening records of mixed sizes takes minutes
Each of 3,000 events gains one `kind`. In a program that imports the package, built by `stet build`:
```stet
fn events(count: Int, big: Int, last_kind: Int) -> Shape {
  choice(List.filled_by(count, i => ("c{i}", record([
    ("level", range(0, 99)),
    ("id", range(0, if i % 2 == 0 { 9 } else { big })),
    ("kind", range(0, last_kind)),
  ]))))
}

// In main:
next = plan(events(3000, 999_999_999, 16)).grow(events(3000, 999_999_999, 17))
```
**Right:** a second or so. README.md says that widening "10,000 records at once takes a second or so", and that "No time depends on how many numbers a range holds". NOTES.md says that none may.

**Seen:** `grow` succeeds after five and a half minutes. README.md does allow time to grow with the square of the number of records, but here changing only a range's size makes it a thousand times slower:

| `big` | 1,000 events | 3,000 events |
|-|-|-|
| 9 | 0.1 s | 0.3 s |
| 999 | 1.3 s | |
| 999,999 | 21 s | |
| 999,999,999 | 37 s | 337 s |

It doesn't take a huge range. With 1,000 events that each have up to six fields of at most 1,000 numbers and a nine-way choice, giving that choice a tenth case took 51 s and 1.9 GB.

### Gaps for the owner to decide
These are documented or allowed, so I don't count them as bugs.
- **One flipped bit can drop a word from a list.** An optional five-way color writes 1, 2, 3, 4, 5 as `[1, 3, 5, 0, 0, 0, 0, 0, 0, 0, 209, 88]`. Change the count from 5 to 4, and it reads as 1, 2, 3, 4, though the padding is then not zero and no writer gives those bytes. Should they be refused?
- **An unrelated layout reads a list, even at another width.** `range(0, 255)` writes 1, 2, 5, and the 3-bit color reads those as its own words. So a reader's width doesn't limit its memory either: a 32-bit layout read 20 MB that say they hold 1-bit words as 160 million words, in 1.3 GB. Should a caller be able to ask for an exact width, or limit the count?
- **An edited layout loads if its checksum is worked out again.** Swap the codes of red and green in README.md's colors.layout that way, and word 0 is green. README.md's part on proofs could be read as ruling this out.
- **A field inside a choice may be unable to grow, though it's declared last.** In README.md's lamp, `level` can't go from 255 to 256, in an 11-bit layout. A last field of `range(1, 1)` after the color grows in a plain record, but gets `:no_room` in an optional one. The roomiest field goes on top, and no call lets a user choose. Should one?

### What I tried
All of it was from programs that add the package, checked against a separate model in Python.
- About 23,000 random shapes, small, deep and up to 64 bits, through 173,000 releases with a save and a load before each. I checked old words, the bytes of lists, reading old lists, and that a loaded layout draws, reads and grows the same. For 50,000 releases of one value, I checked the bits or the refusal by trying every code.
- Lists that are empty, cut short, doubled, of 0 and 64 bits, of ten million words, and with impossible widths and counts.
- Odd names, a saved layout as a name, texts that are doubled or cut short or have CR LF, and 20,000 edited texts with the right checksum. None panicked. A text with a byte-order mark is refused as `:not_a_layout`, as README.md implies.
- Choices of up to 100,000 records, and deep shapes. 50,000 levels plan and unpack, and 200,000 panic, as README.md warns.
- The gaps that the owner has settled: `get` on an invalid word, and records that would alternate over 65,536 times. Neither gave a surprise.
- An importer that calls `position` still gets one warning of an unproved guard, at src/accessors.stet:146, but it can be released.

## 2027-01-08, at 904b484
I looked where the review above didn't, and found one more bug about time. It's the lesser of the two, and the one above is still open. I saw no wrong word, diagram or accessor.

### Bug: planning takes minutes when many cases of different sizes have to hide
In a program that imports the package, built by `stet build`:
```stet
fn pair(last: Int) -> Shape { record([("x", range(0, last)), ("y", range(0, last))]) }

fn events(pairs: Int, raw: Int) -> Shape {
  choice(List.filled_by(pairs, i => ("p{i}", pair(4)))
    + [("point", pair(39_999)), ("raw", range(0, raw))]
    + List.filled_by(20_000, i => ("r{i}", range(0, i))))
}

// In main:
layout = plan(events(80_000, 1_670_000_000))
```
**Right:** seconds at most. README.md plans "a choice of 100,000 cases in about 50 ms", and says that at worst it "can reach seconds if tens of thousands have to hide". About 19,000 have to hide here. A program that calls `plan` pays this each time it starts.

**Seen:** `plan` succeeds after three minutes. With a smaller `raw`, no case has to hide, and the layout has the same 32 bits:

| `raw` | 20,000 pairs | 40,000 pairs | 80,000 pairs |
|-|-|-|-|
| 1,400,000,000 | 0.05 s | 0.08 s | 0.15 s |
| 1,670,000,000 | 38 s | 77 s | 177 s |

I built this shape to be slow, and README.md does allow quadratic time, so the owner may prefer to change its words. Random choices get part of the way: some with 70,000 to 90,000 records took 7 to 12 s, where most took under half a second.

### Gaps for the owner to decide
These are documented or allowed, so I don't count them as bugs.
- **A compatible release can change what `position` says of a stored word.** README.md's own release lists pink first. Word 0 is still red, and `compare` says compatible, but `choice(["some"]).position(0)` goes from 0 to 1. A program that stored positions, or indexes a table by them, silently gets another color. Should "Making a new release" warn of it?
- **Accessors can take 90 times the memory after one more release.** Plan a choice of 2,000 cases of `range(0, 99)`, widen each by one number in every release, and then keep a `number` accessor for each. After 32 releases the program peaks at 35 MB, and after 33 at 3 GB. With 100,000 such cases and one release, looking them all up takes 15 s. README.md gives no cost for a lookup. Should it?
- **Whether a release is refused can depend on the order of its cases.** Plan a choice of `a`, `range(1, 3)`, and `b`, a record of `x`, `range(0, 1)`, and `y`, `range(0, 0)`. Widening `a` to 4 and `y` to 1 is `:too_wide`, but fits in the same 3 bits if `b` is listed first, or if `y` is widened in a release of its own first. README.md says that the search is greedy, but its advice is to add less, or convert every stored word. This is rare: 8 of 120,000 refused pairs of small changes fitted when I split them. Should the advice mention reordering?
- **Planning a deep shape can take memory that grows with the square of its depth.** Put a record of `range(0, 4)` and `range(0, 99_999)` inside 10,000 choices of "none" and "some", and `plan` takes 1.5 GB. At 1,000 levels it's 13 MB. README.md only warns of time and the stack.

### What I tried
All of it was from programs that add the package.
- 5,700 random shapes of up to 64 bits, with histories of up to 80 releases, and 148,000 releases in all. After each, a Python reader that knows only the diagram's text checked five packed values, and I checked `get`, `position` and `select`. Growing to the same shape again never changed the saved text. No release took over 2 s.
- JavaScript and Wasm builds. On 40,000 calls, including 3,900 to `grow`, their words, saved texts, diagrams and refusals were the same as the native build's, byte for byte.
- Other kinds of importer: layouts that are constants, one of them loaded from an embedded file, an accessor that several tasks use, and a library for Python and for JavaScript under `must only panic explicitly`. All were released.
- Times for choices of up to 100,000 mixed records, whose codes just do or don't fit a power of two, for groups of nested choices, and for records of up to 18 fields. Adding one case with no payload to 100,000 mixed records takes 6 to 12 s and 0.9 to 1.8 GB, and so does growing them to an unchanged shape.
- Diagrams of names that are empty, wide, or hold line ends and escapes. The columns stay in line, and control characters are replaced.
- Saved texts with a merge marker, indented lines, CR line ends or a later version's number. All are refused.
