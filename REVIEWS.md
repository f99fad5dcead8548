# Reviews

## 2027-01-08, at cf74216
I found one bug, which is about time. I saw no wrong word or lost value.

### Bug: widening records of mixed sizes takes minutes
Each of 3,000 events gains one `kind`. In a program that imports the package, built by `stet build`:
```stet
fn events(count: Int, big: Int, last_kind: Int) -> Shape {
  choice(List.filled_by(count, i => ("c{i}", record([
    ("level", range(0, 99)),
    ("id", range(0, if i % 2 == 0 { 9 } else { big })),
    ("kind", range(0, last_kind)),
  ]))))
}

// In main:
next = plan(events(3000, 999_999_999, 16)).grow(events(3000, 999_999_999, 17))
```
**Right:** a second or so. README.md says that widening "10,000 records at once takes a second or so", and that "No time depends on how many numbers a range holds". NOTES.md says that none may.

**Seen:** `grow` succeeds after five and a half minutes. README.md does allow time to grow with the square of the number of records, but here changing only a range's size makes it a thousand times slower:

| `big` | 1,000 events | 3,000 events |
|-|-|-|
| 9 | 0.1 s | 0.3 s |
| 999 | 1.3 s | |
| 999,999 | 21 s | |
| 999,999,999 | 37 s | 337 s |

It doesn't take a huge range. With 1,000 events that each have up to six fields of at most 1,000 numbers and a nine-way choice, giving that choice a tenth case took 51 s and 1.9 GB.

### Gaps for the owner to decide
These are documented or allowed, so I don't count them as bugs.
- **One flipped bit can drop a word from a list.** An optional five-way color writes 1, 2, 3, 4, 5 as `[1, 3, 5, 0, 0, 0, 0, 0, 0, 0, 209, 88]`. Change the count from 5 to 4, and it reads as 1, 2, 3, 4, though the padding is then not zero and no writer gives those bytes. Should they be refused?
- **An unrelated layout reads a list, even at another width.** `range(0, 255)` writes 1, 2, 5, and the 3-bit color reads those as its own words. So a reader's width doesn't limit its memory either: a 32-bit layout read 20 MB that say they hold 1-bit words as 160 million words, in 1.3 GB. Should a caller be able to ask for an exact width, or limit the count?
- **An edited layout loads if its checksum is worked out again.** Swap the codes of red and green in README.md's colors.layout that way, and word 0 is green. README.md's part on proofs could be read as ruling this out.
- **A field inside a choice may be unable to grow, though it's declared last.** In README.md's lamp, `level` can't go from 255 to 256, in an 11-bit layout. A last field of `range(1, 1)` after the color grows in a plain record, but gets `:no_room` in an optional one. The roomiest field goes on top, and no call lets a user choose. Should one?

### What I tried
All of it was from programs that add the package, checked against a separate model in Python.
- About 23,000 random shapes, small, deep and up to 64 bits, through 173,000 releases with a save and a load before each. I checked old words, the bytes of lists, reading old lists, and that a loaded layout draws, reads and grows the same. For 50,000 releases of one value, I checked the bits or the refusal by trying every code.
- Lists that are empty, cut short, doubled, of 0 and 64 bits, of ten million words, and with impossible widths and counts.
- Odd names, a saved layout as a name, texts that are doubled or cut short or have CR LF, and 20,000 edited texts with the right checksum. None panicked. A text with a byte-order mark is refused as `:not_a_layout`, as README.md implies.
- Choices of up to 100,000 records, and deep shapes. 50,000 levels plan and unpack, and 200,000 panic, as README.md warns.
- The gaps that the owner has settled: `get` on an invalid word, and records that would alternate over 65,536 times. Neither gave a surprise.
- An importer that calls `position` still gets one warning of an unproved guard, at src/accessors.stet:146, but it can be released.
