# Notes

## Open questions
- **Should an accessor reject a word that stands for no value?** The spec says that such a pattern
  is rejected. `unpack` and `is_valid` do that, but an accessor looks only at its own part. Take a
  choice of a record of two `range(0, 2)` fields, and five cases with no payload. Word 7 is invalid,
  yet setting its second field to 0 gives word 3, which is the last case. It's kept, since the spec
  also asks for quick accessors. The alternative is for each call, or just each write, to pay for
  `is_valid`, which would about triple a small layout's time.
- **Is it enough that a case with a payload only hides in one unbroken stretch of codes?** That same
  record and those five cases take 4 bits. With the five as one case that holds a `one_of`, the same
  14 values take 5. Near 64 bits, such a shape can be refused as too wide. It's kept, since tighter
  packing would move stored words. It could be offered as a second planner, with slower accessors.

## Rules that must always hold
1. Two different values never get the same word.
2. Every value that I pack unpacks unchanged, and one that doesn't fit my shape is refused.
3. A word that stands for no value is rejected.
4. My layout never takes more bits than separate tags would.
5. Adding a case with no payload to the end of a choice never widens it while it has a spare pattern.
6. An accessor reads what unpacking would, and changes nothing but its own part.
7. A release is called compatible only if every old word keeps its meaning.
8. A program that adds the package as README.md says can be released, whichever public calls it
   makes. Its author needn't write a claim, pass an option, copy a file or edit the package.

## Other rules
- A shape gets the same layout in every version of this package, since users' stored words depend
  on that.
- A release in which a record gains a field isn't compatible, since an old word would read as the
  old value plus a field that nobody stored.
- A release that renames a field or a case isn't compatible. A rename can't be told from a swap of
  two meanings, so names are part of a value.
- Fields go from the lowest bit up in the order they were declared, apart from the roomiest one of a
  record inside a choice. Cases go in the order they were declared, unless largest first saves a bit.
- A range's ends are Ints, so a full unsigned word is described as the range of all Ints.
- A name can be any text. A choice of one case, and a range of one number, take no bits.
- A word with a bit set above `bits()` is rejected.
- `fields` panics if it's given the same name twice, since one of the values would be lost.
- `select` resets a payload to the value that it packs as 0: each number at its lowest, and each
  choice in the case that was placed first.
- `set` reports a number that's out of range before it reports a part that's absent.
- An unpacked record lists its fields from the lowest bit up. Their order makes no difference to `==`.
