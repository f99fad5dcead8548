# Notes

## Open questions
None.

## Rules that must always hold
1. Two different values never get the same word.
2. Every value that I pack unpacks unchanged, and one that doesn't fit my shape is refused.
3. A word that stands for no value is rejected.
4. My layout never takes more bits than separate tags would.
5. Adding a case with no payload to the end of a choice never widens it while it has a spare pattern.
   When a layout grows, a pattern isn't spare if a word that it would make is in use.
6. An accessor reads what unpacking would, and changes nothing but its own part.
7. A release is called compatible only if every old word keeps its meaning.
8. A program that adds the package as README.md says can be released, whichever public calls it
   makes. Its author needn't write a claim, pass an option, copy a file or edit the package.
9. However often a layout is grown, saved and loaded, every word of every earlier release keeps its
   meaning.
10. Rules 1 to 7 hold of a grown or loaded layout too.
11. A list that I write reads back as the same words, in the same order.
12. Reading a list never gives a word that stands for no value, and no bytes make it crash.
13. A program that adds the package can prove all of its claims again, with `stet prove deps`.
    Checking it lists no unproved guard in the package, whichever public calls it makes.
14. An example of an incompatible release never shows the same text for its old and new meanings.

## Other rules
- A shape gets the same layout in every version of this package, since users' stored words depend
  on that. So does a layout that grows to a shape, and every later version loads a saved text.
- An accessor looks only at its own part, and both fresh packing and growing are greedy. The planner
  chooses a record's top field, and a position follows the declared order, even if a release changes
  that. A saved text's checksum is only for accidents, and reading a list ignores its padding and
  takes any width. The owner has settled all of these.
- A layout or an accessor can be a constant, so neither may hold a Frozen.
- A release passes over a free code whose words would alternate with another case's more than 65,536
  times, since a choice lists each change of case, and no time may depend on a range's size. It then
  uses only codes whose rows are wholly free, which may cost a bit or be refused. A choice of up to
  16 bits never meets this. The owner has settled it.
- A field of no bits, such as `range(7, 7)`, keeps its place in the order of its record's fields. So
  it can grow only if no later field has bits. The owner has settled that too.
- A release in which a record gains a field isn't compatible, since an old word would read as the
  old value plus a field that nobody stored.
- An example of an incompatible release gives its meanings as values print. If those are the same
  text, it gives both as the calls that build them, such as `case("200")` and `number(200)`.
- A release that renames a field or a case isn't compatible. A rename can't be told from a swap of
  two meanings, so names are part of a value.
- Fields go from the lowest bit up in the order they were declared, apart from the roomiest one of a
  record inside a choice. Cases go in the order they were declared, unless largest first saves a bit.
- A range's ends are Ints, so a full unsigned word is described as the range of all Ints.
- A name can be any text. A choice of one case, and a range of one number, take no bits.
- A word with a bit set above `bits()` is rejected.
- `fields` panics if it's given the same name twice, since one of the values would be lost.
- `select` resets a payload to the value that it packs as 0: each number at the lowest that it had
  when it was first placed, and each choice in the case that was placed first.
- `set` reports a number that's out of range before it reports a part that's absent.
- An unpacked record lists its fields from the lowest bit up. Their order makes no difference to `==`.
- In one release, the parts that are held within a field's bits take their codes first. Otherwise
  cases go in the new shape's order, fields from the lowest up, and a range's high end before its
  low end.
- A refusal for lack of room names the range that widened, or the case that's new. One for a rename
  gives the old name, and one for width names the whole shape.
- A saved text is ASCII, and doesn't end with a line end. It still loads if its line ends have
  become CR LF.
- `load` refuses a text that's nested over 200,000 levels deep, which is more than `plan` can make.
- The same layout and list always give the same bytes, and every later version reads them.
- Writing a list refuses its first word that stands for no value, even if the list is also too long.
- A list is read at the width that it was written in, so a layout that has since grown wider still
  reads it, as rule 9 needs. An older layout reads a newer list too, if it knows all of its words.
