# Notes

## Open questions
None.

## Rules that must always hold
These hold of every layout, whether it's planned, grown or loaded.
1. Every value of the shape has a word of its own, and unpacks unchanged. Any other value is refused,
   and any other word is rejected.
2. A layout never takes more bits than separate tags would.
3. Adding a case with no payload to the end of a choice never widens it while it has a spare pattern.
   When a layout grows, a pattern isn't spare if a word that it would make is in use.
4. An accessor reads what unpacking would, and changes nothing but its own part.
5. A release is called compatible only if every old word keeps its meaning. An example of an
   incompatible one never shows the same text for its old and new meanings.
6. However often a layout is grown, saved and loaded, every word of every earlier release keeps its
   meaning.
7. A list that's written reads back as the same words, in the same order. Reading never gives a word
   that stands for no value, and no bytes make it crash.
8. Every version of this package plans and grows the same layouts, writes the same bytes for a list,
   and reads the texts and lists that earlier versions wrote.
9. A program that adds the package as README.md says can be released, can prove all of the package's
   claims again, and gets no warning about it, whichever public calls it makes. Its author needn't
   write a claim, pass an option, copy a file or edit the package.

## Other rules
- A layout or an accessor can be a constant, so neither may hold a Frozen.
- A range's ends are Ints, so a full unsigned word is described as the range of all Ints.
- A name can be any text, and is part of a value. So a release that renames a field or a case isn't
  compatible, and nor is one in which a record gains a field.
- A choice of one case, and a range of one number, take no bits. Such a field keeps its turn in the
  order of its record's fields, so it can grow only if no later field has bits.
- Fields go from the lowest bit up in the order they were declared, apart from the roomiest one of a
  record inside a choice. Cases go in the order they were declared, unless largest first saves a bit.
- An unpacked record lists its fields from the lowest bit up. Their order makes no difference to `==`.
- `fields` panics if it's given the same name twice, since one of the values would be lost.
- `select` resets a payload to the value that it packs as 0: each number at the lowest that it had
  when it was first placed, and each choice in the case that was placed first.
- `set` reports a number that's out of range before it reports a part that's absent.
- Where README.md leaves the order open, a release places cases in the new shape's order, fields from
  the lowest up, and a range's high end before its low end.
- A refusal for lack of room names the range that widened, or the case that's new. One for a rename
  gives the old name, and one for width names the whole shape.
- A saved text is ASCII, and doesn't end with a line end.
- `load` refuses a text that's nested over 200,000 levels deep, which is more than `plan` can make.
- An older layout reads a newer one's list, if it knows all of its words.
