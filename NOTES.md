# Notes

## Open questions
- **Does a record that gains a field keep its meaning?** An old word would read as the old value
  plus a field that nobody stored. We call that a change, so the release isn't compatible.
- **Does a renamed field or case keep its meaning?** A rename can't be told from a swap of two
  meanings, so names are part of a value, and the release isn't compatible.

## Rules that must always hold
1. Two different values never get the same word.
2. Every value that I pack unpacks unchanged, and one that doesn't fit my shape is refused.
3. A word that stands for no value is rejected.
4. My layout never takes more bits than separate tags would.
5. A case with no payload never costs me a new bit while any pattern is unused.
6. An accessor reads what unpacking would, and changes nothing but its own part.
7. A release is called compatible only if every old word keeps its meaning.
