# Notes

## Open questions
- Will a press ever be built as JavaScript? The spec names no target, and rule 5 is only kept in a native build. Under node, a write allocates, and takes from 0.3 µs to over 1 µs. If that matters, try Wasm first.

## Rules that must always hold
1. A ticket shows the number that it was given. The text is what repeated division by ten would give, for zero, for the largest value and on either side of every power of ten.
2. Nothing outside the field is touched.
3. A number that won't fit is refused before any byte changes. It's never cut short, and one that fits is never refused.
4. Nothing of the last ticket shows through: a write sets every byte of its field.
5. Formatting keeps up with the rollers. It never allocates or divides, and tens of millions of serials take seconds.

## Other rules
- Zero is written as `0` even if `min_digits` is 0, so an empty field refuses every number.
- Leading zeros are never dropped to make a number fit.
- A number's text never begins or ends with a separator.
- Sizes count bytes, so a fill or a separator is one byte in the press's own character set.
- The demo stops with exit code 1 at the first serial that won't fit (13 digits), without printing that ticket. It refuses at the start a roll that would run past 64 bits.
