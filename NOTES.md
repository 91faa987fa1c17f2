# Notes

## Open questions
None.

## Rules that must always hold
1. A ticket shows the number that it was given. The text is what repeated division by ten would give, for zero, for the largest value and on either side of every power of ten.
2. Nothing outside the field is touched.
3. A number that won't fit is refused before any byte changes. It's never cut short, and one that fits is never refused.
4. Nothing of the last ticket shows through: a write sets every byte of its field.
5. Formatting keeps up with the rollers. In a native build, writing and stamping never allocate or divide, and tens of millions of tickets take seconds. Presses run native x86-64 builds, and speed is measured by hand.
6. Over a job's sheets, each of its serials is at exactly one position, in all of that position's fields, and no other serial appears. No field of a spare ticket ever shows a digit, whatever the word, the formats or the last sheet.
7. Stamping sets every field, whatever was stamped before. A serial looks just as a single write gives it, and every field of a blank position shows all of the job's word, with its fill in the rest.
8. Stamping touches nothing outside the fields, and a refusal changes no byte.
9. A bad job is refused when it's made. After that, only a sheet that the job doesn't have, or else a buffer that isn't the sheet's size, is refused.
10. Neither making a job nor finding a serial takes longer for a larger count.
11. Every ticket that the demo prints is five lines tall.
12. The demo stops within about a second of losing its output, and a reader that's only slow gets every ticket.

## Other rules
- Zero is written as `0` even if `min_digits` is 0, so an empty field refuses every number.
- Leading zeros are never dropped to make a number fit.
- A number's text never begins or ends with a separator.
- Sizes count bytes, so a fill or a separator is one byte in the press's own character set.
- A job's "first" bad field is the one in the lowest position, and then the lowest field, wherever it is on the sheet.
- A position that's blank on every sheet gets no serial, so its fields are never too narrow, even with no bytes.
- A field of no bytes shares none, even in the middle of another. It's outside the sheet if its offset is more than the sheet's size.
- In the demo, `--up` outside 1 to 64, `--book 0`, and `--book` or `--void` without `--up` are bad command lines, which exit with 2.
- The demo's word is the argument after `--void`, byte for byte, even if it begins with a dash.
- With `--up`, the demo exits with 1 for any refused job, even one that would run past 64 bits.
- Without `--up`, the demo stops with exit code 1 at the first serial that won't fit (13 digits), without printing that ticket. It refuses at the start a roll that would run past 64 bits, and exits with 2.
- If the demo loses tickets and then meets a serial that won't fit, it reports the loss and exits with 101, not 1.
- If the demo's reader closes its end, as `head` does, the demo stops quietly with 141.
