# Notes

## Rules that must always hold
1. A ticket shows the number that it was given. The text is what repeated division by ten would give, for zero, for the largest value and on either side of every power of ten.
2. A write or a stamp touches nothing outside its fields, and one that's refused changes no byte. A number is refused exactly when it won't fit, and is never cut short.
3. Nothing of the last ticket shows through: a write or a stamp sets every byte of its fields. A stamped serial looks just as a single write gives it, and every field of a spare shows all of the job's word, with its fill in the rest.
4. Over a job's sheets, each of its serials is at exactly one position, in all of that position's fields, and no other serial appears. No field of a spare ever shows a digit, whatever the word, the formats or the last sheet.
5. A bad job is refused when it's made. After that, only a sheet that the job doesn't have, or else a buffer that isn't the sheet's size, is refused.
6. Formatting keeps up with the rollers. In a native build, writing and stamping never allocate or divide, and tens of millions of tickets take seconds. Neither making a job nor finding a serial takes longer for a larger count. Presses run native x86-64 builds.
7. Every ticket that the demo prints is five lines tall.
8. The demo stops within about a second of losing its output, and a reader that's only slow gets every ticket.

## Other rules
- Zero is written as `0` even if `min_digits` is 0, so an empty field refuses every number.
- A job's "first" bad field is the one in the lowest position, and then the lowest field, wherever it is on the sheet.
- A position that's a spare on every sheet gets no serial, so its fields are never too narrow, even with no bytes.
- A field of no bytes shares none, even in the middle of another. It's outside the sheet if its offset is more than the sheet's size.
- In the demo, `--up` outside 1 to 64, `--book 0`, and `--book` or `--void` without `--up` are bad command lines, which exit with 2.
- The demo's word is the argument after `--void`, byte for byte, even if it begins with a dash.
- Serials that would run past 64 bits are a bad command line for the demo's roll (exit code 2), and a refused job with `--up` (exit code 1).
- The demo's roll stops with exit code 1 at the first serial that won't fit (13 digits), without printing that ticket. If it has lost tickets by then, it reports the loss and exits with 101.
- If the demo's reader closes its end, as `head` does, the demo stops quietly with 141.
