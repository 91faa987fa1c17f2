# Notes

## Open questions
None.

## Rules that must always hold
1. A ticket shows the number that it was given. The text is what repeated division by ten would give, for zero, for the largest value and on either side of every power of ten.
2. Nothing outside the field is touched.
3. A number that won't fit is refused before any byte changes. It's never cut short, and one that fits is never refused.
4. Nothing of the last ticket shows through: a write sets every byte of its field.
5. Formatting keeps up with the rollers. It never allocates or divides, and tens of millions of serials take seconds.
