# Notes

## Open questions
- **Does "decimal sums" include totals down a column?** SPEC.md only speaks of values for each row, so a formula sees one row, and there are no totals across rows.
- **How should a quotient be rounded?** 1 / 3 has no exact decimal. It's rounded half to even, and keeps at least 28 significant digits.
- **May a number grow without limit?** Forty columns that each square the last would fill the machine's memory. So a number has at most 1,000 digits, and a result that needs more is blank, and never rounded.

## Rules that must always hold
1. My sums, differences and products are exact, to the last digit.
2. A value that's missing never counts as zero, or as anything else, unless my formula says so.
3. A branch that isn't taken can't spoil my cell, and calls none of my functions.
4. Formulas that depend on each other in a circle are refused, and I'm told the circle. Otherwise each is worked out after the columns that it mentions.
5. A formula that mixes up types is refused before any row is filled in, and one that's accepted never crashes on a row.
6. Every blank cell leads me to its real cause, and an explanation shows what really happened in that row.
