# Notes

## Open questions
- **Should a formula's length, or a text's, be limited?** Neither is, and each mention of a text copies it. So 100 KB of formulas can take 1.2 GB for a row and 2.4 GB to explain it, and twice as much takes four times that. For now the caller has to limit them. The library could instead take a cap on each call's memory, and throw `Stopped` there.
- **Should `1,000` be refused?** Among a function's arguments it's two numbers, so `min(price, 1,000)` is 0. Refusing a number such as `000` would catch that, but not `1,500`.
- **Does "decimal sums" include totals down a column?** SPEC.md only speaks of values for each row, so a formula sees one row, and there are no totals across rows.
- **How should a quotient be rounded?** 1 / 3 has no exact decimal. It's rounded half to even, and keeps at least 28 significant digits. That can cost a cent: `round(100.03 / 12 * 6, 2)` is 50.01, and `round(100.03 * 6 / 12, 2)` is 50.02. Keeping fractions until they're rounded would give 50.02 for both.
- **May a number grow without limit?** Forty columns that each square the last would fill the machine's memory. So a number has at most 1,000 digits, and a result that needs more is blank, and never rounded. That includes 33 months of interest, written as a product of `(1 + 0.05 / 12)`, unless the formula rounds as it goes.
- **Should an error outrank a missing value?** In `coalesce(a + b, 0)`, a missing `a` stops the sum before a damaged `b` is read, so the cell is 0. It would be 0 whatever `b` held, and `b`'s own cell is still an error. But `coalesce(b + a, 0)` is an error. Reading on would show more errors, but would call functions whose answers aren't needed.

## Rules that must always hold
1. My sums, differences and products are exact, to the last digit.
2. A value that's missing never counts as zero, or as anything else, unless my formula says so.
3. A branch that isn't taken can't spoil my cell, and calls none of my functions.
4. Formulas that depend on each other in a circle are refused, and I'm told the circle. Otherwise each is worked out after the columns that it mentions.
5. A formula that mixes up types is refused before any row is filled in, and one that's accepted never crashes on a row.
6. Every blank cell leads me to its real cause, and an explanation shows what really happened in that row.

## Other rules
- A blank on the left of `and` or `or` makes the result blank, even where SQL would settle it from the right side.
- If several blanks could be blamed, the cause is the first that the formula needed, from left to right. A `coalesce` of missing values blames its last.
- `min` and `max` give the first of several equal values, which shows in its trailing zeros.
- Empty text and zero are values, and aren't missing.
- An input's number is plain decimal text. One with an exponent, a space or a separator is a damaged input.
- An input or a function's answer of the wrong type is an error in the cells that need it, and doesn't stop the row.
- Every column is worked out once for each row, even if only a skipped branch mentions it. A function is never called with a blank.
- A mention in a branch that can never be taken still makes a circle, and such a branch still has its types checked.
- Bad names are reported alone. Otherwise one mistake is reported for each formula, unless it's a type's and the formula depends on a broken one. Syntax and names come before types, and an inner part's types before those of what's around it. Only one circle is named at a time, and types aren't checked until there's none.
- Two columns can't have names that differ only in case or outer spaces, and a function can't take a built-in one's name.
- Text is compared exactly, and ordered by code point. Conditions can be equal or not, but have no order. `a < b < c` is refused.
- An explanation's text puts each part of a formula on one line, but keeps any line break in a text, a name or a function's message. So a program that needs one item for each part reads `steps`.
- A quotient has at least as many places as its dividend, and no trailing zeros beyond those.
- Dates are in the years 0 to 9999. The library has no clock, so today's date is an input or one of the caller's functions.
