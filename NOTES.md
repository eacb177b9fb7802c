# Notes

## Open questions
None.

## Rules that must always hold
1. My sums, differences and products are exact, to the last digit.
2. A value that's missing never counts as zero, or as anything else, unless my formula says so.
3. A branch that isn't taken can't spoil my cell, and calls none of my functions.
4. Formulas that depend on each other in a circle are refused, and I'm told the circle. Otherwise each is worked out after the columns that it mentions.
5. A formula that mixes up types is refused before any row is filled in, and one that's accepted never crashes on a row.
6. Every blank cell leads me to its real cause, and an explanation shows what really happened in that row.
7. A number that I write with commas as thousands separators is never silently read as two.
8. No formula or row takes a call past my memory limit, and the limit never changes an answer: I get the whole answer or `Stopped`.
9. My C++ program sees just the values, steps and problems that the library worked out.
10. Each row counts once: if no cell is blank, my subtotals, one for each group, add up exactly to my grand total.
11. Reordering my rows never changes a total's value, or whether it's missing or an error, unless it depends on a running sum or my functions' answers change.
12. A blank total leads me to the row and cell that really caused it.
13. The `x` of a row that `where` leaves out never changes my total.
14. A date that I write with two hyphens or two slashes, and with a year of four digits first or last, is never silently read as arithmetic.
15. Another column's name that's a number is never silently read as that number.
16. When I misuse a call, or it runs out of a thread's own stack, `Stopped` says what's wrong in plain words, with no source position or code.
17. The stack that README.md asks for is enough for any call and formula, on a thread or a fiber.
18. A condition of `where` that's missing or an error never counts as false. It makes its group's total blank, even a `count`, or a running sum from that row down.

## Other rules
- The first blank that a formula needs decides, from left to right, even if a later part would have been an error. So with `a` missing and `b` damaged, `coalesce(a + b, 0)` is 0, and `coalesce(b + a, 0)` is an error. A `coalesce` of missing values blames its last.
- `min` and `max` give the first of several equal values, which shows in its trailing zeros.
- Empty text and zero are values, and aren't missing.
- An input's number is plain decimal text. One with an exponent, a space or a separator is a damaged input.
- An input or a function's answer of the wrong type is an error in the cells that need it, and doesn't stop the row.
- Every column is worked out once for each row, even if only a skipped branch mentions it. A function is never called with a blank.
- A mention in a branch that can never be taken still makes a circle, and such a branch still has its types checked.
- Bad names are reported alone. Otherwise one mistake is reported for each formula, unless it's a type's and the formula depends on a broken one. Syntax and names come before types, and an inner part's types before those of what's around it. Only one circle is named at a time, and types aren't checked until there's none.
- Two columns can't have names that differ only in case or outer spaces, and a function can't take a built-in one's name, other than a total's.
- Text is compared exactly, and ordered by code point. Conditions can be equal or not, but have no order. `a < b < c` is refused.
- An explanation's text puts each part of a formula on one line, but keeps any line break in a text, a name or a function's message. So a program that needs one item for each part reads `steps`.
- A quotient has at least as many places as its dividend, and no trailing zeros beyond those.
- A result that needs more than 1,000 digits is blank, and is never rounded to fit. That includes 33 months of interest, written as a product of `(1 + 0.05 / 12)`, unless the formula rounds as it goes.
- An `average` is an error whenever its `sum` has too many digits, even if the quotient would fit.
- A total covers its whole group, or with `where`, the rows of it whose condition is true. That includes the rows whose `x` is missing, which `count` doesn't count. One that's blank because of a key has no group, and its explanation says that it covered 0 rows.
- A row whose condition is blank isn't covered, and its `x` isn't looked at. That condition takes the place of its `x` in the search for a blank total's cause, so an error in either comes before any that's missing.
- `where` doesn't excuse a row's keys, so a damaged key in a row that's left out still spoils every group. Rule 13 is about `x` as the column that's totaled: if it's also a key, or the condition depends on it, it still counts as that.
- If a number names a column, and so does that number with a zero in front, the mistake's message adds as many zeros as it takes. A minus sign isn't part of a number.
- A number that has several syntax mistakes is reported for a thousands separator or a date before it's reported as a column's name. An argument of a total gets the advice on brackets only if it's just such a number, as in `sum(2026)`. Any other, even a date, is told that a total takes only names.
- A name in parentheses isn't a column's name, so `sum((amount))` is a syntax mistake, as is `sum()`.
- A report has totals even if they're all in branches that can never be taken.
- A table with no totals calls the caller's functions just as its rows would, one after another. With totals, a column may be finished in every row before the next is begun.
- The interface numbers rows from 0, as it does columns, and a lone row is row 0. Only messages count from 1.
- `Stopped` names only a call's first misuse. Names come before formulas, totals before a lone row's size, and a row's number before a column's. If the memory limit has no room for what's passed in, or for the name that the message would give, it says that memory ran out instead. A `Type` that's none of the four isn't a listed misuse, and is stopped in the runtime's words.
- A row keeps what the caller's functions answered, so those copies count toward the memory limit. A limit of 0 stops every call.
- If a caller's function uses another report, and lets that one's `Stopped` escape, it has failed like any function that throws. Its cell is an error, with that message.
- Dates are in the years 0 to 9999. The library has no clock, so today's date is an input or one of the caller's functions.
