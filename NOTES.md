# Notes

## Open questions
None.

## Rules that must always hold
1. My sums, differences and products are exact, to the last digit.
2. A value that's missing never counts as zero, or as anything else, unless my formula says so. Nor does a condition of `where` that's missing or an error count as false, even in a `count`.
3. A branch that isn't taken can't spoil my cell, and calls none of my functions.
4. Formulas that depend on each other in a circle are refused, and I'm told the circle. Otherwise each is worked out after the columns that it mentions.
5. A formula that mixes up types is refused before any row is filled in, and one that's accepted never crashes on a row.
6. Every blank cell, even a total's, leads me to the row and cell that really caused it, and an explanation shows what really happened.
7. Digits that I write are never silently misread. A number with thousands separators isn't read as two, a date with two hyphens or two slashes and a year of four digits first or last isn't read as arithmetic, and another column's name isn't read as a number.
8. Each row counts once: if no cell is blank, my subtotals, one for each group, add up exactly to my grand total.
9. Reordering my rows never changes a total's value, or whether it's missing or an error, unless it depends on a running sum or my functions' answers change.
10. The `x` of a row that `where` leaves out never changes my total, unless it's also a key or the condition depends on it.
11. My C++ program sees just the values, steps and problems that the library worked out.
12. No formula or row takes a call past my memory limit, and the limit never changes an answer: I get the whole answer or `Stopped`.
13. The stack that README.md asks for is enough for any call and formula, on a thread or a fiber.
14. When I misuse a call, or it runs out of a thread's own stack, `Stopped` says what's wrong in plain words, with no source position or code.

## Other rules

### Values
- Empty text and zero are values, and aren't missing.
- An input's number is plain decimal text. One with an exponent, a space or a separator is a damaged input.
- A function's answer of the wrong type is an error in the cells that need it, and doesn't stop the row.
- Text is compared exactly, and ordered by code point. Conditions can be equal or not, but have no order.
- A quotient has at least as many places as its dividend, and no trailing zeros beyond those.
- Dates are in the years 0 to 9999. The library has no clock, so today's date is an input or one of the caller's functions.

### Filling and explaining
- The first blank that a formula needs decides, from left to right, even if a later part would have been an error. So with `a` missing and `b` damaged, `coalesce(a + b, 0)` is 0, and `coalesce(b + a, 0)` is an error. A `coalesce` of missing values blames its last.
- Each column is worked out just once for each row, and a function is never called with a blank.
- A table with no totals calls the caller's functions just as its rows would, one after another. With totals, a column may be finished in every row before the next is begun.
- An explanation's text puts each part of a formula on one line, but keeps any line break in a text, a name or a function's message. So a program that needs one item for each part reads `steps`.

### Refusals
- Two columns can't have the same name, and a function can't take a built-in one's, other than a total's.
- A branch that can never be taken still counts in compiling. Its types are checked, its mentions can make a circle, and a total in it makes the report one that has totals.
- `a < b < c`, `sum()` and `sum((amount))` are syntax mistakes.
- Bad names are reported alone. Otherwise one mistake is reported for each formula, unless it's a type's and the formula depends on a broken one. Syntax and names come before types, and an inner part's types before those of what's around it. Only one circle is named at a time, and types aren't checked until there's none.
- A number is reported for a thousands separator or a date before it's reported as a column's name. If it names a column with a zero in front too, the message adds as many zeros as it takes.
- An argument of a total gets the advice on brackets only if it's just a number that names a column, as in `sum(2026)`. Any other, even a date, is told that a total takes only names.

### Totals
- An `average` is an error whenever its `sum` has too many digits, even if the quotient would fit.
- The rows that a total covers include those whose `x` is missing, which `count` doesn't count, but not those whose condition is blank. A total that's blank because of a key has no group, and its explanation says that it covered 0 rows.

### Stopped calls
- `Stopped` names only a call's first misuse. Names come before formulas, totals before a lone row's size, and a row's number before a column's. If the memory limit has no room for what's passed in, or for the name that the message would give, it says that memory ran out instead. A `Type` that's none of the four isn't a listed misuse, and is stopped in the runtime's words.
- A row keeps what the caller's functions answered, so those copies count toward the memory limit. A limit of 0 stops every call.
- If a caller's function uses another report, and lets that one's `Stopped` escape, it has failed like any function that throws. Its cell is an error, with that message.
