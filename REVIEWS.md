# Reviews

## 2027-01-06, of 692745b
**No bug found.** I tried these from C++, against a release build:
- 15,000 random tables of totals that use one another, with and without `where`, against a new model in exact fractions. They had ties, `-0`, numbers of 1,000 digits, odd names, and missing or damaged amounts, keys and conditions. All 404,406 computed cells agreed in value, cause and covered rows.
- About 60 odd formulas, such as `count(where where where)`, and 300,000 of junk. No junk stopped a call, or got a position outside its formula.
- Eight threads on one report and table, a function that fills another table during a fill, conditions from functions that fail, the deepest formula on 1 MiB of stack, and 12,500 memory limits.
- 2,000,000 rows (8 s), a chain of 80,000 totals (0.4 s), keys that differ only in their high bits or their middle, and explaining every total in 80,000 rows. Time grew about in proportion.

### For the owner to decide
README.md or NOTES.md allows each of these, but each could hurt a user. I saw them all. The first four start from the table of Ann's and Bo's invoices in README.md, with rows counted from 1.

1. **`coalesce(highest(amount, customer where late), 0)` hides missing data.** It's the ticket's way to show 0 for a customer with nothing late. But if row 4's `amount` or row 3's `late` is missing, Ann gets 0 too, with no cause, though her 100.10 is late. Should README.md advise `if(count(late, customer where late) = 0, 0, highest(amount, customer where late))` instead?
2. **A missing condition blanks its group's total,** though the ticket says that `where` "leaves out all the others". With row 3's `late` missing, Ann's `sum(amount, customer where late)` is missing, and not 149.80. With `big` = `amount > 60`, one missing `amount` blanks `sum(amount where big)` in every row. This is the open question in NOTES.md.
3. **A missing key takes an amount out of every subtotal.** With row 4's `customer` missing, Ann's late sum is 100.10 and Bo's is 0, but the grand total is 149.80. Only row 4's own subtotal is blank, so a display of one line for each customer shows no warning.
4. **A damaged key in a row that's left out spoils every group.** If row 2's `customer` isn't UTF-8, Ann's late sum is an error, though row 2 isn't late and couldn't change it.
5. **A total in a branch that isn't taken still uses memory.** With 300,000 rows, each with its own customer, `if(true, amount, 0)` fits the default limit, and `if(true, amount, running_sum(amount, customer where late))` throws `Stopped`. Does SPEC.md's "never causes an error" cover that?
6. **README.md's "about 200,000 rows of five columns" depends on the groups.** With three inputs and two running sums by customer, 200,000 rows fit if they have 100,000 customers. If each row has its own, 170,000 don't.

These gaps, which the owner has settled, are unchanged: `min(price, 1.000,50)` is 1.000, `if(price > 100, 12,50)` is 12, `round(100.03 / 12 * 6, 2)` loses a cent, 33 months of unrounded interest is blank, and `coalesce(a + b, 0)` is 0 with `a` missing and `b` damaged.

### What README.md called proved
In a scratch copy, each of these slips made a sentence false, and `stet prove` still passed. Tests caught all four.
- Accepting an input with 1,001 places, against "any other is an error".
- Treating a function's failure as missing, against "only a blank one is missing".
- Having the type check call a date plus days a number, against "the type that the check gave it".
- Leaving a total's condition out of its mentions, against "no circle is accepted".

README.md also said that subtotals add up "if none is blank", which reads as no group's sum. The claim needs every row to be in a group too, as item 3 shows.

## 2027-01-07, of a42ad71
**One bug, which only affects programs that call the library on fibers.** I found no wrong value. I looked where the last review didn't, from C++, against a release built as README.md says:
- 200,000 random formulas without totals, against a new model in exact fractions. They mixed every operator with few parentheses, and had dates, functions that fail, and numbers at the edges of 64-bit words. All agreed in value, reason and calls.
- 150,000 random formulas, with columns and a function called `where` and the like, against the library from before `where` (2a37da8). Every value, explanation and refusal was the same.
- Threads with 16 KiB to 1 MiB of stack, fibers that take turns in the middle of a fill, rows freed inside a function or on another thread, calls before and after `main`, limits and indexes near 2^32 and 2^63, and 200,000 rounds of calls that leaked nothing. The project's C++ tests pass against the release too.
- About 150 odd names, formulas and inputs, under valgrind, and 24 shapes of large report at two sizes each. None took over a second.

### Bug: on a fiber, running out of stack kills the process
- **Input.** Make a fiber with `makecontext` and 128 KiB of stack, above a guard page. On it, construct `Report({{"x", Type::number}}, {{"y", formula}})`, where `formula` is `x` inside 50 pairs of parentheses, or inside 50 of `if(x = 0, 0, …)`. Both are within the limit of 64 levels.
- **Right answer.** A report, or `Stopped`. README.md says that "a call that runs out of memory or stack" throws `Stopped` and frees what it held, and columns.hpp says the same. README.md does advise 1 MiB for each thread, but the only risk that it gives for less is `Stopped`.
- **What happened.** The process died of SIGSEGV, so one customer's formula can take down the host. On a *thread* with 128 KiB, both formulas throw `Stopped`, and on a fiber with 1 MiB, the deepest formula works. With 128 KiB the crashes begin at 44 `if`s, and with 64 KiB at 21.

### For the owner to decide
I saw each of these, and none is clearly ruled out. The last review's six aren't repeated.

1. **README.md's `coalesce(late, false)` can drop a row that is late.** Let `late` be `days > 30 or disputed`, and `overdue` be `coalesce(late, false)`. One invoice of 100 is 40 days old. Another of 500 is disputed, and its `days` is missing. `sum(amount where overdue)` is 100, with no cause. With `disputed or days > 30` it's 600. NOTES.md says that a blank on the left of `or` wins, but customers who know SQL won't expect the order to matter.
2. **A column whose name is a number is silently read as that number.** With inputs called `2026` and `2025`, which hold 900 and 400, `2026 - 2025` is 1. Only `[2026] - [2025]` is 500. Should the first be refused, as `1,000` is?
3. **A date written as `2027-01-06` can be taken for a subtraction.** With `due` 2027-01-31, `due - 2027-01-06` is accepted, and gives the date 2021-07-07 and not 25 days. `due > 2027-01-06` is refused for its type.
4. **Keys that look the same can be in different groups.** `José` with its accent as one character, and as two, get separate subtotals. NOTES.md says that text is compared exactly, though columns' names treat those two as the same.
5. **"Names ignore case" doesn't hold for Turkish.** `SATIŞ` doesn't find the column `Satış`, nor `il` the column `İl`, and one report can have both `Satış` and `SATIŞ`. The other way round, the German words `Maße` and `Masse` are one name.
