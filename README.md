# Computed report columns
This is a library for reporting tools that are written in C++. It lets your customers define their own columns, such as a margin or the days overdue, with formulas that mention other columns. It checks and compiles those formulas once, and then works out each row with exact decimals. It can explain any cell, and it traces a blank one to its cause. Your program keeps the database and the display.

The arithmetic, the value of each total and the way that a formula is worked out are proved. Reading a formula's text, checking its types, explanations and the C++ layer are only tested. [The last section](#whats-proved-and-whats-tested) says just where that line falls.

## A first program
You need Stet, and gcc or clang with C++20. Save this as example.cpp, in the folder that has this file.
```cpp
#include <iostream>
#include "columns.hpp"
using namespace columns;

int main() {
  Report report({{"price", Type::number}, {"cost", Type::number}},
                {{"margin", "round(profit / price, 2)"}, {"profit", "price - cost"}});
  size_t margin = *report.find("margin");

  Row row = report.fill({Decimal{"80.00"}, Decimal{"60.10"}});
  std::cout << std::get<Decimal>(row[margin]).digits << '\n';
  std::cout << row.explain(margin).text;

  row = report.fill({Decimal{"80.00"}, Blank{}});
  std::cout << row.why_blank(margin)->message << '\n';
}
```
These commands build the library and the program, and run it. The first checks the proofs and runs the tests, so it takes a few minutes the first time.
```sh
stet release columns.stet --lib c -o out
cc -O2 -c out/columns_rt.c -o out/columns_rt.o
c++ -std=c++20 -O2 -Iout -Ihosts/cpp example.cpp hosts/cpp/columns.cpp \
  out/columns_rt.o out/libcolumns.a -pthread -o out/example
out/example
```
The program prints a margin, how it was worked out, and why the second row has none.
```text
0.25
margin is 0.25
  round(profit / price, 2) -> 0.25
    profit / price -> 0.24875
      profit -> 19.90
      price -> 80.00
margin needs profit, which needs cost, which is missing
```
Build your own program in the same way, and ship out/columns.licenses.txt with it. [columns.hpp](hosts/cpp/columns.hpp) is the whole interface.

`Report`'s constructor throws `Refused` if formulas have mistakes, with each one's column, position and message. Its third argument is your own functions, and its fourth is a memory limit. Threads can share a `Report`, and a row of five formulas takes about 4 µs.

[demo.cpp](hosts/cpp/demo.cpp) is a small reporting tool that has functions of its own. Once the library is built, you can build it too, and try your own formulas in it.
```sh
c++ -std=c++20 -O2 -Iout -Ihosts/cpp hosts/cpp/demo.cpp hosts/cpp/columns.cpp \
  out/columns_rt.o out/libcolumns.a -pthread -o out/demo
out/demo
out/demo late '[days overdue] > 30 and not paid'   # This adds a column.
out/demo a 'b + 1' b 'a * 2'                       # a: the formulas go in a circle: a -> b -> a
```

## Tables
A report that has totals fills all of its rows in one call. `report.has_totals()` says whether it has any, and if so, `fill` throws `Stopped`. Any report can fill a table, which may be empty. You can build this program as you did the first.
```cpp
#include <iostream>
#include "columns.hpp"
using namespace columns;

int main() {
  Report report({{"region", Type::text}, {"amount", Type::number}},
                {{"subtotal", "sum(amount, region)"}});
  size_t subtotal = *report.find("subtotal");
  Table table = report.fill_table({{"North", Decimal{"100.10"}},
                                   {"South", Blank{}},
                                   {"North", Decimal{"0.20"}},
                                   {"South", Decimal{"49.70"}}});

  std::cout << std::get<Decimal>(table.value(0, subtotal)).digits << '\n';
  Explanation explanation = table.explain(0, subtotal);
  std::cout << explanation.text;
  auto covered = table.covered_rows(0, subtotal, explanation.steps[0]);
  for (size_t row : *covered) std::cout << "covered " << row << '\n';

  std::cout << table.why_blank(3, subtotal)->message << '\n';
}
```
It prints North's subtotal, the rows that it covered, and why South has none.
```text
100.30
subtotal is 100.30
  sum(amount, region) -> 100.30, over 2 rows
covered 0
covered 2
subtotal needs amount in row 2, which is missing
```
Rows and columns are numbered from 0, as in a cause's `rows`, which has one for each cell on its `path`, and a lone row is row 0. Only messages count from 1. A table's time is in proportion to its rows, however many groups there are: 100,000 rows with three totals are filled and read in less than half a second.

## Memory
Formulas and texts may be of any length, but each mention of a text copies it, so a call's memory is limited. The default is 256 MiB.
```cpp
Report small(inputs, formulas, functions, 16 * 1024 * 1024);  // In bytes.
Report trusted(inputs, formulas, functions, Report::no_memory_limit);
```
The limit applies separately to compiling, and to each later call on the report, its rows or its tables, so it doesn't bound the rows that you keep, or several threads together. Copying a result for you may take about as much again. What your functions allocate doesn't count.

A whole table is filled in one call, and what it needs depends on its formulas and its groups. With three inputs, two running sums and a group for each row, 160,000 rows fit in the default limit, and 170,000 don't. With only 100 groups, about 220,000 fit.

A `Row` that you keep takes about 2 KB for the first program's report. For one of ten columns it takes about 3 to 5 KB, depending on the formulas, and long texts add to that.

A call that needs more throws `Stopped`, with a message such as "memory ran out: the limit is 268435456 bytes", and never gives part of an answer. It frees what it held, and the report, its rows and its tables stay usable.

## Stack
**1 MiB of stack is enough for any call and formula,** on a thread or a fiber. The library takes at most half of that, and leaves the rest to your own code, which includes your functions.

Only a thread's own stack is checked. On a thread with too little, a call throws `Stopped`, with "the stack ran out", so long as it had a few KiB left to do that. The library can't measure a fiber's stack, such as one from `makecontext`, so **too little on a fiber kills the process.**

## Misuse
A call that's misused throws `Stopped` too, and the report stays usable. Its message says what's wrong, and counts from 1.

| Misuse | Message |
|-|-|
| A formula isn't UTF-8 | the formula of label isn't UTF-8 |
| The name of an input, a formula or a function isn't | the name of input 2 isn't UTF-8 |
| The name that's given to `find` isn't | the name to find isn't UTF-8 |
| `fill`, on a report that has totals | a report with totals has to fill a table |
| A lone row has the wrong size | a row needs one value for each input |
| A table's row has the wrong size | row 3 needs one value for each input |
| A row is past the last | there's no such row |
| A column is past the last | there's no such column |

## Formulas
A value is a number, text, a condition or a date, and is never converted to another type. A column's type comes from its formula. A formula nests at most 64 levels deep.

| Write | For |
|-|-|
| `price`, `[Unit Price]` | Another column. In brackets, `]]` is `]` |
| `12.50`, `"say ""hi"""`, `true`, `date(2027, 1, 6)` | A value |
| `*` `/`, then `+` `-` | Arithmetic. A date plus or minus whole days is a date, and a date minus a date is days |
| `=` `<>` `<` `<=` `>` `>=`, then `not`, `and`, `or` | Conditions. `==` and `!=` work too |
| `if(condition, value, condition, value, …, otherwise)` | The first value whose condition holds. With no `otherwise`, the result may be missing |
| `coalesce(a, b, …)`, `is_missing(a)` | The first value that isn't missing, and whether one is |
| `round(x, places)`, `abs(x)`, `min(a, b, …)`, `max(a, b, …)` | The usual. `round` takes a half away from zero, and `places` may be negative. `min` and `max` give the first of several equal values |
| `sum(x)`, `count(x)`, `average(x)`, `lowest(x)`, `highest(x)`, `running_sum(x)` | A total of the column `x`, as below |
| `name(a, …)` | One of your functions |

**Names.** Names and keywords ignore case. Names also ignore their outer spaces, and whether an accented letter is one character or two. Case goes by Unicode's default rules, and not by Turkish ones, so `SATIŞ` doesn't find the column `Satış`, nor `il` the column `İl`, and one report can have both `Satış` and `SATIŞ`. By the same rules, `Maße` and `Masse` are one name, so a report can't have both.

**Numbers.** `+`, `-` and `*` are exact, and keep trailing zeros. `/` keeps at least 28 significant digits, and rounds half to even, which is why `1 / 3 * 3` isn't quite 1. So multiply before you divide: `round(100.03 * 6 / 12, 2)` is 50.02, but `round(100.03 / 12 * 6, 2)` loses a cent, and is 50.01. A result that needs more than 1,000 digits is an error, and is never rounded to fit. A product of 33 months of `(1 + 0.05 / 12)` is that long, unless the formula rounds as it goes.

**Commas.** Write `1000`, and not `1,000`. A comma is refused as a syntax mistake if directly before it is a number with no point, other than a lone `0`, and directly after it is a number with exactly three digits before any point. Leave the comma out, or put a space after it if you meant two arguments. Any other comma, as in `1,5` or `0,100`, parts two arguments. Quoted text, names and inputs are unaffected. A point is always a decimal point, so `min(price, 1.000,50)` is the least of `price`, 1.000 and 50.

**Dates.** Write `date(2027, 1, 6)`, and not `2027-01-06`. Three numbers with no points are refused as a syntax mistake if they're joined by two hyphens or two slashes, with no spaces, and the first or the last has four digits, and the other two have one or two each. That includes `12/31/2026`, and `1200/12/30` too, so add spaces if you meant arithmetic. Quoted text and names are unaffected. Other forms, such as `06-01-27` and `2027-01`, are still arithmetic.

**Names that are numbers.** If a column is called `2026`, write `[2026]` for the column, and `02026` for the number. A number is refused as a syntax mistake if putting it in brackets would name another column, whether an input or a formula, even in `date(2026, 1, 6)`. A formula may still use the number that's its own name, so the column `2026` can be `if(year = 2026, amount, 0)`. Other names that read as formulas, such as `1-30`, `-5` or `true`, need brackets too, and aren't caught.

**Blanks.** Whatever needs a blank is blank too. A blank is either *missing* (an input with no value, an `if` with no true condition, or a function with no answer) or an *error* (such as a damaged input, division by zero, or a function that threw). `coalesce` and `is_missing` pass an error on, so `coalesce(discount, 0)` doesn't turn an unreadable discount into 0.

**Branches.** `if`, `and`, `or` and `coalesce` go from left to right, and don't work out what they don't need. A blank on the left of `and` or `or` decides, and makes the result blank, unlike in SQL. So if `days` is missing, `days > 30 or disputed` is missing too, even where `disputed` is true.

## Totals
| Write | For |
|-|-|
| `sum(x)` | The exact sum, with as many places as the number that has most. Only the final answer is held to 1,000 digits |
| `count(x)` | The number of rows where `x`, of any type, isn't missing |
| `average(x)` | `sum(x) / count(x)` |
| `lowest(x)`, `highest(x)` | The least or greatest number, text or date. Of equal numbers, it's the one with most places |
| `running_sum(x)` | What `sum(x)` would be if the table ended at this row |

Further arguments are keys, of any type. `sum(amount, region, year)` covers this row's group: the rows whose keys all equal this row's, as by `=`. With no keys, the group is the table.

Any total may end with `where` and the name of one column of conditions, with no comma before it. It then covers just the rows of its group where that's true, and an explanation counts only those. A row where it's false still gets its group's total, and its `x` may be missing or damaged. If no row is covered, `sum`, `running_sum` and `count` are 0, and the others are missing, as is an `if` with no true condition. `where` ignores case, and a column may still have that name.

| `customer` | `amount` | `late` | `sum(amount, customer where late)` | `average(amount, customer where late)` |
|-|-|-|-|-|
| Ann | 100.10 | true | 149.80 | 74.90 |
| Bo | 50 | false | 0 | Missing: no row met the condition |
| Ann | 0.20 | false | 149.80 | 74.90 |
| Ann | 49.7 | true | 149.80 | 74.90 |

Every argument is a column's name, and so is the condition. So in place of `sum(price * quantity)`, give `price * quantity` a column of its own. That column may use totals too, but each argument is a mention, and can make a circle. If one of your functions has a total's name, the name means your function in that report.

A total is blank because of the first of these that exists, taking rows from the top and keys from the left. It's then missing or an error, as that cell is.
1. A key that's an error in any row, since that row might belong to any group.
2. A key that's missing in this row, which is then in no group.
3. A condition in the group, or a covered row's `x`, that's an error.
4. A condition in the group that's missing, or except for `count`, a covered row's `x` that is.

To count a missing amount as zero, define `known` as `coalesce(amount, 0)`, and write `sum(known)`. To group the rows whose key is missing, define `area` as `coalesce(region, "(none)")`, and write `sum(amount, area)`. A damaged amount, key or condition is still an error.

**`coalesce` around a condition or a total hides any missing value beneath it,** even one in another column or row, and the cell then has no cause to trace. So put it around just the part that may be missing, or test for the case that you mean.

To total the invoices that are known to be old or disputed, define `overdue` like this, and write `sum(amount where overdue)`:
```
coalesce(days > 30, false) or coalesce(disputed, false)
```
`coalesce(days > 30 or disputed, false)` would drop a disputed invoice whose `days` is missing, and so would `coalesce(late, false)` if `late` were that condition.

To show 0 for a customer who has nothing late, write:
```
if(count(late, customer where late) = 0, 0, highest(amount, customer where late))
```
In the table above that's 100.10 for Ann and 0 for Bo, and if one of Ann's late amounts is missing, hers is missing because of that cell. `coalesce(highest(amount, customer where late), 0)` would show 0 for her too.

## What's proved, and what's tested
`stet prove` checks the proofs, and `stet test --scripts` runs the tests, including those in C++ and the two programs above.

[src/meaning.stet](src/meaning.stet) says what a formula means, and [proved.stet](proved.stet) what none may do. The files in [src/specs/](src/specs) do both for totals. The proofs are about calls that return, and they all rest on three jobs that are only tested:
- The first is reading a formula's text, which includes the rules for commas, dates and names that are numbers, and finding the columns that it mentions.
- The second is making just the calls to your functions that a formula asks for, and handing back their answers or failures.
- The third is passing values through the C++ layer.

These things are proved of a whole formula:
- Each cell of a filled row or table holds what its formula means, given the row's other cells, the table's totals and the answers that it was handed. That covers which parts are worked out, and a blank's reason, position and source.
- A branch that isn't taken isn't worked out, so it can't spoil the cell, and asks for none of your functions. A column or a total that it mentions is still worked out on its own, and takes time and memory.
- If a part that's worked out is an error, so is the cell, and `coalesce` and `is_missing` can't hide it. Without those two, a blank in any part that's worked out makes the cell blank, so it never counts as zero. Here a total is one part, and the cells that it covers aren't parts.

These are proved of the operators and built-in functions, as a formula calls them:
- `+`, `-` and `*` on numbers are exact, and are blank just when the answer needs more than 1,000 digits.
- `/` gives the true quotient, rounded half to even at 28 significant digits or more. It's blank only for a zero divisor or too many digits, and those are errors.
- Comparisons, `abs` and `round` go by every digit, and `round` is blank just for bad places or too many digits. `min` and `max` give the least and the greatest argument, or the first of several that tie.
- A date or a count of days is right to the day, and is given whenever the calendar has one.
- An operator's result has the right type for its operands. Working out a whole formula's type is only tested.

These are proved of a table's totals:
- Two rows are in one group just when their keys are equal, and no row is in a group twice. A row is in none just when blank rule 1 or 2 says so, and its total then blames that key.
- A group's total is what the section on totals says, given the finished table's cells. That covers its value and places, with or without `where`, what it is with no rows, when a sum has too many digits, and the cell that blank rule 3 or 4 blames.
- If no row's total is blank, the subtotals, one for each group, add up exactly to the grand total. Any `where` has to be the same in both. A row with a missing key is in no subtotal, so then they may not add up.
- A total stays right whatever `x` is in a row that `where` leaves out, unless that `x` also changes a key or a condition.
- A blank condition never counts as false or true. It makes its group's total blank, or a running sum from that row down.
- The cell that a blank total blames is in one of its columns, and is really blank for that reason.

These are proved of compiling, and of what goes in and out:
- A report keeps the names and the types that you declared, and a refusal has at least one problem.
- A report's order has each formula once, after every formula that it mentions, so no circle is accepted.
- Every good input of the declared type is accepted. A blank one is missing, and one that's damaged or of another type is an error. That an input of more than 1,000 digits is an error is only tested.
- An input keeps every digit on its way in, and so does a cell's value on its way out.
- A cell has a cause exactly when it's blank. The cause's path follows each blank's source, from row to row, to a cell with no source, and gives that cell's reason and position.

Some things are checked as the library runs. The search for a circle isn't proved, so whenever one is named, the library checks that each of its formulas mentions the next. It also checks indexes, operands' types, a row's size, row and column numbers, that a lone row has no totals, and that names and formulas are UTF-8. A failed check throws `Stopped`, as does a call that runs out of memory, or of a thread's own stack. That frees what the call held, and leaves the `Report` usable.

Besides the three jobs above, these things are only tested:
- Names are looked up as described, and the type check refuses just the formulas that mix up types.
- A refusal names a circle whenever there is one, and a correct report is accepted and never crashes on a row.
- Reordering rows changes no total, and a table's time is in proportion to its rows.
- `has_totals`, `covered_rows`, explanations and their counts of rows are right, and so are the words of messages.
- The memory limit is kept, and 1 MiB of stack is enough.

Thousands of random reports, with every type, operator and built-in function and numbers of up to 1,000 digits, are compared with a plain model in each value, cause, call and step of an explanation. So are thousands of random tables, with every kind of total, with and without conditions, and the rows that each covered. Thousands more reports are spoiled with wrong types or circles, and have to be refused just when a plain check says so. Thousands more go through both the C++ layer and the C interface beneath it, which have to agree in every field of each value, call, step, cause and problem. Each call from C++ is also run out of memory, at each of its allocations in turn. Compiling, filling, reading, tracing and explaining have their memory counted at rising limits, and have to give the whole answer or `Stopped`. The deepest formulas go through every call on fibers, above a guard page, and on threads of rising sizes.
