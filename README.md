# Computed report columns
A library for C++ that compiles users' column formulas once, fills in rows with exact decimals, and traces each blank result to its cause. Your program keeps the database and the display.

```cpp
#include <iostream>
#include "columns.hpp"
using namespace columns;

int main() {
  Report report({{"price", Type::number}, {"cost", Type::number}},
                {{"margin", "round(profit / price, 2)"}, {"profit", "price - cost"}});
  size_t margin = *report.find("margin");

  Row row = report.fill({Decimal{"80.00"}, Decimal{"60.10"}});
  std::cout << std::get<Decimal>(row[margin]).digits << '\n';  // 0.25
  std::cout << row.explain(margin).text;                       // Each part, with its value.

  row = report.fill({Decimal{"80.00"}, Blank{}});
  std::cout << row.why_blank(margin)->message << '\n';
  // margin needs profit, which needs cost, which is missing
}
```
`Report`'s constructor throws `Refused` if formulas have mistakes, with each one's column, position and message. Its third argument is your own functions, and its fourth is a memory limit. [columns.hpp](hosts/cpp/columns.hpp) is the whole interface, and [demo.cpp](hosts/cpp/demo.cpp) is a small reporting tool that uses it.

## Building
You need Stet, and gcc or clang with C++20. For your own program, put its files in place of demo.cpp. Ship out/columns.licenses.txt with it.
```sh
stet release columns.stet --lib c -o out
cc -O2 -c out/columns_rt.c -o out/columns_rt.o
c++ -std=c++20 -O2 -Iout -Ihosts/cpp hosts/cpp/demo.cpp hosts/cpp/columns.cpp \
  out/columns_rt.o out/libcolumns.a -pthread -o out/demo
out/demo
out/demo late '[days overdue] > 30 and not paid'   # Adds a column.
out/demo a 'b + 1' b 'a * 2'                       # a: the formulas go in a circle: a -> b -> a
```
test/hosts.sh builds and runs the C++ tests. A row of five formulas takes about 4 µs. Threads can share a `Report`. Give each 1 MiB of stack, or a deeply nested formula may throw `Stopped`. A `Row` that you keep takes about 1 KB, and 100 bytes for each column.

## Memory
Formulas and texts may be of any length, but each mention of a text copies it, so a call's memory is limited. The default is 256 MiB.
```cpp
Report small(inputs, formulas, functions, 16 * 1024 * 1024);  // In bytes.
Report trusted(inputs, formulas, functions, Report::no_memory_limit);
```
The limit applies separately to compiling, and to each later call on the report or its rows, so it doesn't bound the rows that you keep, or several threads together. Copying a result for you may take about as much again. What your functions allocate doesn't count.

A call that needs more throws `Stopped`, with a message such as "memory ran out: the limit is 268435456 bytes", and never gives part of an answer. It frees what it held, and the report and its rows stay usable.

## Formulas
A value is a number, text, a condition or a date, and is never converted to another type. A column's type comes from its formula.

| Write | For |
|-|-|
| `price`, `[Unit Price]` | Another column. Names and keywords ignore case, and `]]` in brackets is `]` |
| `12.50`, `"say ""hi"""`, `true`, `date(2027, 1, 6)` | A value |
| `*` `/`, then `+` `-` | Arithmetic. A date plus or minus whole days is a date, and a date minus a date is days |
| `=` `<>` `<` `<=` `>` `>=`, then `not`, `and`, `or` | Conditions. `==` and `!=` work too |
| `if(condition, value, condition, value, …, otherwise)` | The first value whose condition holds. With no `otherwise`, the result may be missing |
| `coalesce(a, b, …)`, `is_missing(a)` | The first value that isn't missing, and whether one is |
| `round(x, places)`, `abs(x)`, `min(a, b, …)`, `max(a, b, …)` | The usual. `round` takes a half away from zero, and `places` may be negative |
| `name(a, …)` | One of your functions |

**Numbers.** `+`, `-` and `*` are exact, and keep trailing zeros. `/` keeps at least 28 significant digits, and rounds half to even, which is why `1 / 3 * 3` isn't quite 1. So multiply before you divide: `round(100.03 * 6 / 12, 2)` is 50.02, but `round(100.03 / 12 * 6, 2)` loses a cent, and is 50.01. A number has at most 1,000 digits, and a formula nests at most 64 levels deep.

**Commas.** Write `1000`, and not `1,000`. A comma is refused as a syntax mistake if directly before it is a number with no point, other than a lone `0`, and directly after it is a number with exactly three digits before any point. Leave the comma out, or put a space after it if you meant two arguments. Any other comma, as in `1,5` or `0,100`, parts two arguments. Quoted text, names and inputs are unaffected. A point is always a decimal point, so `min(price, 1.000,50)` is the least of `price`, 1.000 and 50.

**Blanks.** Whatever needs a blank is blank too. A blank is either *missing* (an input with no value, an `if` with no true condition, or a function with no answer) or an *error* (such as a damaged input, division by zero, or a function that threw). `coalesce` and `is_missing` pass an error on, so `coalesce(discount, 0)` doesn't turn an unreadable discount into 0.

**Branches.** `if`, `and`, `or` and `coalesce` go from left to right, and don't work out what they don't need.

## What's proved, and what's tested
The proofs start from a formula that's been parsed, end where the C++ layer begins, and are about calls that return. [src/meaning.stet](src/meaning.stet) says what a formula means, and [proved.stet](proved.stet) what none may do.

Proved of a whole formula:
- Each cell of a filled row holds what its formula means, given the row's other cells and some answers from your functions. That covers which parts are worked out, and a blank's reason, position and source. That your functions get just those calls, with those arguments, and that those answers are theirs, is only tested.
- A branch that isn't taken isn't worked out, so it causes no error, and none of those calls is from it.
- If a part that's worked out is an error, so is the cell, and `coalesce` and `is_missing` can't hide it. Without those two, a blank in any part that's worked out makes the cell blank, so it never counts as zero.

Proved of the operators and built-in functions, as a formula calls them:
- `+`, `-` and `*` on numbers are exact, and are blank just when the answer needs more than 1,000 digits.
- `/` gives the true quotient, rounded half to even at 28 significant digits or more. It's blank only for a zero divisor or too many digits, and those are errors.
- Comparisons, `abs` and `round` go by every digit, and `round` is blank just for bad places or too many digits. `min` and `max` give the first argument that no other is beyond.
- A date or a count of days is right to the day, and is given whenever the calendar has one.
- An operator's result has the type that the check gave it.

Proved of compiling, and of what goes in and out:
- A report keeps the names and the types that you declared, and a refusal has at least one problem.
- A report's order has each formula once, after every formula that it mentions, so no circle is accepted.
- An input or an answer that's accepted has its declared type, and keeps every digit, as does a cell's value on its way out. Every good one is accepted, only a blank one is missing, and any other is an error.
- A cell has a cause exactly when it's blank. The cause's path follows each blank's source to a cell with no source, and gives that cell's reason and position.

Checked at run time: that in a circle that's named, each formula mentions the next. The search for it isn't proved, so its answer is checked on every refusal. So are indexes, operands' types, a row's size, column numbers, and that names and formulas are UTF-8. A failed check throws `Stopped`, as does a call that runs out of memory or stack. That frees what the call held, and leaves the `Report` usable.

Only tested: parsing (so the rule for commas) and looking up names, the type check, that a refusal names a circle whenever there is one, that a correct report is accepted and never crashes on a row, explanations, the words of messages, the memory limit, and the C++ layer. Thousands of random reports, with every type, operator and built-in function and numbers of up to 1,000 digits, are compared with a plain model in each value, cause, call and step of an explanation. Thousands more are spoiled with wrong types or circles, and have to be refused just when a plain check says so. Thousands more go through both the C++ layer and the C interface beneath it, which have to agree in every field of each value, call, step, cause and problem. Each call from C++ is also run out of memory, at each of its allocations in turn. Compiling, filling, reading, tracing and explaining have their memory counted at rising limits, and have to give the whole answer or `Stopped`.
