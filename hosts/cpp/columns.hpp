// The C++20 interface to computed report columns. It owns the library's memory, and turns its
// failures into exceptions. All text is UTF-8.
//
// 1 MiB of stack is enough for any call and formula, and leaves half for your own code and functions.
// Only a thread's own stack is checked, and a call needs a few KiB of it even to throw Stopped. Too
// little stack on a fiber kills the process.
#pragma once

#include <cstdint>
#include <functional>
#include <memory>
#include <optional>
#include <stdexcept>
#include <string>
#include <string_view>
#include <utility>
#include <variant>
#include <vector>

namespace columns {

enum class Type : uint8_t { number, text, boolean, date };

struct Blank {
  bool operator==(const Blank &) const = default;
};

// Plain decimal text, such as "-12.50". `==` compares the text, so 1.5 and 1.50 differ.
struct Decimal {
  std::string digits;
  bool operator==(const Decimal &) const = default;
};

struct Date {
  int year, month, day;
  bool operator==(const Date &) const = default;
};

using Value = std::variant<Blank, Decimal, std::string, bool, Date>;

struct Input {
  std::string name;
  Type type;
};

struct Formula {
  std::string name, text;
};

// `call` gets arguments of the declared types, and never a blank. It returns Blank if it has no
// answer. If it throws, the cell is blank with the exception's message as its cause. If its thread is
// canceled, `fill` unwinds too.
struct Function {
  std::string name;
  std::vector<Type> parameters;
  Type result;
  std::function<Value(const std::vector<Value> &)> call;
};

struct Column {
  std::string name;
  Type type;
};

// A part of a formula, in bytes from its start. It doesn't include `end`.
struct Span {
  size_t start, end;
  bool operator==(const Span &) const = default;
};

enum class ProblemKind : uint8_t { bad_name, bad_syntax, unknown_name, circle, wrong_type };

// What's wrong with the column or function called `name`. In a `circle`, each column mentions the
// next, and the last mentions the first.
struct Problem {
  ProblemKind kind;
  std::string name;
  Span span;
  std::string message;
  std::vector<std::string> circle;
};

// The definitions have mistakes. There's at least one problem, and what() gives the first.
struct Refused : std::runtime_error {
  explicit Refused(std::vector<Problem> found)
      : std::runtime_error(found[0].name + ": " + found[0].message), problems(std::move(found)) {}
  std::vector<Problem> problems;
};

// The library stopped a call, because it was misused, or ran out of memory or of a thread's own stack.
// The misuses are a row of the wrong size, a lone row of a report that has totals, a row or column
// that doesn't exist, and a name or formula that isn't UTF-8. The call has freed what it held, and the
// report, its rows and its tables can still be used.
//
// what() says what's wrong in plain words, as in "row 3 needs one value for each input" or "the name of
// input 2 isn't UTF-8". Those numbers count from 1.
struct Stopped : std::runtime_error {
  using std::runtime_error::runtime_error;
};

// The first three mean that a value is missing, and the others are errors.
enum class Reason : uint8_t {
  missing_input,
  no_condition_held,
  no_answer,
  bad_input,
  division_by_zero,
  too_many_digits,
  bad_argument,
  function_failed,
};

// Why a cell is blank. `path` leads from its column, through each blank column that was needed, to
// the one where the blank began, and `rows` has the row of each of those cells. A lone row is row 0.
// `span` is in that last column's formula, and is empty for an input.
struct Cause {
  Reason reason;
  std::vector<size_t> path;
  Span span;
  std::string message;
  std::vector<size_t> rows;
};

// One part of a formula, whose own parts follow it at the next `depth`. It has no `value` if it
// wasn't worked out. If it's a mention, `column` is the cell to explain next. A total has no parts.
struct Step {
  size_t depth;
  Span span;
  std::string text;
  std::optional<Value> value;
  std::optional<size_t> column;
};

// `steps` begins with the whole formula, and leaves out the literals that were used. It's empty for
// an input. `text` says all of this in lines that a person can read.
struct Explanation {
  Value value;
  std::vector<Step> steps;
  std::optional<Cause> cause;
  std::string text;
};

// A row that's been filled in. Its columns are numbered as its Report's are. It's cheap to copy, and
// may outlive the Report.
class Row {
public:
  Value operator[](size_t column) const;

  // Gives nothing if the cell has a value.
  std::optional<Cause> why_blank(size_t column) const;

  // Shows how the cell got its value. It doesn't call your functions again.
  Explanation explain(size_t column) const;

private:
  friend class Report;
  struct State;
  explicit Row(std::shared_ptr<const State> state) : state_(std::move(state)) {}

  std::shared_ptr<const State> state_;
};

// Rows that were filled in together. They're numbered from 0, in the order given. A Table is cheap to
// copy, threads can share one, and it may outlive the Report.
class Table {
public:
  // The number of rows.
  size_t size() const;

  // These are as for a Row.
  Value value(size_t row, size_t column) const;
  std::optional<Cause> why_blank(size_t row, size_t column) const;
  Explanation explain(size_t row, size_t column) const;

  // The rows that a total covered, from the top down. `step` is from this cell's explanation. Gives
  // nothing unless it's a total that has a value.
  std::optional<std::vector<size_t>> covered_rows(size_t row, size_t column, const Step &step) const;

private:
  friend class Report;
  struct State;
  explicit Table(std::shared_ptr<const State> state) : state_(std::move(state)) {}

  std::shared_ptr<const State> state_;
};

// A report's columns, compiled. They're numbered from 0, with the inputs first and then the
// formulas, each in the order given. A Report is cheap to copy, and threads can share one if its
// functions allow that.
class Report {
public:
  static constexpr size_t default_memory_limit = 256 * 1024 * 1024;
  static constexpr size_t no_memory_limit = SIZE_MAX;

  // Throws Refused if the definitions have mistakes.
  //
  // `memory_limit` is in bytes. It applies separately to compiling, and to each later call on this
  // report, its rows or its tables, and a call that needs more throws Stopped. Copying a result for you
  // may take about as much again. What your functions allocate doesn't count.
  Report(const std::vector<Input> &inputs, const std::vector<Formula> &formulas,
         const std::vector<Function> &functions = {}, size_t memory_limit = default_memory_limit);

  std::vector<Column> columns() const;

  // The column with this name, whatever its case.
  std::optional<size_t> find(std::string_view name) const;

  // The computed columns, in the order in which they're worked out.
  std::vector<size_t> order() const;

  // Whether any formula has a total. Such a report can only fill a table.
  bool has_totals() const;

  // Takes one value for each input. One that's damaged or of the wrong type makes a blank cell.
  Row fill(const std::vector<Value> &inputs) const;

  // Takes any number of rows, each as `fill` does. This is one call, so they share the memory limit.
  Table fill_table(const std::vector<std::vector<Value>> &rows) const;

private:
  struct State;

  std::shared_ptr<const State> state_;
};

} // namespace columns
