// Puts the C++ interface over the library's generated C one.
//
// A call lends its arguments to the library, checks them for misuse, runs with a heap of its own, and copies out
// the result. Lending comes before checking, so that a call with no room for its arguments says that memory ran
// out, whatever else is wrong with them. NOTES.md makes that a rule.
#include "columns.hpp"

#include <exception>

#include "columns.h"

namespace columns {
namespace {

static_assert(int(Type::number) == columns_Type_number);
static_assert(int(Type::text) == columns_Type_text);
static_assert(int(Type::boolean) == columns_Type_boolean);
static_assert(int(Type::date) == columns_Type_date);
static_assert(int(ProblemKind::bad_name) == columns_ProblemKind_bad_name);
static_assert(int(ProblemKind::bad_syntax) == columns_ProblemKind_bad_syntax);
static_assert(int(ProblemKind::unknown_name) == columns_ProblemKind_unknown_name);
static_assert(int(ProblemKind::circle) == columns_ProblemKind_circle);
static_assert(int(ProblemKind::wrong_type) == columns_ProblemKind_wrong_type);
static_assert(int(Reason::missing_input) == columns_Reason_missing_input);
static_assert(int(Reason::no_condition_held) == columns_Reason_no_condition_held);
static_assert(int(Reason::no_answer) == columns_Reason_no_answer);
static_assert(int(Reason::bad_input) == columns_Reason_bad_input);
static_assert(int(Reason::division_by_zero) == columns_Reason_division_by_zero);
static_assert(int(Reason::too_many_digits) == columns_Reason_too_many_digits);
static_assert(int(Reason::bad_argument) == columns_Reason_bad_argument);
static_assert(int(Reason::function_failed) == columns_Reason_function_failed);

// ---- Memory ----

// The memory that one call may take. `left` is what isn't spent on the lists that it's lent.
struct Budget {
  size_t limit, left = limit;

  // This never leaves 0, which a heap would take for no limit.
  void spend(size_t bytes) {
    if (bytes >= left) run_out();
    left -= bytes;
  }

  [[noreturn]] void run_out() const {
    if (limit == Report::no_memory_limit) throw Stopped("memory ran out");
    throw Stopped("memory ran out: the limit is " + std::to_string(limit) + " bytes");
  }
};

// The result of a call, with a heap for all that the call allocates. Nothing else can find the
// memory of a call that's stopped partway.
//
// Only is_utf8, Report_columns, Report_order, Report_has_totals and Table_size are called without one. They
// allocate nothing and can't be stopped, and any list that they give is a view into the report.
template <class T> class Owned {
public:
  // A call that stops jumps out of `call`, so that mustn't hold anything with a destructor.
  template <class Call> Owned(Budget budget, Call call) {
    heap_.limit = budget.left;
    columns_TryStatus status = columns_TRY(&heap_, call(value_));
    if (status == columns_OUT_OF_MEMORY) budget.run_out();
    if (status == columns_OUT_OF_STACK) throw Stopped("the stack ran out");

    // These words cite the library's source, so each misuse is checked before the call, and gets plain ones.
    if (status != columns_RETURNED) throw Stopped(columns_stopped());
  }
  Owned(const Owned &) = delete;

  const T &operator*() const { return value_; }
  const T *operator->() const { return &value_; }

private:
  struct Heap : columns_Heap {
    ~Heap() { columns_free_heap(this); }
  } heap_{};
  T value_;
};

// Makes a call, and returns a copy of its result. The original is freed with the call's heap.
template <class Call, class Copy> auto copy_result(Budget budget, Call call, Copy copy) {
  return copy(*Owned<decltype(call())>(budget, [&](auto &result) { result = call(); }));
}

// ---- From the library to C++ ----

template <class List, class Convert> auto copy_list(const List &list, Convert convert) {
  std::vector<decltype(convert(*list.data))> items;
  items.reserve(list.size);
  for (size_t i = 0; i < list.size; i++) items.push_back(convert(list.data[i]));
  return items;
}

std::string copy_text(const columns_Text &text) { return {text.data, text.data + text.size}; }
std::string copy_bytes(const columns_U8List &bytes) { return {bytes.data, bytes.data + bytes.size}; }
size_t copy_index(int64_t index) { return size_t(index); }
Span copy_span(columns_Span span) { return {size_t(span.start), size_t(span.end)}; }

Value copy_value(const columns_Value &value) {
  switch (value.kind) {
  case columns_Value_number: return Decimal{copy_bytes(value.number)};
  case columns_Value_text: return copy_bytes(value.text);
  case columns_Value_boolean: return value.boolean;
  case columns_Value_date: return Date{int(value.date.year), int(value.date.month), int(value.date.day)};
  default: return Blank{};
  }
}

Problem copy_problem(const columns_Problem &problem) {
  return {ProblemKind(problem.kind), copy_text(problem.name), copy_span(problem.span),
          copy_text(problem.message), copy_list(problem.circle, copy_text)};
}

std::optional<Cause> copy_cause(const columns_CauseOrNone &found) {
  if (!found.is_some) return std::nullopt;
  auto &cause = found.value;
  return Cause{Reason(cause.reason), copy_list(cause.path, copy_index), copy_span(cause.span),
               copy_text(cause.message), copy_list(cause.rows, copy_index)};
}

std::optional<size_t> copy_found_index(columns_IntOrNone found) {
  return found.is_some ? std::optional(copy_index(found.value)) : std::nullopt;
}

std::optional<std::vector<size_t>> copy_found_indexes(const columns_IntListOrNone &found) {
  return found.is_some ? std::optional(copy_list(found.value, copy_index)) : std::nullopt;
}

Step copy_step(const columns_Step &step) {
  auto value = step.value.is_some ? std::optional(copy_value(step.value.value)) : std::nullopt;
  return {size_t(step.depth), copy_span(step.span), copy_text(step.text), value, copy_found_index(step.column)};
}

Explanation copy_explanation(const columns_Explanation &explanation) {
  return {copy_value(explanation.value), copy_list(explanation.steps, copy_step), copy_cause(explanation.cause),
          copy_text(explanation.text)};
}

// ---- From C++ to the library ----

template <class Item, class Convert> auto lend_list(const std::vector<Item> &items, Budget &budget, Convert convert) {
  using Lent = decltype(convert(items[0]));
  budget.spend(items.size() * sizeof(Lent));
  std::vector<Lent> lent;
  lent.reserve(items.size());
  for (auto &item : items) lent.push_back(convert(item));
  return lent;
}

// A capacity of 0 tells the library that the memory is ours, and that it may only read it.
columns_Text lend_text(const std::string &text) { return {text.data(), text.size(), 0}; }
columns_U8List lend_bytes(std::string_view text) {
  return {reinterpret_cast<uint8_t *>(const_cast<char *>(text.data())), text.size(), 0};
}

columns_Value lend_value(const Value &value) {
  columns_Value lent{};
  lent.kind = columns_Value_blank;
  if (auto *number = std::get_if<Decimal>(&value)) {
    lent.kind = columns_Value_number;
    lent.number = lend_bytes(number->digits);
  } else if (auto *text = std::get_if<std::string>(&value)) {
    lent.kind = columns_Value_text;
    lent.text = lend_bytes(*text);
  } else if (auto *truth = std::get_if<bool>(&value)) {
    lent.kind = columns_Value_boolean;
    lent.boolean = *truth;
  } else if (auto *date = std::get_if<Date>(&value)) {
    lent.kind = columns_Value_date;
    lent.date = {date->year, date->month, date->day};
  }
  return lent;
}

columns_ValueList lend_row(const std::vector<columns_Value> &values) {
  return {const_cast<columns_Value *>(values.data()), values.size(), 0};
}

columns_Input lend_input(const Input &input) { return {lend_text(input.name), columns_Type(input.type)}; }
columns_Formula lend_formula(const Formula &formula) { return {lend_text(formula.name), lend_text(formula.text)}; }

columns_Function lend_function(const Function &function) {
  auto *types = reinterpret_cast<columns_Type *>(const_cast<Type *>(function.parameters.data()));
  return {lend_text(function.name), {types, function.parameters.size(), 0}, columns_Type(function.result)};
}

// Answers the library's calls for one row or table. It keeps the latest answer and the latest exception,
// which the library borrows, since a copy here would be outside the memory limit.
struct Caller {
  const std::vector<Function> &functions;
  Value result{};
  std::exception_ptr failure{};

  static columns_Answer call(void *context, int64_t function, columns_ValueSlice arguments) {
    auto &self = *static_cast<Caller *>(context);
    columns_Answer answer{};
    try {
      self.result = self.functions[size_t(function)].call(copy_list(arguments, copy_value));
      answer.kind = columns_Answer_value;
      answer.value = lend_value(self.result);
      return answer;
    } catch (const std::exception &error) {
      self.failure = std::current_exception();
      answer.failed = lend_bytes(error.what());
    } catch (...) {
      // A thread that's canceled unwinds with no C++ exception, and the process aborts unless it goes on.
      if (!std::current_exception()) throw;
      answer.failed = lend_bytes("it threw an exception");
    }
    answer.kind = columns_Answer_failed;
    return answer;
  }
};

// ---- Compiling ----

bool is_utf8(std::string_view text) { return columns_is_utf8({lend_bytes(text).data, text.size()}); }

template <class Item> void check_names(const std::vector<Item> &items, const std::string &noun) {
  for (size_t i = 0; i < items.size(); i++) {
    if (!is_utf8(items[i].name)) throw Stopped("the name of " + noun + " " + std::to_string(i + 1) + " isn't UTF-8");
  }
}

void check_texts(const std::vector<Formula> &formulas, Budget budget) {
  for (auto &formula : formulas) {
    if (is_utf8(formula.text)) continue;
    budget.spend(2 * formula.name.size());  // A name may be of any length, and the message copies it as it grows.
    throw Stopped("the formula of " + formula.name + " isn't UTF-8");
  }
}

Owned<columns_ReportOrRefusal> compile(const std::vector<Input> &inputs, const std::vector<Formula> &formulas,
                                       const std::vector<Function> &functions, Budget budget) {
  auto lent_inputs = lend_list(inputs, budget, lend_input);
  auto lent_formulas = lend_list(formulas, budget, lend_formula);
  auto lent_functions = lend_list(functions, budget, lend_function);
  check_names(inputs, "input");
  check_names(formulas, "formula");
  check_names(functions, "function");
  check_texts(formulas, budget);
  return Owned<columns_ReportOrRefusal>(budget, [&](auto &result) {
    result = columns_Report_compile({lent_inputs.data(), lent_inputs.size()},
                                    {lent_formulas.data(), lent_formulas.size()},
                                    {lent_functions.data(), lent_functions.size()});
  });
}

// A report that was accepted. Its rows and tables share it, so that they can outlive the Report.
struct Compiled {
  Compiled(const std::vector<Input> &inputs, const std::vector<Formula> &formulas,
           const std::vector<Function> &functions, size_t memory_limit)
      : result(compile(inputs, formulas, functions, Budget{memory_limit})), input_count(inputs.size()),
        functions(functions), memory_limit(memory_limit) {
    if (result->kind != columns_ReportOrRefusal_ok) throw Refused(copy_list(result->failed.problems, copy_problem));
  }

  const columns_Report *report() const { return &result->ok; }

  // Each call starts with the whole limit.
  Budget new_budget() const { return Budget{memory_limit}; }

  Owned<columns_ReportOrRefusal> result;
  size_t input_count;
  std::vector<Function> functions;
  size_t memory_limit;
};

// ---- Rows and tables ----

// The library's calls for a lone row, put as they are for a table. It's row 0 of a table that has no others.
struct RowCalls {
  using Inputs = columns_ValueSlice;
  using Cells = columns_Row;

  static constexpr auto fill = columns_Report_fill;
  static int64_t size(const Cells *) { return 1; }
  static auto value(const Cells *cells, int64_t, int64_t column) { return columns_Row_value(cells, column); }
  static auto why_blank(const columns_Report *report, const Cells *cells, int64_t, int64_t column) {
    return columns_Report_why_blank(report, cells, column);
  }
  static auto explain(const columns_Report *report, const Cells *cells, int64_t, int64_t column) {
    return columns_Report_explain(report, cells, column);
  }
};

struct TableCalls {
  using Inputs = columns_ValueListSlice;
  using Cells = columns_Table;

  static constexpr auto fill = columns_Report_fill_table;
  static constexpr auto size = columns_Table_size;
  static constexpr auto value = columns_Table_value;
  static constexpr auto why_blank = columns_Report_why_blank_in;
  static constexpr auto explain = columns_Report_explain_in;
};

// A row or a table, with the report that filled it in.
template <class Calls> class Filled {
public:
  using Inputs = typename Calls::Inputs;
  using Cells = typename Calls::Cells;

  // `budget` is what lending the inputs has left for filling them in.
  Filled(std::shared_ptr<const Compiled> compiled, Inputs inputs, Budget budget)
      : compiled_(std::move(compiled)), cells_(fill(*compiled_, inputs, budget)) {}

  size_t size() const { return copy_index(Calls::size(cells())); }

  Value value(size_t row, size_t column) const {
    return ask(row, column, [&] { return Calls::value(cells(), int64_t(row), int64_t(column)); }, copy_value);
  }

  std::optional<Cause> why_blank(size_t row, size_t column) const {
    auto call = [&] { return Calls::why_blank(report(), cells(), int64_t(row), int64_t(column)); };
    return ask(row, column, call, copy_cause);
  }

  Explanation explain(size_t row, size_t column) const {
    auto call = [&] { return Calls::explain(report(), cells(), int64_t(row), int64_t(column)); };
    return ask(row, column, call, copy_explanation);
  }

  // This is only for a table.
  std::optional<std::vector<size_t>> covered_rows(size_t row, size_t column, Span step) const {
    columns_Span span{int64_t(step.start), int64_t(step.end)};
    auto call = [&] { return columns_Report_covered_rows(report(), cells(), int64_t(row), int64_t(column), &span); };
    return ask(row, column, call, copy_found_indexes);
  }

private:
  const columns_Report *report() const { return compiled_->report(); }
  const Cells *cells() const { return &*cells_; }

  // Makes a call about one cell, if there is such a cell.
  template <class Call, class Copy> auto ask(size_t row, size_t column, Call call, Copy copy) const {
    if (row >= size()) throw Stopped("there's no such row");
    if (column >= columns_Report_columns(report()).size) throw Stopped("there's no such column");
    return copy_result(compiled_->new_budget(), call, copy);
  }

  static Owned<Cells> fill(const Compiled &compiled, Inputs inputs, Budget budget) {
    Caller caller{compiled.functions};
    return Owned<Cells>(budget, [&](Cells &cells) {
      Calls::fill(compiled.report(), inputs, Caller::call, &caller, &cells);
    });
  }

  std::shared_ptr<const Compiled> compiled_;
  Owned<Cells> cells_;
};

} // namespace

// ---- The interface ----

struct Report::State : Compiled {
  using Compiled::Compiled;
};

struct Row::State : Filled<RowCalls> {
  using Filled::Filled;
};

struct Table::State : Filled<TableCalls> {
  using Filled::Filled;
};

Report::Report(const std::vector<Input> &inputs, const std::vector<Formula> &formulas,
               const std::vector<Function> &functions, size_t memory_limit)
    : state_(std::make_shared<State>(inputs, formulas, functions, memory_limit)) {}

std::vector<Column> Report::columns() const {
  return copy_list(columns_Report_columns(state_->report()), [](const columns_Column &column) {
    return Column{copy_text(column.name), Type(column.value_type)};
  });
}

std::optional<size_t> Report::find(std::string_view name) const {
  if (!is_utf8(name)) throw Stopped("the name to find isn't UTF-8");
  auto call = [&] { return columns_Report_find(state_->report(), {name.data(), name.size()}); };
  return copy_result(state_->new_budget(), call, copy_found_index);
}

std::vector<size_t> Report::order() const { return copy_list(columns_Report_order(state_->report()), copy_index); }

bool Report::has_totals() const { return columns_Report_has_totals(state_->report()); }

Row Report::fill(const std::vector<Value> &inputs) const {
  Budget budget = state_->new_budget();
  auto lent = lend_list(inputs, budget, lend_value);
  if (has_totals()) throw Stopped("a report with totals has to fill a table");
  if (inputs.size() != state_->input_count) throw Stopped("a row needs one value for each input");
  return Row(std::make_shared<Row::State>(state_, RowCalls::Inputs{lent.data(), lent.size()}, budget));
}

Table Report::fill_table(const std::vector<std::vector<Value>> &rows) const {
  Budget budget = state_->new_budget();
  auto values = lend_list(rows, budget, [&](auto &inputs) { return lend_list(inputs, budget, lend_value); });
  auto lent = lend_list(values, budget, lend_row);
  for (size_t i = 0; i < rows.size(); i++) {
    if (rows[i].size() != state_->input_count) {
      throw Stopped("row " + std::to_string(i + 1) + " needs one value for each input");
    }
  }
  return Table(std::make_shared<Table::State>(state_, TableCalls::Inputs{lent.data(), lent.size()}, budget));
}

Value Row::operator[](size_t column) const { return state_->value(0, column); }
std::optional<Cause> Row::why_blank(size_t column) const { return state_->why_blank(0, column); }
Explanation Row::explain(size_t column) const { return state_->explain(0, column); }

size_t Table::size() const { return state_->size(); }
Value Table::value(size_t row, size_t column) const { return state_->value(row, column); }
std::optional<Cause> Table::why_blank(size_t row, size_t column) const { return state_->why_blank(row, column); }
Explanation Table::explain(size_t row, size_t column) const { return state_->explain(row, column); }

std::optional<std::vector<size_t>> Table::covered_rows(size_t row, size_t column, const Step &step) const {
  return state_->covered_rows(row, column, step.span);
}

} // namespace columns
