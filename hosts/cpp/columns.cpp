// Puts the C++ interface over the library's generated C one.
#include "columns.hpp"

#include <exception>

#include "columns.h"

namespace columns {
namespace {

static_assert(int(Type::number) == columns_Type_number);
static_assert(int(Type::text) == columns_Type_text);
static_assert(int(Type::boolean) == columns_Type_boolean);
static_assert(int(Type::date) == columns_Type_date);
static_assert(int(ProblemKind::bad_name) == columns_ProblemKind_bad_name);
static_assert(int(ProblemKind::bad_syntax) == columns_ProblemKind_bad_syntax);
static_assert(int(ProblemKind::unknown_name) == columns_ProblemKind_unknown_name);
static_assert(int(ProblemKind::circle) == columns_ProblemKind_circle);
static_assert(int(ProblemKind::wrong_type) == columns_ProblemKind_wrong_type);
static_assert(int(Reason::missing_input) == columns_Reason_missing_input);
static_assert(int(Reason::no_condition_held) == columns_Reason_no_condition_held);
static_assert(int(Reason::no_answer) == columns_Reason_no_answer);
static_assert(int(Reason::bad_input) == columns_Reason_bad_input);
static_assert(int(Reason::division_by_zero) == columns_Reason_division_by_zero);
static_assert(int(Reason::too_many_digits) == columns_Reason_too_many_digits);
static_assert(int(Reason::bad_argument) == columns_Reason_bad_argument);
static_assert(int(Reason::function_failed) == columns_Reason_function_failed);

// The memory that one call may take. `left` is what isn't spent on the lists that it's lent.
struct Budget {
  size_t limit, left = limit;

  // This never leaves 0, which a heap would take for no limit.
  void spend(size_t bytes) {
    if (bytes >= left) run_out();
    left -= bytes;
  }

  [[noreturn]] void run_out() const {
    if (limit == Report::no_memory_limit) throw Stopped("memory ran out");
    throw Stopped("memory ran out: the limit is " + std::to_string(limit) + " bytes");
  }
};

// The result of a call, with a heap for all that the call allocates. Nothing else can find the
// memory of a call that's stopped partway.
template <class T> class Owned {
public:
  // A call that stops jumps out of `call`, so that mustn't hold anything with a destructor.
  template <class Call> Owned(Budget budget, Call call) {
    heap_.limit = budget.left;
    columns_TryStatus status = columns_TRY(&heap_, call(value_));
    if (status == columns_OUT_OF_MEMORY) budget.run_out();
    if (status == columns_OUT_OF_STACK) throw Stopped("the stack ran out");

    // These words cite the library's source, so each misuse is checked before the call, and gets plain ones.
    if (status != columns_RETURNED) throw Stopped(columns_stopped());
  }
  Owned(const Owned &) = delete;

  const T &operator*() const { return value_; }
  const T *operator->() const { return &value_; }

private:
  struct Heap : columns_Heap {
    ~Heap() { columns_free_heap(this); }
  } heap_{};
  T value_;
};

template <class List, class Convert> auto copy_list(const List &list, Convert convert) {
  std::vector<decltype(convert(*list.data))> items;
  items.reserve(list.size);
  for (size_t i = 0; i < list.size; i++) items.push_back(convert(list.data[i]));
  return items;
}

std::string copy_text(const columns_Text &text) { return {text.data, text.data + text.size}; }
std::string copy_bytes(const columns_U8List &bytes) { return {bytes.data, bytes.data + bytes.size}; }
size_t copy_index(int64_t index) { return size_t(index); }
Span copy_span(columns_Span span) { return {size_t(span.start), size_t(span.end)}; }

Value copy_value(const columns_Value &value) {
  switch (value.kind) {
  case columns_Value_number: return Decimal{copy_bytes(value.number)};
  case columns_Value_text: return copy_bytes(value.text);
  case columns_Value_boolean: return value.boolean;
  case columns_Value_date: return Date{int(value.date.year), int(value.date.month), int(value.date.day)};
  default: return Blank{};
  }
}

Problem copy_problem(const columns_Problem &problem) {
  return {ProblemKind(problem.kind), copy_text(problem.name), copy_span(problem.span),
          copy_text(problem.message), copy_list(problem.circle, copy_text)};
}

std::optional<Cause> copy_cause(const columns_CauseOrNone &found) {
  if (!found.is_some) return std::nullopt;
  auto &cause = found.value;
  return Cause{Reason(cause.reason), copy_list(cause.path, copy_index), copy_span(cause.span),
               copy_text(cause.message), copy_list(cause.rows, copy_index)};
}

std::optional<size_t> copy_found_index(columns_IntOrNone found) {
  return found.is_some ? std::optional(copy_index(found.value)) : std::nullopt;
}

Step copy_step(const columns_Step &step) {
  auto value = step.value.is_some ? std::optional(copy_value(step.value.value)) : std::nullopt;
  return {size_t(step.depth), copy_span(step.span), copy_text(step.text), value, copy_found_index(step.column)};
}

Explanation copy_explanation(const columns_Explanation &explanation) {
  return {copy_value(explanation.value), copy_list(explanation.steps, copy_step), copy_cause(explanation.cause),
          copy_text(explanation.text)};
}

template <class Item, class Convert> auto lend_list(const std::vector<Item> &items, Budget &budget, Convert convert) {
  using Lent = decltype(convert(items[0]));
  budget.spend(items.size() * sizeof(Lent));
  std::vector<Lent> lent;
  lent.reserve(items.size());
  for (auto &item : items) lent.push_back(convert(item));
  return lent;
}

// A capacity of 0 tells the library that the memory is ours, and that it may only read it.
columns_Text lend_text(const std::string &text) { return {text.data(), text.size(), 0}; }
columns_U8List lend_bytes(std::string_view text) {
  return {reinterpret_cast<uint8_t *>(const_cast<char *>(text.data())), text.size(), 0};
}

columns_Value lend_value(const Value &value) {
  columns_Value lent{};
  lent.kind = columns_Value_blank;
  if (auto *number = std::get_if<Decimal>(&value)) {
    lent.kind = columns_Value_number;
    lent.number = lend_bytes(number->digits);
  } else if (auto *text = std::get_if<std::string>(&value)) {
    lent.kind = columns_Value_text;
    lent.text = lend_bytes(*text);
  } else if (auto *truth = std::get_if<bool>(&value)) {
    lent.kind = columns_Value_boolean;
    lent.boolean = *truth;
  } else if (auto *date = std::get_if<Date>(&value)) {
    lent.kind = columns_Value_date;
    lent.date = {date->year, date->month, date->day};
  }
  return lent;
}

columns_ValueList lend_row(const std::vector<columns_Value> &values) {
  return {const_cast<columns_Value *>(values.data()), values.size(), 0};
}

columns_Input lend_input(const Input &input) { return {lend_text(input.name), columns_Type(input.type)}; }
columns_Formula lend_formula(const Formula &formula) { return {lend_text(formula.name), lend_text(formula.text)}; }

columns_Function lend_function(const Function &function) {
  auto *types = reinterpret_cast<columns_Type *>(const_cast<Type *>(function.parameters.data()));
  return {lend_text(function.name), {types, function.parameters.size(), 0}, columns_Type(function.result)};
}

// Answers the library's calls for one row or table. It keeps the latest answer and the latest exception,
// which the library borrows, since a copy here would be outside the memory limit.
struct Caller {
  const std::vector<Function> &functions;
  Value result{};
  std::exception_ptr failure{};

  static columns_Answer call(void *context, int64_t function, columns_ValueSlice arguments) {
    auto &self = *static_cast<Caller *>(context);
    columns_Answer answer{};
    try {
      self.result = self.functions[size_t(function)].call(copy_list(arguments, copy_value));
      answer.kind = columns_Answer_value;
      answer.value = lend_value(self.result);
      return answer;
    } catch (const std::exception &error) {
      self.failure = std::current_exception();
      answer.failed = lend_bytes(error.what());
    } catch (...) {
      // A thread that's canceled unwinds with no C++ exception, and the process aborts unless it goes on.
      if (!std::current_exception()) throw;
      answer.failed = lend_bytes("it threw an exception");
    }
    answer.kind = columns_Answer_failed;
    return answer;
  }
};

bool is_utf8(std::string_view text) { return columns_is_utf8({lend_bytes(text).data, text.size()}); }

template <class Item> void check_names(const std::vector<Item> &items, const std::string &noun) {
  for (size_t i = 0; i < items.size(); i++) {
    if (!is_utf8(items[i].name)) throw Stopped("the name of " + noun + " " + std::to_string(i + 1) + " isn't UTF-8");
  }
}

void check_texts(const std::vector<Formula> &formulas, Budget budget) {
  for (auto &formula : formulas) {
    if (is_utf8(formula.text)) continue;
    budget.spend(2 * formula.name.size());  // A name may be of any length, and the message copies it as it grows.
    throw Stopped("the formula of " + formula.name + " isn't UTF-8");
  }
}

using Compiled = Owned<columns_ReportOrRefusal>;

Compiled compile(const std::vector<Input> &inputs, const std::vector<Formula> &formulas,
                 const std::vector<Function> &functions, Budget budget) {
  auto lent_inputs = lend_list(inputs, budget, lend_input);
  auto lent_formulas = lend_list(formulas, budget, lend_formula);
  auto lent_functions = lend_list(functions, budget, lend_function);
  check_names(inputs, "input");
  check_names(formulas, "formula");
  check_names(functions, "function");
  check_texts(formulas, budget);
  return Compiled(budget, [&](auto &result) {
    result = columns_Report_compile({lent_inputs.data(), lent_inputs.size()},
                                    {lent_formulas.data(), lent_formulas.size()},
                                    {lent_functions.data(), lent_functions.size()});
  });
}

// A row or a table, with the report that filled it in.
template <class T> struct Filled {
  template <class Fill>
  Filled(std::shared_ptr<const Compiled> compiled, Budget filling, Fill fill)
      : compiled(std::move(compiled)), cells(filling, fill), budget{filling.limit} {}

  const columns_Report *report() const { return &(*compiled)->ok; }

  void check_column(size_t column) const {
    if (column >= columns_Report_columns(report()).size) throw Stopped("there's no such column");
  }

  std::shared_ptr<const Compiled> compiled;
  Owned<T> cells;
  Budget budget;
};

} // namespace

struct Report::State {
  State(const std::vector<Input> &inputs, const std::vector<Formula> &formulas, const std::vector<Function> &functions,
        Budget budget)
      : compiled(compile(inputs, formulas, functions, budget)), input_count(inputs.size()), functions(functions),
        budget(budget) {
    if (compiled->kind != columns_ReportOrRefusal_ok) throw Refused(copy_list(compiled->failed.problems, copy_problem));
  }

  const columns_Report *report() const { return &compiled->ok; }

  Compiled compiled;
  size_t input_count;
  std::vector<Function> functions;
  Budget budget;  // Each call starts with a copy.
};

struct Row::State : Filled<columns_Row> {
  using Filled::Filled;
};

struct Table::State : Filled<columns_Table> {
  using Filled::Filled;

  size_t size() const { return copy_index(columns_Table_size(&*cells)); }

  void check_cell(size_t row, size_t column) const {
    if (row >= size()) throw Stopped("there's no such row");
    check_column(column);
  }
};

Report::Report(const std::vector<Input> &inputs, const std::vector<Formula> &formulas,
               const std::vector<Function> &functions, size_t memory_limit)
    : state_(std::make_shared<State>(inputs, formulas, functions, Budget{memory_limit})) {}

std::vector<Column> Report::columns() const {
  return copy_list(columns_Report_columns(state_->report()), [](const columns_Column &column) {
    return Column{copy_text(column.name), Type(column.value_type)};
  });
}

std::optional<size_t> Report::find(std::string_view name) const {
  if (!is_utf8(name)) throw Stopped("the name to find isn't UTF-8");
  return copy_found_index(*Owned<columns_IntOrNone>(state_->budget, [&](auto &found) {
    found = columns_Report_find(state_->report(), {name.data(), name.size()});
  }));
}

std::vector<size_t> Report::order() const { return copy_list(columns_Report_order(state_->report()), copy_index); }

bool Report::has_totals() const { return columns_Report_has_totals(state_->report()); }

Row Report::fill(const std::vector<Value> &inputs) const {
  Budget budget = state_->budget;
  auto lent = lend_list(inputs, budget, lend_value);
  if (has_totals()) throw Stopped("a report with totals has to fill a table");
  if (inputs.size() != state_->input_count) throw Stopped("a row needs one value for each input");

  Caller caller{state_->functions};
  std::shared_ptr<const Compiled> compiled(state_, &state_->compiled);
  return Row(std::make_shared<Row::State>(std::move(compiled), budget, [&](auto &row) {
    columns_Report_fill(state_->report(), {lent.data(), lent.size()}, Caller::call, &caller, &row);
  }));
}

Table Report::fill_table(const std::vector<std::vector<Value>> &rows) const {
  Budget budget = state_->budget;
  auto values = lend_list(rows, budget, [&](auto &inputs) { return lend_list(inputs, budget, lend_value); });
  auto lent = lend_list(values, budget, lend_row);
  for (size_t i = 0; i < rows.size(); i++) {
    if (rows[i].size() != state_->input_count) {
      throw Stopped("row " + std::to_string(i + 1) + " needs one value for each input");
    }
  }

  Caller caller{state_->functions};
  std::shared_ptr<const Compiled> compiled(state_, &state_->compiled);
  return Table(std::make_shared<Table::State>(std::move(compiled), budget, [&](auto &table) {
    columns_Report_fill_table(state_->report(), {lent.data(), lent.size()}, Caller::call, &caller, &table);
  }));
}

Value Row::operator[](size_t column) const {
  state_->check_column(column);
  return copy_value(*Owned<columns_Value>(state_->budget, [&](auto &value) {
    value = columns_Row_value(&*state_->cells, int64_t(column));
  }));
}

std::optional<Cause> Row::why_blank(size_t column) const {
  state_->check_column(column);
  return copy_cause(*Owned<columns_CauseOrNone>(state_->budget, [&](auto &cause) {
    cause = columns_Report_why_blank(state_->report(), &*state_->cells, int64_t(column));
  }));
}

Explanation Row::explain(size_t column) const {
  state_->check_column(column);
  return copy_explanation(*Owned<columns_Explanation>(state_->budget, [&](auto &explanation) {
    explanation = columns_Report_explain(state_->report(), &*state_->cells, int64_t(column));
  }));
}

size_t Table::size() const { return state_->size(); }

Value Table::value(size_t row, size_t column) const {
  state_->check_cell(row, column);
  return copy_value(*Owned<columns_Value>(state_->budget, [&](auto &value) {
    value = columns_Table_value(&*state_->cells, int64_t(row), int64_t(column));
  }));
}

std::optional<Cause> Table::why_blank(size_t row, size_t column) const {
  state_->check_cell(row, column);
  return copy_cause(*Owned<columns_CauseOrNone>(state_->budget, [&](auto &cause) {
    cause = columns_Report_why_blank_in(state_->report(), &*state_->cells, int64_t(row), int64_t(column));
  }));
}

Explanation Table::explain(size_t row, size_t column) const {
  state_->check_cell(row, column);
  return copy_explanation(*Owned<columns_Explanation>(state_->budget, [&](auto &explanation) {
    explanation = columns_Report_explain_in(state_->report(), &*state_->cells, int64_t(row), int64_t(column));
  }));
}

std::optional<std::vector<size_t>> Table::covered_rows(size_t row, size_t column, const Step &step) const {
  state_->check_cell(row, column);
  columns_Span span{int64_t(step.span.start), int64_t(step.span.end)};
  Owned<columns_IntListOrNone> rows(state_->budget, [&](auto &found) {
    found = columns_Report_covered_rows(state_->report(), &*state_->cells, int64_t(row), int64_t(column), &span);
  });
  return rows->is_some ? std::optional(copy_list(rows->value, copy_index)) : std::nullopt;
}

} // namespace columns
