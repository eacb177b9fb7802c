// Gives random reports to the C++ layer and to the C interface beneath it, and checks that they agree
// in every field. Nothing here is shared with columns.cpp, so that one slip can't change both.
#include <algorithm>
#include <random>
#include <set>

#include "check.hpp"
#include "columns.h"
#include "columns.hpp"

using namespace columns;
using namespace std::literals;

namespace {

// ---- Whether what C++ sees is what the library gave ----

bool agree(size_t ours, int64_t theirs) { return ours == uint64_t(theirs); }
bool agree(Span ours, columns_Span theirs) { return agree(ours.start, theirs.start) && agree(ours.end, theirs.end); }
bool agree(const std::string &ours, columns_Text theirs) { return ours == std::string_view(theirs.data, theirs.size); }

bool agree(const std::string &ours, columns_U8List theirs) {
  return ours == std::string_view(reinterpret_cast<char *>(theirs.data), theirs.size);
}

bool agree(const Value &ours, const columns_Value &theirs) {
  if (auto *number = std::get_if<Decimal>(&ours)) {
    return theirs.kind == columns_Value_number && agree(number->digits, theirs.number);
  }
  if (auto *text = std::get_if<std::string>(&ours)) {
    return theirs.kind == columns_Value_text && agree(*text, theirs.text);
  }
  if (auto *truth = std::get_if<bool>(&ours)) return theirs.kind == columns_Value_boolean && *truth == theirs.boolean;
  if (auto *date = std::get_if<Date>(&ours)) {
    return theirs.kind == columns_Value_date && date->year == theirs.date.year && date->month == theirs.date.month &&
           date->day == theirs.date.day;
  }
  return theirs.kind == columns_Value_blank;
}

template <class Ours, class Theirs> bool agree(const std::vector<Ours> &ours, const Theirs &theirs);
template <class Ours, class Theirs> bool agree(const std::optional<Ours> &ours, const Theirs &theirs);

// These show that the reports reach every kind of problem and of blank.
std::set<ProblemKind> kinds_seen;
std::set<Reason> reasons_seen;

// These show that they reach causes in other rows, and totals of several rows.
int moves_seen, groups_seen;

// The structured bindings stop compiling if a field is added, so that it can't go unchecked.
bool agree(const Column &ours, const columns_Column &theirs) {
  auto &[name, type] = ours;
  return agree(name, theirs.name) && int(type) == theirs.value_type;
}

bool agree(const Problem &ours, const columns_Problem &theirs) {
  auto &[kind, name, span, message, circle] = ours;
  kinds_seen.insert(kind);
  return int(kind) == theirs.kind && agree(name, theirs.name) && agree(span, theirs.span) &&
         agree(message, theirs.message) && agree(circle, theirs.circle);
}

bool agree(const Cause &ours, const columns_Cause &theirs) {
  auto &[reason, path, span, message, rows] = ours;
  reasons_seen.insert(reason);
  moves_seen += rows.front() != rows.back();
  return int(reason) == theirs.reason && agree(path, theirs.path) && agree(span, theirs.span) &&
         agree(message, theirs.message) && agree(rows, theirs.rows);
}

bool agree(const Step &ours, const columns_Step &theirs) {
  auto &[depth, span, text, value, column] = ours;
  return agree(depth, theirs.depth) && agree(span, theirs.span) && agree(text, theirs.text) &&
         agree(value, theirs.value) && agree(column, theirs.column);
}

bool agree(const Explanation &ours, const columns_Explanation &theirs) {
  auto &[value, steps, cause, text] = ours;
  return agree(value, theirs.value) && agree(steps, theirs.steps) && agree(cause, theirs.cause) &&
         agree(text, theirs.text);
}

template <class Ours, class Theirs> bool agree(const std::vector<Ours> &ours, const Theirs &theirs) {
  return std::equal(ours.begin(), ours.end(), theirs.data, theirs.data + theirs.size,
                    [](auto &item, auto &other) { return agree(item, other); });
}

template <class Ours, class Theirs> bool agree(const std::optional<Ours> &ours, const Theirs &theirs) {
  return ours ? theirs.is_some && agree(*ours, theirs.value) : !theirs.is_some;
}

// ---- Drawing values and formulas ----

std::mt19937 generator;
size_t below(size_t count) { return generator() % count; }
template <class T> const T &one_of(const std::vector<T> &choices) { return choices[below(choices.size())]; }

columns_Text c_text(std::string_view text) { return {text.data(), text.size(), 0}; }
columns_U8List c_bytes(std::string_view text) { return {(uint8_t *)text.data(), text.size(), 0}; }

// One value, as each side writes it.
struct Twin {
  Value ours;
  columns_Value theirs;
};

const Twin blank{Blank{}, {.kind = columns_Value_blank, .boolean = false}};
Twin truth(bool holds) { return {holds, {.kind = columns_Value_boolean, .boolean = holds}}; }
Twin text(std::string_view bytes) { return {std::string(bytes), {.kind = columns_Value_text, .text = c_bytes(bytes)}}; }

Twin number(std::string_view digits) {
  return {Decimal{std::string(digits)}, {.kind = columns_Value_number, .number = c_bytes(digits)}};
}

Twin date(int year, int month, int day) {
  return {Date{.year = year, .month = month, .day = day},
          {.kind = columns_Value_date, .date = {.year = year, .month = month, .day = day}}};
}

const std::string nines(1000, '9'), long_text(70'000, 't');

// There's a list for each type, which ends with some that are damaged.
const std::vector<std::vector<Twin>> values{
    {number("0"), number("2"), number("-0.50"), number("+007.10"), number(nines), number(""), number("1\0"sv)},
    {text(""), text("a"), text(" A\n"), text("a\0é"sv), text("12"), text(long_text), text("\xff")},
    {truth(false), truth(true)},
    {date(2027, 1, 6), date(2024, 2, 29), date(0, 1, 1), date(9999, 12, 31), date(65536 + 2027, 1, 6),
     date(2027, 257, 6), date(2027, 1, 262), date(-1, 1, 1)},
};

// A few are blank, or of another type.
const Twin &draw_value(size_t type) { return below(8) ? one_of(values[below(8) ? type : below(4)]) : blank; }

// N, T, B and D stand for a part of each type. Columns and functions are named after their types.
const std::string_view type_letters = "NTBD";
const std::vector<std::vector<std::string>> leaves{
    {"n", "n", "0", "1.50", "f0()"},
    {"t", "\"\"", "\"é\0\"\"\""s},
    {"b", "true", "false"},
    {"[d\0é]"s, "date(2027, 2, 3)"},
};
const std::vector<std::vector<std::string>> forms{
    {"(N + N)", "N * N", "N / N", "round(N, N)", "(D - D)", "if(B, N)", "coalesce(N, N, N)"},
    {"min(T, T)", "if(B, T,\n T)", "coalesce(T, T)", "f1(B)"},
    {"(not B)", "(B or B)", "(B and B)", "(T < T)", "is_missing(N)", "f2(D, T, N, B, N)"},
    {"(D + N)", "max(D, D)", "if(B, D, D)", "f3(T, D)"},
};
const std::vector<std::string> totals{"sum(n, b)",       "running_sum(n)", "count(t, b)",          "average(n)",
                                      "lowest(n, b, t)", "sum(n where b)", "highest(n, t where b)"};
const std::vector<std::vector<columns_Type>> parameters{{}, {2}, {3, 1, 0, 2, 0}, {1, 3}};

// `mentions` has the names of earlier formulas, and any totals, for each type.
std::string draw_formula(size_t type, size_t depth, const std::vector<std::vector<std::string>> &mentions) {
  if (depth == 0) return one_of(!mentions[type].empty() && below(2) ? mentions[type] : leaves[type]);

  std::string formula;
  for (char c : one_of(forms[type])) {
    size_t part = type_letters.find(c);
    formula += part == type_letters.npos ? std::string(1, c) : draw_formula(part, below(depth), mentions);
  }
  return formula;
}

struct Sample {
  std::vector<Input> inputs;
  std::vector<Formula> formulas;
};

// A large one has column numbers and positions that need more than 16 bits.
Sample draw_sample(bool is_large, bool is_spoiled, bool has_totals) {
  Sample sample;
  for (int i = 0; is_large && i < 70'000; i++) sample.inputs.push_back({"unused" + std::to_string(i), Type::boolean});
  sample.inputs.insert(sample.inputs.end(),
                       {{"N", Type::number}, {" t", Type::text}, {"b", Type::boolean}, {"d\0é"s, Type::date}});

  std::vector<std::vector<std::string>> mentions(4);
  if (has_totals) mentions[0] = totals;
  for (int i = 0; i < 6; i++) {
    size_t type = below(4);
    std::string name = "C" + std::to_string(i), formula = draw_formula(type, below(4), mentions);
    mentions[type].push_back(name);
    if (is_spoiled && below(2)) formula += one_of<std::string>({" +", " + x", " + true", " = c0", " = c4", " = c5"});
    if (is_spoiled && below(30) == 0) name = one_of<std::string>({"", "n"});
    sample.formulas.push_back({name, std::string(is_large ? 70'000 : below(2), ' ') + formula});
  }
  std::ranges::shuffle(sample.formulas, generator);
  return sample;
}

// ---- Comparing the two sides ----

// A call that the C++ side got, and its answer. The C side then has to get the same call.
struct Call {
  size_t function;
  std::vector<Value> arguments;
  columns_Answer answer;
};

std::vector<Call> calls;
size_t calls_repeated;

Value answer_call(size_t function, const std::vector<Value> &arguments) {
  if (below(8)) {
    auto &value = draw_value(function);
    calls.push_back({function, arguments, {.kind = columns_Answer_value, .value = value.theirs}});
    return value.ours;
  }

  // The first is what's said of an exception that has no message.
  static const std::vector<std::string> messages{"it threw an exception", "", "down\né", "\xff", long_text};
  auto &message = one_of(messages);
  calls.push_back({function, arguments, {.kind = columns_Answer_failed, .failed = c_bytes(message)}});
  if (message == messages[0]) throw 1;
  throw std::logic_error(message);
}

columns_Answer repeat_call(void *, int64_t function, columns_ValueSlice arguments) {
  CHECK(calls_repeated < calls.size());
  auto &call = calls[calls_repeated++];
  CHECK(agree(call.function, function) && agree(call.arguments, arguments));
  return call.answer;
}

// Makes a call of the C interface, whose result lasts until the heap is freed.
columns_Heap heap;
template <class Action> auto in_c(Action action) {
  decltype(action()) result;
  CHECK(columns_TRY(&heap, result = action()) == columns_RETURNED);
  return result;
}

void draw_row(const Sample &sample, std::vector<Value> &inputs, std::vector<columns_Value> &c_inputs) {
  for (auto &input : sample.inputs) {
    auto &value = draw_value(size_t(input.type));
    inputs.push_back(value.ours);
    c_inputs.push_back(value.theirs);
  }
}

void compare_row(const Sample &sample, const Report &ours, const columns_Report &theirs) {
  std::vector<Value> inputs;
  std::vector<columns_Value> c_inputs;
  draw_row(sample, inputs, c_inputs);

  calls.clear();
  calls_repeated = 0;
  Row row = ours.fill(inputs);
  columns_Row c_row = in_c([&] {
    columns_Row filled;
    columns_Report_fill(&theirs, {c_inputs.data(), c_inputs.size()}, repeat_call, nullptr, &filled);
    return filled;
  });

  // This skips the unused inputs.
  for (size_t column = inputs.size() - 4; column < inputs.size() + sample.formulas.size(); column++) {
    CHECK(agree(row[column], in_c([&] { return columns_Row_value(&c_row, column); })));
    CHECK(agree(row.why_blank(column), in_c([&] { return columns_Report_why_blank(&theirs, &c_row, column); })));
    CHECK(agree(row.explain(column), in_c([&] { return columns_Report_explain(&theirs, &c_row, column); })));
  }
  CHECK(calls_repeated == calls.size());
}

void compare_table(const Sample &sample, const Report &ours, const columns_Report &theirs) {
  size_t size = below(5);
  std::vector<std::vector<Value>> rows(size);
  std::vector<std::vector<columns_Value>> c_values(size);
  std::vector<columns_ValueList> c_rows;
  for (size_t row = 0; row < size; row++) {
    draw_row(sample, rows[row], c_values[row]);
    c_rows.push_back({c_values[row].data(), c_values[row].size(), 0});
  }

  calls.clear();
  calls_repeated = 0;
  Table table = ours.fill_table(rows);
  columns_Table c_table = in_c([&] {
    columns_Table filled;
    columns_Report_fill_table(&theirs, {c_rows.data(), c_rows.size()}, repeat_call, nullptr, &filled);
    return filled;
  });

  CHECK(table.size() == size && calls_repeated == calls.size());
  for (size_t row = 0; row < size; row++) {
    for (size_t column = sample.inputs.size() - 4; column < sample.inputs.size() + sample.formulas.size(); column++) {
      auto cause = in_c([&] { return columns_Report_why_blank_in(&theirs, &c_table, row, column); });
      auto explanation = in_c([&] { return columns_Report_explain_in(&theirs, &c_table, row, column); });
      CHECK(agree(table.value(row, column), in_c([&] { return columns_Table_value(&c_table, row, column); })));
      CHECK(agree(table.why_blank(row, column), cause));
      CHECK(agree(table.explain(row, column), explanation));

      auto steps = table.explain(row, column).steps;
      for (size_t at = 0; at < steps.size(); at++) {
        auto span = explanation.steps.data[at].span;
        auto covered = table.covered_rows(row, column, steps[at]);
        CHECK(agree(covered, in_c([&] { return columns_Report_covered_rows(&theirs, &c_table, row, column, &span); })));
        groups_seen += covered && covered->size() > 1;
      }
    }
  }
}

void compare(const Sample &sample) {
  static const std::string names[] = {"f0", "F1", "f2", "f3"};
  std::vector<Function> functions;
  std::vector<columns_Function> c_functions;
  for (size_t type = 0; type < 4; type++) {
    auto &types = parameters[type];
    functions.push_back({names[type], {}, Type(type), [type](auto &given) { return answer_call(type, given); }});
    for (auto parameter : types) functions.back().parameters.push_back(Type(parameter));
    c_functions.push_back({c_text(names[type]), {(columns_Type *)types.data(), types.size(), 0}, columns_Type(type)});
  }

  std::vector<columns_Input> inputs;
  for (auto &input : sample.inputs) inputs.push_back({c_text(input.name), columns_Type(input.type)});
  std::vector<columns_Formula> formulas;
  for (auto &formula : sample.formulas) formulas.push_back({c_text(formula.name), c_text(formula.text)});
  auto compiled = in_c([&] {
    return columns_Report_compile({inputs.data(), inputs.size()}, {formulas.data(), formulas.size()},
                                  {c_functions.data(), c_functions.size()});
  });

  if (compiled.kind == columns_ReportOrRefusal_failed) {
    auto refused = thrown<Refused>([&] { Report(sample.inputs, sample.formulas, functions); });
    CHECK(refused && agree(refused->problems, compiled.failed.problems));
    CHECK(refused->what() == refused->problems[0].name + ": " + refused->problems[0].message);
    return;
  }

  Report report(sample.inputs, sample.formulas, functions);
  CHECK(agree(report.columns(), columns_Report_columns(&compiled.ok)));
  CHECK(agree(report.order(), columns_Report_order(&compiled.ok)));
  for (auto name : {"n"s, "c3"s, "D\0É"s, "d"s, "f0"s, ""s}) {
    auto found = in_c([&] { return columns_Report_find(&compiled.ok, {name.data(), name.size()}); });
    CHECK(agree(report.find(name), found));
  }
  CHECK(report.has_totals() == columns_Report_has_totals(&compiled.ok));
  for (int row = 0; row < 3 && !report.has_totals(); row++) compare_row(sample, report, compiled.ok);
  compare_table(sample, report, compiled.ok);
}

} // namespace

int main() {
  for (int i = 0; i < 3'000; i++) {
    compare(draw_sample(i % 2'000 < 10, i % 2, i >= 2'000));
    columns_free_heap(&heap);
    heap = {};
  }
  CHECK(kinds_seen.size() == 5 && reasons_seen.size() == 8 && moves_seen > 100 && groups_seen > 100);
  std::cout << "C++ sees what the library worked out\n";
}
