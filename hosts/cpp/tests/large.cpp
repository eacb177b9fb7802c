// Runs large reports on a thread with a small stack, checks their answers and prints their times.
#include <algorithm>
#include <chrono>
#include <cstdlib>
#include <ctime>
#include <iostream>

#include "check.hpp"
#include "columns.hpp"

using namespace columns;

static Value whole(long number) { return Decimal{std::to_string(number)}; }

static bool many_rows() {
  Function rate{"rate", {}, Type::number, [](const std::vector<Value> &) { return Decimal{"1.0850"}; }};
  Report report({{"price", Type::number}, {"cost", Type::number}, {"due", Type::date}},
                {{"profit", "price - cost"},
                 {"margin", "if(price = 0, 0, round(100 * profit / price, 1))"},
                 {"dollars", "round(price * rate(), 2)"},
                 {"overdue", "max(0, date(2027, 1, 6) - due)"},
                 {"status", "if(overdue > 30 and profit > 0, \"chase\", \"wait\")"}},
                {rate});
  for (long i = 0; i < 1'000'000; i++) {
    Row row = report.fill({Decimal{std::to_string(i + 7) + ".25"}, Decimal{"7.1"}, Date{2026, 12, 1}});
    if (row[3] != Value(Decimal{std::to_string(i) + ".15"}) || row[7] != Value("chase")) return false;
  }
  return true;
}

// Each column needs the next, and the last has the given formula.
static std::vector<Formula> ladder(int count, const std::string &last) {
  std::vector<Formula> formulas;
  for (int i = 0; i < count; i++) {
    formulas.push_back({"c" + std::to_string(i), i + 1 < count ? "1 + c" + std::to_string(i + 1) : last});
  }
  return formulas;
}

static bool many_columns() {
  Report report({{"x", Type::number}}, ladder(100'000, "x"));
  return report.fill({whole(1)})[1] == whole(100'000) &&
         report.fill({Blank{}}).explain(1).cause->path.size() == 100'001;
}

static bool long_circle() {
  try {
    Report({}, ladder(100'000, "c0"));
  } catch (const Refused &refused) {
    return refused.problems[0].circle.size() == 100'000;
  }
  return false;
}

static bool long_formula() {
  Row row = Report({{"x", Type::number}}, {{"sum", "x" + repeat(" + x", 99'999)}}).fill({Decimal{"0.01"}});
  return row[1] == Value(Decimal{"1000.00"}) && row.explain(1).steps.size() == 100'001;
}

// Each of the 64 levels goes through every level of precedence.
static bool deepest_formula() {
  Function one{"one", {Type::boolean}, Type::number, [](const std::vector<Value> &) { return whole(1); }};
  for (std::string name : {"one", "if"}) {
    std::string text = repeat(name + "(false or true and 1 = 0 + 1 * ", 64) + "1" +
                       repeat(name == "if" ? ", 1)" : ")", 64);
    if (Report({}, {{"deep", text}}, {one}).fill({}).explain(0).value != whole(1)) return false;
  }
  return true;
}

static bool longest_numbers() {
  Report report({{"x", Type::number}}, {{"y", "x / 3 * 3"}, {"z", "x * x"}});
  Value nines = Decimal{repeat("9", 1000)};
  for (int i = 0; i < 10'000; i++) {
    Row row = report.fill({nines});
    if (row[1] != nines || row.why_blank(2)->reason != Reason::too_many_digits) return false;
  }
  return true;
}

// The processor's time for the quickest of several tries, so that a busy machine doesn't matter.
static double cost_of(const std::function<void()> &action) {
  std::vector<std::clock_t> times;
  for (int attempt = 0; attempt < 5; attempt++) {
    std::clock_t start = std::clock();
    for (int i = 0; i < 2000; i++) action();
    times.push_back(std::clock() - start);
  }
  return double(std::ranges::min(times));
}

// Each column makes a call, which has no answer.
static Report calling_columns(int count) {
  Function nothing{"nothing", {}, Type::number, [](const std::vector<Value> &) { return Blank{}; }};
  std::vector<Formula> formulas;
  for (int i = 0; i < count; i++) formulas.push_back({"c" + std::to_string(i), "nothing()"});
  return Report({}, formulas, {nothing});
}

static bool last_cell_is_explained_as_quickly_as_first() {
  Report report = calling_columns(100'000);
  Row row = report.fill({});
  size_t first = report.order().front(), last = report.order().back();
  return cost_of([&] { row.explain(last); }) < 10 * cost_of([&] { row.explain(first); });
}

// Asking about a cell costs about the same, whatever else is in its report.
static bool other_columns_cost_nothing() {
  Report small = calling_columns(1), large = calling_columns(100'000);
  Row small_row = small.fill({}), large_row = large.fill({});
  std::function<void(const Report &, const Row &, size_t)> questions[] = {
      [](auto &report, auto &, size_t column) { report.find("c" + std::to_string(column)); },
      [](auto &, auto &row, size_t column) { row[column]; },
      [](auto &, auto &row, size_t column) { row.why_blank(column); },
      [](auto &, auto &row, size_t column) { row.explain(column); },
  };
  for (auto &ask : questions) {
    double alone = cost_of([&] { ask(small, small_row, 0); });
    for (size_t column : {0, 50'000, 99'999}) {
      if (cost_of([&] { ask(large, large_row, column); }) >= 10 * alone) return false;
    }
  }
  return true;
}

// Each amount is 0.01, and each customer has two rows.
static std::vector<std::vector<Value>> purchases(long count) {
  std::vector<std::vector<Value>> rows;
  for (long i = 0; i < count; i++) rows.push_back({Decimal{"0.01"}, whole(1 + i % (count / 2))});
  return rows;
}

static Report totaling(size_t limit = Report::default_memory_limit) {
  return Report({{"amount", Type::number}, {"customer", Type::number}},
                {{"a", "sum(amount, customer)"}, {"b", "amount / sum(amount)"}, {"c", "running_sum(amount)"}}, {},
                limit);
}

static bool large_table() {
  std::clock_t start = std::clock();
  Table table = totaling().fill_table(purchases(100'000));
  for (size_t row = 0; row < table.size(); row++) {
    auto running = std::to_string((row + 1) / 100) + "." + std::to_string(100 + (row + 1) % 100).substr(1);
    Value cells[] = {Decimal{"0.01"}, whole(1 + row % 50'000), Decimal{"0.02"}, Decimal{"0.00001"}, Decimal{running}};
    for (size_t column = 0; column < 5; column++) {
      if (table.value(row, column) != cells[column]) return false;
    }
  }
  return table.value(99'999, 4) == Value(Decimal{"1000.00"}) && std::clock() - start < 10 * CLOCKS_PER_SEC;
}

static bool large_table_in_little_memory() {
  Report report = totaling(1024 * 1024);
  return thrown<Stopped>([&] { report.fill_table(purchases(100'000)); }) &&
         report.fill_table(purchases(2)).value(1, 3) == Value(Decimal{"0.50"});
}

// Asking about a cell costs about the same, however many rows its total covered.
static bool other_rows_cost_nothing() {
  auto cost_in = [](long count) {
    auto rows = purchases(count);
    size_t last = rows.size() - 1;
    rows[last][0] = Blank{};
    Table table = totaling().fill_table(rows);
    Step step = table.explain(last - 1, 2).steps.at(0);
    return cost_of([&] {
      table.explain(last - 1, 4);
      table.why_blank(0, 3);
      table.covered_rows(last - 1, 2, step);
    });
  };
  return cost_in(100'000) < 10 * cost_in(4);
}

// Every other row is late, so each even customer has two late rows, and each odd one has none.
static Table late_totals(long count) {
  auto rows = purchases(count);
  for (long i = 0; i < count; i++) rows[i].emplace_back(i % 2 == 1);
  return Report({{"amount", Type::number}, {"customer", Type::number}, {"late", Type::boolean}},
                {{"a", "sum(amount, customer where late)"},
                 {"b", "average(amount where late)"},
                 {"c", "running_sum(customer where late)"}})
      .fill_table(rows);
}

static bool large_table_with_conditions() {
  std::clock_t start = std::clock();
  Table table = late_totals(100'000);
  long running = 0;
  for (size_t row = 0; row < table.size(); row++) {
    if (row % 2) running += 1 + row % 50'000;
    if (table.value(row, 3) != Value(Decimal{row % 2 ? "0.02" : "0"}) ||
        table.value(row, 4) != Value(Decimal{"0.01"}) || table.value(row, 5) != whole(running)) {
      return false;
    }
  }
  return std::clock() - start < 10 * CLOCKS_PER_SEC;
}

// An explanation doesn't go through the group to count the rows that met its condition.
static bool other_conditions_cost_nothing() {
  auto cost_in = [](long count) {
    Table table = late_totals(count);
    return cost_of([&] {
      for (size_t column : {3, 4, 5}) table.explain(table.size() - 1, column);
    });
  };
  return cost_in(100'000) < 10 * cost_in(4);
}

static void timed(const char *name, bool (*is_right)()) {
  auto start = std::chrono::steady_clock::now();
  if (!is_right()) {
    std::cerr << name << ": failed\n";
    std::exit(1);
  }
  std::cout << name << ": " << std::chrono::duration<double>(std::chrono::steady_clock::now() - start).count()
            << " s" << std::endl;
}

static void run_all() {
  timed("a million rows of five formulas", many_rows);
  timed("100,000 columns", many_columns);
  timed("a circle of 100,000 columns", long_circle);
  timed("a sum of 100,000 terms", long_formula);
  timed("the deepest formula", deepest_formula);
  timed("10,000 rows of the longest numbers", longest_numbers);
  timed("questions about one of 100,000 columns", other_columns_cost_nothing);
  timed("the last of 100,000 calls", last_cell_is_explained_as_quickly_as_first);
  timed("a table of 100,000 rows and 50,000 groups", large_table);
  timed("that table in 1 MiB", large_table_in_little_memory);
  timed("questions about one of 100,000 rows", other_rows_cost_nothing);
  timed("a table of 100,000 rows whose totals have conditions", large_table_with_conditions);
  timed("questions about one of those rows", other_conditions_cost_nothing);
}

int main() { run_on_thread(enough_stack, run_all); }
