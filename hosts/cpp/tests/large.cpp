// Runs large reports on a thread with a small stack, checks their answers and prints their times.
#include <algorithm>
#include <chrono>
#include <ctime>
#include <iostream>

#include "check.hpp"
#include "columns.hpp"

using namespace columns;

static Value whole(long number) { return Decimal{std::to_string(number)}; }

static void many_rows() {
  Function rate{"rate", {}, Type::number, [](const Values &) { return Decimal{"1.0850"}; }};
  Report report({{"price", Type::number}, {"cost", Type::number}, {"due", Type::date}},
                {{"profit", "price - cost"},
                 {"margin", "if(price = 0, 0, round(100 * profit / price, 1))"},
                 {"dollars", "round(price * rate(), 2)"},
                 {"overdue", "max(0, date(2027, 1, 6) - due)"},
                 {"status", "if(overdue > 30 and profit > 0, \"chase\", \"wait\")"}},
                {rate});
  for (long i = 0; i < 1'000'000; i++) {
    Row row = report.fill({Decimal{std::to_string(i + 7) + ".25"}, Decimal{"7.1"}, Date{2026, 12, 1}});
    CHECK(row[3] == Value(Decimal{std::to_string(i) + ".15"}) && row[7] == Value("chase"));
  }
}

// Each column needs the next, and the last has the given formula.
static std::vector<Formula> ladder(int count, const std::string &last) {
  std::vector<Formula> formulas;
  for (int i = 0; i < count; i++) {
    formulas.push_back({"c" + std::to_string(i), i + 1 < count ? "1 + c" + std::to_string(i + 1) : last});
  }
  return formulas;
}

static void many_columns() {
  Report report({{"x", Type::number}}, ladder(100'000, "x"));
  CHECK(report.fill({whole(1)})[1] == whole(100'000));
  CHECK(report.fill({Blank{}}).explain(1).cause->path.size() == 100'001);
}

static void long_circle() {
  auto refused = thrown<Refused>([] { Report({}, ladder(100'000, "c0")); });
  CHECK(refused && refused->problems[0].circle.size() == 100'000);
}

static void long_formula() {
  Row row = Report({{"x", Type::number}}, {{"sum", "x" + repeat(" + x", 99'999)}}).fill({Decimal{"0.01"}});
  CHECK(row[1] == Value(Decimal{"1000.00"}) && row.explain(1).steps.size() == 100'001);
}

static void deep_formulas() {
  Function one{"one", {Type::boolean}, Type::number, [](const Values &) { return whole(1); }};
  for (auto function : {"one", "if"}) {
    CHECK(Report({}, {{"deep", deepest_formula(function, "1")}}, {one}).fill({}).explain(0).value == whole(1));
  }
}

static void longest_numbers() {
  Report report({{"x", Type::number}}, {{"y", "x / 3 * 3"}, {"z", "x * x"}});
  Value nines = Decimal{repeat("9", 1000)};
  for (int i = 0; i < 10'000; i++) {
    Row row = report.fill({nines});
    CHECK(row[1] == nines && row.why_blank(2)->reason == Reason::too_many_digits);
  }
}

// The processor's time for the quickest of several tries, so that a busy machine doesn't matter.
static double cost_of(const std::function<void()> &action) {
  std::vector<std::clock_t> times;
  for (int attempt = 0; attempt < 5; attempt++) {
    std::clock_t start = std::clock();
    for (int i = 0; i < 2000; i++) action();
    times.push_back(std::clock() - start);
  }
  return double(std::ranges::min(times));
}

// Each column makes a call, which has no answer.
static Report calling_columns(int count) {
  Function nothing{"nothing", {}, Type::number, [](const Values &) { return Blank{}; }};
  std::vector<Formula> formulas;
  for (int i = 0; i < count; i++) formulas.push_back({"c" + std::to_string(i), "nothing()"});
  return Report({}, formulas, {nothing});
}

static void last_cell_is_explained_as_quickly_as_first() {
  Report report = calling_columns(100'000);
  Row row = report.fill({});
  size_t first = report.order().front(), last = report.order().back();
  CHECK(cost_of([&] { row.explain(last); }) < 10 * cost_of([&] { row.explain(first); }));
}

// Asking about a cell costs about the same, whatever else is in its report.
static void other_columns_cost_nothing() {
  Report small = calling_columns(1), large = calling_columns(100'000);
  Row small_row = small.fill({}), large_row = large.fill({});
  std::function<void(const Report &, const Row &, size_t)> questions[] = {
      [](auto &report, auto &, size_t column) { report.find("c" + std::to_string(column)); },
      [](auto &, auto &row, size_t column) { row[column]; },
      [](auto &, auto &row, size_t column) { row.why_blank(column); },
      [](auto &, auto &row, size_t column) { row.explain(column); },
  };
  for (auto &ask : questions) {
    double alone = cost_of([&] { ask(small, small_row, 0); });
    for (size_t column : {0, 50'000, 99'999}) CHECK(cost_of([&] { ask(large, large_row, column); }) < 10 * alone);
  }
}

// Each amount is 0.01, and each customer has two rows.
static std::vector<Values> purchases(long count) {
  std::vector<Values> rows;
  for (long i = 0; i < count; i++) rows.push_back({Decimal{"0.01"}, whole(1 + i % (count / 2))});
  return rows;
}

static Report totaling(size_t limit = Report::default_memory_limit) {
  return Report({{"amount", Type::number}, {"customer", Type::number}},
                {{"a", "sum(amount, customer)"}, {"b", "amount / sum(amount)"}, {"c", "running_sum(amount)"}}, {},
                limit);
}

static void large_table() {
  std::clock_t start = std::clock();
  Table table = totaling().fill_table(purchases(100'000));
  for (size_t row = 0; row < table.size(); row++) {
    auto running = std::to_string((row + 1) / 100) + "." + std::to_string(100 + (row + 1) % 100).substr(1);
    Value cells[] = {Decimal{"0.01"}, whole(1 + row % 50'000), Decimal{"0.02"}, Decimal{"0.00001"}, Decimal{running}};
    for (size_t column = 0; column < 5; column++) CHECK(table.value(row, column) == cells[column]);
  }
  CHECK(table.value(99'999, 4) == Value(Decimal{"1000.00"}));
  CHECK(std::clock() - start < 10 * CLOCKS_PER_SEC);
}

static void large_table_in_little_memory() {
  Report report = totaling(1024 * 1024);
  CHECK(why_stopped([&] { report.fill_table(purchases(100'000)); }) == "memory ran out: the limit is 1048576 bytes");
  CHECK(report.fill_table(purchases(2)).value(1, 3) == Value(Decimal{"0.50"}));
}

// Asking about a cell costs about the same, however many rows its total covered.
static void other_rows_cost_nothing() {
  auto cost_in = [](long count) {
    auto rows = purchases(count);
    size_t last = rows.size() - 1;
    rows[last][0] = Blank{};
    Table table = totaling().fill_table(rows);
    Step step = table.explain(last - 1, 2).steps.at(0);
    return cost_of([&] {
      table.explain(last - 1, 4);
      table.why_blank(0, 3);
      table.covered_rows(last - 1, 2, step);
    });
  };
  CHECK(cost_in(100'000) < 10 * cost_in(4));
}

// Every other row is late, so each even customer has two late rows, and each odd one has none.
static Table late_totals(long count) {
  auto rows = purchases(count);
  for (long i = 0; i < count; i++) rows[i].emplace_back(i % 2 == 1);
  return Report({{"amount", Type::number}, {"customer", Type::number}, {"late", Type::boolean}},
                {{"a", "sum(amount, customer where late)"},
                 {"b", "average(amount where late)"},
                 {"c", "running_sum(customer where late)"}})
      .fill_table(rows);
}

static void large_table_with_conditions() {
  std::clock_t start = std::clock();
  Table table = late_totals(100'000);
  long running = 0;
  for (size_t row = 0; row < table.size(); row++) {
    if (row % 2) running += 1 + row % 50'000;
    CHECK(table.value(row, 3) == Value(Decimal{row % 2 ? "0.02" : "0"}));
    CHECK(table.value(row, 4) == Value(Decimal{"0.01"}) && table.value(row, 5) == whole(running));
  }
  CHECK(std::clock() - start < 10 * CLOCKS_PER_SEC);
}

// An explanation doesn't go through the group to count the rows that met its condition.
static void other_conditions_cost_nothing() {
  auto cost_in = [](long count) {
    Table table = late_totals(count);
    return cost_of([&] {
      for (size_t column : {3, 4, 5}) table.explain(table.size() - 1, column);
    });
  };
  CHECK(cost_in(100'000) < 10 * cost_in(4));
}

static void timed(const char *name, void (*test)()) {
  auto start = std::chrono::steady_clock::now();
  test();
  std::cout << name << ": " << std::chrono::duration<double>(std::chrono::steady_clock::now() - start).count()
            << " s" << std::endl;
}

static void run_all() {
  timed("a million rows of five formulas", many_rows);
  timed("100,000 columns", many_columns);
  timed("a circle of 100,000 columns", long_circle);
  timed("a sum of 100,000 terms", long_formula);
  timed("the deepest formulas", deep_formulas);
  timed("10,000 rows of the longest numbers", longest_numbers);
  timed("questions about one of 100,000 columns", other_columns_cost_nothing);
  timed("the last of 100,000 calls", last_cell_is_explained_as_quickly_as_first);
  timed("a table of 100,000 rows and 50,000 groups", large_table);
  timed("that table in 1 MiB", large_table_in_little_memory);
  timed("questions about one of 100,000 rows", other_rows_cost_nothing);
  timed("a table of 100,000 rows whose totals have conditions", large_table_with_conditions);
  timed("questions about one of those rows", other_conditions_cost_nothing);
}

int main() { run_on_thread(enough_stack, run_all); }
