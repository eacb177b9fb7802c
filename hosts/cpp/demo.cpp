// A small reporting tool. It keeps the data and the display, and the library does the formulas.
#include <cstdio>
#include <iomanip>
#include <iostream>

#include "columns.hpp"

using namespace columns;

static const std::vector<Input> inputs{
    {"customer", Type::text}, {"price", Type::number}, {"cost", Type::number},
    {"currency", Type::text}, {"paid", Type::boolean}, {"due", Type::date},
};

static const std::vector<std::vector<Value>> invoices{
    {"Acme", Decimal{"80.00"}, Decimal{"60.10"}, "EUR", false, Date{2026, 12, 1}},
    {"Birch", Decimal{"19.99"}, Blank{}, "USD", true, Blank{}},
    {"Cedar", Decimal{"0.00"}, Decimal{"5.00"}, "CHF", false, Date{2027, 2, 1}},
};

static Value dollars_per(const std::vector<Value> &arguments) {
  auto &currency = std::get<std::string>(arguments[0]);
  if (currency == "USD") return Decimal{"1"};
  if (currency == "EUR") return Decimal{"1.0850"};
  return Blank{};
}

static const std::vector<Function> functions{
    {"dollars_per", {Type::text}, Type::number, dollars_per},
    {"today", {}, Type::date, [](const std::vector<Value> &) { return Date{2027, 1, 6}; }},
};

static std::string display(const Value &value) {
  if (auto *number = std::get_if<Decimal>(&value)) return number->digits;
  if (auto *text = std::get_if<std::string>(&value)) return *text;
  if (auto *truth = std::get_if<bool>(&value)) return *truth ? "yes" : "no";
  if (auto *date = std::get_if<Date>(&value)) {
    char text[40];
    std::snprintf(text, sizeof text, "%04d-%02d-%02d", date->year, date->month, date->day);
    return text;
  }
  return "-";
}

static void print_report(const Report &report) {
  auto columns = report.columns();
  std::vector<size_t> shown{0};
  for (size_t column = inputs.size(); column < columns.size(); column++) shown.push_back(column);

  Table table = report.fill_table(invoices);

  for (size_t column : shown) std::cout << ' ' << std::setw(12) << columns[column].name;
  for (size_t row = 0; row < table.size(); row++) {
    std::cout << '\n';
    for (size_t column : shown) std::cout << ' ' << std::setw(12) << display(table.value(row, column));
  }

  std::cout << "\n\n";
  for (size_t row = 0; row < table.size(); row++) {
    for (size_t column : shown) {
      auto cause = table.why_blank(row, column);
      if (cause) std::cout << display(table.value(row, 0)) << ": " << cause->message << '\n';
    }
  }

  std::cout << '\n' << display(table.value(0, 0)) << ": " << table.explain(0, shown.back()).text;
}

// Each pair of arguments adds a column: its name, and then its formula.
int main(int argc, char **argv) {
  if (argc % 2 == 0) {
    std::cerr << "usage: demo [NAME FORMULA]...\n";
    return 2;
  }

  std::vector<Formula> formulas{
      {"margin %", "round(100 * profit / price, 1)"},
      {"profit", "price - cost"},
      {"dollars", "round(price * dollars_per(currency), 2)"},
      {"balance", "running_sum(dollars)"},
      {"days overdue", "if(paid, 0, max(0, today() - due))"},
  };
  for (int i = 1; i < argc; i += 2) formulas.push_back({argv[i], argv[i + 1]});

  try {
    print_report(Report(inputs, formulas, functions));
  } catch (const Refused &refused) {
    for (auto &problem : refused.problems) std::cerr << problem.name << ": " << problem.message << '\n';
    return 1;
  } catch (const Stopped &stopped) {
    std::cerr << stopped.what() << '\n';
    return 1;
  }
}
