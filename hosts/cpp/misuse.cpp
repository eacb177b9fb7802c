// Checks that Stopped says what the caller did wrong, in plain words.
#include "check.hpp"
#include "columns.hpp"

using namespace columns;
using Values = std::vector<Value>;

// Why the action was stopped, or nothing if it wasn't.
template <class Action> static std::string why_stopped(Action action) {
  auto stopped = thrown<Stopped>(action);
  return stopped ? stopped->what() : "";
}

static void text_that_is_not_utf8_is_identified() {
  CHECK(why_stopped([] { Report({}, {{"label", "\"caf\xe9\""}}); }) == "the formula of label isn't UTF-8");
  CHECK(why_stopped([] { Report({{"a", Type::text}, {"caf\xe9", Type::text}}, {}); }) ==
        "the name of input 2 isn't UTF-8");
}

static void a_misused_report_says_how_and_still_works() {
  Report report({{"region", Type::text}, {"amount", Type::number}}, {{"total", "sum(amount)"}});
  Values sale{"North", Decimal{"1"}};
  Table table = report.fill_table({sale, sale});

  CHECK(why_stopped([&] { report.fill(sale); }) == "a report with totals has to fill a table");
  CHECK(why_stopped([&] { report.fill_table({sale, sale, {"North"}}); }) == "row 3 needs one value for each input");
  CHECK(why_stopped([&] { table.value(2, 0); }) == "there's no such row");
  CHECK(why_stopped([&] { table.explain(0, 3); }) == "there's no such column");
  CHECK(table.value(1, 2) == Value(Decimal{"2"}) && report.fill_table({sale}).value(0, 2) == sale[1]);
}

int main() {
  text_that_is_not_utf8_is_identified();
  a_misused_report_says_how_and_still_works();
  std::cout << "C++ tests of misuse passed\n";
}
