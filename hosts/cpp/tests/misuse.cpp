// Checks that Stopped says what the caller did wrong, in plain words.
#include "check.hpp"
#include "columns.hpp"

using namespace columns;

static void text_that_is_not_utf8_is_identified() {
  CHECK(why_stopped([] { Report({}, {{"label", "\"caf\xe9\""}}); }) == "the formula of label isn't UTF-8");
  CHECK(why_stopped([] { Report({{"a", Type::text}, {"caf\xe9", Type::text}}, {}); }) ==
        "the name of input 2 isn't UTF-8");
}

static void a_misused_report_says_how_and_still_works() {
  Report report({{"region", Type::text}, {"amount", Type::number}}, {{"total", "sum(amount)"}});
  Values sale{"North", Decimal{"1"}};
  Table table = report.fill_table({sale, sale});

  CHECK(why_stopped([&] { report.fill(sale); }) == "a report with totals has to fill a table");
  CHECK(why_stopped([&] { report.fill_table({sale, sale, {"North"}}); }) == "row 3 needs one value for each input");
  CHECK(why_stopped([&] { table.value(2, 0); }) == "there's no such row");
  CHECK(why_stopped([&] { table.explain(0, 3); }) == "there's no such column");
  CHECK(table.value(1, 2) == Value(Decimal{"2"}) && report.fill_table({sale}).value(0, 2) == sale[1]);
}

// An input's text that isn't UTF-8 is damaged data, and not a misuse.
static void a_misused_row_and_its_report_still_work() {
  Report report({{"x", Type::text}}, {{"y", "x"}});
  Row row = report.fill({"\xff"});

  CHECK(why_stopped([&] { report.fill({}); }) == "a row needs one value for each input");
  CHECK(why_stopped([&] { row[2]; }) == "there's no such column");
  CHECK(row[1] == Value(Blank{}) && report.fill({"ok"})[1] == Value("ok"));
}

static void a_short_row_stops_a_table_before_any_call() {
  int calls = 0;
  Function next{"next", {}, Type::number, [&](const Values &) { return Decimal{std::to_string(++calls)}; }};
  Report report({{"x", Type::number}}, {{"y", "next()"}}, {next});
  CHECK(why_stopped([&] { report.fill_table({{Blank{}}, {}}); }) == "row 2 needs one value for each input");
  CHECK(calls == 0);
}

// Puts the bytes at the end of each name and formula in turn.
static void try_everywhere(const std::string &bytes, bool is_utf8) {
  std::vector<Input> inputs{{"a", Type::text}, {"b", Type::text}, {"c", Type::text}};
  std::vector<Formula> formulas{{"d", "a"}, {"Größe 2", "b"}, {"f", "c"}};
  std::vector<Function> functions{{"g", {}, Type::text, {}}, {"h", {}, Type::text, {}}, {"i", {}, Type::text, {}}};
  auto try_in = [&](std::string &text, const std::string &what) {
    std::string good = std::exchange(text, text + bytes);
    std::string why = why_stopped([&] { thrown<Refused>([&] { Report(inputs, formulas, functions); }); });
    CHECK(why == (is_utf8 ? "" : what + " isn't UTF-8"));
    text = good;
  };
  for (size_t at = 0; at < 3; at++) {
    std::string place = std::to_string(at + 1);
    try_in(inputs[at].name, "the name of input " + place);
    try_in(formulas[at].name, "the name of formula " + place);
    try_in(functions[at].name, "the name of function " + place);
    try_in(formulas[at].text, "the formula of " + formulas[at].name);
  }

  Report report(inputs, formulas, functions);
  CHECK(why_stopped([&] { report.find(bytes); }) == (is_utf8 ? "" : "the name to find isn't UTF-8"));
  CHECK(report.find("F") == 5u);
}

static void any_name_or_formula_is_identified_just_if_it_is_not_utf8() {
  // Stray, cut short, too long for its character, half of a pair, and past the last character.
  for (auto bad : {"\xe9", "\x80", "\xff", "\xc3", "\xe2\x82", "\xf0\x9f\x98", "\xc3z", "\xc0\x80", "\xe0\x9f\xbf",
                   "\xf0\x8f\xbf\xbf", "\xed\xa0\x80", "\xf4\x90\x80\x80"}) {
    try_everywhere(bad, false);
    try_everywhere(std::string(100, '\0') + bad, false);
  }
  for (auto good : {"", "é", "\u0080", "\u0800", "\ud7ff", "\ue000", "\uffff", "😀", "\U0010ffff"}) {
    try_everywhere(good, true);
  }

  // A message never repeats a name that isn't UTF-8.
  CHECK(why_stopped([] { Report({}, {{"\xe9", "\xe9"}}); }) == "the name of formula 1 isn't UTF-8");
}

static void any_row_of_the_wrong_size_is_identified() {
  for (size_t count = 0; count < 3; count++) {
    std::vector<Input> inputs{{"a", Type::number}, {"b", Type::number}};
    inputs.resize(count);
    Report plain(inputs, {{"c", "1"}}), totaling(inputs, {{"c", "1"}, {"d", "sum(c)"}});
    for (size_t size = 0; size < 5; size++) {
      CHECK(why_stopped([&] { plain.fill(Values(size)); }) ==
            (size == count ? "" : "a row needs one value for each input"));
      CHECK(why_stopped([&] { totaling.fill(Values(size)); }) == "a report with totals has to fill a table");

      // The last row is as bad, so this shows that the first is named.
      for (size_t at = 0; at < 12; at++) {
        std::vector rows(12, Values(count));
        rows[at] = rows.back() = Values(size);
        std::string why = size == count ? "" : "row " + std::to_string(at + 1) + " needs one value for each input";
        for (auto &report : {plain, totaling}) CHECK(why_stopped([&] { report.fill_table(rows); }) == why);
      }
    }
  }
}

static void any_question_says_which_of_its_numbers_is_too_large() {
  Report report({{"x", Type::text}}, {{"y", "x"}, {"z", "1"}});
  Row lone = report.fill({Blank{}});
  size_t numbers[] = {0, 1, 2, 3, 4, size_t(1) << 32, (size_t(1) << 56) + 1, size_t(1) << 63, SIZE_MAX};
  for (size_t column : numbers) {
    std::string of_column = column < 3 ? "" : "there's no such column";
    CHECK(why_stopped([&] { lone[column]; }) == of_column);
    CHECK(why_stopped([&] { lone.why_blank(column); }) == of_column);
    CHECK(why_stopped([&] { lone.explain(column); }) == of_column);

    for (size_t count : {0, 1, 4}) {
      Table table = report.fill_table(std::vector(count, Values(1)));
      for (size_t row : numbers) {
        std::string why = row < count ? of_column : "there's no such row";
        CHECK(why_stopped([&] { table.value(row, column); }) == why);
        CHECK(why_stopped([&] { table.why_blank(row, column); }) == why);
        CHECK(why_stopped([&] { table.explain(row, column); }) == why);
        CHECK(why_stopped([&] { table.covered_rows(row, column, {}); }) == why);
      }
    }
  }
}

int main() {
  text_that_is_not_utf8_is_identified();
  a_misused_report_says_how_and_still_works();
  a_misused_row_and_its_report_still_work();
  a_short_row_stops_a_table_before_any_call();
  any_name_or_formula_is_identified_just_if_it_is_not_utf8();
  any_row_of_the_wrong_size_is_identified();
  any_question_says_which_of_its_numbers_is_too_large();
  std::cout << "C++ tests of misuse passed\n";
}
