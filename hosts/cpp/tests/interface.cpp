// Tests the library as a C++ program sees it.
#include <iostream>
#include <thread>

#include "check.hpp"
#include "columns.hpp"

using namespace columns;

static void every_type_crosses_both_ways() {
  Values values{Decimal{"-123456789012345678901234567890.10"}, std::string("a\0é", 4), std::string(),
                            true, Date{2024, 2, 29}};
  std::vector<Type> types{Type::number, Type::text, Type::text, Type::boolean, Type::date};
  for (size_t i = 0; i < values.size(); i++) {
    Function same{"same", {types[i]}, types[i], [](const Values &arguments) { return arguments[0]; }};
    Report report({{"x", types[i]}}, {{"y", "same(same(x))"}}, {same});
    CHECK(report.columns()[1].name == "y" && report.columns()[1].type == types[i]);
    CHECK(report.fill({values[i]})[1] == values[i]);
    CHECK(report.fill({Blank{}})[1] == Value(Blank{}));
  }
}

static void a_false_condition_is_read_as_false() {
  Values given;
  Function note{"note", {Type::boolean}, Type::boolean, [&](const Values &arguments) {
                  given = arguments;
                  return true;
                }};
  Row row = Report({{"paid", Type::boolean}}, {{"a", "not paid"}, {"b", "note(not paid)"}}, {note}).fill({true});
  CHECK(row[1] == Value(false) && given == Values{false});
}

static void arguments_keep_their_order() {
  Values given;
  Function note{"note", {Type::number, Type::number, Type::text}, Type::boolean, [&](const Values &arguments) {
                  given = arguments;
                  return true;
                }};
  Report({{"x", Type::number}, {"y", Type::number}}, {{"a", "note(x, y, \"z\")"}}, {note})
      .fill({Decimal{"1"}, Decimal{"2"}});
  CHECK(given == Values{Decimal{"1"}, Decimal{"2"}, std::string("z")});
}

static void columns_are_ordered_and_found() {
  Report report({}, {{"Total", "part + 0.2"}, {"part", "0.1"}});
  CHECK(report.order() == std::vector<size_t>{1, 0});
  CHECK(report.find("TOTAL") == 0u && !report.find("") && !report.find({}));
  CHECK(report.fill({})[0] == Value(Decimal{"0.3"}));
}

static void a_circle_is_named() {
  auto refused = thrown<Refused>([] { Report({}, {{"a", "1 + b"}, {"b", "a"}}); });
  CHECK(refused && refused->problems.size() == 1);
  CHECK(refused->what() == std::string("a: the formulas go in a circle: a -> b -> a"));

  auto &problem = refused->problems[0];
  CHECK(problem.kind == ProblemKind::circle && problem.span == Span{4, 5});
  CHECK(problem.circle == std::vector<std::string>{"a", "b"});
}

static void a_refusal_has_each_mistake_with_its_kind() {
  auto refused = thrown<Refused>([] { Report({}, {{"a", "1 +"}, {"b", "nothing"}, {"c", "1 + \"x\""}}); });
  CHECK(refused && refused->problems.size() == 3);

  auto &problems = refused->problems;
  CHECK(problems[0].name == "a" && problems[0].kind == ProblemKind::bad_syntax);
  CHECK(problems[1].name == "b" && problems[1].kind == ProblemKind::unknown_name);
  CHECK(problems[2].name == "c" && problems[2].kind == ProblemKind::wrong_type);
}

static void a_blank_is_traced_after_its_report_is_gone() {
  Row row = Report({{"x", Type::number}}, {{"a", "b + 1"}, {"b", "2 + 1 / x"}}).fill({Decimal{"0"}});
  Cause cause = row.why_blank(1).value();
  CHECK(cause.reason == Reason::division_by_zero && cause.path == std::vector<size_t>{1, 2});
  CHECK(cause.span == Span{4, 9} && cause.message == "a needs b, which divides by zero in 1 / x");
}

static void an_explanation_shows_the_answers_that_were_used() {
  int calls = 0;
  Function next{"next", {}, Type::number, [&](const Values &) { return Decimal{std::to_string(++calls)}; }};
  Report report({{"x", Type::boolean}}, {{"a", "if(x, next() - next(), 0)"}}, {next});
  Explanation explanation = report.fill({true}).explain(1);
  CHECK(calls == 2 && explanation.value == Value(Decimal{"-1"}) && !explanation.cause);
  CHECK(explanation.text.starts_with("a is -1\n"));

  auto &steps = explanation.steps;
  CHECK(steps.size() == 6 && steps[1].column == 0u && steps[1].value == Value(true));
  CHECK(steps[4].depth == 2 && steps[4].span == Span{15, 21} && steps[4].value == Value(Decimal{"2"}));
  CHECK(steps[5].text == "0" && !steps[5].value && !steps[5].column);
  CHECK(report.fill({Blank{}}).explain(1).cause->reason == Reason::missing_input);
}

static void a_blank_step_differs_from_a_skipped_one() {
  Report report({{"discount", Type::number}, {"fee", Type::number}}, {{"a", "coalesce(discount, 0, fee)"}});
  Explanation explanation = report.fill({Blank{}, Decimal{"1"}}).explain(2);
  auto &steps = explanation.steps;
  CHECK(explanation.value == Value(Decimal{"0"}) && steps.size() == 3);
  CHECK(steps[1].text == "discount" && steps[1].value == Value(Blank{}));
  CHECK(steps[2].text == "fee" && !steps[2].value);
}

static void an_exception_only_blanks_its_cell() {
  Function boom{"boom", {}, Type::number, [](const Values &) -> Value { throw std::runtime_error("down"); }};
  Function odd{"odd", {}, Type::number, [](const Values &) -> Value { throw 1; }};
  Row row = Report({}, {{"a", "boom()"}, {"b", "odd()"}, {"c", "if(false, boom(), 1)"}}, {boom, odd}).fill({});
  CHECK(row[0] == Value(Blank{}) && row[1] == Value(Blank{}) && row[2] == Value(Decimal{"1"}));
  CHECK(row.why_blank(0)->message == "a got an error from boom(): down");
  CHECK(row.why_blank(1)->reason == Reason::function_failed && !row.why_blank(2));
}

static void a_function_may_use_another_report() {
  Report inner({{"x", Type::number}}, {{"y", "x * 2"}});
  Function twice{"twice", {Type::number}, Type::number, [&](const Values &given) { return inner.fill(given)[1]; }};
  Function misuse{"misuse", {}, Type::number, [&](const Values &) { return inner.fill({})[1]; }};
  Row row = Report({}, {{"a", "misuse()"}, {"b", "twice(twice(1.5))"}}, {twice, misuse}).fill({});
  CHECK(row[0] == Value(Blank{}) && row[1] == Value(Decimal{"6.0"}));
}

static void a_table_is_read_after_its_report_is_gone() {
  Table table = Report({{"x", Type::number}}, {{"y", "6 / x"}}).fill_table({{Decimal{"2"}}, {Blank{}}});
  CHECK(table.size() == 2 && table.value(0, 1) == Value(Decimal{"3"}) && !table.why_blank(0, 1));
  CHECK(table.why_blank(1, 1)->rows == std::vector<size_t>{1, 1});
  CHECK(table.explain(1, 1).text.ends_with("y needs x, which is missing\n"));
  CHECK(why_stopped([&] { table.value(2, 0); }) == "there's no such row");
}

static const std::vector<Input> sale_inputs{{"region", Type::text}, {"amount", Type::number}};
static const std::vector<Values> sales{{"North", Decimal{"100.10"}},
                                       {"South", Decimal{"50"}},
                                       {"North", Decimal{"0.20"}},
                                       {"South", Decimal{"49.70"}}};

static void a_total_is_explained_and_traced() {
  Report report(sale_inputs, {{"subtotal", "sum(amount, region)"}});
  Table table = report.fill_table(sales);
  auto steps = table.explain(1, 2).steps;
  CHECK(steps.size() == 1 && steps[0].value == Value(Decimal{"99.70"}));
  CHECK(table.covered_rows(1, 2, steps[0]) == std::vector<size_t>{1, 3});
  CHECK(!table.covered_rows(1, 1, steps[0]));

  auto rows = sales;
  rows[3][1] = Blank{};
  Cause cause = report.fill_table(rows).why_blank(1, 2).value();
  CHECK(cause.path == std::vector<size_t>{2, 1} && cause.rows == std::vector<size_t>{1, 3});
  CHECK(cause.message == "subtotal needs amount in row 4, which is missing");
}

static void a_total_may_cover_no_rows() {
  Report report(sale_inputs, {{"a", "sum(amount, region where small)"},
                              {"b", "average(amount, region where small)"},
                              {"small", "amount < 1"}});
  Table table = report.fill_table(sales);
  Step step = table.explain(0, 2).steps.at(0);
  CHECK(step.value == Value(Decimal{"0.20"}) && table.covered_rows(0, 2, step) == std::vector<size_t>{2});
  CHECK(table.value(1, 2) == Value(Decimal{"0"}) && table.covered_rows(1, 2, step) == std::vector<size_t>{});
  CHECK(table.why_blank(1, 3)->reason == Reason::no_condition_held);
}

static void a_lone_row_is_stopped_if_there_are_totals() {
  Report report(sale_inputs, {{"a", "sum(amount)"}});
  CHECK(why_stopped([&] { report.fill(sales[0]); }) == "a report with totals has to fill a table");
  CHECK(report.has_totals() && report.fill_table({}).size() == 0);

  Report twice({{"x", Type::number}}, {{"y", "x * 2"}});
  Function sum{"sum", {Type::number}, Type::number, [&](const Values &given) { return twice.fill(given)[1]; }};
  Report own(sale_inputs, {{"a", "sum(amount)"}}, {sum});
  CHECK(!own.has_totals() && own.fill(sales[0])[2] == Value(Decimal{"200.20"}));
}

static void threads_share_a_table_and_its_report() {
  Report report(sale_inputs, {{"subtotal", "sum(amount, region)"}});
  Table shared = report.fill_table(sales);
  std::vector<std::jthread> threads;
  for (size_t row = 0; row < sales.size(); row++) {
    threads.emplace_back([&, row] {
      for (int i = 0; i < 2'000; i++) {
        Step step = shared.explain(row, 2).steps.at(0);
        CHECK(step.value == Value(Decimal{row % 2 ? "99.70" : "100.30"}));
        CHECK(shared.covered_rows(row, 2, step) == std::vector<size_t>{row % 2, row % 2 + 2});
        CHECK(report.fill_table({sales[row]}).value(0, 2) == sales[row][1]);
      }
    });
  }
}

static void threads_share_a_report() {
  Function same{"same", {Type::number}, Type::number, [](const Values &arguments) { return arguments[0]; }};
  Report report({{"x", Type::number}}, {{"y", "same(x) * 3 + 1"}}, {same});
  std::vector<std::jthread> threads;
  for (int first = 0; first < 40'000; first += 10'000) {
    threads.emplace_back([&report, first] {
      for (int x = first; x < first + 10'000; x++) {
        CHECK(report.fill({Decimal{std::to_string(x)}})[1] == Value(Decimal{std::to_string(x * 3 + 1)}));
      }
    });
  }
}

static void one_threads_stop_leaves_the_others_alone() {
  Report report({{"x", Type::text}}, {{"y", "max(x, x, x)"}}, {}, 100'000);
  std::vector<std::jthread> threads;
  for (size_t size : {10'000, 10'001, 50'000, 50'001}) {
    threads.emplace_back([&report, size] {
      Value text = std::string(size, 'x');
      for (int i = 0; i < 5'000; i++) {
        auto stopped = thrown<Stopped>([&] { CHECK(report.fill({text})[1] == text); });
        CHECK(stopped.has_value() == (size >= 50'000));
      }
    });
  }
}

static void a_function_that_is_stopped_has_failed_like_any_other() {
  Report inner({{"x", Type::text}}, {}, {}, 10'000);
  Function big{"big", {}, Type::text, [&](const Values &) { return inner.fill({std::string(20'000, 'x')})[0]; }};
  Row row = Report({}, {{"a", "coalesce(big(), \"\")"}}, {big}).fill({});
  CHECK(row.why_blank(0).value().message == "a got an error from big(): memory ran out: the limit is 10000 bytes");
}

int main() {
  every_type_crosses_both_ways();
  a_false_condition_is_read_as_false();
  arguments_keep_their_order();
  columns_are_ordered_and_found();
  a_circle_is_named();
  a_refusal_has_each_mistake_with_its_kind();
  a_blank_is_traced_after_its_report_is_gone();
  an_explanation_shows_the_answers_that_were_used();
  a_blank_step_differs_from_a_skipped_one();
  an_exception_only_blanks_its_cell();
  a_function_may_use_another_report();
  a_table_is_read_after_its_report_is_gone();
  a_total_is_explained_and_traced();
  a_total_may_cover_no_rows();
  a_lone_row_is_stopped_if_there_are_totals();
  threads_share_a_table_and_its_report();
  threads_share_a_report();
  one_threads_stop_leaves_the_others_alone();
  a_function_that_is_stopped_has_failed_like_any_other();
  std::cout << "C++ tests of the interface passed\n";
}
