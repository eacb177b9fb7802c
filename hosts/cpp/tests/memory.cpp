// Checks that no formula or row takes a call past its memory limit.
#include <sys/resource.h>

#include <algorithm>
#include <cstddef>
#include <cstring>

#include "check.hpp"
#include "columns.h"
#include "columns.hpp"

using namespace columns;

struct Meter {
  size_t held, peak;

  void change(size_t freed, size_t taken) {
    held += taken - freed;
    peak = std::max(peak, held);
  }
};

// One counts the library's own blocks, and the other those of C++ as well.
static Meter library_meter, whole_meter;

// Nothing that's allocated while one of these lives is counted.
struct Unmetered {
  static inline int count = 0;
  Unmetered() { count++; }
  ~Unmetered() { count--; }
};

// Each block has its counted size before it. A size of 0 frees the block.
[[gnu::noinline]] static void *resize(void *block, size_t size, bool is_librarys) {
  constexpr size_t header = alignof(std::max_align_t);
  char *start = block ? static_cast<char *>(block) - header : nullptr;
  size_t old_size = block ? *reinterpret_cast<size_t *>(start) : 0;
  size_t counted = Unmetered::count ? 0 : size;
  whole_meter.change(old_size, counted);
  if (is_librarys) library_meter.change(old_size, counted);
  if (size == 0) {
    std::free(start);
    return nullptr;
  }

  start = static_cast<char *>(std::realloc(start, header + size));
  CHECK(start);
  *reinterpret_cast<size_t *>(start) = counted;
  return start + header;
}

void *operator new(size_t size) { return resize(nullptr, std::max<size_t>(size, 1), false); }
void operator delete(void *block) noexcept { resize(block, 0, false); }
void operator delete(void *block, size_t) noexcept { resize(block, 0, false); }

static const columns_Allocator allocator{
    .allocate = [](size_t size) { return resize(nullptr, size, true); },
    .allocate_zeros = [](size_t size) { return std::memset(resize(nullptr, size, true), 0, size); },
    .resize = [](void *block, size_t size) { return resize(block, size, true); },
    .release = [](void *block) { resize(block, 0, true); },
};

// What the C++ layer takes for any call, such as for its exception.
constexpr size_t bookkeeping = 1024;

// Makes one call, and checks its memory. Gives its result, or nothing if it was stopped.
template <class Call> static auto within(size_t limit, Call call) {
  std::string message = "memory ran out: the limit is " + std::to_string(limit) + " bytes";
  size_t library_before = library_meter.peak = library_meter.held;
  size_t whole_before = whole_meter.peak = whole_meter.held;

  std::optional<decltype(call())> result;
  try {
    result = call();
  } catch (const Stopped &stopped) {
    CHECK(stopped.what() == message);
  }

  // Copying a result may take as much again.
  CHECK(library_meter.peak - library_before <= limit);
  CHECK(whole_meter.peak - whole_before <= 2 * limit + bookkeeping);
  CHECK(result || whole_meter.held == whole_before);
  return result;
}

constexpr size_t mebibyte = 1024 * 1024;
static const std::vector<Input> note_input{{"note", Type::text}};
static const Value long_note = std::string(100'000, 'n');

static long most_process_bytes() {
  rusage usage;
  CHECK(!getrusage(RUSAGE_SELF, &usage));
  return usage.ru_maxrss * 1024;
}

static void many_mentions_of_a_long_text_leave_memory_for_others() {
  Report report(note_input, {{"a", "min(note" + repeat(", note", 9'999) + ")"}});
  thrown<Stopped>([&] { CHECK(report.fill({long_note})[1] == long_note); });
  CHECK(most_process_bytes() < 600'000'000);
  CHECK(report.fill({"ok"})[1] == Value("ok"));
}

static void a_huge_explanation_is_stopped_and_its_cell_is_kept() {
  Row row = Report(note_input, {{"a", "note = note" + repeat(" and note = note", 1'999)}}).fill({long_note});
  CHECK(row[1] == Value(true));
  CHECK(why_stopped([&] { row.explain(1); }) == "memory ran out: the limit is 268435456 bytes");
  CHECK(row[1] == Value(true));
}

// Finding the rows works out the formula again, and keeps the value of each part.
static void asking_for_covered_rows_is_stopped_and_its_cell_is_kept() {
  auto table_within = [](size_t limit) {
    std::string condition = "note = note" + repeat(" and note = note", 19);
    Report report({{"note", Type::text}, {"x", Type::number}}, {{"a", "if(" + condition + ", sum(x))"}}, {}, limit);
    return report.fill_table({{long_note, Decimal{"5"}}});
  };
  Table unlimited = table_within(Report::no_memory_limit), limited = table_within(1'000'000);
  Step sum = unlimited.explain(0, 2).steps.back();
  CHECK(sum.text == "sum(x)" && unlimited.covered_rows(0, 2, sum) == std::vector<size_t>{0});

  CHECK(limited.value(0, 2) == Value(Decimal{"5"}));
  CHECK(why_stopped([&] { limited.covered_rows(0, 2, sum); }) == "memory ran out: the limit is 1000000 bytes");
  CHECK(limited.value(0, 2) == Value(Decimal{"5"}));
}

static void the_caller_chooses_the_limit() {
  Values row{std::string(2'000'000, 'n')};
  auto limited_to = [](size_t limit) { return Report(note_input, {{"a", "note"}}, {}, limit); };
  CHECK(!within(mebibyte, [&] { return limited_to(mebibyte).fill(row); }));
  CHECK(limited_to(64 * mebibyte).fill(row)[1] == row[0]);
  CHECK(limited_to(Report::no_memory_limit).fill(row)[1] == row[0]);

  // A limit of 0 isn't taken for none, and having none doesn't mean having the default.
  CHECK(!within(0, [] { return Report({}, {}, {}, 0); }));
  Report unlimited(note_input, {{"a", "min(note" + repeat(", note", 149) + ")"}}, {}, Report::no_memory_limit);
  CHECK(unlimited.fill(row)[1] == row[0]);
}

// A report and a row that take a lot of memory.
struct Hog {
  std::vector<Formula> formulas;
  Values row{long_note};
  std::vector<Input> inputs = note_input;
  std::vector<Function> functions{};
};

static std::vector<Formula> copies(int count, const std::string &text) {
  std::vector<Formula> formulas;
  for (int i = 0; i < count; i++) formulas.push_back({"c" + std::to_string(i), text});
  return formulas;
}

// Each takes about `count` times as much as the long note, in a way of its own.
static std::vector<Hog> hogs(int count) {
  std::string notes = "note" + repeat(", note", count - 1);
  Function fetch{"fetch", {}, Type::text, [](const Values &) {
                   Unmetered own;
                   return long_note;
                 }};
  Function fail{"fail", {}, Type::text, [](const Values &) -> Value {
                  Unmetered own;
                  throw std::runtime_error(std::get<std::string>(long_note));
                }};
  Function wide{"wide", std::vector(count, Type::text), Type::boolean, [](const Values &) { return true; }};
  return {
      {{{"a", "1" + repeat("+1", 500 * count)}}},
      {copies(count, "note")},
      {{{"a", "max(" + notes + ")"}}},
      {{{"a", "min(x" + repeat(",x", 200 * count) + ")"}}, {Decimal{repeat("9", 1000)}}, {{"x", Type::number}}},
      {{{"a", "true" + repeat(" and note = note", count / 2)}}},
      {.formulas = {{"a", "true" + repeat(" and fetch() <> \"\"", count)}}, .row = {""}, .functions = {fetch}},
      {.formulas = copies(count, "fail()"), .row = {""}, .functions = {fail}},
      {.formulas = {{"a", "wide(" + notes + ")"}}, .functions = {wide}},
  };
}

static void no_call_passes_the_default_limit() {
  constexpr size_t limit = 256 * mebibyte;
  for (auto &hog : hogs(4'000)) {
    auto report = within(limit, [&] { return Report(hog.inputs, hog.formulas, hog.functions); });
    auto row = report ? within(limit, [&] { return report->fill(hog.row); }) : std::nullopt;
    CHECK(!row || !within(limit, [&] { return row->explain(1); }));
  }
}

static bool is_same(const std::optional<Cause> &a, const std::optional<Cause> &b) {
  return a ? b && a->reason == b->reason && a->path == b->path && a->rows == b->rows && a->message == b->message : !b;
}

static bool is_same(const Explanation &a, const Explanation &b) {
  return a.value == b.value && a.text == b.text && is_same(a.cause, b.cause) &&
         std::ranges::equal(a.steps, b.steps, {}, &Step::value, &Step::value);
}

// Checks each answer that's given within the limit, and returns whether they all were.
static bool gives_every_answer(const Hog &hog, size_t limit, const Row &unlimited) {
  auto report = within(limit, [&] { return Report(hog.inputs, hog.formulas, hog.functions, limit); });
  auto row = report ? within(limit, [&] { return report->fill(hog.row); }) : std::nullopt;
  report.reset();  // A row keeps its limit.
  if (!row) return false;

  bool gave_all = true;
  for (size_t column = 0; column < hog.inputs.size() + hog.formulas.size(); column++) {
    auto explanation = within(limit, [&] { return row->explain(column); });
    auto cause = within(limit, [&] { return row->why_blank(column); });
    auto value = within(limit, [&] { return (*row)[column]; });
    CHECK(!explanation || is_same(*explanation, unlimited.explain(column)));
    CHECK(!cause || is_same(*cause, unlimited.why_blank(column)));
    CHECK(!value || *value == unlimited[column]);
    gave_all = gave_all && explanation && cause && value;
  }
  return gave_all;
}

static void any_limit_gives_the_whole_answer_or_none() {
  for (auto &hog : hogs(4)) {
    size_t before = library_meter.peak = library_meter.held;
    Row unlimited = Report(hog.inputs, hog.formulas, hog.functions, Report::no_memory_limit).fill(hog.row);
    unlimited.explain(1);
    size_t needed = library_meter.peak - before;

    // The limit rises until it's enough, which is no later than it should be.
    for (size_t limit = 1'000; !gives_every_answer(hog, limit, unlimited); limit += limit / 20) {
      CHECK(limit < needed + needed / 4);
    }
  }
}

static void any_limit_gives_the_whole_table_or_none() {
  std::vector<Formula> formulas{{"a", "highest(note, note)"}, {"b", "count(note)"}, {"c", "lowest(note)"}};
  std::vector<Values> rows;
  for (int i = 0; i < 500; i++) rows.push_back({std::string(200, 'n') + std::to_string(i % 100)});
  rows.push_back({Blank{}});
  Table unlimited = Report(note_input, formulas, {}, Report::no_memory_limit).fill_table(rows);
  Step count = unlimited.explain(0, 2).steps.at(0);

  for (size_t limit = 20'000;; limit += limit / 20) {
    CHECK(limit < 4 * mebibyte);
    Report report(note_input, formulas, {}, limit);
    auto table = within(limit, [&] { return report.fill_table(rows); });
    if (!table) continue;

    for (size_t row = 0; row < rows.size(); row++) {
      for (size_t column = 0; column < 4; column++) {
        auto explanation = within(limit, [&] { return table->explain(row, column); });
        CHECK(is_same(explanation.value(), unlimited.explain(row, column)));
      }
    }
    return CHECK(within(limit, [&] { return table->covered_rows(0, 2, count); }).value()->size() == rows.size());
  }
}

static void a_table_of_copies_is_stopped_at_the_default_limit() {
  std::vector<Values> rows(4'000, {""});
  rows[0] = {long_note};
  Report copying(note_input, {{"a", "highest(note)"}}), comparing(note_input, {{"a", "note = highest(note)"}});
  CHECK(!within(256 * mebibyte, [&] { return copying.fill_table(rows); }));

  // A total is kept once for its group, and not for each row.
  CHECK(within(4 * mebibyte, [&] { return comparing.fill_table(rows); })->value(0, 1) == Value(true));
}

static void any_limit_gives_every_problem_or_none() {
  auto formulas = copies(100, repeat("x", 1'000));
  for (size_t limit = 1'000;; limit += limit / 20) {
    auto refused = within(limit, [&] { return thrown<Refused>([&] { Report({}, formulas, {}, limit); }); });
    if (refused) return CHECK(refused->value().problems.size() == formulas.size());
    CHECK(limit < mebibyte);
  }
}

static void a_message_that_names_a_column_is_limited_too() {
  std::vector<Formula> formulas{{repeat("n", 100'000), "\xe9"}};
  std::string message = "the formula of " + formulas[0].name + " isn't UTF-8";
  auto is_named = [&](size_t limit) {
    try {
      Report({}, formulas, {}, limit);
    } catch (const Stopped &stopped) {
      if (stopped.what() != message) throw;
      return true;
    }
    return false;
  };
  for (size_t limit = 1'000;; limit += limit / 20) {
    if (auto named = within(limit, [&] { return is_named(limit); })) return CHECK(*named);
    CHECK(limit < mebibyte);
  }
}

static void what_the_caller_passes_in_is_limited_too() {
  constexpr size_t limit = 20'000;
  std::vector<Input> inputs(10'000);
  std::vector<Formula> formulas(10'000);
  std::vector<Function> functions(10'000);
  CHECK(!within(limit, [&] { return Report(inputs, {}, {}, limit); }));
  CHECK(!within(limit, [&] { return Report({}, formulas, {}, limit); }));
  CHECK(!within(limit, [&] { return Report({}, {}, functions, limit); }));

  // Here the list of formulas fits, and the library gets only what it leaves.
  size_t before = whole_meter.held;
  CHECK(!within(600'000, [&] { return Report({}, formulas, {}, 600'000); }));
  CHECK(whole_meter.peak - before <= 600'000 + bookkeeping);

  Report report(note_input, {}, {}, limit);
  Values row(10'000);
  CHECK(!within(limit, [&] { return report.fill(row); }));
  for (auto &rows : {std::vector<Values>(10'000), std::vector(100, Values(100))}) {
    CHECK(!within(limit, [&] { return report.fill_table(rows); }));
  }
  CHECK(!within(limit, [&] { return report.find(std::get<std::string>(long_note)); }));
}

// The lists for 10,000 rows fit, and the library gets only what they leave.
static void a_table_shares_its_limit_with_the_rows_passed_in() {
  constexpr size_t limit = 1'000'000;
  Report report({{"paid", Type::boolean}}, {}, {}, limit);
  CHECK(report.fill_table(std::vector(100, Values{true})).size() == 100);

  std::vector rows(10'000, Values{true});
  size_t before = whole_meter.held;
  CHECK(!within(limit, [&] { return report.fill_table(rows); }));
  CHECK(whole_meter.peak - before <= limit + bookkeeping);
}

static void each_call_has_the_whole_limit_to_itself() {
  Report unlimited(note_input, copies(100, "note"), {}, Report::no_memory_limit);
  Function greedy{"greedy", {Type::text}, Type::text, [&](const Values &given) {
                    std::string own(10 * mebibyte, 'x');
                    return own.back() == 'x' ? unlimited.fill(given)[100] : Blank{};
                  }};
  Report report(note_input, {{"a", "greedy(note)"}}, {greedy}, mebibyte);
  std::vector<Row> rows;
  for (int i = 0; i < 20; i++) rows.push_back(report.fill({long_note}));
  for (auto &row : rows) CHECK(row[1] == long_note && row.explain(1).value == long_note);
}

int main() {
  columns_use_allocator(&allocator);

  // This comes first, since it goes by the most that the process has ever held.
  many_mentions_of_a_long_text_leave_memory_for_others();
  a_huge_explanation_is_stopped_and_its_cell_is_kept();
  asking_for_covered_rows_is_stopped_and_its_cell_is_kept();
  the_caller_chooses_the_limit();
  no_call_passes_the_default_limit();
  any_limit_gives_the_whole_answer_or_none();
  any_limit_gives_the_whole_table_or_none();
  a_table_of_copies_is_stopped_at_the_default_limit();
  any_limit_gives_every_problem_or_none();
  a_message_that_names_a_column_is_limited_too();
  what_the_caller_passes_in_is_limited_too();
  a_table_shares_its_limit_with_the_rows_passed_in();
  each_call_has_the_whole_limit_to_itself();
  std::cout << "C++ tests of the memory limit passed\n";
}
