// Checks that no formula or row takes a call past its memory limit.
#include <sys/resource.h>

#include <algorithm>
#include <cstddef>
#include <cstring>

#include "check.hpp"
#include "columns.h"
#include "columns.hpp"

using namespace columns;
using Values = std::vector<Value>;

struct Meter {
  size_t held, peak;

  void change(size_t freed, size_t taken) {
    held += taken - freed;
    peak = std::max(peak, held);
  }
};

// One counts the library's own blocks, and the other those of C++ as well.
static Meter library_meter, whole_meter;

// Each block has its size before it. A size of 0 frees the block.
[[gnu::noinline]] static void *resize(void *block, size_t size, bool is_librarys) {
  constexpr size_t header = alignof(std::max_align_t);
  char *start = block ? static_cast<char *>(block) - header : nullptr;
  size_t old_size = block ? *reinterpret_cast<size_t *>(start) : 0;
  whole_meter.change(old_size, size);
  if (is_librarys) library_meter.change(old_size, size);
  if (size == 0) {
    std::free(start);
    return nullptr;
  }

  start = static_cast<char *>(std::realloc(start, header + size));
  CHECK(start);
  *reinterpret_cast<size_t *>(start) = size;
  return start + header;
}

void *operator new(size_t size) { return resize(nullptr, std::max<size_t>(size, 1), false); }
void operator delete(void *block) noexcept { resize(block, 0, false); }
void operator delete(void *block, size_t) noexcept { resize(block, 0, false); }

static const columns_Allocator allocator{
    .allocate = [](size_t size) { return resize(nullptr, size, true); },
    .allocate_zeros = [](size_t size) { return std::memset(resize(nullptr, size, true), 0, size); },
    .resize = [](void *block, size_t size) { return resize(block, size, true); },
    .release = [](void *block) { resize(block, 0, true); },
};

// Makes one call, and checks its memory. Gives its result, or nothing if it was stopped.
template <class Call> static auto within(size_t limit, Call call) {
  constexpr size_t bookkeeping = 1024;
  std::string message = "memory ran out: the limit is " + std::to_string(limit) + " bytes";
  size_t library_before = library_meter.peak = library_meter.held;
  size_t whole_before = whole_meter.peak = whole_meter.held;

  std::optional<decltype(call())> result;
  try {
    result = call();
  } catch (const Stopped &stopped) {
    CHECK(stopped.what() == message);
  }

  // Copying a result may take as much again.
  CHECK(library_meter.peak - library_before <= limit);
  CHECK(whole_meter.peak - whole_before <= 2 * limit + bookkeeping);
  CHECK(result || whole_meter.held == whole_before);
  return result;
}

constexpr size_t mebibyte = 1024 * 1024;
static const std::vector<Input> note_input{{"note", Type::text}};
static const Value long_note = std::string(100'000, 'n');

static long most_process_bytes() {
  rusage usage;
  CHECK(!getrusage(RUSAGE_SELF, &usage));
  return usage.ru_maxrss * 1024;
}

static void many_mentions_of_a_long_text_leave_memory_for_others() {
  Report report(note_input, {{"a", "min(note" + repeat(", note", 9'999) + ")"}});
  thrown<Stopped>([&] { CHECK(report.fill({long_note})[1] == long_note); });
  CHECK(most_process_bytes() < 600'000'000);
  CHECK(report.fill({"ok"})[1] == Value("ok"));
}

static void a_huge_explanation_is_stopped_and_its_cell_is_kept() {
  Row row = Report(note_input, {{"a", "note = note" + repeat(" and note = note", 1'999)}}).fill({long_note});
  CHECK(row[1] == Value(true));
  auto stopped = thrown<Stopped>([&] { row.explain(1); });
  CHECK(stopped && stopped->what() == std::string("memory ran out: the limit is 268435456 bytes"));
  CHECK(row[1] == Value(true));
}

static void the_caller_chooses_the_limit() {
  Values row{std::string(2'000'000, 'n')};
  auto limited_to = [](size_t limit) { return Report(note_input, {{"a", "note"}}, {}, limit); };
  CHECK(!within(mebibyte, [&] { return limited_to(mebibyte).fill(row); }));
  CHECK(limited_to(64 * mebibyte).fill(row)[1] == row[0]);
  CHECK(limited_to(Report::no_memory_limit).fill(row)[1] == row[0]);

  // A limit of 0 isn't taken for none, and having none doesn't mean having the default.
  CHECK(!within(0, [] { return Report({}, {}, {}, 0); }));
  Report unlimited(note_input, {{"a", "min(note" + repeat(", note", 149) + ")"}}, {}, Report::no_memory_limit);
  CHECK(unlimited.fill(row)[1] == row[0]);
}

// A report and a row that take a lot of memory.
struct Hog {
  std::vector<Formula> formulas;
  Values row{long_note};
  std::vector<Input> inputs = note_input;
  std::vector<Function> functions{};
};

static std::vector<Formula> copies(int count, const std::string &text) {
  std::vector<Formula> formulas;
  for (int i = 0; i < count; i++) formulas.push_back({"c" + std::to_string(i), text});
  return formulas;
}

// Each takes about `count` times as much as the long note, in a way of its own.
static std::vector<Hog> hogs(int count) {
  std::string notes = "note" + repeat(", note", count - 1);
  Function fetch{"fetch", {}, Type::text, [](const Values &) { return long_note; }};
  Function fail{"fail", {}, Type::text, [](const Values &) -> Value {
                  throw std::runtime_error(std::get<std::string>(long_note));
                }};
  Function wide{"wide", std::vector(count, Type::text), Type::boolean, [](const Values &) { return true; }};
  return {
      {{{"a", "1" + repeat("+1", 500 * count)}}},
      {copies(count, "note")},
      {{{"a", "max(" + notes + ")"}}},
      {{{"a", "min(x" + repeat(",x", 200 * count) + ")"}}, {Decimal{repeat("9", 1000)}}, {{"x", Type::number}}},
      {{{"a", "true" + repeat(" and note = note", count / 2)}}},
      {.formulas = {{"a", "true" + repeat(" and fetch() <> \"\"", count)}}, .functions = {fetch}},
      {.formulas = copies(count, "fail()"), .functions = {fail}},
      {.formulas = {{"a", "wide(" + notes + ")"}}, .functions = {wide}},
  };
}

static void no_call_passes_the_default_limit() {
  constexpr size_t limit = 256 * mebibyte;
  for (auto &hog : hogs(4'000)) {
    auto report = within(limit, [&] { return Report(hog.inputs, hog.formulas, hog.functions); });
    auto row = report ? within(limit, [&] { return report->fill(hog.row); }) : std::nullopt;
    CHECK(!row || !within(limit, [&] { return row->explain(1); }));
  }
}

int main() {
  columns_use_allocator(&allocator);

  // This comes first, since it goes by the most that the process has ever held.
  many_mentions_of_a_long_text_leave_memory_for_others();
  a_huge_explanation_is_stopped_and_its_cell_is_kept();
  the_caller_chooses_the_limit();
  no_call_passes_the_default_limit();
  std::cout << "C++ tests of the memory limit passed\n";
}
