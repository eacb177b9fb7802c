// Stops the library's calls partway, and checks that the program can carry on.
#include <pthread.h>

#include <atomic>
#include <climits>
#include <cstdlib>

#include "check.hpp"
#include "columns.h"
#include "columns.hpp"

using namespace columns;

// The library's memory comes through these, so that it can be counted and made to run out.
static std::atomic<long> blocks_held = 0, allocations_left = LONG_MAX;

static bool has_room() { return allocations_left-- > 0; }

static void *counted(void *block) {
  if (block) blocks_held++;
  return block;
}

static const columns_Allocator allocator{
    .allocate = [](size_t size) { return has_room() ? counted(std::malloc(size)) : nullptr; },
    .allocate_zeros = [](size_t size) { return has_room() ? counted(std::calloc(size, 1)) : nullptr; },
    .resize =
        [](void *block, size_t size) -> void * {
          if (!has_room()) return nullptr;
          return block ? std::realloc(block, size) : counted(std::malloc(size));
        },
    .release =
        [](void *block) {
          if (block) blocks_held--;
          std::free(block);
        },
};

static void a_row_that_runs_out_of_stack_keeps_no_memory() {
  Report report({{"x", Type::number}}, {{"y", deepest_formula("if", "x")}});

  long before = blocks_held;
  run_on_thread(128 * 1024, [&] { CHECK(why_stopped([&] { report.fill({Decimal{"1"}}); }) == "the stack ran out"); });
  CHECK(blocks_held == before);
  CHECK(report.fill({Decimal{"1"}})[1] == Value(Decimal{"1"}));
}

// Asks the library something as its thread unwinds.
struct AsksAtTheEnd {
  const Row &row;
  ~AsksAtTheEnd() { CHECK(row[0] == Value(Decimal{"3"}) && thrown<Stopped>([&] { row[1]; })); }
};

static void a_thread_can_end_in_any_call_of_a_function() {
  void (*endings[])() = {
      [] { pthread_exit(nullptr); },
      [] {
        pthread_cancel(pthread_self());
        pthread_testcancel();
      },
  };
  for (auto end : endings) {
    int calls_left = -1;
    Function one{"one", {}, Type::number, [&](const Values &) {
                   if (calls_left-- == 0) end();
                   return Decimal{"1"};
                 }};
    Report inner({}, {{"a", "one()"}}, {one});
    Function nested{"nested", {}, Type::number, [&](const Values &) { return inner.fill({})[0]; }};
    Report report({}, {{"a", "one() + coalesce(nested(), 0) + if(true, one())"}}, {one, nested});
    Row row = report.fill({});

    long before = blocks_held;
    for (int call = 0; call < 3; call++) {
      calls_left = call;
      run_on_thread(enough_stack, [&] {
        AsksAtTheEnd asks{row};
        report.fill({});
        CHECK(false);
      });
      CHECK(report.fill({})[0] == Value(Decimal{"3"}));
      CHECK(blocks_held == before);
    }
  }
}

// Runs out of memory at each of the action's allocations in turn, until it has enough.
static void starve(std::function<bool()> gives_right_answer) {
  long before = blocks_held;
  for (long allowed = 0;; allowed++) {
    allocations_left = allowed;
    bool was_stopped = thrown<Stopped>([&] { CHECK(gives_right_answer()); }).has_value();
    allocations_left = LONG_MAX;
    CHECK(blocks_held == before);
    if (!was_stopped) return CHECK(allowed > 0);
  }
}

static void every_call_survives_running_out_of_memory() {
  // These are long, so that each copy needs an allocation of its own.
  std::string name(100'000, 'n');
  Value text = std::string(100'000, 't');
  Function same{"same", {Type::text}, Type::text, [](const Values &given) { return given[0]; }};
  auto compile = [&] {
    return Report({{name, Type::text}}, {{"a", "max(same(" + name + "), \"a\")"}, {"b", "if(a < " + name + ", 1)"}},
                  {same});
  };
  Report report = compile();
  Row row = report.fill({text});

  starve([&] { return compile().order() == std::vector<size_t>{1, 2}; });
  starve([&] { return thrown<Refused>([&] { Report({}, {{name, name}}); }).has_value(); });
  starve([&] { return report.find(name) == 0u; });
  starve([&] { return report.fill({text})[1] == text; });
  starve([&] { return row[1] == text; });
  starve([&] { return row.why_blank(2)->reason == Reason::no_condition_held; });
  starve([&] { return row.explain(1).steps.at(2).value == text; });
}

static void every_call_on_a_table_survives_running_out_of_memory() {
  Value text = std::string(100'000, 't');
  std::string name(100'000, 'n');
  Report report({{"x", Type::text}, {name, Type::number}}, {{"a", "highest(x, x)"}, {"b", "sum(" + name + ")"}});
  std::vector<Values> rows{{text, Decimal{"1"}}, {text, Blank{}}};
  Table table = report.fill_table(rows);
  Step step = table.explain(0, 2).steps.at(0);

  starve([&] { return report.fill_table(rows).value(1, 2) == text; });
  starve([&] { return table.value(1, 2) == text; });
  starve([&] { return table.why_blank(0, 3)->rows.back() == 1; });
  starve([&] { return table.explain(1, 2).steps.at(0).value == text; });
  starve([&] { return table.covered_rows(0, 2, step) == std::vector<size_t>{0, 1}; });
}

static void memory_can_run_out_with_no_limit() {
  allocations_left = 0;
  CHECK(why_stopped([] { Report({}, {{"a", "1"}}, {}, Report::no_memory_limit); }) == "memory ran out");
  allocations_left = LONG_MAX;
}

int main() {
  columns_use_allocator(&allocator);
  every_call_survives_running_out_of_memory();
  every_call_on_a_table_survives_running_out_of_memory();
  memory_can_run_out_with_no_limit();
  a_row_that_runs_out_of_stack_keeps_no_memory();
  a_thread_can_end_in_any_call_of_a_function();
  CHECK(blocks_held == 0);
  std::cout << "C++ tests of stopped calls passed\n";
}
