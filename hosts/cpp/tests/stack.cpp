// Checks that the stack that README.md asks for is enough on a fiber, and that a thread with less is stopped.
#include <sys/mman.h>
#include <ucontext.h>
#include <unistd.h>

#include <algorithm>
#include <climits>

#include "check.hpp"
#include "columns.hpp"

using namespace columns;

// The stack is just above a guard, so a call that needs more kills the test.
static void run_on_fiber(size_t stack_bytes, const std::function<void()> &action) {
  static const std::function<void()> *running;
  running = &action;

  size_t guard_bytes = 16 * size_t(sysconf(_SC_PAGESIZE));
  void *block = mmap(nullptr, guard_bytes + stack_bytes, PROT_READ | PROT_WRITE, MAP_PRIVATE | MAP_ANONYMOUS, -1, 0);
  CHECK(block != MAP_FAILED && !mprotect(block, guard_bytes, PROT_NONE));

  ucontext_t thread, fiber;
  CHECK(!getcontext(&fiber));
  fiber.uc_stack.ss_sp = static_cast<char *>(block) + guard_bytes;
  fiber.uc_stack.ss_size = stack_bytes;
  fiber.uc_link = &thread;
  makecontext(&fiber, [] { (*running)(); }, 0);
  CHECK(!swapcontext(&thread, &fiber) && !munmap(block, guard_bytes + stack_bytes));
}

static const Value one = Decimal{"1"};

static Report compile(const std::string &formula) {
  Function count_one{"one", {Type::boolean}, Type::number, [](const Values &) { return one; }};
  Function boom{"boom", {}, Type::number, [](const Values &) -> Value { throw std::runtime_error("down"); }};
  return Report({{"x", Type::number}}, {{"y", formula}}, {count_one, boom});
}

static std::string nested(const std::string &open, const std::string &core, const std::string &close) {
  return repeat(open, max_nesting) + core + repeat(close, max_nesting);
}

// Makes every kind of call, with 1 for `x`.
static void check_every_call(const std::string &formula, const Value &expected) {
  Report report = compile(formula);
  bool is_blank = expected == Value(Blank{});
  CHECK(report.find("Y") == 1u && report.columns().size() == 2 && report.order().size() == 1);
  if (!report.has_totals()) {
    Row row = report.fill({one});
    CHECK(row[1] == expected && row.explain(1).value == expected && row.why_blank(1).has_value() == is_blank);
  }

  Table table = report.fill_table({{one}});
  Explanation explanation = table.explain(0, 1);
  CHECK(table.value(0, 1) == expected && explanation.value == expected);
  CHECK(table.why_blank(0, 1).has_value() == is_blank);
  for (auto &step : explanation.steps) {
    if (step.text == "sum(x)") CHECK(table.covered_rows(0, 1, step) == std::vector<size_t>{0});
  }
}

static void check_deepest_formulas() {
  check_every_call(nested("(", "x", ")"), one);
  check_every_call(nested("if(x = 0, 0, ", "x", ")"), one);
  check_every_call(nested("-", "x", ""), one);
  check_every_call(nested("not ", "x = 1", ""), true);
  check_every_call(nested("coalesce(0 + 1 * ", "x", ", 2)"), one);
  check_every_call(nested("min(2, 0 + 1 * ", "x", ")"), one);
  check_every_call(nested("is_missing(false or true and true = ", "true", ")"), false);

  std::string nines = repeat("9", 1000);
  for (auto function : {"if", "one"}) {
    check_every_call(deepest_formula(function, "x"), one);
    check_every_call(deepest_formula(function, nines + " / " + nines), one);
    check_every_call(deepest_formula(function, "sum(x)", max_nesting - 1), one);
    check_every_call(deepest_formula(function, "boom()", max_nesting - 1), Blank{});
    for (auto mistake : {"(x)", "x +", "\"x\"", "y"}) {
      CHECK(thrown<Refused>([&] { compile(deepest_formula(function, mistake)); }).has_value());
    }
  }
}

// README.md says that the library takes at most half, and leaves the rest to its caller.
static void a_fiber_with_enough_stack_gets_every_answer() {
  for (size_t stack_bytes : {enough_stack, enough_stack / 2}) {
    run_on_fiber(stack_bytes, check_deepest_formulas);
    run_on_thread(enough_stack, [&] { run_on_fiber(stack_bytes, check_deepest_formulas); });
  }
}

static void a_thread_of_any_size_gets_the_answer_or_is_told_why_not() {
  std::string formula = deepest_formula("if", "sum(x)", max_nesting - 1);
  Report totaling = compile(formula), plain = compile(deepest_formula("if", "x"));
  Table table = totaling.fill_table({{one}});
  Row row = plain.fill({one});
  auto steps = table.explain(0, 1).steps;
  Step sum = *std::ranges::find(steps, "sum(x)", &Step::text);
  std::function<void()> calls[] = {
      [&] { CHECK(compile(formula).has_totals()); },
      [&] { CHECK(plain.fill({one})[1] == one); },
      [&] { CHECK(row.explain(1).value == one); },
      [&] { CHECK(totaling.fill_table({{one}}).value(0, 1) == one); },
      [&] { CHECK(table.explain(0, 1).value == one); },
      [&] { CHECK(table.covered_rows(0, 1, sum) == std::vector<size_t>{0}); },
  };

  // The sizes rise, since a new thread may be given the larger stack of one that has ended.
  size_t least = std::max<size_t>(PTHREAD_STACK_MIN, 16 * 1024);
  for (size_t stack_bytes = least; stack_bytes <= enough_stack; stack_bytes += 16 * 1024) {
    for (auto &call : calls) {
      run_on_thread(stack_bytes, [&] {
        std::string why = why_stopped(call);
        CHECK(why.empty() ? stack_bytes > least : why == "the stack ran out" && stack_bytes < enough_stack / 2);
      });
    }
  }
}

int main() {
  a_thread_of_any_size_gets_the_answer_or_is_told_why_not();
  a_fiber_with_enough_stack_gets_every_answer();
  std::cout << "C++ tests of the stack passed\n";
}
