// Stops the library's calls partway, and checks that the program can carry on.
#include <pthread.h>

#include <atomic>
#include <cstdlib>

#include "check.hpp"
#include "columns.h"
#include "columns.hpp"

using namespace columns;

// The library's memory comes through these, so that it can be counted.
static std::atomic<long> blocks_held = 0;

static void *counted(void *block) {
  if (block) blocks_held++;
  return block;
}

static const columns_Allocator allocator{
    .allocate = [](size_t size) { return counted(std::malloc(size)); },
    .allocate_zeros = [](size_t size) { return counted(std::calloc(size, 1)); },
    .resize = [](void *block, size_t size) { return block ? std::realloc(block, size) : counted(std::malloc(size)); },
    .release =
        [](void *block) {
          if (block) blocks_held--;
          std::free(block);
        },
};

static void run_on_thread(size_t stack_bytes, std::function<void()> action) {
  auto run = [](void *given) -> void * {
    (*static_cast<std::function<void()> *>(given))();
    return nullptr;
  };
  pthread_attr_t attributes;
  pthread_t thread;
  CHECK(!pthread_attr_init(&attributes) && !pthread_attr_setstacksize(&attributes, stack_bytes));
  CHECK(!pthread_create(&thread, &attributes, run, &action) && !pthread_join(thread, nullptr));
}

static void a_row_that_runs_out_of_stack_keeps_no_memory() {
  std::string deep = "x";
  for (int i = 0; i < 64; i++) deep = "if(false or true and 1 = 0 + 1 * " + deep + ", 1)";
  Report report({{"x", Type::number}}, {{"y", deep}});

  long before = blocks_held;
  run_on_thread(128 * 1024, [&] { CHECK(thrown<Stopped>([&] { report.fill({Decimal{"1"}}); }).has_value()); });
  CHECK(blocks_held == before);
  CHECK(report.fill({Decimal{"1"}})[1] == Value(Decimal{"1"}));
}

int main() {
  columns_use_allocator(&allocator);
  a_row_that_runs_out_of_stack_keeps_no_memory();
  std::cout << "C++ tests of stopped calls passed\n";
}
