// Checks that no formula or row takes a call past its memory limit.
#include <sys/resource.h>

#include "check.hpp"
#include "columns.hpp"

using namespace columns;
using Values = std::vector<Value>;

static const std::vector<Input> note_input{{"note", Type::text}};
static const Value long_note = std::string(100'000, 'n');

static long most_process_bytes() {
  rusage usage;
  CHECK(!getrusage(RUSAGE_SELF, &usage));
  return usage.ru_maxrss * 1024;
}

static void many_mentions_of_a_long_text_leave_memory_for_others() {
  Report report(note_input, {{"a", "min(note" + repeat(", note", 9'999) + ")"}});
  thrown<Stopped>([&] { CHECK(report.fill({long_note})[1] == long_note); });
  CHECK(most_process_bytes() < 600'000'000);
  CHECK(report.fill({"ok"})[1] == Value("ok"));
}

static void a_huge_explanation_is_stopped_and_its_cell_is_kept() {
  Row row = Report(note_input, {{"a", "note = note" + repeat(" and note = note", 1'999)}}).fill({long_note});
  CHECK(row[1] == Value(true));
  auto stopped = thrown<Stopped>([&] { row.explain(1); });
  CHECK(stopped && stopped->what() == std::string("memory ran out: the limit is 268435456 bytes"));
  CHECK(row[1] == Value(true));
}

int main() {
  // This comes first, since it goes by the most that the process has ever held.
  many_mentions_of_a_long_text_leave_memory_for_others();
  a_huge_explanation_is_stopped_and_its_cell_is_kept();
  std::cout << "C++ tests of the memory limit passed\n";
}
