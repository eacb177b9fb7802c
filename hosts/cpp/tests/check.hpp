// What the C++ tests share.
#pragma once

#include <pthread.h>

#include <cstdlib>
#include <functional>
#include <iostream>
#include <optional>
#include <string>

#define CHECK(...) check((__VA_ARGS__), #__VA_ARGS__, __FILE__, __LINE__)

inline void check(bool holds, const char *condition, const char *file, int line) {
  if (holds) return;
  std::cerr << file << ":" << line << ": failed: " << condition << "\n";
  std::exit(1);
}

template <class Error, class Action> std::optional<Error> thrown(Action action) {
  try {
    action();
  } catch (const Error &error) {
    return error;
  }
  return std::nullopt;
}

inline std::string repeat(const std::string &text, int count) {
  std::string repeated;
  for (int i = 0; i < count; i++) repeated += text;
  return repeated;
}

// README.md and columns.hpp tell hosts to leave this much.
constexpr size_t enough_stack = 1024 * 1024;

inline void run_on_thread(size_t stack_bytes, std::function<void()> action) {
  auto run = [](void *given) -> void * {
    (*static_cast<std::function<void()> *>(given))();
    return nullptr;
  };
  pthread_attr_t attributes;
  pthread_t thread;
  CHECK(!pthread_attr_init(&attributes) && !pthread_attr_setstacksize(&attributes, stack_bytes));
  CHECK(!pthread_create(&thread, &attributes, run, &action) && !pthread_join(thread, nullptr));
}
