// What the C++ tests share.
#pragma once

#include <pthread.h>

#include <cstdlib>
#include <functional>
#include <iostream>
#include <optional>
#include <string>
#include <vector>

#include "columns.hpp"

using Values = std::vector<columns::Value>;

#define CHECK(...) check((__VA_ARGS__), #__VA_ARGS__, __FILE__, __LINE__)

inline void check(bool holds, const char *condition, const char *file, int line) {
  if (holds) return;
  std::cerr << file << ":" << line << ": failed: " << condition << "\n";
  std::exit(1);
}

template <class Error, class Action> std::optional<Error> thrown(Action action) {
  try {
    action();
  } catch (const Error &error) {
    return error;
  }
  return std::nullopt;
}

// The message with which the action was stopped, or nothing if it wasn't.
template <class Action> std::string why_stopped(Action action) {
  auto stopped = thrown<columns::Stopped>(action);
  CHECK(!stopped || *stopped->what());
  return stopped ? stopped->what() : "";
}

inline std::string repeat(const std::string &text, int count) {
  std::string repeated;
  for (int i = 0; i < count; i++) repeated += text;
  return repeated;
}

constexpr int max_nesting = 64;

// Calls `function` at each of `depth` levels around `core`, and goes through every level of precedence
// between one call and the next, which takes the most stack. The function is "if", or else one that takes a
// condition. The formula is 1 if `core` and the function's answers are.
inline std::string deepest_formula(const std::string &function, const std::string &core, int depth = max_nesting) {
  return repeat(function + "(false or true and 1 = 0 + 1 * ", depth) + core +
         repeat(function == "if" ? ", 1)" : ")", depth);
}

// README.md and columns.hpp tell hosts to leave this much.
constexpr size_t enough_stack = 1024 * 1024;

inline void run_on_thread(size_t stack_bytes, std::function<void()> action) {
  auto run = [](void *given) -> void * {
    (*static_cast<std::function<void()> *>(given))();
    return nullptr;
  };
  pthread_attr_t attributes;
  pthread_t thread;
  CHECK(!pthread_attr_init(&attributes) && !pthread_attr_setstacksize(&attributes, stack_bytes));
  CHECK(!pthread_create(&thread, &attributes, run, &action) && !pthread_join(thread, nullptr));
}
