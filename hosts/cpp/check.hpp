// What the C++ tests share.
#pragma once

#include <cstdlib>
#include <iostream>
#include <optional>
#include <string>

#define CHECK(...) check((__VA_ARGS__), #__VA_ARGS__, __FILE__, __LINE__)

inline void check(bool holds, const char *condition, const char *file, int line) {
  if (holds) return;
  std::cerr << file << ":" << line << ": failed: " << condition << "\n";
  std::exit(1);
}

template <class Error, class Action> std::optional<Error> thrown(Action action) {
  try {
    action();
  } catch (const Error &error) {
    return error;
  }
  return std::nullopt;
}

inline std::string repeat(const std::string &text, int count) {
  std::string repeated;
  for (int i = 0; i < count; i++) repeated += text;
  return repeated;
}
