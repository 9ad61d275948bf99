// What the C++ test programs share. A check that fails ends the program.
#pragma once

#include <cstdio>
#include <cstdlib>

#define CHECK(...) check((__VA_ARGS__), #__VA_ARGS__, __FILE__, __LINE__)

inline void check(bool holds, const char* condition, const char* file, int line) {
  if (holds) return;
  std::fprintf(stderr, "%s:%d: failed: %s\n", file, line, condition);
  std::abort();
}

// Returns the failure that a call throws.
template <class Expected>
Expected failure_of(auto call) {
  try {
    call();
  } catch (const Expected& failure) {
    return failure;
  }
  std::fputs("a call that should have thrown didn't\n", stderr);
  std::abort();
}
