#!/bin/sh
# Builds the library for C++, and runs its callers. It runs in the package's folder.
set -e

stet build --lib c snappack.stet -o dist/c

compile() {
  name=$1
  shift
  c++ -std=c++20 -O2 -Wall -Wextra -Idist/c "hosts/cpp/$name.cpp" "$@" dist/c/libsnappack.a \
    -pthread -o "dist/$name"
}

compile tests
dist/tests

# snappack_use_allocator isn't in the archive.
cc -O2 -c dist/c/snappack_rt.c -o dist/snappack_rt.o
compile memory_tests dist/snappack_rt.o
dist/memory_tests

compile demo
dist/demo

compile bench
