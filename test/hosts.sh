#!/bin/sh
# Builds the library for C++, and runs its callers. It runs in the package's folder.
set -e

stet build --lib c snappack.stet -o dist/c

compile() {
  c++ -std=c++20 -O2 -Wall -Wextra -Idist/c "hosts/cpp/$1.cpp" dist/c/libsnappack.a \
    -pthread -o "dist/$1"
}

compile tests
dist/tests

compile demo
dist/demo

compile bench
