#!/bin/sh
# Builds the library for C++, and runs the C++ programs against it. It runs in the package's folder.
set -eu

cxx="c++ -std=c++20 -O2 -Wall -Wextra -Werror -Idist/c"

stet build --lib c columns.stet -o dist/c
cc -O2 -c dist/c/columns_rt.c -o dist/columns_rt.o
$cxx -c hosts/cpp/columns.cpp -o dist/columns.o

build() {
  $cxx "hosts/cpp/$1.cpp" dist/columns.o dist/columns_rt.o dist/c/libcolumns.a -pthread -o "dist/$1"
}

build tests
dist/tests

build crossing
dist/crossing

build misuse
dist/misuse

build stopping
dist/stopping

build stack
dist/stack

build memory
dist/memory

build demo
dist/demo > dist/demo.txt
diff test/expected/demo.txt dist/demo.txt
if dist/demo a 'b + 1' b 'a * 2' 2> dist/refusal.txt; then exit 1; fi
echo 'a: the formulas go in a circle: a -> b -> a' | diff - dist/refusal.txt

build large
dist/large
