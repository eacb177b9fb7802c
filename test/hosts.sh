#!/bin/sh
# Builds the library for C++, and runs the C++ programs against it. It runs in the package's folder.
set -eu

cxx="c++ -std=c++20 -O2 -Wall -Wextra -Werror -Idist/c -Ihosts/cpp"

stet build --lib c columns.stet -o dist/c
cc -O2 -c dist/c/columns_rt.c -o dist/columns_rt.o
$cxx -c hosts/cpp/columns.cpp -o dist/columns.o

build() {
  $cxx "$1" dist/columns.o dist/columns_rt.o dist/c/libcolumns.a -pthread -o "$2"
}

# The tests are built side by side, but run one at a time, since some compare their own timings.
builds=
for source in hosts/cpp/tests/*.cpp; do
  build "$source" "dist/$(basename "$source" .cpp)" &
  builds="$builds $!"
done
for job in $builds; do wait "$job"; done
for source in hosts/cpp/tests/*.cpp; do "dist/$(basename "$source" .cpp)"; done

build hosts/cpp/demo.cpp dist/demo
dist/demo > dist/demo.txt
diff test/expected/demo.txt dist/demo.txt
if dist/demo a 'b + 1' b 'a * 2' 2> dist/refusal.txt; then exit 1; fi
echo 'a: the formulas go in a circle: a -> b -> a' | diff - dist/refusal.txt

# Prints one of README.md's blocks of code, given its language and which of those it is.
readme_block() {
  awk -v fence='```'"$1" -v wanted="$2" \
    '/^```/ { is_inside = $0 == fence && ++seen == wanted; next } is_inside' README.md
}

for example in 1 2; do
  readme_block cpp $example > dist/example.cpp
  build dist/example.cpp dist/example
  dist/example > dist/example.txt
  readme_block text $example | diff - dist/example.txt
done
