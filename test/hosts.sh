#!/bin/sh
# Builds the library for C++, and runs each program in hosts/cpp/ and the one in README.md. It runs
# in the package's folder.
set -eu

stet build --lib c comicscroll.stet -o dist/c

for source in hosts/cpp/*.cpp; do
  program=dist/$(basename "$source" .cpp)
  c++ -std=c++17 -O2 -Wall -Wextra -Werror -Idist/c "$source" dist/c/libcomicscroll.a -pthread -o "$program"
  "$program"
done

# README.md's first program has to print just what's shown there.
block() { sed -n "/^\`\`\`$1\$/,/^\`\`\`\$/p" README.md | sed '1d;$d'; }
block cpp > dist/first.cpp
c++ -std=c++17 -O2 -Wall -Wextra -Werror -Idist/c -Ihosts/cpp dist/first.cpp dist/c/libcomicscroll.a -pthread -o dist/first
dist/first > dist/first.txt
block text | diff - dist/first.txt
