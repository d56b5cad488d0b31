#!/bin/sh
# Builds the library for C++, and runs each program in hosts/cpp/. It runs in the package's folder.
set -eu

stet build --lib c comicscroll.stet -o dist/c

for source in hosts/cpp/*.cpp; do
  program=dist/$(basename "$source" .cpp)
  c++ -std=c++17 -O2 -Wall -Wextra -Werror -Idist/c "$source" dist/c/libcomicscroll.a -pthread -o "$program"
  "$program"
done
