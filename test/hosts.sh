#!/bin/sh
set -e
# Builds the library for C++, and runs its tests. It runs in the package's folder.

stet build --lib c workquote.stet -o dist
(cd dist && cc -O2 -c workquote_rt.c workquote_try.c && ar rs libworkquote.a workquote_rt.o workquote_try.o)

build() {
  c++ -std=c++17 -O2 -Wall -Wextra -Werror -Idist "hosts/cpp/$1.cpp" dist/libworkquote.a -pthread -o "dist/$1"
}

build tests
dist/tests
