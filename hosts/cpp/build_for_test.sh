#!/bin/sh
set -e
# Builds hosts/cpp/NAME.cpp as dist/test/NAME/NAME, from the package's folder. The scripts in test/
# run side by side, so each program gets its own build of the library.

name=$1
out=dist/test/$name
stet build --lib c workquote.stet -o "$out"
(cd "$out" && cc -O2 -c workquote_rt.c workquote_try.c && ar rs libworkquote.a workquote_rt.o workquote_try.o)
c++ -std=c++17 -O2 -Wall -Wextra -Werror -I"$out" "hosts/cpp/$name.cpp" "$out/libworkquote.a" -pthread -o "$out/$name"
