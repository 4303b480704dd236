#!/bin/sh
set -e
# Quotes large updates from C++, and compares their times.

hosts/cpp/build_for_test.sh speed_tests
dist/test/speed_tests/speed_tests
