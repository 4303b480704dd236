#!/bin/sh
set -e
# Calls the library from C++.

hosts/cpp/build_for_test.sh interface_tests
dist/test/interface_tests/interface_tests
