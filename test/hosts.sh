#!/bin/sh
# Builds the library, and runs its C++ callers. It runs in the package's folder.
set -e

stet build --lib c mixer.stet -o dist/c

build() {
  c++ -std=c++20 -O2 -Wall -Wextra -Idist/c "hosts/cpp/$1.cpp" dist/c/libmixer.a -pthread -o "dist/$1"
}

build tests
dist/tests

build standup
dist/standup > dist/standup.txt
diff hosts/cpp/standup.txt dist/standup.txt
