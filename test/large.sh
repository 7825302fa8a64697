#!/bin/sh
# Builds and runs the large tests, which are in tests/large/.
set -e

run() {
  name=$1
  shift
  stet build "tests/large/$name.stet" "$@" -o "tmp/$name"
  "tmp/$name"
}

run sizes --dev

# These limits on time need an optimized build. In a development one, an IdMap checks all its slots
# whenever a space is added or removed.
run forks
run crowds
