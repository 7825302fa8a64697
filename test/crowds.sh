#!/bin/sh
# These limits on time need an optimized build, as those in forks.sh do.
set -e
stet build bench/crowds.stet -o tmp/crowds
tmp/crowds
