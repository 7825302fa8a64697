#!/bin/sh
# The limits on a fork's time need an optimized build. A .stet script gets a development one, in
# which an IdMap checks all its slots whenever a space is added or removed.
set -e
stet build bench/forks.stet -o tmp/forks
tmp/forks
