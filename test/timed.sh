#!/bin/sh
# The time limits are for optimized code, and `stet test` builds a .stet script without optimizing.
set -eu
folder=$(mktemp -d)
trap 'rm -rf "$folder"' EXIT
stet build test/timed/hermite.stet -o "$folder/hermite"
"$folder/hermite"
