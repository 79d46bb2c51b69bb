#!/bin/sh
# Builds and runs each program in tests/timing/, which has all the checks of time. They aren't
# scripts in test/ themselves, since those run unoptimized, and the limits are for a built program.
set -eu

for source in tests/timing/*.stet; do
  name=$(basename "$source" .stet)
  if [ "$name" = limits ]; then continue; fi  # It's their shared helper.
  stet build "$source" -o "tmp/$name"
  "tmp/$name"
done
