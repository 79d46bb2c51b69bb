#!/bin/sh
# Builds and runs each program in test/timing/, which has all the checks of time. They aren't
# directly in test/, since Stet would run them unoptimized there, and their limits are for a built
# program.
set -eu

for source in test/timing/*.stet; do
  name=$(basename "$source" .stet)
  if [ "$name" = limits ]; then continue; fi  # It's their shared helper.
  stet build "$source" -o "tmp/$name"
  "tmp/$name"
done
