#!/bin/sh
# Builds and runs the programs in timing/. They aren't scripts themselves, because those run
# unoptimized, and the limits on time are for a built program.
set -eu

for name in long_primes prime_forms empty_circles empty_forms; do
  stet build "timing/$name.stet" -o "tmp/$name"
  "tmp/$name"
done
