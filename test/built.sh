#!/bin/sh
# Builds and runs the programs in test/built. As scripts they wouldn't be optimized, and the vector
# code would run a lane at a time.
set -e
for name in ten_minutes two_cores; do
  stet build "test/built/$name.stet" -o "tmp/$name"
  "tmp/$name"
done
