#!/bin/sh
# Builds the benchmarks in a program that has added this package, as tmp/imported-course and
# tmp/imported-corners. They should be as fast as they are when built here. If they aren't, that
# program's brief search for proofs has left guards in the vector code.
set -e
package=$(pwd)
program=$(mktemp -d)
trap 'rm -rf "$program"' EXIT

stet new "$program" tool empty
cd "$program"
stet add "$package" local/slowspeech
cp "$package/demo/speech.stet" "$package/bench/course.stet" "$package/bench/corners.stet" src/
sed 's#import slowspeech#import local/slowspeech#; s#\.\./demo/speech#./speech#' \
  "$package/bench/runs.stet" > src/runs.stet

mkdir -p "$package/tmp"
for name in course corners; do
  stet build "src/$name.stet" -o "$package/tmp/imported-$name"
done
