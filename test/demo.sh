#!/bin/sh
# Runs the demo on its own phrase, which lasts 1,500 ms at 16 kHz, and on a sound that's cut off.
set -e
stet build demo/main.stet --dev -o tmp/demo-dev
folder=$(mktemp -d)
trap 'rm -rf "$folder"' EXIT
tmp/demo-dev say "$folder/in.wav"

slow() {
  rm -f "$folder/out.wav"
  tmp/demo-dev slow "$folder/in.wav" "$folder/out.wav" --speed 50 "$@" > "$folder/said" 2>&1
}

becomes() {
  ms=$1
  shift
  slow "$@"
  grep -qx "1500 ms became $ms ms" "$folder/said"
  test "$(wc -c < "$folder/out.wav")" -eq $((44 + 32 * ms))
}

is_refused() {
  if slow "$@"; then exit 1; fi
  grep -q -e "--from is after --to" "$folder/said"
  test ! -e "$folder/out.wav"
}

becomes 3000
becomes 2000 --from 500 --to 1000
becomes 1800 --to 300
becomes 1900 --from 1100
becomes 1900 --from 1100 --to 70000000000000000
becomes 1500 --from 700 --to 700
cmp "$folder/in.wav" "$folder/out.wav"

is_refused --from 1000 --to 500
is_refused --from 3000 --to 2000
is_refused --from 1501

# A file whose data size was left at 0 is refused, and keeps its sound even if it's the output too.
{ head -c 40 "$folder/in.wav"; head -c 4 /dev/zero; tail -c +45 "$folder/in.wav"; } > "$folder/0.wav"
cp "$folder/0.wav" "$folder/both.wav"
status=0
tmp/demo-dev slow "$folder/both.wav" "$folder/both.wav" > "$folder/said" 2>&1 || status=$?
test $status -eq 1
grep -q "that isn't a whole WAV file" "$folder/said"
cmp "$folder/0.wav" "$folder/both.wav"

# Its header alone is an empty recording.
head -c 44 "$folder/0.wav" > "$folder/both.wav"
tmp/demo-dev slow "$folder/both.wav" "$folder/both.wav" > "$folder/said"
grep -qx "0 ms became 0 ms" "$folder/said"

# Checks the last four levels in the output, or fewer if that's all it has.
ends_with() {
  expected=$1
  shift
  slow "$@"
  od -An -v -td2 -w2 -j44 "$folder/out.wav" | uniq | tail -n 4 | xargs | grep -qx "$expected"
}

# A sound that's cut off at a level of 6,425 fades out, unless its end is left at speed 100.
{ head -c 44 "$folder/in.wav"; head -c 48000 /dev/zero | tr '\0' '\31'; } > "$folder/cut.wav"
mv "$folder/cut.wav" "$folder/in.wav"
ends_with "301 200 100 0"
ends_with "301 200 100 0" --from 1400 --to 1500
ends_with "6425 0" --to 500
