#!/bin/sh
# Runs the demo on its own phrase, which lasts 1,500 ms at 16 kHz, and on files made from that. No
# check changes a file that another one reads, so they can come in any order.
set -e
stet build demo/main.stet --dev -o tmp/demo-dev
demo=$(pwd)/tmp/demo-dev
folder=$(mktemp -d)
trap 'rm -rf "$folder"' EXIT
cd "$folder"
"$demo" say phrase.wav

# Slows a file to out.wav, with any further options.
slow() {
  input=$1
  shift
  rm -f out.wav
  "$demo" slow "$input" out.wav --speed 50 "$@" > said 2>&1
}

# Passages

becomes() {
  ms=$1
  shift
  slow phrase.wav "$@"
  grep -qx "1500 ms became $ms ms" said
  test "$(wc -c < out.wav)" -eq $((44 + 32 * ms))
}

passage_is_refused() {
  if slow phrase.wav "$@"; then exit 1; fi
  grep -q -e "--from is after --to" said
  test ! -e out.wav
}

becomes 3000
becomes 2000 --from 500 --to 1000
becomes 1800 --to 300
becomes 1900 --from 1100
becomes 1900 --from 1100 --to 70000000000000000
becomes 1500 --from 700 --to 700
cmp phrase.wav out.wav

passage_is_refused --from 1000 --to 500
passage_is_refused --from 3000 --to 2000
passage_is_refused --from 1501

# WAV files

# The phrase's bytes from one position up to another. Its format chunk starts at 12, and its data
# chunk at 36.
bytes() { head -c "$2" phrase.wav | tail -c +$(($1 + 1)); }
end=48044

# The phrase with a format chunk of 40 bytes, whose tag is 0xfffe, and a subformat from 0 to 7.
extensible() {
  printf 'RIFF\274\273\0\0WAVEfmt \50\0\0\0\376\377'
  bytes 22 36
  printf '\26\0\20\0\4\0\0\0%b' "\\0$1"
  printf '\0\0\0\0\0\20\0\200\0\0\252\0\70\233\161'
  bytes 36 $end
}

is_slowed_like_the_phrase() {
  slow phrase.wav
  mv out.wav expected.wav
  slow "$1"
  test "$(wc -c < out.wav)" -eq 96044
  cmp expected.wav out.wav
}

file_is_refused() {
  status=0
  slow "$1" || status=$?
  test $status -eq 1
  grep -q "$2" said
  test ! -e out.wav
}

{ bytes 0 12; bytes 36 $end; bytes 12 36; } > data_first.wav
is_slowed_like_the_phrase data_first.wav

extensible 1 > extensible_pcm.wav
is_slowed_like_the_phrase extensible_pcm.wav

extensible 3 > extensible_float.wav
file_is_refused extensible_float.wav "the samples aren't 16-bit mono PCM"

{ bytes 0 40; printf '\377\377\377\377'; bytes 44 $end; } > largest_size.wav
file_is_refused largest_size.wav "that isn't a whole WAV file"

{ bytes 0 12; printf 'data\0\0\0\0'; bytes 12 36; } > empty_data_first.wav
file_is_refused empty_data_first.wav "that isn't a whole WAV file"

# A file whose data size was left at 0 is refused, and keeps its sound even if it's the output too.
{ bytes 0 40; printf '\0\0\0\0'; bytes 44 $end; } > unfinished.wav
cp unfinished.wav both.wav
status=0
"$demo" slow both.wav both.wav > said 2>&1 || status=$?
test $status -eq 1
grep -q "that isn't a whole WAV file" said
cmp unfinished.wav both.wav

# Such a header alone is an empty recording.
{ bytes 0 40; printf '\0\0\0\0'; } > empty.wav
"$demo" slow empty.wav empty.wav > said
grep -qx "0 ms became 0 ms" said

# A clip's end

# Checks the last four levels in the output, or fewer if that's all it has.
ends_with() {
  expected=$1
  shift
  slow "$@"
  od -An -v -td2 -w2 -j44 out.wav | uniq | tail -n 4 | xargs | grep -qx "$expected"
}

# A sound that's cut off at a level of 6,425 fades out, unless its end is left at speed 100.
{ bytes 0 44; head -c 48000 /dev/zero | tr '\0' '\31'; } > cut.wav
ends_with "301 200 100 0" cut.wav
ends_with "301 200 100 0" cut.wav --from 1400 --to 1500
ends_with "6425 0" cut.wav --to 500
