#!/bin/sh
# Tests jobs that print far more than is kept in memory.
set -eu
. "$(dirname "$0")/helpers.sh"

# Both streams are printed whole, whether or not there's a temporary folder to hold them.
seq 5000000 > numbers
{
  printf 'NEW FAILURE: big\nEnded with: exit code 1\n\n--- standard error ---\n'
  cat numbers
  printf '\n--- standard output ---\n'
  cat numbers
} > expected

mkdir spool
for folder in spool missing; do
  export TMPDIR="$PWD/$folder"
  hush_exits 1 --state "$folder-state" --name big sh -c 'cat numbers >&2 & cat numbers; wait; exit 1'
  cmp expected out
  hush_exits 1 --state "$folder-state" --name big sh -c 'cat numbers; cat numbers >&2; exit 1'
  expect_silence
done
[ -z "$(ls -A spool)" ] || fail "a temporary file was left behind"

# One huge line, of the kind that's slowest to mask, is still recognized the second time.
job='yes 1 | head -c 20000000 | tr "\n" " "; exit 1'
hush_exits 1 sh -c "$job"
hush_exits 1 sh -c "$job"
expect_silence

# No part of a line is searched again for each word that follows it.
for piece in /. // .aB3456 'a1;' '6 Jan ' '06:06] ' '1/6/2027] '; do
  yes "$piece" | tr -d '\n' | head -c 1000000 > line
  timeout 30 "$PROGRAM" --name "$piece" sh -c 'cat line; exit 1' > out || true
  grep -q 'NEW FAILURE' out || fail "a line of $piece took too long"
done
