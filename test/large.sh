#!/bin/sh
# Tests jobs that print far more than is kept in memory.
set -eu
. "$(dirname "$0")/helpers.sh"

# Both streams are printed whole, whether or not there's a temporary folder to hold them.
seq 5000000 > numbers
{
  printf 'NEW FAILURE: big\nEnded with: exit code 1\n\n--- standard error ---\n'
  cat numbers
  printf '\n--- standard output ---\n'
  cat numbers
} > expected

mkdir spool
for folder in spool missing; do
  export TMPDIR="$PWD/$folder"
  hush_exits 1 --state "$folder-state" --name big sh -c 'cat numbers >&2 & cat numbers; wait; exit 1'
  cmp expected out
  hush_exits 1 --state "$folder-state" --name big sh -c 'cat numbers; cat numbers >&2; exit 1'
  expect_silence
done
[ -z "$(ls -A spool)" ] || fail "a temporary file was left behind"

# One huge line, of the kind that's slowest to mask, is still recognized the second time.
job='yes 1 | head -c 20000000 | tr "\n" " "; exit 1'
hush_exits 1 sh -c "$job"
hush_exits 1 sh -c "$job"
expect_silence

# No part of a line is searched again for each word that follows it.
for piece in /. // .aB3456 'a1;' '6 Jan ' '06:06] ' '1/6/2027] ' 1.2.tmp@ /tmp/aé; do
  yes "$piece" | tr -d '\n' | head -c 1000000 > line
  timeout 30 "$PROGRAM" --name "$piece" sh -c 'cat line; exit 1' > out || true
  grep -q 'NEW FAILURE' out || fail "a line of $piece took too long"
done

# Nor is a long word searched again for each place where a pattern could start.
head -c 3000000 /dev/zero | tr '\0' a > line
timeout 30 "$PROGRAM" --name word --mask '{word}.' --skip 'a{word}.' --keep 'aa{word}!' \
  sh -c 'cat line; exit 1' > out || true
grep -q 'NEW FAILURE' out || fail "patterns took too long on a long word"

# Skipped lines are all printed, and make no news wherever the last 1 MiB starts among them.
job='seq -f "copied row %.0f" "$0"; echo disk full >&2; exit 1'
hush_exits 1 --name rows --skip 'copied row' sh -c "$job" 500000
[ "$(grep -c 'copied row' out)" = 500000 ] || fail "skipped lines weren't all printed"
for rows in 100001 100002 300000 9; do
  hush_exits 1 --name rows --skip 'copied row' sh -c "$job" "$rows"
  expect_silence
done

# New lines are found among as many as 1 MiB holds. They're letters, since one of the numbers
# could be the job's own process number, which is masked.
hush_exits 1 --name many --lines 1000000 sh -c 'seq 100000 | tr 0-9 a-j; exit 1'
hush_exits 1 --name many --lines 1000000 sh -c 'seq 160000 | tr 0-9 a-j; exit 1'
expect_text '... and 59990 more'
