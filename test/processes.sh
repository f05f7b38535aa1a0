#!/bin/sh
# Tests how real jobs are started, and the ways in which they end.
set -eu
. "$(dirname "$0")/helpers.sh"

hush_exits 0 sh -c 'echo chatter; echo warning >&2'
expect_silence

hush_exits 127 ./missing
expect_text 'command not found'
touch not-executable
hush_exits 126 ./not-executable
hush_exits 137 sh -c 'kill -9 $$'
expect_text 'killed by SIGKILL'

# The job gets the wrapper's input, variables and descriptors, and arguments that aren't UTF-8.
echo input | GREETING=hello hush_exits 0 sh -c 'echo "$(cat) $GREETING $1" >&7' - "$(printf '\377')" 7> got
printf 'input hello \377\n' | cmp - got

# A daemon that holds the job's output open neither delays the report nor is killed.
hush_exits 1 sh -c 'sleep 60 & echo $! > daemon; exit 1'
state=$(cut -d' ' -f3 "/proc/$(cat daemon)/stat")
kill "$(cat daemon)"
[ "$state" = S ] || fail "the daemon's state was $state"
