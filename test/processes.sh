#!/bin/sh
# Tests how real jobs are started, and the ways in which they end.
set -eu
. "$(dirname "$0")/helpers.sh"

# Checks that the process in the file `daemon` was neither killed nor stopped, and then ends it.
expect_daemon_spared() {
  state=$(state_of "$(cat daemon)")
  kill "$(cat daemon)"
  [ "$state" = S ] || fail "the daemon's state was $state"
}

hush_exits 0 sh -c 'echo chatter; echo warning >&2'
expect_silence

hush_exits 127 ./missing
expect_text 'command not found'
touch not-executable
hush_exits 126 ./not-executable
hush_exits 137 sh -c 'kill -9 $$'
expect_text 'killed by SIGKILL'

hush_exits 127 no-such-command 'two words'
expect_output "NEW FAILURE: no-such-command 'two words'\nEnded with: command not found\n"

# What a job printed before it was killed, or before it timed out, is reported.
printf 'row one\nrow two' | hush_exits 137 --name job sh -c 'cat; kill -9 $$'
expect_output 'NEW FAILURE: job\nEnded with: killed by SIGKILL\n\n--- standard output ---\nrow one\nrow two\n'
hush_exits 124 --name job --timeout 2s sh -c 'echo connecting >&2; exec sleep 8'
expect_output 'CHANGED FAILURE: job\nEnded with: timed out\n\n--- standard error ---\nconnecting\n'

echo 'echo "no first line, $1"; exit 4' > plain-script
chmod +x plain-script
hush_exits 4 ./plain-script 'two  words'
expect_text 'no first line, two  words'

# The job gets the wrapper's input, variables and descriptors, and arguments that aren't UTF-8.
echo input | GREETING=hello hush_exits 0 sh -c 'echo "$(cat) $GREETING $1" >&7' - "$(printf '\377')" 7> got
printf 'input hello \377\n' | cmp - got

# A daemon that holds the job's output open neither delays the report nor is killed.
hush_exits 1 sh -c 'sleep 60 & echo $! > daemon; exit 1'
expect_daemon_spared

# It can still write once hush has gone.
hush_exits 0 sh -c '(sleep 3; echo log; touch ok) &'
expect_silence
within 30 test -e ok || fail "the daemon died as it wrote"

# A timeout stops the commands that a script started, too.
hush_exits 124 --timeout 1s sh -c 'sleep 60 & echo $! > child; wait'
expect_text 'timed out'
within 5 has_ended "$(cat child)" || fail "the job's child is still running"

# It gives them time to clean up, even if the script ends at once and they write to a log.
echo 'trap "sleep 1; touch cleaned; exit 1" TERM; sleep 60 & wait' > worker
hush_exits 124 --timeout 1s sh -c 'sh worker > log 2>&1; true'
[ -e cleaned ] || fail "the worker was killed as it cleaned up"

# It spares the daemon of a job that ended in time.
hush_exits 0 --timeout 1s sh -c 'sleep 60 & echo $! > daemon'
expect_daemon_spared

# SIGTERM reaches the job and its commands, and what the job says as it cleans up is reported.
rm child
"$PROGRAM" sh -c 'trap "echo cleaned $((1 + 1)); exit 3" TERM; sleep 60 & echo $! > child; wait' > out 2> err &
wrapper=$!
until [ -s child ]; do sleep 0.1; done
sleep 0.2
kill "$wrapper"
wait "$wrapper" && fail "the wrapper succeeded" || [ $? = 3 ]
expect_text 'cleaned 2'
within 5 has_ended "$(cat child)" || fail "the job's child is still running"
