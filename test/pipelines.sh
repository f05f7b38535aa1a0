#!/bin/sh
# Tests what the real bash prints when a command or a part of a pipeline is killed, by any signal.
set -eu
. "$(dirname "$0")/helpers.sh"

cat > job <<'END'
ulimit -c 0
for signal in $(seq 64); do
  case $(kill -l "$signal") in STOP | TSTP | TTIN | TTOU) continue ;; esac
  sh -c 'kill -$0 $$' "$signal"
  sh -c 'exit $0' "$1" | sh -c 'kill -$0 $$' "$signal" | true | sh -c 'kill -9 $$'
done
exit 1
END

# This also uses up the lowest process numbers. A job's own is masked even where it's a signal's.
bash job 3 > out 2>&1 || true
expect_text 'File size limit exceeded'

hush_exits 1 --name job --lines 1000 bash job 3
expect_text 'NEW FAILURE'
hush_exits 1 --name job --lines 1000 bash job 3
expect_silence
hush_exits 1 --name job --lines 1000 bash job 4
expect_text 'CHANGED FAILURE'
