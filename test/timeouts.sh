#!/bin/sh
# Tests what becomes of a job's processes under --timeout, for each way that they can be arranged.
# Only a job that overran is signaled. Its whole group then gets SIGTERM, and 10 s before SIGKILL.
set -eu
. "$(dirname "$0")/helpers.sh"

# A helper that does $1 when it gets SIGTERM. It ends by itself after a minute.
cat > helper <<'END'
case $1 in
  quits) trap 'touch warned; exit 1' TERM ;;
  cleans) trap 'touch warned; sleep 3; seq 50000 && touch cleaned; exit 1' TERM ;;
  stays) trap 'touch warned' TERM ;;
esac
echo $$ > pid
for _ in $(seq 60); do sleep 1 & wait; done
END

# Runs one job with a helper, in a folder of its own.
try_job() (
  ending=$1 reaction=$2 output=$3 session=$4
  name="$ending-$reaction-$output-$session"
  mkdir "$name"
  cd "$name"
  trap 'has_ended "$(cat pid)" || kill -9 "$(cat pid)"' EXIT

  job="sh ../helper $reaction"
  [ "$session" = same ] || job="setsid $job"
  [ "$output" = piped ] || job="$job > log 2>&1"
  case $ending in
    succeeds) code=0 job="$job & sleep 1.1" ;;
    fails) code=3 job="$job & sleep 1.1; exit 3" ;;
    hangs) code=124 job="$job & sleep 60" ;;
    resists) code=124 job="$job & trap '' TERM; sleep 60" ;;
  esac

  started=$(date +%s)
  hush_exits "$code" --name "$name" --timeout 3s sh -c "$job"
  seconds=$(($(date +%s) - started))
  sleep 0.5

  if [ "$code" != 124 ] || [ "$session" = own ]; then
    ! has_ended "$(cat pid)" && [ ! -e warned ] || fail "$name: the helper was signaled"
  else
    has_ended "$(cat pid)" || fail "$name: the helper is still running"
    [ -e warned ] || fail "$name: the helper was killed with no warning"
    [ "$reaction" != cleans ] || [ -e cleaned ] || fail "$name: the cleanup was cut short"
    [ "$reaction-$output" != cleans-piped ] || expect_text 50000
    [ "$reaction" != stays ] || [ "$seconds" -ge 13 ] || fail "$name: killed after $seconds s"
  fi

  # The report doesn't wait out the 10 s once everything has ended.
  case $ending-$reaction-$session in
    hangs-quits-same | hangs-cleans-same) [ "$seconds" -lt 13 ] || fail "$name: took $seconds s" ;;
  esac
)

for ending in succeeds fails hangs resists; do
  for reaction in quits cleans stays; do
    for output in piped logged; do
      for session in same own; do
        start_beside try_job "$ending" "$reaction" "$output" "$session"
      done
    done
  done
done

expect_all_passed
