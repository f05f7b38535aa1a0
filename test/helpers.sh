# Shared by the scripts that test the built program, $PROGRAM. Each runs in an empty folder.
export HOME="$PWD/home"
unset XDG_STATE_HOME

fail() {
  echo "$*" >&2
  exit 1
}

# Runs hush, saves what it prints in the files out and err, and checks its exit code. Reports go to
# standard output, so anything on standard error is a mail that nobody asked for.
hush_exits() {
  expected_code=$1
  shift
  code=0
  "$PROGRAM" "$@" > out 2> err || code=$?
  [ "$code" = "$expected_code" ] || fail "$*: expected $expected_code, got $code: $(cat out err)"
  [ ! -s err ] || fail "$*: standard error has: $(cat err)"
}

expect_text() {
  grep -qF -- "$1" out || fail "expected '$1', but got: $(cat out err)"
}

# Checks all that was printed. A \n in $1 is a newline.
expect_output() {
  printf '%b' "$1" | cmp -s - out || fail "expected '$1', but got: $(cat out)"
}

expect_silence() {
  [ ! -s out ] && [ ! -s err ] || fail "expected silence, but got: $(cat out err)"
}

# Tries the command after $1 until it succeeds, for up to $1 seconds.
within() {
  tries=$(($1 * 10))
  shift
  for _ in $(seq "$tries"); do
    "$@" && return
    sleep 0.1
  done
  return 1
}

# Prints the letter for the state of process $1, such as S for sleeping, or nothing if it's gone.
state_of() {
  grep -s '^State:' "/proc/$1/status" | cut -c8
}

# A process that nobody has reaped counts as ended.
has_ended() {
  case $(state_of "$1") in '' | Z) true ;; *) false ;; esac
}

# Starts a command that runs side by side with the others that were started this way.
side_runs=
start_beside() {
  "$@" &
  side_runs="$side_runs $!"
}

# Waits for all of those commands, and fails if any did.
expect_all_passed() {
  failures=0
  for run in $side_runs; do wait "$run" || failures=$((failures + 1)); done
  [ "$failures" = 0 ] || fail "$failures of the runs failed"
}
