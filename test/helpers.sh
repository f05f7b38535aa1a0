# Shared by the scripts that test the built program, $PROGRAM. Each runs in an empty folder.
export HOME="$PWD/home"
unset XDG_STATE_HOME

fail() {
  echo "$*" >&2
  exit 1
}

# Runs hush, saves what it prints in the files out and err, and checks its exit code. Reports go to
# standard output, so anything on standard error is a mail that nobody asked for.
hush_exits() {
  expected_code=$1
  shift
  code=0
  "$PROGRAM" "$@" > out 2> err || code=$?
  [ "$code" = "$expected_code" ] || fail "$*: expected $expected_code, got $code: $(cat out err)"
  [ ! -s err ] || fail "$*: standard error has: $(cat err)"
}

expect_text() {
  grep -qF -- "$1" out || fail "expected '$1', but got: $(cat out err)"
}

expect_silence() {
  [ ! -s out ] && [ ! -s err ] || fail "expected silence, but got: $(cat out err)"
}

# Tries a command until it succeeds, for up to 30 s.
eventually() {
  for _ in $(seq 300); do
    "$@" && return
    sleep 0.1
  done
  return 1
}
