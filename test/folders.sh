#!/bin/sh
# Tests history folders that hush didn't make. The runtime's own remarks on standard error only
# show in the built program.
set -eu
. "$(dirname "$0")/helpers.sh"
umask 022

# Runs a script as the job `backup`, with its history in $folder, and checks all that's printed.
backup_prints() {
  hush_exits "$1" --state "$folder" --name backup sh -c "$2"
  expect_output "$3"
}

disk_full='echo disk full >&2; exit 1'
announcement='NEW FAILURE: backup\nEnded with: exit code 1\n\n--- standard error ---\ndisk full\n'

folder=state
mkdir state
echo 'not a history' > state/other.txt
backup_prints 1 "$disk_full" "$announcement"
backup_prints 1 "$disk_full" ''
backup_prints 2 'chmod 775 state; echo no route >&2; exit 2' \
  'CHANGED FAILURE: backup\nEnded with: exit code 2\n\n--- standard error ---\nno route\n'
backup_prints 1 "$disk_full" ''
backup_prints 3 'stat -c %a state state/*.history; exit 3' \
  'CHANGED FAILURE: backup\nEnded with: exit code 3\n\n--- standard output ---\n775\n600\n'

folder=.
chmod 755 .
echo 'not a history' > other.txt
backup_prints 1 "$disk_full" "$announcement"
backup_prints 1 "$disk_full" ''

# Takes a job through every kind of report, and prints all that hush said, without the times.
transcript() {
  for step in '0 1h' '1 1h' '1 1h' '2 1h' '1 0.1ms' '1 1h' '0 1h' '0 1h' '1 1h'; do
    hush_exits "${step% *}" "$@" --remind "${step#* }" --name job sh -c "exit ${step% *}"
    echo "step $step"
    sed 's/[-0-9]* [:0-9]* UTC/TIME/g' out
  done
}

expect_mode() {
  wanted=$1
  shift
  [ "$(stat -c %a "$@" | sort -u)" = "$wanted" ] || fail "expected $wanted: $(stat -c '%a %n' "$@")"
}

# What hush makes is private whatever the umask, which the job still gets.
umask 000
transcript --state made/by/hush > expected
expect_mode 700 made made/by made/by/hush
expect_mode 600 made/by/hush/*
hush_exits 1 --state made/by/hush sh -c 'umask; exit 1'
expect_text 0000
umask 022

# Checks that the existing folder $1, which the other arguments name, serves as well as that one.
expect_usual() {
  existing=$1
  shift
  mode=$(stat -c %a "$existing")
  transcript "$@" > actual
  diff expected actual || fail "another output with mode $mode and $*"
  expect_mode "$mode" "$existing"
  expect_mode 600 "$existing"/*.history "$existing"/*.lock
  rm "$existing"/*.history "$existing"/*.lock
}

digits='0 1 2 3 4 5 6 7'
modes=$(for group in $digits; do for others in $digits; do echo "7$group$others"; done; done)
for mode in $modes 1770 1777 2775 3777; do
  mkdir -m "$mode" "mode-$mode"
  expect_usual "mode-$mode" --state "mode-$mode"
done

mkdir -p open/below "$HOME/.local/state/hush" xdg/hush
ln -s open link
for name in open/ open/. open/below/.. "$PWD/open" link link/ link/.; do
  expect_usual open --state "$name"
done
expect_usual "$HOME/.local/state/hush"
(export XDG_STATE_HOME="$PWD/xdg" && expect_usual xdg/hush)

# The rest needs root. It can use another user's folder, but not one that anyone could have put there.
chown 1000 open 2> /dev/null && [ "$(id -u)" = 0 ] || exit 0
expect_usual open --state open
mv open mode-1777
for name in open open/ open/. open/below/..; do
  hush_exits 1 --state "mode-1777/$name" --name job false
  expect_text 'access is denied'
  expect_text 'FAILED: job'
done
