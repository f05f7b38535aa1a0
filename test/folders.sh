#!/bin/sh
# Tests history folders that hush didn't make. The runtime's own remarks on standard error only
# show in the built program.
set -eu
. "$(dirname "$0")/helpers.sh"
umask 022

# Runs a script as the job `backup`, with its history in $folder, and checks all that's printed.
backup_prints() {
  hush_exits "$1" --state "$folder" --name backup sh -c "$2"
  printf '%b' "$3" | cmp -s - out || fail "$2: expected '$3', but got: $(cat out)"
  [ ! -s err ] || fail "$2: standard error has: $(cat err)"
}

disk_full='echo disk full >&2; exit 1'
announcement='NEW FAILURE: backup\nEnded with: exit code 1\n\n--- standard error ---\ndisk full\n'

folder=state
mkdir state
echo 'not a history' > state/other.txt
backup_prints 1 "$disk_full" "$announcement"
backup_prints 1 "$disk_full" ''
backup_prints 2 'chmod 775 state; echo no route >&2; exit 2' \
  'CHANGED FAILURE: backup\nEnded with: exit code 2\n\n--- standard error ---\nno route\n'
backup_prints 1 "$disk_full" ''
backup_prints 3 'stat -c %a state state/*.history; exit 3' \
  'CHANGED FAILURE: backup\nEnded with: exit code 3\n\n--- standard output ---\n775\n600\n'

folder=.
chmod 755 .
echo 'not a history' > other.txt
backup_prints 1 "$disk_full" "$announcement"
backup_prints 1 "$disk_full" ''
