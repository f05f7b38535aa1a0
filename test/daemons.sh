#!/bin/sh
# Tests that a process that a job leaves behind can write any amount, however the job ended, and
# that whatever reads it holds nothing else, and ends once the streams are closed.
set -eu
. "$(dirname "$0")/helpers.sh"

# A daemon that keeps the streams in $1. It does $2 until it's told to go, and then writes 100 MB to
# each. It closes them when it's told to, and ends by itself.
cat > daemon <<'END'
PATH=$usual_path
until_told() {
  for _ in $(seq 300); do
    [ -e "$1" ] && return
    $2
    sleep 0.2
  done
  exit 1
}

streams=$1
waits() { :; }
chats() { for stream in $streams; do echo chatter >&"$stream"; done; }
[ "$streams" != 1 ] || exec 2> /dev/null
[ "$streams" != 2 ] || exec > /dev/null
pipes=$(for stream in $streams; do stat -Lc 'pipe:[%i]' "/proc/$$/fd/$stream"; done)
echo "$pipes" > pipes

until_told go "$2"
for stream in $streams; do head -c 100000000 /dev/zero >&"$stream" || exit 1; done
touch wrote
until_told close waits
exec > /dev/null 2>&1
until_told end waits
touch ended
END

# Lists the numbers of the processes that can read the daemon's pipes.
readers() {
  ls -l /proc/[0-9]*/fd/* 2> /dev/null | grep '^lr' | grep -Ff pipes | cut -d/ -f3
}

# Runs one job with a daemon, in a folder of its own.
try_job() (
  ending=$1 streams=$2 habit=$3
  name="$ending-$streams-$habit"
  mkdir "$name"
  cd "$name"
  trap 'touch go close end' EXIT

  export usual_path="$PATH"
  path=$PATH job="/bin/sh ../daemon '$streams' $habit 7>&-"
  case $ending in
    succeeds) code=0 job="$job &" ;;
    has-no-path) code=0 job="$job &" path=/missing ;;
    fails) code=3 job="$job & exit 3" ;;
    is-killed) code=137 job="$job & kill -9 \$\$" ;;
    hangs) code=124 job="setsid $job & sleep 60" ;;
  esac

  # Cron sends its mail once every copy of its pipe is closed. A terminal that closes then signals
  # hush's whole process group.
  setsid -w sh -c '"$@"; echo $? > code; trap "" HUP; kill -HUP 0' sh \
    env PATH="$path" "$PROGRAM" --name "$name" --timeout 3s /bin/sh -c "$job" 2>&1 7>&1 |
    timeout 30 cat > out || fail "$name: the mail was held up"
  [ "$(cat code)" = "$code" ] || fail "$name: expected $code, got $(cat code out)"
  [ "$code" != 0 ] || expect_silence

  touch go
  within 30 test -e wrote || fail "$name: the daemon was killed or blocked"

  left=$(readers)
  [ -n "$left" ] || fail "$name: no reader was found"
  for reader in $left; do
    held=$(readlink "/proc/$reader"/fd/* "/proc/$reader/cwd" |
      grep -vxF -f pipes -e /dev/null -e /) || true
    [ -z "$held" ] || fail "$name: a reader holds $held"
    kilobytes=$(awk '/^VmRSS/ { print $2 }' "/proc/$reader/status")
    [ "$kilobytes" -lt 50000 ] || fail "$name: a reader takes $kilobytes kB"
  done

  touch close
  for reader in $left; do within 30 has_ended "$reader" || fail "$name: a reader is left"; done
  touch end
  within 30 test -e ended || fail "$name: the daemon didn't outlive its readers"
)

for ending in succeeds has-no-path fails is-killed hangs; do
  for streams in 1 2 '1 2'; do
    for habit in waits chats; do
      start_beside try_job "$ending" "$streams" "$habit"
    done
  done
done

expect_all_passed
