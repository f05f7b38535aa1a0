#!/bin/sh
# Tests the history with real dates, process numbers, temporary files and overlapping runs.
set -eu
. "$(dirname "$0")/helpers.sh"

cat > job <<'END'
#!/bin/sh
[ -e fixed ] && exit 0
date; date -R; date -Ins; date +%s
folder=$(mktemp -d)
rmdir "$folder"
sh -c 'echo "worker[$((100 + $$))]: started by $PPID" >&2'
cat "$folder/users.csv"
END
chmod +x job

hush_exits 1 ./job
expect_text 'NEW FAILURE: ./job'
sleep 1
hush_exits 1 ./job
expect_silence
hush_exits 1 --remind 1s ./job
expect_text 'Failures: 3 in all, 1 silenced'

echo damage >> "$(ls "$HOME"/.local/state/hush/*.history)"
hush_exits 1 ./job
expect_text 'The history is damaged'
expect_text 'users.csv'

touch fixed
hush_exits 0 ./job
expect_text 'RECOVERED: ./job'
hush_exits 0 ./job
expect_silence

# A blip ends in silence, and a longer outage doesn't.
hush_exits 1 --name link false
hush_exits 0 --name link --blip 1h true
expect_silence
hush_exits 1 --name link false
expect_text 'NEW FAILURE: link'
sleep 1
hush_exits 0 --name link --blip 1s true
expect_text 'RECOVERED: link'

for run in $(seq 20); do "$PROGRAM" --name overlap false > "overlap.$run" & done
wait
[ "$(cat overlap.* | grep -c FAIL)" = 1 ] || fail "expected one report, but got: $(cat overlap.*)"
hush_exits 0 --name overlap true
expect_text 'Failures: 20 in all, 19 silenced'

# A pattern matches bytes that aren't UTF-8, and a new line is listed as it was printed.
latin=$(printf 'caf\351')
job='printf "%s\n" "$@"; exit 1'
hush_exits 1 --name latin --mask "$latin {n}" sh -c "$job" sh "$latin 1"
hush_exits 1 --name latin --mask "$latin {n}" sh -c "$job" sh "$latin 2"
expect_silence
hush_exits 1 --name latin --mask "$latin {n}" sh -c "$job" sh "$latin 3" "no $latin"
[ "$(sed -n 5p out)" = "no $latin" ] || fail "expected the new line, but got: $(cat out)"

# A report that couldn't be written isn't remembered as printed.
"$PROGRAM" false > /dev/full 2> err || true
hush_exits 1 false
expect_text 'NEW FAILURE: false'

# Whatever becomes of the history, the failure is printed and the exit code is the job's.
for trouble in 'truncate -s 100G "$0"' 'rm "$0"; mkfifo "$0"' 'rm "$0"; mkdir "$0"'; do
  for job_code in 3 0; do
    hush_exits 3 --state troubled --name job sh -c 'echo disk full; exit 3'
    sh -c "$trouble" troubled/*.history
    hush_exits "$job_code" --state troubled --name job sh -c "echo disk full; exit $job_code"
    expect_text 'WARNING: job'
    [ "$job_code" = 0 ] || expect_text 'disk full'
    rm -r troubled
  done
done
