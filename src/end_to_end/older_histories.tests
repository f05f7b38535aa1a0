// Histories that an older hush wrote.
import io
import server/scenarios { write_file }
import /src/main {
  counted_in, listed_as_new, null_pointer, run_backup, set_time, state_folder, with_frames,
  with_tool,
}

with scenarios

// Starts with this history for `backup`, and with the clock as `set_time` sets it.
fn with_history(saved: Str, later: Duration, scene: fn()) {
  with_tool(() => {
    io.make_folders(state_folder)
    write_file("{state_folder}/54d00d867758cef816bc4685f58e327b.history", saved)
    set_time(later)
    scene()
  })
}

// hush wrote this at 10:24 on the tests' day, when --lines was 20 by default. It has 2 silenced
// failures of `with_frames(null_pointer)`, and 1 of "no route".
const history_by_20_lines = "ca7db654f6581fc60f52e20ef44cda404c0178ed714eb30e712184221c2826c6\n"
  + `{"outage":{"since":"2027-01-06T10:24:37.523461Z","reminded_at":"2027-01-06T10:24:37.523461Z",`
  + `"failures":5,"incidents":[{"fingerprint":"a94f3dc4c066894a207bd24f3bc25cad",`
  + `"summary":"exit code 1: at org.example.Step60.run(Step60.java:70)",`
  + `"last_seen":"2027-01-06T10:24:37.532830Z","failures":3,"silenced":2},`
  + `{"fingerprint":"303d06c0d8634f30c09e762dc8d953ae","summary":"exit code 2: no route",`
  + `"last_seen":"2027-01-06T10:24:37.538953Z","failures":2,"silenced":1}]},"unsent":[]}`
  + "\n"

test "an older history still silences a short failure, and a long one with --lines 20" {
  with_history(history_by_20_lines, 5h, () => {
    expect run_backup(2, "no route") == ""
    expect run_backup(1, with_frames(null_pointer), "--lines 20") == ""
    expect run_backup(0).contains("Failures: 7 in all, 5 silenced")
  })
}

test "a long failure in an older history is announced once more, and keeps its counts" {
  with_history(history_by_20_lines, 5h, () => {
    failure = with_frames(null_pointer)
    expect run_backup(1, failure).starts_with("CHANGED FAILURE") and run_backup(1, failure) == ""

    set_time(17h)
    (code, headline) = each((1, "STILL FAILING"), (0, "RECOVERED"))
    notice = run_backup(code, failure)
    expect notice.starts_with(headline) and counted_in(notice) == 4
    expect counted_in(run_backup(0)) == 0
  })
}

test "a failure that was recorded without its lines isn't compared with the next" {
  with_history(history_by_20_lines, 5h, () => {
    printed = run_backup(2, "no route\ndisk full")
    expect printed.starts_with("CHANGED FAILURE") and not printed.contains("new since")
    expect listed_as_new(run_backup(2, "no route\nno disk")) == ["no disk"]
  })
}

test "a reminder that's due as such a failure is announced has the older history's counts" {
  with_history(history_by_20_lines, 5h, () => {
    set_time(17h)
    printed = run_backup(1, with_frames(null_pointer))
    expect printed.starts_with("CHANGED FAILURE") and printed.contains("STILL FAILING")
    expect counted_in(printed) == 3 and counted_in(run_backup(0)) == 0
  })
}

// Each of these lines is close to one that older masks judged otherwise.
const near_misses = """
  06:06:11 sshd[812]: failed after 12 ms, retry in 5m
  no /tmp/users-2027-01-06.csv, /tmp/x7Gq-2027-01-06.sql, /tmp/x7Gq@host.csv or /tmp/données
  no /srv/data.tmp.x7GqLw, tmpl_header.html or /tmp/sales report.csv
  b-20270106T060611.7z b-20270106_060611.001 00:11:22:33:44:55
  job: line 2: 812 Killed sort
  bash: 812 Terminated sort
  errno: 32 Broken pipe
  250 Done
  """

// hush wrote this with those masks, at 03:16 on the day after the tests'. It has 1 silenced
// failure of `near_misses`, and 2 of a file whose name it masked whole.
const history_by_older_masks = "cec5ebe0b2d9f60411f2ab7ee954b5d536152fdf89065e7de52c3e531b61cb94\n"
  + `{"outage":{"since":"2027-01-07T03:16:17.555326Z","reminded_at":"2027-01-07T03:16:17.555326Z",`
  + `"failures":5,"incidents":[{"fingerprint":"7ee3b4ec78e7c9d1f202c94dabedeeb2",`
  + `"summary":"exit code 1: 250 Done",`
  + `"last_seen":"2027-01-07T03:16:17.562380Z","failures":2,"silenced":1},`
  + `{"fingerprint":"dd9b14a920b474c2317fb3f70ee63d90",`
  + `"summary":"exit code 1: no /tmp/db1-2027-01-06.sql",`
  + `"last_seen":"2027-01-07T03:16:17.584320Z","failures":3,"silenced":2}]},`
  + `"unsent":[],"line_hashes":["240cdabfe3cc615749ba60726d36b967"]}`
  + "\n"

test "after a change of masks, only an incident that it touches is announced, and just once" {
  with_history(history_by_older_masks, 22h, () => {
    expect run_backup(1, near_misses) == ""
    expect run_backup(1, "no /tmp/db1-2027-01-07.sql").starts_with("CHANGED FAILURE")
    expect run_backup(1, "no /tmp/db1-2027-01-08.sql") == ""
    expect run_backup(0).contains("Failures: 8 in all, 5 silenced")
  })
}
