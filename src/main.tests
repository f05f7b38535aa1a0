// The helpers for the tests in src/end_to_end, which has a file for each subject. Those tests run
// the real main on a simulated machine, with scripted jobs.
import exec { Script }
import file_details
import io
import system
import tasks
import server/scenarios {
  CommandResult, main_host, move_clock, read_file_bytes, run_command, set_disk_fault, start_command,
  wait, write_file,
}

with scenarios

pub fn with_tool(scene: fn()) {
  scenarios.run(main, autostart: false, settings: ["HOME=/home/ann"], () => {
    set_time(0m)
    scene()
  })
}

// Sets the clock to this long after 2027-01-06 06:00:00 UTC.
fn set_time(later: Duration) {
  move_clock(Moment.from_seconds(1_799_215_200) + later - Clock.now())
}

const state_folder: Path = "/home/ann/.local/state/hush"

// Sets what the command `backup` does from now on.
fn backup_ends(code: Int, stderr: Str = "", stdout: Str = "") {
  Exec.register("backup", Script { code, steps: [:stdout(stdout), :stderr(stderr)] })
}

// Runs `backup` once with this ending, and returns what was printed.
pub fn run_backup(code: Int, stderr: Str = "", options: Str = "") -> Text {
  backup_ends(code, stderr)
  result = run_command("{options} backup")
  expect result.exit_code == code and result.stderr == ""
  result.stdout
}

// Returns what's printed for the second of two failures.
pub fn report_after(first: Str, second: Str, options: Str = "") -> Text {
  expect run_backup(1, first, options).starts_with("NEW FAILURE")
  run_backup(1, second, options)
}

// Runs `backup` with nobody to read what hush prints, and returns the exit code.
fn run_without_reader() -> Int? {
  process = start_command("backup")
  process.close_output()
  process.wait_for_exit(1m)
}

// Expects a command line to be refused for this option, without running the job.
pub fn expect_refusal(option: Str, value: Str) {
  result = run_command("--state state --name import {option} '{value}' backup")
  expect result.exit_code == 2 and result.stdout == "" and Exec.calls.is_empty()
  expect result.stderr.lines()[0].contains(option)
}

// Returns the path of the only state file that has this extension.
pub fn state_file(extension: Str) -> Text {
  [name] = io.list_names(state_folder).filter(name => name.ends_with(extension))
    else panic("there's one such file")
  "{state_folder}/{name}"
}

// The end of a report that has all of the output of `run_backup(1, "disk full")`.
pub const full_failure = "Ended with: exit code 1\n\n--- standard error ---\ndisk full\n"

// Returns the lines of a report's section on what's new.
pub fn listed_as_new(printed: Str) -> List<Text> {
  (_, some(below)) = printed.cut_text("\n--- new since the last failure ---\n") else return []
  below.cut_text("\n\n").0.lines().map(line => "{line}")
}

// Adds up the silenced failures that the notices in a text count. A notice that's marked as a
// possible repeat is left out if the same one came earlier.
pub fn counted_in(printed: Str) -> Int {
  var notices = List<Text>()
  lines = printed.lines()
  for at, line in lines {
    if not line.starts_with("Failures: ") { continue }
    notice = "{line} {lines[at - 1]}"
    is_repeat = lines[at - 2].ends_with("may be a repeat.") and notices.has(notice)
    if not is_repeat { notices.push(notice) }
  }

  notices.sum(notice => notice.words().get(4)?.to_int() else panic("that word is the count"))
}

const null_pointer = "java.lang.NullPointerException"

// Returns a message with 60 stack frames below it.
fn with_frames(message: Str) -> Text {
  frames = List.filled_by(60, i => "\tat org.example.Step{i + 1}.run(Step{i + 1}.java:{i + 11})\n")
  "{message}\n{frames.join("")}"
}

test "a job that succeeds is silent, whatever it prints" {
  with_tool(() => {
    backup_ends(0, stderr: "a warning\n", stdout: "done\n")
    expect run_command("backup") == CommandResult {}
  })
}

test "a failure is printed with both streams, and keeps its exit code" {
  with_tool(() => {
    backup_ends(3, stderr: "disk full", stdout: "copying\n")
    expected = """
      NEW FAILURE: backup --name 'my files'
      Ended with: exit code 3

      --- standard error ---
      disk full

      --- standard output ---
      copying

      """
    expect run_command("backup --name 'my files'")
      == CommandResult { exit_code: 3, stdout: expected }
    expect Exec.calls == [["backup", "--name", "my files"]]
  })
}

test "a job that can't start is a failure" {
  with_tool(() => {
    Exec.only_scripts = true
    missing = run_command("backup")
    expect missing.exit_code == 127 and missing.stdout.contains("command not found")

    for program in ["backup", "/bin/sh"] { Exec.register(program, Script { runnable: false }) }
    unusable = run_command("backup")
    expect unusable.exit_code == 126 and unusable.stdout.contains("couldn't start")
  })
}

test "a wrong command line runs nothing" {
  with_tool(() => {
    result = run_command(each("", "--name '' backup", "--loud backup", "--remind 0s backup"))
    expect result.exit_code == 2 and result.stderr != "" and Exec.calls.is_empty()
  })
}

test "trouble is printed when it's new, has changed, has lasted too long and has cleared" {
  with_tool(() => {
    expect run_backup(1, "06:00:00 disk full").starts_with("NEW FAILURE: backup\n")
    set_time(5m)
    expect run_backup(1, "06:05:00 disk full") == ""
    set_time(10m)
    expect run_backup(2, "no route").starts_with("CHANGED FAILURE: backup\n")
    set_time(15m)
    expect run_backup(1, "06:15:00 disk full") == ""

    set_time(12h + 5m)
    expect run_backup(2, "no route") == """
      STILL FAILING: backup
      Failing from 2027-01-06 06:00:00 UTC to 2027-01-06 18:05:00 UTC
      Failures: 5 in all, 2 silenced since the last count
        - exit code 1: 06:15:00 disk full
          3 in all, 2 silenced, last at 2027-01-06 06:15:00 UTC
        - exit code 2: no route
          2 in all, 0 silenced, last at 2027-01-06 18:05:00 UTC

      FAILED: backup
      Ended with: exit code 2

      --- standard error ---
      no route

      """

    set_time(12h + 10m)
    expect run_backup(2, "no route") == ""
    set_time(13h)
    expect run_backup(0) == """
      RECOVERED: backup
      Failing from 2027-01-06 06:00:00 UTC to 2027-01-06 19:00:00 UTC
      Failures: 6 in all, 1 silenced since the last count
        - exit code 1: 06:15:00 disk full
          3 in all, 0 silenced, last at 2027-01-06 06:15:00 UTC
        - exit code 2: no route
          3 in all, 1 silenced, last at 2027-01-06 18:10:00 UTC

      """
    expect run_backup(0) == ""
    expect io.list_names(state_folder).all(name => name.ends_with(".lock"))
  })
}

test "a blip gets no recovery notice, then or later, and the next failure is new" {
  with_tool(() => {
    announced =
      "NEW FAILURE: backup\nEnded with: exit code 1\n\n--- standard error ---\nlink down\n"
    expect run_backup(1, "link down", "--blip 1h") == announced
    expect run_backup(0, options: "--blip 1h") == ""
    expect run_backup(1, "link down") == announced
    set_time(5m)
    expect run_backup(3, "no route", "--blip 1ms")
      == "CHANGED FAILURE: backup\nEnded with: exit code 3\n\n--- standard error ---\nno route\n"
    expect run_backup(0, options: "--blip 15m") == ""
    expect io.list_names(state_folder).all(name => name.ends_with(".lock"))
    expect run_backup(0) == ""
  })
}

test "only the --blip of the run that succeeds matters" {
  with_tool(() => {
    expect run_backup(1, options: each("", "--blip 1m", "--blip 1h")).starts_with("NEW FAILURE")
    set_time(5m)
    (options, is_blip) = each(("", false), ("--blip 1m", false), ("--blip 1h", true))
    printed = run_backup(0, options: options)
    expect if is_blip { printed == "" } else { printed.starts_with("RECOVERED") }
  })
}

test "a blip keeps its notice if it has silenced failures to count" {
  with_tool(() => {
    expect run_backup(1, "link down") != ""
    for options in ["--blip 1h", "--blip 1ms", ""] {
      expect run_backup(1, "link down", options) == ""
    }

    expect run_backup(1, "no route") != ""
    printed = run_backup(0, options: "--blip 1h")
    expect printed.starts_with("RECOVERED") and counted_in(printed) == 3
    expect run_backup(1, "link down").starts_with("NEW FAILURE")
  })
}

test "--help lists --blip, and a wrong time is refused by that name" {
  with_tool(() => {
    expect run_command("--help").stdout.contains("--blip TIME")
    expect_refusal("--blip", each("0s", "soon", "", "-5m"))
  })
}

test "each name, command line and state folder has its own history" {
  with_tool(() => {
    backup_ends(1)
    commands = ["backup", "backup a", "-n b backup", "--state c backup", "XDG_STATE_HOME=/d backup"]
    for command in commands {
      expect run_command(command).stdout.starts_with("NEW FAILURE")
    }

    for command in commands[..] + ["-n b backup e"] { expect run_command(command).stdout == "" }
  })
}

test "--lines sets how much of the output counts" {
  with_tool(() => { expect report_after("a\nb", "x\nb", "--lines 1") == "" })
}

test "another exception is printed, though its stack frames are the same" {
  with_tool(() => {
    (first, second) = (with_frames(null_pointer), with_frames("java.sql.SQLException: disk full"))
    heading = "FAILURE: backup\nEnded with: exit code 1\n\n"
    section = "--- new since the last failure ---\njava.sql.SQLException: disk full\n\n"
    expect run_backup(1, first) == "NEW {heading}--- standard error ---\n{first}"
    expect run_backup(1, second) == "CHANGED {heading}{section}--- standard error ---\n{second}"
  })
}

type Stream = stdout | stderr

// Fails twice, with another word in the line that's `depth` from the end of one stream, and returns
// whether the second failure was printed. The other stream is long, and has to make no difference.
fn is_change_printed(stream: Stream, depth: Size, options: Str, line_end: Str = "\n") -> Bool {
  below = List.filled_by(depth - 1, i => "step {i}{line_end}").join("")
  other = "copying\n".repeat(300)
  var printed = List<Text>()
  for word in ["users", "orders"] {
    output = "starting\n{word}{line_end}{below}"
    match stream {
      :stdout => backup_ends(1, stderr: other, stdout: output)
      :stderr => backup_ends(1, stderr: output, stdout: other)
    }

    result = run_command("{options} backup")
    expect result.exit_code == 1 and result.stderr == ""
    printed.push(result.stdout)
  }

  expect printed[0].starts_with("NEW FAILURE")
  expect printed[1] == "" or printed[1].starts_with("CHANGED FAILURE")
  printed[1] != ""
}

type Depth = Int where 1 <= it <= 300

test "by default, a change is news exactly if it's in a stream's last 200 lines" (
  stream: Stream,
  depth: Depth,
) {
  with_tool(() => {
    expect is_change_printed(stream, depth, "") == (depth <= 200)
  })
}

test "the last line that counts is the 200th, or as --lines says, without the blank ones" {
  with_tool(() => {
    (options, count) = each(("", 200), ("--lines 0", 0), ("--lines 20", 20), ("--lines 250", 250))
    (stream, line_end) = (each(Stream.all), each("\n", "\n\n \t\n"))
    expect count == 0 or is_change_printed(stream, count, "-n inside {options}", line_end)
    expect not is_change_printed(stream, count + 1, "-n outside {options}", line_end)
  })
}

test "--help gives the default for --lines" {
  with_tool(() => {
    lines = run_command("--help").stdout.lines().map(line => "{line}")
    expect lines.any(line => line.contains("--lines N") and line.ends_with("(200 by default)"))
  })
}

test "new lines are listed trimmed and not masked, with their repeats" {
  with_tool(() => {
    printed = report_after(
      "06:00:00 starting\n",
      "06:05:00 starting\n  06:05:01  no route \r\n\n06:05:02 no route",
    )
    expect listed_as_new(printed) == ["06:05:01  no route", "06:05:02 no route"]
  })
}

test "ten new lines are listed, and the others are counted" {
  with_tool(() => {
    (count, last) = each((9, "row 9"), (10, "row 10"), (11, "... and 1 more"))
    rows = List.filled_by(count, i => "row {i + 1}\n").join("")
    listed = listed_as_new(report_after("start\n", "start\n{rows}"))
    expect listed.size == count and listed.last() == last
  })
}

test "a silenced failure is the one that the next is compared with" {
  with_tool(() => {
    expect report_after("start\na", "start\nb") != ""
    expect run_backup(1, "start\na") == ""
    expect listed_as_new(run_backup(1, "start\na\nb")) == ["b"]
  })
}

test "nothing is listed if no line is new, if all are, or if the patterns have changed" {
  with_tool(() => {
    (stderr, options) = each(("b\na\na", ""), ("", ""), ("c\nd", ""), ("a\nc", "--skip z"))
    _ = run_backup(1, "a\nb")
    printed = run_backup(1, stderr, options)
    expect printed.starts_with("CHANGED FAILURE") and not printed.contains("new since")
  })
}

test "only a CHANGED FAILURE lists new lines, even as a reminder is due" {
  with_tool(() => {
    expect report_after("start\na", "start\nb") != ""
    set_time(13h)
    (stderr, listed) = each(("start\na", 0), ("start\nc", 1))
    printed = run_backup(1, stderr)
    expect printed.contains("STILL FAILING") and listed_as_new(printed).size == listed
    expect run_backup(0) != "" and listed_as_new(run_backup(1, "start\nd")).is_empty()
  })
}

test "a line is new if only the other stream had it, and standard error's come first" {
  with_tool(() => {
    backup_ends(1, stderr: "disk full\n", stdout: "start\n")
    expect run_command("backup").stdout.starts_with("NEW FAILURE")
    rows = List.filled_by(11, i => "row {i + 1} bad\n")
    backup_ends(1, stderr: "start\ndisk full\n", stdout: "start\n{rows.join("")}")
    expect run_command("backup").stdout
      == "CHANGED FAILURE: backup\nEnded with: exit code 1\n"
        + "\n--- new since the last failure ---\nstart\n{rows[..9].join("")}... and 2 more\n"
        + "\n--- standard error ---\nstart\ndisk full\n"
        + "\n--- standard output ---\nstart\n{rows.join("")}"
  })
}

test "a new line is listed from as far up as lines count" {
  with_tool(() => {
    numbers = List.filled_by(199, i => "{i + 1}\n").join("")
    backup_ends(1, stdout: "users\n{numbers}")
    expect run_command("backup").stdout.starts_with("NEW FAILURE")
    backup_ends(1, stdout: "{each("", "starting\n")}orders\n{numbers}")
    expect listed_as_new(run_command("backup").stdout) == ["orders"]
  })
}

test "with nowhere to keep a history, every failure is printed" {
  with_tool(() => {
    for _ in 0..2 {
      expect run_backup(1, "disk full", "HOME=").ends_with("disk full\n")
    }

    expect run_backup(0, options: "HOME=") == ""
  })
}

type Damage = flip(position: u16, bit: u8) | cut(position: u16) | append(u8)

test "after any damage to the history, the failure is printed in full, once" (damage: Damage) {
  with_tool(() => {
    expect report_after("disk full", "disk full") == ""
    var saved = read_file_bytes(state_file(".history")) else panic("it was just listed")
    match damage {
      :flip(position, bit) => saved[Int(position) % saved.size] ^= u8(1) << (bit % 8)
      :cut(position) => saved.truncate(Int(position) % saved.size)
      :append(byte) => saved.push(byte)
    }

    write_file(state_file(".history"), saved)
    printed = run_backup(1, "disk full")
    expect printed.starts_with("WARNING: backup\nThe history is damaged")
    expect printed.ends_with(full_failure)
    expect read_file_bytes(state_file(".damaged")) == saved
    expect run_backup(1, "disk full") == ""
  })
}

test "a run that succeeds reports a damaged history, once" {
  with_tool(() => {
    _ = run_backup(1)
    write_file(state_file(".history"), "")
    expect run_backup(0).contains("The history is damaged") and run_backup(0) == ""
  })
}

test "a damaged history that can't be moved aside silences nothing" {
  with_tool(() => {
    _ = run_backup(1, "disk full")
    write_file(state_file(".history"), "")
    io.make_folders(system.any_path(state_file(".history").replace(".history", ".damaged")))
    for _ in 0..2 { expect run_backup(1, "disk full").ends_with(full_failure) }
    expect run_backup(0).contains("its history can't be used")
  })
}

test "while the history can't be saved, failures are printed and the counts are kept" {
  with_tool(() => {
    expect report_after("disk full", "disk full") == ""
    set_disk_fault(:full)
    for later in [5m, 13h] {
      set_time(later)
      printed = run_backup(1, "disk full")
      expect printed.starts_with("WARNING") and printed.ends_with(full_failure)
      expect not printed.contains("Failures:")
    }

    expect run_backup(0).starts_with("WARNING: backup\nThe job succeeded")
    set_disk_fault(:ok)
    expect run_backup(0).contains("Failures: 2 in all, 1 silenced")
  })
}

test "a folder that another user may have planted is refused, and the failure is printed" {
  set_time_limit(120s)  // --thorough also runs it with damaged paths, which is slow.
  with_tool(() => {
    io.make_folders("/tmp/state")
    file_details.chown("/tmp/state", 1000, none)
    warning = "The history can't be used, so nothing is silenced: \"/tmp/state\": access is denied"
    for _ in 0..2 {
      expect run_backup(1, "disk full", "--state /tmp/state")
        == "WARNING: backup\n{warning}\n\nFAILED: backup\n{full_failure}"
    }

    expect io.list_names("/tmp/state").is_empty()
  })
}

test "on a disk that ignores modes, a history is kept only if it's private" {
  with_tool(() => {
    mode = 0o700 + each(0..64)
    main_host().edit_disk(disk => { disk.fixed_mode = mode })
    expect run_backup(1, "disk full").contains(full_failure)
    second = run_backup(1, "disk full")

    if mode == 0o700 {
      expect second == ""
    } else {
      expect io.list(state_folder).all(entry => entry.stat.size == 0)
      expect second.contains(full_failure) and second.contains("other users could read it")
      expect run_backup(0) == ""
    }
  })
}

test "a lock that's never released doesn't hide a failure" {
  with_tool(() => {
    _ = run_backup(1, "disk full")
    _lock = io.lock(system.any_path(state_file(".lock")))
    expect run_backup(1, "disk full").ends_with(full_failure)
  })
}

test "a silenced run says nothing of a long wait for the lock" {
  with_tool(() => {
    _ = run_backup(1, "disk full")
    lock = io.lock(system.any_path(state_file(".lock")))
    process = start_command("backup")
    expect process.wait_for_exit(25s) is none
    _ = take lock
    expect process.wait_for_exit(1s) == 1 and process.stdout() == "" and process.stderr() == ""
  })
}

// hush wrote this at 10:24 on the tests' day, when --lines was 20 by default. It has 2 silenced
// failures of `with_frames(null_pointer)`, and 1 of "no route".
const history_by_20_lines = "ca7db654f6581fc60f52e20ef44cda404c0178ed714eb30e712184221c2826c6\n"
  + `{"outage":{"since":"2027-01-06T10:24:37.523461Z","reminded_at":"2027-01-06T10:24:37.523461Z",`
  + `"failures":5,"incidents":[{"fingerprint":"a94f3dc4c066894a207bd24f3bc25cad",`
  + `"summary":"exit code 1: at org.example.Step60.run(Step60.java:70)",`
  + `"last_seen":"2027-01-06T10:24:37.532830Z","failures":3,"silenced":2},`
  + `{"fingerprint":"303d06c0d8634f30c09e762dc8d953ae","summary":"exit code 2: no route",`
  + `"last_seen":"2027-01-06T10:24:37.538953Z","failures":2,"silenced":1}]},"unsent":[]}`
  + "\n"

// Starts with this history for `backup`, and with the clock as `set_time` sets it.
fn with_history(saved: Str, later: Duration, scene: fn()) {
  with_tool(() => {
    io.make_folders(state_folder)
    write_file("{state_folder}/54d00d867758cef816bc4685f58e327b.history", saved)
    set_time(later)
    scene()
  })
}

test "an older history still silences a short failure, and a long one with --lines 20" {
  with_history(history_by_20_lines, 5h, () => {
    expect run_backup(2, "no route") == ""
    expect run_backup(1, with_frames(null_pointer), "--lines 20") == ""
    expect run_backup(0).contains("Failures: 7 in all, 5 silenced")
  })
}

test "a long failure in an older history is announced once more, and keeps its counts" {
  with_history(history_by_20_lines, 5h, () => {
    failure = with_frames(null_pointer)
    expect run_backup(1, failure).starts_with("CHANGED FAILURE") and run_backup(1, failure) == ""

    set_time(17h)
    (code, headline) = each((1, "STILL FAILING"), (0, "RECOVERED"))
    notice = run_backup(code, failure)
    expect notice.starts_with(headline) and counted_in(notice) == 4
    expect counted_in(run_backup(0)) == 0
  })
}

test "a failure that was recorded without its lines isn't compared with the next" {
  with_history(history_by_20_lines, 5h, () => {
    printed = run_backup(2, "no route\ndisk full")
    expect printed.starts_with("CHANGED FAILURE") and not printed.contains("new since")
    expect listed_as_new(run_backup(2, "no route\nno disk")) == ["no disk"]
  })
}

test "a reminder that's due as such a failure is announced has the older history's counts" {
  with_history(history_by_20_lines, 5h, () => {
    set_time(17h)
    printed = run_backup(1, with_frames(null_pointer))
    expect printed.starts_with("CHANGED FAILURE") and printed.contains("STILL FAILING")
    expect counted_in(printed) == 3 and counted_in(run_backup(0)) == 0
  })
}

// Each of these lines is close to one that older masks judged otherwise.
const near_misses = """
  06:06:11 sshd[812]: failed after 12 ms, retry in 5m
  no /tmp/users-2027-01-06.csv, /tmp/x7Gq-2027-01-06.sql, /tmp/x7Gq@host.csv or /tmp/données
  no /srv/data.tmp.x7GqLw, tmpl_header.html or /tmp/sales report.csv
  b-20270106T060611.7z b-20270106_060611.001 00:11:22:33:44:55
  job: line 2: 812 Killed sort
  bash: 812 Terminated sort
  errno: 32 Broken pipe
  250 Done
  """

// hush wrote this with those masks, at 03:16 on the day after the tests'. It has 1 silenced
// failure of `near_misses`, and 2 of a file whose name it masked whole.
const history_by_older_masks = "cec5ebe0b2d9f60411f2ab7ee954b5d536152fdf89065e7de52c3e531b61cb94\n"
  + `{"outage":{"since":"2027-01-07T03:16:17.555326Z","reminded_at":"2027-01-07T03:16:17.555326Z",`
  + `"failures":5,"incidents":[{"fingerprint":"7ee3b4ec78e7c9d1f202c94dabedeeb2",`
  + `"summary":"exit code 1: 250 Done",`
  + `"last_seen":"2027-01-07T03:16:17.562380Z","failures":2,"silenced":1},`
  + `{"fingerprint":"dd9b14a920b474c2317fb3f70ee63d90",`
  + `"summary":"exit code 1: no /tmp/db1-2027-01-06.sql",`
  + `"last_seen":"2027-01-07T03:16:17.584320Z","failures":3,"silenced":2}]},`
  + `"unsent":[],"line_hashes":["240cdabfe3cc615749ba60726d36b967"]}`
  + "\n"

test "after a change of masks, only an incident that it touches is announced, and just once" {
  with_history(history_by_older_masks, 22h, () => {
    expect run_backup(1, near_misses) == ""
    expect run_backup(1, "no /tmp/db1-2027-01-07.sql").starts_with("CHANGED FAILURE")
    expect run_backup(1, "no /tmp/db1-2027-01-08.sql") == ""
    expect run_backup(0).contains("Failures: 8 in all, 5 silenced")
  })
}

type Problem = disk | network | password
type Step = fail_with(Problem) | succeed | pass_time(twenty_minutes: u8)

table Blip | option: Str  | minutes: Int {
  unset    | ""           | 0
  short    | "--blip 20m" | 20
  long     | "--blip 2h"  | 120
}

// The model knows only what an administrator would: what was printed, and when.
test "any series of runs is reported as the spec says" (steps: List<(Step, Blip)>) {
  with_tool(() => {
    var minutes = 0, uncounted = 0
    var since: Int? = none, reminded_at: Int? = none, last_seen = Map<Problem, Int>()
    for index, (step, blip) in steps[..] + [(:succeed, :unset)] {
      options = "--remind 50m {blip.option}"
      match step {
        :pass_time(amount) => {
          passed = Int(amount % 4) * 20
          minutes += passed
          move_clock(1m * passed)  // set_time would set the clock back by what the runs took.
        }
        :succeed => {
          printed = run_backup(0, options: options)
          has_notice = since is some(then) and (minutes - then >= blip.minutes or uncounted > 0)
          expect if has_notice { printed.starts_with("RECOVERED") } else { printed == "" }
          expect counted_in(printed) == uncounted
          (uncounted, since, reminded_at) = (0, none, none)
          last_seen.clear()
        }
        :fail_with(problem) => {
          message = "{Clock.now()} backup[{100 + index}]: {problem.name} /tmp/x{index}\n"
          printed = run_backup(1, message, options)
          is_new = not last_seen.has(problem)
          is_due = reminded_at is some(then) and minutes - then >= 50
          expect printed.contains("FAILURE: backup") == is_new
          expect printed.contains("STILL FAILING") == is_due
          expect if is_new or is_due { printed.contains(message) } else { printed == "" }
          expect counted_in(printed) == if is_due { uncounted } else { 0 }

          last_seen[problem] = minutes
          if is_due {
            uncounted = 0
            last_seen.retain((_, then) => minutes - then < 50)
          }

          if since is none { since = minutes }
          if is_due or reminded_at is none { reminded_at = minutes }
          if printed == "" { uncounted += 1 }
        }
      }
    }
  })
}

test "runs that overlap announce a failure once, and count all the others" {
  with_tool(() => {
    backup_ends(1, "disk full")
    results = simulate(only: [], () => tasks.map_index(4, _ => run_command("backup")))
    expect results.count(result => result.stdout != "") == 1
    expect run_backup(0).contains("Failures: 4 in all, 3 silenced")
  })
}

table Turn | code: Int | message: Str | later: Duration {
  repeat   | 1         | "disk full"  | 5m
  change   | 1         | "no route"   | 5m
  reminder | 1         | "disk full"  | 13h
  recovery | 0         | ""           | 5m
}

test "whatever fails during a run, no count is lost or given in two notices" (turn: Turn) {
  set_time_limit(120s)  // --thorough runs it again for each of thousands of faults.
  with_tool(() => {
    for _ in 0..3 { _ = run_backup(1, "disk full") }
    set_time(turn.later)
    backup_ends(turn.code, turn.message)
    result = simulate(() => run_command("backup"))
    was_killed = result.exit_code is 137 | 143  // by SIGKILL or a power cut, or by SIGTERM

    retry = run_backup(turn.code, turn.message)
    var printed = result.stdout + retry
    if turn is :change { expect printed.contains("standard error ---\nno route") }
    printed += run_backup(0)
    expect printed.contains("RECOVERED")

    // If a run is killed as it removes the history, a later power cut can bring that back.
    last = run_backup(0)
    expect last == "" or (was_killed and last.contains("may be a repeat"))
    printed += last

    // A run that was killed, or that reported trouble of its own, didn't silence its failure. But
    // it may have recorded it.
    was_cut_off = was_killed or result.stdout.contains("WARNING") or result.stderr != ""
    var silenced = 2
    if turn.code != 0 {
      if not was_cut_off and not result.stdout.contains("Ended with") { silenced += 1 }
      if not retry.contains("Ended with") { silenced += 1 }
    }

    expect counted_in(printed) == silenced
      or (was_cut_off and turn is :repeat and counted_in(printed) == silenced + 1)
  })
}

test "whatever fails as a blip ends, the next failure is new unless the run showed trouble" {
  set_time_limit(120s)  // --thorough runs it again for each fault.
  with_tool(() => {
    _ = run_backup(1, "disk full")
    since = Clock.now()
    set_time(5m)
    backup_ends(0)
    result = simulate(() => run_command("--blip 1h backup"))

    // The date may jump, or the job hang, and then it's no blip.
    is_blip = 0s <= Clock.now() - since < 1h
    expect if is_blip {
      not result.stdout.contains("RECOVERED")
    } else {
      result != CommandResult {}
    }

    next = run_backup(1, "disk full")
    expect not next.contains("RECOVERED")
    if result == CommandResult {} { expect next.starts_with("NEW FAILURE") }
  })
}

test "a blip that ends among overlapping failures loses no count" {
  with_tool(() => {
    _ = run_backup(1, "disk full")
    Exec.register("fixed", Script {})
    commands = ["backup", "--name backup --blip 1h fixed", "backup"]
    results = simulate(only: [], () => tasks.map_index(3, i => run_command(commands[i])))
    silenced = results.count(result => result.exit_code == 1 and result.stdout == "")
    expect counted_in(results[1].stdout) + counted_in(run_backup(0, options: "--blip 1h"))
      == silenced
  })
}

test "the success that ends a blip still prints a reminder that nobody could read" {
  with_tool(() => {
    expect report_after("disk full", "disk full") == ""
    set_time(13h)
    expect run_without_reader() == 1
    printed = run_backup(0, options: "--blip 24h")
    expect printed.starts_with("STILL FAILING") and counted_in(printed) == 1
    expect not printed.contains("RECOVERED") and run_backup(0) == ""
  })
}

test "a report that nobody could read is printed by the next run" {
  with_tool(() => {
    backup_ends(1, "disk full")
    expect run_without_reader() == 1
    expect report_after("disk full", "disk full") == ""

    backup_ends(0)
    expect run_without_reader() == 125
    printed = run_backup(0)
    expect printed.starts_with("RECOVERED: backup\nAn interrupted run") and counted_in(printed) == 1
    expect run_backup(0) == ""
  })
}

test "a job that hangs is stopped at its timeout, even if it ignores SIGTERM" {
  with_tool(() => {
    steps: List<exec.ScriptStep> = [:stderr("connecting\n"), :sleep(24h)]
    Exec.register("backup", Script { steps, ignores_signals: each(false, true) })
    result = run_command("--timeout 1m backup")
    expect result.exit_code == 124 and result.stdout.contains("Ended with: timed out")
    expect result.stdout.ends_with("connecting\n")
  })
}

test "a request to stop is passed on to the job, and its ending is reported" {
  with_tool(() => {
    Exec.register("backup", Script { steps: [:sleep(24h)] })
    process = start_command("backup")
    wait(1s)
    process.signal(:term)
    expect process.wait_for_exit(1s) == 143 and process.stdout().contains("killed by SIGTERM")
  })
}
