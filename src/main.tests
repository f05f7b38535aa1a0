// The helpers for the tests in src/end_to_end, which has a file for each subject. Those tests run
// the real main on a simulated machine, with scripted jobs.
import exec { Script }
import io
import tasks
import server/scenarios { CommandResult, move_clock, run_command, start_command, wait }

with scenarios

pub fn with_tool(scene: fn()) {
  scenarios.run(main, autostart: false, settings: ["HOME=/home/ann"], () => {
    set_time(0m)
    scene()
  })
}

// Sets the clock to this long after 2027-01-06 06:00:00 UTC.
pub fn set_time(later: Duration) {
  move_clock(Moment.from_seconds(1_799_215_200) + later - Clock.now())
}

pub const state_folder: Path = "/home/ann/.local/state/hush"

// Sets what the command `backup` does from now on.
pub fn backup_ends(code: Int, stderr: Str = "", stdout: Str = "") {
  Exec.register("backup", Script { code, steps: [:stdout(stdout), :stderr(stderr)] })
}

// Runs `backup` once with this ending, and returns what was printed.
pub fn run_backup(code: Int, stderr: Str = "", options: Str = "") -> Text {
  backup_ends(code, stderr)
  result = run_command("{options} backup")
  expect result.exit_code == code and result.stderr == ""
  result.stdout
}

// Returns what's printed for the second of two failures.
pub fn report_after(first: Str, second: Str, options: Str = "") -> Text {
  expect run_backup(1, first, options).starts_with("NEW FAILURE")
  run_backup(1, second, options)
}

// Runs `backup` with nobody to read what hush prints, and returns the exit code.
pub fn run_without_reader() -> Int? {
  process = start_command("backup")
  process.close_output()
  process.wait_for_exit(1m)
}

// Expects a command line to be refused for this option, without running the job.
pub fn expect_refusal(option: Str, value: Str) {
  result = run_command("--state state --name import {option} '{value}' backup")
  expect result.exit_code == 2 and result.stdout == "" and Exec.calls.is_empty()
  expect result.stderr.lines()[0].contains(option)
}

// Returns the path of the only state file that has this extension.
pub fn state_file(extension: Str) -> Text {
  [name] = io.list_names(state_folder).filter(name => name.ends_with(extension))
    else panic("there's one such file")
  "{state_folder}/{name}"
}

// The end of a report that has all of the output of `run_backup(1, "disk full")`.
pub const full_failure = "Ended with: exit code 1\n\n--- standard error ---\ndisk full\n"

// Returns the lines of a report's section on what's new.
pub fn listed_as_new(printed: Str) -> List<Text> {
  (_, some(below)) = printed.cut_text("\n--- new since the last failure ---\n") else return []
  below.cut_text("\n\n").0.lines().map(line => "{line}")
}

// Adds up the silenced failures that the notices in a text count. A notice that's marked as a
// possible repeat is left out if the same one came earlier.
pub fn counted_in(printed: Str) -> Int {
  var notices = List<Text>()
  lines = printed.lines()
  for at, line in lines {
    if not line.starts_with("Failures: ") { continue }
    notice = "{line} {lines[at - 1]}"
    is_repeat = lines[at - 2].ends_with("may be a repeat.") and notices.has(notice)
    if not is_repeat { notices.push(notice) }
  }

  notices.sum(notice => notice.words().get(4)?.to_int() else panic("that word is the count"))
}

pub const null_pointer = "java.lang.NullPointerException"

// Returns a message with 60 stack frames below it.
pub fn with_frames(message: Str) -> Text {
  frames = List.filled_by(60, i => "\tat org.example.Step{i + 1}.run(Step{i + 1}.java:{i + 11})\n")
  "{message}\n{frames.join("")}"
}

test "a job that succeeds is silent, whatever it prints" {
  with_tool(() => {
    backup_ends(0, stderr: "a warning\n", stdout: "done\n")
    expect run_command("backup") == CommandResult {}
  })
}

test "a failure is printed with both streams, and keeps its exit code" {
  with_tool(() => {
    backup_ends(3, stderr: "disk full", stdout: "copying\n")
    expected = """
      NEW FAILURE: backup --name 'my files'
      Ended with: exit code 3

      --- standard error ---
      disk full

      --- standard output ---
      copying

      """
    expect run_command("backup --name 'my files'")
      == CommandResult { exit_code: 3, stdout: expected }
    expect Exec.calls == [["backup", "--name", "my files"]]
  })
}

test "a job that can't start is a failure" {
  with_tool(() => {
    Exec.only_scripts = true
    missing = run_command("backup")
    expect missing.exit_code == 127 and missing.stdout.contains("command not found")

    for program in ["backup", "/bin/sh"] { Exec.register(program, Script { runnable: false }) }
    unusable = run_command("backup")
    expect unusable.exit_code == 126 and unusable.stdout.contains("couldn't start")
  })
}

test "a wrong command line runs nothing" {
  with_tool(() => {
    result = run_command(each("", "--name '' backup", "--loud backup", "--remind 0s backup"))
    expect result.exit_code == 2 and result.stderr != "" and Exec.calls.is_empty()
  })
}

test "trouble is printed when it's new, has changed, has lasted too long and has cleared" {
  with_tool(() => {
    expect run_backup(1, "06:00:00 disk full").starts_with("NEW FAILURE: backup\n")
    set_time(5m)
    expect run_backup(1, "06:05:00 disk full") == ""
    set_time(10m)
    expect run_backup(2, "no route").starts_with("CHANGED FAILURE: backup\n")
    set_time(15m)
    expect run_backup(1, "06:15:00 disk full") == ""

    set_time(12h + 5m)
    expect run_backup(2, "no route") == """
      STILL FAILING: backup
      Failing from 2027-01-06 06:00:00 UTC to 2027-01-06 18:05:00 UTC
      Failures: 5 in all, 2 silenced since the last count
        - exit code 1: 06:15:00 disk full
          3 in all, 2 silenced, last at 2027-01-06 06:15:00 UTC
        - exit code 2: no route
          2 in all, 0 silenced, last at 2027-01-06 18:05:00 UTC

      FAILED: backup
      Ended with: exit code 2

      --- standard error ---
      no route

      """

    set_time(12h + 10m)
    expect run_backup(2, "no route") == ""
    set_time(13h)
    expect run_backup(0) == """
      RECOVERED: backup
      Failing from 2027-01-06 06:00:00 UTC to 2027-01-06 19:00:00 UTC
      Failures: 6 in all, 1 silenced since the last count
        - exit code 1: 06:15:00 disk full
          3 in all, 0 silenced, last at 2027-01-06 06:15:00 UTC
        - exit code 2: no route
          3 in all, 1 silenced, last at 2027-01-06 18:10:00 UTC

      """
    expect run_backup(0) == ""
    expect io.list_names(state_folder).all(name => name.ends_with(".lock"))
  })
}

type Problem = disk | network | password
type Step = fail_with(Problem) | succeed | pass_time(twenty_minutes: u8)

table Blip | option: Str  | minutes: Int {
  unset    | ""           | 0
  short    | "--blip 20m" | 20
  long     | "--blip 2h"  | 120
}

// The model knows only what an administrator would: what was printed, and when.
test "any series of runs is reported as the spec says" (steps: List<(Step, Blip)>) {
  with_tool(() => {
    var minutes = 0, uncounted = 0
    var since: Int? = none, reminded_at: Int? = none, last_seen = Map<Problem, Int>()
    for index, (step, blip) in steps[..] + [(:succeed, :unset)] {
      options = "--remind 50m {blip.option}"
      match step {
        :pass_time(amount) => {
          passed = Int(amount % 4) * 20
          minutes += passed
          move_clock(1m * passed)  // set_time would set the clock back by what the runs took.
        }
        :succeed => {
          printed = run_backup(0, options: options)
          has_notice = since is some(then) and (minutes - then >= blip.minutes or uncounted > 0)
          expect if has_notice { printed.starts_with("RECOVERED") } else { printed == "" }
          expect counted_in(printed) == uncounted
          (uncounted, since, reminded_at) = (0, none, none)
          last_seen.clear()
        }
        :fail_with(problem) => {
          message = "{Clock.now()} backup[{100 + index}]: {problem.name} /tmp/x{index}\n"
          printed = run_backup(1, message, options)
          is_new = not last_seen.has(problem)
          is_due = reminded_at is some(then) and minutes - then >= 50
          expect printed.contains("FAILURE: backup") == is_new
          expect printed.contains("STILL FAILING") == is_due
          expect if is_new or is_due { printed.contains(message) } else { printed == "" }
          expect counted_in(printed) == if is_due { uncounted } else { 0 }

          last_seen[problem] = minutes
          if is_due {
            uncounted = 0
            last_seen.retain((_, then) => minutes - then < 50)
          }

          if since is none { since = minutes }
          if is_due or reminded_at is none { reminded_at = minutes }
          if printed == "" { uncounted += 1 }
        }
      }
    }
  })
}

test "runs that overlap announce a failure once, and count all the others" {
  with_tool(() => {
    backup_ends(1, "disk full")
    results = simulate(only: [], () => tasks.map_index(4, _ => run_command("backup")))
    expect results.count(result => result.stdout != "") == 1
    expect run_backup(0).contains("Failures: 4 in all, 3 silenced")
  })
}

table Turn | code: Int | message: Str | later: Duration {
  repeat   | 1         | "disk full"  | 5m
  change   | 1         | "no route"   | 5m
  reminder | 1         | "disk full"  | 13h
  recovery | 0         | ""           | 5m
}

test "whatever fails during a run, no count is lost or given in two notices" (turn: Turn) {
  set_time_limit(120s)  // --thorough runs it again for each of thousands of faults.
  with_tool(() => {
    for _ in 0..3 { _ = run_backup(1, "disk full") }
    set_time(turn.later)
    backup_ends(turn.code, turn.message)
    result = simulate(() => run_command("backup"))
    was_killed = result.exit_code is 137 | 143  // by SIGKILL or a power cut, or by SIGTERM

    retry = run_backup(turn.code, turn.message)
    var printed = result.stdout + retry
    if turn is :change { expect printed.contains("standard error ---\nno route") }
    printed += run_backup(0)
    expect printed.contains("RECOVERED")

    // If a run is killed as it removes the history, a later power cut can bring that back.
    last = run_backup(0)
    expect last == "" or (was_killed and last.contains("may be a repeat"))
    printed += last

    // A run that was killed, or that reported trouble of its own, didn't silence its failure. But
    // it may have recorded it.
    was_cut_off = was_killed or result.stdout.contains("WARNING") or result.stderr != ""
    var silenced = 2
    if turn.code != 0 {
      if not was_cut_off and not result.stdout.contains("Ended with") { silenced += 1 }
      if not retry.contains("Ended with") { silenced += 1 }
    }

    expect counted_in(printed) == silenced
      or (was_cut_off and turn is :repeat and counted_in(printed) == silenced + 1)
  })
}

test "a report that nobody could read is printed by the next run" {
  with_tool(() => {
    backup_ends(1, "disk full")
    expect run_without_reader() == 1
    expect report_after("disk full", "disk full") == ""

    backup_ends(0)
    expect run_without_reader() == 125
    printed = run_backup(0)
    expect printed.starts_with("RECOVERED: backup\nAn interrupted run") and counted_in(printed) == 1
    expect run_backup(0) == ""
  })
}

test "a job that hangs is stopped at its timeout, even if it ignores SIGTERM" {
  with_tool(() => {
    steps: List<exec.ScriptStep> = [:stderr("connecting\n"), :sleep(24h)]
    Exec.register("backup", Script { steps, ignores_signals: each(false, true) })
    result = run_command("--timeout 1m backup")
    expect result.exit_code == 124 and result.stdout.contains("Ended with: timed out")
    expect result.stdout.ends_with("connecting\n")
  })
}

test "a request to stop is passed on to the job, and its ending is reported" {
  with_tool(() => {
    Exec.register("backup", Script { steps: [:sleep(24h)] })
    process = start_command("backup")
    wait(1s)
    process.signal(:term)
    expect process.wait_for_exit(1s) == 143 and process.stdout().contains("killed by SIGTERM")
  })
}
