// The helpers for the tests in src/end_to_end, which has a file for each subject. Those tests run
// the real main on a simulated machine, with scripted jobs.
import exec { Script }
import file_details
import io
import system
import tasks
import server/scenarios {
  CommandResult, main_host, move_clock, read_file_bytes, run_command, set_disk_fault, start_command,
  wait, write_file,
}

with scenarios

pub fn with_tool(scene: fn()) {
  scenarios.run(main, autostart: false, settings: ["HOME=/home/ann"], () => {
    set_time(0m)
    scene()
  })
}

// Sets the clock to this long after 2027-01-06 06:00:00 UTC.
pub fn set_time(later: Duration) {
  move_clock(Moment.from_seconds(1_799_215_200) + later - Clock.now())
}

pub const state_folder: Path = "/home/ann/.local/state/hush"

// Sets what the command `backup` does from now on.
pub fn backup_ends(code: Int, stderr: Str = "", stdout: Str = "") {
  Exec.register("backup", Script { code, steps: [:stdout(stdout), :stderr(stderr)] })
}

// Runs `backup` once with this ending, and returns what was printed.
pub fn run_backup(code: Int, stderr: Str = "", options: Str = "") -> Text {
  backup_ends(code, stderr)
  result = run_command("{options} backup")
  expect result.exit_code == code and result.stderr == ""
  result.stdout
}

// Returns what's printed for the second of two failures.
pub fn report_after(first: Str, second: Str, options: Str = "") -> Text {
  expect run_backup(1, first, options).starts_with("NEW FAILURE")
  run_backup(1, second, options)
}

// Runs `backup` with nobody to read what hush prints, and returns the exit code.
fn run_without_reader() -> Int? {
  process = start_command("backup")
  process.close_output()
  process.wait_for_exit(1m)
}

// Expects a command line to be refused for this option, without running the job.
pub fn expect_refusal(option: Str, value: Str) {
  result = run_command("--state state --name import {option} '{value}' backup")
  expect result.exit_code == 2 and result.stdout == "" and Exec.calls.is_empty()
  expect result.stderr.lines()[0].contains(option)
}

// Returns the path of the only state file that has this extension.
pub fn state_file(extension: Str) -> Text {
  [name] = io.list_names(state_folder).filter(name => name.ends_with(extension))
    else panic("there's one such file")
  "{state_folder}/{name}"
}

// The end of a report that has all of the output of `run_backup(1, "disk full")`.
pub const full_failure = "Ended with: exit code 1\n\n--- standard error ---\ndisk full\n"

// Returns the lines of a report's section on what's new.
pub fn listed_as_new(printed: Str) -> List<Text> {
  (_, some(below)) = printed.cut_text("\n--- new since the last failure ---\n") else return []
  below.cut_text("\n\n").0.lines().map(line => "{line}")
}

// Adds up the silenced failures that the notices in a text count. A notice that's marked as a
// possible repeat is left out if the same one came earlier.
pub fn counted_in(printed: Str) -> Int {
  var notices = List<Text>()
  lines = printed.lines()
  for at, line in lines {
    if not line.starts_with("Failures: ") { continue }
    notice = "{line} {lines[at - 1]}"
    is_repeat = lines[at - 2].ends_with("may be a repeat.") and notices.has(notice)
    if not is_repeat { notices.push(notice) }
  }

  notices.sum(notice => notice.words().get(4)?.to_int() else panic("that word is the count"))
}

pub const null_pointer = "java.lang.NullPointerException"

// Returns a message with 60 stack frames below it.
pub fn with_frames(message: Str) -> Text {
  frames = List.filled_by(60, i => "\tat org.example.Step{i + 1}.run(Step{i + 1}.java:{i + 11})\n")
  "{message}\n{frames.join("")}"
}

test "a job that succeeds is silent, whatever it prints" {
  with_tool(() => {
    backup_ends(0, stderr: "a warning\n", stdout: "done\n")
    expect run_command("backup") == CommandResult {}
  })
}

test "a failure is printed with both streams, and keeps its exit code" {
  with_tool(() => {
    backup_ends(3, stderr: "disk full", stdout: "copying\n")
    expected = """
      NEW FAILURE: backup --name 'my files'
      Ended with: exit code 3

      --- standard error ---
      disk full

      --- standard output ---
      copying

      """
    expect run_command("backup --name 'my files'")
      == CommandResult { exit_code: 3, stdout: expected }
    expect Exec.calls == [["backup", "--name", "my files"]]
  })
}

test "a job that can't start is a failure" {
  with_tool(() => {
    Exec.only_scripts = true
    missing = run_command("backup")
    expect missing.exit_code == 127 and missing.stdout.contains("command not found")

    for program in ["backup", "/bin/sh"] { Exec.register(program, Script { runnable: false }) }
    unusable = run_command("backup")
    expect unusable.exit_code == 126 and unusable.stdout.contains("couldn't start")
  })
}

test "a wrong command line runs nothing" {
  with_tool(() => {
    result = run_command(each("", "--name '' backup", "--loud backup", "--remind 0s backup"))
    expect result.exit_code == 2 and result.stderr != "" and Exec.calls.is_empty()
  })
}

test "trouble is printed when it's new, has changed, has lasted too long and has cleared" {
  with_tool(() => {
    expect run_backup(1, "06:00:00 disk full").starts_with("NEW FAILURE: backup\n")
    set_time(5m)
    expect run_backup(1, "06:05:00 disk full") == ""
    set_time(10m)
    expect run_backup(2, "no route").starts_with("CHANGED FAILURE: backup\n")
    set_time(15m)
    expect run_backup(1, "06:15:00 disk full") == ""

    set_time(12h + 5m)
    expect run_backup(2, "no route") == """
      STILL FAILING: backup
      Failing from 2027-01-06 06:00:00 UTC to 2027-01-06 18:05:00 UTC
      Failures: 5 in all, 2 silenced since the last count
        - exit code 1: 06:15:00 disk full
          3 in all, 2 silenced, last at 2027-01-06 06:15:00 UTC
        - exit code 2: no route
          2 in all, 0 silenced, last at 2027-01-06 18:05:00 UTC

      FAILED: backup
      Ended with: exit code 2

      --- standard error ---
      no route

      """

    set_time(12h + 10m)
    expect run_backup(2, "no route") == ""
    set_time(13h)
    expect run_backup(0) == """
      RECOVERED: backup
      Failing from 2027-01-06 06:00:00 UTC to 2027-01-06 19:00:00 UTC
      Failures: 6 in all, 1 silenced since the last count
        - exit code 1: 06:15:00 disk full
          3 in all, 0 silenced, last at 2027-01-06 06:15:00 UTC
        - exit code 2: no route
          3 in all, 1 silenced, last at 2027-01-06 18:10:00 UTC

      """
    expect run_backup(0) == ""
    expect io.list_names(state_folder).all(name => name.ends_with(".lock"))
  })
}

test "a blip gets no recovery notice, then or later, and the next failure is new" {
  with_tool(() => {
    announced =
      "NEW FAILURE: backup\nEnded with: exit code 1\n\n--- standard error ---\nlink down\n"
    expect run_backup(1, "link down", "--blip 1h") == announced
    expect run_backup(0, options: "--blip 1h") == ""
    expect run_backup(1, "link down") == announced
    set_time(5m)
    expect run_backup(3, "no route", "--blip 1ms")
      == "CHANGED FAILURE: backup\nEnded with: exit code 3\n\n--- standard error ---\nno route\n"
    expect run_backup(0, options: "--blip 15m") == ""
    expect io.list_names(state_folder).all(name => name.ends_with(".lock"))
    expect run_backup(0) == ""
  })
}

test "only the --blip of the run that succeeds matters" {
  with_tool(() => {
    expect run_backup(1, options: each("", "--blip 1m", "--blip 1h")).starts_with("NEW FAILURE")
    set_time(5m)
    (options, is_blip) = each(("", false), ("--blip 1m", false), ("--blip 1h", true))
    printed = run_backup(0, options: options)
    expect if is_blip { printed == "" } else { printed.starts_with("RECOVERED") }
  })
}

test "a blip keeps its notice if it has silenced failures to count" {
  with_tool(() => {
    expect run_backup(1, "link down") != ""
    for options in ["--blip 1h", "--blip 1ms", ""] {
      expect run_backup(1, "link down", options) == ""
    }

    expect run_backup(1, "no route") != ""
    printed = run_backup(0, options: "--blip 1h")
    expect printed.starts_with("RECOVERED") and counted_in(printed) == 3
    expect run_backup(1, "link down").starts_with("NEW FAILURE")
  })
}

test "--help lists --blip, and a wrong time is refused by that name" {
  with_tool(() => {
    expect run_command("--help").stdout.contains("--blip TIME")
    expect_refusal("--blip", each("0s", "soon", "", "-5m"))
  })
}

test "each name, command line and state folder has its own history" {
  with_tool(() => {
    backup_ends(1)
    commands = ["backup", "backup a", "-n b backup", "--state c backup", "XDG_STATE_HOME=/d backup"]
    for command in commands {
      expect run_command(command).stdout.starts_with("NEW FAILURE")
    }

    for command in commands[..] + ["-n b backup e"] { expect run_command(command).stdout == "" }
  })
}

test "with nowhere to keep a history, every failure is printed" {
  with_tool(() => {
    for _ in 0..2 {
      expect run_backup(1, "disk full", "HOME=").ends_with("disk full\n")
    }

    expect run_backup(0, options: "HOME=") == ""
  })
}

type Damage = flip(position: u16, bit: u8) | cut(position: u16) | append(u8)

test "after any damage to the history, the failure is printed in full, once" (damage: Damage) {
  with_tool(() => {
    expect report_after("disk full", "disk full") == ""
    var saved = read_file_bytes(state_file(".history")) else panic("it was just listed")
    match damage {
      :flip(position, bit) => saved[Int(position) % saved.size] ^= u8(1) << (bit % 8)
      :cut(position) => saved.truncate(Int(position) % saved.size)
      :append(byte) => saved.push(byte)
    }

    write_file(state_file(".history"), saved)
    printed = run_backup(1, "disk full")
    expect printed.starts_with("WARNING: backup\nThe history is damaged")
    expect printed.ends_with(full_failure)
    expect read_file_bytes(state_file(".damaged")) == saved
    expect run_backup(1, "disk full") == ""
  })
}

test "a run that succeeds reports a damaged history, once" {
  with_tool(() => {
    _ = run_backup(1)
    write_file(state_file(".history"), "")
    expect run_backup(0).contains("The history is damaged") and run_backup(0) == ""
  })
}

test "a damaged history that can't be moved aside silences nothing" {
  with_tool(() => {
    _ = run_backup(1, "disk full")
    write_file(state_file(".history"), "")
    io.make_folders(system.any_path(state_file(".history").replace(".history", ".damaged")))
    for _ in 0..2 { expect run_backup(1, "disk full").ends_with(full_failure) }
    expect run_backup(0).contains("its history can't be used")
  })
}

test "while the history can't be saved, failures are printed and the counts are kept" {
  with_tool(() => {
    expect report_after("disk full", "disk full") == ""
    set_disk_fault(:full)
    for later in [5m, 13h] {
      set_time(later)
      printed = run_backup(1, "disk full")
      expect printed.starts_with("WARNING") and printed.ends_with(full_failure)
      expect not printed.contains("Failures:")
    }

    expect run_backup(0).starts_with("WARNING: backup\nThe job succeeded")
    set_disk_fault(:ok)
    expect run_backup(0).contains("Failures: 2 in all, 1 silenced")
  })
}

test "a folder that another user may have planted is refused, and the failure is printed" {
  set_time_limit(120s)  // --thorough also runs it with damaged paths, which is slow.
  with_tool(() => {
    io.make_folders("/tmp/state")
    file_details.chown("/tmp/state", 1000, none)
    warning = "The history can't be used, so nothing is silenced: \"/tmp/state\": access is denied"
    for _ in 0..2 {
      expect run_backup(1, "disk full", "--state /tmp/state")
        == "WARNING: backup\n{warning}\n\nFAILED: backup\n{full_failure}"
    }

    expect io.list_names("/tmp/state").is_empty()
  })
}

test "on a disk that ignores modes, a history is kept only if it's private" {
  with_tool(() => {
    mode = 0o700 + each(0..64)
    main_host().edit_disk(disk => { disk.fixed_mode = mode })
    expect run_backup(1, "disk full").contains(full_failure)
    second = run_backup(1, "disk full")

    if mode == 0o700 {
      expect second == ""
    } else {
      expect io.list(state_folder).all(entry => entry.stat.size == 0)
      expect second.contains(full_failure) and second.contains("other users could read it")
      expect run_backup(0) == ""
    }
  })
}

test "a lock that's never released doesn't hide a failure" {
  with_tool(() => {
    _ = run_backup(1, "disk full")
    _lock = io.lock(system.any_path(state_file(".lock")))
    expect run_backup(1, "disk full").ends_with(full_failure)
  })
}

test "a silenced run says nothing of a long wait for the lock" {
  with_tool(() => {
    _ = run_backup(1, "disk full")
    lock = io.lock(system.any_path(state_file(".lock")))
    process = start_command("backup")
    expect process.wait_for_exit(25s) is none
    _ = take lock
    expect process.wait_for_exit(1s) == 1 and process.stdout() == "" and process.stderr() == ""
  })
}

type Problem = disk | network | password
type Step = fail_with(Problem) | succeed | pass_time(twenty_minutes: u8)

table Blip | option: Str  | minutes: Int {
  unset    | ""           | 0
  short    | "--blip 20m" | 20
  long     | "--blip 2h"  | 120
}

// The model knows only what an administrator would: what was printed, and when.
test "any series of runs is reported as the spec says" (steps: List<(Step, Blip)>) {
  with_tool(() => {
    var minutes = 0, uncounted = 0
    var since: Int? = none, reminded_at: Int? = none, last_seen = Map<Problem, Int>()
    for index, (step, blip) in steps[..] + [(:succeed, :unset)] {
      options = "--remind 50m {blip.option}"
      match step {
        :pass_time(amount) => {
          passed = Int(amount % 4) * 20
          minutes += passed
          move_clock(1m * passed)  // set_time would set the clock back by what the runs took.
        }
        :succeed => {
          printed = run_backup(0, options: options)
          has_notice = since is some(then) and (minutes - then >= blip.minutes or uncounted > 0)
          expect if has_notice { printed.starts_with("RECOVERED") } else { printed == "" }
          expect counted_in(printed) == uncounted
          (uncounted, since, reminded_at) = (0, none, none)
          last_seen.clear()
        }
        :fail_with(problem) => {
          message = "{Clock.now()} backup[{100 + index}]: {problem.name} /tmp/x{index}\n"
          printed = run_backup(1, message, options)
          is_new = not last_seen.has(problem)
          is_due = reminded_at is some(then) and minutes - then >= 50
          expect printed.contains("FAILURE: backup") == is_new
          expect printed.contains("STILL FAILING") == is_due
          expect if is_new or is_due { printed.contains(message) } else { printed == "" }
          expect counted_in(printed) == if is_due { uncounted } else { 0 }

          last_seen[problem] = minutes
          if is_due {
            uncounted = 0
            last_seen.retain((_, then) => minutes - then < 50)
          }

          if since is none { since = minutes }
          if is_due or reminded_at is none { reminded_at = minutes }
          if printed == "" { uncounted += 1 }
        }
      }
    }
  })
}

test "runs that overlap announce a failure once, and count all the others" {
  with_tool(() => {
    backup_ends(1, "disk full")
    results = simulate(only: [], () => tasks.map_index(4, _ => run_command("backup")))
    expect results.count(result => result.stdout != "") == 1
    expect run_backup(0).contains("Failures: 4 in all, 3 silenced")
  })
}

table Turn | code: Int | message: Str | later: Duration {
  repeat   | 1         | "disk full"  | 5m
  change   | 1         | "no route"   | 5m
  reminder | 1         | "disk full"  | 13h
  recovery | 0         | ""           | 5m
}

test "whatever fails during a run, no count is lost or given in two notices" (turn: Turn) {
  set_time_limit(120s)  // --thorough runs it again for each of thousands of faults.
  with_tool(() => {
    for _ in 0..3 { _ = run_backup(1, "disk full") }
    set_time(turn.later)
    backup_ends(turn.code, turn.message)
    result = simulate(() => run_command("backup"))
    was_killed = result.exit_code is 137 | 143  // by SIGKILL or a power cut, or by SIGTERM

    retry = run_backup(turn.code, turn.message)
    var printed = result.stdout + retry
    if turn is :change { expect printed.contains("standard error ---\nno route") }
    printed += run_backup(0)
    expect printed.contains("RECOVERED")

    // If a run is killed as it removes the history, a later power cut can bring that back.
    last = run_backup(0)
    expect last == "" or (was_killed and last.contains("may be a repeat"))
    printed += last

    // A run that was killed, or that reported trouble of its own, didn't silence its failure. But
    // it may have recorded it.
    was_cut_off = was_killed or result.stdout.contains("WARNING") or result.stderr != ""
    var silenced = 2
    if turn.code != 0 {
      if not was_cut_off and not result.stdout.contains("Ended with") { silenced += 1 }
      if not retry.contains("Ended with") { silenced += 1 }
    }

    expect counted_in(printed) == silenced
      or (was_cut_off and turn is :repeat and counted_in(printed) == silenced + 1)
  })
}

test "whatever fails as a blip ends, the next failure is new unless the run showed trouble" {
  set_time_limit(120s)  // --thorough runs it again for each fault.
  with_tool(() => {
    _ = run_backup(1, "disk full")
    since = Clock.now()
    set_time(5m)
    backup_ends(0)
    result = simulate(() => run_command("--blip 1h backup"))

    // The date may jump, or the job hang, and then it's no blip.
    is_blip = 0s <= Clock.now() - since < 1h
    expect if is_blip {
      not result.stdout.contains("RECOVERED")
    } else {
      result != CommandResult {}
    }

    next = run_backup(1, "disk full")
    expect not next.contains("RECOVERED")
    if result == CommandResult {} { expect next.starts_with("NEW FAILURE") }
  })
}

test "a blip that ends among overlapping failures loses no count" {
  with_tool(() => {
    _ = run_backup(1, "disk full")
    Exec.register("fixed", Script {})
    commands = ["backup", "--name backup --blip 1h fixed", "backup"]
    results = simulate(only: [], () => tasks.map_index(3, i => run_command(commands[i])))
    silenced = results.count(result => result.exit_code == 1 and result.stdout == "")
    expect counted_in(results[1].stdout) + counted_in(run_backup(0, options: "--blip 1h"))
      == silenced
  })
}

test "the success that ends a blip still prints a reminder that nobody could read" {
  with_tool(() => {
    expect report_after("disk full", "disk full") == ""
    set_time(13h)
    expect run_without_reader() == 1
    printed = run_backup(0, options: "--blip 24h")
    expect printed.starts_with("STILL FAILING") and counted_in(printed) == 1
    expect not printed.contains("RECOVERED") and run_backup(0) == ""
  })
}

test "a report that nobody could read is printed by the next run" {
  with_tool(() => {
    backup_ends(1, "disk full")
    expect run_without_reader() == 1
    expect report_after("disk full", "disk full") == ""

    backup_ends(0)
    expect run_without_reader() == 125
    printed = run_backup(0)
    expect printed.starts_with("RECOVERED: backup\nAn interrupted run") and counted_in(printed) == 1
    expect run_backup(0) == ""
  })
}

test "a job that hangs is stopped at its timeout, even if it ignores SIGTERM" {
  with_tool(() => {
    steps: List<exec.ScriptStep> = [:stderr("connecting\n"), :sleep(24h)]
    Exec.register("backup", Script { steps, ignores_signals: each(false, true) })
    result = run_command("--timeout 1m backup")
    expect result.exit_code == 124 and result.stdout.contains("Ended with: timed out")
    expect result.stdout.ends_with("connecting\n")
  })
}

test "a request to stop is passed on to the job, and its ending is reported" {
  with_tool(() => {
    Exec.register("backup", Script { steps: [:sleep(24h)] })
    process = start_command("backup")
    wait(1s)
    process.signal(:term)
    expect process.wait_for_exit(1s) == 143 and process.stdout().contains("killed by SIGTERM")
  })
}
