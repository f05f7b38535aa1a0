// The helpers for the tests in src/end_to_end, which has a file for each subject. Those tests run
// the real main on a simulated machine, with scripted jobs.
import exec { Script }
import io
import server/scenarios { move_clock, run_command, start_command }

with scenarios

pub fn with_tool(scene: fn()) {
  scenarios.run(main, autostart: false, settings: ["HOME=/home/ann"], () => {
    set_time(0m)
    scene()
  })
}

// Sets the clock to this long after 2027-01-06 06:00:00 UTC.
pub fn set_time(later: Duration) {
  move_clock(Moment.from_seconds(1_799_215_200) + later - Clock.now())
}

pub const state_folder: Path = "/home/ann/.local/state/hush"

// Sets what the command `backup` does from now on.
pub fn backup_ends(code: Int, stderr: Str = "", stdout: Str = "") {
  Exec.register("backup", Script { code, steps: [:stdout(stdout), :stderr(stderr)] })
}

// Runs `backup` once with this ending, and returns what was printed.
pub fn run_backup(code: Int, stderr: Str = "", options: Str = "") -> Text {
  backup_ends(code, stderr)
  result = run_command("{options} backup")
  expect result.exit_code == code and result.stderr == ""
  result.stdout
}

// Returns what's printed for the second of two failures.
pub fn report_after(first: Str, second: Str, options: Str = "") -> Text {
  expect run_backup(1, first, options).starts_with("NEW FAILURE")
  run_backup(1, second, options)
}

// Runs `backup` with nobody to read what hush prints, and returns the exit code.
pub fn run_without_reader() -> Int? {
  process = start_command("backup")
  process.close_output()
  process.wait_for_exit(1m)
}

// Expects a command line to be refused for this option, without running the job.
pub fn expect_refusal(option: Str, value: Str) {
  result = run_command("--state state --name import {option} '{value}' backup")
  expect result.exit_code == 2 and result.stdout == "" and Exec.calls.is_empty()
  expect result.stderr.lines()[0].contains(option)
}

// Returns the path of the only state file that has this extension.
pub fn state_file(extension: Str) -> Text {
  [name] = io.list_names(state_folder).filter(name => name.ends_with(extension))
    else panic("there's one such file")
  "{state_folder}/{name}"
}

// The end of a report that has all of the output of `run_backup(1, "disk full")`.
pub const full_failure = "Ended with: exit code 1\n\n--- standard error ---\ndisk full\n"

// Returns the lines of a report's section on what's new.
pub fn listed_as_new(printed: Str) -> List<Text> {
  (_, some(below)) = printed.cut_text("\n--- new since the last failure ---\n") else return []
  below.cut_text("\n\n").0.lines().map(line => "{line}")
}

// Adds up the silenced failures that the notices in a text count. A notice that's marked as a
// possible repeat is left out if the same one came earlier.
pub fn counted_in(printed: Str) -> Int {
  var notices = List<Text>()
  lines = printed.lines()
  for at, line in lines {
    if not line.starts_with("Failures: ") { continue }
    notice = "{line} {lines[at - 1]}"
    is_repeat = lines[at - 2].ends_with("may be a repeat.") and notices.has(notice)
    if not is_repeat { notices.push(notice) }
  }

  notices.sum(notice => notice.words().get(4)?.to_int() else panic("that word is the count"))
}

pub const null_pointer = "java.lang.NullPointerException"

// Returns a message with 60 stack frames below it.
pub fn with_frames(message: Str) -> Text {
  frames = List.filled_by(60, i => "\tat org.example.Step{i + 1}.run(Step{i + 1}.java:{i + 11})\n")
  "{message}\n{frames.join("")}"
}
