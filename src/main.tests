// These tests run the real main on a simulated machine, with scripted jobs.
import exec { Script }
import io
import system
import server/scenarios {
  CommandResult, move_clock, read_file_bytes, run_command, set_disk_fault, wait, write_file,
}

with scenarios

fn with_tool(scene: fn()) {
  scenarios.run(main, autostart: false, settings: ["HOME=/home/ann"], () => {
    set_time(0m)
    scene()
  })
}

// Sets the clock to this long after 2027-01-06 06:00:00 UTC.
fn set_time(later: Duration) {
  move_clock(Moment.from_seconds(1_799_215_200) + later - Clock.now())
}

const state_folder: Path = "/home/ann/.local/state/hush"

// Sets what the command `backup` does from now on.
fn backup_ends(code: Int, stderr: Str = "", stdout: Str = "") {
  Exec.register("backup", Script { code, steps: [:stdout(stdout), :stderr(stderr)] })
}

test "a job that succeeds is silent, whatever it prints" {
  with_tool(() => {
    backup_ends(0, stderr: "a warning\n", stdout: "done\n")
    expect run_command("backup") == CommandResult {}
  })
}

test "a failure is printed with both streams, and keeps its exit code" {
  with_tool(() => {
    backup_ends(3, stderr: "disk full", stdout: "copying\n")
    expected = """
      NEW FAILURE: backup --name 'my files'
      Ended with: exit code 3

      --- standard error ---
      disk full

      --- standard output ---
      copying

      """
    expect run_command("backup --name 'my files'")
      == CommandResult { exit_code: 3, stdout: expected }
    expect Exec.calls == [["backup", "--name", "my files"]]
  })
}

test "a job that can't start is a failure" {
  with_tool(() => {
    Exec.only_scripts = true
    missing = run_command("backup")
    expect missing.exit_code == 127 and missing.stdout.contains("command not found")

    Exec.register("backup", Script { runnable: false })
    unusable = run_command("backup")
    expect unusable.exit_code == 126 and unusable.stdout.contains("couldn't start")
  })
}

test "a wrong command line runs nothing" {
  with_tool(() => {
    result = run_command(each("", "--name '' backup", "--loud backup", "--remind 0s backup"))
    expect result.exit_code == 2 and result.stderr != "" and Exec.calls.is_empty()
  })
}

// Runs `backup` once with this ending, and returns what was printed.
fn run_backup(code: Int, stderr: Str = "", options: Str = "") -> Text {
  backup_ends(code, stderr)
  result = run_command("{options} backup")
  expect result.exit_code == code and result.stderr == ""
  result.stdout
}

test "trouble is printed when it's new, has changed, has lasted too long and has cleared" {
  with_tool(() => {
    expect run_backup(1, "06:00:00 disk full").starts_with("NEW FAILURE: backup\n")
    set_time(5m)
    expect run_backup(1, "06:05:00 disk full") == ""
    set_time(10m)
    expect run_backup(2, "no route").starts_with("CHANGED FAILURE: backup\n")
    set_time(15m)
    expect run_backup(1, "06:15:00 disk full") == ""

    set_time(12h + 5m)
    expect run_backup(2, "no route") == """
      STILL FAILING: backup
      Failing from 2027-01-06 06:00:00 UTC to 2027-01-06 18:05:00 UTC
      Failures: 5 in all, 2 silenced since the last count
        - exit code 1: 06:15:00 disk full
          3 in all, 2 silenced, last at 2027-01-06 06:15:00 UTC
        - exit code 2: no route
          2 in all, 0 silenced, last at 2027-01-06 18:05:00 UTC

      FAILED: backup
      Ended with: exit code 2

      --- standard error ---
      no route

      """

    set_time(12h + 10m)
    expect run_backup(2, "no route") == ""
    set_time(13h)
    expect run_backup(0) == """
      RECOVERED: backup
      Failing from 2027-01-06 06:00:00 UTC to 2027-01-06 19:00:00 UTC
      Failures: 6 in all, 1 silenced since the last count
        - exit code 1: 06:15:00 disk full
          3 in all, 0 silenced, last at 2027-01-06 06:15:00 UTC
        - exit code 2: no route
          3 in all, 1 silenced, last at 2027-01-06 18:10:00 UTC

      """
    expect run_backup(0) == ""
    expect io.list_names(state_folder).all(name => name.ends_with(".lock"))
  })
}

test "each name, command line and state folder has its own history" {
  with_tool(() => {
    backup_ends(1)
    commands = ["backup", "backup a", "-n b backup", "--state c backup", "XDG_STATE_HOME=/d backup"]
    for command in commands {
      expect run_command(command).stdout.starts_with("NEW FAILURE")
    }

    for command in commands[..] + ["-n b backup e"] { expect run_command(command).stdout == "" }
  })
}

test "--lines sets how much of the output counts" {
  with_tool(() => {
    expect run_backup(1, "a\nb", "--lines 1") != "" and run_backup(1, "x\nb", "--lines 1") == ""
  })
}

test "with nowhere to keep a history, every failure is printed" {
  with_tool(() => {
    for _ in 0..2 {
      expect run_backup(1, "disk full", "HOME=").ends_with("disk full\n")
    }

    expect run_backup(0, options: "HOME=") == ""
  })
}

// Returns the path of the only state file that has this extension.
fn state_file(extension: Str) -> Text {
  [name] = io.list_names(state_folder).filter(name => name.ends_with(extension))
    else panic("there's one such file")
  "{state_folder}/{name}"
}

// The end of a report that has all of the output of `run_backup(1, "disk full")`.
const full_failure = "Ended with: exit code 1\n\n--- standard error ---\ndisk full\n"

type Damage = flip(position: u16, bit: u8) | cut(position: u16) | append(u8)

test "after any damage to the history, the failure is printed in full, once" (damage: Damage) {
  with_tool(() => {
    expect run_backup(1, "disk full") != "" and run_backup(1, "disk full") == ""
    var saved = read_file_bytes(state_file(".history")) else panic("it was just listed")
    match damage {
      :flip(position, bit) => saved[Int(position) % saved.size] ^= u8(1) << (bit % 8)
      :cut(position) => saved.truncate(Int(position) % saved.size)
      :append(byte) => saved.push(byte)
    }

    write_file(state_file(".history"), saved)
    printed = run_backup(1, "disk full")
    expect printed.starts_with("WARNING: backup\nThe history is damaged")
    expect printed.ends_with(full_failure)
    expect read_file_bytes(state_file(".damaged")) == saved
    expect run_backup(1, "disk full") == ""
  })
}

test "a run that succeeds reports a damaged history, once" {
  with_tool(() => {
    _ = run_backup(1)
    write_file(state_file(".history"), "")
    expect run_backup(0).contains("The history is damaged") and run_backup(0) == ""
  })
}

test "while the history can't be saved, failures are printed and the counts are kept" {
  with_tool(() => {
    expect run_backup(1, "disk full") != "" and run_backup(1, "disk full") == ""
    set_disk_fault(:full)
    for later in [5m, 13h] {
      set_time(later)
      printed = run_backup(1, "disk full")
      expect printed.starts_with("WARNING") and printed.ends_with(full_failure)
      expect not printed.contains("Failures:")
    }

    expect run_backup(0).starts_with("WARNING: backup\nThe job succeeded")
    set_disk_fault(:ok)
    expect run_backup(0).contains("Failures: 2 in all, 1 silenced")
  })
}

test "a lock that's never released doesn't hide a failure" {
  with_tool(() => {
    _ = run_backup(1, "disk full")
    _lock = io.lock(system.any_path(state_file(".lock")))
    expect run_backup(1, "disk full").ends_with(full_failure)
  })
}
