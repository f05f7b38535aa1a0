// Starting a job, passing on how it ended, and stopping it.
import exec { Script }
import server/scenarios { CommandResult, run_command, start_command, wait }
import /src/main { backup_ends, with_tool }

with scenarios

test "a job that succeeds is silent, whatever it prints" {
  with_tool(() => {
    backup_ends(0, stderr: "a warning\n", stdout: "done\n")
    expect run_command("backup") == CommandResult {}
  })
}

test "a failure is printed with both streams, and keeps its exit code" {
  with_tool(() => {
    backup_ends(3, stderr: "disk full", stdout: "copying\n")
    expected = """
      NEW FAILURE: backup --name 'my files'
      Ended with: exit code 3

      --- standard error ---
      disk full

      --- standard output ---
      copying

      """
    expect run_command("backup --name 'my files'")
      == CommandResult { exit_code: 3, stdout: expected }
    expect Exec.calls == [["backup", "--name", "my files"]]
  })
}

test "a job that can't start is a failure" {
  with_tool(() => {
    Exec.only_scripts = true
    missing = run_command("backup")
    expect missing.exit_code == 127 and missing.stdout.contains("command not found")

    for program in ["backup", "/bin/sh"] { Exec.register(program, Script { runnable: false }) }
    unusable = run_command("backup")
    expect unusable.exit_code == 126 and unusable.stdout.contains("couldn't start")
  })
}

test "a wrong command line runs nothing" {
  with_tool(() => {
    result = run_command(each("", "--name '' backup", "--loud backup", "--remind 0s backup"))
    expect result.exit_code == 2 and result.stderr != "" and Exec.calls.is_empty()
  })
}

test "a job that hangs is stopped at its timeout, even if it ignores SIGTERM" {
  with_tool(() => {
    steps: List<exec.ScriptStep> = [:stderr("connecting\n"), :sleep(24h)]
    Exec.register("backup", Script { steps, ignores_signals: each(false, true) })
    result = run_command("--timeout 1m backup")
    expect result.exit_code == 124 and result.stdout.contains("Ended with: timed out")
    expect result.stdout.ends_with("connecting\n")
  })
}

test "a request to stop is passed on to the job, and its ending is reported" {
  with_tool(() => {
    Exec.register("backup", Script { steps: [:sleep(24h)] })
    process = start_command("backup")
    wait(1s)
    process.signal(:term)
    expect process.wait_for_exit(1s) == 143 and process.stdout().contains("killed by SIGTERM")
  })
}
