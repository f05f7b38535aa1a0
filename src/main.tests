// These tests run the real main on a simulated machine, with scripted jobs.
import exec { Script }
import server/scenarios { CommandResult, run_command }

with scenarios

fn with_tool(scene: fn()) {
  scenarios.run(main, autostart: false, settings: ["HOME=/home/ann"], scene)
}

// Sets what the command `backup` does from now on.
fn backup_ends(code: Int, stderr: Str = "", stdout: Str = "") {
  Exec.register("backup", Script { code, steps: [:stdout(stdout), :stderr(stderr)] })
}

test "a job that succeeds is silent, whatever it prints" {
  with_tool(() => {
    backup_ends(0, stderr: "a warning\n", stdout: "done\n")
    expect run_command("backup") == CommandResult {}
  })
}

test "a failure is printed with both streams, and keeps its exit code" {
  with_tool(() => {
    backup_ends(3, stderr: "disk full", stdout: "copying\n")
    expected = """
      FAILED: backup --name 'my files'
      Ended with: exit code 3

      --- standard error ---
      disk full

      --- standard output ---
      copying

      """
    expect run_command("backup --name 'my files'")
      == CommandResult { exit_code: 3, stdout: expected }
    expect Exec.calls == [["backup", "--name", "my files"]]
  })
}

test "a job that can't start is a failure" {
  with_tool(() => {
    Exec.only_scripts = true
    missing = run_command("backup")
    expect missing.exit_code == 127 and missing.stdout.contains("command not found")

    Exec.register("backup", Script { runnable: false })
    unusable = run_command("backup")
    expect unusable.exit_code == 126 and unusable.stdout.contains("couldn't start")
  })
}

test "a wrong command line runs nothing" {
  with_tool(() => {
    result = run_command(each("", "--name '' backup", "--loud backup"))
    expect result.exit_code == 2 and result.stderr != "" and Exec.calls.is_empty()
  })
}
