// --blip.
import exec { Script }
import io
import tasks
import server/scenarios { CommandResult, run_command }
import /src/main {
  backup_ends, counted_in, expect_refusal, full_failure, report_after, run_backup,
  run_without_reader, set_time, state_folder, with_tool,
}

with scenarios

test "a blip gets no recovery notice, then or later, and the next failure is new" {
  with_tool(() => {
    announced =
      "NEW FAILURE: backup\nEnded with: exit code 1\n\n--- standard error ---\nlink down\n"
    expect run_backup(1, "link down", "--blip 1h") == announced
    expect run_backup(0, options: "--blip 1h") == ""
    expect run_backup(1, "link down") == announced
    set_time(5m)
    expect run_backup(3, "no route", "--blip 1ms")
      == "CHANGED FAILURE: backup\nEnded with: exit code 3\n\n--- standard error ---\nno route\n"
    expect run_backup(0, options: "--blip 15m") == ""
    expect io.list_names(state_folder).all(name => name.ends_with(".lock"))
    expect run_backup(0) == ""
  })
}

test "only the --blip of the run that succeeds matters" {
  with_tool(() => {
    expect run_backup(1, options: each("", "--blip 1m", "--blip 1h")).starts_with("NEW FAILURE")
    set_time(5m)
    (options, is_blip) = each(("", false), ("--blip 1m", false), ("--blip 1h", true))
    printed = run_backup(0, options: options)
    expect if is_blip { printed == "" } else { printed.starts_with("RECOVERED") }
  })
}

test "a blip keeps its notice if it has silenced failures to count" {
  with_tool(() => {
    expect run_backup(1, "link down") != ""
    for options in ["--blip 1h", "--blip 1ms", ""] {
      expect run_backup(1, "link down", options) == ""
    }

    expect run_backup(1, "no route") != ""
    printed = run_backup(0, options: "--blip 1h")
    expect printed.starts_with("RECOVERED") and counted_in(printed) == 3
    expect run_backup(1, "link down").starts_with("NEW FAILURE")
  })
}

test "--help lists --blip, and a wrong time is refused by that name" {
  with_tool(() => {
    expect run_command("--help").stdout.contains("--blip TIME")
    expect_refusal("--blip", each("0s", "soon", "", "-5m"))
  })
}

test "whatever fails as a blip ends, the next failure is new unless the run showed trouble" {
  set_time_limit(120s)  // --thorough runs it again for each fault.
  with_tool(() => {
    _ = run_backup(1, "disk full")
    since = Clock.now()
    set_time(5m)
    backup_ends(0)
    result = simulate(() => run_command("--blip 1h backup"))

    // The date may jump, or the job hang, and then it's no blip.
    is_blip = 0s <= Clock.now() - since < 1h
    expect if is_blip {
      not result.stdout.contains("RECOVERED")
    } else {
      result != CommandResult {}
    }

    // Only a longer outage has a notice, and only a run in trouble leaves that to the next.
    next = run_backup(1, "disk full")
    had_trouble = result.exit_code != 0 or result.stdout.contains("WARNING")
    expect not next.contains("RECOVERED")
      or (not is_blip and had_trouble and next.starts_with("RECOVERED: backup\nAn interrupted run"))
    if result == CommandResult {} { expect next.starts_with("NEW FAILURE") }
  })
}

test "if a job hangs past its --blip and hush is then killed, the next run prints the recovery" {
  with_tool(() => {
    _ = run_backup(1, "disk full")
    backup_ends(0)
    faults = "hangs(child_halfway, 1), crash(Stdout.write_unbuffered, 1)"
    expect simulate(replay: faults, () => run_command("--blip 1h backup")).exit_code == 137
    next = run_backup(1, "disk full")
    expect next.starts_with("RECOVERED: backup\nAn interrupted run")
    expect next.ends_with("NEW FAILURE: backup\n{full_failure}")
  })
}

test "a blip that ends among overlapping failures loses no count" {
  with_tool(() => {
    _ = run_backup(1, "disk full")
    Exec.register("fixed", Script {})
    commands = ["backup", "--name backup --blip 1h fixed", "backup"]
    results = simulate(only: [], () => tasks.map_index(3, i => run_command(commands[i])))
    silenced = results.count(result => result.exit_code == 1 and result.stdout == "")
    expect counted_in(results[1].stdout) + counted_in(run_backup(0, options: "--blip 1h"))
      == silenced
  })
}

test "the success that ends a blip still prints a reminder that nobody could read" {
  with_tool(() => {
    expect report_after("disk full", "disk full") == ""
    set_time(13h)
    expect run_without_reader() == 1
    printed = run_backup(0, options: "--blip 24h")
    expect printed.starts_with("STILL FAILING") and counted_in(printed) == 1
    expect not printed.contains("RECOVERED") and run_backup(0) == ""
  })
}
