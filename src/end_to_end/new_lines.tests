// The lines that a CHANGED FAILURE lists as new.
import server/scenarios { run_command }
import /src/main { backup_ends, listed_as_new, report_after, run_backup, set_time, with_tool }

with scenarios

test "new lines are listed trimmed and not masked, with their repeats" {
  with_tool(() => {
    printed = report_after(
      "06:00:00 starting\n",
      "06:05:00 starting\n  06:05:01  no route \r\n\n06:05:02 no route",
    )
    expect listed_as_new(printed) == ["06:05:01  no route", "06:05:02 no route"]
  })
}

test "ten new lines are listed, and the others are counted" {
  with_tool(() => {
    (count, last) = each((9, "row 9"), (10, "row 10"), (11, "... and 1 more"))
    rows = List.filled_by(count, i => "row {i + 1}\n").join("")
    listed = listed_as_new(report_after("start\n", "start\n{rows}"))
    expect listed.size == count and listed.last() == last
  })
}

test "a silenced failure is the one that the next is compared with" {
  with_tool(() => {
    expect report_after("start\na", "start\nb") != ""
    expect run_backup(1, "start\na") == ""
    expect listed_as_new(run_backup(1, "start\na\nb")) == ["b"]
  })
}

test "nothing is listed if no line is new, if all are, or if the patterns have changed" {
  with_tool(() => {
    (stderr, options) = each(("b\na\na", ""), ("", ""), ("c\nd", ""), ("a\nc", "--skip z"))
    _ = run_backup(1, "a\nb")
    printed = run_backup(1, stderr, options)
    expect printed.starts_with("CHANGED FAILURE") and not printed.contains("new since")
  })
}

test "only a CHANGED FAILURE lists new lines, even as a reminder is due" {
  with_tool(() => {
    expect report_after("start\na", "start\nb") != ""
    set_time(13h)
    (stderr, listed) = each(("start\na", 0), ("start\nc", 1))
    printed = run_backup(1, stderr)
    expect printed.contains("STILL FAILING") and listed_as_new(printed).size == listed
    expect run_backup(0) != "" and listed_as_new(run_backup(1, "start\nd")).is_empty()
  })
}

test "a line is new if only the other stream had it, and standard error's come first" {
  with_tool(() => {
    backup_ends(1, stderr: "disk full\n", stdout: "start\n")
    expect run_command("backup").stdout.starts_with("NEW FAILURE")
    rows = List.filled_by(11, i => "row {i + 1} bad\n")
    backup_ends(1, stderr: "start\ndisk full\n", stdout: "start\n{rows.join("")}")
    expect run_command("backup").stdout
      == "CHANGED FAILURE: backup\nEnded with: exit code 1\n"
        + "\n--- new since the last failure ---\nstart\n{rows[..9].join("")}... and 2 more\n"
        + "\n--- standard error ---\nstart\ndisk full\n"
        + "\n--- standard output ---\nstart\n{rows.join("")}"
  })
}

test "a new line is listed from as far up as lines count" {
  with_tool(() => {
    numbers = List.filled_by(199, i => "{i + 1}\n").join("")
    backup_ends(1, stdout: "users\n{numbers}")
    expect run_command("backup").stdout.starts_with("NEW FAILURE")
    backup_ends(1, stdout: "{each("", "starting\n")}orders\n{numbers}")
    expect listed_as_new(run_command("backup").stdout) == ["orders"]
  })
}
