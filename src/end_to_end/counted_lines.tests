// How many of a stream's last lines count.
import server/scenarios { run_command }
import /src/main {
  backup_ends, full_failure, null_pointer, report_after, run_backup, with_frames, with_tool,
}

with scenarios

test "--lines sets how much of the output counts" {
  with_tool(() => { expect report_after("a\nb", "x\nb", "--lines 1") == "" })
}

test "with --lines 0, only the exit status counts" {
  with_tool(() => {
    expect run_backup(1, "disk full\n", "--lines 0") == "NEW FAILURE: backup\n{full_failure}"
    expect run_backup(1, "no route\n", "--lines 0") == ""
  })
}

test "another exception is printed, though its stack frames are the same" {
  with_tool(() => {
    (first, second) = (with_frames(null_pointer), with_frames("java.sql.SQLException: disk full"))
    heading = "FAILURE: backup\nEnded with: exit code 1\n\n"
    section = "--- new since the last failure ---\njava.sql.SQLException: disk full\n\n"
    expect run_backup(1, first) == "NEW {heading}--- standard error ---\n{first}"
    expect run_backup(1, second) == "CHANGED {heading}{section}--- standard error ---\n{second}"
  })
}

type Stream = stdout | stderr

// Fails twice, with another word in the line that's `depth` from the end of one stream, and returns
// whether the second failure was printed. The other stream is long, and has to make no difference.
fn is_change_printed(stream: Stream, depth: Size, options: Str, line_end: Str = "\n") -> Bool {
  below = List.filled_by(depth - 1, i => "step {i}{line_end}").join("")
  other = "copying\n".repeat(300)
  var printed = List<Text>()
  for word in ["users", "orders"] {
    output = "starting\n{word}{line_end}{below}"
    match stream {
      :stdout => backup_ends(1, stderr: other, stdout: output)
      :stderr => backup_ends(1, stderr: output, stdout: other)
    }

    result = run_command("{options} backup")
    expect result.exit_code == 1 and result.stderr == ""
    printed.push(result.stdout)
  }

  expect printed[0].starts_with("NEW FAILURE")
  expect printed[1] == "" or printed[1].starts_with("CHANGED FAILURE")
  printed[1] != ""
}

type Depth = Int where 1 <= it <= 300

test "by default, a change is news exactly if it's in a stream's last 200 lines" (
  stream: Stream,
  depth: Depth,
) {
  with_tool(() => {
    expect is_change_printed(stream, depth, "") == (depth <= 200)
  })
}

test "the last line that counts is the 200th, or as --lines says, without the blank ones" {
  with_tool(() => {
    (options, count) = each(("", 200), ("--lines 0", 0), ("--lines 20", 20), ("--lines 250", 250))
    (stream, line_end) = (each(Stream.all), each("\n", "\n\n \t\n"))
    expect count == 0 or is_change_printed(stream, count, "-n inside {options}", line_end)
    expect not is_change_printed(stream, count + 1, "-n outside {options}", line_end)
  })
}

test "--help gives the default for --lines" {
  with_tool(() => {
    lines = run_command("--help").stdout.lines().map(line => "{line}")
    expect lines.any(line => line.contains("--lines N") and line.ends_with("(200 by default)"))
  })
}
