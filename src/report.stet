// Words and prints what the administrator reads.
import io
import printf
import time
import ./capture { Capture }
import ./ending { Line }
import ./history { Notice }
import ./job { Run }

pub table Headline | text: Str {
  new_failure      | "NEW FAILURE"
  changed_failure  | "CHANGED FAILURE"
  still_failing    | "STILL FAILING"
  recovered        | "RECOVERED"
  failed           | "FAILED"
  warning          | "WARNING"
}

// Prints the sections of one run's report, with a blank line between them.
pub type Report { job_name: Text, has_printed: Bool = false }

pub fn Report.new(job_name: Str) -> Report {
  Report { job_name: printf.replace_control_chars(job_name) }
}

// Something was written, and no failure to write was hidden.
spec fn is_written() -> Bool { io.write_stdout returned _ and io.write_stdout never failed }

spec fn is_copied_out(output: Capture) -> Bool {
  output.tail().is_empty() or any Capture.each_chunk(copied, _) returned _ { copied == output }
}

// Prints how a run ended, any lines that are new since the last failure, and all of its output.
pub fn Report.print_failure(edit self, headline: Headline, run: Run, new_lines: [Line] = []) {
  claim if succeeds {
    is_written() and is_copied_out(run.stderr) and is_copied_out(run.stdout)
  }

  @print_section(headline, "Ended with: {run.status.describe()}\n")
  print_new_lines(new_lines)
  print_stream("standard error", run.stderr)
  print_stream("standard output", run.stdout)
}

// A notice that `is_late` was saved by an earlier run, which may have printed it.
pub fn Report.print_notice(edit self, notice: Notice, is_late: Bool) {
  claim succeeds == is_written()

  headline: Headline = match notice.kind {
    :reminder => :still_failing
    :recovery => :recovered
  }

  remark = if is_late {
    "An interrupted run left this notice, so it may be a repeat.\n"
  } else {
    ""
  }

  @print_section(headline, remark + describe_counts(notice))
}

pub fn Report.print_warning(edit self, message: Str) {
  claim succeeds == is_written()

  @print_section(:warning, "{message}\n")
}

fn Report.print_section(edit self, headline: Headline, body: Str) {
  gap = if @has_printed { "\n" } else { "" }
  io.write_stdout("{gap}{headline.text}: {@job_name}\n{body}")
  @has_printed = true
}

const max_listed_lines = 10

fn print_new_lines(lines: [Line]) {
  if lines.is_empty() { return }
  io.write_stdout("\n--- new since the last failure ---\n")
  for line in lines.first_items(max_listed_lines) { io.write_stdout(concat([line.text, "\n"])) }
  if lines.size > max_listed_lines {
    io.write_stdout("... and {lines.size - max_listed_lines} more\n")
  }
}

fn print_stream(title: Str, output: Capture) {
  if output.tail().is_empty() { return }
  io.write_stdout("\n--- {title} ---\n")
  output.each_chunk(chunk => io.write_stdout(chunk))
  if not output.tail().ends_with("\n") { io.write_stdout("\n") }
}

fn describe_counts(notice: Notice) -> Text {
  outage = notice.outage
  silenced = outage.incidents.sum(incident => i128(incident.silenced))
  var text = "Failing from {timestamp(outage.since)} to {timestamp(notice.at)}\n"
  text.add("Failures: {outage.failures} in all, {silenced} silenced since the last count\n")
  for incident in outage.incidents {
    text.add("  - {incident.summary}\n")
    text.add("    {incident.failures} in all, {incident.silenced} silenced, ")
    text.add("last at {timestamp(incident.last_seen)}\n")
  }

  text
}

// Returns a time such as "2027-01-06 06:06:11 UTC".
fn timestamp(moment: Moment) -> Text {
  "{time.format(moment).first_bytes(19).replace("T", " ")} UTC"
}
