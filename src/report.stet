// Words and prints what the administrator reads.
import io
import ./job { Run }

pub fn print_failure(job_name: Str, run: Run) {
  io.write_stdout("FAILED: {job_name}\nEnded with: {run.status.describe()}\n")
  print_stream("standard error", run.stderr)
  print_stream("standard output", run.stdout)
}

fn print_stream(title: Str, output: [u8]) {
  if output.is_empty() { return }
  io.write_stdout("\n--- {title} ---\n")
  io.write_stdout(output)
  if not output.ends_with("\n") { io.write_stdout("\n") }
}
