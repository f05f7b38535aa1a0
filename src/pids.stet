// Finds process numbers in a line of a job's output. A number is only taken for one if its
// surroundings say so, since masking an error code would hide a new problem.

const digits = ascii_set("0123456789")
const word_bytes = ascii_set_where(c => c is 'a'..='z' | 'A'..='Z' | '0'..='9')

// As in "pid 812", "PID=812", "process (812)", "kill: (812)" and "/proc/812".
const labels: List<Text> = ["pid", "ppid", "pgid", "tid", "process", "process id", "kill", "/proc"]
const label_separators = ascii_set(" :=#(\"'/")

// As in "SQLSTATE[23000]:", which looks like a syslog tag.
const code_labels: List<Text> = ["code", "errno", "error", "sqlstate", "status"]

// What a shell prints after the number of a child that a signal has ended.
const signal_messages: List<Text> = [
  "Aborted",
  "Bus error",
  "Broken pipe",
  "Floating point exception",
  "Hangup",
  "Illegal instruction",
  "Killed",
  "Segmentation fault",
  "Terminated",
]

// Returns the end of the process number that starts at `at`, if there is one.
pub fn pid_end(line: [u8], at: Size, job_pid: Int?) -> Size? {
  end = line.skip(at, digits)
  if end == at { return none }

  before = line[..at]
  number = line[at..end]
  after = line[end..]
  is_pid = has_label(before, label_separators, labels)
    or is_syslog_tag(before, number, after)
    or (after.starts_with(" ") and signal_messages.any(text => after[1..].starts_with(text)))
    or (job_pid is some(pid) and number.to_int() == pid)
  if is_pid { end } else { none }
}

// As in "sshd[812]:". A shorter number is likelier to be an index, as in "make[1]:".
fn is_syslog_tag(before: [u8], number: [u8], after: [u8]) -> Bool {
  before.ends_with("[")
    and number.size >= 3
    and after.starts_with("]:")
    and not has_label(before, ascii_set(" ["), code_labels)
}

// Whether `before` ends with one of `names` as a whole word, in either case, and then separators.
fn has_label(before: [u8], separators: AsciiSet, names: [Text]) -> Bool {
  var end = before.size
  while end > 0 and separators.has(before[end - 1]) { end -= 1 }
  names.any(name => {
    start = end - name.size
    start >= 0
      and before[start..end].equals_no_case_ascii(name)
      and (start == 0 or not word_bytes.has(before[start - 1]))
  })
}
