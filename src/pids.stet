// Finds process numbers in a line of a job's output. A number is only taken for one if its
// surroundings say so, since masking an error code would hide a new problem.
import ./scanning { digits }

const lower_letters = ascii_set_where(c => c is 'a'..='z')
const word_bytes = ascii_set_where(c => c is 'a'..='z' | 'A'..='Z' | '0'..='9')

// As in "pid 812", "PID=812" and "/proc/812".
const labels: List<Text> = ["pid", "ppid", "pgid", "tid", "process id", "/proc"]
const label_separators = ascii_set(" :=#(\"'/")

// As in "SQLSTATE[23000]:", which looks like a syslog tag.
const code_labels: List<Text> = ["code", "errno", "error", "http", "sqlstate", "status"]

// These make a verb of "process", as in "cannot process 17". The t is the end of "can't".
const verb_markers: List<Text> = [
  "to", "not", "cannot", "t", "can", "could", "will", "would", "must", "should", "pre", "post",
]

// After these it's a noun all the same, as in "SIGTERM to process 812" and "No such process: 812".
const process_topics: List<Text> = [
  "attach", "attached", "attaching", "belongs", "connect", "kill", "killed", "killing", "sent",
  "sighup", "sigint", "sigkill", "signal", "sigterm", "spawned", "started", "stopping", "such",
  "term", "terminating",
]

// These follow a process number, though they end as a plural does.
const non_plurals: List<Text> = [
  "appears", "dies", "does", "exists", "exits", "fails", "has", "holds", "is", "needs", "owns",
  "runs", "seems", "status", "uses", "waits", "was",
]

// Returns the end of the process number that starts at `at`, if there is one. `time_end` is where
// the last date or time before it ends, with any square brackets around it.
pub fn pid_end(line: [u8], at: Size, job_pid: Int?, time_end: Size?) -> Size? {
  end = line.skip(at, digits)
  if end == at { return none }

  before = line[..at]
  number = line[at..end]
  after = line[end..]
  is_pid = has_label(before, label_separators, labels)
    or is_field_value(before)
    or is_log_tag(before, number, after, time_end)
    or follows_process_word(before, after)
    or is_shell_report(before, after)
    or is_tool_prefix(before, after)
    or (job_pid is some(pid) and number.to_int() == pid)
  if is_pid { end } else { none }
}

// As in "process_id=812" and `"processId": 812`, but not a name such as processid2.db.
fn is_field_value(before: [u8]) -> Bool {
  label = find_label(before, label_separators, ["process_id", "processid"]) else return false
  label.gap.has('=') or label.gap.has(':')
}

// As in "sshd[812]:", "06:06:11 [812]:" and "[06:06:11] [812]:", but not "failed [500]:". A shorter
// number is likelier to be an index, as in "make[1]:".
fn is_log_tag(before: [u8], number: [u8], after: [u8], time_end: Size?) -> Bool {
  lead = before.strip_suffix("[") else return false
  if number.size < 3 or not after.starts_with("]:") { return false }
  follows_program = lead.last() is some(byte)
    and (word_bytes.has(byte) or byte == ')')
    and not has_label(lead, " ", code_labels)
  follows_program or time_end == lead.trim_end().size
}

// As in Node's "(node:812) Warning", and the "==812==" that starts a line of Valgrind's.
fn is_tool_prefix(before: [u8], after: [u8]) -> Bool {
  (before.ends_with("(node:") and after.starts_with(")"))
    or (before == "==".bytes and after.starts_with("=="))
}

// A shell reports a dead command by its process number and then its outcome, as in "812 Killed" and
// "job: line 2: 812 Exit 3 dump". This is where on a line a shell puts that number.
type Place = line_start | after_shell_name | after_line_number

// A telltale outcome is enough in any of those places. The others may be everyday words, as in
// "250 Done", so they need a line's number before them, or the rest of a pipeline after them.
table marks_pid(place: Place, is_telltale: Bool, is_in_pipeline: Bool) -> Bool {
  _                  | true | _    => true
  :after_line_number | _    | _    => true
  :line_start        | _    | true => true
  _                  | _    | _    => false
}

// A # is a number. The first outcome that fits is used, so longer ones come first.
table Outcome         | words: Str                 | is_telltale: Bool {
  aborted             | "Aborted"                  | true
  bus_error           | "Bus error"                | true
  broken_pipe         | "Broken pipe"              | true
  floating_point      | "Floating point exception" | true
  hangup              | "Hangup"                   | true
  illegal_instruction | "Illegal instruction"      | true
  killed              | "Killed"                   | true
  segmentation_fault  | "Segmentation fault"       | true
  terminated          | "Terminated"               | true
  done_with_code      | "Done(#)"                  | false
  done                | "Done"                     | false
  exit                | "Exit #"                   | false
  alarm_clock         | "Alarm clock"              | false
  arithmetic          | "Arithmetic exception"     | false
  bad_system_call     | "Bad system call"          | false
  child_exited        | "Child exited"             | false
  child_status        | "Child process status"     | false
  continued           | "Continued"                | false
  cpu_time_limit      | "CPU time limit exceeded"  | false
  file_size_limit     | "File size limit exceeded" | false
  interrupt           | "Interrupt"                | false
  io_possible         | "I/O possible"             | false
  power_failure       | "Power failure"            | false
  profiling_timer     | "Profiling timer expired"  | false
  quit                | "Quit"                     | false
  real_time_signal    | "Real-time signal #"       | false
  stack_fault         | "Stack fault"              | false
  stopped_by_signal   | "Stopped (signal)"         | false
  stopped_for_input   | "Stopped (tty input)"      | false
  stopped_for_output  | "Stopped (tty output)"     | false
  stopped             | "Stopped"                  | false
  trap                | "Trace/breakpoint trap"    | false
  unknown_signal      | "Unknown signal #"         | false
  urgent_io           | "Urgent I/O condition"     | false
  user_signal         | "User defined signal #"    | false
  virtual_timer       | "Virtual timer expired"    | false
  window_changed      | "Window changed"           | false
}

fn is_shell_report(before: [u8], after: [u8]) -> Bool {
  place = place_after(before) else return false
  text = after.strip_prefix(" ") else return false
  for outcome in Outcome.all {
    rest = outcome.strip_from(text) else continue
    command = rest.strip_prefix(" (core dumped)") else rest
    return marks_pid(place, outcome.is_telltale, command.trim_start().starts_with("|"))
  }

  false
}

// Returns what follows this outcome, if `text` starts with it. Bash may run a long one straight
// into the command, but a single everyday word has to be whole.
fn Outcome.strip_from(self, text: [u8]) -> [u8]? {
  if text.first() != @words.get(0) { return none }  // This is only for speed.
  (lead, after_number) = @words.cut('#')
  var rest = try text.strip_prefix(lead)
  if after_number is some(close) {
    end = rest.skip(0, digits)
    if end == 0 { return none }
    rest = try rest[end..].strip_prefix(close)
  }

  may_run_on = @is_telltale or @words.has(' ')
  if may_run_on or rest.skip(0, word_bytes) == 0 { rest } else { none }
}

// Returns none if no shell would put a number there, as in "web01 Terminated".
fn place_after(before: [u8]) -> Place? {
  if before.is_empty() {
    :line_start
  } else if is_shell_name(before) {
    :after_shell_name
  } else if ends_in_line_number(before) {
    :after_line_number
  } else {
    none
  }
}

// Whether text is one word and a colon, as "bash: " is. In "errno: 32 Broken pipe", that word names
// a code.
fn is_shell_name(text: [u8]) -> Bool {
  text.strip_suffix(": ") is some(name)
    and name.find_last(' ') is none
    and not has_label(text, label_separators, code_labels)
}

// As "./job: line 2: " does.
fn ends_in_line_number(text: [u8]) -> Bool {
  lead = text.strip_suffix(": ") else return false
  (words, some(number)) = lead.cut_last(' ') else return false
  number.parse_digits(10) is not none and find_label(words, " ", ["line"])?.word == "line".bytes
}

// As in "process 812 died" and "kill: (812)". Both are everyday words too, so this has to rule out
// "process1", "/api/process 500", "failed to process 17" and "exit code of the process: 2".
fn follows_process_word(before: [u8], after: [u8]) -> Bool {
  label = find_label(before, label_separators, ["process", "kill"]) else return false
  is_in_name = label.gap.is_empty() or label.gap.has('/') or label.lead.ends_with("/")
  if is_in_name or is_start_of_word(after) or is_count(after) { return false }
  if label.word.equals_no_case_ascii("kill") or label.gap.has('=') { return true }

  is_verb = has_label(label.lead, ascii_set(" -_"), verb_markers)
  ends_phrase =
    label.gap.starts_with(": ") and label.lead.trim_end().last() is some(byte) and byte.is_letter()
  not (is_verb or ends_phrase) or is_about_process(label.lead)
}

// Whether a number goes on, as in "2024_sales", "17.csv" and "80%".
fn is_start_of_word(after: [u8]) -> Bool {
  match after {
    ['%' | '_', ..] => true
    ['.' | '-', next, ..] | [next, ..] => word_bytes.has(next)
    [] => false
  }
}

// Whether a plural follows a number, as in "17 records".
fn is_count(after: [u8]) -> Bool {
  rest = after.strip_prefix(" ") else return false
  word = rest[..rest.skip(0, lower_letters)]
  word.ends_with("s") and not non_plurals.any(other => other.bytes == word)
}

// Whether the last word, apart from a "to" and a signal's number, is one that's said of a process.
fn is_about_process(lead: [u8]) -> Bool {
  has_label(find_label(lead, " ", ["to"])?.lead else lead, ascii_set(" 0123456789"), process_topics)
}

// The text before a number, cut into a word, what leads up to that, and the separators after it.
data Label { lead: [u8], word: [u8], gap: [u8] }

fn has_label(before: [u8], separators: AsciiSet, names: [Text]) -> Bool {
  find_label(before, separators, names) is not none
}

// Finds one of `names` as a whole word, in either case, with only separators after it.
fn find_label(before: [u8], separators: AsciiSet, names: [Text]) -> Label? {
  var end = before.size
  while end > 0 and separators.has(before[end - 1]) { end -= 1 }
  for name in names {
    start = end - name.size
    is_whole_word = start >= 0
      and before[start..end].equals_no_case_ascii(name)
      and (start == 0 or not word_bytes.has(before[start - 1]))
    if is_whole_word {
      return Label { lead: before[..start], word: before[start..end], gap: before[end..] }
    }
  }

  none
}
