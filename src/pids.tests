import ./masks { Millis, Pid, Word, formatted, masked, masked_by_words, spelled }

test "a process number is masked where the line says that it is one" {
  line = each(
    "sshd[<pid>]: no",
    "pid <pid>",
    "(PID=<pid>)",
    `"pid": <pid>,`,
    "parent_pid=<pid>",
    "Process <pid> died",
    "kill: (<pid>) - No such process",
    "/proc/<pid>/status",
    "run.sh: line 3: <pid> Killed sort",
  )
  expect masked(line.replace("<pid>", "812")) == line
}

expect masked("lock.4711 is held by 4711, not 47110") == "lock.<pid> is held by <pid>, not 47110"

expect masked("line 3:   812 Killed") == masked("line 3: 90210 Killed")

test "other numbers aren't taken for process numbers" {
  line = each("SQLSTATE[23000]: no", "make[1]: no", "rows[812] is bad", "[404] gone", "rapid 812")
  expect masked(line) == line
}

pub const lines_with_pid: List<Text> = [
  "Out of memory: Killed process <pid> (java)",
  "nginx: worker process <pid> exited on signal 9",
  "Process <pid> waits for ShareLock; blocked by process <pid>.",
  "E: Could not get lock. It is held by process <pid>",
  "process <pid> is still running",
  "process <pid> does not exist",
  "process '<pid>' has gone, as has process #<pid>, and process (<pid>)",
  "Process: <pid> ExecStart=/bin/backup (code=exited)",
  "(process:<pid>): GLib-CRITICAL",
  `{"level": "error", "process": <pid>,"line": 7}`,
  "level=error process=<pid> parent_process=<pid>",
  "No such process: <pid>",
  "Sending SIGTERM to process <pid>",
  "Cannot attach to process <pid>: not permitted",
  "failed to kill process <pid>",
  "failed to kill <pid>",
  "kill: <pid>: no such process",
  "process id <pid>",
  "process_id=<pid>",
  `{"processId": <pid>}`,
  "(node:<pid>) Warning: old",
  "==<pid>==ERROR: AddressSanitizer",
  "run.sh: line 3: <pid> Aborted (core dumped)",
]

test "any process number is masked where the words around it mean a process" (pid: Pid) {
  for line in lines_with_pid {
    expect masked_by_words(line.replace("<pid>", "{pid}")) == line
  }
}

pub const lines_with_other_number: List<Text> = [
  "failed to process <n> records",
  "Unable to process <n> of 20",
  "signup: failed to process <n>",
  "could not process (<n>)",
  "can't process #<n>",
  "couldn’t process <n>",
  "failed to fetch and process <n> files",
  "Process <n> invoices: FAILED",
  "failed to process: <n> Not Found",
  "exit code of child process: <n>",
  "post_process: <n>",
  "post-process <n> failed",
  "process '<n>_sales.csv': no",
  "process <n>.csv: no",
  "process <n>% done",
  "POST /api/process <n>",
  "cannot open /data/process/<n>",
  "host process<n> is down",
  "failed to kill <n> workers",
  "POST /jobs/kill <n>",
  "HTTP <n> Aborted",
  "no route to node:<n>",
  "expected status==<n>==ok",
  "errno=<n> Broken pipe",
]

test "any count, code or name is kept, even beside a word such as process" (number: Pid) {
  for template in lines_with_other_number {
    line = template.replace("<n>", "{number}")
    expect masked_by_words(line) == line
  }
}

const common_signals: List<Text> = [
  "Aborted",
  "Bus error",
  "Broken pipe",
  "Floating point exception",
  "Hangup",
  "Illegal instruction",
  "Killed",
  "Segmentation fault",
  "Terminated",
]

// No shell puts a process number after one of these.
const other_leads: List<Text> = [
  "<word>",
  "<word> ",
  "<word>-",
  "<word>:",
  "<word> 10.0.0.",
  "<word> failed: ",
  "<word>: <word>: ",
  "<word>: 2: ",
  "<word>: line 2 ",
  "<word>: line 2:",
  "<word>: line 2: <word> ",
  "<word>: line <word>: ",
  "<word>line 2: ",
  "<word>: line 2: 3 of ",
  "error: ",
]

test "a signal's name marks a number only where a shell puts one" (word: Word, number: Pid) {
  name = "x{spelled(word)}"
  for signal in common_signals {
    for lead in [
      "",
      "{name}: ",
      "./{name}.sh: line {number}: ",
      "my {name}: line 2: ",
      "line 2: ",
    ] {
      expect masked_by_words("{lead}{number} {signal} sort") == "{lead}<pid> {signal} sort"
    }

    for lead in other_leads {
      line = "{lead.replace("<word>", name)}{number} {signal} sort"
      expect masked_by_words(line) == line
    }
  }
}

test "any other outcome marks a number only after a line's number, or in a pipeline" (
  word: Word,
  number: Pid,
  code: u8,
) {
  name = "x{spelled(word)}"
  outcomes: List<Text> = [
    "Done",
    "Done({code})",
    "Exit {code}",
    "Quit",
    "Quit (core dumped)",
    "Alarm clock",
    "Stopped (tty input)",
    "User defined signal 2",
    "Real-time signal {code}",
    "File size limit exceeded",
  ]

  for outcome in outcomes {
    for template in [
      "./<word>: line 2: <pid> {outcome} <word>",
      "<pid> {outcome} | <word>",
      "<pid> {outcome}| <word>",
    ] {
      line = template.replace("<word>", name)
      expect masked_by_words(line.replace("<pid>", "{number}")) == line
    }

    for rest in ["", " {name}", " {name} | cat"] {
      expect masked_by_words("{number} {outcome}{rest}") == "{number} {outcome}{rest}"
    }

    for lead in other_leads[..] + ["<word>: "] {
      line = "{lead.replace("<word>", name)}{number} {outcome} | cat"
      expect masked_by_words(line) == line
    }
  }

  for other in [name, "Done{name}", "Quit{name}", "Exit {name}", "Exit", "done", ""] {
    for lead in ["", "rows.csv: line 2: "] {
      line = "{lead}{number} {other} | cat".replace("  ", " ")
      expect masked_by_words(line) == line
    }
  }
}

test "a number in brackets is a process's only after a program's name or a time" (
  word: Word,
  number: Pid,
) {
  brackets = "[{100 + number}]: no"
  for lead in ["", "{spelled(word)} ", "HTTP", "(", "{spelled(word)}: ", "[ERROR]", "try 2 "] {
    expect masked_by_words(lead + brackets) == lead + brackets
  }

  for lead in ["{spelled(word)}.sh", "(cron)", "06:06:11 ", "2027-01-06 06:06:11 UTC "] {
    expect masked_by_words(lead + brackets).ends_with("[<pid>]: no")
  }
}

test "any time leads to a process number, with or without square brackets" (ms: Millis, pid: Pid) {
  formats = [
    "%H:%M:%S",
    "%3:%M %p",
    "%Y-%m-%d",
    "%Y-%m-%d %H:%M:%S,%L",
    "%Y-%m-%dT%H:%M:%S.%LZ",
    "%d/%b/%Y:%H:%M:%S +0100",
    "Wed %b %d %H:%M:%S UTC %Y",
    "%Y-%m-%d - %H:%M:%S",
    "%m-%d %H:%M:%S",
    "%-m/%-d/%y, %3:%M %p",
    "1799215570.%L",
  ]

  for format in formats {
    stamp = formatted(Moment.from_ms(ms), format)
    for template in [
      "<time> ", "[<time>] ", "[<time>]", "[ <time> ] ", "ERROR [<time>] ", "[ERROR][<time>]",
      "[06:06] [<time>] ",
    ] {
      lead = template.replace("<time>", stamp)
      expect masked_by_words("{lead}[{100 + pid}]: failed [500]: no")
        == "{masked_by_words(lead)}[<pid>]: failed [500]: no"
    }
  }
}

test "any code is kept after brackets that aren't a time's own" (word: Word, code: Pid) {
  leads = [
    "[<word>] ",
    "[812] ",
    "[] ",
    "06:06:11] ",
    "[<word>] 06:06:11] ",
    "[06:06:11]] ",
    "[06:06:11] <word> ",
    "[06:06:11] [<word>] ",
    "[06:06:11 <word>] ",
    "[<word> at 06:06:11] ",
    "[<word> after 12 ms] ",
  ]

  for lead in leads {
    brackets = "[{100 + code}]: no"
    expect masked_by_words(lead.replace("<word>", "x{spelled(word)}") + brackets)
      .ends_with(brackets)
  }
}
