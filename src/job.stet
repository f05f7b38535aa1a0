// Runs the wrapped command, and captures what it prints.
import children
import exec
import sockets
import tasks
import unix
import ./capture { Capture }

pub type Status = exited(Int) | killed(Int) | timed_out | not_found | not_started(reason: Text)

pub data Run { status: Status, stdout: Capture, stderr: Capture, pid: Int? = none }

pub fn Status.is_success(self) -> Bool { self is :exited(0) }

// Returns the exit code that a shell, or timeout(1), would give.
pub fn Status.exit_code(self) -> u8 {
  claim if self is :exited(code) { result == code }
  claim if self is :killed(signal) { result == 128 + signal }
  claim if self is not :exited(_) | :killed(_) { result != 0 }

  match self {
    :exited(code) => u8(code)
    :killed(signal) => u8(128 + signal)
    :timed_out => 124
    :not_started(_) => 126
    :not_found => 127
  }
}

pub fn Status.describe(self) -> Text {
  match self {
    :exited(code) => "exit code {code}"
    :killed(signal) => "killed by {signal_name(signal)}"
    :timed_out => "timed out"
    :not_found => "command not found"
    :not_started(reason) => "couldn't start: {reason}"
  }
}

fn signal_name(number: Int) -> Text {
  signal = unix.SignalKind.of_number(number) else return "signal {number}"
  "SIG{signal.name.upper_ascii()}"
}

// How long output is still read after the job exits. That's enough for a `tee` to finish, and a
// daemon that the job started can't hold back the report.
const leftover_output_wait = 2s

// How long a job that has timed out gets between SIGTERM and SIGKILL.
const grace = 10s

// A request to stop is passed on to the job, whose ending is then reported like any other.
pub fn run(program: Setting, arguments: [Text], timeout: Duration) -> Run {
  sockets.receive_signals([:term, :int, :hup, :quit], signals => {
    supervise(start(program, arguments), timeout, signals)
  })
}

fn start(program: Setting, arguments: [Text]) -> exec.StartResult {
  options = exec.Start {
    input: :inherit,
    output: :pipe,
    error: :pipe,
    group: :new_session,  // A signal can then reach all of a script's commands.
    passes_inherited_fds: true,
  }

  started = exec.start(exec.any_program(program, arguments), options)
  if started is not :not_runnable { return started }

  // A crontab line can name a script that has no #! line, since the shell runs one itself.
  shell_arguments: List<Text> = ["-c", `"$0" "$@"`, "{program}"]
  exec.start(exec.any_program("/bin/sh", shell_arguments + arguments), options)
}

fn supervise(
  take started: exec.StartResult,
  timeout: Duration,
  signals: sockets.SignalQueue,
) -> Run {
  // The streams are kept apart, so that their timing can't change the order of what's captured.
  var stdout = Capture.new(), stderr = Capture.new()
  var running = children.Children<Int>.new(max_queued_bytes: 0)
  _ = running.add(0, started, timeout, exec.StopOptions { grace, read_after: leftover_output_wait })
  pid = running.child(0).map(child => Exec.pid(child))

  loop {
    (_, signal) = tasks.race(() => running.wait(), () => signals.next())
    if signal is some(kind) and running.child(0) is some(child) {
      _ = Exec.signal(child, kind, group: true)  // The job may have just ended.
    }

    while running.next() is some(event) {
      match event {
        :output(_, chunk) => stdout.add(chunk)
        :error(_, chunk) => stderr.add(chunk)
        :exited(_, result) => return Run { status: status_of(result.status), stdout, stderr, pid }
        :writable(_) => {}
      }
    }
  }
}

fn status_of(status: exec.ExitStatus) -> Status {
  match status {
    :exited(code) => :exited(code)
    :killed(signal) => :killed(signal)
    :failed(:missing) => :not_found
    :failed(cause) => :not_started("{cause}")
    :not_runnable => :not_started("it isn't a program")
    :timed_out => :timed_out
    :needs_terminal | :too_large | :canceled =>
      panic("the job has no terminal and no limit on its output, and nothing cancels it")
  }
}
