// Runs the wrapped command, and captures what it prints.
import exec
import sockets
import unix
import ./capture { Capture }
import ./running { Running }

pub type Status = exited(Int) | killed(Int) | timed_out | not_found | not_started(reason: Text)

pub data Run { status: Status, stdout: Capture, stderr: Capture, pid: Int? = none }

pub fn Status.is_success(self) -> Bool { self is :exited(0) }

// Returns the exit code that a shell, or timeout(1), would give.
pub fn Status.exit_code(self) -> u8 {
  claim if self is :exited(code) { result == code }
  claim if self is :killed(signal) { result == 128 + signal }
  claim if self is not :exited(_) | :killed(_) { result != 0 }

  match self {
    :exited(code) => u8(code)
    :killed(signal) => u8(128 + signal)
    :timed_out => 124
    :not_started(_) => 126
    :not_found => 127
  }
}

pub fn Status.describe(self) -> Text {
  match self {
    :exited(code) => "exit code {code}"
    :killed(signal) => "killed by {signal_name(signal)}"
    :timed_out => "timed out"
    :not_found => "command not found"
    :not_started(reason) => "couldn't start: {reason}"
  }
}

fn signal_name(number: Int) -> Text {
  signal = unix.SignalKind.of_number(number) else return "signal {number}"
  "SIG{signal.name.upper_ascii()}"
}

// How long output is still read after the job exits. That's enough for a `tee` to finish, and a
// daemon that the job started can't hold back the report.
const leftover_output_wait = 2s

// A request to stop is passed on to the job, whose ending is then reported like any other.
pub fn run(program: Setting, arguments: [Text], timeout: Duration) -> Run {
  sockets.receive_signals([:term, :int, :hup, :quit], signals => {
    match start(program, arguments) {
      :started(child) => supervise(child, timeout, signals)
      :failed(:missing) => without_output(:not_found)
      :failed(cause) => without_output(:not_started("{cause}"))
      :not_runnable => without_output(:not_started("it isn't a program"))
    }
  })
}

fn without_output(take status: Status) -> Run {
  Run { status, stdout: Capture.new(), stderr: Capture.new() }
}

fn start(program: Setting, arguments: [Text]) -> exec.StartResult {
  options = exec.Start {
    input: :inherit,
    output: :pipe,
    error: :pipe,
    group: :new_session,  // A signal can then reach all of a script's commands.
    passes_inherited_fds: true,
  }

  started = exec.start(exec.any_program(program, arguments), options)
  if started is not :not_runnable { return started }

  // A crontab line can name a script that has no #! line, since the shell runs one itself.
  shell_arguments: List<Text> = ["-c", `"$0" "$@"`, "{program}"]
  exec.start(exec.any_program("/bin/sh", shell_arguments + arguments), options)
}

fn supervise(take child: exec.Child, timeout: Duration, signals: sockets.SignalQueue) -> Run {
  var process = Running.new(child)
  process.follow_until(:exited, timeout, signals)
  exit_in_time = copy process.exit
  if exit_in_time is none { process.stop(signals) }
  process.follow_until(:closed, leftover_output_wait, signals)

  status: Status = match exit_in_time {
    some(:exited(code)) => :exited(code)
    some(:killed(signal)) => :killed(signal)
    none => :timed_out
  }

  pid = process.pid
  (stdout, stderr) = process.into_output()
  Run { status, stdout, stderr, pid }
}
