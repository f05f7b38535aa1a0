// Follows a job that has started: reads its output, passes signals on to it, and stops it.
//
// std/children would do most of this, but its timeout kills a script's commands as soon as the
// shell has gone and the pipes have closed, and kills what a job leaves behind after ending in
// time.
import exec
import net
import sockets
import tasks
import unix
import ./capture { Capture }

// How long a job that's being stopped gets between SIGTERM and SIGKILL.
const grace = 10s

// How often to look for something that can't be waited for.
const poll_interval = 20ms

// One read of this size empties a pipe, even if the job has enlarged it.
const read_bytes = 1 << 20

pub type Exit = exited(Int) | killed(Int)

// What to wait for: the job's own exit, the end of both its streams, or just the time limit.
pub type Goal = exited | closed | nothing

// The pipe is none once it has been read to its end.
type Stream { pipe: net.ConnId?, capture: Capture }

// The streams are kept apart, so that their timing can't change the order of what's captured.
pub type Running {
  child: exec.Child,
  pub readonly pid: Int,  // This also names the job's process group, even after it has exited.
  pub readonly exit: Exit? = none,
  stdout: Stream,
  stderr: Stream,
  buffer: List<u8> = [],
}

// The child has to lead a process group, and have a pipe for each of its output streams.
pub fn Running.new(take child: exec.Child) -> Running {
  stdout = Stream { pipe: Exec.stream(child, :output), capture: Capture.new() }
  stderr = Stream { pipe: Exec.stream(child, :error), capture: Capture.new() }
  pid = Exec.pid(child)
  Running { child, pid, stdout, stderr }
}

// Returns what was written to standard output and to standard error. Whatever is written to them
// later is thrown away.
pub fn Running.into_output(take self) -> (Capture, Capture) {
  for pipe in [@stdout.pipe, @stderr.pipe] {
    if pipe is some(open) { drain(open) }
  }

  (@stdout.capture, @stderr.capture)
}

// A process that writes to a pipe with no reader is killed. So this hands the pipe to a `cat`,
// which outlives hush, and ends when the last writer has closed it.
fn drain(pipe: net.ConnId) {
  // It mustn't keep a disk from being unmounted, and a crontab's PATH may not lead to it.
  script: Text = "cd /; PATH=/usr/bin:/bin:$PATH; exec cat"
  options = exec.Start {
    input: :conn(pipe),
    output: :discard,
    error: :discard,
    group: :new_session,  // A signal to hush's group or terminal mustn't reach it.
  }

  // If it can't start, the pipe closes, since hush mustn't wait for a daemon.
  _ = exec.start_detached(exec.any_program("/bin/sh", ["-c", script]), options)
}

// Reads output and passes on signals, until the goal is reached or the time is up.
pub fn Running.follow_until(edit self, goal: Goal, limit: Duration, signals: sockets.SignalQueue) {
  deadline = Clock.monotonic() + limit
  loop {
    // The clock is read first, so that nothing that came before the deadline is missed.
    time_left = deadline - Clock.monotonic()
    @catch_up()
    if time_left <= 0s or @has_reached(goal) { return }

    awaited = @awaited()
    (_, signal) = tasks.race(() => wait_for_any(awaited), () => signals.next(time_left))
    if signal is some(kind) { _ = @signal(kind) }
  }
}

// Sends SIGTERM to the job's process group, and SIGKILL to what's left of it after the grace.
pub fn Running.stop(edit self, signals: sockets.SignalQueue) {
  // A process stays in its group until it's reaped, and a container's init may never do that.
  _ = Exec.adopt_orphans()
  _ = @signal(:term)
  deadline = Clock.monotonic() + grace

  // SIGCONT finds out whether any process is left, and lets a suspended one handle the SIGTERM.
  while @signal(:cont) {
    if Clock.monotonic() >= deadline {
      _ = @signal(:kill)
      return @follow_until(:exited, grace, signals)
    }

    @follow_until(:nothing, poll_interval, signals)
    while @exit is not none and Exec.reap() is :exited(_, _) | :killed(_, _) {}
  }
}

// Signals the job's process group. Returns false if there's nothing left in it.
fn Running.signal(self, kind: unix.SignalKind) -> Bool {
  ProcessControl.signal_group(@pid, kind) is not :failed(:missing)
}

fn Running.has_reached(self, goal: Goal) -> Bool {
  match goal {
    :exited => @exit is not none
    :closed => @stdout.pipe is none and @stderr.pipe is none
    :nothing => false
  }
}

// Takes in the exit and the output that have arrived, without waiting.
fn Running.catch_up(edit self) {
  if @exit is none and Exec.has_ended(@child) {
    @exit = match exec.wait_for_end(@child) {
      :exited(code) => :exited(code)
      :killed(signal) => :killed(signal)
      :gone | :timed_out => panic("it has ended, and nothing else waits for it or cancels this")
    }
  }

  @stdout.read(edit @buffer)
  @stderr.read(edit @buffer)
}

fn Stream.read(edit self, edit buffer: List<u8>) {
  pipe = @pipe else return
  buffer.clear()
  buffer.reserve(read_bytes)
  if Net.read_some(pipe, edit buffer, read_bytes) is not :ok(_) { @pipe = none }
  @capture.add(buffer)
}

fn Running.awaited(self) -> List<exec.Awaited> {
  var awaited = List<exec.Awaited>()
  if @exit is none { awaited.push(:child(@child.id())) }
  for pipe in [@stdout.pipe, @stderr.pipe] {
    if pipe is some(open) { awaited.push(:readable(open)) }
  }

  awaited
}

fn wait_for_any(awaited: [exec.Awaited]) {
  if awaited.is_empty() or Exec.wait_for_any(awaited) is :unknown { _ = tasks.sleep(poll_interval) }
}
