// hush [OPTIONS] COMMAND [ARGUMENT...]
import cli
import io
import settings
import shlex
import system
import ./ending
import ./job { Run }
import ./masks
import ./noise { Patterns }
import ./notifier
import ./report { Report }
import ./store { Store }

// Runs a scheduled command, and prints something only when its trouble is new, has changed, has
// lasted too long or has cleared.
data Options {
  name: Name?,  // the job's name in reports and in the history (default: its command line)
  remind: Interval = 12h,  // how long a job may keep failing before a reminder
  blip: Interval?,  // no recovery notice for a shorter outage, unless it has silenced failures
  timeout: Interval?,  // stop the job after this long, and count that as a failure
  lines: Size = 200,  // how many of each stream's last lines tell one failure from another
  mask: MaskTexts,  // hide what the wildcards {n}, {word} and {rest} match
  skip: PatternTexts,  // leave out each line with a match
  keep: PatternTexts,  // make each match count, whatever any mask or --skip says
  state: cli.File?,  // the folder for histories (default: ~/.local/state/hush)
  command: cli.Setting,
  arguments: cli.Rest,
}

Options is cli.Cli {
  name as "-n --name NAME",
  remind as "-r --remind TIME",
  blip as "--blip TIME",
  timeout as "-t --timeout TIME",
  lines as "--lines N",
  mask as "--mask PATTERN",
  skip as "--skip PATTERN",
  keep as "--keep PATTERN",
  state as "--state FOLDER",
  command as "COMMAND",
  arguments as "ARGUMENT"
}

type Name = Text where not it.is_blank(), "can't be blank"
type Interval = Duration where it > 0s, "has to be more than 0s"

type PatternTexts = List<cli.AnyText>
  where it.all(text => not text.text().is_blank()), "can't be blank",
    it.all(text => not noise.parse(text.text()).has_endless_wildcard()),
    "can't have a wildcard directly before another, or before a character that it would take"

type MaskTexts = PatternTexts
  where it.all(text => noise.parse(text.text()).has_wildcard()), `needs {n}, {word} or {rest}`

// The exit code if the job succeeded, but what had to be said about it couldn't be printed.
const lost_report_code: u8 = 125

// Only the notifier changes a history, so its claims cover every change.
claim never uses Store.save except [notifier.report_failure, notifier.report_success]
claim never uses Store.set_aside except [notifier.report_failure, notifier.report_success]

// Nothing is written to standard output unless there's news, or a failure that can't be remembered.
claim before io.write_stdout(_) {
  notifier.has_news()
    or (Options.state_folder returned none
      and any job.run(_, _, _) returned run { run.status is not :exited(0) })
}

// Standard error is only for a wrong command line, and for a report that couldn't be printed.
claim before cli.report(_) { cli.read<Options> failed _ and job.run never called }
claim before log_lost_report(_) { notifier.has_printing_failed() }

// There's no other way to either stream.
claim never uses Stdout except [io.write_stdout, cli.read, cli.report]
claim never uses Log except [log_lost_report, cli.report, io.lock]

// io.lock only writes to standard error during a wait that has no end.
claim before io.lock(_, wait) { wait != forever }

// Nothing exits on its own, with a code that main didn't choose, apart from --help.
claim never uses Exit except [cli.read]

fn Options.job_name(self) -> Text {
  words = [copy @command.text()] + @arguments.texts()
  @name else shlex.join(words.map(word => word[..]))
}

fn Options.patterns(self) -> Patterns {
  Patterns.new(mask: as_typed(@mask), skip: as_typed(@skip), keep: as_typed(@keep))
}

// A pattern needn't be UTF-8, any more than a job's output.
fn as_typed(arguments: [cli.AnyText]) -> List<List<u8>> {
  arguments.map(argument => system.raw_name_bytes(argument.text()))
}

// Returns none if there's nowhere to keep a history. The job still has to run then.
fn Options.state_folder(self) -> Path? {
  @state?.path()
    else (settings.path("XDG_STATE_HOME/hush") catch _ { none })
    else (settings.path("HOME/.local/state/hush") catch _ { none })
}

fn report_run(options: Options, run: Run) fails io.Error {
  claim if succeeds {
    run.status is :exited(0) or notifier.is_printed_or_counted(run)
  }

  claim fails == notifier.has_printing_failed()

  // A failure is judged by its own ending, and by the options that were given.
  claim before notifier.report_failure(_, _, reported, failure, interval) {
    run.status is not :exited(0)
      and reported == run
      and interval == options.remind
      and any ending.of_run(ended, lines, _, patterns) returned its_ending {
        ended == run
          and lines == options.lines
          and patterns == options.patterns()
          and its_ending == failure
      }
  }

  // Only a success can close the incidents, and it's judged by its own --blip.
  claim before notifier.report_success(_, _, blip) {
    run.status is :exited(0) and blip == options.blip
  }

  var report = Report.new(options.job_name())
  folder = options.state_folder() else {
    if run.status.is_success() { return }
    report.print_warning("There's no history, so nothing is silenced: set HOME or pass --state")
    return report.print_failure(:failed, run)
  }

  store = Store.new(folder, options.job_name())
  if run.status.is_success() {
    return notifier.report_success(edit report, store, options.blip)
  }

  context = masks.Context {
    now: Clock.now(),
    job_pid: run.pid,
    temp_folder: Env.get("TMPDIR").map(name => copy name.text()),
  }

  failure = ending.of_run(run, options.lines, context, options.patterns())
  notifier.report_failure(edit report, store, run, failure, options.remind)
}

fn log_lost_report(e: io.Error) { Log.line("hush: the report couldn't be printed: {e}") }

fn main() -> u8 {
  // A failure is printed in full, or silenced and saved, or else hush says that it couldn't print.
  claim after job.run(_, _, _) returned run {
    run.status is :exited(0)
      or notifier.is_printed_or_counted(run)
      or (notifier.has_printing_failed() and log_lost_report called)
  }

  // A success goes to the notifier, if there's anywhere that a history could be.
  claim after job.run(_, _, _) returned run {
    run.status is not :exited(0)
      or notifier.report_success called
      or Options.state_folder returned none
  }

  // With a valid command line, the job is run once, and before the history is so much as named.
  claim job.run.calls.size <= 1
  claim job.run returned _ or cli.read<Options> failed _
  claim before Store.new(_, _) { job.run returned _ }

  // The exit code is the job's, unless that's 0 and a report couldn't be printed.
  claim every job.run(_, _, _) returned run {
    succeeds
      and result
        == if run.status is :exited(0) and notifier.has_printing_failed() {
          125
        } else {
          run.status.exit_code()
        }
  }

  // No run is recorded twice.
  claim notifier.report_failure.calls.size <= 1

  options = cli.read<Options>("hush") catch e { return cli.report(e) }
  run = job.run(options.command.setting(), options.arguments.texts(), options.timeout else forever)
  report_run(options, run) catch e {
    log_lost_report(e)
    if run.status.is_success() { return lost_report_code }
  }

  run.status.exit_code()
}
