// hush [OPTIONS] COMMAND [ARGUMENT...]
import cli
import printf
import shlex
import ./job
import ./report

// Runs a scheduled command, and prints something only when its trouble is new, has changed, has
// lasted too long or has cleared.
data Options {
  name: Name?,  // what to call the job, in place of its command line
  command: cli.Setting,
  arguments: cli.Rest,
}

Options is cli.Cli {
  name as "-n --name NAME", command as "COMMAND", arguments as "ARGUMENT"
}

type Name = Text where not it.is_blank(), "can't be blank"

fn Options.job_name(self) -> Text {
  words = [copy @command.text()] + @arguments.texts()
  printf.replace_control_chars(@name else shlex.join(words.map(word => word[..])))
}

fn main() -> u8 {
  options = cli.read<Options>("hush") catch e { return cli.report(e) }
  run = job.run(options.command.setting(), options.arguments.texts())
  if run.status.is_success() { return 0 }

  report.print_failure(options.job_name(), run) catch e {
    Log.line("hush: the report couldn't be printed: {e}")
  }

  run.status.exit_code()
}
