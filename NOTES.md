# Notes

## Open questions about the spec
There are none.

## Rules that must always hold
1. A failure that I haven't seen is printed by the run in which it happens. I've only seen it if an open incident was run with the same patterns, ended in the same way and had the same counted lines, apart from what's masked or skipped. Kept text always counts, and with no `--lines` so do the last 200 lines of each stream.
2. Every failure that was kept from me is counted in exactly one later reminder or recovery notice, even if the patterns, the default for `--lines` or the built-in masks change in between. A change to the built-in masks leaves each failure that it doesn't touch with the fingerprint that it had, and an open incident that it does touch is announced once more at most.
3. If the history is damaged, or can't be read or saved, I get the failure in full.
4. A job that keeps failing reminds me at every interval, and a date far in the future can't silence it until then.
5. I hear nothing when nothing has changed. Another date, process number or temporary name isn't news, unless `--keep` says so. A run whose failure is silenced, or that succeeds with nothing to report, writes nothing to standard output or to standard error.
6. A success closes every incident, so the next failure is printed as NEW FAILURE, even if it's the same trouble after a blip. Without `--blip`, or after an outage that lasted its time or longer, I get the recovery notice.
7. Trouble with the history never stops my job from running, and never changes its exit code.
8. A printed failure has the job's whole output, with nothing masked or skipped.
9. Other users can't read my histories.
10. A history holds no pattern in readable form, and no readable output but each incident's summary.
11. A process that my job leaves behind is never killed or blocked for writing to its output.

## Other rules
README.md and SPEC.md don't give these. They're settled, and so are the known limits among them.

### Reports and counts
- An incident from when the default for `--lines` was 20 is known only by its last 20 lines, and rule 1 doesn't cover the others. So a failure that prints just those, with nothing above them, is silenced and counted as that incident.
- A job has one reminder clock. A changed failure doesn't restart it, and a reminder counts all of the job's incidents.
- A reminder is only sent by a run that fails, and shows that run's output.
- A reminder closes the incidents that haven't recurred for a whole interval. One that returns later is announced again.
- A clock that's set back by a whole interval or more from the last reminder brings one at once. One that's set back by less puts the reminder off by that much.
- If the counted lines add up to more than 1 MiB, a masked number with another digit moves the cut, and is news.
- Printing and saving can't be one step. A notice with counts is saved before it's printed, so it's never lost. If a run is cut off around the printing, the next run prints that same notice and says that it may be a repeat.
- A silenced run that finds a notice left by an interrupted run prints that notice. Rule 2 wins over rule 5.

### Blips
- An outage is timed to the microsecond, though a notice shows only whole seconds.
- An outage's two times are those that the history recorded. So it starts again after a damaged history, and a run that can't use the history neither starts nor ends it. What's left of a long outage after such damage can pass for a blip, in spite of rule 6.

### Patterns
- A pattern isn't trimmed, though lines are. So "retrying " doesn't match at the end of a line.
- The argument after `--mask`, `--skip` or `--keep` is its pattern, even if it starts with a dash.
- With patterns, it counts where a line has a hidden part, but not how long that is or which mask hid it.
- With patterns, a line that starts above a stream's last 1 MiB and ends inside it counts whole, so that a pattern can match it. One that starts more than 2 MiB from the end is seen from there on.
- Going back to earlier patterns finds their incidents again, if those are still open.

### What's new since the last failure
- The previous failure is the last one that the history recorded. One that was printed while the history couldn't be used is passed over.
- Its counted lines are those of its own run, so a higher `--lines` can list older lines as new.
- A line that has only moved, or comes more often, isn't new.

### The masks, and their known wrong guesses
- **Elapsed times** are masked as dates are, after "after", "took" or "in". Otherwise every `curl` failure would be new. One in several units has them from the longest to the shortest. Minutes, hours or days alone are kept, so "FAILED in 1m" is news after "FAILED in 58s".
- **A fraction after a time with no colons** is masked only with a T before the time or a Z after it. So the 001 of 20270106_060611.001 is kept.
- **A time whose colons are escaped,** as tar prints them, is masked only after a date. So b-12\:44\:04.tgz is new on every run.
- **01:22 is a time,** except at the end of a name, as in web01:22 or backup-06:06, unless it has seconds, and after a colon or a dot, as in main.c:12:34 or time:06:06:11. So "line 12:34" and "line 13:35" are the same failure.
- **A number that has a date's usual form** is masked, even in "order 20120304", part-2027-01-06-0001 and "06:06:11,404". One that could as well be a version, a port or a count is kept: 6.1.2027, 1/6/27, 6:06 without AM, and the last part of "20270106 060611" and 06:06:11:123.
- **Temporary names** can't always be told from one line, so rules 1 and 5 pull against each other.
  - A name that counts as temporary is masked whole. So /tmp/users and /tmp/orders, which have no extension, are the same failure, and so are users.812.tmp and orders.812.tmp, and /tmp/db1_users.sql and /tmp/db1_orders.sql.
  - A name that looks chosen is kept. About 1 in 100 names from a template such as /tmp/dumpXXXXXX.sql or /srv/tmp/dumpXXXXXX look so by chance, and are printed as a changed failure. So do as many of sed's and rsync's copies.
  - Where a name goes on past a `*`, an `@` or a letter that isn't ASCII, only what's before that can be masked, and it's judged with the whole name's extension. So /tmp/alice@mail.example.org.eml is kept, and /tmp/john.smith@example.com.eml loses john.smith.
  - A Unix time isn't taken for a name's date, nor `\303\251` for an accented letter. So /tmp/users-1799215570.csv is masked whole. So is a name with a stamp that the date's mask only partly fits, as in users-20270106T060611+0100.csv and users-2027-01-06T06:06:11.7z.
  - Any folder named tmp counts as temporary for a name with `.tmp.` in it. So /srv/app/tmp/analytics.tmp.orders is masked.
  - Any other random name outside those folders, or further down in them, is kept. So /tmp/app/job.Gq7xPb is new on every run.
- **The job's own process number** is masked wherever it appears, even in a count that happens to equal it, unless `--keep` matches it.
- **The number after "process"** is taken for a process number unless the line shows otherwise: "process" is in a path, follows a word such as "to" or "cannot", or ends a phrase with a colon, or the number starts a longer word or is followed by a plural. So "batch process 17 failed" and "batch process 18 failed" are the same failure, and "stuck process: 812" is new with each number.
- **A number before a word such as "Killed"** is kept if a time or a tag comes before the shell's name, as in "06:06:11 bash: 812 Killed", which is new with each number.
- **A number in brackets** is a process number only with three digits or more and a colon after it, and straight after a name or a time, which may be in square brackets with no words before it. So "rows[812]: bad" and "rows[813]: bad" are the same failure, as are "[06:06:11] [500]: no" and "[06:06:11] [401]: no", with or without the time's brackets. "backup [812]: no", "[INFO 06:06:11] [812]: no" and PostgreSQL's "06:06:11 UTC [812] ERROR" are new with each number. So are the bare numbers in nginx's "812#812:", in Ruby's and glog's log lines, and in job.812.lock.
- **These are also taken for the same failure:** /tmp/www.example.com.pem and /tmp/api.example.com.pem, "HTTPError[404]:" and "HTTPError[500]:", and the PCI addresses 03:00.0 and 04:00.0. So is another number where it can pass for part of a date: the last in "2027-01-06 06:06:11 -1205" and "Jan 6 06:06:11 2002", and the first in "exit 1 Jan 6".
- **These are also new on every run:**
  - the process numbers in "check_http[812]:", "backup-status[812]:", "/bin/kill: (812)" and Rust's "thread 'main' (812)", and addresses such as Python's 0x7fc3b014c6d0
  - the times in "06:00:11-06:05:11", "Took 12 ms", "after 1,204 ms", "Running...06:06:11" and 270106-161035
  - a process number, a temporary name or a weekday that a terminal's color code comes just before, or cuts off from its label
  - a long list of numbers, in which the job's own process number is masked at another place each time

### The history, and its known limits
- A damaged history is reported once, even if the job succeeded, and is kept beside the new one as `.damaged`. Its counts can't be trusted, so they're given up, and the report says so.
- A history over 256 MiB, or with a count too large to add to, counts as damaged.
- While a history exists but can't be read or saved, a run that succeeds prints a warning. The recovery notice waits until it can be saved. That success closes nothing, so the next like failure is silenced. A NEW FAILURE that couldn't be saved gets no RECOVERED.
- A history that's deleted isn't noticed. Its silenced failures are never counted, and there's no RECOVERED or warning.
- Two jobs with one command line and no `--name` share a history, even in different folders. One's success prints RECOVERED while the other is still failing.
- Runs of one job may overlap, and are recorded in the order that they end. One that can't get the history's lock in 30 s does without the history. But a success is missed if it ends while another run is still printing the job's first failure.
- A run in which hush is killed before it has saved or printed anything isn't counted.
- If hush is killed just as it tests whether a folder keeps files private, an empty `.hush-*` file is left there.
- An incident's summary is its last line of output that isn't skipped. A history doesn't hold the command line.
- A history folder that another user may have planted is refused as "access is denied". That's one that belongs, or whose link belongs, to someone other than me, root and the owner of the folder above, unless the folder above is root's and only root can write to it, or I'm not root and it's mine and not world-writable. It's also any link in a world-writable folder that isn't sticky. `--state .` is never refused for this. No folder further up is checked, since that would refuse root a history in a user's home.
- A link that's inside /tmp or `$TMPDIR` and leads out of it isn't followed. A history behind one can't be used, and the runtime also says why on standard error.

### Running the job
- The job gets hush's input, descriptors and variables, apart from most that begin with `STET_`. It runs in its own session, so it can't prompt on /dev/tty.
- SIGTERM, SIGINT, SIGHUP and SIGQUIT are passed on to the job's process group. If a job times out, that group gets SIGTERM and SIGCONT, and whatever is left of it 10 s later gets SIGKILL. A job that ends in time has nothing killed.
- `--timeout` doesn't stop a command in another process group, such as one that runs under timeout(1).
- If hush dies of any other signal, such as SIGUSR1 or SIGALRM, the job gets SIGKILL, and nothing is printed.
- A signal that hush's caller ignores, as nohup does SIGHUP, may not be ignored by the job.
- Rule 11 needs a reader for each stream that's still open when hush stops reading. There's none if hush is killed before then, if /bin/sh or `cat` can't be started, or if something kills that `cat`. hush says nothing of that.
- Output beyond 4 MiB goes to an unnamed file in `$TMPDIR` or /tmp. If that can't be written or can't be private, it stays in memory.
