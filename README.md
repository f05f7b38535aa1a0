# hush

Cron mails whatever a job prints, so a job that's broken sends you the same message every five minutes. hush runs the job for you, and prints something only when its trouble is new, has changed, has lasted too long or has cleared. You get one message for a problem, and one when it's over.

It's proved that a failure is either printed or counted for a later notice, and that a damaged history silences nothing. Whether two failures are the same is a guess from their text, which is only tested. [What's proved, and what's tested](#whats-proved-and-whats-tested) has the details.

## Getting started

hush runs on Linux. Build it in this folder:

    stet release -o out/hush

Then try it on a command that fails until there's a file named `ready`:

    out/hush ls ready                # prints NEW FAILURE, with the job's output
    out/hush ls ready                # prints nothing
    out/hush --remind 1ms ls ready   # prints STILL FAILING, with the counts and the output
    out/hush ls ready                # prints nothing
    touch ready
    out/hush ls ready                # prints RECOVERED
    rm ready

The last run prints this, with your own times:

    RECOVERED: ls ready
    Failing from 2027-01-06 06:00:00 UTC to 2027-01-06 06:00:20 UTC
    Failures: 4 in all, 1 silenced since the last count
      - exit code 2: ls: cannot access 'ready': No such file or directory
        4 in all, 1 silenced, last at 2027-01-06 06:00:15 UTC

To use it for a real job, put it in front of the command in your crontab:

    */5 * * * * /path/to/out/hush --name backup /usr/local/bin/backup --all

## What it prints

A job succeeds if it exits with 0, and its output is then dropped, even on standard error. Any other ending is a failure. hush keeps a history for each job, with an open *incident* for each different failure.

| Headline | When you get it |
|-|-|
| NEW FAILURE | The job has started to fail. |
| CHANGED FAILURE | It's still failing, in a way that matches no open incident. |
| STILL FAILING | It has kept failing for the time in `--remind`. This counts the failures that were silenced. |
| RECOVERED | It has succeeded again. This counts the silenced failures that no reminder has. |
| WARNING | The history is damaged or can't be used, so a failure is printed in full. |

A failure that matches an open incident is silenced, even if another came in between. If a reminder or a warning brings it out all the same, it's printed below that, as FAILED. A printed failure always has the job's whole output, with nothing masked or skipped.

Reports go to standard output. hush exits with the job's code. That's 128 plus the signal if the job was killed, 124 if it timed out, 126 if it couldn't start and 127 if it wasn't found. hush's own codes are 2 for a wrong option, and 125 if the job succeeded but a report couldn't be printed.

## Options

Options go before the command.

| Option | Meaning |
|-|-|
| `-n`, `--name NAME` | The job's name in reports and in the history. The default is its command line, so give a name if that changes from run to run, has a password in it, or is shared by two jobs. |
| `-r`, `--remind TIME` | How long a job may keep failing before a reminder. The default is `12h`. |
| `--blip TIME` | Leave out the recovery notice after an outage that's shorter than this, unless it has silenced failures to count. There's no default. |
| `-t`, `--timeout TIME` | Stop the job after this long, and count that as a failure. There's no default. |
| `--lines N` | How many of each stream's last lines go into the fingerprint. The default is 200, and with 0 only the exit status counts. |
| `--mask PATTERN` | Hide what the pattern's wildcards match. This and the next two may be repeated. |
| `--skip PATTERN` | Leave out each line with a match. |
| `--keep PATTERN` | Make each match count, whatever any mask or `--skip` says. |
| `--state FOLDER` | Where histories are kept. The default is `$XDG_STATE_HOME/hush`, or `~/.local/state/hush`. |

**Killing hush with SIGKILL kills the job,** which can't clean up, and nothing is printed. Use SIGTERM, which hush passes on.

**A daily job with `--remind 24h` may be reminded a day late,** whenever it ends a moment earlier than it did the day before. Give it `--remind 23h`.

## What counts as the same failure

Two failures are the same if they have the same *fingerprint*. That's made of the exit status and the last lines of standard error and of standard output. Blank lines, the spaces around a line and the width of a gap, which is a run of spaces and tabs, make no difference.

By default the last 200 lines of each stream count, without the blank or skipped ones, and within its last 1 MiB. hush doesn't recognize stack traces. **A message more than 200 lines from the end needs a higher `--lines`,** or a change in it is silenced. A job whose earlier lines vary needs a lower one, or each of its failures is printed.

Dates, process numbers and temporary names differ from run to run, so hush *masks* them, and they don't count. Other numbers, such as error codes and addresses, are *kept*, unless they have just the form of one of those. The masks guess from the words on a line. Their main limits are below, and NOTES.md lists the others. Where they guess wrong for your job, [give it a pattern](#saying-whats-noise-and-whats-news).

If a fingerprint changes because you changed `--lines` or the patterns, or upgraded hush, its open incident is announced once more, as CHANGED FAILURE. It keeps its counts.

### Dates and times

hush masks dates and times in the usual numeric and English forms. It also masks Unix times within a week of now, and elapsed times such as `after 12 ms` and `in 1m 2s`.

### Process numbers

hush masks the job's own process number, and any that the line marks as one. It does so in `sshd[812]:`, `[06:06:11] [812]:`, `pid=812`, `(node:812)` and `process 812 died`. It keeps the numbers in `failed to process 17 records`, `/api/process 500` and `exit code of child process: 2`.

A shell reports a dead command by its process number and then its outcome, as in `812 Killed`. Whether that number is masked depends on the outcome, and on where the number is:

| Where the number is | Before a telltale outcome | Before any other outcome |
|-|-|-|
| After a line's number, as in `job: line 2:` | masked | masked |
| First on the line | masked | masked only if `\|` follows the outcome |
| After a first word that ends in a colon, such as `bash:`, unless it names a code, as `errno:` does | masked | kept |
| Anywhere else | kept | kept |

The telltale outcomes are `Aborted`, `Broken pipe`, `Bus error`, `Floating point exception`, `Hangup`, `Illegal instruction`, `Killed`, `Segmentation fault` and `Terminated`. The others are `Done`, `Exit 3` and any other signal's description. So `web01 Terminated`, `Jobs failed: 1 Aborted: 0` and `250 Done` are kept, and so is the 3 in `Exit 3`.

**A number is kept if the shell prints no outcome after it.** Bash prints only `2423 | cat` for a later part of a pipeline that ended just as the first did, and that looks like a row of a table. So such a failure is printed on every run. The way around it is `--mask '{n} |'`.

### Temporary names

Whether a name is masked depends on the folder that it's directly in:

- In any folder, a name that's marked as temporary is masked, such as `tmp.Gq7xPb2LwA` or `data.812.tmp`.
- In /tmp, /var/tmp, /dev/shm and `$TMPDIR`, every name is masked, unless it's as plain as `users.csv`, `Shard2.parquet` or `users-2027-01-06.csv`.
- In any other folder named tmp, such as /srv/app/tmp, the same goes, but a bare word such as `cache` is kept too.

MySQL's tables, such as `#sql_4f2_0.MYI`, are masked in all of those temporary folders. The copies that sed and rsync write beside a file, such as `sedGq7xPb` and `.users.csv.Gq7xPb`, lose their random part.

A name that's kept stays kept with a date, a `*`, an `@` or an accented letter added before its extension, as in `/tmp/db1-2027-01-06.sql` and `/tmp/users-*.csv`. Only the date is masked. Outside temporary folders, a plain name followed by `.tmp.` and only lower-case words is kept, as `analytics.tmp.orders` is. **Names are a guess,** with these limits:

- A space ends a name. So `/tmp/sales report.csv` and `/tmp/payroll report.csv` are the same failure.
- "tmp" and eight more characters is masked anywhere. So `tmpl_header` and `tmpl_footer` are the same failure.
- A random part may look like a word, as in `data.tmp.qhzvkd`, and is then news.

## Saying what's noise and what's news

    hush --mask 'request {word} denied' ./import   # another request id isn't news
    hush --mask 'copied, {rest}' ./dump            # nor is dd's rate
    hush --skip retrying ./import                  # nor is the number of retries
    hush --keep '/tmp/{word}' ./import             # /tmp/users and /tmp/orders are two failures

- `--mask` hides what its wildcards match, and not the text around them. The built-in masks still apply, and hidden parts that touch or overlap count as one.
- `--skip` leaves out each line with a match. It doesn't use up `--lines`, and is never an incident's summary. But it does use up its stream's last 1 MiB, so **a change in a message with more than 1 MiB of skipped lines below it, in the same stream, is silenced.** And **a carriage return doesn't end a line,** so `--skip Progress` skips all of `Progress 20%\rERROR: disk full`.
- `--keep` makes the whole match count, even a date. Its line isn't skipped, and the rest of that is masked as usual.

Each pattern sees the line as it was printed, trimmed, and matches anywhere in it, from left to right, without overlapping itself. Case matters, and a gap matches any gap. Everything but these wildcards stands for itself, other braces included:

| Wildcard | Matches |
|-|-|
| `{n}` | digits |
| `{word}` | ASCII letters, digits, `_` and `-` |
| `{rest}` | the rest of the line |

A wildcard takes at least one character and all that it can, and gives none back. So it can't be followed directly by another, or by a character that it would take, as in `{word}-old`. hush refuses such a pattern, a blank one and a `--mask` with no wildcard, and doesn't run the job.

The order of the patterns, their repeats and the width of their gaps don't matter.

## What has changed

A CHANGED FAILURE starts with the counted lines that, once masked, the job's previous failure didn't have in the same stream:

    CHANGED FAILURE: import
    Ended with: exit code 1

    --- new since the last failure ---
    java.sql.SQLException: disk full

    --- standard error ---

It lists ten at most, standard error's first, and counts the others. The section is left out if no line is new, if all are, or if the previous failure had other patterns or was recorded by an older hush. For this the history holds a hash of each line, and an older hush takes such a history for damaged.

## No all-clear for a blip

    */5 * * * * /path/to/out/hush --name sync --blip 15m /usr/local/bin/sync-files

If this job fails at 06:00 and works at 06:05, you get NEW FAILURE and no RECOVERED. Its next failure is a NEW FAILURE again, even if it's the same trouble.

An outage lasts from the first failure to the success that ends it, and is a blip if that's less than the `--blip` of the run that succeeds. One that lasted that long or longer gets its notice, and so does one that seems to end before it began.

**A blip still gets its notice if it has silenced failures that no reminder has counted,** since you'd never hear of them otherwise. So if the job fails in the same way at 06:00 and 06:05, and works at 06:10, you get RECOVERED, with 1 silenced.

## A job that starts a daemon

hush reads a job's output for up to 2 s after the job exits, and then reports. A process that the job left behind can go on writing to either stream, and what it writes is thrown away. For that, hush leaves a `cat` running for each stream that's still open, which ends when the stream is closed. It doesn't hold up cron's mail.

## The history folder

A folder that hush makes has mode 700, and the files that it writes have mode 600. A folder that already exists keeps its mode, and hush says nothing about it. **Anyone who can write to the folder can tamper with the histories,** and so silence a failure or lose its counts. Anyone who can list it sees the files' names, which are hashes of the jobs' names.

hush refuses a folder that another user may have planted, such as theirs in /tmp, with "access is denied". It then prints a warning and every failure in full. Choose another folder, or `chown` it. It does the same on a disk that would open the files to other users whatever their mode, as FAT and SMB mounts often do. Only the folder and the one above it are checked, so keep both out of folders that others can write to: /tmp/theirs/state is accepted.

## What's proved, and what's tested

In short, what hush does with a failure or a success is proved, one run at a time. Running the job, working out a fingerprint, wording a report and reading a history back are only tested.

### What's proved

The claims are in src/history.stet, src/notifier.stet and src/main.stet, unless another file is named. What they say about printing holds unless printing itself fails. If a failure can't be printed, hush says so on standard error.

- **A new failure is printed.** A failure is new exactly if no open incident has its fingerprint. A known one is silenced exactly while the last reminder, or else the first failure, is less than `--remind` from now, and the history can be used. A failure is judged with the `--lines` and `--remind` that were given, and opens no incident but its own.
- **No silenced failure goes uncounted.** Each adds one to the job's total, which is then saved. If the history can be used, a reminder that's due or a recovery notice takes that whole total, with nothing lost or doubled. That holds across a change of patterns too.
- **A bad history silences nothing.** If it's found damaged, or can't be locked, read or saved, a failure is printed in full. A success prints a warning in just those cases, but if it finds no history, it doesn't check whether one could be saved. Nothing in a history can make recording or reporting a run panic.
- **A success closes every incident,** if the history can be used. After an outage it prints a recovery notice, unless that was a blip, by the `--blip` that was given, with no silenced failures left to count. No failure is taken for a success.
- **A run that's cut off loses no notice.** A new problem isn't saved until it has been printed, and an outage isn't dropped without the recovery notice that it needs. A notice is saved before it's printed, and stays in the history until it has been. A notice that's left there is printed when the history is next loaded.
- **hush is otherwise silent.** It writes to standard output only for `--help`, a failure that isn't silenced, a recovery that needs a notice, trouble with the history, or a notice that an interrupted run left. It writes to standard error only for a wrong command line, or a report that it couldn't print.
- **The job runs once, and keeps its exit code.** With a valid command line, it's run before the history is opened. The one exception to its exit code is the 125 above.
- **Hiding the masked parts loses no other text.** In a run with patterns, it leaves just the text that's kept or not masked, in order (src/noise.stet).
- **The lines listed as new are the right ones,** given the previous failure's hashes. They're just those with another hash, or none if that's all of them (src/ending.stet). Recording a failure, silenced or not, leaves its hashes in the history.

"Printed" means that the failure or notice went to src/report.stet. That's proved to write something, to hide no failed write, and to go through both of the job's streams. "Saved" means that the history went to src/store.stet. That's proved to write it as a private file, once the disk has passed a check that it keeps modes, or to remove the file if there's nothing to remember.

### What's only tested

- **Fingerprints.** The proofs take a fingerprint as given. Which lines go into it, reading and matching patterns, finding and marking the parts to hide, and hiding them in a run with no patterns are tested. So are making the line hashes, passing them on and the order of the new lines. The built-in masks are tested on examples, and on generated numbers, names and dates in a fixed set of messages.
- **Running the job.** Tests cover reading the command line, passing on the arguments, `--timeout`, capturing the job's output and how it ended, and letting what it leaves behind write. The absence of panics there, in the masks and in the patterns is only tested too. Running out of memory isn't covered.
- **The reports.** Their text, the numbers in it and the bytes of the job's output are tested. So are each incident's share of the total, the numbers of failures "in all", and that an outage is timed from its first failure and never restarted.
- **The history's file.** Tests cover which file a job gets, finding it, reading it back, its real mode, the check that a disk keeps modes, and which folders are refused. Detecting damage is tested too, and a checksum is checked on every load.
- **The runtime's own remarks** on standard error, such as one about waiting for a lock, are outside the proofs. Tests check that there are none, some of them on the built program.
- **How runs add up** is tested against a model of the spec, with overlapping runs, and with simulated kills, power cuts and disk faults.

A job that printed 2 GB was reported in 4 s, with 14 MB of memory.

## Working on hush

Run `stet prove --thorough` and `stet test --thorough --scripts` to check a change. A module's tests are beside it in src. The tests in src/end_to_end run the whole command on a simulated machine, and the scripts in test run the built program. NOTES.md has the rules that must always hold.
