# hush

Wraps a scheduled command, and prints something only when its trouble is new, has changed, has lasted too long or has cleared. Cron mails what a job prints, so you get one message for a problem, and not one every five minutes.

Build it with `stet release -o out/hush`, and put it in front of the command in your crontab:

    */5 * * * * /path/to/out/hush --name backup /usr/local/bin/backup --all

To try it by hand, in a folder with no file named `ready`:

    out/hush ls ready                # NEW FAILURE, with the job's output
    out/hush ls ready                # nothing
    out/hush --remind 1ms ls ready   # STILL FAILING, with the counts and the output
    out/hush ls ready                # nothing
    touch ready; out/hush ls ready   # RECOVERED

The last of those prints:

    RECOVERED: ls ready
    Failing from 2027-01-06 06:00:00 UTC to 2027-01-06 06:20:00 UTC
    Failures: 4 in all, 1 silenced since the last count
      - exit code 2: ls: cannot access 'ready': No such file or directory
        4 in all, 1 silenced, last at 2027-01-06 06:15:00 UTC

| Option | Meaning |
|-|-|
| `-n`, `--name NAME` | The job's name in reports and in the history. The default is its command line, so give a name if that changes from run to run, has a password in it, or is shared by two jobs. |
| `-r`, `--remind TIME` | How long a job may keep failing before a reminder. The default is `12h`. |
| `--blip TIME` | Leave out the recovery notice after an outage that's shorter than this, unless it has silenced failures to count. There's no default. |
| `-t`, `--timeout TIME` | Stop the job after this long, and count that as a failure. There's no default. |
| `--lines N` | How many of each stream's last lines go into the fingerprint. The default is 200, and with 0 only the exit status counts. |
| `--mask PATTERN` | Hide what the pattern's wildcards match. This and the next two may be repeated. |
| `--skip PATTERN` | Leave out each line with a match. |
| `--keep PATTERN` | Make each match count, whatever any mask or `--skip` says. |
| `--state FOLDER` | Where histories are kept. The default is `$XDG_STATE_HOME/hush`, or `~/.local/state/hush`. |

Options go before the command. Reports go to standard output. hush exits with the job's code: 128 plus the signal if it was killed, 124 if it timed out, 126 if it couldn't start and 127 if it wasn't found. Its own codes are 2 for a wrong option, and 125 if the job succeeded but a report couldn't be printed.

**Killing hush with SIGKILL kills the job,** which can't clean up, and nothing is printed. Use SIGTERM, which hush passes on.

**A daily job with `--remind 24h` may be reminded a day late,** whenever it ends a moment earlier than it did the day before. Give it `--remind 23h`.

## No all-clear for a blip

    */5 * * * * /path/to/out/hush --name sync --blip 15m /usr/local/bin/sync-files

If this job fails at 06:00 and works at 06:05, you get NEW FAILURE and no RECOVERED. Its next failure is a NEW FAILURE again, even if it's the same trouble.

An outage lasts from the first failure to the success that ends it, and is a blip if that's less than the `--blip` of the run that succeeds. One that lasted that long or longer gets its notice, and so does one that seems to end before it began.

**A blip still gets its notice if it has silenced failures that no reminder has counted,** since you'd never hear of them otherwise. So if the job fails in the same way at 06:00 and 06:05, and works at 06:10, you get RECOVERED, with 1 silenced.

## A job that starts a daemon

hush reads a job's output for up to 2 s after the job exits, and then reports. A process that the job left behind can go on writing to either stream, and what it writes is thrown away. For that, hush leaves a `cat` running for each stream that's still open, which ends when the stream is closed. It doesn't hold up cron's mail.

## The history folder

A folder that hush makes has mode 700, and the files that it writes have mode 600. A folder that already exists keeps its mode, and hush says nothing about it. **Anyone who can write to the folder can tamper with the histories,** and so silence a failure or lose its counts. Anyone who can list it sees the files' names, which are hashes of the jobs' names.

hush refuses a folder that another user may have planted, such as theirs in /tmp, with "access is denied". It then prints a warning and every failure in full. Choose another folder, or `chown` it. It does the same on a disk that would open the files to other users whatever their mode, as FAT and SMB mounts often do. Only the folder and the one above it are checked, so keep both out of folders that others can write to: /tmp/theirs/state is accepted.

## What counts as the same failure

A fingerprint is made of the exit status and the last lines of standard error and of standard output, with these masked:

- **Dates and times** in the usual numeric and English forms, Unix times within a week of now, and elapsed times such as `after 12 ms` and `in 1m 2s`.
- **Process numbers:** the job's own, and those that the line marks, as in `sshd[812]:`, `[06:06:11] [812]:`, `pid=812`, `(node:812)` and `process 812 died`. The numbers in `failed to process 17 records`, `/api/process 500` and `exit code of child process: 2` are kept.
- **The numbers in a shell's report of a killed command.** A word such as `Killed`, `Terminated` or `Broken pipe` marks a process number only where a shell puts one: first on the line, after `line 2:`, or after a first word that ends in a colon, such as `bash:`. So `web01 Terminated` and `Jobs failed: 1 Aborted: 0` are kept. The others like that are `Aborted`, `Bus error`, `Floating point exception`, `Hangup`, `Illegal instruction` and `Segmentation fault`. `Done`, `Exit 3` and any other signal's description mark one only after `line 2:`, or where the number is first on the line and `|` follows the words. So `250 Done` is kept, as is the 3 in `Exit 3`. Bash prints no words for a later part of a pipeline that ended just as the first did, only `2423 | cat`. That number is kept, so such a failure is printed on every run, unless you add `--mask '{n} |'`.
- **Temporary names,** such as `tmp.Gq7xPb2LwA` and `data.812.tmp`, and a name directly in /tmp, /var/tmp, /dev/shm or `$TMPDIR`, unless it's as plain as `users.csv`, `Shard2.parquet` or `users-2027-01-06.csv`. In any other folder named tmp, such as /srv/app/tmp, a bare word such as `cache` is kept too. The copies that sed and rsync write beside a file, such as `sedGq7xPb` and `.users.csv.Gq7xPb`, lose their random part. MySQL's tables, such as `#sql_4f2_0.MYI`, are masked in all of those folders.

A name that's kept stays kept with a date, a `*`, an `@` or an accented letter added before its extension, as in `/tmp/db1-2027-01-06.sql` and `/tmp/users-*.csv`. Only the date is masked. Outside temporary folders, a plain name followed by `.tmp.` and only lower-case words is kept, as `analytics.tmp.orders` is. **Names are a guess,** with these limits:

- A space ends a name. So `/tmp/sales report.csv` and `/tmp/payroll report.csv` are the same failure.
- "tmp" and eight more characters is masked anywhere. So `tmpl_header` and `tmpl_footer` are the same failure.
- A random part may look like a word, as in `data.tmp.qhzvkd`, and is then news.

Other numbers, such as error codes and addresses, are kept, unless they have just the form of one of those. NOTES.md lists such cases. A failure with another fingerprint is printed as CHANGED FAILURE.

By default the last 200 lines of each stream count, without the blank or skipped ones, and within its last 1 MiB. hush doesn't recognize stack traces. **A message more than 200 lines from the end needs a higher `--lines`,** or a change in it is silenced. A job whose earlier lines vary needs a lower one, or each of its failures is printed.

## Saying what's noise and what's news

    hush --mask 'request {word} denied' ./import   # another request id isn't news
    hush --mask 'copied, {rest}' ./dump            # nor is dd's rate
    hush --skip retrying ./import                  # nor is the number of retries
    hush --keep '/tmp/{word}' ./import             # /tmp/users and /tmp/orders are two failures

- `--mask` hides what its wildcards match, and not the text around them. The built-in masks still apply, and hidden parts that touch or overlap count as one.
- `--skip` leaves out each line with a match. It doesn't use up `--lines`, and is never an incident's summary. But it does use up its stream's last 1 MiB, so **a change in a message with more than 1 MiB of skipped lines below it, in the same stream, is silenced.** And **a carriage return doesn't end a line,** so `--skip Progress` skips all of `Progress 20%\rERROR: disk full`.
- `--keep` makes the whole match count, even a date. Its line isn't skipped, and the rest of that is masked as usual.

A printed failure always has the job's whole output, with nothing masked or skipped.

Each pattern sees the line as it was printed, trimmed, and matches anywhere in it, from left to right, without overlapping itself. Case matters, and a gap matches any gap. Everything but these wildcards stands for itself, other braces included:

| Wildcard | Matches |
|-|-|
| `{n}` | digits |
| `{word}` | ASCII letters, digits, `_` and `-` |
| `{rest}` | the rest of the line |

A wildcard takes at least one character and all that it can, and gives none back. So it can't be followed directly by another, or by a character that it would take, as in `{word}-old`. hush refuses such a pattern, a blank one and a `--mask` with no wildcard, and doesn't run the job.

After a change of patterns, an open incident is announced once more, and keeps its counts. Their order and repeats don't matter.

## What has changed

A CHANGED FAILURE starts with the counted lines that, once masked, the job's previous failure didn't have in the same stream:

    CHANGED FAILURE: import
    Ended with: exit code 1

    --- new since the last failure ---
    java.sql.SQLException: disk full

    --- standard error ---

It lists ten at most, standard error's first, and counts the others. The section is left out if no line is new, if all are, or if the previous failure had other patterns or was recorded by an older hush. For this the history holds a hash of each line, and an older hush takes such a history for damaged.

## What's proved, and what's tested

Here a "count" is the job's total of silenced failures that no notice has given yet. A "quiet blip" is a blip whose count is zero.

Proved about the rules, in src/history.stet:
- A failure is treated as new exactly if no open incident has its fingerprint, and it opens no incident but its own. A known one is silenced exactly while the last reminder, or else the first failure, is less than `--remind` from now.
- Each silenced failure adds one to the count. A reminder or a recovery notice takes the whole count, with nothing lost or doubled. That holds whatever the fingerprints are, so across a change of patterns too.
- A success closes every incident. It makes a recovery notice exactly if there was an outage, other than a quiet blip. It's only tested that an outage is timed from its first failure, and that no changed failure or reminder restarts it.
- Recording a failure, silenced or not, leaves its lines' hashes in the history for the next one.

Proved about lines, in src/noise.stet and src/ending.stet:
- In a run with patterns, hiding the masked parts of a line leaves just the text that's kept or not masked, in order. Finding those parts and marking where they were are only tested, and so is hiding them in a run with no patterns.
- Given the previous failure's hashes, the new lines are just those with another hash, or none if that's all of them. Making the hashes, passing them on and the order of the list are only tested.

Proved about saving and printing, in src/notifier.stet, unless printing itself fails:
- A failure is printed, or else its fingerprint was open in the history that was loaded, the rules silenced it, and the history was saved with a count that's one higher. A history that was found damaged, or that couldn't be locked, read or saved, silences nothing.
- If the history can be used, a failure prints any reminder that's due, with the whole count, which then starts again from zero. With no reminder due, none of the count is lost. A notice that an earlier run left is printed when the history is loaded.
- If the history can be used, a success after a failure prints a recovery notice with that outage's count, unless it's a quiet blip. Either way it leaves nothing open, and no silenced failure uncounted.
- A success prints a warning exactly if it finds the history damaged or can't use it. If it finds that there's no history, it doesn't check whether one could be saved.

Proved there even for a run that's cut off:
- A new problem isn't saved until it has been printed.
- A run that makes a notice saves it first, and doesn't drop it from the history until it has been printed. A success never drops an outage without its recovery notice, unless it's a quiet blip.
- Nothing in a history can make recording or reporting a run panic.

Proved about the whole command, in src/main.stet:
- With a valid command line, the job is run once, before the history is opened.
- Every failure is printed, or silenced and saved, or else hush says on standard error that it couldn't print. It's judged by its own ending, with the `--lines` and `--remind` that were given. Every success goes to the notifier, with the `--blip` that was given, if there's a folder for histories, and no failure is taken for one.
- The exit code is the job's, whatever happens to the history. The one exception is the 125 above.
- hush writes to standard output only for `--help`, a failure that isn't silenced, a recovery that isn't from a quiet blip, trouble with the history, or a notice that an interrupted run left. It writes to standard error only for a wrong command line, or a report that it couldn't print. So a silenced run, or a success with nothing to report, writes to neither.

Where the proofs stop:
- They take the options as given. Reading the command line, and refusing a wrong time or pattern, are only tested.
- They cover just the total of silenced failures. Each incident's share of it, and the numbers of failures "in all", are only tested.
- "Printed" means that the failure or notice went to src/report.stet. That's proved to write something, to hide no failed write, and to go through both of the job's streams. The text, the numbers in it and the bytes of the job's output are only tested.
- "Saved" means that it went to src/store.stet. That's proved to write that history as a private file, once the disk has passed a check that it keeps modes, or to remove the file if there's nothing to remember. That check, the real modes, which folders are refused, which file a job gets, finding that file, reading it back and detecting damage are only tested. A checksum is checked on every load.
- They take a fingerprint as given. Which lines go into it, the default of 200, reading and matching patterns, and that other patterns give another fingerprint, are only tested. So are the built-in masks, on examples and on generated numbers, names and dates in a fixed set of messages. They guess from the words on a line, and NOTES.md says where they're known to guess wrong.
- Running the job with its arguments, stopping it at `--timeout`, capturing its output and how it ended, and letting what it leaves behind write are only tested, and so is the absence of panics there, in the masks and in the patterns. Running out of memory isn't covered.
- The runtime's own remarks on standard error are outside them, so scripts test the built program for those. That the library's lock says nothing during a limited wait is only tested too.
- Each proof is about one run. How runs add up is tested against a model of the spec, with overlapping runs, and with simulated kills, power cuts and disk faults.

A job that printed 2 GB was reported in 4 s, with 14 MB of memory.
