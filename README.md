# hush

Wraps a scheduled command, and prints something only when its trouble is new, has changed, has lasted too long or has cleared. Cron mails what a job prints, so you get one message for a problem, and not one every five minutes.

Build it with `stet release -o out/hush`, and put it in front of the command in your crontab:

    */5 * * * * /path/to/out/hush --name backup /usr/local/bin/backup --all

To try it by hand, in a folder with no file named `ready`:

    out/hush ls ready                # NEW FAILURE, with the job's output
    out/hush ls ready                # nothing
    out/hush --remind 1ms ls ready   # STILL FAILING, with the counts and the output
    out/hush ls ready                # nothing
    touch ready; out/hush ls ready   # RECOVERED

The last of those prints:

    RECOVERED: ls ready
    Failing from 2027-01-06 06:00:00 UTC to 2027-01-06 06:20:00 UTC
    Failures: 4 in all, 1 silenced since the last count
      - exit code 2: ls: cannot access 'ready': No such file or directory
        4 in all, 1 silenced, last at 2027-01-06 06:15:00 UTC

| Option | Meaning |
|-|-|
| `-n`, `--name NAME` | The job's name in reports and in the history. The default is its command line, so give a name if that changes from run to run, has a password in it, or is shared by two jobs. |
| `-r`, `--remind TIME` | How long a job may keep failing before a reminder. The default is `12h`. |
| `-t`, `--timeout TIME` | Stop the job after this long, and count that as a failure. There's no default. |
| `--lines N` | How many of each stream's last lines go into the fingerprint. The default is 20, and with 0 only the exit status counts. |
| `--state FOLDER` | Where histories are kept. The default is `$XDG_STATE_HOME/hush`, or `~/.local/state/hush`. |

Options go before the command. Reports go to standard output. hush exits with the job's code: 128 plus the signal if it was killed, 124 if it timed out, 126 if it couldn't start and 127 if it wasn't found. Its own codes are 2 for a wrong option, and 125 if the job succeeded but a report couldn't be printed.

## The history folder

A folder that hush makes has mode 700, and the files that it writes have mode 600. A folder that already exists keeps its mode, and hush says nothing about it. **Anyone who can write to the folder can tamper with the histories,** and so silence a failure or lose its counts. Anyone who can list it sees the files' names, which are hashes of the jobs' names.

hush refuses a folder that another user may have planted, such as theirs in /tmp, with "access is denied". It then prints a warning and every failure in full. Choose another folder, or `chown` it. It does the same on a disk that would open the files to other users whatever their mode, as FAT and SMB mounts often do.

## What counts as the same failure

A fingerprint is made of the exit status and the last lines of standard error and of standard output, with these masked:

- **Dates and times** in the usual numeric and English forms, Unix times within a week of now, and elapsed times such as `after 12 ms`.
- **Process numbers:** the job's own, and those that the line marks, as in `sshd[812]:`, `pid=812`, `process 812 died` and `812 Killed`. The numbers in `failed to process 17 records`, `/api/process 500` and `exit code of child process: 2` are kept.
- **Temporary names,** such as `tmp.Gq7xPb2LwA` and `data.812.tmp`, and a name directly in /tmp, /var/tmp, /dev/shm or `$TMPDIR`, unless it's as plain as `users.csv`, `Shard2.parquet` or `users-2027-01-06.csv`. In any other folder named tmp, such as /srv/app/tmp, a bare word such as `cache` is kept too.

Other numbers, such as error codes and addresses, are kept. A failure with another fingerprint is printed as CHANGED FAILURE.

## What's proved, and what's tested

Proved about the rules, in src/history.stet:
- A failure is treated as new exactly if no open incident has its fingerprint. A known one is silenced exactly while the last reminder, or else the first failure, is less than an interval away.
- Each silenced failure adds one to the counts. No count is lost or doubled as it moves into a reminder or a recovery notice, and either of those takes all the counts.

Proved about the order of saving and printing, in src/notifier.stet:
- Unless printing itself fails, a failure goes to the function that prints it in full, or else the rules silenced it and the history was saved. A history that was found damaged silences nothing.
- A new problem isn't saved until it has been printed.
- The step that delivers a notice saves it first, and doesn't drop it from the history until it has been printed. A notice that an earlier run left is printed when the history is loaded.

Only tested: masking and fingerprints, the text of reports and the numbers in it, detecting damage, reading back a saved history, which folders are refused, the modes of files, that standard error stays empty, running the job, and how the proved steps add up over many runs. Those tests include a model of the spec, overlapping runs, and simulated kills, power cuts and disk faults. A checksum is checked on every load.

A job that printed 2 GB was reported in 4 s, with 14 MB of memory.
