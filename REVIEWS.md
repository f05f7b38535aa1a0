# Reviews

## 2027-01-06, of commit 2e71b68

Tried on the built program: blips with changed failures and reminders; odd times, arguments and variables; histories that were cut short, linked, replaced or couldn't be saved; closed and full outputs; signals and timeouts; 200 runs at once; hush inside hush; 500 MB of output and 2 MiB lines; about 80 pairs of messages against the masks; and 1,000 random sets of patterns against a model written from README.md. No run panicked or was slow, and only a damaged history lost a count. Not tried: other users, a disk that ignores modes, and a clock that's set back.

### Bugs, worst first

Each starts with no history, and uses this:

    fail() { hush --state s --name j sh -c 'echo "$0" >&2; exit 1' "$1"; }

1. **A failure of another host, or with another count, is silenced if a word such as "Terminated" follows the number.**
   - Input: `fail 'upload to 10.0.0.1 Broken pipe'`, then `fail 'upload to 10.0.0.2 Broken pipe'`. Likewise `web01 Terminated` and `web02 Terminated`, or `Jobs failed: 1 Aborted: 0` and `Jobs failed: 250 Aborted: 0`.
   - Right: CHANGED FAILURE, by rule 1. None of these is a process number, README.md says that addresses are kept, and NOTES.md lists no such wrong guess.
   - Seen: the second run printed nothing.
2. **A failure about another file is silenced if its ordinary name starts with "tmp", outside any temporary folder.**
   - Input: `hush cat site/tmpl_header.html site/tmpl_footer.html`, first with only the header missing, and then with only the footer missing. Likewise `fail 'tmpfs_cache full'`, then `fail 'tmpfs_spool full'`.
   - Right: CHANGED FAILURE, by rule 1. NOTES.md says that a name that looks chosen is kept.
   - Seen: the second run printed nothing.
3. **A bash script whose pipeline is killed, as when memory runs out, is printed on every run.**
   - Input: `hush ./job`, five times, where job is:

         #!/bin/bash
         echo rows | sh -c 'cat >/dev/null; kill -KILL $$'

   - Right: one NEW FAILURE and then silence, by SPEC.md and rule 5, since only process numbers differ.
   - Seen: NEW FAILURE and four CHANGED FAILUREs, each for a line such as `./job: line 2: 3215 Done echo rows`. Bash's `3231 File size limit exceeded` is new on each run too.
4. **Some times and temporary names that README.md calls masked are news on every run.**
   - Input: `fail '06:06:11: E: Unable to lock'`, then the same with `06:11:11`. Likewise `20270106T060611.123 x` and `20270106T061111.456 x`, Gradle's `BUILD FAILED in 1m 2s` and `in 1m 5s`, or MySQL's `/tmp/#sql_4f2_0.MYI` and `/tmp/#sql_5a3_0.MYI`.
   - Right: silence, by rule 5. NOTES.md lists none of these as a wrong guess.
   - Seen: the second run was printed.
5. **If the counted lines add up to more than 1 MiB, a masked number with another digit is news.**
   - Input: `hush --name j python3 -c "print(('x'*6000+'\n')*190 + 'pid 9999 failed'); exit(1)"`, then the same with `pid 10000`. Likewise a 1.4 MB line of JSON above `failed after 9 ms`, and then `12 ms`.
   - Right: silence, by rule 5, as with 5000 in place of 6000.
   - Seen: CHANGED FAILURE.
6. **A success is missed if it ends while an overlapping run is still printing the job's first failure.**
   - Input: `hush --name j sh -c 'seq 500000; exit 1' | (sleep 3; cat) &`, and a second later `hush --name j true`. Once both have ended, run the failure again.
   - Right: RECOVERED and then NEW FAILURE. NOTES.md says that runs are recorded in the order that they end, and that a success closes every incident.
   - Seen: the success printed nothing, and the last failure was silenced.

### For the owner to decide

Each of these was seen and could hurt a user, but follows from what README.md or NOTES.md says.

- **A blip of two like failures still gets RECOVERED,** though the ticket says that a blip gets none. For a job that runs every five minutes and fails in one way, `--blip 15m` only helps if just one run fails. This is the open question in NOTES.md.
- After a damaged history, what's left of a long outage passes for a blip, and gets no all-clear, in spite of rule 16.
- A daemon that a job starts dies at its first write once hush has gone, and nothing is printed: `hush sh -c '(sleep 3; echo log; touch ok) &'` never makes `ok`.
- `--timeout` doesn't stop a command in another process group, such as one that the script runs under timeout(1). It goes on working after "timed out".
- A carriage return doesn't end a line. So `--skip Progress` skips all of `Progress 20%\rERROR: disk full`, and another error there is silenced.
- A changed message is silenced if 200 lines, or more than 1 MiB of skipped ones, follow it.
- The masks' known wrong guesses silence real changes: /tmp/users and /tmp/orders, /tmp/www.example.com.pem and /tmp/api.example.com.pem, `batch process 17 failed` and `18`, `HTTPError[404]:` and `[500]:`, and the PCI addresses 03:00.0 and 04:00.0.
- Two jobs with one command line and no `--name`, as in `cd a && hush ./run` and `cd b && hush ./run`, share a history. One's success prints RECOVERED while the other is still failing.

## 2027-01-06, second review, of commit b0cad7c

The code is the same, so the bugs above still stand. Tried on the built program, where that review didn't look: what the job inherits (limits, signals, variables, arguments that aren't UTF-8); low limits on memory, files and file size; a history folder that's removed, replaced or relinked during the job; 200,000 open incidents, and `--lines 1000000`; killing hush during a job; about 40 real commands, each run twice; and about 100 more pairs of messages. 3,000 random runs, with the clock moved both ways by shifting the history's times, all agreed with a model on their headlines and counts. Nothing panicked or was slow. Not tried: other users, a disk that ignores modes, and a disk that's really full.

### Bugs, worst first

All are in the masks. They're numbered on from those above, start with no history, and use the same `fail`.

7. **A failure about another plainly named file in /tmp is silenced if the name has a `*`, a space, an `@` or an accent, or a digit before its date.**
   - Input: `hush --name j sh -c 'cp /tmp/$0-*.csv .' users`, then the same with `orders`, where neither has files. Likewise `fail` with `/tmp/sales report.csv` and `/tmp/payroll report.csv`, `/tmp/alice@example.com.eml` and `/tmp/bob@example.com.eml`, `/tmp/données.csv` and `/tmp/années.csv`, or `/tmp/db1-2027-01-06.sql` and `/tmp/db2-2027-01-06.sql`.
   - Right: CHANGED FAILURE, by rule 1. NOTES.md says that a name that looks chosen is kept, and README.md keeps both `Shard2.parquet` and `users-2027-01-06.csv`.
   - Seen: the second run printed nothing.
8. **A failure about another table or host is silenced if ".tmp." is in the middle of its name.**
   - Input: `fail 'no table analytics.tmp.customers'`, then `fail 'no table analytics.tmp.orders'`. Likewise `host db1.tmp.example.com down` and `host web7.tmp.example.com down`.
   - Right: CHANGED FAILURE, by rule 1, as with `tmp.customers` and `tmp.orders`. These have no random part, and are in no temporary folder.
   - Seen: the second run printed nothing.
9. **A process number is news on every run, in a form that's otherwise masked, for some names of the program that prints it.**
   - Input: `hush sh -c 'logger -s -i --no-act --socket-errors=off -t check_http failed; exit 1'`, twice. It prints `check_http[13933]: failed`. Likewise `backup-status[812]: x`, and `hush bash -c 'sleep 0 & p=$!; wait; /bin/kill $p'`, which prints `/bin/kill: (3363): No such process`.
   - Right: silence, by rule 5, as with `check_disk[812]:` and with bash's own `kill`. README.md masks `sshd[812]:`, and NOTES.md excepts no names.
   - Seen: the second run was printed.
10. **A terminal's color code stops the mask for what follows it.**
    - Input, in bash: `fail $'\e[31mProcess 812 died'`, then the same with `813`. Likewise `\e[31mpid 812 died`, `pid: \e[33m812\e[39m,` and `\e[31mtmp.Gq7xPb2LwA`. With `\e[31mWed Jan  6 06:06:11 UTC 2027`, as from `echo -e "${RED}$(date)"`, each new day is news.
    - Right: silence, by rule 5. README.md calls each of these masked.
    - Seen: the second run was printed.
11. **More times in the usual forms are news on every run,** beside those of bug 4.
    - Input: `fail 'window 06:00:11-06:05:11 failed'`, then the same with `06:05:12-06:10:12`. Likewise `Took 12 ms` and `Took 13 ms`, or `failed after 1,204 ms` and `1,305 ms`.
    - Right: silence, by rule 5. NOTES.md lists none of these as a wrong guess.
    - Seen: the second run was printed.

### For the owner to decide

Each of these was seen and could hurt a user, but README.md and NOTES.md allow it or don't say.

- **If hush is killed, its job gets SIGKILL too,** and nothing is printed. That goes for SIGKILL, SIGUSR1 and SIGALRM. A script's `trap ... EXIT` doesn't run, so its lock folder stays. NOTES.md only says that the run isn't counted.
- **A success that can't be saved closes nothing.** It prints "The job succeeded, but its history can't be used", and the next like failure is silenced, so the last mail says that the job works. And a NEW FAILURE that couldn't be saved gets no RECOVERED, as when a full disk broke the job and has been cleared. Both were seen under `ulimit -f 0`.
- A history that's deleted, as by a cleaner of old files, isn't noticed. Its silenced failures are never counted, and there's no RECOVERED or warning.
- A daily job with `--remind 24h` misses its reminder whenever it ends a moment earlier than the day before, and so waits 48 hours.
- A clock that's set back by less than `--remind` puts the reminder off by that much. After 11 hours back, the default was still silent 22.9 hours later.
- A number beside a date can be taken for part of it, which silences a change: `2027-01-06 06:06:11 -1205 deadlock` and `-1045`, `Jan  6 06:06:11 2002 mysql error` and `2013`, or `exit 1 Jan 6` and `exit 2 Jan 6`.
- The job's own process number is masked wherever it appears, so the very same output can be news. `hush sh -c 'seq -s " " 100000; exit 1'` is printed on every run, and a long list of ids could be too.
- These are new on every run without a `--mask`: a Rust panic in a script (`thread 'main' (3435) panicked`), Python's `<object object at 0x7fc3b014c6d0>`, and the times in `Running...06:06:11` and `270106-161035`.
- A signal that the caller ignores may not be ignored by the job: `nohup hush sh -c 'kill -HUP $$; echo ok'` is killed, and without hush it isn't.
