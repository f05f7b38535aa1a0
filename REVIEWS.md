# Reviews

## 2027-01-06, of commit 2e71b68

Tried on the built program: blips with changed failures and reminders; odd times, arguments and variables; histories that were cut short, linked, replaced or couldn't be saved; closed and full outputs; signals and timeouts; 200 runs at once; hush inside hush; 500 MB of output and 2 MiB lines; about 80 pairs of messages against the masks; and 1,000 random sets of patterns against a model written from README.md. No run panicked or was slow, and only a damaged history lost a count. Not tried: other users, a disk that ignores modes, and a clock that's set back.

### Bugs, worst first

Each starts with no history, and uses this:

    fail() { hush --state s --name j sh -c 'echo "$0" >&2; exit 1' "$1"; }

1. **A failure of another host, or with another count, is silenced if a word such as "Terminated" follows the number.**
   - Input: `fail 'upload to 10.0.0.1 Broken pipe'`, then `fail 'upload to 10.0.0.2 Broken pipe'`. Likewise `web01 Terminated` and `web02 Terminated`, or `Jobs failed: 1 Aborted: 0` and `Jobs failed: 250 Aborted: 0`.
   - Right: CHANGED FAILURE, by rule 1. None of these is a process number, README.md says that addresses are kept, and NOTES.md lists no such wrong guess.
   - Seen: the second run printed nothing.
2. **A failure about another file is silenced if its ordinary name starts with "tmp", outside any temporary folder.**
   - Input: `hush cat site/tmpl_header.html site/tmpl_footer.html`, first with only the header missing, and then with only the footer missing. Likewise `fail 'tmpfs_cache full'`, then `fail 'tmpfs_spool full'`.
   - Right: CHANGED FAILURE, by rule 1. NOTES.md says that a name that looks chosen is kept.
   - Seen: the second run printed nothing.
3. **A bash script whose pipeline is killed, as when memory runs out, is printed on every run.**
   - Input: `hush ./job`, five times, where job is:

         #!/bin/bash
         echo rows | sh -c 'cat >/dev/null; kill -KILL $$'

   - Right: one NEW FAILURE and then silence, by SPEC.md and rule 5, since only process numbers differ.
   - Seen: NEW FAILURE and four CHANGED FAILUREs, each for a line such as `./job: line 2: 3215 Done echo rows`. Bash's `3231 File size limit exceeded` is new on each run too.
4. **Some times and temporary names that README.md calls masked are news on every run.**
   - Input: `fail '06:06:11: E: Unable to lock'`, then the same with `06:11:11`. Likewise `20270106T060611.123 x` and `20270106T061111.456 x`, Gradle's `BUILD FAILED in 1m 2s` and `in 1m 5s`, or MySQL's `/tmp/#sql_4f2_0.MYI` and `/tmp/#sql_5a3_0.MYI`.
   - Right: silence, by rule 5. NOTES.md lists none of these as a wrong guess.
   - Seen: the second run was printed.
5. **If the counted lines add up to more than 1 MiB, a masked number with another digit is news.**
   - Input: `hush --name j python3 -c "print(('x'*6000+'\n')*190 + 'pid 9999 failed'); exit(1)"`, then the same with `pid 10000`. Likewise a 1.4 MB line of JSON above `failed after 9 ms`, and then `12 ms`.
   - Right: silence, by rule 5, as with 5000 in place of 6000.
   - Seen: CHANGED FAILURE.
6. **A success is missed if it ends while an overlapping run is still printing the job's first failure.**
   - Input: `hush --name j sh -c 'seq 500000; exit 1' | (sleep 3; cat) &`, and a second later `hush --name j true`. Once both have ended, run the failure again.
   - Right: RECOVERED and then NEW FAILURE. NOTES.md says that runs are recorded in the order that they end, and that a success closes every incident.
   - Seen: the success printed nothing, and the last failure was silenced.

### For the owner to decide

Each of these was seen and could hurt a user, but follows from what README.md or NOTES.md says.

- **A blip of two like failures still gets RECOVERED,** though the ticket says that a blip gets none. For a job that runs every five minutes and fails in one way, `--blip 15m` only helps if just one run fails. This is the open question in NOTES.md.
- After a damaged history, what's left of a long outage passes for a blip, and gets no all-clear, in spite of rule 16.
- A daemon that a job starts dies at its first write once hush has gone, and nothing is printed: `hush sh -c '(sleep 3; echo log; touch ok) &'` never makes `ok`.
- `--timeout` doesn't stop a command in another process group, such as one that the script runs under timeout(1). It goes on working after "timed out".
- A carriage return doesn't end a line. So `--skip Progress` skips all of `Progress 20%\rERROR: disk full`, and another error there is silenced.
- A changed message is silenced if 200 lines, or more than 1 MiB of skipped ones, follow it.
- The masks' known wrong guesses silence real changes: /tmp/users and /tmp/orders, /tmp/www.example.com.pem and /tmp/api.example.com.pem, `batch process 17 failed` and `18`, `HTTPError[404]:` and `[500]:`, and the PCI addresses 03:00.0 and 04:00.0.
- Two jobs with one command line and no `--name`, as in `cd a && hush ./run` and `cd b && hush ./run`, share a history. One's success prints RECOVERED while the other is still failing.
