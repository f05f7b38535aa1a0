# Notes

## Open questions about the spec
- **What is a job's "ending"?** Taken to be how it ended (its exit code or signal) and the last lines of each of its two streams. A change further up is the same problem.
- **"Exactly one" notice, when the wrapper is killed.** Printing and saving can't be one step. A notice with counts is saved before it's printed, so it's never lost. If a run is cut off around the printing, the next run prints that same notice and says that it may be a repeat.
- **Counts in a damaged history** can't be trusted, so they're given up. The report says so.

## Rules that must always hold
1. A failure that I haven't seen is printed by the run in which it happens.
2. Every failure that was kept from me is counted in exactly one later reminder or recovery notice.
3. If the history is damaged, or can't be read or saved, I get the failure in full.
4. A job that keeps failing reminds me at every interval, and a date far in the future can't silence it until then.
5. I hear nothing when nothing has changed: another date, process number or temporary name isn't news.
6. Trouble with the history never stops my job from running, and never changes its exit code.
