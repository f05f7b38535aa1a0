// What a series of runs prints and counts, even if they overlap or are cut off.
import io
import tasks
import server/scenarios { move_clock, run_command }
import /src/main {
  backup_ends, counted_in, report_after, run_backup, run_without_reader, set_time, state_folder,
  with_tool,
}

with scenarios

test "trouble is printed when it's new, has changed, has lasted too long and has cleared" {
  with_tool(() => {
    expect run_backup(1, "06:00:00 disk full").starts_with("NEW FAILURE: backup\n")
    set_time(5m)
    expect run_backup(1, "06:05:00 disk full") == ""
    set_time(10m)
    expect run_backup(2, "no route").starts_with("CHANGED FAILURE: backup\n")
    set_time(15m)
    expect run_backup(1, "06:15:00 disk full") == ""

    set_time(12h + 5m)
    expect run_backup(2, "no route") == """
      STILL FAILING: backup
      Failing from 2027-01-06 06:00:00 UTC to 2027-01-06 18:05:00 UTC
      Failures: 5 in all, 2 silenced since the last count
        - exit code 1: 06:15:00 disk full
          3 in all, 2 silenced, last at 2027-01-06 06:15:00 UTC
        - exit code 2: no route
          2 in all, 0 silenced, last at 2027-01-06 18:05:00 UTC

      FAILED: backup
      Ended with: exit code 2

      --- standard error ---
      no route

      """

    set_time(12h + 10m)
    expect run_backup(2, "no route") == ""
    set_time(13h)
    expect run_backup(0) == """
      RECOVERED: backup
      Failing from 2027-01-06 06:00:00 UTC to 2027-01-06 19:00:00 UTC
      Failures: 6 in all, 1 silenced since the last count
        - exit code 1: 06:15:00 disk full
          3 in all, 0 silenced, last at 2027-01-06 06:15:00 UTC
        - exit code 2: no route
          3 in all, 1 silenced, last at 2027-01-06 18:10:00 UTC

      """
    expect run_backup(0) == ""
    expect io.list_names(state_folder).all(name => name.ends_with(".lock"))
  })
}

type Problem = disk | network | password
type Step = fail_with(Problem) | succeed | pass_time(twenty_minutes: u8)

table Blip | option: Str  | minutes: Int {
  unset    | ""           | 0
  short    | "--blip 20m" | 20
  long     | "--blip 2h"  | 120
}

// The model knows only what an administrator would: what was printed, and when.
test "any series of runs is reported as the spec says" (steps: List<(Step, Blip)>) {
  with_tool(() => {
    var minutes = 0, uncounted = 0
    var since: Int? = none, reminded_at: Int? = none, last_seen = Map<Problem, Int>()
    for index, (step, blip) in steps[..] + [(:succeed, :unset)] {
      options = "--remind 50m {blip.option}"
      match step {
        :pass_time(amount) => {
          passed = Int(amount % 4) * 20
          minutes += passed
          move_clock(1m * passed)  // set_time would set the clock back by what the runs took.
        }
        :succeed => {
          printed = run_backup(0, options: options)
          has_notice = since is some(then) and (minutes - then >= blip.minutes or uncounted > 0)
          expect if has_notice { printed.starts_with("RECOVERED") } else { printed == "" }
          expect counted_in(printed) == uncounted
          (uncounted, since, reminded_at) = (0, none, none)
          last_seen.clear()
        }
        :fail_with(problem) => {
          message = "{Clock.now()} backup[{100 + index}]: {problem.name} /tmp/x{index}\n"
          printed = run_backup(1, message, options)
          is_new = not last_seen.has(problem)
          is_due = reminded_at is some(then) and minutes - then >= 50
          expect printed.contains("FAILURE: backup") == is_new
          expect printed.contains("STILL FAILING") == is_due
          expect if is_new or is_due { printed.contains(message) } else { printed == "" }
          expect counted_in(printed) == if is_due { uncounted } else { 0 }

          last_seen[problem] = minutes
          if is_due {
            uncounted = 0
            last_seen.retain((_, then) => minutes - then < 50)
          }

          if since is none { since = minutes }
          if is_due or reminded_at is none { reminded_at = minutes }
          if printed == "" { uncounted += 1 }
        }
      }
    }
  })
}

test "runs that overlap announce a failure once, and count all the others" {
  with_tool(() => {
    backup_ends(1, "disk full")
    results = simulate(only: [], () => tasks.map_index(4, _ => run_command("backup")))
    expect results.count(result => result.stdout != "") == 1
    expect run_backup(0).contains("Failures: 4 in all, 3 silenced")
  })
}

table Turn | code: Int | message: Str | later: Duration {
  repeat   | 1         | "disk full"  | 5m
  change   | 1         | "no route"   | 5m
  reminder | 1         | "disk full"  | 13h
  recovery | 0         | ""           | 5m
}

test "whatever fails during a run, no count is lost or given in two notices" (turn: Turn) {
  set_time_limit(120s)  // --thorough runs it again for each of thousands of faults.
  with_tool(() => {
    for _ in 0..3 { _ = run_backup(1, "disk full") }
    set_time(turn.later)
    backup_ends(turn.code, turn.message)
    result = simulate(() => run_command("backup"))
    was_killed = result.exit_code is 137 | 143  // by SIGKILL or a power cut, or by SIGTERM

    retry = run_backup(turn.code, turn.message)
    var printed = result.stdout + retry
    if turn is :change { expect printed.contains("standard error ---\nno route") }
    printed += run_backup(0)
    expect printed.contains("RECOVERED")

    // If a run is killed as it removes the history, a later power cut can bring that back.
    last = run_backup(0)
    expect last == "" or (was_killed and last.contains("may be a repeat"))
    printed += last

    // A run that was killed, or that reported trouble of its own, didn't silence its failure. But
    // it may have recorded it.
    was_cut_off = was_killed or result.stdout.contains("WARNING") or result.stderr != ""
    var silenced = 2
    if turn.code != 0 {
      if not was_cut_off and not result.stdout.contains("Ended with") { silenced += 1 }
      if not retry.contains("Ended with") { silenced += 1 }
    }

    expect counted_in(printed) == silenced
      or (was_cut_off and turn is :repeat and counted_in(printed) == silenced + 1)
  })
}

test "a report that nobody could read is printed by the next run" {
  with_tool(() => {
    backup_ends(1, "disk full")
    expect run_without_reader() == 1
    expect report_after("disk full", "disk full") == ""

    backup_ends(0)
    expect run_without_reader() == 125
    printed = run_backup(0)
    expect printed.starts_with("RECOVERED: backup\nAn interrupted run") and counted_in(printed) == 1
    expect run_backup(0) == ""
  })
}
