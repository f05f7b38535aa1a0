// Records a finished run in the history, and prints what's due. The order of the saves and the
// prints is what keeps the rules when a run is cut off between them:
// - A new failure is printed before it's saved. At worst it's announced again.
// - A notice with counts is saved before it's printed, and is removed afterward. At worst the next
//   run prints the same notice, and its counts never go into a second one.
import ./ending { Ending }
import ./history { History, Notice, Outage, Verdict, ends_quietly, silenced_in }
import ./job { Run }
import ./report { Headline, Report }
import ./store { Store, Unusable }

// The history couldn't be looked for, locked, read, moved aside or saved.
spec fn has_store_failed() -> Bool {
  Store.exists failed _
    or Store.lock failed _
    or Store.load failed _
    or Store.set_aside failed _
    or Store.save failed _
}

// The history is damaged, or can't be used.
spec fn has_history_trouble() -> Bool { Store.load returned none or has_store_failed() }

spec fn is_printed_in_full(run: Run) -> Bool {
  any Report.print_failure(_, _, printed, _) returned _ { printed == run }
}

pub spec fn is_printed_or_counted(run: Run) -> Bool {
  is_printed_in_full(run)
    or (History.record_failure returned :silenced
      and Store.save returned _
      and not has_history_trouble())
}

// There's a failure that isn't silenced, a recovery that needs a notice, a notice that an
// interrupted run left, or trouble with the history.
pub spec fn has_news() -> Bool {
  History.record_failure returned :new | :changed | :reminded
    or has_history_trouble()
    or any Store.load(_) returned some(loaded) {
      not loaded.unsent.is_empty()
        or (loaded.outage is some(outage)
          and any History.record_success(_, now, blip) returned _ {
            not ends_quietly(outage, now, blip)
          })
    }
}

pub spec fn has_printing_failed() -> Bool {
  Report.print_failure failed _ or Report.print_notice failed _ or Report.print_warning failed _
}

spec fn is_recovery_from(notice: Notice, outage: Outage) -> Bool {
  notice.kind is :recovery and notice.outage == outage
}

spec fn is_notice_printed(notice: Notice) -> Bool {
  any Report.print_notice(_, printed, _) returned _ { printed == notice }
}

spec fn is_recovery_printed(outage: Outage) -> Bool {
  any Report.print_notice(_, notice, _) returned _ { is_recovery_from(notice, outage) }
}

// A reminder was printed that counts this many silenced failures.
spec fn is_reminder_printed(count: Int) -> Bool {
  any Report.print_notice(_, notice, _) returned _ {
    notice.kind is :reminder and silenced_in(notice.outage) == count
  }
}

// The outage needs no notice, by the clock that this run read.
spec fn has_ended_quietly(outage: Outage, blip: Duration?) -> Bool {
  any Clock.now() returned now { ends_quietly(outage, now, blip) }
}

// No reminder is due by the clock that this run read.
spec fn is_recent(history: History, interval: Duration) -> Bool {
  if history.outage is some(outage) {
    any Clock.now() returned now { -interval < now - outage.reminded_at < interval }
  } else {
    true
  }
}

pub fn report_failure(
  edit report: Report,
  store: Store,
  run: Run,
  ending: Ending,
  interval: Duration,
) {
  // A failure is printed in full, unless the rules silenced it and the history was then saved.
  claim if succeeds { is_printed_or_counted(run) }

  // A new problem isn't remembered until it has been printed.
  claim before Store.save(_, _) {
    if History.record_failure returned :new | :changed { Report.print_failure returned _ }
  }

  // A damaged history silences nothing. The claim that a failure is printed or counted leaves the
  // order open. This one adds that it's printed after the damage has been found.
  claim if succeeds {
    after Store.load(_) returned none { Report.print_failure returned _ }
  }

  // A failure that the loaded history doesn't have open is printed in full.
  claim if succeeds {
    is_printed_in_full(run)
      or any Store.load(_) returned some(loaded) { loaded.is_open(ending.fingerprint) }
  }

  // One that isn't printed leaves one more count in the file than was loaded from it.
  claim if succeeds {
    is_printed_in_full(run)
      or (last Store.save(_, saved) returned _
        and any Store.load(_) returned some(loaded) { saved.uncounted() == loaded.uncounted() + 1 })
  }

  // One that's printed loses no count either: they all stay in the file, or all go to a reminder.
  claim if succeeds and not has_store_failed() {
    after Store.load(_) returned some(loaded) {
      last Store.save(_, saved) returned _
        and saved.unsent.is_empty()
        and (History.record_failure returned :silenced
          or (saved.uncounted() == loaded.uncounted() and is_recent(loaded, interval))
          or (saved.uncounted() == 0 and not is_recent(loaded, interval)))
    }
  }

  // The rules are given this failure and this interval.
  claim before History.record_failure(_, recorded, _, wait) {
    recorded == ending and wait == interval
  }

  // If the clock is an interval or more from the last reminder, one is printed with every count.
  claim if succeeds and not has_store_failed() {
    after Store.load(_) returned some(loaded) {
      is_recent(loaded, interval) or is_reminder_printed(loaded.uncounted())
    }
  }

  // No history can crash the run, which would lose the failure and its exit code.
  claim never panics

  var is_printed = false
  {
    _lock = store.lock()
    var history = resume(edit report, store)
    new_lines = ending.new_lines(history.line_hashes)

    // The time is read under the lock, so that overlapping runs don't look like a clock set back.
    verdict = history.record_failure(ending, Clock.now(), interval)
    if verdict is :new | :changed {
      headline: Headline = if verdict is :new { :new_failure } else { :changed_failure }
      report.print_failure(headline, run, new_lines)
      is_printed = true
    }

    save_and_print_notices(edit report, store, history)
    if verdict is :reminded { report.print_failure(:failed, run) }
  } catch Unusable(e) {
    report.print_warning("The history can't be used, so nothing is silenced: {e.reason}")
    if not is_printed { report.print_failure(:failed, run) }
  }
}

pub fn report_success(edit report: Report, store: Store, blip: Duration?) {
  // If there's a history, it's loaded, and nothing is left open or unsent in it.
  claim if succeeds and not has_store_failed() {
    Store.exists returned false
      or (Store.load returned _
        and last Store.save(_, saved) returned _
        and saved.outage is none
        and saved.unsent.is_empty())
  }

  // An outage that was open gets its recovery notice, with all of its counts, unless it's a blip
  // that has none.
  claim if succeeds and not has_store_failed() {
    after Store.load(_) returned some(loaded) {
      if loaded.outage is some(outage) and not has_ended_quietly(outage, blip) {
        is_recovery_printed(outage)
      }
    }
  }

  // Wherever the run is cut off, that outage is still in the file or its recovery has been printed.
  claim before Store.save(_, saved) {
    Store.load returned _
      and every Store.load(_) returned loaded {
        if loaded?.outage is some(outage) and not has_ended_quietly(outage, blip) {
          (any notice in saved.unsent { is_recovery_from(notice, outage) })
            or is_recovery_printed(outage)
        }
      }
  }

  // Whatever the clock or `blip` says, no silenced failure goes uncounted.
  claim if succeeds and not has_store_failed() {
    after Store.load(_) returned some(loaded) {
      loaded.uncounted() == 0
        or any Report.print_notice(_, notice, _) returned _ {
          silenced_in(notice.outage) == loaded.uncounted()
        }
    }
  }

  // The rules are given this `blip`, and the time by the clock.
  claim before History.record_success(_, at, limit) {
    limit == blip and any Clock.now() returned now { at == now }
  }

  // There's a warning exactly if the history is damaged or can't be used.
  claim if succeeds { (Report.print_warning returned _) == has_history_trouble() }

  claim never panics

  {
    if not store.exists() { return }  // A healthy job writes nothing to the disk.
    _lock = store.lock()
    var history = resume(edit report, store)
    history.record_success(Clock.now(), blip)
    save_and_print_notices(edit report, store, history)
  } catch Unusable(e) {
    report.print_warning("The job succeeded, but its history can't be used: {e.reason}")
  }
}

// Loads the history, and prints any notices that an earlier run left in it. An empty history
// replaces a damaged one, so any failure is then new.
fn resume(edit report: Report, store: Store) -> History {
  // The outage is as it was saved, and every notice that was left is printed.
  claim if succeeds {
    after Store.load(_) returned loaded {
      if loaded is some(saved) {
        result.outage == saved.outage and every notice in saved.unsent { is_notice_printed(notice) }
      }
    }
  }

  var history = store.load() else {
    report.print_warning(
      "The history is damaged, so its counts are lost and it starts again. "
        + "The old file is kept as {store.damaged_file()}"
    )
    store.set_aside()
    return History.new()
  }

  print_notices(edit report, history.take_unsent(), is_late: true)
  history
}

fn save_and_print_notices(edit report: Report, store: Store, take history: History) {
  // Counts are only printed once they've been saved as a notice, so no later notice can have them.
  claim before Report.print_notice(_, notice, _) {
    any Store.save(_, saved) returned _ { saved.unsent.has(notice) }
  }

  // A notice only leaves the file once it has been printed.
  claim before Store.save(_, saved) {
    every notice in (old history).unsent { saved.unsent.has(notice) or is_notice_printed(notice) }
  }

  // Every notice is printed.
  claim if succeeds {
    every notice in (old history).unsent { is_notice_printed(notice) }
  }

  store.save(history)
  if history.unsent.is_empty() { return }
  print_notices(edit report, history.take_unsent(), is_late: false)
  store.save(history)
}

fn print_notices(edit report: Report, notices: [Notice], is_late: Bool) {
  claim if succeeds {
    every notice in notices { is_notice_printed(notice) }
  }

  for notice in notices { report.print_notice(notice, is_late) }
}
