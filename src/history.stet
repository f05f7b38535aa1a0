// What's remembered about one job, and the rules for when to speak. Nothing here uses a port.
//
// A silenced failure is counted in one place at a time: first in its open incident, and then in
// the notice that closes or resets that incident, until the notice has been printed.
import json { Json }
import ./ending { Ending }

// The failures that have one fingerprint.
pub data Incident {
  fingerprint: Text,
  summary: Text,
  last_seen: Moment,
  failures: Size = 1,
  silenced: Size = 0,  // those that weren't printed, and that no notice has counted yet
}

// The failures since the job last succeeded.
pub data Outage {
  since: Moment,
  reminded_at: Moment,  // This is `since` until the first reminder.
  failures: Size = 0,
  incidents: List<Incident> = [],
}

pub type NoticeKind = reminder | recovery
pub data Notice { kind: NoticeKind, at: Moment, outage: Outage }

pub type History {
  pub readonly outage: Outage? = none,
  pub readonly unsent: List<Notice> = [],     // These may not have been printed yet.
  pub readonly line_hashes: List<Text> = [],  // These are the last failure's, during an outage.
}

pub History is Json { is_saved = true }

pub fn History.new() -> History { History {} }

// Whether another failure can be counted. Only a damaged history has a count that's too large.
pub fn History.has_room_to_count(self) -> Bool {
  outage = @outage else return true
  has_room(outage.failures)
    and outage.incidents.all(
      incident => has_room(incident.failures) and has_room(incident.silenced)
    )
}

fn has_room(count: Size) -> Bool { Size.of(count + 1) is not none }

// What to do about a failure. All but a silenced one are printed in full.
pub type Verdict = new | changed | reminded | silenced

pub spec fn silenced_in(outage: Outage) -> Int {
  outage.incidents.sum(incident => incident.silenced)
}

// The silenced failures that no notice has counted yet.
pub spec fn History.uncounted(self) -> Int {
  if @outage is some(outage) { silenced_in(outage) } else { 0 }
}

// The silenced failures that the administrator has yet to hear of.
spec fn History.owed(self) -> Int {
  @unsent.sum(notice => silenced_in(notice.outage)) + @uncounted()
}

pub spec fn History.is_open(self, fingerprint: Text) -> Bool {
  @outage is some(outage)
    and any incident in outage.incidents { incident.fingerprint == fingerprint }
}

// Records a failure, and adds a reminder to `unsent` if one is due.
pub fn History.record_failure(
  edit self,
  ending: Ending,
  now: Moment,
  interval: Duration,
) -> Verdict {
  // A failure is announced exactly if its fingerprint isn't open, and from then on it is.
  claim (result is :new | :changed) == not (old self).is_open(ending.fingerprint)
  claim @is_open(ending.fingerprint)

  // No other fingerprint is opened, so a failure that was never recorded can't be silenced.
  claim if @outage is some(outage) {
    every incident in outage.incidents {
      incident.fingerprint == ending.fingerprint or (old self).is_open(incident.fingerprint)
    }
  }

  // A silenced failure is counted once, and no other count is lost or made up.
  claim @owed() == (old self).owed() + if result is :silenced { 1 } else { 0 }

  // A known failure is silenced exactly while the last reminder is recent.
  claim (result is :silenced)
    == ((old self).is_open(ending.fingerprint)
      and (old @outage) is some(was)
      and -interval < now - was.reminded_at < interval)

  // The wait starts at the first failure. Only a reminder restarts it, and takes every count along.
  claim if (old @outage) is none { @outage is some(outage) and outage.reminded_at == now }
  claim if (old @outage) is some(was) and @outage is some(outage) {
    if -interval < now - was.reminded_at < interval {
      outage.reminded_at == was.reminded_at and @unsent == old @unsent
    } else {
      outage.reminded_at == now
        and @unsent.size == (old @unsent).size + 1
        and @unsent.last() is some(notice)
        and notice.kind is :reminder
        and silenced_in(notice.outage) == silenced_in(was)
        and silenced_in(outage) == 0
    }
  }

  // The next failure is compared with this one, whether or not this one is silenced.
  claim @line_hashes == ending.lines.map(line => line.hash)

  @line_hashes = ending.lines.map(line => line.hash)
  var outage = @outage.take() else {
    @outage = Outage {
      since: now,
      reminded_at: now,
      failures: 1,
      incidents: [incident_for(ending, now)],
    }

    return :new
  }

  // A date far in the future means that the clock was wrong. It mustn't silence the job till then.
  is_due = (now - outage.reminded_at).abs() >= interval
  verdict = outage.add_failure(ending, now, is_due)
  if is_due {
    @unsent.push(Notice { kind: :reminder, at: now, outage })
    outage.start_interval(now, interval)
  }

  @outage = outage
  verdict
}

// The outage is a blip if it ends now, and leaves no count for a notice to give.
pub spec fn ends_quietly(outage: Outage, now: Moment, blip: Duration?) -> Bool {
  blip is some(limit)
    and outage.since <= now
    and now - outage.since < limit
    and silenced_in(outage) == 0
}

// Closes every incident, and adds a recovery notice to `unsent` if the outage needs one.
pub fn History.record_success(edit self, now: Moment, blip: Duration? = none) {
  claim @outage is none
  claim @owed() == (old self).owed()
  claim if (old @outage) is some(outage) and not ends_quietly(outage, now, blip) {
    @unsent == old @unsent + [Notice { kind: :recovery, at: now, outage }]
  } else {
    @unsent == old @unsent
  }

  @line_hashes.clear()
  outage = @outage.take() else return
  is_blip = blip is some(limit) and 0s <= now - outage.since < limit

  // Even a blip needs its notice if it has silenced failures, which nothing else would count.
  if is_blip and outage.incidents.all(incident => incident.silenced == 0) { return }
  @unsent.push(Notice { kind: :recovery, at: now, outage })
}

// Hands over the notices to print. Don't save the history again unless they all were.
pub fn History.take_unsent(edit self) -> List<Notice> {
  claim result == old @unsent and @unsent.is_empty() and @outage == old @outage

  replace(edit @unsent, [])
}

fn incident_for(ending: Ending, now: Moment) -> Incident {
  Incident { fingerprint: ending.fingerprint, summary: ending.summary, last_seen: now }
}

fn Outage.add_failure(edit self, ending: Ending, now: Moment, is_reminder_due: Bool) -> Verdict {
  @failures += 1
  at = @incidents.find_where(incident => incident.fingerprint == ending.fingerprint) else {
    @incidents.push(incident_for(ending, now))
    return :changed
  }

  edit incident = @incidents[at]
  incident.summary = ending.summary
  incident.last_seen = now
  incident.failures += 1
  if is_reminder_due { return :reminded }
  incident.silenced += 1
  :silenced
}

// Clears the counts that a reminder has just taken. It also closes the incidents that haven't
// recurred for a whole interval, so that an ever-changing failure can't fill the history.
fn Outage.start_interval(edit self, now: Moment, interval: Duration) {
  @reminded_at = now
  @incidents = @incidents
    .filter(incident => incident.last_seen == now or (now - incident.last_seen).abs() < interval)
    .map(incident => Incident { ..incident, silenced: 0 })
}
