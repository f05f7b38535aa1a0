fn at(minutes: Int) -> Moment { Moment.epoch() + 1m * minutes }

fn History.fail_at(edit self, minutes: Int, fingerprint: Str) -> Verdict {
  @record_failure(Ending { fingerprint, summary: fingerprint }, at(minutes), 1h)
}

// Returns each notice's silenced counts, as in "reminder a=2 b=0".
fn History.take_counts(edit self) -> List<Text> {
  @take_unsent().map(notice => {
    counts = notice.outage.incidents.map(incident => "{incident.fingerprint}={incident.silenced}")
    "{notice.kind.name} {counts.join(" ")}"
  })
}

test "a problem is announced, silenced, reminded of and cleared" {
  var history = History {}
  expect [0, 5, 59, 60, 65].map(minutes => history.fail_at(minutes, "a"))
    == [:new, :silenced, :silenced, :reminded, :silenced]
  history.record_success(at(70))
  history.record_success(at(75))
  expect history.take_counts() == ["reminder a=2", "recovery a=1"]
  expect history.fail_at(80, "a") == :new
}

test "a blip is shorter than its limit, and doesn't end before it began" {
  (length, notices) = each((-2h, 1), (-1us, 1), (0s, 0), (15m - 1us, 0), (15m, 1), (24h, 1))
  var history = History {}
  _ = history.fail_at(0, "a")
  history.record_success(at(0) + length, blip: 15m)
  expect history.take_unsent().size == notices and history == History {}
}

test "neither a changed failure nor a reminder restarts an outage" {
  var history = History {}
  expect history.fail_at(0, "a") == :new and history.fail_at(5, "a") == :silenced
  expect history.fail_at(60, "a") == :reminded and history.fail_at(65, "b") == :changed
  expect history.take_counts() == ["reminder a=1"]

  (blip, notices) = each((70m, 1), (71m, 0))
  history.record_success(at(70), blip)
  expect history.unsent.size == notices
}

test "two problems that take turns are each announced once" {
  var history = History {}
  expect ["a", "b", "a", "b"].map(name => history.fail_at(0, name))
    == [:new, :changed, :silenced, :silenced]
}

test "a reminder counts a problem that has given way to new ones, and then closes it" {
  var history = History {}
  expect history.fail_at(0, "a") == :new and history.fail_at(5, "a") == :silenced
  expect history.fail_at(30, "b") == :changed and history.fail_at(70, "c") == :changed
  expect history.take_counts() == ["reminder a=1 b=0 c=0"]
  expect history.fail_at(75, "a") == :changed and history.fail_at(80, "b") == :silenced
}

test "a failure that's dated in the future doesn't silence the later ones until then" {
  var history = History {}
  expect [50_000_000, 0, 5, 60].map(minutes => history.fail_at(minutes, "a"))
    == [:new, :reminded, :silenced, :reminded]
}

test "a small correction of the clock brings no reminder" {
  var history = History {}
  expect history.fail_at(1, "a") == :new and history.fail_at(0, "a") == :silenced
}

test "a failure that always changes doesn't fill the history" {
  var history = History {}
  for run in 0..1000 { _ = history.fail_at(run * 5, "{run}") }
  expect history.outage is some(outage) and outage.incidents.size <= 24 and outage.failures == 1000
}
