import ./ending { Ending }

test "a history reads back as it was saved" (failures: List<(Ending, u32)>, recovers: Bool) {
  var history = History.new()
  for (ending, seconds) in failures {
    _ = history.record_failure(ending, Moment.from_seconds(seconds), 1h)
  }

  if recovers { history.record_success(Moment.epoch()) }
  loaded = decode(encode(history)) else panic("it was taken for damaged")
  expect loaded.outage == history.outage and loaded.unsent == history.unsent
}

test "a file with a right checksum and the wrong contents is damaged" {
  body = each("", "[]", `{"outage":{}}`, `{"from_a_later_version":1}`)
  expect decode("{checksum(body)}\n{body}") is none
}
