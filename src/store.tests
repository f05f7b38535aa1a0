import file_details
import system { FakeDisk }
import unix { FakeProcess }
import ./ending { Ending }

test "a history reads back as it was saved" (failures: List<(Ending, u32)>, recovers: Bool) {
  var history = History.new()
  for (ending, seconds) in failures {
    _ = history.record_failure(ending, Moment.from_seconds(seconds), 1h)
  }

  if recovers { history.record_success(Moment.epoch()) }
  loaded = decode(encode(history)) else panic("it was taken for damaged")
  expect loaded.outage == history.outage and loaded.unsent == history.unsent
  expect loaded.line_hashes == history.line_hashes
}

test "a file with a right checksum and the wrong contents is damaged" {
  body = each("", "[]", `{"outage":{}}`, `{"from_a_later_version":1}`)
  expect decode("{checksum(body)}\n{body}") is none
}

test "a file with a right checksum and a count that can't grow is damaged" {
  var history = History.new()
  for name in ["a", "a", "b"] {
    _ = history.record_failure(Ending { fingerprint: name, summary: name }, Moment.epoch(), 1h)
  }

  (field, count) = each((`"failures":`, 3), (`"failures":`, 2), (`"silenced":`, 1))
  room = each(0, 1)
  body = json.encode(history).replace("{field}{count}", "{field}{(1 << 56) - room}")
  expect (decode("{checksum(body)}\n{body}") is none) == (room == 0)
}

table User | id: Int {
  root     | 0
  ann      | 1000
  bob      | 1001
  cy       | 1002
}

test "a folder is refused exactly if io.make_private_folders refuses it"
    with Fs, Disk, FileInfo, FileControl = FakeDisk.new(), Process = FakeProcess.new() {
  // The history folder is /above/state, which may be a link to /elsewhere.
  link_owner = each<User?>(none, :root, :ann, :bob)
  real: Path = if link_owner is none { "/above/state" } else { "/elsewhere" }
  io.make_folders("/above")
  io.make_folders("{real}/below")
  file_details.chown(real, each(User.all).id, none)
  if link_owner is some(owner) {
    file_details.make_symlink(real, "/above/state")
    file_details.chown("/above/state", owner.id, none)
  }

  file_details.chown("/above", each(User.all).id, none)
  file_details.chmod("/above", each(0o755, 0o775, 0o757, 0o1775, 0o1777))
  Fs.user = each(User.root, User.ann).id
  Process.own_user = Fs.user

  ending = each("", "/", "/.", "/.//./", "/below/..", "/below/../.")
  folder = system.any_path("/above/state{ending}")

  // The built program resolves a final .. before that check, and the fake disk doesn't.
  checked = if ending.contains("..") { real } else { folder }
  var expected: Text? = none, actual: Text? = none
  io.make_private_folders(checked) catch e { expected = "{io.error(folder, e.reason)}" }
  { _lock = Store.new(folder, "backup").lock() } catch e { actual = e.reason }
  expect actual == expected
}
