import system { FakeDisk, FakeEnv }

with Fs, Disk, FileInfo, FileControl = FakeDisk.new(), Env = FakeEnv { vars: Map(), arguments: [] }

test "a long stream is kept whole, wherever the disk fills up" {
  io.make_folders("/tmp")
  free_bytes = each(0, 4 << 20, 100 << 20)
  Fs.free_bytes = free_bytes

  var capture = Capture.new(), written = List<u8>()
  for index in 0..100 {
    chunk = List.filled(100_000, u8(index))
    capture.add(chunk)
    written.extend(chunk)
  }

  var kept = List<u8>()
  capture.each_chunk(chunk => kept.extend(chunk))
  expect kept == written and capture.tail() == written.last_items(1 << 20)
  expect (capture.recent.size < 4 << 20) == (free_bytes > written.size)
}

test "a long stream stays in memory if its temporary file couldn't be private" {
  io.make_folders("/tmp")
  Fs.fixed_mode = 0o755
  var capture = Capture.new()
  capture.add(List.filled(5 << 20, u8(0)))
  expect capture.spool is none and capture.recent.size == 5 << 20
  expect io.list_names("/tmp").is_empty()
}

test "the line that the tail cuts stays in memory, as far as 2 MiB from the end" {
  io.make_folders("/tmp")
  (above, expected) = each((0, 0), (1, 1), (1 << 20, 1 << 20), (2 << 20, 1 << 20))
  var capture = Capture.new()
  capture.add("{"a".repeat(4 << 20)}\n{"b".repeat(above + tail_bytes)}")
  expect capture.spool is not none
  expect capture.uncut_tail() == "b".repeat(expected + tail_bytes).bytes
}
