// Holds all that a job wrote to one stream. The end is in memory, and the earlier part of a long
// stream is in a temporary file that has no name, so a chatty job can't use up the memory.
import file_changes
import io
import settings
import ./folders

// This much of the end is always in memory.
pub const tail_bytes = 1 << 20

pub type Capture {
  spool: io.File? = none,
  spooled_bytes: Size = 0,  // A failed write may leave more than this in the file.
  has_spool_failed: Bool = false,
  recent: List<u8> = [],
}

pub fn Capture.new(take start: List<u8> = []) -> Capture { Capture { recent: start } }

pub fn Capture.tail(self) -> [u8] { @recent.last_items(tail_bytes) }

// Returns the tail with the start of the line that it cuts, or as much of that as fits in another
// `tail_bytes`.
pub fn Capture.uncut_tail(self) -> [u8] {
  longest = @recent.last_items(2 * tail_bytes)
  newline = longest[..longest.size - @tail().size].find_last('\n') else -1
  longest[newline + 1..]
}

pub fn Capture.add(edit self, chunk: [u8]) {
  @recent.extend(chunk)
  if @recent.size < 4 * tail_bytes or @has_spool_failed { return }

  // A full disk may be just what the job is complaining of, so the rest then stays in memory.
  @spool_all_but_tail() catch _ { @has_spool_failed = true }
}

pub fn Capture.each_chunk(self, handle: fn([u8]) fails io.Error) {
  if @spool is some(file) { file.read_with(max_bytes: @spooled_bytes, f: handle) }
  handle(@recent)
}

fn Capture.spool_all_but_tail(edit self) {
  if @spool is none {
    folder = settings.path("TMPDIR") else "/tmp"
    if not folders.keeps_files_private(folder) { fail io.error(folder, :denied) }
    @spool = file_changes.create_unnamed(folder)
  }

  file = @spool else panic("it was just created")
  count = @recent.size - @uncut_tail().size
  file.write_at(@spooled_bytes, @recent[..count])
  @spooled_bytes += count
  @recent.remove_range(0, count)
}
