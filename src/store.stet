// Keeps one job's history in a file, which exists only while there's something to remember.
import codec
import io
import json
import sha256
import ./folders
import ./history { History }

pub type Store { folder: Path, key: Text }

// The history can't be locked, read or saved.
pub data Unusable { reason: Text }

// How long a run waits for another run of the same job, before it does without the history.
const lock_wait = 30s

// A larger file counts as damaged, since reading it could use up the memory. This is room for
// hundreds of thousands of open incidents.
const max_file_bytes = 256 << 20

// A file's name is a hash, since a job's name can be any length, and may have a password in it.
pub fn Store.new(take folder: Path, job_name: Str) -> Store {
  Store { folder, key: codec.hex(sha256.sha256(job_name)[..16]) }
}

fn Store.file(self) -> Path { "{@folder}/{@key}.history" }

pub fn Store.damaged_file(self) -> Path { "{@folder}/{@key}.damaged" }

fn unusable(e: io.Error) -> Unusable { Unusable { reason: "{e}" } }

pub fn Store.exists(self) -> Bool {
  io.exists(@file()) catch e { fail unusable(e) }
}

pub fn Store.lock(self) -> io.Lock {
  folders.prepare(@folder) catch e { fail unusable(e) }
  io.lock("{@folder}/{@key}.lock", lock_wait) catch e { fail unusable(e) }
}

// Returns none if the file is damaged.
pub fn Store.load(self) -> History? {
  claim if succeeds and result is some(history) { history.has_room_to_count() }

  saved = io.read(@file(), max_file_bytes) catch e {
    if e.reason is :missing { return History.new() }
    if e.reason is :too_large { return none }
    fail unusable(e)
  }

  decode(saved)
}

// Moves a damaged file out of the way, where it can still be looked at.
pub fn Store.set_aside(self) {
  io.rename(@file(), @damaged_file()) catch e { fail unusable(e) }
}

pub fn Store.save(self, history: History) {
  // This history is written, or else it has nothing to remember and the file is removed.
  claim if succeeds {
    (history.outage is none and history.unsent.is_empty() and io.remove(@file()) returned _)
      or io.save_private(@file(), encode(history)) returned _
  }

  // It's only written as a private file, on a disk that has just kept one private.
  claim before io.save_private(_, _) { folders.keeps_files_private(@folder) returned true }
  claim never uses files except [io.save_private, io.remove, folders.keeps_files_private]

  if history.outage is none and history.unsent.is_empty() {
    io.remove(@file()) catch e { fail unusable(e) }
  } else {
    is_private = folders.keeps_files_private(@folder) catch e { fail unusable(e) }
    if not is_private {
      fail Unusable { reason: "its disk ignores modes, so other users could read it" }
    }

    io.save_private(@file(), encode(history)) catch e { fail unusable(e) }
  }
}

// A file is a checksum line and then JSON. The checksum catches damage that would still parse,
// such as a changed count or date.
fn encode(history: History) -> Text {
  body = "{json.encode(history)}\n"
  "{checksum(body)}\n{body}"
}

fn decode(saved: [u8]) -> History? {
  (first_line, some(body)) = saved.cut('\n') else return none
  if first_line != checksum(body).bytes { return none }
  history = json.decode_saved<History>(body) catch _ { return none }
  if history.has_room_to_count() { history } else { none }
}

fn checksum(body: [u8]) -> Text { codec.hex(sha256.sha256(body)) }
