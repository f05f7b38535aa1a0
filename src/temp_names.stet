// Finds the names of temporary files in a line of a job's output.
import ./dates

const usual_folders: List<Text> = ["/tmp", "/var/tmp", "/dev/shm"]
const opening_quotes: List<Text> = ["‘", "“", "„", "«", "»", "「"]

// Any other extension that's this long, or has a digit, may be random.
const long_extensions: List<Text> = [
  "7z", "backup", "bz2", "config", "jsonl", "lz4", "mp3", "mp4", "ndjson", "parquet", "pickle",
  "sha256", "socket", "sqlite", "sqlite3",
]

// mkstemp fills in this many letters and digits.
const random_suffix_bytes = 6

const digits = ascii_set("0123456789")
const name_bytes = ascii_set_where(c => c is 'a'..='z' | 'A'..='Z' | '0'..='9' | '_' | '-' | '.')
const random_bytes = ascii_set_where(c => c is 'a'..='z' | 'A'..='Z' | '0'..='9' | '_')
const plain_bytes = ascii_set_where(c => c is 'a'..='z' | '_' | '-')

// What a name is directly in. A namesake, such as /srv/app/tmp, often has lasting names too.
type Folder = temporary | namesake | other

// Returns the end of the temporary name that starts at `at`, if there is one. That's one part of a
// path, so the rest still tells "/tmp/x7Gq/users.csv" from "/tmp/x7Gq/orders.csv".
pub fn temp_name_end(line: [u8], at: Size, temp_folder: Str?) -> Size? {
  if at > 0 and name_bytes.has(line[at - 1]) { return none }
  word = line[at..line.skip(at, name_bytes)]
  if word.is_empty() or word == ".".bytes { return none }
  folder = folder_before(line[..at], temp_folder)
  if folder is :other and not word.contains("tmp") { return none }

  (name, end) = read_name(line, at)
  is_temporary = match folder {
    :temporary => part_after_tmp(name) is not none or not is_plain(name)
    :namesake => is_marked_temporary(name) or not (is_plain(name) or is_words(name))
    :other => is_marked_temporary(name)
  }

  if is_temporary and end > at { end } else { none }
}

// Returns the end of the random part that starts at `at`, in a copy that's written beside a file:
// sed's "sedGq7xPb" or rsync's ".users.csv.Gq7xPb". The rest of the name says which file that is.
pub fn random_suffix_end(line: [u8], at: Size) -> Size? {
  before = line[..at]
  is_seds = before.ends_with("/sed")
  if not is_seds and not before.ends_with(".") { return none }
  end = at + random_suffix_bytes
  part = try line.slice(at, end)
  if line.get(end) is some(next) and name_bytes.has(next) { return none }
  if is_random_suffix(part) and (is_seds or ends_in_hidden_name(before)) { end } else { none }
}

// A suffix that a person chose is a number, or a word in lower case.
fn is_random_suffix(part: [u8]) -> Bool {
  part.all(byte => byte.is_letter() or byte.is_digit())
    and part.any(byte => byte.is_letter())
    and (part.first() is some('A'..='Z') or not is_words(part))
}

// Whether text ends in a name such as ".users.csv.", at the start of a path or after a slash.
fn ends_in_hidden_name(text: [u8]) -> Bool {
  var start = text.size
  while start > 0 and name_bytes.has(text[start - 1]) { start -= 1 }
  starts_name = text.get(start - 1) is none | some('/' | '"' | '\'' | ' ')
  starts_name and text.size - start > 2 and text[start] == '.'
}

// Returns the name at `at` without its dates, which have their own mask, and where it ends.
fn read_name(line: [u8], at: Size) -> (List<u8>, Size) {
  var name = List<u8>(), end = at
  while line.get(end) is some(byte)
      and name_bytes.has(byte)
      and not line[end..].starts_with("...") {
    may_start_date = byte.is_digit() and not dates.is_inside_run(line, end)
    if may_start_date and dates.date_end(line, end) is some(after_date) {
      end = after_date
    } else {
      name.push(byte)
      end += 1
    }
  }

  (name, end)
}

fn folder_before(before: [u8], temp_folder: Str?) -> Folder {
  if not before.ends_with("/") { return :other }
  path = without_last_slashes(before)
  var leads = usual_folders.filter_map(usual => path.strip_suffix(usual))
  own = without_last_slashes(temp_folder else "")
  if not own.is_empty() and path.strip_suffix(own) is some(lead) { leads.push(lead) }

  if leads.is_empty() {
    :other
  } else if leads.all(ends_inside_path) {
    :namesake
  } else {
    :temporary
  }
}

// Shortens /tmp/, /tmp// and /tmp/./ to /tmp.
fn without_last_slashes(folder: [u8]) -> [u8] {
  var path = folder
  while (path.strip_suffix("/") else path.strip_suffix("/.")) is some(shorter) { path = shorter }
  path
}

fn ends_inside_path(text: [u8]) -> Bool {
  last = text.last() else return false
  if last >= 0x80 {
    return not opening_quotes.any(quote => text.ends_with(quote))
  }

  name_bytes.has(last) or last is '~' | '}'
}

// Whether a name is temporary in any folder: mktemp's "tmp.Gq7xPb2LwA", Python's "tmpk3_9xw1z", or
// a copy that's being written, as in "data.4711.tmp" and "data.tmp.4711". A table's name such as
// "tmp_invoice" or "tmp.customers" isn't, unless it has just the ten letters that mktemp uses.
fn is_marked_temporary(name: [u8]) -> Bool {
  if (name.ends_with(".tmp") or name.contains(".tmp.")) and not is_plain(name) { return true }
  part = part_after_tmp(name) else return false
  is_set_apart = name[3] is '.' | '_'
  part.size == 10 or not (is_set_apart and is_words(part))
}

// Returns what follows "tmp." or "tmp", if it's as long as mktemp or Python would make it.
fn part_after_tmp(name: [u8]) -> [u8]? {
  if name.strip_prefix("tmp.") is some(rest) {
    part = rest[..rest.skip(0, random_bytes)]
    return if part.size >= 6 { part } else { none }
  }

  rest = try name.strip_prefix("tmp")
  if rest.skip(0, random_bytes) == 8 { rest[..8] } else { none }
}

// Whether a person seems to have chosen a file's name: words, and then the usual extensions.
fn is_plain(name: [u8]) -> Bool {
  (stem, some(extensions)) = name.cut('.') else return false
  is_words(stem) and extensions.split('.').all(is_extension)
}

// Lower-case words, which may start with a capital and end in one or two digits, as "Shard_12"
// does.
fn is_words(text: [u8]) -> Bool {
  words_end = text.skip(if text.first() is some('A'..='Z') { 1 } else { 0 }, plain_bytes)
  max_digits = if words_end == 0 { 0 } else { 2 }
  text.skip(words_end, digits) == text.size and text.size - words_end <= max_digits
}

fn is_extension(part: [u8]) -> Bool {
  (part.size <= 4 and part.skip(0, plain_bytes) == part.size)
    or long_extensions.any(known => known.bytes == part)
}
