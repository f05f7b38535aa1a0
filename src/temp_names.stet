// Finds the names of temporary files in a line of a job's output.
import unicode
import ./dates
import ./scanning { digits, is_inside_run }

const usual_folders: List<Text> = ["/tmp", "/var/tmp", "/dev/shm"]
const opening_quotes: List<Text> = ["‘", "“", "„", "«", "»", "「"]

// Any other extension that's this long, or has a digit, may be random.
const long_extensions: List<Text> = [
  "7z", "backup", "bz2", "config", "jsonl", "lz4", "mp3", "mp4", "ndjson", "parquet", "pickle",
  "sha256", "socket", "sqlite", "sqlite3",
]

// mkstemp fills in this many letters and digits.
const random_suffix_bytes = 6

const name_bytes = ascii_set_where(c => c is 'a'..='z' | 'A'..='Z' | '0'..='9' | '_' | '-' | '.')
const random_bytes = ascii_set_where(c => c is 'a'..='z' | 'A'..='Z' | '0'..='9' | '_')
const plain_bytes = ascii_set_where(c => c is 'a'..='z' | '_' | '-')

// What a name is directly in. A namesake, such as /srv/app/tmp, often has lasting names too.
type Folder = temporary | namesake | other

// Returns the end of the temporary name that starts at `at`, if there is one. That's one part of a
// path, so the rest still tells "/tmp/x7Gq/users.csv" from "/tmp/x7Gq/orders.csv".
pub fn temp_name_end(line: [u8], at: Size, temp_folder: Str?) -> Size? {
  if at > 0 and name_bytes.has(line[at - 1]) { return none }
  if mysql_table_end(line, at, temp_folder) is some(end) { return end }
  word = line[at..line.skip(at, name_bytes)]
  if word.is_empty() or word == ".".bytes { return none }
  folder = folder_before(line[..at], temp_folder)
  if folder is :other and not word.contains("tmp") { return none }

  (pieces, end) = read_name(line, at)
  is_masked = end > at
    and is_temporary(pieces.join(""), folder)
    and is_temporary(without_additions(line, at, folder), folder)
  if is_masked { end } else { none }
}

fn is_temporary(name: [u8], folder: Folder) -> Bool {
  match folder {
    :temporary => part_after_tmp(name) is not none or not is_plain(name)
    :namesake => is_marked_temporary(name) or not (is_plain(name) or is_words(name))
    :other => is_marked_temporary(name)
  }
}

// Finds one of MySQL's temporary tables, as in "/tmp/#sql_4f2_0.MYI". A plain name is likelier to
// be an editor's copy, such as "#sql_notes.txt#".
fn mysql_table_end(line: [u8], at: Size, temp_folder: Str?) -> Size? {
  next = try (try line[at..].strip_prefix("#sql")).first()
  if next is not '_' | '-' | '0'..='9' | 'a'..='f' { return none }
  if folder_before(line[..at], temp_folder) is :other { return none }
  (pieces, end) = read_name(line, at + 1)
  if is_plain(pieces.join("")) { none } else { end }
}

// Returns the end of the random part that starts at `at`, in a copy that's written beside a file:
// sed's "sedGq7xPb" or rsync's ".users.csv.Gq7xPb". The rest of the name says which file that is.
pub fn random_suffix_end(line: [u8], at: Size) -> Size? {
  before = line[..at]
  is_seds = before.ends_with("/sed")
  if not is_seds and not before.ends_with(".") { return none }
  end = at + random_suffix_bytes
  part = try line.slice(at, end)
  if line.get(end) is some(next) and name_bytes.has(next) { return none }
  if is_random_suffix(part) and (is_seds or ends_in_hidden_name(before)) { end } else { none }
}

// A suffix that a person chose is a number, or a word in lower case.
fn is_random_suffix(part: [u8]) -> Bool {
  part.all(byte => byte.is_letter() or byte.is_digit())
    and part.any(byte => byte.is_letter())
    and (part.first() is some('A'..='Z') or not is_words(part))
}

// Whether text ends in a name such as ".users.csv.", at the start of a path or after a slash.
fn ends_in_hidden_name(text: [u8]) -> Bool {
  var start = text.size
  while start > 0 and name_bytes.has(text[start - 1]) { start -= 1 }
  starts_name = text.get(start - 1) is none | some('/' | '"' | '\'' | ' ')
  starts_name and text.size - start > 2 and text[start] == '.'
}

// Returns the pieces of the name at `at`, and where it ends. Between them are its dates, which have
// their own mask.
fn read_name(line: [u8], at: Size) -> (List<[u8]>, Size) {
  var pieces = List<[u8]>(), start = at, end = at
  while line.get(end) is some(byte)
      and name_bytes.has(byte)
      and not line[end..].starts_with("...") {
    may_start_date = byte.is_digit() and not is_inside_run(line, end)
    if may_start_date and dates.date_end(line, end) is some(after_date) {
      pieces.push(line[start..end])
      (start, end) = (after_date, after_date)
    } else {
      end += 1
    }
  }

  pieces.push(line[start..end])
  (pieces, end)
}

// Returns the name at `at` as it would be if nobody had added a date, a *, an @ or an accented
// letter to it. So "db1-2027-01-06.sql", "db1-*.sql" and "db1@example.com.sql" are all "db1.sql".
fn without_additions(line: [u8], at: Size, folder: Folder) -> List<u8> {
  (pieces, end) = read_name(line, at)
  var name = copy pieces[0]
  for after_date in pieces[1..] {
    // The mask leaves the Z of 20270106T060611Z.
    has_zone = after_date is ['Z'] | ['Z', '.' | '-' | '_', ..]
    piece = if has_zone { after_date[1..] } else { after_date }
    if name.is_empty() {
      name.extend(piece.strip_prefix("-") else piece.strip_prefix("_") else piece)
    } else {
      drop_separator(edit name)
      name.extend(piece)
    }
  }

  // In "café1.csv.tmp" and "café.tmp.orders", a word comes first. Any letter can stand for it.
  follows_word = name.first() is some('0'..='9' | '.') and ends_in_addition(line[..at])
  if follows_word { name.insert(0, 'a') }

  if addition_end(line, end) is none { return name }
  if is_accent(line, end) { _ = name.pop() }
  drop_separator(edit name)
  if folder is not :other and extension_after(line, end) is some(extension) {
    name.extend(concat([".", extension]))
  }

  name
}

fn drop_separator(edit name: List<u8>) {
  if name.last() is some('-' | '_') { _ = name.pop() }
}

// Returns the usual extension that a name ends in, if it goes on past additions from `at`.
fn extension_after(line: [u8], at: Size) -> List<u8>? {
  var rest = List<u8>(), end = at
  while addition_end(line, end) is some(start) {
    (pieces, after_name) = read_name(line, start)
    rest.extend(pieces.join(""))
    end = after_name
  }

  // A full stop may end the sentence.
  extension = try (rest.strip_suffix(".") else rest).cut_last('.').1
  if is_extension(extension) { copy extension } else { none }
}

// Finds a *, an @ or a letter that isn't ASCII. No random name has one.
fn addition_end(line: [u8], at: Size) -> Size? {
  byte = try line.get(at)
  if byte < 0x80 {
    return if byte is '*' | '@' { at + 1 } else { none }
  }

  (char, size) = line.decode_char(at) else (Char(byte), 1)  // It may be Latin-1.
  if unicode.is_letter(char) or is_accent(line, at) { at + size } else { none }
}

// Whether there's an accent at `at`, written apart from the letter before it.
fn is_accent(line: [u8], at: Size) -> Bool {
  line.decode_char(at) is some((char, _)) and unicode.category(char) is :nonspacing_mark
}

fn ends_in_addition(text: [u8]) -> Bool {
  start = text.find_last_where(byte => byte is not 0x80..=0xbf) else return false
  addition_end(text, start) == text.size
}

fn folder_before(before: [u8], temp_folder: Str?) -> Folder {
  if not before.ends_with("/") { return :other }
  path = without_last_slashes(before)
  var leads = usual_folders.filter_map(usual => path.strip_suffix(usual))
  own = without_last_slashes(temp_folder else "")
  if not own.is_empty() and path.strip_suffix(own) is some(lead) { leads.push(lead) }

  if leads.is_empty() {
    :other
  } else if leads.all(ends_inside_path) {
    :namesake
  } else {
    :temporary
  }
}

// Shortens /tmp/, /tmp// and /tmp/./ to /tmp.
fn without_last_slashes(folder: [u8]) -> [u8] {
  var path = folder
  while (path.strip_suffix("/") else path.strip_suffix("/.")) is some(shorter) { path = shorter }
  path
}

fn ends_inside_path(text: [u8]) -> Bool {
  last = text.last() else return false
  if last >= 0x80 {
    return not opening_quotes.any(quote => text.ends_with(quote))
  }

  name_bytes.has(last) or last is '~' | '}'
}

// Whether a name is temporary in any folder: mktemp's "tmp.Gq7xPb2LwA", Python's "tmpk3_9xw1z", or
// a copy that's being written, as in "data.4711.tmp" and "data.tmp.4711". A table's name such as
// "tmp_invoice" or "tmp.customers" isn't, unless it has just the ten letters that mktemp uses.
fn is_marked_temporary(name: [u8]) -> Bool {
  is_copy = name.ends_with(".tmp") or name.contains(".tmp.")
  if is_copy and not is_plain(name) and not has_tmp_among_words(name) { return true }
  part = part_after_tmp(name) else return false
  is_set_apart = name[3] is '.' | '_'
  part.size == 10 or not (is_set_apart and is_words(part))
}

// As in "analytics.tmp.customers" and "db1.tmp.example.com", which have no random part.
fn has_tmp_among_words(name: [u8]) -> Bool {
  (lead, some(rest)) = name.cut_bytes(".tmp.") else return false
  not lead.is_empty()
    and lead.split('.').all(part => is_words(part) or is_extension(part))
    and not rest.is_empty()
    and rest.all(byte => plain_bytes.has(byte) or byte == '.')
}

// Returns what follows "tmp." or "tmp", if it's as long as mktemp or Python would make it.
fn part_after_tmp(name: [u8]) -> [u8]? {
  if name.strip_prefix("tmp.") is some(rest) {
    part = rest[..rest.skip(0, random_bytes)]
    return if part.size >= 6 { part } else { none }
  }

  rest = try name.strip_prefix("tmp")
  if rest.skip(0, random_bytes) == 8 { rest[..8] } else { none }
}

// Whether a person seems to have chosen a file's name: words, and then the usual extensions.
fn is_plain(name: [u8]) -> Bool {
  (stem, some(extensions)) = name.cut('.') else return false
  is_words(stem) and extensions.split('.').all(is_extension)
}

// Lower-case words, which may start with a capital and end in one or two digits, as "Shard_12"
// does.
fn is_words(text: [u8]) -> Bool {
  words_end = text.skip(if text.first() is some('A'..='Z') { 1 } else { 0 }, plain_bytes)
  max_digits = if words_end == 0 { 0 } else { 2 }
  text.skip(words_end, digits) == text.size and text.size - words_end <= max_digits
}

fn is_extension(part: [u8]) -> Bool {
  (part.size <= 4 and part.skip(0, plain_bytes) == part.size)
    or long_extensions.any(known => known.bytes == part)
}
