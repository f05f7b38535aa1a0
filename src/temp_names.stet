// Decides which names in a line of a job's output are temporary. src/names.stet reads a name, and
// src/temp_folders.stet says what it's in. A name is masked:
// - in a temporary folder, such as /tmp, unless it's as plain as "users.csv" and doesn't start as
//   mktemp's or Python's names do
// - in a namesake, such as /srv/app/tmp, unless it's plain or a bare word, such as "cache"
// - in any folder, if it's marked as temporary, as "tmp.Gq7xPb2LwA" and "data.812.tmp" are
//
// MySQL's tables have a rule of their own, and so do the copies that sed and rsync write.
import ./names { Name, is_extension, name_bytes, plain_bytes }
import ./scanning { digits }
import ./temp_folders { Folder }

// mkstemp fills in this many letters and digits.
const random_suffix_bytes = 6

const random_bytes = ascii_set_where(c => c is 'a'..='z' | 'A'..='Z' | '0'..='9' | '_')

// Returns the end of the temporary name that starts at `at`, if there is one. That's one part of a
// path, so the rest still tells "/tmp/x7Gq/users.csv" from "/tmp/x7Gq/orders.csv".
pub fn temp_name_end(line: [u8], at: Size, temp_folder: Str?) -> Size? {
  word = try names.first_word(line, at)
  folder = temp_folders.folder_before(line[..at], temp_folder)

  // Most words on a line stop here, before they're read as names.
  if folder is :other and not word.contains("tmp") { return none }

  name = Name.read(line, at)
  if is_temporary(name, folder) { name.end } else { none }
}

// A name has to look temporary both with its additions and without them, since a wrong mask would
// silence another file's failure, and either spelling alone can make a chosen name look random:
// - "/tmp/db1-2027-01-06.sql" only looks plain once its "-" is gone too, as "db1.sql".
// - "tmpl_header_2027-01-06.html" would then be "tmp" and eight characters, as Python's names are.
fn is_temporary(name: Name, folder: Folder) -> Bool {
  if name.as_printed().starts_with("#") { return is_mysql_table(name, folder) }
  looks_temporary(name.undated(), folder) and looks_temporary(as_chosen(name, folder), folder)
}

fn looks_temporary(spelling: [u8], folder: Folder) -> Bool {
  match folder {
    :temporary => part_after_tmp(spelling) is not none or not is_plain(spelling)
    :namesake => is_marked_temporary(spelling) or not (is_plain(spelling) or is_words(spelling))
    :other => is_marked_temporary(spelling)
  }
}

// In a temporary folder or a namesake, a name may need its extension to be kept. So there it gets
// back one that an addition has cut off.
fn as_chosen(name: Name, folder: Folder) -> List<u8> {
  var spelling = name.without_additions()
  if folder is not :other { spelling.extend(name.cut_off_extension()) }
  spelling
}

// As in "/tmp/#sql_4f2_0.MYI". A plain name is likelier to be an editor's copy, such as
// "#sql_notes.txt#".
fn is_mysql_table(name: Name, folder: Folder) -> Bool {
  folder is not :other
    and name.as_printed().strip_prefix("#sql") is some(['_' | '-' | '0'..='9' | 'a'..='f', ..])
    and not is_plain(name.undated())
}

// Returns the end of the random part that starts at `at`, in a copy that's written beside a file:
// sed's "sedGq7xPb" or rsync's ".users.csv.Gq7xPb". The rest of the name says which file that is.
pub fn random_suffix_end(line: [u8], at: Size) -> Size? {
  before = line[..at]
  is_seds = before.ends_with("/sed")
  if not is_seds and not before.ends_with(".") { return none }
  end = at + random_suffix_bytes
  part = try line.slice(at, end)
  if line.get(end) is some(next) and name_bytes.has(next) { return none }
  if is_random_suffix(part) and (is_seds or names.ends_in_hidden_name(before)) { end } else { none }
}

// A suffix that a person chose is a number, or a word in lower case.
fn is_random_suffix(part: [u8]) -> Bool {
  part.all(byte => byte.is_letter() or byte.is_digit())
    and part.any(byte => byte.is_letter())
    and (part.first() is some('A'..='Z') or not is_words(part))
}

// Whether a name is temporary in any folder: mktemp's "tmp.Gq7xPb2LwA", Python's "tmpk3_9xw1z", or
// a copy that's being written, as in "data.4711.tmp" and "data.tmp.4711". A table's name such as
// "tmp_invoice" or "tmp.customers" isn't, unless it has just the ten letters that mktemp uses.
fn is_marked_temporary(name: [u8]) -> Bool {
  is_copy = name.ends_with(".tmp") or name.contains(".tmp.")
  if is_copy and not is_plain(name) and not has_tmp_among_words(name) { return true }
  part = part_after_tmp(name) else return false
  is_set_apart = name[3] is '.' | '_'
  part.size == 10 or not (is_set_apart and is_words(part))
}

// As in "analytics.tmp.customers" and "db1.tmp.example.com", which have no random part.
fn has_tmp_among_words(name: [u8]) -> Bool {
  (lead, some(rest)) = name.cut_bytes(".tmp.") else return false
  not lead.is_empty()
    and lead.split('.').all(part => is_words(part) or is_extension(part))
    and not rest.is_empty()
    and rest.all(byte => plain_bytes.has(byte) or byte == '.')
}

// Returns what follows "tmp." or "tmp", if it's as long as mktemp or Python would make it.
fn part_after_tmp(name: [u8]) -> [u8]? {
  if name.strip_prefix("tmp.") is some(rest) {
    part = rest[..rest.skip(0, random_bytes)]
    return if part.size >= 6 { part } else { none }
  }

  rest = try name.strip_prefix("tmp")
  if rest.skip(0, random_bytes) == 8 { rest[..8] } else { none }
}

// Whether a person seems to have chosen a file's name: words, and then the usual extensions.
fn is_plain(name: [u8]) -> Bool {
  (stem, some(extensions)) = name.cut('.') else return false
  is_words(stem) and extensions.split('.').all(is_extension)
}

// Lower-case words, which may start with a capital and end in one or two digits, as "Shard_12"
// does.
fn is_words(text: [u8]) -> Bool {
  words_end = text.skip(if text.first() is some('A'..='Z') { 1 } else { 0 }, plain_bytes)
  max_digits = if words_end == 0 { 0 } else { 2 }
  text.skip(words_end, digits) == text.size and text.size - words_end <= max_digits
}
