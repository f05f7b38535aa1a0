// Reads a file's name in a line of a job's output. src/temp_names.stet judges it.
//
// An "addition" is what people add to a name that they've chosen: a date, a *, an @ or a letter
// that isn't ASCII. A name goes on past a date. Any other addition cuts it in two, so that
// "db1@example.com.sql" is read as "db1", and then as "example.com.sql".
import unicode
import ./dates
import ./scanning { is_inside_run }

pub const name_bytes =
  ascii_set_where(c => c is 'a'..='z' | 'A'..='Z' | '0'..='9' | '_' | '-' | '.')

// Any other extension that's this long, or has a digit, may be random.
const long_extensions: List<Text> = [
  "7z", "backup", "bz2", "config", "jsonl", "lz4", "mp3", "mp4", "ndjson", "parquet", "pickle",
  "sha256", "socket", "sqlite", "sqlite3",
]

// A plain name's words and its short extensions are made of these.
pub const plain_bytes = ascii_set_where(c => c is 'a'..='z' | '_' | '-')

pub fn is_extension(part: [u8]) -> Bool {
  (part.size <= 4 and part.skip(0, plain_bytes) == part.size)
    or long_extensions.any(known => known.bytes == part)
}

// If a name starts at `at`, returns its first word. That's far cheaper than reading the name, which
// may go on past a date's spaces and colons. A name may start with a #.
pub fn first_word(line: [u8], at: Size) -> [u8]? {
  if at > 0 and name_bytes.has(line[at - 1]) { return none }
  word = line[at..line.skip(skip_hash(line, at), name_bytes)]
  if word is [] | ['.'] | ['#'] or word.starts_with("...") { none } else { word }
}

fn skip_hash(line: [u8], at: Size) -> Size {
  if line.get(at) == '#' { at + 1 } else { at }
}

pub type Name {
  line: [u8],
  start: Size,
  pub readonly end: Size,
  pieces: List<[u8]>,  // There's a date between each of these and the next.
}

pub fn Name.read(line: [u8], at: Size) -> Name {
  (pieces, end) = read_pieces(line, skip_hash(line, at))
  Name { line, start: at, end, pieces }
}

fn read_pieces(line: [u8], at: Size) -> (List<[u8]>, Size) {
  var pieces = List<[u8]>(), start = at, end = at
  while line.get(end) is some(byte)
      and name_bytes.has(byte)
      and not line[end..].starts_with("...") {
    may_start_date = byte.is_digit() and not is_inside_run(line, end)
    if may_start_date and dates.date_end(line, end) is some(after_date) {
      pieces.push(line[start..end])
      (start, end) = (after_date, after_date)
    } else {
      end += 1
    }
  }

  pieces.push(line[start..end])
  (pieces, end)
}

pub fn Name.as_printed(self) -> [u8] { @line[@start..@end] }

// Returns the name with nothing gone but its dates and any #. So "db1-2027-01-06.sql" is
// "db1-.sql".
pub fn Name.undated(self) -> List<u8> { @pieces.join("") }

// Returns the name as it would be if nobody had added to it. So "db1-2027-01-06.sql" is "db1.sql".
// "db1-*.sql" is "db1", and its ".sql" is the `cut_off_extension`.
pub fn Name.without_additions(self) -> List<u8> {
  text = join_without_dates(@pieces)
  concat([@cut_off_word(text), @before_addition(text)])
}

// A date takes along the - or _ that sets it apart. That's before it, unless it starts the name.
fn join_without_dates(pieces: [[u8]]) -> List<u8> {
  var text = copy pieces[0]
  for piece in pieces[1..] {
    after_date = without_zone(piece)
    if text.is_empty() {
      text.extend(after_date.strip_prefix("-") else after_date.strip_prefix("_") else after_date)
    } else {
      text.truncate(without_last_separator(text).size)
      text.extend(after_date)
    }
  }

  text
}

// The Z of 20270106T060611Z is part of the date too, though the date's mask leaves it.
fn without_zone(after_date: [u8]) -> [u8] {
  if after_date is ['Z'] | ['Z', '.' | '-' | '_', ..] { after_date[1..] } else { after_date }
}

fn without_last_separator(text: [u8]) -> [u8] {
  text.strip_suffix("-") else text.strip_suffix("_") else text
}

// Of "café1.csv.tmp", the part after the addition is "1.csv.tmp", which no longer starts with a
// word. It only matters that there was one, so this returns a stand-in for it, or else "".
fn Name.cut_off_word(self, text: [u8]) -> Str {
  is_cut_off = text.first() is some('0'..='9' | '.') and ends_in_addition(@line[..@start])
  if is_cut_off { "a" } else { "" }
}

// Returns `text` without the end that belongs to an addition after it. That's the - or _ that sets
// the addition apart, and the "e" of an "é" whose accent is a character of its own.
fn Name.before_addition(self, text: [u8]) -> [u8] {
  if addition_end(@line, @end) is none { return text }
  has_accented_letter = is_accent(@line, @end) and not text.is_empty()
  without_last_separator(if has_accented_letter { text[..text.size - 1] } else { text })
}

// Returns the usual extension, with its dot, that comes after all the additions that follow the
// name, as ".sql" does in "db1@example.com.sql". It's empty if there's none.
pub fn Name.cut_off_extension(self) -> List<u8> {
  var rest = List<u8>(), end = @end
  while addition_end(@line, end) is some(start) {
    (pieces, after_pieces) = read_pieces(@line, start)
    rest.extend(pieces.join(""))
    end = after_pieces
  }

  // A full stop may end the sentence.
  extension = (rest.strip_suffix(".") else rest).cut_last('.').1 else return []
  if is_extension(extension) { concat([".", extension]) } else { [] }
}

// Finds a *, an @ or a letter that isn't ASCII. No random name has one.
fn addition_end(line: [u8], at: Size) -> Size? {
  byte = try line.get(at)
  if byte < 0x80 {
    return if byte is '*' | '@' { at + 1 } else { none }
  }

  (char, size) = line.decode_char(at) else (Char(byte), 1)  // It may be Latin-1.
  if unicode.is_letter(char) or is_accent(line, at) { at + size } else { none }
}

// Whether there's an accent at `at`, written apart from the letter before it.
fn is_accent(line: [u8], at: Size) -> Bool {
  line.decode_char(at) is some((char, _)) and unicode.category(char) is :nonspacing_mark
}

fn ends_in_addition(text: [u8]) -> Bool {
  start = text.find_last_where(byte => byte is not 0x80..=0xbf) else return false
  addition_end(text, start) == text.size
}

// Whether text ends in a name such as ".users.csv.", at the start of a path or after a slash.
pub fn ends_in_hidden_name(text: [u8]) -> Bool {
  var start = text.size
  while start > 0 and name_bytes.has(text[start - 1]) { start -= 1 }
  starts_name = text.get(start - 1) is none | some('/' | '"' | '\'' | ' ')
  starts_name and text.size - start > 2 and text[start] == '.'
}
