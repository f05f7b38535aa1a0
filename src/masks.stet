// Replaces the parts of a line that differ between two runs with the same trouble.
import ./dates
import ./pids
import ./scanning { Span, is_inside_run }
import ./temp_names

// What's known about a run, which helps to tell those parts from the rest.
pub data Context {
  now: Moment,
  job_pid: Int? = none,
  temp_folder: Text? = none,  // $TMPDIR
}

// What a built-in mask finds, and the text that `mask` leaves in its place. Saved fingerprints and
// line hashes are made from these texts, so a change to one has old incidents announced again.
pub table Kind | text: Str {
  date         | "<date>"
  time         | "<time>"
  pid          | "<pid>"
  temp_name    | "<temp>"
}

pub data Found { kind: Kind, span: Span }

pub fn mask(printed: [u8], context: Context) -> List<u8> {
  line = with_narrow_gaps(printed)
  var masked = List<u8>(), at: Size = 0
  for found in find(line, context) {
    masked.extend(line[at..found.span.start])
    masked.extend(found.kind.text)
    at = found.span.end
  }

  masked.extend(line[at..])
  masked
}

// Returns the parts to mask in a line with narrow gaps, from left to right.
pub fn find(line: [u8], context: Context) -> List<Found> {
  var parts = List<Found>(), at: Size = 0, time_end: Size? = none
  while at < line.size {
    if kind_and_end(line, at, context, time_end) is some((kind, end)) {
      parts.push(Found { kind, span: Span { start: at, end } })
      if kind is :date | :time { time_end = dates.brackets_end(line, at, end) else end }
      at = end
    } else {
      at += 1
    }
  }

  parts
}

// Makes each run of spaces and tabs one space. Numbers are often padded, so the width of a gap can
// depend on what's masked.
pub fn with_narrow_gaps(line: [u8]) -> List<u8> {
  claim not result.has('\t')

  var narrow = List<u8>()
  for byte in line {
    if byte is not ' ' | '\t' {
      narrow.push(byte)
    } else if narrow.last() != ' ' {
      narrow.push(' ')
    }
  }

  narrow
}

// Returns what starts at `at` and where it ends, by the first mask that fits.
fn kind_and_end(line: [u8], at: Size, context: Context, last_time_end: Size?) -> (Kind, Size)? {
  if temp_names.random_suffix_end(line, at) is some(end) { return (:temp_name, end) }
  if is_inside_run(line, at) { return none }
  if temp_names.temp_name_end(line, at, context.temp_folder) is some(end) {
    return (:temp_name, end)
  }

  if dates.date_end(line, at) is some(end) { return (:date, end) }

  time_end = dates.lone_time_end(line, at)
    else dates.unix_time_end(line, at, context.now)
    else dates.elapsed_time_end(line, at)
  if time_end is some(end) { return (:time, end) }

  (:pid, try pids.pid_end(line, at, context.job_pid, last_time_end))
}
