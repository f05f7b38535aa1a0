// Finds dates and times in a line of a job's output. Each function takes a position in the line,
// and returns where the thing that starts there ends, or none if there isn't one.
import ./scanning { digits, is_inside_run }

// In a shape, these letters stand for a field:
//
//   Y  a year, 1900 to 2099     y  any two digits
//   M  a month, 01 to 12        n  a month, with one digit or two
//   N  a month's name           C  a month's name, which may be in capitals
//   D  a day, 01 to 31          d  a day, with one digit or two
//   W  a weekday's name         o  a day, which may end as 1st and 6th do
//   H  an hour, 00 to 23        h  an hour, with one digit or two
//   m  minutes or seconds       f  milliseconds, 000 to 999
//   p  AM or PM                 u  a unit: h, m or s
//   z  a time zone's name       #  a run of digits
//
// The first shape of a list that fits is used, so longer ones come first.
const weekday_shapes: List<Text> = ["W, ", "W "]

const date_shapes: List<Text> = [
  "Y-n-d", "Y/n/d", "Y.M.D", "Y_M_D", "YMDHmmf", "YMDHmm", "YMDHm", "YMD",
  "d/d/Y", "d-d-Y", "D.M.Y", "D/D/y",
  "o N Y", "d/N/Y", "d-C-Y", "D-C-y", "Y-C-D", "N o, Y", "N o Y", "N o", "o N",
]

const time_shapes: List<Text> = ["h:m:m.#", "h:m:m,#", "h:m:m", "h:m p", "h:mp", "H:m"]
const date_time_separators: List<Text> = ["T", " at ", ", ", " ", "_", "-", ":", `\:`]

// A time in a file's name has no colons, so it only counts after a date and one of these.
const file_name_separators: List<Text> = ["T", "_", "-", "."]
const file_name_time_shapes: List<Text> = ["Hmm", "H-m-m", "H_m_m", "H.m.m", "Humumu", "Humu"]
const file_name_fraction_shapes: List<Text> = [".#Z", "_#Z", "-#Z"]

// These could be other numbers, so they count after fewer separators.
const doubtful_time_shapes: List<Text> = [" H-m-m", "THm", "_Hm", "-Hm", "_H-m", "-H-m"]

const zone_shapes: List<Text> = ["Z", " z", "+H:m", "-H:m", "+Hm", "-Hm", " +Hm", " -Hm"]

// tar puts a backslash before each colon in a name that it prints.
const escaped_time_shapes: List<Text> = time_shapes.map(shape => shape.replace(":", `\:`))
const escaped_zone_shapes: List<Text> = zone_shapes.map(shape => shape.replace(":", `\:`))

const months =
  "January February March April May June July August September October November December"

const weekdays = "Monday Tuesday Wednesday Thursday Friday Saturday Sunday"
const zones = "UTC GMT BST WET WEST CET CEST EET EEST EST EDT CST CDT MST MDT PST PDT AEST AEDT"

const letters = ascii_set_where(c => c is 'a'..='z' | 'A'..='Z')

// Finds a date, with the weekday before it and the time after it if it has them.
pub fn date_end(line: [u8], at: Size) -> Size? {
  if is_stray_number_before_month(line, at) { return none }
  end = try first_shape_end(line, skip_shape(line, at, weekday_shapes), date_shapes)
  if first_shape_end(line, end, date_time_separators) is some(start)
      and (time_end(line, start) else escaped_time_end(line, start)) is some(after_time) {
    // date(1) puts the year last. After a date in digits, such a number is something else.
    if line[at].is_digit() { return after_time }
    return shape_end(line, after_time, " Y") else after_time
  }

  file_name_time_end(line, end) else skip_shape(line, end, doubtful_time_shapes)
}

// Finds the time that follows a date in a file's name, as in npm's 2027-01-06T06_06_11_123Z.
fn file_name_time_end(line: [u8], at: Size) -> Size? {
  start = try first_shape_end(line, at, file_name_separators)
  end = try first_shape_end(line, start, file_name_time_shapes)
  first_shape_end(line, end, file_name_fraction_shapes) else compact_fraction_end(line, at) else end
}

// Finds a time with its fraction, as in 20270106T060611.123. What follows another separator than T
// may number the parts of an archive, and .7z is an extension.
fn compact_fraction_end(line: [u8], at: Size) -> Size? {
  end = try shape_end(line, at, "THmm.#")
  if run_end(line, end, letters) is none { end } else { none }
}

// Whether the number at `at` only looks like a day, as in "db01 May be down" and
// "error 12 Jan 6 06:06".
fn is_stray_number_before_month(line: [u8], at: Size) -> Bool {
  end = shape_end(line, at, "o N") else return false
  has_own_day = first_shape_end(line, end, [" o h:m", " o, Y", " o Y"]) is not none
  has_own_day or ends_in_word(line[..at])
}

// Finds a time of day that stands without a date.
pub fn lone_time_end(line: [u8], at: Size) -> Size? {
  end = try time_end(line, at)

  // These look like times: main.c:12:34, 10.0.0.12:22 and the start of 00:11:22:33:44:55.
  follows_other_fields = line.get(at - 1) is some(':' | '.')
  has_more_fields = line[end..] is [':', next, _, ':', ..] and next != ' '
  if follows_other_fields or has_more_fields { return none }

  // So does a host with its port, as in web01:22 and mail-01:25, but that has no third field.
  name = line[..at].strip_suffix("-") else line[..at].strip_suffix("_") else line[..at]
  if ends_in_word(name) and shape_end(line, at, "H:m:m") is none { none } else { end }
}

// Whether text ends in a digit or a letter, other than the one that closes a terminal's color code.
fn ends_in_word(text: [u8]) -> Bool {
  last = text.last() else return false
  if not last.is_letter() { return last.is_digit() }
  var start = text.size - 1
  while start > 0 and text[start - 1] is '0'..='9' | ';' { start -= 1 }
  not text[..start].ends_with("\u{1b}[")
}

// Finds a Unix time, in seconds or a smaller unit. Only one within a week of `now` counts, since
// any other number of that length is likelier to be a size or an id.
pub fn unix_time_end(line: [u8], at: Size, now: Moment) -> Size? {
  end = line.skip(at, digits)
  if end - at is not 10 | 13 | 16 | 19 { return none }
  seconds = try line[at..at + 10].to_int()
  if (Duration.from_seconds(seconds) - (now - Moment.epoch())).abs() > 7 * 24h { return none }
  shape_end(line, end, ".#") else end
}

const elapsed_prefixes: List<Text> = ["after ", "took ", " in "]

// These go from the longest to the shortest. Only a short one is an elapsed time by itself, since
// "after 30 days" is likelier to be a setting.
table Unit    | names: Str                  | is_short: Bool {
  day         | "d day days"                | false
  hour        | "h hr hrs hour hours"       | false
  minute      | "m min mins minute minutes" | false
  second      | "s sec secs second seconds" | true
  millisecond | "ms milliseconds"           | true
}

// A number with its unit.
data Amount { unit: Unit, end: Size }

// Finds the time that something took, as in curl's "Failed to connect after 12 ms" and
// Gradle's "BUILD FAILED in 1m 2s".
pub fn elapsed_time_end(line: [u8], at: Size) -> Size? {
  if not elapsed_prefixes.any(prefix => line[..at].ends_with(prefix)) { return none }
  first = try amount_at(line, at)
  var last = first
  while next_amount(line, last) is some(next) { last = next }
  if first.unit.is_short or last != first { last.end } else { none }
}

// Finds an amount in a shorter unit. After seconds, a comma or an "and" starts something else.
fn next_amount(line: [u8], previous: Amount) -> Amount? {
  joiners: List<Text> = if previous.unit.is_short { [" "] } else { [", ", " and ", " "] }
  joiner = joiners.first_where(text => line[previous.end..].starts_with(text))
  next = try amount_at(line, previous.end + (joiner?.size else 0))
  if Int(next.unit) > Int(previous.unit) { next } else { none }
}

fn amount_at(line: [u8], at: Size) -> Amount? {
  start = try first_shape_end(line, at, ["#.# ", "#.#", "# ", "#"])
  end = line.skip(start, letters)
  unit =
    try Unit.all.first_where(each => each.names.words().any(name => name.bytes == line[start..end]))
  Amount { unit, end }
}

const numeric_date_bytes = ascii_set("0123456789 -/.,")

// Finds the end of the square brackets around the time from `start` to `end`. They may also hold a
// date, as in "[1/6/27 06:06:11]", but not words, as in "[failed after 12 ms]".
pub fn brackets_end(line: [u8], start: Size, end: Size) -> Size? {
  after = try first_shape_end(line, end, ["]", " ]"])
  var inside = start
  while inside > 0 and numeric_date_bytes.has(line[inside - 1]) { inside -= 1 }
  if line.get(inside - 1) == '[' { after } else { none }
}

fn time_end(line: [u8], at: Size) -> Size? { zoned_time_end(line, at, time_shapes, zone_shapes) }

fn escaped_time_end(line: [u8], at: Size) -> Size? {
  zoned_time_end(line, at, escaped_time_shapes, escaped_zone_shapes)
}

fn zoned_time_end(line: [u8], at: Size, times: [Text], offsets: [Text]) -> Size? {
  end = try first_shape_end(line, at, times)
  skip_shape(line, skip_shape(line, end, [" p", "p"]), offsets)
}

fn skip_shape(line: [u8], at: Size, shapes: [Text]) -> Size {
  first_shape_end(line, at, shapes) else at
}

fn first_shape_end(line: [u8], at: Size, shapes: [Text]) -> Size? {
  for shape in shapes {
    if shape_end(line, at, shape) is some(end) { return end }
  }

  none
}

// A shape doesn't fit if it would end in the middle of a number or a word.
fn shape_end(line: [u8], at: Size, shape: Str) -> Size? {
  var end = at
  for field in shape.bytes { end = try field_end(line, end, field) }
  if is_inside_run(line, end) { none } else { end }
}

fn field_end(line: [u8], at: Size, field: u8) -> Size? {
  match field {
    'Y' => number_end(line, at, 4, 1900, 2099)
    'y' => number_end(line, at, 2, 0, 99)
    'M' => number_end(line, at, 2, 1, 12)
    'n' => number_end(line, at, 2, 1, 12) else number_end(line, at, 1, 1, 9)
    'D' => number_end(line, at, 2, 1, 31)
    'd' => day_end(line, at)
    'o' => day_end(line, at).map(end => name_end(line, end, "st nd rd th") else end)
    'H' => number_end(line, at, 2, 0, 23)
    'h' => number_end(line, at, 2, 0, 23) else number_end(line, at, 1, 0, 9)
    'm' => number_end(line, at, 2, 0, 60)
    'f' => number_end(line, at, 3, 0, 999)
    'N' => name_end(line, at, months)
    'C' => name_end(line, at, months) else name_end(line, at, months.upper_ascii())
    'W' => name_end(line, at, weekdays)
    'z' => name_end(line, at, zones)
    'p' => name_end(line, at, "AM PM am pm")
    'u' => name_end(line, at, "h m s")
    '#' => run_end(line, at, digits)
    else => if line.get(at) == field { at + 1 } else { none }
  }
}

fn day_end(line: [u8], at: Size) -> Size? {
  number_end(line, at, 2, 1, 31) else number_end(line, at, 1, 1, 9)
}

fn number_end(line: [u8], at: Size, width: Size, low: Int, high: Int) -> Size? {
  number = try (try line.slice(at, at + width)).parse_digits(10)
  if low <= number <= high { at + width } else { none }
}

// Finds one of `names`, whole or as its first three letters.
fn name_end(line: [u8], at: Size, names: Str) -> Size? {
  end = try run_end(line, at, letters)
  word = line[at..end]
  is_name = names.words().any(name => name.bytes == word or name.bytes.first_items(3) == word)
  if is_name { end } else { none }
}

fn run_end(line: [u8], at: Size, set: AsciiSet) -> Size? {
  end = line.skip(at, set)
  if end > at { end } else { none }
}
