// The helpers that the tests of each mask share, and the tests of what all the masks do. Each
// mask's own tests are in dates.tests, pids.tests or temp_names.tests, and mask whole lines too.
import time
import ./pids { lines_with_other_number, lines_with_pid }

pub const example = Context {
  now: Moment.from_seconds(1_799_215_571),  // 2027-01-06 06:06:11 UTC
  job_pid: 4711,
  temp_folder: "/scratch",
}

pub fn masked(line: Str) -> Text { mask(line, example).utf8_lossy() }

// A run's own number is masked wherever it stands, so these tests have none.
pub fn masked_by_words(line: Str) -> Text {
  mask(line, Context { ..example, job_pid: none }).utf8_lossy()
}

pub type Pid = Int where 1 <= it <= 4_194_304

pub type Letter = u8 where 'a' <= it <= 'z'
pub type Word = List<Letter> where 1 <= it.size <= 12 and not is_marker(spelled(it))

// These words say that a name is temporary or has a process number, so they're meant to be masked.
fn is_marker(word: Str) -> Bool {
  word.starts_with("tmp") or word is "pid" | "ppid" | "pgid" | "tid"
}

expect masked("/tmp/processid2.db") == "/tmp/processid2.db"
expect masked("/tmp/pid2.db") == "/tmp/pid<pid>.db"
expect masked("/tmp/tmpaaaaaaaa-1970-01-01.csv") == "/tmp/<temp>"

pub fn spelled(word: [Letter]) -> Text { word.map(letter => "{Char(letter)}").join("") }

// A date's year is only recognized up to 2099.
const seconds_to_2100 = 4_102_444_800

pub type Millis = Int where 0 <= it < seconds_to_2100 * 1000

pub fn moment_before_2100(seconds: u32) -> Moment {
  Moment.from_seconds(Int(seconds) % seconds_to_2100)
}

// Writes a moment as strftime would. As in Go, %3 is the hour with no padding, and %o ends "6th".
pub fn formatted(moment: Moment, format: Str) -> Text {
  [_, day, month, year, clock, _] =
    time.format_http(moment).words().list().map(word => "{word}") else panic("that's an HTTP date")
  hour = clock[..2].to_int() else panic("it starts with the hour")
  month_number = copy time.format(moment)[5..7]
  fields: List<(Text, Text)> = [
    ("%Y", year),
    ("%y", year[2..]),
    ("%m", month_number),
    ("%-m", month_number.trim_prefix("0")),
    ("%b", month),
    ("%^b", month.upper_ascii()),
    ("%d", day),
    ("%-d", day.trim_prefix("0")),
    ("%o", ordinal_ending(day)),
    ("%H", clock[..2]),
    ("%3", "{(hour + 11) % 12 + 1}"),
    ("%M", clock[3..5]),
    ("%S", clock[6..]),
    ("%L", (moment.ms() % 1000).zero_pad(3)),
    ("%p", if hour < 12 { "AM" } else { "PM" }),
  ]

  var text = copy format
  for (field, value) in fields { text = text.replace(field, value) }
  text
}

table ordinal_ending(day: Str) -> Str {
  "01" or "21" or "31" => "st"
  "02" or "22"         => "nd"
  "03" or "23"         => "rd"
  else                 => "th"
}

table Blank | text: Str {
  space     | " "
  tab       | "\t"
}

test "any gap counts as one space" (first: Blank, rest: List<Blank>) {
  gap = first.text + rest.map(blank => blank.text).join("")
  for template in lines_with_pid[..] + lines_with_other_number + ["Jan 6 06:06:11 took 3 s"] {
    line = template.replace("<pid>", "812").replace("<n>", "812")
    expect masked(line.replace(" ", gap)) == masked(line)
  }
}

test "any bytes can be masked, and a line with nothing to mask is left alone" (line: List<u8>) {
  result = mask(line, example)
  has_hidden_name =
    line.words().any(word => word.starts_with(".") or word.contains("'.") or word.contains("\"."))
  may_have_temp_name = line.contains("tmp") or line.contains("/") or has_hidden_name
  if not may_have_temp_name and not line.any(byte => byte.is_digit()) {
    expect result.words().list() == line.words().list()
    if not line.contains("  ") and not line.has('\t') { expect result == line }
  }
}
