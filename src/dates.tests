import time
import ./masks { Millis, Word, formatted, masked, moment_before_2100, spelled }

test "the usual ways to write a date are masked whole" {
  date = each(
    "2027-01-06",
    "2027/01/06 06:06:11",
    "2027-01-06T06:06:11.123456+01:00",
    "2027-01-06 06:06:11,532",
    "2027-01-06T06:06:11Z",
    "20270106T060611",
    "20270106060611",
    "2027-01-06_06-06-11",
    "06/Jan/2027:06:06:11 +0000",
    "1/6/2027 6:06:11 PM",
    "06.01.2027",
    "01/06/27",
    "Jan  6 06:06:11",
    "Wed Jan  6 06:06:11 CET 2027",
    "January 6, 2027 at 06:06",
    "Wed, 06 Jan 2027 06:06:11 GMT",
    "Wed 06 Jan 2027 06:06:11 AM UTC",
  )
  expect masked("[{date}] failed") == "[<date>] failed"
}

expect masked("backup-20270106-0606.tar.gz is short") == "backup-<date>.tar.gz is short"
expect masked("06:06:11: gave up at 06:07") == "<time>: gave up at <time>"
expect masked("ts=1799215570.25 dump-1799215571000.sql") == "ts=<time> dump-<time>.sql"
expect masked("port 443 after 12 ms, took 1.5s") == "port 443 after <time>, took <time>"

test "numbers that tell one problem from another are kept" {
  line = each(
    "HTTP 503",
    "exit status 12",
    "main.c:12:34: error",
    "10.0.0.12:22",
    "192.168.1.20",
    "00:11:22:33:44:55",
    "version 1.2.30",
    "wrote 1073741824 bytes",
    "order 20271399",
    "found in 3 shards",
    "May not connect",
    "Marker 5",
    "invoice 120270106",
    "invoice 202701061",
    "port 10:2222",
  )
  expect masked(line) == line
}

expect masked("06:06:11 POST /a") == "<time> POST /a"
expect masked("2027-01-06 06:06:11 2003 (HY000)") == "<date> 2003 (HY000)"

test "any moment is masked, as the library writes it" (seconds: u32) {
  moment = moment_before_2100(seconds)
  expect masked("{time.format(moment)} x {time.format_http(moment)}") == "<date> x <date>"
}

test "any usual date is masked with any usual time of day" (ms: Millis) {
  times = ["%H:%M", "%H:%M:%S", "%H:%M:%S.%L", "%3:%M %p", "%3:%M%p", "%3:%M:%S%p"]
  dates = [
    "%Y-%m-%d", "%Y-%-m-%-d", "%Y/%-m/%-d", "%Y-%b-%d", "%-m/%-d/%Y", "%d.%m.%Y", "%d-%b-%y",
    "%d-%^b-%Y", "%b %-d, %Y", "%b %-d%o, %Y", "%-d%o %b %Y",
  ]

  for clock in times {
    expect masked(formatted(Moment.from_ms(ms), "at {clock}: no")) == "at <time>: no"
    for date in dates {
      expect masked(formatted(Moment.from_ms(ms), "[{date} {clock}] no")) == "[<date>] no"
    }
  }
}

test "any usual timestamp in a file's name is masked whole" (ms: Millis) {
  times = ["%H%M%S", "%H-%M-%S", "%H_%M_%S", "%H.%M.%S", "%Hh%Mm", "%H_%M_%S_%LZ", "%H%M%S.%LZ"]
  var formats: List<Text> = ["%Y%m%d%H%M%S%L", "%Y-%m-%d %H-%M-%S"]
  for date in ["%Y%m%d", "%Y-%m-%d", "%Y_%m_%d", "%Y.%m.%d", "%d-%m-%Y"] {
    for separator in ["T", "_", "-", "."] {
      for clock in times { formats.push(date + separator + clock) }
    }
  }

  for format in formats {
    expect masked(formatted(Moment.from_ms(ms), "/srv/db-{format}.log")) == "/srv/db-<date>.log"
  }
}

test "any time is masked before a colon and a space, whatever follows" (ms: Millis, word: Word) {
  for clock in ["%H:%M", "%H:%M:%S", "%H:%M:%S.%L", "%3:%M:%S %p"] {
    for rest in ["E: no", "7: no", ":: no", "{spelled(word)}: no"] {
      expect masked("{formatted(Moment.from_ms(ms), clock)}: {rest}") == "<time>: {rest}"
    }
  }
}

test "any fraction of a second is masked with a compact time" (ms: Millis, fraction: u32) {
  for date in ["%Y%m%d", "%Y-%m-%d"] {
    stamp = formatted(Moment.from_ms(ms), "{date}T%H%M%S")
    for rest in ["", " no", ".log", "_full"] {
      expect masked("{stamp}.{fraction}{rest}") == "<date>{rest}"
    }

    // These are extensions.
    expect masked("{stamp}.7z {stamp.replace("T", "_")}.001") == "<date>.7z <date>.001"
  }
}

test "any date and time is masked alike with its colons escaped" (ms: Millis) {
  formats = [
    "%Y-%m-%d_%H:%M:%S",
    "%Y%m%d-%H:%M",
    "%Y-%m-%d %H:%M:%S.%L",
    "%Y-%m-%d:%H:%M:%S",
    "%Y-%m-%dT%H:%M:%SZ",
    "%Y-%m-%dT%H:%M:%S,%L+01:00",
    "%d-%m-%Y_%3:%M%p",
  ]

  for format in formats {
    stamp = formatted(Moment.from_ms(ms), format).replace(":", `\:`)
    for folder in ["", "/tmp/"] {
      expect masked("tar: {folder}b-{stamp}.tgz: no") == "tar: {folder}b-<date>.tgz: no"
    }
  }
}

expect masked(`00\:11\:22\:33\:44\:55 web01\:22`) == `00\:11\:22\:33\:44\:55 web01\:22`

test "any elapsed time in several units is masked whole" (a: u8, b: u8, c: u8) {
  times: List<Text> = [
    "{a}m {b}s",
    "{a}m{b}s",
    "{a}m{b}.{c}s",
    "{a}h {b}m",
    "{a}h{b}m{c}s",
    "{a}d {b}h {c}m",
    "{a}s {b}ms",
    "{a} min {b} sec",
    "{a} mins, {b}.{c} secs",
    "{a} hr {b} min",
    "{a} days, {b} hours and {c} minutes",
    "1 minute {b} seconds",
  ]

  for elapsed in times {
    for lead in ["FAILED in", "failed after", "took"] {
      for rest in ["", ".", " {c} shards", ", {c} days old"] {
        expect masked("{lead} {elapsed}{rest}") == "{lead} <time>{rest}"
      }
    }

    expect masked("limit {elapsed}") == "limit {elapsed}"
  }
}

test "a number beside an elapsed time is kept, and so is one long unit alone" (a: u8, b: u8) {
  for rest in [" {b}m", " {b} s", ", {b} ms timeout"] {
    expect masked("failed after {a}s{rest}") == "failed after <time>{rest}"
  }

  for line in ["retry in {a}m", "expired after {a} days", "failed in {a}m {b} shards"] {
    expect masked(line) == line
  }
}

test "a Unix time is masked in any unit" {
  expect masked("dump-1799215570{each("", "123", "123456", "123456789")}.sql") == "dump-<time>.sql"
}

test "a number or an address after a date isn't taken for its time" {
  rest = each(" 120000 rows", " 10.10.10.10", ".0001", "_01_02.csv", " 06:06:11:404: no")
  expect masked("2027-01-06{rest}").ends_with(rest.replace(" 06:06:11", ""))
}

// In these, <n> is the number at the end of a name, and <m> is another small number.
const lines_with_numbered_name: List<Text> = [
  "dial tcp web<n>:<m>: refused",
  "mail-<n>:<m> is down",
  "ns_<n>:<m> is down",
  "ip-10-0-0-<n>:<m> is down",
  "2a<n>:<m>::1 is down",
  "db<n> May be down",
  "\u{1b}[1mweb<n>:<m>\u{1b}[0m",
]

test "any number that ends a name is kept, whatever follows it" (a: u8, b: u8) {
  for template in lines_with_numbered_name {
    line = template.replace("<n>", (a % 32).zero_pad(2)).replace("<m>", (b % 64).zero_pad(2))
    expect masked(line) == line
  }
}

test "a date takes no number from the words before it" (number: u8, seconds: u32) {
  moment = moment_before_2100(seconds)
  day = 1 + seconds % 28
  for date in [time.format(moment), "Jan {day} 06:06:11", "May {day}, 2027", "{day} Jan 06:06"] {
    for lead in ["disk{number % 40}", "error {number % 40}"] {
      expect masked("{lead} {date} x") == "{lead} <date> x"
    }
  }
}

test "a date takes no count from the words after it" (count: u8) {
  expect masked("on 6 Jan {count} files failed") == "on <date> {count} files failed"
}

test "a time is masked after a color code, and after a name if it has seconds" {
  line = each("\u{1b}[1;32m06:06 x", "\u{1b}[K6:06:11 x", "log-06:06:11 x", `a\n06:06:11 x`)
  expect masked(line).ends_with("<time> x")
}
