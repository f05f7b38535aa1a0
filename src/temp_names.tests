import random
import ./masks { Millis, Pid, Word, example, formatted, mask, masked, masked_by_words, spelled }

test "a temporary name is masked, and the rest of its path is kept" {
  (folder, name) = each(
    ("/tmp/", "backup.x7GqLw"),
    ("/tmp/", "dumpabcdef"),
    ("/var/tmp/", "sort812.txt"),
    ("/scratch/", "a1"),
    ("", "tmp.abcdefghij"),
    ("/srv/", "tmpk3_9xw1z.csv"),
    ("/srv/", "data.812.tmp"),
    ("/srv/", "data.tmp.x7GqLw"),
  )
  expect masked("open '{folder}{name}/users.csv': no") == "open '{folder}<temp>/users.csv': no"
}

test "names that a person chose are kept" {
  line =
    each("/tmp/users.csv", "/tmp/db.tar.gz", "/srv/x7GqLw", "tmpfs is full", "data.tmp", "/tmp")
  expect masked(line) == line
}

const lines_with_chosen_name: List<Text> = [
  "/tmp/<word>.csv: no",
  "/tmp/<word>.parquet: no",
  "/var/tmp/<word>.tar.bz2: no",
  "/scratch/U<word>.csv: no",
  "/tmp/<word>2.db is locked.",
  "/srv/app/tmp/<word>: no",
  "/srv/app/tmp/user-<word>/index: no",
  "/home/josé/tmp/<word>: no",
  "~/tmp/<word>: no",
  "./tmp/<word>1: no",
  "https://example.com/tmp/<word>",
  "/srv/scratch/<word>: no",
  "/srv/<word>.parquet.tmp: no",
  "table tmp_<word> is missing",
]

test "any name that a person chose is kept, even in or beside a tmp" (word: Word) {
  for template in lines_with_chosen_name {
    line = template.replace("<word>", spelled(word))
    expect masked(line) == line
  }
}

// Each is a kept name, cut at a place before its extension.
const cut_names: List<(Text, Text)> = [
  ("/tmp/<word>", ".csv"),
  ("/tmp/<word>1", ".sql"),
  ("/tmp/<word>", "12.tar.gz"),
  ("/tmp/", "U<word>.csv"),
  ("/var/tmp/U", "<word>2.parquet"),
  ("/scratch/<word>_12", ".csv"),
  ("/srv/app/tmp/<word>1", ""),
  ("/srv/app/tmp/<word>1", ".log"),
  ("/srv/<word>1", ".csv.tmp"),
  ("/srv/<word>", "1.csv.tmp"),
  ("tmp.customers", ""),
  ("tmp_order1", ".csv"),
  ("tmpl_headers", ".html"),
]

test "any kept name stays kept with a *, an @ or an accented letter" (word: Word) {
  // The last two are an e with its accent apart, and Latin-1's é.
  additions = ["*", "-*", "_*", "@", "@host", "é", "É", "ñ", "ệ", "e\u{301}"].map(
    text => copy text.bytes
  ) + [[0xe9]]
  for (start, end) in cut_names {
    for addition in additions {
      line = concat([
        start.replace("<word>", spelled(word)),
        addition,
        end.replace("<word>", spelled(word)),
      ])
      expect mask(line, example) == line
    }
  }
}

test "a kept name stays kept with an address, or with several additions" (word: Word) {
  for rest in [
    "1@example.com.eml", "@mail.example.org.eml", "1-*-é*.csv.", "1_<date>_*.sql", "é-<date>.csv",
  ] {
    line = "/tmp/{spelled(word)}{rest}"
    expect masked(line.replace("<date>", "2027-01-06T06:06:11")) == line
  }
}

test "any kept name loses only the date that's added to it" (word: Word, ms: Millis) {
  formats = ["%Y-%m-%d", "%Y%m%d", "%Y%m%dT%H%M%S", "%Y-%m-%d_%H:%M:%S", "%Y-%m-%dT%H:%M:%S.%LZ"]
  for format in formats {
    date = formatted(Moment.from_ms(ms), format)
    for (start, end) in cut_names {
      // A date in the middle of a word would run into what follows it.
      if end.starts_with("1") or end.starts_with("<word>") { continue }
      for addition in if start.ends_with("/") {
        ["<date>-", "<date>_"]
      } else {
        ["-<date>", "_<date>"]
      } {
        path = "{start}{addition}{end}".replace("<word>", spelled(word))
        for line in [path, "{path}: no"] { expect masked(line.replace("<date>", date)) == line }
      }
    }
  }
}

test "a kept name stays kept with a compact time in UTC" (word: Word, ms: Millis) {
  stamp = formatted(Moment.from_ms(ms), "%Y%m%dT%H%M%S")
  for name in ["<word>-<date>Z.csv", "<word>1_<date>Z.sql", "<date>Z-U<word>.csv"] {
    line = "/tmp/{name.replace("<word>", spelled(word))}"
    expect masked(line.replace("<date>", stamp)) == line
  }

  expect masked("/tmp/{spelled(word)}-{stamp}Zq7xPb.csv") == "/tmp/<temp>"
}

test "a random name is still masked with such an addition" (number: u16) {
  name = "xQ{number.hex(4)}"
  for start in ["/tmp/{name}", "/srv/app/tmp/{name}", "/srv/tmp.{name}", "/srv/data.tmp.{name}"] {
    lead = "{start.cut_last('/').0}/<temp>"
    expect masked("{start}-2027-01-06.sql") == lead
    for rest in ["*.csv", "@example.com.eml", "é.csv"] {
      expect masked(start + rest) == lead + rest
    }
  }
}

test "a word in /tmp is still masked if no extension follows its addition" {
  rest = each("*", "*.Gq7xPb", "@host", "ées", "ées.", "’.csv", " é.csv", "*/a.csv")
  expect masked("/tmp/users{rest}") == "/tmp/<temp>{rest}"
}

expect masked("café.tmp.orders /srv/.tmp.abcdef") == "café.tmp.orders /srv/<temp>"

test "any plain name with .tmp. and words after it is kept, outside temporary folders" (
  first: Word,
  second: Word,
) {
  (a, b) = (spelled(first), spelled(second))
  for lead in [a, "{a}7", "U{a}", "{a}.csv", "prod.{a}"] {
    for rest in [b, "{b}.example.com", "old_{b}", "{b}."] {
      for folder in ["", "/srv/"] {
        expect masked("no {folder}{lead}.tmp.{rest}") == "no {folder}{lead}.tmp.{rest}"
      }
    }

    expect masked("/tmp/{lead}.tmp.{b}_rows") == "/tmp/<temp>"
    for rest in ["{b}12", "{b}Q", "Q{b}", "812", "{b}.x7GqLw"] {
      expect masked("no {lead}.tmp.{rest}") == "no <temp>"
    }
  }

  for lead in ["{a}.812", "{a}Q", "tmpabcdefgh"] { expect masked("{lead}.tmp.{b}") == "<temp>" }
}

expect masked("table tmp_invoice and tmp.customers") == "table tmp_invoice and tmp.customers"
expect masked("writing /tmp/x7Gq...failed") == "writing /tmp/<temp>...failed"
expect masked("‘/tmp/dumpabcdef’ file:///tmp/tmp_abcdefg.csv") == "‘/tmp/<temp>’ file:///tmp/<temp>"

// Returns how many of 1,000 names that mktemp might make from `template` aren't masked.
fn count_unmasked(folder: Str, template: Str) -> Int {
  alphabet = "abcdefghijklmnopqrstuvwxyzABCDEFGHIJKLMNOPQRSTUVWXYZ0123456789"
  var rng = random.new(1), unmasked = 0
  for _ in 0..1000 {
    var path = copy folder.bytes
    for byte in template.bytes {
      path.push(if byte == 'X' { alphabet[rng.below(62)] } else { byte })
    }

    if mask(path, example) != "{folder}<temp>".bytes { unmasked += 1 }
  }

  unmasked
}

test "the usual random names are always masked" {
  run_as_written()
  (folder, template) = each(
    ("/tmp/", "dumpXXXXXX"),
    ("/tmp/", "tmpXXXXXXXX.csv"),
    ("/scratch/", "XXXXXX"),
    ("/srv/", "tmp.XXXXXXXXXX"),
    ("/srv/", "data.XXXXXX.tmp"),
    ("/srv/app/tmp/", "backup.XXXXXX"),
    ("~/.ansible/tmp/", "ansible-tmp-1799215570.25-812-XXXXXX"),
  )
  expect count_unmasked(folder, template) == 0
}

test "a random name that could pass for a chosen one seldom does" {
  run_as_written()
  (folder, template) = each(("/tmp/", "dumpXXXXXX.sql"), ("/srv/app/tmp/", "dumpXXXXXX"))
  expect count_unmasked(folder, template) <= 15  // The odds are 8 in 1,000.
}

test "any of MySQL's temporary tables is masked in a temporary folder" (pid: Pid, count: u16) {
  (a, b) = (pid.hex(1), count.hex(1))
  names: List<Text> = [
    "#sql_{a}_{b}.MYI",
    "#sql_{a}_{b}.MAD",
    "#sql_{a}_{b}",
    "#sql{a}_{b}_0",
    "#sql-{a}_{b}.MYD",
    "#sql-temptable-{a}-{b}-0.MAI",
  ]

  for name in names {
    for folder in ["/tmp/", "/var/tmp/", "/scratch/", "/var/lib/mysql/tmp/"] {
      expect masked_by_words("'{folder}{name}' is full") == "'{folder}<temp>' is full"
    }

    expect masked_by_words("/srv/{name}") == "/srv/{name}"
  }
}

test "any other name that starts with # is kept" (word: Word) {
  for name in ["#x{spelled(word)}", "#sql_{spelled(word)}.txt#", "#sqlite"] {
    expect masked("/tmp/{name}") == "/tmp/{name}"
  }
}

test "a name is judged alike however its folder is spelled" (word: Word, number: u32) {
  for folder in ["/tmp", "/var/tmp", "/scratch", "/srv/app/tmp", "/srv"] {
    for name in [spelled(word), "{spelled(word)}.csv", "{spelled(word)}.xQ{number.hex(8)}"] {
      plain = masked("{folder}/{name}")
      for slashes in ["//", "///", "/./"] {
        expect masked("{folder}{slashes}{name}") == plain.replace("{folder}/", folder + slashes)
      }
    }
  }
}

test "a copy that's made beside a file loses only its random part" (word: Word, number: u16) {
  random_part = "xQ{number.hex(4)}"
  for path in [
    "/etc/sed<temp>",
    "./sed<temp>",
    "/backup/.{spelled(word)}.csv.<temp>",
    ".{spelled(word)}.<temp>",
  ] {
    expect masked("'{path.replace("<temp>", random_part)}': no") == "'{path}': no"
  }
}

expect masked(".-.aaaaaA") == ".-.<temp>"

test "a chosen name that resembles such a copy is kept" {
  line = each(
    "/srv/.env.backup",
    "/srv/.env.prod01",
    "/srv/.log.000123",
    "/srv/sediment1",
    "/srv/used4Gq7xP",
    "at Users.getAll",
    "fetch().users.getAll",
  )
  expect masked(line) == line
}

test "the random part of such a copy seldom passes for a chosen one" {
  run_as_written()

  // The odds are 8 in 1,000.
  expect count_unmasked(each("/etc/sed", "/backup/.users.csv."), "XXXXXX") <= 20
}
