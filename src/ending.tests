import ./masks { moment_before_2100 }

fn ending(
  stderr: Str,
  stdout: Str = "",
  status: job.Status = :exited(1),
  patterns: Patterns = Patterns.new(),
) -> Ending {
  run = Run { status, stdout: Capture.new(stdout.bytes), stderr: Capture.new(stderr.bytes) }
  of_run(run, 2, masks.Context { now: Moment.epoch() }, patterns)
}

fn fingerprint(stderr: Str, stdout: Str = "", status: job.Status = :exited(1)) -> Text {
  ending(stderr, stdout, status).fingerprint
}

test "dates, process numbers, temporary names and earlier lines don't change a fingerprint" {
  expect fingerprint("a\nJan  6 06:06:11 db[812]: can't write\n/tmp/x7Gq: full\n")
    == fingerprint("b\nFeb 17 23:00:00 db[90210]: can't write\r\n\n/tmp/Lw2p: full")
}

test "the status, each of the last lines and its stream all change a fingerprint" {
  fingerprints = [
    fingerprint("a\nb"),
    fingerprint("x\nb"),
    fingerprint("a\nx"),
    fingerprint("b\na"),
    fingerprint("ab"),
    fingerprint("a", stdout: "b"),
    fingerprint("", stdout: "a\nb"),
    fingerprint("a\nb", status: :exited(9)),
    fingerprint("a\nb", status: :killed(9)),
  ]
  expect Set.of(fingerprints).size == fingerprints.size
}

test "a long standard output doesn't hide a new error" {
  progress = "copying\n".repeat(1000)
  expect fingerprint("disk full", progress) != fingerprint("no route", progress)
}

test "a summary is one short line, from standard error if that has any" {
  expect ending("").summary == "exit code 1"
  expect ending(" \n", stdout: "a\nb\n").summary == "exit code 1: b"
  expect ending("x\ry\n", stdout: "b").summary == "exit code 1: x\u{fffd}y"
  expect ending("a" + "é".repeat(100)).summary == "exit code 1: a{"é".repeat(79)}..."
}

table Piece | text: Str {
  word      | "a"
  space     | " "
  newline   | "\n"
}

test "the last lines match a plain model" (pieces: List<Piece>, count: u8) {
  text = pieces.map(piece => piece.text).join("")
  lines = text.split('\n').map(line => line.trim()).filter(line => line != "")
  expect last_lines(text, count, Patterns.new()).map(line => line.utf8_lossy())
    == lines.last_items(count).map(line => "{line}")
}

// Messages that differ only where a mask could be too eager.
table Trouble | text: Str {
  missing     | "failed to process: 404"
  forbidden   | "failed to process: 403"
  few_rows    | "can't process 17 rows"
  many_rows   | "can't process 9000 rows"
  cache       | "/srv/app/tmp/cache"
  sockets     | "/srv/app/tmp/sockets"
  users       | "/tmp/users.parquet"
  orders      | "/tmp/orders.parquet"
  invoices    | "tmp_invoice"
  payments    | "tmp_payment"
}

// What differs between two runs with the same trouble.
data Noise { seconds: u32, pid: u16, name: u32 }

fn noisy_lines(trouble: Trouble, noise: Noise) -> List<Text> {
  date = moment_before_2100(noise.seconds)
  pid = 100 + Int(noise.pid)
  name = "xQ{noise.name.hex(8)}"
  [
    "{date} backup[{pid}]: {trouble.text} (see /tmp/{name})",
    "process {pid}: {trouble.text} {date}",
    "/srv/app/tmp/{name} {trouble.text} pid={pid}",
    "{trouble.text}, in worker process {pid} with tmp.{name}",
  ]
}

test "two failures have one fingerprint exactly if their trouble is the same" (a: Noise, b: Noise) {
  (first, second) = (fingerprints_with(a), fingerprints_with(b))
  expect first == second
  expect Set.of(first).size == first.size
}

fn fingerprints_with(noise: Noise) -> List<Text> {
  Trouble.all.flat_map(trouble => noisy_lines(trouble, noise)).map(line => fingerprint(line))
}

test "no printed text passes for a hidden part" {
  patterns = Patterns.new([copy `id {n}`.bytes])
  lines = ["id 7", "id", "id #", "id <pid>", `id {n}`, "id \u{0}", "id 7 .", "id \t ."]
  fingerprints = lines.map(line => ending(line, patterns: patterns).fingerprint)
  expect Set.of(fingerprints).size == fingerprints.size
}

fn skipping(text: Str) -> Patterns { Patterns.new(skip: [copy text.bytes]) }

test "skipped lines don't use up the count" (pieces: List<Piece>, count: u8) {
  text = pieces.map(piece => piece.text).join("")
  lines =
    text.split('\n').map(line => line.trim()).filter(line => line != "" and not line.contains("aa"))
  expect last_lines(text, count, skipping("aa")).map(line => line.utf8_lossy())
    == lines.last_items(count).map(line => "{line}")
}

test "a skipped line is never the summary" {
  patterns = skipping("retrying")
  expect ending("no route\nretrying\n", patterns: patterns).summary == "exit code 1: no route"
  expect ending("retrying", "a\nretrying", patterns: patterns).summary == "exit code 1: a"
  expect ending("retrying", "retrying", patterns: patterns).summary == "exit code 1"
}

test "a line is still skipped if the last 1 MiB starts in the middle of it" {
  line = "retrying{".".repeat(100_000)}\n"
  patterns = skipping("retrying")
  expect ending(line.repeat(11), patterns: patterns).summary == "exit code 1"
  expect ending(line.repeat(11), patterns: patterns).fingerprint
    == ending(line, patterns: patterns).fingerprint
}

test "with no patterns, only the built-in masks apply, under their own names" {
  (patterns, context) = (Patterns.new(), masks.Context { now: Moment.epoch() })
  expect Form.of(patterns).mask("2027-01-06 pid  812", context, patterns).utf8_lossy()
    == "<date> pid <pid>"
}

test "with no patterns, nothing above the last 1 MiB counts" {
  tail = "x".repeat(1 << 20)
  expect fingerprint("a{tail}") == fingerprint("b{tail}")
}

// What a line says. Only `id` and `pid` are noise.
data Request { id: u32, pid: u16, code: Digit, day: Digit, trouble: Trouble }
type Digit = Int where 1 <= it <= 3

fn request_fingerprint(request: Request) -> Text {
  patterns = Patterns.new(mask: [copy `request {word}`.bytes, copy `said {rest}`.bytes], keep: [
    copy `code {n}`.bytes,
    copy `for {word}`.bytes,
  ])
  line = "db[{100 + Int(request.pid)}]: no {request.trouble.name} for 2027-01-0{request.day}, "
    + "request {request.id.hex(8)}-20120304 said {request.id}, code {request.code}, {request.pid}"
  ending(line, patterns: patterns).fingerprint
}

test "with patterns, a fingerprint changes exactly with the text that's kept or not hidden" (
  a: Request,
  b: Request,
) {
  expect request_fingerprint(Request { ..a, id: b.id, pid: b.pid }) == request_fingerprint(a)
  for other in [
    Request { ..a, code: b.code },
    Request { ..a, day: b.day },
    Request { ..a, trouble: b.trouble },
  ] {
    expect (request_fingerprint(other) == request_fingerprint(a)) == (other == a)
  }
}

// This has something for each built-in mask, and for each kind of pattern.
const noisy_stderr = "2027-01-06 06:06:11 db[812]: no /tmp/x7Gq after 12 ms\nretrying\n"
const noisy_stdout = "request 7c-5a  denied for 2027-01-05\n"

// Returns the fingerprint, and then each line's hash.
fn hashes_of(failure: Ending) -> List<Text> {
  [copy failure.fingerprint] + failure.lines.map(line => line.hash)
}

// Histories hold these, so an edit that changes one has every such incident announced again.
test "fingerprints and line hashes are those that are already saved" {
  (mask, keep) = (copy `request {word}`.bytes, copy `for {word}`.bytes)
  patterns = Patterns.new([mask], skip: [copy "retrying".bytes], keep: [keep])

  expect hashes_of(ending(noisy_stderr, noisy_stdout)) == [
    "bac5e5dae80483e14d93e803c40330d7",
    "f013887598d63aae7416e588a0c09e24",
    "7b6ca78439b3b19c59ea3a69468caff3",
    "0804986f2592fa3575bdbcdf4f4c238a",
  ]
  expect hashes_of(ending(noisy_stderr, noisy_stdout, patterns: patterns)) == [
    "a7c211cefe2abe201dafa9cf795fe077",
    "aafc9306779526a0ae9934c13dad1d8c",
    "d2aa90f77114657d4251457aa3cd8154",
  ]
}
