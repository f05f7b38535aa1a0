// Reduces a failed run to what the history keeps of it.
import codec
import printf
import sha256 { Sha256 }
import ./capture { Capture }
import ./job { Run, Status }
import ./masks
import ./noise { Patterns }

pub data Ending {
  fingerprint: Text,       // Two failures are the same problem if these are equal.
  summary: Text,           // This one line stands for the problem in later notices.
  lines: List<Line> = [],  // These went into the fingerprint, standard error's first.
}

// A hash is of the masked line, its stream and the patterns. So after a change of patterns, every
// line is new.
pub data Line { text: List<u8>, hash: Text }

// A fingerprint has two forms, and a run has the second exactly if it has patterns.
// - The original form takes just a stream's last 1 MiB, even from the middle of a line, and leaves
//   each built-in mask's own text, such as "<date>". It has to stay so, since histories from before
//   there were patterns have to silence what they did.
// - Patterns need another. They could miss a line that has lost its start, so that line is taken
//   whole. And what they hide may touch what a built-in mask does, so all hidden parts look alike.
type Form = original | with_patterns

fn Form.of(patterns: Patterns) -> Form {
  if patterns.is_empty() { :original } else { :with_patterns }
}

// Returns the part of a stream that the lines are taken from.
fn Form.tail(self, output: Capture) -> [u8] {
  match self {
    :original => output.tail()
    :with_patterns => output.uncut_tail()
  }
}

// Returns a line as it goes into the fingerprint.
fn Form.mask(self, line: [u8], context: masks.Context, patterns: Patterns) -> List<u8> {
  match self {
    :original => masks.mask(line, context)
    :with_patterns => patterns.mask(line, context)
  }
}

const hash_bytes = 16
const summary_bytes = 160

// Each stream has last lines of its own. A program often flushes its standard output as it exits,
// and in one merged stream that would push its error message out of the ending.
pub fn of_run(run: Run, line_count: Size, context: masks.Context, patterns: Patterns) -> Ending {
  form = Form.of(patterns)
  (stderr, stdout) = (form.tail(run.stderr), form.tail(run.stdout))
  var hash = Sha256.new(), lines = List<Line>()
  hash.add(patterns.key)
  hash.add("{run.status.describe()}\n")
  for index, stream in [stderr, stdout] {
    var line_start = Sha256.new()
    line_start.add("{patterns.key}stream {index}\n")
    for text in last_lines(stream, line_count, patterns) {
      masked = form.mask(text, context, patterns)
      hash.add(masked)
      hash.add("\n")
      lines.push(Line { text, hash: short_hex(line_start.digest_with(masked)) })
    }

    hash.add("\n")  // No line is blank, so this marks the end of the stream.
  }

  summary = summary_of(run.status, stderr, stdout, patterns)
  Ending { fingerprint: short_hex(hash.digest()), summary, lines }
}

fn short_hex(digest: [u8; 32]) -> Text { codec.hex(digest[..hash_bytes]) }

// Returns the lines whose hashes an earlier failure didn't have. If that's all of them, there's
// nothing to point out, and it returns none of them.
pub fn Ending.new_lines(self, earlier_hashes: [Text]) -> List<Line> {
  claim every line in result { @lines.has(line) and not earlier_hashes.has(line.hash) }

  // If any line was there before, no new one is left out. Otherwise they all are.
  claim if any line in @lines { earlier_hashes.has(line.hash) } {
    every line in @lines { earlier_hashes.has(line.hash) or result.has(line) }
  } else {
    result.is_empty()
  }

  earlier = Set.of(earlier_hashes)
  new_lines = @lines.filter(line => not earlier.has(line.hash))
  if new_lines.size < @lines.size { new_lines } else { [] }
}

fn summary_of(status: Status, stderr: [u8], stdout: [u8], patterns: Patterns) -> Text {
  lines = last_lines(stdout, 1, patterns) + last_lines(stderr, 1, patterns)
  line = lines.last() else return status.describe()
  shown = line.first_items(summary_bytes).trim_partial_char().utf8_lossy()
  ellipsis = if line.size > summary_bytes { "..." } else { "" }
  "{status.describe()}: {printf.replace_control_chars(shown)}{ellipsis}"
}

// Returns the last `count` lines that aren't blank or skipped, trimmed and in order.
fn last_lines(stream: [u8], count: Size, patterns: Patterns) -> List<[u8]> {
  var lines = List<[u8]>(), rest = stream
  while lines.size < count and not rest.is_empty() {
    newline = rest.find_last('\n') else -1
    line = rest[newline + 1..].trim()
    if not line.is_empty() and not patterns.is_skipped(line) { lines.push(line) }
    rest = rest[..max(newline, 0)]
  }

  lines.reverse()
  lines
}
