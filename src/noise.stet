// Applies the patterns that say what's noise in a job's output, and what's news.
import codec
import ./masks
import ./pattern { Pattern }
import ./scanning { Span }

// Reads a pattern so that any gap in it matches any gap in a line.
pub fn parse(text: [u8]) -> Pattern { Pattern.new(masks.with_narrow_gaps(text)) }

pub type Patterns {
  masks: List<Pattern> = [],
  skips: List<Pattern> = [],
  keeps: List<Pattern> = [],
  pub readonly key: Text = "",  // This tells one set of patterns from another. It's empty for none.
}

pub fn Patterns.new(
  mask: [List<u8>] = [],
  skip: [List<u8>] = [],
  keep: [List<u8>] = [],
) -> Patterns {
  Patterns {
    masks: mask.map(text => parse(text)),
    skips: skip.map(text => parse(text)),
    keeps: keep.map(text => parse(text)),
    key: key_of("mask", mask) + key_of("skip", skip) + key_of("keep", keep),
  }
}

fn key_of(option: Str, texts: [List<u8>]) -> Text {
  entries = texts.map(text => "{option} {codec.hex(masks.with_narrow_gaps(text))}\n")
  Set.of(entries).keys().sorted().join("")
}

pub fn Patterns.is_empty(self) -> Bool { @key.is_empty() }

pub fn Patterns.is_skipped(self, printed: [u8]) -> Bool {
  if @skips.is_empty() { return false }
  line = masks.with_narrow_gaps(printed)
  has_match(@skips, line) and not has_match(@keeps, line)
}

fn has_match(patterns: [Pattern], line: [u8]) -> Bool {
  patterns.any(each => not each.matches(line).is_empty())
}

// Hides what the built-in masks and --mask find in a line, apart from what --keep does.
pub fn Patterns.mask(self, printed: [u8], context: masks.Context) -> List<u8> {
  line = masks.with_narrow_gaps(printed)
  var hidden = masks.find(line, context).map(found => found.span)
  for each in @masks {
    for found in each.matches(line) { hidden.extend(found.wildcards) }
  }

  kept = @keeps.flat_map(each => each.matches(line).map(found => found.whole))
  hide(line, hidden, kept)
}

// A line with narrow gaps has no tab, so nothing that a job prints can pass for a hidden part.
const hidden_part: u8 = '\t'

spec fn is_in(spans: [Span], at: Int) -> Bool {
  any span in spans { span.start <= at < span.end }
}

// The bytes among a line's first `size` that are kept, or that no mask hides.
spec fn visible(line: [u8], size: Size, hidden: [Span], kept: [Span]) -> [u8] {
  require size <= line.size

  if size == 0 { return [] }
  before = visible(line, size - 1, hidden, kept)
  if is_in(kept, size - 1) or not is_in(hidden, size - 1) {
    before + [line[size - 1]]
  } else {
    before
  }
}

// Leaves one `hidden_part` for each run of bytes that are hidden and not kept.
fn hide(line: [u8], hidden: [Span], kept: [Span]) -> List<u8> {
  // Every visible byte is left, in order, and no other.
  claim if not line.has(hidden_part) {
    result.filter(byte => byte != hidden_part) == visible(line, line.size, hidden, kept)
  }

  is_hidden = coverage(line.size, hidden)
  is_kept = coverage(line.size, kept)
  var masked = List<u8>()
  for at, byte in line {
    if is_kept[at] or not is_hidden[at] {
      masked.push(byte)
    } else if masked.last() != hidden_part {
      masked.push(hidden_part)
    }
  }

  masked
}

// Returns whether each position is in one of the spans.
fn coverage(size: Size, spans: [Span]) -> List<Bool> {
  claim result.size == size and every at in 0..size { result[at] == is_in(spans, at) }

  var is_covered = List.filled(size, false)
  for span in spans {
    for at in span.start..span.end { is_covered[at] = true }
  }

  is_covered
}
