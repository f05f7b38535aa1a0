// Reads one pattern of --mask, --skip or --keep, and finds it in a line.
import ./scanning { Span }

table Wildcard | text: Str {
  number       | `{n}`
  word         | `{word}`
  rest         | `{rest}`
}

table takes(wildcard: Wildcard, byte: u8) -> Bool {
  :rest            | _                                    => true
  :number or :word | '0'..='9'                            => true
  :word            | 'a'..='z' or 'A'..='Z' or '_' or '-' => true
  _                | _                                    => false
}

// A wildcard, and the plain text from there to the next one.
data Step { wildcard: Wildcard, after: List<u8> = [] }

pub type Pattern { lead: List<u8> = [], steps: List<Step> = [] }

// The gaps in `text` have to be as narrow as those in the lines.
pub fn Pattern.new(text: [u8]) -> Pattern {
  var pattern = Pattern {}, at = 0
  while at < text.size {
    if Wildcard.all.first_where(each => text[at..].starts_with(each.text)) is some(wildcard) {
      pattern.steps.push(Step { wildcard })
      at += wildcard.text.size
    } else {
      edit plain = if edit pattern.steps.last() is some(step) { step.after } else { pattern.lead }
      plain.push(text[at])
      at += 1
    }
  }

  pattern
}

pub fn Pattern.has_wildcard(self) -> Bool { not @steps.is_empty() }

// Whether a wildcard is followed directly by another, or by a character that it would take.
pub fn Pattern.has_endless_wildcard(self) -> Bool {
  for index, step in @steps {
    is_endless = if step.after.first() is some(next) {
      takes(step.wildcard, next)
    } else {
      index < @steps.size - 1
    }

    if is_endless { return true }
  }

  false
}

pub data Match { whole: Span, wildcards: List<Span> }

// Returns the matches from left to right. They don't overlap, and none is empty.
pub fn Pattern.matches(self, line: [u8]) -> List<Match> {
  var matches = List<Match>(), start: Size = 0
  var run_ends = List<Size>.filled(@steps.size, 0)
  while start < line.size {
    if @match_at(line, start, edit run_ends) is some(found) and found.whole.end > start {
      start = found.whole.end
      matches.push(found)
    } else {
      start += 1
    }
  }

  matches
}

// `run_ends` has where each wildcard stopped in the attempts further left. It would stop there
// again, so a long word isn't read once more for each of its letters.
fn Pattern.match_at(self, line: [u8], start: Size, edit run_ends: [Size]) -> Match? {
  if not line[start..].starts_with(@lead) { return none }
  var wildcards = List<Span>(), at = start + @lead.size
  for index, step in @steps {
    var end = max(at, run_ends[index])
    while end < line.size and takes(step.wildcard, line[end]) { end += 1 }
    run_ends[index] = end
    if end == at or not line[end..].starts_with(step.after) { return none }
    wildcards.push(Span { start: at, end })
    at = end + step.after.size
  }

  Match { whole: Span { start, end: at }, wildcards }
}
