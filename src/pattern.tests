// Returns the line with each match in square brackets, and what its wildcards took in round ones.
fn marked(pattern: Str, line: Str) -> Text {
  var text = "", at: Size = 0
  for found in Pattern.new(pattern).matches(line) {
    text.add("{line[at..found.whole.start]}[")
    at = found.whole.start
    for span in found.wildcards {
      text.add("{line[at..span.start]}({line[span.start..span.end]})")
      at = span.end
    }

    text.add("{line[at..found.whole.end]}]")
    at = found.whole.end
  }

  text + line[at..]
}

test "a wildcard takes at least one character, and all that it can" {
  expect marked(`row {n}`, "row 12a, row x, arrow 3") == "[row (12)]a, row x, ar[row (3)]"
  expect marked(`id={word}`, "id=aZ_9-b.c id=é id=") == "[id=(aZ_9-b)].c id=é id="
  expect marked(`copied,{rest}`, "copied, 1 s, 9 MB/s") == "[copied,( 1 s, 9 MB/s)]"
  expect marked(`copied,{rest}`, "copied,") == "copied,"
  expect marked(`{n}.{n}:{word}`, "10.0.0.12:ssh") == "10.0.[(0).(12):(ssh)]"
}

test "a pattern matches from left to right, without overlapping itself" {
  expect marked("aba", "abababa") == "[aba]b[aba]"
  expect marked(`{n}-1`, "5-12-1") == "[(5)-1][(2)-1]"
  expect marked(`a{n}b`, "a1a2b") == "a1[a(2)b]"
}

test "all but the wildcards stands for itself, in its own case" {
  expect marked("Retry", "retry Retry") == "retry [Retry]"
  expect marked(`{id}.*`, `7 {id}.*`) == `7 [{id}.*]`
  expect marked(`{{n}} {N} {n`, `{12} {N} {n`) == `[{(12)} {N} {n]`
}

test "a wildcard is endless before another, or before a character that it would take" {
  for text in [`{n}{word}`, `{n}0`, `{word}-old`, `a {n} {word}s`, `{rest}x`, `{rest} `] {
    expect Pattern.new(text).has_endless_wildcard()
  }

  for text in ["a", `{n}ms`, `{n}-{n}`, `1{n}`, `{word}.old`, `{word}{id}`, `{word}é`, `{rest}`] {
    expect not Pattern.new(text).has_endless_wildcard()
  }
}

table Piece | text: Str | taken: Str {
  letter    | "a"       | ""
  digit     | "1"       | ""
  dash      | "-"       | ""
  dot       | "."       | ""
  number    | `{n}`     | "1"
  word      | `{word}`  | "a1-"
  rest      | `{rest}`  | "a1-."
}

// Tries each place afresh, a character at a time.
fn plainly_marked(pieces: [Piece], line: Str) -> Text {
  if line.is_empty() { return "" }
  var rest = line, found = ""
  for piece in pieces {
    var size = 0
    while size < rest.size and piece.taken.has(rest[size]) { size += 1 }
    if size > 0 {
      found.add("({rest[..size]})")
      rest = rest[size..]
    } else if rest.strip_prefix(piece.text) is some(after) {
      found.add(piece.text)
      rest = after
    } else {
      return line[..1] + plainly_marked(pieces, line[1..])
    }
  }

  "[{found}]{plainly_marked(pieces, rest)}"
}

type ShortPattern = List<Piece> where 1 <= it.size <= 4
type ShortLine = List<u8> where it.size <= 30

test "a pattern matches as a plain model does" (pieces: ShortPattern, letters: ShortLine) {
  line = letters.map(letter => Piece.all[letter % 4].text).join("")
  for size in 1..=pieces.size {
    text = pieces[..size].map(piece => piece.text).join("")
    expect marked(text, line) == plainly_marked(pieces[..size], line)
  }
}
