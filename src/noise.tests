fn as_bytes(texts: [Str]) -> List<List<u8>> { texts.map(text => copy text.bytes) }

fn patterns(mask: [Str] = [], skip: [Str] = [], keep: [Str] = []) -> Patterns {
  Patterns.new(as_bytes(mask), as_bytes(skip), as_bytes(keep))
}

// Shows each hidden part as #.
fn Patterns.shown(self, line: Str) -> Text {
  @mask(line, masks.Context { now: Moment.epoch() }).utf8_lossy().replace("\t", "#")
}

test "a mask hides what its wildcards match, and not the text around them" {
  expect patterns([`request {word} denied`]).shown("request 7c-5a denied, request 9 sent")
    == "request # denied, request 9 sent"
  expect patterns([`{n}.{n}:`, `copied, {rest}`]).shown("1.2: 3.4: copied, 1 s, 9 MB/s")
    == "#.#: #.#: copied, #"
}

test "a gap matches any gap" {
  expect patterns([each(`id {n}`, "id \t \{n}")]).shown(each("id 7", "id\t\t7")) == "id #"
}

test "the built-in masks and each pattern see the line as it was printed" {
  expect patterns([`06:05:11 [{n}] FATAL`]).shown("06:05:11 [812] FATAL") == "# [#] FATAL"
  expect patterns([`{word}[`]).shown("sshd[812]: no") == "#[#]: no"
  expect patterns([`a={n}`, `a=1 b={n}`]).shown("a=1 b=2") == "a=# b=#"
}

test "hidden parts that touch or overlap count as one, whichever masks hid them" {
  line = each("id e70e-20120304-b5.", "id ab12.", "id 20120304.", "id ab2027-01-06 06:05:11.")
  expect patterns([`id {word}`]).shown(line) == "id #."
  expect patterns([`id {n}`, `1{word}`]).shown("id 1x.") == "id #."
}

test "a line is skipped if it has a match as it was printed" {
  skipping = patterns([`try {n}`], skip: ["retrying", "try 2 on 2027-01-06"])
  expect skipping.is_skipped(each("retrying", "not retrying now", "try\t2  on 2027-01-06"))
  expect not skipping.is_skipped(each("Retrying", "try 3 on 2027-01-06", "try 2 on 2027-01-07"))
}

test "a kept match counts whole, whatever any mask says, and the rest is masked as usual" {
  expect patterns(keep: [`/tmp/{word}`]).shown("06:05:11 /tmp/users /var/x /dev/shm/a")
    == "# /tmp/users /var/x /dev/shm/#"
  expect patterns(keep: [`for {word}`]).shown("2027-01-06: none for 2027-01-05")
    == "#: none for 2027-01-05"
  expect patterns(keep: ["-01-"]).shown("2027-01-06") == "#-01-#"
  expect patterns([`error: {rest}`], keep: [`code {n}`]).shown("error: a, code\t7, b, code 8")
    == "error: #code 7#code 8"
}

test "a line with a kept match isn't skipped" {
  keeping = patterns(skip: ["retrying"], keep: [`/tmp/{word}`, "retrying now"])
  expect not keeping.is_skipped(each("no /tmp/users, retrying", "retrying  now"))
  expect keeping.is_skipped("no /tmp/, retrying")
}

test "the order of patterns, their repeats and the width of their gaps don't change the key" {
  expect patterns([`a {n}`, `b{n}`]).key == patterns([`b{n}`, `a  {n}`, `b{n}`]).key
}

test "other patterns have another key" {
  keys = [
    patterns().key,
    patterns([`a{n}`]).key,
    patterns(skip: [`a{n}`]).key,
    patterns(keep: [`a{n}`]).key,
    patterns([`a{n}`], skip: [`a{n}`]).key,
    patterns([`A{n}`]).key,
    patterns([`a{n} `]).key,
    patterns([`a{n}`, `b{n}`]).key,
    patterns([`a{n}b{n}`]).key,
    patterns(["a\{n}\nmask b\{n}"]).key,
  ]
  expect Set.of(keys).size == keys.size
}
