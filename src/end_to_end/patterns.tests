// --mask, --skip and --keep.
import codec
import server/scenarios { read_file_bytes, run_command }
import /src/main {
  counted_in, expect_refusal, full_failure, report_after, run_backup, state_file, with_tool,
}

with scenarios

test "a failure is silenced if only what --mask hides has changed" {
  with_tool(() => {
    options = `--mask 'request {word} denied' --mask '-{n} rows'`
    expect run_backup(1, "request  7c-5a denied\n-12 rows\n", options)
      .ends_with("---\nrequest  7c-5a denied\n-12 rows\n")
    expect run_backup(1, "request e70e-20120304 denied\n-3 rows\n", options) == ""
    expect run_backup(1, "request 7c-5a failed\n-12 rows\n", options).starts_with("CHANGED FAILURE")
  })
}

test "lines that --skip leaves out are printed, but hide no change and make none" {
  with_tool(() => {
    retries = "retrying\n".repeat(300)
    expect run_backup(1, "no route\n{retries}", "--skip retry").ends_with("no route\n{retries}")
    expect run_backup(1, "retrying\nno route\nwill retry\n", "--skip retry") == ""
    expect run_backup(1, "disk full\n{retries}", "--skip retry").starts_with("CHANGED FAILURE")
    recovery = run_backup(0)
    expect recovery.contains("exit code 1: no route") and not recovery.contains("retry")
  })
}

test "--keep makes news of a name that would pass for temporary" {
  with_tool(() => {
    options = `--keep '/tmp/{word}'`
    expect report_after("06:00:00 no /tmp/users", "06:05:00 no /tmp/users", options) == ""
    expect run_backup(1, "06:10:00 no /tmp/orders", options).starts_with("CHANGED FAILURE")
  })
}

test "--help lists the options that take a pattern" {
  with_tool(() => {
    expect run_command("--help").stdout.contains("--{each("mask", "skip", "keep")} PATTERN")
  })
}

table Choice | options: Str                 | set: Int {
  plain      | ""                           | 0
  masking    | `--mask 'a{n}'`              | 1
  skipping   | `--skip 'a{n}'`              | 2
  keeping    | `--keep 'a{n}'`              | 3
  two        | "--skip a --skip b"          | 4
  reordered  | "--skip b --skip a --skip b" | 4
}

type Choices = List<Choice> where it.size <= 8

test "a failure is silenced only under patterns that it had before, and no count is lost" (
  choices: Choices,
  has_lines: Bool,
) {
  with_tool(() => {
    var seen = Set<Int>()
    for choice in choices {
      printed =
        run_backup(1, "disk full", "--lines {if has_lines { 9 } else { 0 }} {choice.options}")
      headline = if seen.is_empty() { "NEW" } else { "CHANGED" }
      expect printed
        == if seen.has(choice.set) { "" } else { "{headline} FAILURE: backup\n{full_failure}" }
      seen.add(choice.set)
    }

    expect counted_in(run_backup(0)) == choices.size - seen.size
  })
}

test "a wrong pattern is refused by its option's name" {
  with_tool(() => {
    expect_refusal(
      each("--mask", "--skip", "--keep"),
      each("", " \t", `{word}-old`, `{rest}x`, `{n}{word}`),
    )
    expect_refusal("--mask", `request {id} denied`)
  })
}

test "masks, skips and keeps work together, in any order" {
  with_tool(() => {
    (request, fatal) = (`--mask 'request {word} denied'`, `--mask '[{n}] FATAL'`)
    (skip, keep) = ("--skip retrying", `--keep '/tmp/{word}'`)
    options = "--lines 3 {request} {fatal} {skip} {keep}"
    heading = "FAILURE: backup\nEnded with: exit code 1\n\n"

    first = "2027-01-06 06:05:11 UTC [812] FATAL: no\nrequest 7cced572-5a3e-416d denied\n"
      + "retrying\ncannot open /tmp/users, not retrying\n"
    expect run_backup(1, first, options) == "NEW {heading}--- standard error ---\n{first}"

    second = "starting\n2027-01-07 06:10:11 UTC [41977] FATAL: no\n"
      + "request   e70e-20120304-b5 denied\nretrying\nretrying\n"
      + "cannot open /tmp/users, not retrying\n"
    expect run_backup(1, second, "--lines 3 {keep} {skip} {fatal} {request} {request}") == ""

    third = "2027-01-07 06:15:11 UTC [9001] FATAL: no\nrequest ab12 denied\n"
      + "retrying\nretrying\nretrying\n  cannot open /tmp/orders, not retrying\n"
    section = "--- new since the last failure ---\ncannot open /tmp/orders, not retrying\n\n"
    expect run_backup(1, third, options)
      == "CHANGED {heading}{section}--- standard error ---\n{third}"
    expect run_backup(1, third, options + ` --mask 'copied, {rest}'`)
      == "CHANGED {heading}--- standard error ---\n{third}"
  })
}

test "a history holds no pattern, and no output but the summaries" {
  with_tool(() => {
    options = `--mask 'secret {word}' --skip secret! --keep secret?`
    _ = run_backup(1, "secret one\nsecret?\nno route\nsecret!\n", options)
    saved = read_file_bytes(state_file(".history")) else panic("it was just listed")
    expect saved.contains("no route") and not saved.contains("secret")
    expect not saved.contains(codec.hex("secret"))
  })
}
