// What the built-in masks silence, and what they leave as news.
import server/scenarios
import /src/main { listed_as_new, report_after, run_backup, with_tool }

with scenarios

test "a name in $TMPDIR is temporary, and the same name elsewhere isn't" {
  with_tool(() => {
    options = each("TMPDIR=/scratch", "TMPDIR=/scratch/", "TMPDIR=/scratch//", "TMPDIR=/scratch/.")
    expect report_after("/scratch/x7Gq", "/scratch/Lw2p", options) == ""
    expect run_backup(1, "/scratch/Lw2p") != "" and run_backup(1, "/scratch/x7Gq") != ""
  })
}

test "a failure of another host is printed, though its name and port look like a time" {
  with_tool(() => {
    printed =
      report_after("dial tcp web01:22: connection refused", "dial tcp web02:22: connection refused")
    expect printed.starts_with("CHANGED FAILURE")
  })
}

test "a failure with another code is printed, though the code is in brackets" {
  with_tool(() => {
    printed = report_after("request failed [500]: see the log", "request failed [401]: see the log")
    expect printed.starts_with("CHANGED FAILURE")
  })
}

test "a failure is silenced though another process number follows its time in brackets" {
  with_tool(() => {
    first = "[2027-01-06 06:05:11] [812]: request failed [500]: no"
    expect report_after(first, "[2027-01-06 06:10:11] [41977]: request failed [500]: no") == ""
    third = run_backup(1, "[2027-01-06 06:15:11] [9001]: request failed [401]: no")
    expect third.starts_with("CHANGED FAILURE")
  })
}

test "npm's failure is silenced, though its log has a new name each time" {
  with_tool(() => {
    message = "npm error A complete log is in: /home/ann/.npm/_logs/2027-01-06T<time>Z-debug-0.log"
    expect report_after(
      message.replace("<time>", "06_00_00_123"),
      message.replace("<time>", "06_05_01_907"),
    ) == ""
  })
}

test "a failure is silenced though sed, rsync or mktemp made another temporary name" {
  with_tool(() => {
    message = each(
      "sed: couldn't open temporary file /etc/sed<temp>: Read-only file system",
      `rsync: [receiver] mkstemp "/backup/.users.csv.<temp>" failed: Permission denied (13)`,
      "cannot parse /scratch//job.<temp>",
    )
    (first, second) = (message.replace("<temp>", "yvLMRD"), message.replace("<temp>", "rv4vmv"))
    expect report_after(first, second, "TMPDIR=/scratch/") == ""
  })
}

test "a script's failure is silenced though Node warned with another process number" {
  with_tool(() => {
    expect report_after("(node:8390) Warning: old\nno route", "(node:8402) Warning: old\nno route")
      == ""
  })
}

test "a failure is silenced though its columns are padded with another number of tabs" {
  with_tool(() => {
    expect report_after("pid 812\t\tstuck", "pid 90210\tstuck") == ""
  })
}

test "a failure about another file or table is printed" {
  (first, second) = each(
    ("no /tmp/db1-2027-01-06.sql", "no /tmp/db2-2027-01-06.sql"),
    ("cannot stat '/tmp/users-*.csv'", "cannot stat '/tmp/orders-*.csv'"),
    ("no /tmp/alice@example.com.eml", "no /tmp/bob@example.com.eml"),
    ("no /tmp/données.csv", "no /tmp/années.csv"),
    ("no table analytics.tmp.customers", "no table analytics.tmp.orders"),
    ("host db1.tmp.example.com down", "host web7.tmp.example.com down"),
  )
  with_tool(() => {
    printed = report_after(
      "{first}\nwrote /tmp/db3-2027-01-06.sql\nwrote /srv/data.tmp.x7GqLw and /tmp/dumpGq7xPb",
      "{second}\nwrote /tmp/db3-2027-01-07.sql\nwrote /srv/data.tmp.R4kZp9 and /tmp/dumpZk4mRt",
    )
    expect printed.starts_with("CHANGED FAILURE") and listed_as_new(printed) == [second]
  })
}

test "a failure of another host or with another count is printed, whatever word follows" {
  (first, second) = each(
    ("upload to 10.0.0.1 Broken pipe", "upload to 10.0.0.2 Broken pipe"),
    ("web01 Terminated", "web02 Terminated"),
    ("Jobs failed: 1 Aborted: 0", "Jobs failed: 250 Aborted: 0"),
  )
  with_tool(() => {
    printed = report_after(
      "{first}\n812 Killed\nbash:  813 Killed                  sort",
      "{second}\n9001 Killed\nbash: 9002 Killed                  sort",
    )
    expect printed.starts_with("CHANGED FAILURE") and listed_as_new(printed) == [second]
  })
}

// Returns what bash prints for a killed pipeline and a killed command, from this process number on.
fn bash_report(first_pid: Int, exit_code: Int) -> Text {
  pids = List.filled_by(4, i => "{first_pid + i}".pad_start(5))
  """
    ./job: line 2: {pids[0]} Exit {exit_code}                  dump
         {pids[1]} Done                    | cat
         {pids[2]} Killed                  | gzip
    ./job: line 4: {pids[3]} File size limit exceededcp a b

    """
}

test "a killed pipeline is silenced if only its process numbers differ" {
  with_tool(() => {
    counts = "17 Done\nrows.csv: line 2: 17 fields"
    expect report_after(bash_report(2422, 3) + counts, bash_report(31977, 3) + counts) == ""
    expect listed_as_new(run_backup(1, bash_report(9001, 4) + counts.replace("17", "25"))) == [
      "./job: line 2:  9001 Exit 4                  dump",
      "25 Done",
      "rows.csv: line 2: 25 fields",
    ]
  })
}

// Bash prints no words for a later part of a pipeline that ended just as the first did.
fn wordless_bash_report(first_pid: Int) -> Text {
  pids = List.filled_by(3, i => "{first_pid + i}".pad_start(5))
  """
    ./job: line 2: {pids[0]} Done                    dump
         {pids[1]}                       | cat
         {pids[2]} Killed                  | gzip

    """
}

test "a process number with no words after it is news, unless a --mask hides it" {
  with_tool(() => {
    (first, second) = (wordless_bash_report(2422), wordless_bash_report(31977))
    expect listed_as_new(report_after(first, second)) == ["31978                       | cat"]

    options = `--name job --mask '{n} |'`
    expect run_backup(137, first, options)
      == "NEW FAILURE: job\nEnded with: exit code 137\n\n--- standard error ---\n{first}"
    expect run_backup(137, second, options) == ""
  })
}

test "a failure is silenced though apt, Gradle, tar or a log gave another time" {
  (first, second) = each(
    ("06:06:11: E: Unable to lock", "06:11:12: E: Unable to lock"),
    ("20270106T060611.123 no", "20270106T061112.456 no"),
    ("BUILD FAILED in 58s", "BUILD FAILED in 1m 2s"),
    (`tar: b-2027-01-06_12\:44\:04.tgz: no`, `tar: b-2027-01-07_13\:49\:05.tgz: no`),
  )
  with_tool(() => {
    address = "no reply from 00:11:22:33:44"
    expect report_after("{first}\n{address}:17", "{second}\n{address}:17") == ""
    expect listed_as_new(run_backup(1, "{first}\n{address}:25")) == ["{address}:25"]
  })
}

test "a failure is silenced though MySQL made another temporary table" {
  with_tool(() => {
    expect report_after("Can't create '/tmp/#sql_4f2_0.MYI'", "Can't create '/tmp/#sql_5a3_0.MYI'")
      == ""
  })
}
