// Which history a job gets, and what happens if it's damaged or can't be used.
import file_details
import io
import system
import server/scenarios {
  main_host, read_file_bytes, run_command, set_disk_fault, start_command, write_file,
}
import /src/main {
  backup_ends, full_failure, report_after, run_backup, set_time, state_file, state_folder,
  with_tool,
}

with scenarios

test "each name, command line and state folder has its own history" {
  with_tool(() => {
    backup_ends(1)
    commands = ["backup", "backup a", "-n b backup", "--state c backup", "XDG_STATE_HOME=/d backup"]
    for command in commands {
      expect run_command(command).stdout.starts_with("NEW FAILURE")
    }

    for command in commands[..] + ["-n b backup e"] { expect run_command(command).stdout == "" }
  })
}

test "with nowhere to keep a history, every failure is printed" {
  with_tool(() => {
    for _ in 0..2 {
      expect run_backup(1, "disk full", "HOME=").ends_with("disk full\n")
    }

    expect run_backup(0, options: "HOME=") == ""
  })
}

type Damage = flip(position: u16, bit: u8) | cut(position: u16) | append(u8)

test "after any damage to the history, the failure is printed in full, once" (damage: Damage) {
  with_tool(() => {
    expect report_after("disk full", "disk full") == ""
    var saved = read_file_bytes(state_file(".history")) else panic("it was just listed")
    match damage {
      :flip(position, bit) => saved[Int(position) % saved.size] ^= u8(1) << (bit % 8)
      :cut(position) => saved.truncate(Int(position) % saved.size)
      :append(byte) => saved.push(byte)
    }

    write_file(state_file(".history"), saved)
    printed = run_backup(1, "disk full")
    expect printed.starts_with("WARNING: backup\nThe history is damaged")
    expect printed.ends_with(full_failure)
    expect read_file_bytes(state_file(".damaged")) == saved
    expect run_backup(1, "disk full") == ""
  })
}

test "the warning about a damaged history comes first, and says where the old file is" {
  with_tool(() => {
    file = "state/5e8c9902207afaeb7120430c585a445f"
    io.make_folders("state")
    write_file("{file}.history", "not a history\n")
    expect run_backup(3, "disk full\n", "--state state --name job")
      == "WARNING: job\nThe history is damaged, so its counts are lost and it starts again. "
        + "The old file is kept as {file}.damaged\n"
        + "\nNEW FAILURE: job\nEnded with: exit code 3\n\n--- standard error ---\ndisk full\n"
  })
}

test "a run that succeeds reports a damaged history, once" {
  with_tool(() => {
    _ = run_backup(1)
    write_file(state_file(".history"), "")
    expect run_backup(0).contains("The history is damaged") and run_backup(0) == ""
  })
}

test "a damaged history that can't be moved aside silences nothing" {
  with_tool(() => {
    _ = run_backup(1, "disk full")
    write_file(state_file(".history"), "")
    io.make_folders(system.any_path(state_file(".history").replace(".history", ".damaged")))
    for _ in 0..2 { expect run_backup(1, "disk full").ends_with(full_failure) }
    expect run_backup(0).contains("its history can't be used")
  })
}

test "while the history can't be saved, failures are printed and the counts are kept" {
  with_tool(() => {
    expect report_after("disk full", "disk full") == ""
    set_disk_fault(:full)
    for later in [5m, 13h] {
      set_time(later)
      printed = run_backup(1, "disk full")
      expect printed.starts_with("WARNING") and printed.ends_with(full_failure)
      expect not printed.contains("Failures:")
    }

    expect run_backup(0).starts_with("WARNING: backup\nThe job succeeded")
    set_disk_fault(:ok)
    expect run_backup(0).contains("Failures: 2 in all, 1 silenced")
  })
}

test "a folder that another user may have planted is refused, and the failure is printed" {
  set_time_limit(120s)  // --thorough also runs it with damaged paths, which is slow.
  with_tool(() => {
    io.make_folders("/tmp/state")
    file_details.chown("/tmp/state", 1000, none)
    warning = "The history can't be used, so nothing is silenced: \"/tmp/state\": access is denied"
    for _ in 0..2 {
      expect run_backup(1, "disk full", "--state /tmp/state")
        == "WARNING: backup\n{warning}\n\nFAILED: backup\n{full_failure}"
    }

    expect io.list_names("/tmp/state").is_empty()
  })
}

test "on a disk that ignores modes, a history is kept only if it's private" {
  with_tool(() => {
    mode = 0o700 + each(0..64)
    main_host().edit_disk(disk => { disk.fixed_mode = mode })
    expect run_backup(1, "disk full").contains(full_failure)
    second = run_backup(1, "disk full")

    if mode == 0o700 {
      expect second == ""
    } else {
      expect io.list(state_folder).all(entry => entry.stat.size == 0)
      expect second.contains(full_failure) and second.contains("other users could read it")
      expect run_backup(0) == ""
    }
  })
}

test "a lock that's never released doesn't hide a failure" {
  with_tool(() => {
    _ = run_backup(1, "disk full")
    _lock = io.lock(system.any_path(state_file(".lock")))
    expect run_backup(1, "disk full").ends_with(full_failure)
  })
}

test "a silenced run says nothing of a long wait for the lock" {
  with_tool(() => {
    _ = run_backup(1, "disk full")
    lock = io.lock(system.any_path(state_file(".lock")))
    process = start_command("backup")
    expect process.wait_for_exit(25s) is none
    _ = take lock
    expect process.wait_for_exit(1s) == 1 and process.stdout() == "" and process.stderr() == ""
  })
}
