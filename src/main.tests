// These tests run the real main on a simulated machine, whose working folder is /here.
import sim
import server/scenarios { CommandResult, main_host, run_command, write_file }

test "root prints a file's project" with scenarios {
  scenarios.run(main, autostart: false, files: [("app/.git", "")], () => {
    expect run_command("root app/a.c") == CommandResult { stdout: "/here/app\n" }
    expect run_command("root nowhere/a.c")
      == CommandResult { exit_code: 1, stderr: "handoff: \"nowhere/\": no such file or folder\n" }
  })
}

test "a file that's made just as it's being looked for is found" with scenarios {
  scenarios.run(main, autostart: false, files: [("app/.git", "")], () => {
    operation = each(1..=12)
    (found, made) = sim.pause_at_file_operation(
      operation,
      1m,
      () => run_command("root app/a.c"),
      _ => write_file("app/a.c", ""),
    )

    if operation == 12 { expect made is none }  // So no step was left out.
    expect found == CommandResult { stdout: "/here/app\n" }
  })
}

test "a command is refused if nothing says where the mailboxes go" with scenarios {
  scenarios.run(main, autostart: false, () => {
    expect run_command("own --app /bin/editor /") == CommandResult {
      exit_code: 2,
      stderr: "handoff: HANDOFF_DIR: it's needed if HOME isn't set\n",
    }
  })
}

test "mailboxes go in HANDOFF_DIR, or else XDG_RUNTIME_DIR, or else HOME" with scenarios {
  (variables, folder) = each(
    ("HANDOFF_DIR=/chosen XDG_RUNTIME_DIR=/run HOME=/home", "/chosen"),
    ("XDG_RUNTIME_DIR=/run HOME=/home", "/run/handoff"),
    ("HOME=/home", "/home/.local/state/handoff"),
  )
  scenarios.run(main, autostart: false, () => {
    _ = run_command("{variables} own --app /bin/editor /")
    expect main_host().edit_disk(disk => disk.is_folder(folder))
  })
}
