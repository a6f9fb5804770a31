// These tests run the real main on a simulated machine, whose working folder is /here.
import file_details
import sim
import server/scenarios { CommandResult, main_host, run_command, write_file }
import ./simulated/machine { on_machine }

test "root prints a file's project" with scenarios {
  scenarios.run(main, autostart: false, files: [("app/.git", "")], () => {
    expect run_command("root app/a.c") == CommandResult { stdout: "/here/app\n" }
    expect run_command("root nowhere/a.c")
      == CommandResult { exit_code: 1, stderr: "handoff: \"nowhere/\": no such file or folder\n" }
  })
}

test "root takes an address, and names one that fails as it was typed" with scenarios {
  scenarios.run(main, autostart: false, files: [("my app/.git", "")], () => {
    expect run_command("root file:///here/my%20app/a.c")
      == CommandResult { stdout: "/here/my app\n" }

    (address, reason) = each(
      ("file://elsewhere/here/my%20app", "an address's host has to be empty or localhost"),
      ("file://my%20app", "the address has no path"),
      ("file:///here/a.c%00", "a path can't hold %00"),
      ("file:///gone/x%20y", "\"/gone/\": no such file or folder"),
    )
    expect run_command("root {address}")
      == CommandResult { exit_code: 1, stderr: "handoff: \"{address}\": {reason}\n" }
  })
}

test "a stranger's marker in a folder like /tmp doesn't make it a project" with scenarios {
  scenarios.run(main, autostart: false, files: [("drop/.git", "")], () => {
    on_machine(() => {
      file_details.chmod("drop", 0o1777)
      file_details.chown("drop/.git", 2000, none)
    })

    expect run_command("root drop/x") == CommandResult { stdout: "/\n" }
  })
}

test "a file that's made just as it's being looked for is found" with scenarios {
  scenarios.run(main, autostart: false, files: [("app/.git", "")], () => {
    operation = each(1..=12)
    (found, made) = sim.pause_at_file_operation(
      operation,
      1m,
      () => run_command("root app/a.c"),
      _ => write_file("app/a.c", ""),
    )

    if operation == 12 { expect made is none }  // So no step was left out.
    expect found == CommandResult { stdout: "/here/app\n" }
  })
}

// What the name app/x may stand for.
type Thing = nothing | file | folder | link_to_file | link_to_new_file

fn put(thing: Thing) {
  on_machine(() => {
    io.remove("app/x")
    match thing {
      :nothing => {}
      :file => io.save("app/x", "")
      :folder => io.make_folders("app/x")
      :link_to_file => file_details.make_symlink("../lib/old", "app/x")
      :link_to_new_file => file_details.make_symlink("../lib/new", "app/x")
    }
  })
}

// A program of its own, since only a process can be paused between two of its steps.
fn print_location() -> u8 {
  var finder = projects.Finder.new()
  location = finder.locate("{Env.args()[0]}") catch _ { return 1 }
  Console.print("{location}")
  0
}

test "a name that changes during a launch is read as it was or as it is" with scenarios {
  files: List<(Str, [u8])> = [("app/.git", ""), ("lib/.git", ""), ("lib/old", "")]
  scenarios.run(print_location, autostart: false, files: files, () => {
    (before, after) = (each(Thing.all), each(Thing.all))
    file = each("app/x", "app/x/", "app/x/.", "app/x/..")
    put(after)
    as_it_is = run_command(file)
    put(before)
    as_it_was = run_command(file)

    operation = each(1..=16)
    (found, changed) =
      sim.pause_at_file_operation(operation, 1m, () => run_command(file), _ => put(after))
    if operation == 1 { expect changed is not none }
    if operation == 16 { expect changed is none }  // So no step was left out.
    expect found == as_it_was or found == as_it_is
  })
}

test "a command is refused if nothing says where the mailboxes go" with scenarios {
  scenarios.run(main, autostart: false, () => {
    expect run_command("own --app /bin/editor /") == CommandResult {
      exit_code: 2,
      stderr: "handoff: HANDOFF_DIR: it's needed if HOME isn't set\n",
    }
  })
}

test "mailboxes go in HANDOFF_DIR, or else XDG_RUNTIME_DIR, or else HOME" with scenarios {
  (variables, folder) = each(
    ("HANDOFF_DIR=/chosen XDG_RUNTIME_DIR=/run HOME=/home", "/chosen"),
    ("XDG_RUNTIME_DIR=/run HOME=/home", "/run/handoff"),
    ("HOME=/home", "/home/.local/state/handoff"),
  )
  scenarios.run(main, autostart: false, () => {
    _ = run_command("{variables} own --app /bin/editor /")
    expect main_host().edit_disk(disk => disk.is_folder(folder))
  })
}
