import server/scenarios { CommandResult, HostProcess, read_file, run_command, start_command, wait }
import ./machine { Editors, Journal, with_machine }

with scenarios, Editors = Journal.new()

fn open(arguments: Str) -> CommandResult { run_command("open --app editor {arguments}") }

// Returns the copy that a launch's first line names.
fn copy_of(launch: CommandResult) -> Text {
  expect launch.exit_code == 0 and launch.stderr == ""
  copy (launch.stdout.split('\t').get(1) else panic("nothing was printed"))
}

test "a second launch goes to the first one's copy, and says so" {
  with_machine(() => {
    id = copy_of(open("a/x"))
    expect open("b/../a/y") == CommandResult { stdout: "opened\t{id}\t/here/a\t/here/a/y\n" }
    expect copy_of(run_command("open --app /bin/../bin/editor a/z")) == id
    expect Editors.opened() == ["1 /here/a/x", "1 /here/a/y", "1 /here/a/z"]
  })
}

test "each file goes to its nearest project, even while an outer one is running" {
  with_machine(() => {
    (outer, inner, loose) = (copy_of(open("a/x")), copy_of(open("a/inner/x")), copy_of(open("")))
    launch = open("a/inner/y /y a/y")
    expect launch.exit_code == 0 and Editors.starts() == 3
    expect Set.of(launch.stdout.lines()) == Set.of([
      "opened\t{inner}\t/here/a/inner\t/here/a/inner/y",
      "opened\t{loose}\t/\t/y",
      "opened\t{outer}\t/here/a\t/here/a/y",
    ])
  })
}

test "a file that fails doesn't stop the others" {
  with_machine(() => {
    id = copy_of(open("a/x"))
    expect open("nowhere/x a/y") == CommandResult {
      exit_code: 1,
      stdout: "opened\t{id}\t/here/a\t/here/a/y\n",
      stderr: "handoff: \"nowhere/\": no such file or folder\n",
    }

    expect open("a/huge a/z") == CommandResult {
      exit_code: 1,
      stdout: "opened\t{id}\t/here/a\t/here/a/z\n",
      stderr: "handoff: /here/a/huge: copy {id} refused it: \"it's too large\"\n",
    }
  })
}

test "a wrong application or mailbox folder is refused" {
  with_machine(() => {
    expect run_command("open --app nothing a/x") == CommandResult {
      exit_code: 2,
      stderr: "handoff: nothing isn't a program that can be run\n",
    }

    expect run_command("HANDOFF_DIR=near open --app editor a/x").exit_code == 2
    expect Editors.starts() == 0
  })
}

test "launches at the same moment leave one copy for each project" {
  with_machine(() => {
    files = ["a/1", "a/2", "a/3", "b/4"]
    ids = simulate(only: [], () => tasks.map(files, file => open(file))).map(copy_of)
    wait(5s)
    expect ids[0] == ids[1] and ids[1] == ids[2] and ids[2] != ids[3]
    expect Editors.starts() == 2 and Editors.opened().size == 4
  })
}

test "a request to a copy that's quitting goes to the next, and an accepted one doesn't" {
  with_machine(() => {
    expect open("a/x a/quit a/y").exit_code == 0
    expect Editors.opened() == ["1 /here/a/x", "1 /here/a/quit", "2 /here/a/y"]
    expect Editors.most_running() == 1
  })
}

test "launches that race with the very end of a copy each get their file opened once" {
  with_machine(() => {
    ending = each("quit", "crash")
    first = copy_of(open("a/{ending}"))
    wait(each(9990ms, 10s))
    ids = simulate(only: [], () => tasks.map(["a/x", "a/y"], file => open(file))).map(copy_of)
    wait(5s)
    expect ids[0] == ids[1] and ids[0] != first and Editors.most_running() == 1
    expect Editors.opened().sorted() == ["1 /here/a/{ending}", "2 /here/a/x", "2 /here/a/y"]
  })
}

test "a launch gives up on a file that crashes every copy" {
  with_machine(() => {
    launch = open("a/x a/poison")
    expect launch.exit_code == 1 and launch.stdout.ends_with("\t/here/a/x\n")
    (message, some(log)) = launch.stderr.trim().cut_text(" See ") else panic("no log is named")
    expect message == "handoff: /here/a/poison: 3 copies ended without taking it."
    expect read_file(log.trim_chars("\""))
      == "handoff: \"/bin/editor\" took no file, and ended with code 3\n".repeat(3)
    expect Editors.starts() == 4 and open("a/y").exit_code == 0
  })
}

fn start_waiting(files: Str) -> HostProcess {
  launch = start_command("open --app editor --wait {files}")
  expect launch.wait_for_exit(2s) is none
  launch
}

test "--wait returns when its file is closed, even for the launch that started the copy" {
  with_machine(() => {
    launch = start_waiting("a/brief")
    opened = launch.stdout()
    expect opened.starts_with("opened\t") and launch.wait_for_exit(7s) is none
    expect launch.wait_for_exit(2s) == 0 and Editors.running() == 1
    expect launch.stdout() == opened + opened.replace("opened", "closed")
  })
}

test "--wait waits for all its files, and a clean exit closes them for every launch" {
  with_machine(() => {
    (first, second) = (start_waiting("a/x a/brief"), start_waiting("a/x"))
    expect first.wait_for_exit(20s) is none and second.exit_code() is none
    expect open("a/quit").exit_code == 0
    expect first.wait_for_exit(11s) == 0 and second.wait_for_exit(1s) == 0
  })
}

test "--wait fails if the copy crashes" {
  with_machine(() => {
    launch = start_waiting("a/x")
    id = copy_of(open("a/crash"))
    expect launch.wait_for_exit(11s) == 1
    expect launch.stderr() == "handoff: /here/a/x: copy {id} ended without closing it\n"
  })
}

test "--wait follows its file to the next copy" {
  with_machine(() => {
    first = copy_of(open("a/quit"))
    launch = open("--wait a/brief")
    id = copy_of(launch)
    expect id != first and launch.stdout.ends_with("closed\t{id}\t/here/a\t/here/a/brief\n")
  })
}

test "a launch that's killed while it waits for a copy leaves nothing to open later" {
  with_machine(() => {
    _ = open("a/quit")
    start_waiting("a/x").signal(:kill)
    expect open("a/y").exit_code == 0
    expect Editors.opened() == ["1 /here/a/quit", "2 /here/a/y"]
  })
}
