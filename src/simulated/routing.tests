// Which copy a file goes to, and what its launch prints.
import io
import tasks
import server/scenarios { CommandResult, run_command, start_command, wait, write_file }
import ./editors { Editors, Journal }
import ./launches { copy_of, open }
import ./machine { mailbox_of_a, on_machine, with_machine }

with scenarios, Editors = Journal.new()

test "a second launch goes to the first one's copy, and says so" {
  with_machine(() => {
    id = copy_of(open("a/x"))
    expect open("b/../a/y") == CommandResult { stdout: "opened\t{id}\t/here/a\t/here/a/y\n" }
    expect copy_of(run_command("open --app /bin/../bin/editor a/z")) == id
    expect Editors.opened() == ["1 /here/a/x", "1 /here/a/y", "1 /here/a/z"]
  })
}

test "each file goes to its nearest project, even while an outer one is running" {
  with_machine(() => {
    (outer, inner, loose) = (copy_of(open("a/x")), copy_of(open("a/inner/x")), copy_of(open("")))
    launch = open("a/inner/y /y a/y")
    expect launch.exit_code == 0 and Editors.starts() == 3
    expect Set.of(launch.stdout.lines()) == Set.of([
      "opened\t{inner}\t/here/a/inner\t/here/a/inner/y",
      "opened\t{loose}\t/\t/y",
      "opened\t{outer}\t/here/a\t/here/a/y",
    ])
  })
}

test "a file that fails doesn't stop the others" {
  with_machine(() => {
    id = copy_of(open("a/x"))
    expect open("nowhere/x a/y") == CommandResult {
      exit_code: 1,
      stdout: "opened\t{id}\t/here/a\t/here/a/y\n",
      stderr: "handoff: \"nowhere/\": no such file or folder\n",
    }

    expect open("a/huge a/z") == CommandResult {
      exit_code: 1,
      stdout: "opened\t{id}\t/here/a\t/here/a/z\n",
      stderr: "handoff: /here/a/huge: copy {id} refused it: \"it's too large\"\n",
    }
  })
}

test "a refusal with no reason says so, and a file that's named twice is opened twice" {
  with_machine(() => {
    id = copy_of(open("a/x"))
    expect open("a/no a/y a/y") == CommandResult {
      exit_code: 1,
      stdout: "opened\t{id}\t/here/a\t/here/a/y\n".repeat(2),
      stderr: "handoff: /here/a/no: copy {id} refused it: \"no reason was given\"\n",
    }
  })
}

test "a name with U+0085 is one request and one line, but root prints it as it is" {
  with_machine(() => {
    (folder, written) = ("/here/a/x\u{85}open /etc", `/here/a/x\0302\0205open /etc`)
    write_file("{folder}/passwd", "")
    launch = open("'{folder}/passwd'")
    expect launch.stdout == "opened\t{copy_of(launch)}\t/here/a\t{written}/passwd\n"
    expect Editors.opened() == ["1 {written}/passwd"]

    write_file("{folder}/.git", "")
    waiter = open("--wait '{folder}/brief'")
    fields = "{copy_of(waiter)}\t{written}\t{written}/brief"
    expect waiter.stdout == "opened\t{fields}\nclosed\t{fields}\n"
    expect run_command("root '{folder}/passwd'").stdout == "{folder}\n"
  })
}

test "a copy still gets files after just its inbox is removed" {
  with_machine(() => {
    id = copy_of(open("a/x"))
    on_machine(() => io.remove_tree(mailbox_of_a().inbox()))
    wait(1s)
    expect copy_of(open("--timeout 1s a/y")) == id
  })
}

test "a slow copy holds up only its own project's files" {
  with_machine(() => {
    _ = open("a/quit")
    launch = start_command("open --app editor a/x b/y")
    expect launch.wait_for_exit(2s) is none
    expect launch.stdout().lines() is [line] and line.ends_with("\t/here/b/y")
    expect launch.wait_for_exit(1m) == 0
  })
}

test "a wrong application or mailbox folder is refused" {
  with_machine(() => {
    expect run_command("open --app nothing a/x") == CommandResult {
      exit_code: 2,
      stderr: "handoff: nothing isn't a program that can be run\n",
    }

    expect run_command("HANDOFF_DIR=near open --app editor a/x").exit_code == 2
    expect Editors.starts() == 0
  })
}

test "launches at the same moment leave one copy for each project" {
  with_machine(() => {
    files = ["a/1", "a/2", "a/3", "b/4"]
    ids = simulate(only: [], () => tasks.map(files, file => open(file))).map(copy_of)
    wait(5s)
    expect ids[0] == ids[1] and ids[1] == ids[2] and ids[2] != ids[3]
    expect Editors.starts() == 2 and Editors.opened().size == 4
  })
}
