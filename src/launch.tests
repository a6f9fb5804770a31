import file_details
import io
import tasks
import server/scenarios { CommandResult, HostProcess, run_command, start_command, wait, write_file }
import ./simulated/editors { Editors, Journal, Style }
import ./simulated/launches { copy_of, open }
import ./simulated/machine { lock_drafts_of_a, on_machine, with_machine }

with scenarios, Editors = Journal.new()

// Starts launches under faults. They may be held up meanwhile, as by a disk with no room for their
// answers, but have to end once the faults are over.
fn launch_under_faults(arguments: [Str]) -> List<HostProcess> {
  launches = simulate(() => {
    started = arguments.map(words => start_command("open --app editor --timeout 30s {words}"))
    for launch in started { _ = launch.wait_for_exit(15s) }
    started
  })

  for launch in launches { expect launch.wait_for_exit(1m) is not none }
  launches
}

test "whatever fails, a launch ends, and succeeds only if its file was opened" {
  set_time_limit(120s)
  with_machine(() => {
    _ = open("a/quit")
    wait(9900ms)
    launches = launch_under_faults(["a/x", "a/y"])
    for at, file in ["/here/a/x", "/here/a/y"] {
      if launches[at].exit_code() == 0 {
        expect Editors.opened().any(line => line.ends_with(file))
        expect launches[at].stdout().ends_with("\t{file}\n")
      }
    }

    // Nothing blocks the next launch. A copy that hung may still open what it had been sent, but
    // nothing is left for the copy after it.
    expect open("a/quit").exit_code == 0
    settled = Editors.opened().size
    expect open("a/z").exit_code == 0
    wait(5s)
    expect Editors.opened()[settled..] == ["{Editors.starts()} /here/a/z"]

    // The copy that a launch was told of did open its file, and no later copy did.
    for launch in launches {
      if launch.stdout().trim().split('\t').list() is ["opened", id, _, file] {
        expect Editors.last_opener(file) == id.to_int()
      }
    }
  })
}

test "whatever fails, a bad file is never reported as opened, and doesn't block the next launch" {
  set_time_limit(120s)
  with_machine(() => {
    launch = launch_under_faults(["a/poison a/x"])[0]
    expect launch.exit_code() != 0 and not launch.stdout().contains("poison")
    if launch.stdout() != "" { expect Editors.opened().any(line => line.ends_with("/x")) }
    expect open("a/y").exit_code == 0
  })
}

test "whatever fails, --wait ends, and succeeds only after its file was closed" {
  set_time_limit(120s)
  with_machine(() => {
    began = Clock.monotonic()
    launch = launch_under_faults(["--wait a/brief"])[0]
    if launch.exit_code() == 0 { expect Clock.monotonic() - began >= 10s }
  })
}

test "--goto hands over each place in order and prints it, and without it there are none" {
  with_machine(() => {
    write_file("a/x", "")
    (option, expected) = each(
      ("-g", ["x\t12\t3", "y", "x\t7\t1"]),
      ("--goto --", ["x\t12\t3", "y", "x\t7\t1"]),
      ("", ["x:12:3", "y", "x:007"]),
    )
    launch = open("{option} a/x:12:3 a/y a/x:007")
    id = copy_of(launch)
    expect Editors.opened() == expected.map(name => "1 /here/a/{name}")
    expect launch.stdout == expected.map(name => "opened\t{id}\t/here/a\t/here/a/{name}\n").join("")
  })
}

test "a file's real path and project are found from FILE alone" {
  with_machine(() => {
    write_file("b/x", "")
    on_machine(() => file_details.make_symlink("../b/x", "a/link"))
    expect open("-g a/link:2:/../../a/y").stdout.ends_with("\t/here/b\t/here/b/x\t2\t1\n")
  })
}

test "a place with no file after it opens nothing, and nor does a lone argument that fails" {
  with_machine(() => {
    expect open("-g a/x +12")
      == CommandResult { exit_code: 2, stderr: "handoff: \"+12\": a file has to follow it\n" }
    expect open("-g a/gone:3").exit_code == 1 and Editors.starts() == 0
    expect open("-g").stdout.ends_with("\t/here\n")
  })
}

test "a +LINE with no file after it is the only failure that's named, and - is never a file" {
  with_machine(() => {
    expect open("-g +3 file://far/x +4")
      == CommandResult { exit_code: 2, stderr: "handoff: \"+4\": a file has to follow it\n" }
    expect open("-g +3 - a/x").exit_code == 2 and Editors.starts() == 0
  })
}

test "a file that times out is named with its place" {
  with_machine(() => {
    id = copy_of(open("a/x"))
    expect open("-g --timeout 1s +3:4 a/unanswered a/y") == CommandResult {
      exit_code: 1,
      stdout: "opened\t{id}\t/here/a\t/here/a/y\n",
      stderr: "handoff: /here/a/unanswered:3:4: no copy took it in 1s, though one still may\n",
    }
  })
}

test "--wait prints a file's place in both lines, even if the copy ends its own with CR LF" {
  with_machine(() => {
    launch = open("-g +3 --wait a/crlf")
    fields = "{copy_of(launch)}\t/here/a\t/here/a/crlf\t3\t1"
    expect launch.stdout == "opened\t{fields}\nclosed\t{fields}\n"
  })
}

test "with --goto, a failure names its argument or its place, and doesn't stop the others" {
  with_machine(() => {
    id = copy_of(open("a/x"))
    expect open("-g a:1 +2 nowhere/x +3 a/huge +4 a/y") == CommandResult {
      exit_code: 1,
      stdout: "opened\t{id}\t/here/a\t/here/a/y\t4\t1\n",
      stderr: "handoff: a:1: a folder has no lines\n"
        + "handoff: \"+2 nowhere/x\": \"nowhere/\": no such file or folder\n"
        + "handoff: /here/a/huge:3:1: copy {id} refused it: \"it's too large\"\n",
    }
  })
}

test "places that race with copies that keep quitting each go to the copy that their launch names" {
  set_time_limit(120s)
  with_machine(() => {
    write_file("a/flaky", "")
    launches = simulate(only: [], () => tasks.map([1, 2, 3], n => open("-g a/flaky:{n}:{n}")))
    wait(5s)
    expect Editors.opened().size == 3
    for at, launch in launches {
      request = "/here/a/flaky\t{at + 1}\t{at + 1}"
      expect Editors.last_opener(request) == copy_of(launch).to_int()
    }
  })
}

test "a file that crashes the application is one bad file, however many places are waiting" {
  with_machine(() => {
    Editors.choose(:batch(each(Style.all)))
    for name in ["bad.c", "a.c"] { write_file("a/{name}", "") }
    launch = open("-g {List.filled_by(20, at => "a/bad.c:{at + 1}").join(" ")} a/a.c:7:2")
    wait(5s)
    expect launch.exit_code == 1 and launch.stderr.lines().size == 20
    expect launch.stdout.lines() is [line] and line.ends_with("\t/here/a/a.c\t7\t2")
    expect Editors.opened() is [taken] and taken.ends_with(" /here/a/a.c\t7\t2")
    expect Editors.starts() <= 5
  })
}

test "whatever fails, a file is opened at its own place or not at all" {
  set_time_limit(120s)
  with_machine(() => {
    for name in ["a/x", "a/x:1"] { write_file(name, "") }
    on_machine(() => io.sync_tree("a"))

    launch = launch_under_faults(["-g a/x:1 a/x:2:3"])[0]
    opened = Set.of(Editors.opened().map(line => copy (line.cut(' ').1 else "")))
    asked: Set<Text> = Set.of(["/here/a/x:1", "/here/a/x\t2\t3"])
    expect asked.has_all(opened)
    if launch.exit_code() == 0 { expect opened == asked }
  })
}

test "an address opens the same file, in the same copy, as its path" {
  with_machine(() => {
    by_path = open("'a/inner/my notes'")
    _ = copy_of(by_path)
    before = each("", "--", "-g", "-g --")
    expect open("{before} file://{each("", "localhost")}/here/a/inner%2Fmy%20notes") == by_path
    expect Editors.opened() == ["1 /here/a/inner/my notes", "1 /here/a/inner/my notes"]
  })
}

test "an address that fails is named as it was typed, and doesn't stop the others" {
  with_machine(() => {
    id = copy_of(open("a/x"))
    expect open("{each("", "-g")} file://far/here/a/x file:///gone/x%20y file:///here/a/hug%65 a/y")
      == CommandResult {
        exit_code: 1,
        stdout: "opened\t{id}\t/here/a\t/here/a/y\n",
        stderr: "handoff: file://far/here/a/x: an address's host has to be empty or localhost\n"
          + "handoff: \"file:///gone/x%20y\": \"/gone/\": no such file or folder\n"
          + "handoff: /here/a/huge: copy {id} refused it: \"it's too large\"\n",
      }
  })
}

test "a bad address is named before a missing folder, whose argument is named only with --goto" {
  with_machine(() => {
    id = copy_of(open("a/x"))
    (option, named) = each(("", ""), ("-g", "gone/x: "))
    expect open("{option} gone/x file://far/x a/y") == CommandResult {
      exit_code: 1,
      stdout: "opened\t{id}\t/here/a\t/here/a/y\n",
      stderr: "handoff: file://far/x: an address's host has to be empty or localhost\n"
        + "handoff: {named}\"gone/\": no such file or folder\n",
    }
  })
}

test "an address on another host opens nothing, even if it could be a relative path" {
  with_machine(() => {
    on_machine(() => io.make_folders("file:/far/here/a"))
    expect open("{each("", "--", "-g", "-g +1")} file://far/here/a").exit_code == 1
    expect Editors.starts() == 0
    expect open("file:/far/here/a").stdout.ends_with("\t/here/file:/far/here/a\n")
  })
}

test "an address is one even beside a folder named file:, and ./ before it gives the path" {
  with_machine(() => {
    for name in ["a/x", "file:/here/a/x"] { write_file(name, "") }
    option = each("", "-g")
    expect open("{option} file:///here/a/x").stdout.ends_with("\t/here/a/x\n")
    expect open("{option} ./file:///here/a/x").stdout.ends_with("\t/here/file:/here/a/x\n")
  })
}

test "an address is named if its request can't be left, and another project's still opens" {
  with_machine(() => {
    _sweep = lock_drafts_of_a()
    (before, named) = each(("", ""), ("-g", ""), ("-g +3", "+3 "))
    launch = open("--timeout 1s {before} file:///here/a/x%20y a/z file:///here/b/z")
    expect launch.exit_code == 1 and Editors.opened() == ["1 /here/b/z"]
    expect launch.stderr.lines() is [address, project]
      and project.strip_prefix("handoff: /here/a: ") is some(reason)
      and address == "handoff: \"{named}file:///here/a/x%20y\": {reason}"
  })
}

test "a mailbox that can't be made names each address, with any +LINE, and then the project" {
  with_machine(() => {
    for name in ["a/x", "a/y", "file"] { write_file(name, "") }
    files = "a/x:2 file:///here/a/y:3 +4 file:///here/a/x"
    lines = ["file:///here/a/y:3", "\"+4 file:///here/a/x\"", "/here/a"].map(
      named => "handoff: {named}: \"/here/file\": it isn't a folder\n"
    )
    expect run_command("HANDOFF_DIR=/here/file open --app editor -g {files}")
      == CommandResult { exit_code: 1, stderr: lines.join("") }
  })
}
