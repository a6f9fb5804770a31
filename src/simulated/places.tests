// How `open --goto` hands over a line and a column.
import file_details
import tasks
import server/scenarios { CommandResult, wait, write_file }
import ./editors { Editors, Journal, Style }
import ./launches { copy_of, open }
import ./machine { on_machine, with_machine }

with scenarios, Editors = Journal.new()

test "--goto hands over each place in order and prints it, and without it there are none" {
  with_machine(() => {
    write_file("a/x", "")
    (option, expected) = each(
      ("-g", ["x\t12\t3", "y", "x\t7\t1"]),
      ("--goto --", ["x\t12\t3", "y", "x\t7\t1"]),
      ("", ["x:12:3", "y", "x:007"]),
    )
    launch = open("{option} a/x:12:3 a/y a/x:007")
    id = copy_of(launch)
    expect Editors.opened() == expected.map(name => "1 /here/a/{name}")
    expect launch.stdout == expected.map(name => "opened\t{id}\t/here/a\t/here/a/{name}\n").join("")
  })
}

test "a file's real path and project are found from FILE alone" {
  with_machine(() => {
    write_file("b/x", "")
    on_machine(() => file_details.make_symlink("../b/x", "a/link"))
    expect open("-g a/link:2:/../../a/y").stdout.ends_with("\t/here/b\t/here/b/x\t2\t1\n")
  })
}

test "nothing opens for a place with no file after it, or for a lone argument that fails" {
  with_machine(() => {
    expect open("-g a/x +12")
      == CommandResult { exit_code: 2, stderr: "handoff: \"+12\": a file has to follow it\n" }
    expect open("-g a/gone:3").exit_code == 1 and Editors.starts() == 0
    expect open("-g").stdout.ends_with("\t/here\n")
  })
}

test "a +LINE with no file after it is the only failure that's named, and - is never a file" {
  with_machine(() => {
    expect open("-g +3 file://far/x +4")
      == CommandResult { exit_code: 2, stderr: "handoff: \"+4\": a file has to follow it\n" }
    expect open("-g +3 - a/x").exit_code == 2 and Editors.starts() == 0
  })
}

test "a file that times out is named with its place" {
  with_machine(() => {
    id = copy_of(open("a/x"))
    expect open("-g --timeout 1s +3:4 a/unanswered a/y") == CommandResult {
      exit_code: 1,
      stdout: "opened\t{id}\t/here/a\t/here/a/y\n",
      stderr: "handoff: /here/a/unanswered:3:4: no copy took it in 1s, though one still may\n",
    }
  })
}

test "--wait prints a file's place in both lines, even if the copy ends its own with CR LF" {
  with_machine(() => {
    launch = open("-g +3 --wait a/crlf")
    fields = "{copy_of(launch)}\t/here/a\t/here/a/crlf\t3\t1"
    expect launch.stdout == "opened\t{fields}\nclosed\t{fields}\n"
  })
}

test "with --goto, a failure names its argument or its place, and doesn't stop the others" {
  with_machine(() => {
    id = copy_of(open("a/x"))
    expect open("-g a:1 +2 nowhere/x +3 a/huge +4 a/y") == CommandResult {
      exit_code: 1,
      stdout: "opened\t{id}\t/here/a\t/here/a/y\t4\t1\n",
      stderr: "handoff: a:1: a folder has no lines\n"
        + "handoff: \"+2 nowhere/x\": \"nowhere/\": no such file or folder\n"
        + "handoff: /here/a/huge:3:1: copy {id} refused it: \"it's too large\"\n",
    }
  })
}

test "places that race with copies that keep quitting each go to the copy that their launch names" {
  set_time_limit(120s)
  with_machine(() => {
    write_file("a/flaky", "")
    launches = simulate(only: [], () => tasks.map([1, 2, 3], n => open("-g a/flaky:{n}:{n}")))
    wait(5s)
    expect Editors.opened().size == 3
    for at, launch in launches {
      request = "/here/a/flaky\t{at + 1}\t{at + 1}"
      expect Editors.last_opener(request) == copy_of(launch).to_int()
    }
  })
}

test "a file that crashes the application is one bad file, however many places are waiting" {
  with_machine(() => {
    Editors.choose(:batch(each(Style.all)))
    for name in ["bad.c", "a.c"] { write_file("a/{name}", "") }
    launch = open("-g {List.filled_by(20, at => "a/bad.c:{at + 1}").join(" ")} a/a.c:7:2")
    wait(5s)
    expect launch.exit_code == 1 and launch.stderr.lines().size == 20
    expect launch.stdout.lines() is [line] and line.ends_with("\t/here/a/a.c\t7\t2")
    expect Editors.opened() is [taken] and taken.ends_with(" /here/a/a.c\t7\t2")
    expect Editors.starts() <= 5
  })
}
