// How `open` takes file:// addresses, and names those that fail.
import io
import server/scenarios { CommandResult, run_command, write_file }
import ./editors { Editors, Journal }
import ./launches { copy_of, open }
import ./machine { lock_drafts_of_a, on_machine, with_machine }

with scenarios, Editors = Journal.new()

test "an address opens the same file, in the same copy, as its path" {
  with_machine(() => {
    by_path = open("'a/inner/my notes'")
    _ = copy_of(by_path)
    before = each("", "--", "-g", "-g --")
    expect open("{before} file://{each("", "localhost")}/here/a/inner%2Fmy%20notes") == by_path
    expect Editors.opened() == ["1 /here/a/inner/my notes", "1 /here/a/inner/my notes"]
  })
}

test "an address that fails is named as it was typed, and doesn't stop the others" {
  with_machine(() => {
    id = copy_of(open("a/x"))
    expect open("{each("", "-g")} file://far/here/a/x file:///gone/x%20y file:///here/a/hug%65 a/y")
      == CommandResult {
        exit_code: 1,
        stdout: "opened\t{id}\t/here/a\t/here/a/y\n",
        stderr: "handoff: file://far/here/a/x: an address's host has to be empty or localhost\n"
          + "handoff: \"file:///gone/x%20y\": \"/gone/\": no such file or folder\n"
          + "handoff: /here/a/huge: copy {id} refused it: \"it's too large\"\n",
      }
  })
}

test "a bad address is named before a missing folder, whose argument is named only with --goto" {
  with_machine(() => {
    id = copy_of(open("a/x"))
    (option, named) = each(("", ""), ("-g", "gone/x: "))
    expect open("{option} gone/x file://far/x a/y") == CommandResult {
      exit_code: 1,
      stdout: "opened\t{id}\t/here/a\t/here/a/y\n",
      stderr: "handoff: file://far/x: an address's host has to be empty or localhost\n"
        + "handoff: {named}\"gone/\": no such file or folder\n",
    }
  })
}

test "an address on another host opens nothing, even if it could be a relative path" {
  with_machine(() => {
    on_machine(() => io.make_folders("file:/far/here/a"))
    expect open("{each("", "--", "-g", "-g +1")} file://far/here/a").exit_code == 1
    expect Editors.starts() == 0
    expect open("file:/far/here/a").stdout.ends_with("\t/here/file:/far/here/a\n")
  })
}

test "an address is one even beside a folder named file:, and ./ before it gives the path" {
  with_machine(() => {
    for name in ["a/x", "file:/here/a/x"] { write_file(name, "") }
    option = each("", "-g")
    expect open("{option} file:///here/a/x").stdout.ends_with("\t/here/a/x\n")
    expect open("{option} ./file:///here/a/x").stdout.ends_with("\t/here/file:/here/a/x\n")
  })
}

test "an address is named if its request can't be left, and another project's still opens" {
  with_machine(() => {
    _sweep = lock_drafts_of_a()
    (before, named) = each(("", ""), ("-g", ""), ("-g +3", "+3 "))
    launch = open("--timeout 1s {before} file:///here/a/x%20y a/z file:///here/b/z")
    expect launch.exit_code == 1 and Editors.opened() == ["1 /here/b/z"]
    expect launch.stderr.lines() is [address, project]
      and project.strip_prefix("handoff: /here/a: ") is some(reason)
      and address == "handoff: \"{named}file:///here/a/x%20y\": {reason}"
  })
}

test "a mailbox that can't be made names each address, with any +LINE, and then the project" {
  with_machine(() => {
    for name in ["a/x", "a/y", "file"] { write_file(name, "") }
    files = "a/x:2 file:///here/a/y:3 +4 file:///here/a/x"
    lines = ["file:///here/a/y:3", "\"+4 file:///here/a/x\"", "/here/a"].map(
      named => "handoff: {named}: \"/here/file\": it isn't a folder\n"
    )
    expect run_command("HANDOFF_DIR=/here/file open --app editor -g {files}")
      == CommandResult { exit_code: 1, stderr: lines.join("") }
  })
}
