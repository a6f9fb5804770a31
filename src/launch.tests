import file_details
import io
import sim
import system
import tasks
import server/scenarios {
  CommandResult, HostProcess, main_host, run_command, start_command, wait, write_file,
}
import ./simulated/editors { Editors, Journal, Style }
import ./simulated/launches { copy_of, open, start_waiting }
import ./simulated/machine {
  lock_a, lock_drafts_of_a, mailbox_of_a, oldest_request, on_machine, post, unlock, with_machine,
}

with scenarios, Editors = Journal.new()

test "a launch that's killed while it waits for a copy leaves nothing to open later" {
  with_machine(() => {
    _ = open("a/quit")
    start_waiting("a/x").signal(:kill)
    expect open("a/y").exit_code == 0
    expect Editors.opened() == ["1 /here/a/quit", "2 /here/a/y"]
  })
}

// What becomes of a launch after a second.
table Fate  | options: Str {
  stays     | ""
  killed    | ""
  times_out | "--timeout 1s"
  lingers   | "--timeout 1s --wait"
}

// With lines of nearly 4 KB, these take less than a second, fit in a pipe, and far overflow one.
table Load | count: Int {
  light    | 2
  medium   | 15
  heavy    | 80
}

type Crowd = List<(Load, Fate)> where 1 <= it.size <= 3

fn check_taking_back(crowd: [(Load, Fate)], after_crash: Bool) {
  Editors.choose(:slow)
  deep = "/here/a" + "/{"d".repeat(250)}".repeat(15)
  write_file("{deep}/x", "")
  on_machine(() => file_details.make_symlink(system.any_path(deep), "deep"))

  if after_crash { _ = start_command("open --app editor a/crash-once") }
  wait(20ms)

  var launches = List<HostProcess>()
  for number, (load, fate) in crowd {
    files = List.filled_by(load.count, at => "deep/{number}-{at}")
    launches.push(start_command("open --app editor {fate.options} {files.join(" ")}"))
    wait(20ms)
  }

  wait(1s)
  for number, (_, fate) in crowd {
    if fate is :killed { launches[number].signal(:kill) }
  }

  wait(1s)
  read_in_time = Editors.opened().size

  // Those that wait for a close are kept from seeing it, so that the next owner finds them there.
  waiters = launches.filter(launch => launch.words().has("--wait"))
  for waiter in waiters { waiter.signal(:stop) }
  expect open("a/quit").exit_code == 0 and open("a/next").exit_code == 0
  for waiter in waiters {
    opened = waiter.stdout()
    waiter.signal(:cont)
    expect waiter.wait_for_exit(1s) == if waiter.stderr() == "" { 0 } else { 1 }
    expect waiter.stdout() == opened + opened.replace("opened\t", "closed\t")
  }

  // Each launch's files are read whole, once and in order, and none is missing unless it has gone.
  lines = Editors.opened().filter(line => not line.ends_with("/crash-once"))
  copy_number = if after_crash { 2 } else { 1 }
  var expected = List<Text>()
  for number, (load, fate) in crowd {
    start = "{copy_number} {deep}/{number}-"
    count = if fate is :stays { load.count } else { lines.count(line => line.starts_with(start)) }
    expected.append(List.filled_by(count, at => "{start}{at}"))

    // A second after it has gone, those that are still to come are within 128 KiB of what's read.
    late = Editors.opened()[read_in_time..]
    if fate is not :stays and late.find_last_where(line => line.starts_with(start)) is some(last) {
      expect late[..last + 1].sum(line => line.size + "open".size) <= 128 << 10
    }
  }

  expect lines == expected + ["{copy_number} /here/a/quit", "{copy_number + 1} /here/a/next"]
}

test "however launches end, no more of their files are sent, and the rest keep their order" (
  crowd: Crowd,
  after_crash: Bool,
) {
  set_time_limit(120s)
  with_machine(() => check_taking_back(crowd, after_crash))
}

test "that holds for each way that a large launch can end, with another behind it" {
  set_time_limit(120s)
  with_machine(() => {
    check_taking_back([(:heavy, each(Fate.all)), (:medium, :stays)], after_crash: each(false, true))
  })
}

test "--timeout limits the wait for acceptance, and not the wait for a close" {
  with_machine(() => {
    expect open("--wait --timeout 2s a/brief").exit_code == 0
    _ = open("a/quit")
    expect open("--timeout 2s a/x") == CommandResult {
      exit_code: 1,
      stderr: "handoff: /here/a/x: no copy took it in 2s, though one still may\n",
    }

    expect open("--timeout 0s a/x").exit_code == 2
    expect open("a/y").exit_code == 0 and Editors.opened().last() == "2 /here/a/y"
    expect Editors.opened().size == 3
  })
}

test "with --wait, files that time out are taken back, and the launch waits for its others" {
  with_machine(() => {
    Editors.choose(:slow)
    second = each("never", "slow")
    launch = start_command("open --app editor --wait --timeout 1s a/crash-once a/{second} a/b")
    wait(4s)
    id = copy_of(open("--timeout 5s a/c"))
    expect launch.exit_code() is none

    expect open("a/quit").exit_code == 0 and launch.wait_for_exit(1s) == 1
    expect Editors.opened()
      == ["1 /here/a/crash-once"]
        + ["crash-once", second, "c", "quit"].map(name => "2 /here/a/{name}")

    fields = "{id}\t/here/a\t/here/a/crash-once"
    reason = "no copy took it in 1s, though one still may"
    expect launch.stdout() == "opened\t{fields}\nclosed\t{fields}\n"
    expect launch.stderr() == "handoff: /here/a/{second}: {reason}\nhandoff: /here/a/b: {reason}\n"
  })
}

test "a launch that has timed out with --wait is still told if its owner is killed" {
  with_machine(() => {
    _first = post(["y"])
    owner = start_command("own --app /bin/editor /here/a")
    launch = start_waiting("--timeout 1s a/x a/unanswered")
    launch.signal(:stop)
    owner.signal(:kill)
    expect open("a/z").exit_code == 0

    launch.signal(:cont)
    expect launch.wait_for_exit(1s) == 1 and launch.stderr().ends_with("without closing it\n")
  })
}

test "files are taken back even on a full disk, and if that fails otherwise, the launch leaves" {
  with_machine(() => {
    Editors.choose(:slow)
    (option, is_denied) = (each("", "--wait"), each(false, true))
    launch = start_command("open --app editor {option} --timeout 1s a/crash-once a/slow a/b")
    wait(800ms)
    mark = "{on_machine(() => mailbox_of_a().inbox().display())}/{oldest_request()}/too-late"
    main_host()
      .edit_disk(disk => if is_denied { disk.denied = [mark] } else { disk.free_bytes = 0 })
    expect (launch.wait_for_exit(10s) is none) == (option == "--wait" and not is_denied)
    expect launch.stderr().contains("stopped waiting") == (option == "--wait" and is_denied)
    wait(10s)
    expect launch.stdout().ends_with("/crash-once\n")
      and Editors.opened().last() == "2 /here/a/slow"
  })
}

test "--timeout holds while an owner is stuck sweeping the drafts, and counts that time" {
  with_machine(() => {
    _owner = lock_a()
    sweep = lock_drafts_of_a()
    launch = start_command("open --app editor --timeout 2s a/x")
    expect launch.wait_for_exit(1500ms) is none
    if each(true, false) { unlock(sweep) }

    expect launch.wait_for_exit(1s) == 1
  })
}

test "--timeout holds wherever an owner or another launch is stuck" {
  with_machine(() => {
    _earlier = post(["y"])
    command = each("own --app /bin/editor /here/a", "open --app editor a/z")
    operation = each(1..=160)
    (_, looked) = sim.pause_at_file_operation(
      operation,
      1m,
      () => start_command(command).wait_for_exit(10s),
      _ => {
        launch = start_command("open --app editor --timeout 2s a/x")
        code = launch.wait_for_exit(2500ms)
        expect code == if launch.stdout() == "" { 1 } else { 0 }
      },
    )

    if operation == 160 { expect looked is none }  // So no step was left out.
  })
}

// Starts launches under faults. They may be held up meanwhile, as by a disk with no room for their
// answers, but have to end once the faults are over.
fn launch_under_faults(arguments: [Str]) -> List<HostProcess> {
  launches = simulate(() => {
    started = arguments.map(words => start_command("open --app editor --timeout 30s {words}"))
    for launch in started { _ = launch.wait_for_exit(15s) }
    started
  })

  for launch in launches { expect launch.wait_for_exit(1m) is not none }
  launches
}

test "whatever fails, a launch ends, and succeeds only if its file was opened" {
  set_time_limit(120s)
  with_machine(() => {
    _ = open("a/quit")
    wait(9900ms)
    launches = launch_under_faults(["a/x", "a/y"])
    for at, file in ["/here/a/x", "/here/a/y"] {
      if launches[at].exit_code() == 0 {
        expect Editors.opened().any(line => line.ends_with(file))
        expect launches[at].stdout().ends_with("\t{file}\n")
      }
    }

    // Nothing blocks the next launch. A copy that hung may still open what it had been sent, but
    // nothing is left for the copy after it.
    expect open("a/quit").exit_code == 0
    settled = Editors.opened().size
    expect open("a/z").exit_code == 0
    wait(5s)
    expect Editors.opened()[settled..] == ["{Editors.starts()} /here/a/z"]

    // The copy that a launch was told of did open its file, and no later copy did.
    for launch in launches {
      if launch.stdout().trim().split('\t').list() is ["opened", id, _, file] {
        expect Editors.last_opener(file) == id.to_int()
      }
    }
  })
}

test "whatever fails, a bad file is never reported as opened, and doesn't block the next launch" {
  set_time_limit(120s)
  with_machine(() => {
    launch = launch_under_faults(["a/poison a/x"])[0]
    expect launch.exit_code() != 0 and not launch.stdout().contains("poison")
    if launch.stdout() != "" { expect Editors.opened().any(line => line.ends_with("/x")) }
    expect open("a/y").exit_code == 0
  })
}

test "whatever fails, --wait ends, and succeeds only after its file was closed" {
  set_time_limit(120s)
  with_machine(() => {
    began = Clock.monotonic()
    launch = launch_under_faults(["--wait a/brief"])[0]
    if launch.exit_code() == 0 { expect Clock.monotonic() - began >= 10s }
  })
}

test "--goto hands over each place in order and prints it, and without it there are none" {
  with_machine(() => {
    write_file("a/x", "")
    (option, expected) = each(
      ("-g", ["x\t12\t3", "y", "x\t7\t1"]),
      ("--goto --", ["x\t12\t3", "y", "x\t7\t1"]),
      ("", ["x:12:3", "y", "x:007"]),
    )
    launch = open("{option} a/x:12:3 a/y a/x:007")
    id = copy_of(launch)
    expect Editors.opened() == expected.map(name => "1 /here/a/{name}")
    expect launch.stdout == expected.map(name => "opened\t{id}\t/here/a\t/here/a/{name}\n").join("")
  })
}

test "a file's real path and project are found from FILE alone" {
  with_machine(() => {
    write_file("b/x", "")
    on_machine(() => file_details.make_symlink("../b/x", "a/link"))
    expect open("-g a/link:2:/../../a/y").stdout.ends_with("\t/here/b\t/here/b/x\t2\t1\n")
  })
}

test "a place with no file after it opens nothing, and nor does a lone argument that fails" {
  with_machine(() => {
    expect open("-g a/x +12")
      == CommandResult { exit_code: 2, stderr: "handoff: \"+12\": a file has to follow it\n" }
    expect open("-g a/gone:3").exit_code == 1 and Editors.starts() == 0
    expect open("-g").stdout.ends_with("\t/here\n")
  })
}

test "a +LINE with no file after it is the only failure that's named, and - is never a file" {
  with_machine(() => {
    expect open("-g +3 file://far/x +4")
      == CommandResult { exit_code: 2, stderr: "handoff: \"+4\": a file has to follow it\n" }
    expect open("-g +3 - a/x").exit_code == 2 and Editors.starts() == 0
  })
}

test "a file that times out is named with its place" {
  with_machine(() => {
    id = copy_of(open("a/x"))
    expect open("-g --timeout 1s +3:4 a/unanswered a/y") == CommandResult {
      exit_code: 1,
      stdout: "opened\t{id}\t/here/a\t/here/a/y\n",
      stderr: "handoff: /here/a/unanswered:3:4: no copy took it in 1s, though one still may\n",
    }
  })
}

test "--wait prints a file's place in both lines, even if the copy ends its own with CR LF" {
  with_machine(() => {
    launch = open("-g +3 --wait a/crlf")
    fields = "{copy_of(launch)}\t/here/a\t/here/a/crlf\t3\t1"
    expect launch.stdout == "opened\t{fields}\nclosed\t{fields}\n"
  })
}

test "with --goto, a failure names its argument or its place, and doesn't stop the others" {
  with_machine(() => {
    id = copy_of(open("a/x"))
    expect open("-g a:1 +2 nowhere/x +3 a/huge +4 a/y") == CommandResult {
      exit_code: 1,
      stdout: "opened\t{id}\t/here/a\t/here/a/y\t4\t1\n",
      stderr: "handoff: a:1: a folder has no lines\n"
        + "handoff: \"+2 nowhere/x\": \"nowhere/\": no such file or folder\n"
        + "handoff: /here/a/huge:3:1: copy {id} refused it: \"it's too large\"\n",
    }
  })
}

test "places that race with copies that keep quitting each go to the copy that their launch names" {
  set_time_limit(120s)
  with_machine(() => {
    write_file("a/flaky", "")
    launches = simulate(only: [], () => tasks.map([1, 2, 3], n => open("-g a/flaky:{n}:{n}")))
    wait(5s)
    expect Editors.opened().size == 3
    for at, launch in launches {
      request = "/here/a/flaky\t{at + 1}\t{at + 1}"
      expect Editors.last_opener(request) == copy_of(launch).to_int()
    }
  })
}

test "a file that crashes the application is one bad file, however many places are waiting" {
  with_machine(() => {
    Editors.choose(:batch(each(Style.all)))
    for name in ["bad.c", "a.c"] { write_file("a/{name}", "") }
    launch = open("-g {List.filled_by(20, at => "a/bad.c:{at + 1}").join(" ")} a/a.c:7:2")
    wait(5s)
    expect launch.exit_code == 1 and launch.stderr.lines().size == 20
    expect launch.stdout.lines() is [line] and line.ends_with("\t/here/a/a.c\t7\t2")
    expect Editors.opened() is [taken] and taken.ends_with(" /here/a/a.c\t7\t2")
    expect Editors.starts() <= 5
  })
}

test "whatever fails, a file is opened at its own place or not at all" {
  set_time_limit(120s)
  with_machine(() => {
    for name in ["a/x", "a/x:1"] { write_file(name, "") }
    on_machine(() => io.sync_tree("a"))

    launch = launch_under_faults(["-g a/x:1 a/x:2:3"])[0]
    opened = Set.of(Editors.opened().map(line => copy (line.cut(' ').1 else "")))
    asked: Set<Text> = Set.of(["/here/a/x:1", "/here/a/x\t2\t3"])
    expect asked.has_all(opened)
    if launch.exit_code() == 0 { expect opened == asked }
  })
}

test "an address opens the same file, in the same copy, as its path" {
  with_machine(() => {
    by_path = open("'a/inner/my notes'")
    _ = copy_of(by_path)
    before = each("", "--", "-g", "-g --")
    expect open("{before} file://{each("", "localhost")}/here/a/inner%2Fmy%20notes") == by_path
    expect Editors.opened() == ["1 /here/a/inner/my notes", "1 /here/a/inner/my notes"]
  })
}

test "an address that fails is named as it was typed, and doesn't stop the others" {
  with_machine(() => {
    id = copy_of(open("a/x"))
    expect open("{each("", "-g")} file://far/here/a/x file:///gone/x%20y file:///here/a/hug%65 a/y")
      == CommandResult {
        exit_code: 1,
        stdout: "opened\t{id}\t/here/a\t/here/a/y\n",
        stderr: "handoff: file://far/here/a/x: an address's host has to be empty or localhost\n"
          + "handoff: \"file:///gone/x%20y\": \"/gone/\": no such file or folder\n"
          + "handoff: /here/a/huge: copy {id} refused it: \"it's too large\"\n",
      }
  })
}

test "a bad address is named before a missing folder, whose argument is named only with --goto" {
  with_machine(() => {
    id = copy_of(open("a/x"))
    (option, named) = each(("", ""), ("-g", "gone/x: "))
    expect open("{option} gone/x file://far/x a/y") == CommandResult {
      exit_code: 1,
      stdout: "opened\t{id}\t/here/a\t/here/a/y\n",
      stderr: "handoff: file://far/x: an address's host has to be empty or localhost\n"
        + "handoff: {named}\"gone/\": no such file or folder\n",
    }
  })
}

test "an address on another host opens nothing, even if it could be a relative path" {
  with_machine(() => {
    on_machine(() => io.make_folders("file:/far/here/a"))
    expect open("{each("", "--", "-g", "-g +1")} file://far/here/a").exit_code == 1
    expect Editors.starts() == 0
    expect open("file:/far/here/a").stdout.ends_with("\t/here/file:/far/here/a\n")
  })
}

test "an address is one even beside a folder named file:, and ./ before it gives the path" {
  with_machine(() => {
    for name in ["a/x", "file:/here/a/x"] { write_file(name, "") }
    option = each("", "-g")
    expect open("{option} file:///here/a/x").stdout.ends_with("\t/here/a/x\n")
    expect open("{option} ./file:///here/a/x").stdout.ends_with("\t/here/file:/here/a/x\n")
  })
}

test "an address is named if its request can't be left, and another project's still opens" {
  with_machine(() => {
    _sweep = lock_drafts_of_a()
    (before, named) = each(("", ""), ("-g", ""), ("-g +3", "+3 "))
    launch = open("--timeout 1s {before} file:///here/a/x%20y a/z file:///here/b/z")
    expect launch.exit_code == 1 and Editors.opened() == ["1 /here/b/z"]
    expect launch.stderr.lines() is [address, project]
      and project.strip_prefix("handoff: /here/a: ") is some(reason)
      and address == "handoff: \"{named}file:///here/a/x%20y\": {reason}"
  })
}

test "a mailbox that can't be made names each address, with any +LINE, and then the project" {
  with_machine(() => {
    for name in ["a/x", "a/y", "file"] { write_file(name, "") }
    files = "a/x:2 file:///here/a/y:3 +4 file:///here/a/x"
    lines = ["file:///here/a/y:3", "\"+4 file:///here/a/x\"", "/here/a"].map(
      named => "handoff: {named}: \"/here/file\": it isn't a folder\n"
    )
    expect run_command("HANDOFF_DIR=/here/file open --app editor -g {files}")
      == CommandResult { exit_code: 1, stderr: lines.join("") }
  })
}
