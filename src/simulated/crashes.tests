// Files that crash the application, which have to fail alone.
import tasks
import server/scenarios { HostProcess, read_file, start_command, wait }
import ./editors { Editors, Journal, Style }
import ./launches { open }
import ./machine { with_machine }

with scenarios, Editors = Journal.new()

test "a launch gives up on a file that crashes every copy" {
  with_machine(() => {
    launch = open("a/x a/poison")
    expect launch.exit_code == 1 and launch.stdout.ends_with("\t/here/a/x\n")
    (message, some(log)) = launch.stderr.trim().cut_text(" See ") else panic("no log is named")
    expect message == "handoff: /here/a/poison: 3 copies ended without taking it."
    wait(1s)  // The last owner tells the launch before it writes its last line.
    expect read_file(log.trim_chars("\""))
      == "handoff: \"/bin/editor\" took no file, and ended with code 3\n".repeat(3)
    expect Editors.starts() == 4 and open("a/y").exit_code == 0
  })
}

test "a bad file ends four copies at most, even if its first strike is a copy that had answered" {
  with_machine(() => {
    Editors.choose(:batch(:reads_ahead))
    expect open("a/x a/bad").exit_code == 1
    wait(5s)
    expect Editors.opened() == ["2 /here/a/x"] and Editors.crashes().keys() == [1, 2, 3, 4]
  })
}

type File = good | bad1 | bad2
type Files = List<File> where 1 <= it.size <= 4

// The time until the next launch, which may come before the first crash or after it.
table Gap | time: Duration {
  short   | 20ms
  long    | 250ms
}

type Launches = List<(Files, Gap)> where it.size <= 3

fn check_bad_files(style: Style, launches: [(Files, Gap)]) {
  Editors.choose(:batch(style))
  var queue = List<Text>(), started = List<(HostProcess, List<Text>)>()
  for (files, gap) in launches {
    var paths = List<Text>()
    for file in files {
      paths.push(
        "/here/a/{file.name}{if file is :good { "{queue.size + paths.size}" } else { "" }}"
      )
    }

    queue.extend(paths)
    started.push((start_command("open --app editor {paths.join(" ")}"), paths))
    wait(gap.time)
  }

  // Each launch prints its good files in order, and names just its bad ones, with the log.
  for (launch, paths) in started {
    bad = paths.filter(path => path.contains("/bad"))
    expect launch.wait_for_exit(1m) == if bad.is_empty() { 0 } else { 1 }
    expect launch.stdout().lines().map(line => copy (line.cut_last('\t').1 else ""))
      == paths.filter(path => not bad.has(path))
    expect launch.stderr().lines().map(line => copy (line.split_text(": ").get(1) else "")) == bad
    expect launch.stderr().lines().all(line => line.contains("/log"))
  }

  wait(5s)
  crashes = Editors.crashes()
  for at, path in queue {
    if path.contains("/bad") {
      expect crashes.count((_, killer) => killer == path) <= 4
      continue
    }

    // A good file is opened once. After the first crash, no file ahead of it ends its copy.
    [line] =
      Editors.opened().filter(line => line.ends_with(path)) else panic("{path} wasn't opened once")
    number = line.cut(' ').0.to_int() else panic("no copy is named")
    if number > 1 and crashes.get(number) is some(killer) { expect not queue[..at].has(killer) }
  }

  expect Editors.starts() <= crashes.size + 1 and Editors.most_running() <= 1
}

test "two bad files fail alone, in any queue and for any editor" (
  style: Style,
  launches: Launches,
) {
  set_time_limit(120s)
  with_machine(() => check_bad_files(style, launches))
}

test "a bad file that's asked for again and again is still just one bad file" {
  with_machine(() => {
    again: Files = [:bad1, :bad2, :bad1, :bad1]
    check_bad_files(each(Style.all), [
      (again, each(Gap.all)),
      (again, :long),
      ([:good, :bad1], :short),
    ])
  })
}

test "a bad file that's taken back as it's tried still doesn't take the next file with it" {
  with_machine(() => {
    Editors.choose(:batch(:background))
    bad = start_command("open --app editor a/bad")
    wait(each(1500ms, 2s))
    good = start_command("open --app editor a/x")
    wait(100ms)
    bad.signal(:kill)

    expect good.wait_for_exit(1m) == 0
    wait(10s)
    expect Editors.opened() == ["3 /here/a/x"] and Editors.running() == 1
  })
}

test "after a crash, a file that's never answered holds up the rest until its launch has gone" {
  with_machine(() => {
    stuck = start_command("open --app editor a/poison a/unanswered a/y")
    wait(1s)
    behind = start_command("open --app editor a/x")
    expect behind.wait_for_exit(20s) is none

    stuck.signal(:kill)
    expect behind.wait_for_exit(4900ms) is none and behind.wait_for_exit(3s) == 0
    expect Editors.opened() == ["5 /here/a/x"]
  })
}

test "launches that race with a bad file each get their own opened once" {
  with_machine(() => {
    Editors.choose(:batch(each(Style.in_turn, :reads_ahead)))
    launches = simulate(only: [], () => tasks.map(["a/bad", "a/x", "a/y"], file => open(file)))
    wait(5s)
    expect launches.map(launch => launch.exit_code) == [1, 0, 0]
    expect Editors.opened().size == 2 and Editors.crashes().size <= 4
  })
}

test "launches that race with one bad file share its tries" {
  with_machine(() => {
    launches = simulate(only: [], () => tasks.map_index(2, _ => open("a/flaky-1-2-3-4-5-6-7")))
    expect launches.all(launch => launch.exit_code == 1) and 3 <= Editors.starts() <= 4
  })
}
