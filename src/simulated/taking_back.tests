// Launches that are killed or time out, and so take back their unanswered files.
import file_details
import sim
import system
import server/scenarios { CommandResult, HostProcess, main_host, start_command, wait, write_file }
import ./editors { Editors, Journal }
import ./launches { copy_of, open, start_waiting }
import ./machine {
  lock_a, lock_drafts_of_a, mailbox_of_a, oldest_request, on_machine, post, unlock, with_machine,
}

with scenarios, Editors = Journal.new()

test "a launch that's killed while it waits for a copy leaves nothing to open later" {
  with_machine(() => {
    _ = open("a/quit")
    start_waiting("a/x").signal(:kill)
    expect open("a/y").exit_code == 0
    expect Editors.opened() == ["1 /here/a/quit", "2 /here/a/y"]
  })
}

// What becomes of a launch after a second.
table Fate  | options: Str {
  stays     | ""
  killed    | ""
  times_out | "--timeout 1s"
  lingers   | "--timeout 1s --wait"
}

// With lines of nearly 4 KB, these take less than a second, fit in a pipe, and far overflow one.
table Load | count: Int {
  light    | 2
  medium   | 15
  heavy    | 80
}

type Crowd = List<(Load, Fate)> where 1 <= it.size <= 3

fn check_taking_back(crowd: [(Load, Fate)], after_crash: Bool) {
  Editors.choose(:slow)
  deep = "/here/a" + "/{"d".repeat(250)}".repeat(15)
  write_file("{deep}/x", "")
  on_machine(() => file_details.make_symlink(system.any_path(deep), "deep"))

  if after_crash { _ = start_command("open --app editor a/crash-once") }
  wait(20ms)

  var launches = List<HostProcess>()
  for number, (load, fate) in crowd {
    files = List.filled_by(load.count, at => "deep/{number}-{at}")
    launches.push(start_command("open --app editor {fate.options} {files.join(" ")}"))
    wait(20ms)
  }

  wait(1s)
  for number, (_, fate) in crowd {
    if fate is :killed { launches[number].signal(:kill) }
  }

  wait(1s)
  read_in_time = Editors.opened().size

  // Those that wait for a close are kept from seeing it, so that the next owner finds them there.
  waiters = launches.filter(launch => launch.words().has("--wait"))
  for waiter in waiters { waiter.signal(:stop) }
  expect open("a/quit").exit_code == 0 and open("a/next").exit_code == 0
  for waiter in waiters {
    opened = waiter.stdout()
    waiter.signal(:cont)
    expect waiter.wait_for_exit(1s) == if waiter.stderr() == "" { 0 } else { 1 }
    expect waiter.stdout() == opened + opened.replace("opened\t", "closed\t")
  }

  // Each launch's files are read whole, once and in order, and none is missing unless it has gone.
  lines = Editors.opened().filter(line => not line.ends_with("/crash-once"))
  copy_number = if after_crash { 2 } else { 1 }
  var expected = List<Text>()
  for number, (load, fate) in crowd {
    start = "{copy_number} {deep}/{number}-"
    count = if fate is :stays { load.count } else { lines.count(line => line.starts_with(start)) }
    expected.append(List.filled_by(count, at => "{start}{at}"))

    // A second after it has gone, those that are still to come are within 128 KiB of what's read.
    late = Editors.opened()[read_in_time..]
    if fate is not :stays and late.find_last_where(line => line.starts_with(start)) is some(last) {
      expect late[..last + 1].sum(line => line.size + "open".size) <= 128 << 10
    }
  }

  expect lines == expected + ["{copy_number} /here/a/quit", "{copy_number + 1} /here/a/next"]
}

test "however launches end, no more of their files are sent, and the rest keep their order" (
  crowd: Crowd,
  after_crash: Bool,
) {
  set_time_limit(120s)
  with_machine(() => check_taking_back(crowd, after_crash))
}

test "however a large launch ends, no more of its files are sent, and the next launch's all are" {
  set_time_limit(120s)
  with_machine(() => {
    check_taking_back([(:heavy, each(Fate.all)), (:medium, :stays)], after_crash: each(false, true))
  })
}

test "--timeout limits the wait for acceptance, and not the wait for a close" {
  with_machine(() => {
    expect open("--wait --timeout 2s a/brief").exit_code == 0
    _ = open("a/quit")
    expect open("--timeout 2s a/x") == CommandResult {
      exit_code: 1,
      stderr: "handoff: /here/a/x: no copy took it in 2s, though one still may\n",
    }

    expect open("--timeout 0s a/x").exit_code == 2
    expect open("a/y").exit_code == 0 and Editors.opened().last() == "2 /here/a/y"
    expect Editors.opened().size == 3
  })
}

test "with --wait, files that time out are taken back, and the launch waits for its others" {
  with_machine(() => {
    Editors.choose(:slow)
    second = each("never", "slow")
    launch = start_command("open --app editor --wait --timeout 1s a/crash-once a/{second} a/b")
    wait(4s)
    id = copy_of(open("--timeout 5s a/c"))
    expect launch.exit_code() is none

    expect open("a/quit").exit_code == 0 and launch.wait_for_exit(1s) == 1
    expect Editors.opened()
      == ["1 /here/a/crash-once"]
        + ["crash-once", second, "c", "quit"].map(name => "2 /here/a/{name}")

    fields = "{id}\t/here/a\t/here/a/crash-once"
    reason = "no copy took it in 1s, though one still may"
    expect launch.stdout() == "opened\t{fields}\nclosed\t{fields}\n"
    expect launch.stderr() == "handoff: /here/a/{second}: {reason}\nhandoff: /here/a/b: {reason}\n"
  })
}

test "a launch that has timed out with --wait is still told if its owner is killed" {
  with_machine(() => {
    _first = post(["y"])
    owner = start_command("own --app /bin/editor /here/a")
    launch = start_waiting("--timeout 1s a/x a/unanswered")
    launch.signal(:stop)
    owner.signal(:kill)
    expect open("a/z").exit_code == 0

    launch.signal(:cont)
    expect launch.wait_for_exit(1s) == 1 and launch.stderr().ends_with("without closing it\n")
  })
}

test "files are taken back even on a full disk, and if that fails otherwise, the launch leaves" {
  with_machine(() => {
    Editors.choose(:slow)
    (option, is_denied) = (each("", "--wait"), each(false, true))
    launch = start_command("open --app editor {option} --timeout 1s a/crash-once a/slow a/b")
    wait(800ms)
    mark = "{on_machine(() => mailbox_of_a().inbox().display())}/{oldest_request()}/too-late"
    main_host()
      .edit_disk(disk => if is_denied { disk.denied = [mark] } else { disk.free_bytes = 0 })
    expect (launch.wait_for_exit(10s) is none) == (option == "--wait" and not is_denied)
    expect launch.stderr().contains("stopped waiting") == (option == "--wait" and is_denied)
    wait(10s)
    expect launch.stdout().ends_with("/crash-once\n")
      and Editors.opened().last() == "2 /here/a/slow"
  })
}

test "--timeout holds while an owner is stuck sweeping the drafts, and counts that time" {
  with_machine(() => {
    _owner = lock_a()
    sweep = lock_drafts_of_a()
    launch = start_command("open --app editor --timeout 2s a/x")
    expect launch.wait_for_exit(1500ms) is none
    if each(true, false) { unlock(sweep) }

    expect launch.wait_for_exit(1s) == 1
  })
}

test "--timeout holds wherever an owner or another launch is stuck" {
  with_machine(() => {
    _earlier = post(["y"])
    command = each("own --app /bin/editor /here/a", "open --app editor a/z")
    operation = each(1..=160)
    (_, looked) = sim.pause_at_file_operation(
      operation,
      1m,
      () => start_command(command).wait_for_exit(10s),
      _ => {
        launch = start_command("open --app editor --timeout 2s a/x")
        code = launch.wait_for_exit(2500ms)
        expect code == if launch.stdout() == "" { 1 } else { 0 }
      },
    )

    if operation == 160 { expect looked is none }  // So no step was left out.
  })
}
