import file_details
import io
import sim
import server/scenarios {
  CommandResult, main_host, read_file, read_file_bytes, run_command, set_disk_fault, start_command,
  wait, write_file,
}
import ./simulated/editors { Editors, Journal }
import ./simulated/machine {
  answer_as_owner, lock_a, mailbox_of_a, on_machine, post, post_targets, unlock, with_machine,
}
import ./mailbox { Posted, State }
import ./places { Place, Position, Target }

with scenarios, Editors = Journal.new()

const own_a: Str = "own --app /bin/editor /here/a"

fn state_of(posted: Posted, index: Int) -> State? { on_machine(() => posted.answer(index))?.state }

test "an owner with nothing to open starts no application" {
  with_machine(() => {
    expect run_command(own_a)
      == CommandResult { exit_code: 1, stderr: "handoff: no request was waiting\n" }
    expect Editors.starts() == 0
  })
}

test "an owner whose files have all been taken back starts no application" {
  with_machine(() => {
    posted = post(["x"])
    on_machine(() => posted.take_back())
    expect run_command(own_a).exit_code == 1 and Editors.starts() == 0
  })
}

test "an owner feeds the application, and writes down what it says" {
  with_machine(() => {
    first = post(["x", "huge"])
    owner = start_command(own_a)
    wait(1s)
    expect state_of(first, 0) == :open and state_of(first, 1) == :refused("it's too large")

    second = post(["brief", "quit", "late"])
    wait(15s)
    expect state_of(second, 0) == :closed and state_of(first, 0) == :open

    expect owner.wait_for_exit(1m) == 0
    expect state_of(first, 0) == :closed and state_of(second, 2) is none
    expect Editors.opened() == ["1 /here/a/x", "1 /here/a/brief", "1 /here/a/quit"]
  })
}

test "a message may come in pieces, and other lines go to the log" {
  with_machine(() => {
    posted = post(["chatty"])
    owner = start_command(own_a)
    wait(500ms)
    expect state_of(posted, 0) is none

    wait(1s)
    expect state_of(posted, 0) == :open
    expect owner.stderr().lines() is [line] and line.ends_with(" printed loading")
  })
}

test "just the first 64 KiB of a line is read, however it arrives, and the next line is whole" {
  with_machine(() => {
    size = each(100, 65_516, 65_517, 65_518, 65_535, 65_536, 65_537, 131_072, 1_000_000)
    name = "wordy-{size}-{each(10_000, 65_536, 65_537, 2_000_000)}"
    posted = post([name, "huge", "x"])
    _ = start_command(own_a)
    wait(1s)

    start = "refused /here/a/{name}\t"
    line = start.pad_end(size, 'x') + "opened /here/a/huge"
    :refused(reason) = state_of(posted, 0) else panic("it wasn't refused")
    expect start.size + reason.size == min(line.size, 65_536) and line.starts_with(start + reason)
    expect state_of(posted, 1) == :refused("it's too large") and state_of(posted, 2) == :open
  })
}

test "a new owner cuts a large log and sweeps the drafts, but not if it gives way" {
  with_machine(() => {
    gives_way = each(true, false)
    _lock: io.Lock? = if gives_way { lock_a() } else { none }
    folder = on_machine(() => mailbox_of_a().path.display())
    (start, end) = ("x".repeat(1 << 20), "y".repeat(64 << 10))
    write_file("{folder}/log", start + end)
    write_file("{folder}/drafts/left/request", "")

    _ = run_command(own_a)
    expect read_file("{folder}/log") == if gives_way { start + end } else { end }
    expect (read_file("{folder}/drafts/left/request") is none) != gives_way
  })
}

table Burst  | size: Int {
  byte       | 1
  some_lines | 100_000
  rest       | (1 << 20) - (64 << 10)  // This just fills a log that has been cut.
  full       | 1 << 20
  flood      | 3 << 20
}

// What the copy does after a burst. An owner is started whenever it's needed.
type Then = idles | takes_file | quits | crashes
type Bursts = List<(Burst, Then)> where it.size <= 4

test "a log that passes 1 MiB is cut to its last 64 KiB, and no other is touched" (bursts: Bursts) {
  set_time_limit(120s)
  with_machine(() => {
    log = on_machine(() => mailbox_of_a().log())
    var expected = List<u8>(), starts = 1
    expect run_command("open --app editor a/x").exit_code == 0

    for number, (burst, then) in bursts {
      if then is :quits | :crashes {
        name = if then is :quits { "quit" } else { "crash" }
        expect run_command("open --app editor a/{name}").exit_code == 0
        wait(9900ms)
      }

      bytes = "{number}abcdef".repeat(burst.size / 7 + 1).bytes[..burst.size]
      on_machine(() => file_details.append(log, bytes, 0o600))
      expected.extend(bytes)
      if expected.size > 1 << 20 { expected = copy expected.last_items(64 << 10) }

      if then is :takes_file { expect run_command("open --app editor a/x").exit_code == 0 }
      wait(5s)
      found = read_file_bytes(log.display()) else []
      expect found.size == expected.size and found == expected

      expect run_command("open --app editor a/x").exit_code == 0
      if then is :quits | :crashes { starts += 1 }
      expect Editors.starts() == starts
    }
  })
}

test "a running owner clears away the request of a launch that was killed" {
  with_machine(() => {
    launch = start_command("open --app editor --wait a/x")
    wait(1s)
    launch.signal(:kill)
    expect run_command("open --app editor a/y").exit_code == 0
    expect on_machine(() => mailbox_of_a().request_names()) == []
  })
}

test "a file is offered again if its copy ends before the answer can be saved" {
  with_machine(() => {
    posted = post(["brief", "quit"])
    owner = start_command(own_a)
    wait(1s)
    set_disk_fault(:full)
    expect owner.wait_for_exit(1m) == 0
    set_disk_fault(:ok)

    _ = start_command(own_a)
    wait(1s)
    expect Editors.opened() == ["1 /here/a/brief", "1 /here/a/quit", "2 /here/a/quit"]
    expect state_of(posted, 0) == :lost and state_of(posted, 1) == :open
  })
}

test "a second owner gives way" {
  with_machine(() => {
    _posted = post(["x"])
    _ = start_command(own_a)
    wait(1s)
    expect run_command(own_a) == CommandResult { exit_code: 3 }
    expect Editors.starts() == 1
  })
}

test "an owner outwaits a launch that's only looking at the lock, even a slow one" {
  with_machine(() => {
    posted = post(["x"])
    look = lock_a()
    owner = start_command(own_a)
    wait(each(50ms, 800ms))
    expect Editors.starts() == 0

    unlock(look)
    expect owner.wait_for_exit(2s) is none and state_of(posted, 0) == :open
  })
}

test "an owner keeps the lock from its copy's start until the last answer is saved" {
  with_machine(() => {
    posted = post(["quit"])
    operation = each(1..=100)
    (_, looked) = sim.pause_at_file_operation(
      operation,
      1m,
      () => run_command(own_a),
      _ => {
        is_vacant = on_machine(() => mailbox_of_a().is_vacant())
        expect not is_vacant or Editors.starts() == 0 or state_of(posted, 0) == :closed
      },
    )

    if operation == 100 { expect looked is none }  // So no step was left out.
    expect state_of(posted, 0) == :closed
  })
}

test "what a killed owner had open is marked as lost, and only the rest is offered again" {
  with_machine(() => {
    posted = post(["brief", "x"])
    first = start_command(own_a)
    wait(1s)
    first.signal(:kill)

    _ = start_command(own_a)
    wait(2s)
    expect state_of(posted, 0) == :lost and state_of(posted, 1) == :open
    expect Editors.opened() == ["1 /here/a/brief", "2 /here/a/x"]
  })
}

type History = List<State?> where it.size <= 4

test "a new owner offers just what has no answer, oldest first" (first: History, second: History) {
  with_machine(() => {
    var requests = List<Posted>(), expected = List<Text>()
    for number, history in [first, second] {
      names: List<Text> = List.filled_by(history.size, index => "{number}-{index}")
      posted = post(names.map(name => name[..]))
      for index, state in history {
        if state is some(earlier) {
          answer_as_owner(posted.name, index, earlier)
        } else {
          expected.push("1 /here/a/{names[index]}")
        }
      }

      requests.push(posted)
      wait(10ms)
    }

    _ = start_command(own_a)
    wait(1s)
    expect Editors.opened() == expected
    for number, history in [first, second] {
      for index, earlier in history {
        now: State? = if earlier is none {
          :open
        } else if earlier == :open {
          :lost
        } else {
          earlier
        }

        expect state_of(requests[number], index) == now
      }
    }
  })
}

test "a request with an answer that can't be read waits, and doesn't hold up the next" {
  with_machine(() => {
    damaged = post(["x", "y"])
    on_machine(() => damaged.folder.save("0", "?"))
    _next = post(["z"])
    owner = start_command(own_a)
    wait(5s)
    expect Editors.opened() == ["1 /here/a/z"] and owner.stderr().lines().size == 1

    answer_as_owner(damaged.name, 0, :closed)
    wait(2s)
    expect Editors.opened() == ["1 /here/a/z", "1 /here/a/y"]
  })
}

test "an owner notices a request at once, or soon if it can't watch the inbox" {
  with_machine(() => {
    can_watch = each(true, false)
    if not can_watch { main_host().edit_disk(disk => disk.max_watches = 0) }
    _first = post(["x"])
    _ = start_command(own_a)
    wait(each(1000ms, 1025ms))  // One of these would come just after a poll.

    second = post(["y"])
    wait(if can_watch { 20ms } else { 100ms })
    expect state_of(second, 0) == :open
  })
}

test "a signal to the owner goes to the application, and the owner reports how that ended" {
  with_machine(() => {
    posted = post(["x"])
    owner = start_command(own_a)
    wait(1s)
    owner.signal(each(:term, :int, :hup))
    expect owner.wait_for_exit(1s) == 0 and state_of(posted, 0) == :lost
  })
}

test "a full disk doesn't end the application, and its answers are saved once there's room" {
  with_machine(() => {
    posted = post(["brief"])
    owner = start_command(own_a)
    wait(1s)

    set_disk_fault(:full)
    wait(20s)
    expect state_of(posted, 0) == :open and Editors.running() == 1
    expect owner.stderr().lines().size == 1

    set_disk_fault(:ok)
    wait(2s)
    expect state_of(posted, 0) == :closed
  })
}

test "an owner that can't tell whether a launch is still there holds its files until it can" {
  with_machine(() => {
    Editors.choose(:slow)
    posted = post_targets(List.filled_by(80, at => Target { path: "/{at}".pad_end(4000, 'x') }))
    _ = start_command(own_a)
    wait(1s)

    has_gone = each(true, false)
    if has_gone { unlock(posted.lock) }

    inbox = on_machine(() => mailbox_of_a().inbox().display())
    hidden = each(copy inbox, "{inbox}/{posted.name}")
    main_host().edit_disk(disk => disk.denied = [hidden])
    wait(20s)
    on_their_way = Editors.opened().size
    expect on_their_way <= 10 + (128 << 10) / 4000

    main_host().edit_disk(disk => disk.denied = [])
    wait(20s)
    expect Editors.opened().size == if has_gone { on_their_way } else { 80 }
  })
}

test "a launch that tidies up while the next owner reads doesn't get its file opened again" {
  with_machine(() => {
    posted = post(["quit"])
    expect run_command(own_a).exit_code == 0 and state_of(posted, 0) == :closed

    // At each of the owner's steps in turn, the launch drops its lock and removes the answer.
    operation = each(1..=60)
    (_, tidied) = sim.pause_at_file_operation(
      operation,
      1m,
      () => run_command(own_a),
      _ => {
        unlock(posted.lock)
        on_machine(() => io.remove("{mailbox_of_a().inbox()}/{posted.name}/0", durable: false))
      },
    )

    if operation == 60 { expect tidied is none }  // So no step was left out.
    expect Editors.starts() == 1
  })
}

fn at(name: Str, line: Position, column: Position) -> Target {
  Target { path: "/here/a/{name}", place: Place { line, column } }
}

test "each request is sent with its own place, which it keeps if it passes to a successor" {
  with_machine(() => {
    ending = each("quit", "crash")
    plain = Target { path: "/here/a/x" }
    _posted = post_targets([at("x", 1, 2), at(ending, 3, 4), plain, at("x", 5, 6)])
    expect run_command(own_a).exit_code == 0

    _ = start_command(own_a)
    wait(1s)
    expect Editors.opened()
      == ["1 /here/a/x\t1\t2", "1 /here/a/{ending}\t3\t4", "2 /here/a/x", "2 /here/a/x\t5\t6"]
  })
}
