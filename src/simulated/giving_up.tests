// How many copies a launch starts before it gives up on a project.
import tasks
import server/scenarios { run_command, start_command, wait, write_file }
import ./editors { Editors, Journal, Style }
import ./launches { open, quit_at_each_step }
import ./machine { answer_as_owner, lock_a, oldest_request, post, with_machine }

with scenarios, Editors = Journal.new()

test "a launch gives up on copies that keep quitting cleanly without an answer" {
  with_machine(() => {
    expect open("a/ignored").exit_code == 1 and Editors.starts() == 3
  })
}

test "an answer with no newline doesn't count, even if its copy exits with 0" {
  with_machine(() => {
    launch = open("a/no-newline")
    expect launch.exit_code == 1 and launch.stdout == "" and Editors.starts() == 3
    expect launch.stderr.starts_with(
      "handoff: /here/a/no-newline: 3 copies ended without taking it."
    )
  })
}

test "an application that takes nothing is started three times for a file, and twelve for many" {
  with_machine(() => {
    (count, starts) = each((1, 3), (2, 7), (3, 10), (4, 12), (100, 12))
    name = each("poison", "ignored")
    for number in 0..count { write_file("a/{number}/{name}", "") }

    launch = open(List.filled_by(count, number => "a/{number}/{name}").join(" "))
    expect launch.exit_code == 1 and launch.stdout == "" and launch.stderr.lines().size == count
    wait(5s)
    expect Editors.starts() == starts
  })
}

test "three bad files are outlasted, and more stop a launch at twelve copies, in any order" {
  with_machine(() => {
    Editors.choose(:batch(each(Style.all)))
    (count, is_outlasted) = each((3, true), (4, false), (20, false))
    form = each("a/badN a/goodN", "a/goodN a/badN", "a/badN")
    launch = open(List.filled_by(count, at => form.replace("N", "{at}")).join(" ") + " a/last")
    wait(5s)
    expect launch.exit_code == 1 and Editors.starts() <= 12
    if is_outlasted {
      expect launch.stdout.ends_with("/last\n")
    } else {
      expect Editors.starts() == 12
    }
  })
}

test "a copy that answers and exits with 0 counts against no file, however many do" {
  with_machine(() => {
    expect open("a/quit ".repeat(15) + "a/x").exit_code == 0 and Editors.starts() == 16
  })
}

test "two bad files don't keep a file from opening, however many copies quit in between" {
  with_machine(() => {
    write_file("a/sub/poison", "")
    launch = open("a/poison a/sub/poison " + "a/quit ".repeat(12) + "a/x")
    expect launch.stdout.lines().size == 13 and launch.stderr.lines().size == 2
  })
}

test "an answer ends a row of failed copies, so a launch may outlast more than twelve" {
  with_machine(() => {
    files = List.filled_by(7, at => "a/flaky-{3 * at + 1}-{3 * at + 2}")
    expect open(files.join(" ")).exit_code == 0 and Editors.starts() == 21
  })
}

test "only three failures in a row make a launch give up" {
  with_machine(() => {
    kind = each("flaky", "fatal")
    (last_file, exit_code) = each(("{kind}-4-5", 0), ("{kind}-4-5-6", 1))
    expect open("a/{kind}-1-2 a/{last_file}").exit_code == exit_code and Editors.starts() == 6
  })
}

test "a row of failures ends when another launch's owner takes one of the files" {
  with_machine(() => {
    kind = each("flaky", "fatal")
    launch = start_command("open --app editor a/{kind}-1-2 a/{kind}-4")
    wait(3s)
    launch.signal(:stop)
    wait(3s)
    expect Editors.starts() == 2
    expect run_command("own --app /bin/editor /here/a").exit_code == 0

    launch.signal(:cont)
    expect launch.wait_for_exit(1m) == 0
    expect Editors.opened() == ["3 /here/a/{kind}-1-2", "5 /here/a/{kind}-4"]
  })
}

test "a row of failures ends when a later file is answered before an earlier one" {
  with_machine(() => {
    kind = each("flaky", "fatal")
    launch = start_command("open --app editor a/{kind}-1-2-3 a/y")
    wait(3s)
    launch.signal(:stop)
    wait(3s)
    expect Editors.starts() == 2
    answer_as_owner(oldest_request(), 1, :closed)

    launch.signal(:cont)
    expect launch.wait_for_exit(1m) == 0 and Editors.opened() == ["4 /here/a/{kind}-1-2-3"]
  })
}

test "a row of failures ends when the launch's owner takes another launch's file" {
  with_machine(() => {
    kind = each("flaky", "fatal")
    _earlier = post(["{kind}-1-2"])
    expect open("a/{kind}-4-5").exit_code == 0
    expect Editors.opened() == ["3 /here/a/{kind}-1-2", "6 /here/a/{kind}-4-5"]
  })
}

test "launches that race to start a broken application all give up" {
  with_machine(() => {
    file: Str = "a/fatal-1-2-3-4-5-6-7"
    launches = simulate(only: [], () => tasks.map_index(2, _ => open(file)))
    expect launches.all(launch => launch.exit_code == 1) and Editors.starts() == 6
  })
}

test "three more copies are tried after an answer, whichever file it's for and whenever it comes" {
  set_time_limit(120s)
  with_machine(() => {
    failures = each(1..=3)
    file = "a/fatal-1-2-3-4-5-6-7"
    launch = start_command("open --app editor {file} {file} {file}")
    wait(2s * failures - 1s)
    launch.signal(:stop)
    wait(3s)
    expect Editors.starts() == failures

    // Another launch's owner has the project now.
    owner = lock_a()
    launch.signal(:cont)
    expect launch.wait_for_exit(1s) is none

    quit_at_each_step(owner, launch, :closed, index: each(0..3))
    expect launch.exit_code() == 1 and Editors.starts() == failures + 3
  })
}
