// A request that races with the end of one copy, or with the start of the next.
import sim
import tasks
import server/scenarios { start_command, wait }
import ../mailbox { Entry }
import ./editors { Editors, Journal }
import ./launches { copy_of, open, quit_at_each_step }
import ./machine { answer_as_owner, lock_a, mailbox_of_a, oldest_request, on_machine, with_machine }

with scenarios, Editors = Journal.new()

test "a request to a copy that's quitting goes to the next, and an accepted one doesn't" {
  with_machine(() => {
    expect open("a/x a/quit a/y").exit_code == 0
    expect Editors.opened() == ["1 /here/a/x", "1 /here/a/quit", "2 /here/a/y"]
    expect Editors.most_running() == 1
  })
}

test "launches that race with the very end of a copy each get their file opened once" {
  with_machine(() => {
    ending = each("quit", "crash")
    first = copy_of(open("a/{ending}"))
    wait(each(9990ms, 10s))
    ids = simulate(only: [], () => tasks.map(["a/x", "a/y"], file => open(file))).map(copy_of)
    wait(5s)
    expect ids[0] == ids[1] and ids[0] != first and Editors.most_running() == 1
    expect Editors.opened().sorted() == ["1 /here/a/{ending}", "2 /here/a/x", "2 /here/a/y"]
  })
}

test "a file that's accepted just as its copy quits isn't given to another" {
  with_machine(() => {
    owner = lock_a()
    launch = start_command("open --app editor a/x")
    expect launch.wait_for_exit(1s) is none

    quit_at_each_step(owner, launch, each(:open, :closed, :lost))
    expect launch.exit_code() == 0 and launch.stdout() == "opened\t7\t/here/a\t/here/a/x\n"
    wait(5s)
    expect Editors.starts() == 0
  })
}

// Returns what an owner would find, if it swept the drafts and read the inbox now.
fn look_as_owner() -> List<Entry> {
  on_machine(() => {
    box = mailbox_of_a()
    box.sweep_drafts()
    var entries = List<Entry>()
    for name in box.request_names() { entries.append(box.read_request(name) else []) }
    entries
  })
}

test "an owner that looks while a request is being written neither loses it nor sees a part" {
  with_machine(() => {
    _owner = lock_a()
    operation = each(1..=160)
    (launch, seen) = sim.pause_at_file_operation(
      operation,
      1m,
      () => {
        started = start_command("open --app editor a/x a/y")
        _ = started.wait_for_exit(3s)
        started
      },
      _ => look_as_owner().size,
    )

    expect seen == 0 or seen == 2
    if operation == 160 { expect seen == 2 }  // So no step was left out.
    expect launch.exit_code() is none
    expect look_as_owner().map(entry => entry.path) == ["/here/a/x", "/here/a/y"]
  })
}

test "an owner that looks while a request is being removed never takes it for a new one" {
  with_machine(() => {
    _owner = lock_a()
    launch = start_command("open --app editor a/x")
    expect launch.wait_for_exit(1s) is none
    answer_as_owner(oldest_request(), 0, :open)

    operation = each(1..=40)
    (exit_code, seen) = sim.pause_at_file_operation(
      operation,
      1m,
      () => launch.wait_for_exit(1m),
      _ => look_as_owner(),
    )

    if operation == 40 { expect seen is none }  // So no step was left out.
    expect exit_code == 0 and (seen else []).all(entry => entry.answer is not none)
  })
}
