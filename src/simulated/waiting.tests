// How `open --wait` follows a file until it is closed or lost.
import io
import server/scenarios { start_command }
import ./editors { Editors, Journal }
import ./launches { copy_of, open, quit_at_each_step, start_waiting }
import ./machine {
  answer_as_owner, lock_a, mailbox_of_a, oldest_request, on_machine, post, with_machine,
}

with scenarios, Editors = Journal.new()

test "--wait returns when its file is closed, even for the launch that started the copy" {
  with_machine(() => {
    launch = start_waiting("a/brief")
    opened = launch.stdout()
    expect opened.starts_with("opened\t") and launch.wait_for_exit(7s) is none
    expect launch.wait_for_exit(2s) == 0 and Editors.running() == 1
    expect launch.stdout() == opened + opened.replace("opened", "closed")
  })
}

test "--wait waits for all its files, and a clean exit closes them for every launch" {
  with_machine(() => {
    (first, second) = (start_waiting("a/x a/brief"), start_waiting("a/x"))
    expect first.wait_for_exit(20s) is none and second.exit_code() is none
    expect open("a/quit").exit_code == 0
    expect first.wait_for_exit(11s) == 0 and second.wait_for_exit(1s) == 0
  })
}

test "--wait fails if the copy crashes" {
  with_machine(() => {
    launch = start_waiting("a/x")
    id = copy_of(open("a/crash"))
    expect launch.wait_for_exit(11s) == 1
    expect launch.stderr() == "handoff: /here/a/x: copy {id} ended without closing it\n"
  })
}

test "--wait fails, and doesn't hang, if its mailbox or its answer is removed" {
  with_machine(() => {
    launch = start_waiting("a/x")
    (removes_all, request) = (each(true, false), oldest_request())
    on_machine(() => {
      box = mailbox_of_a()
      if removes_all { io.remove_tree(box.path) } else { io.remove("{box.inbox()}/{request}/0") }
    })

    expect launch.wait_for_exit(1s) == 1 and not launch.stdout().contains("closed")
    expect Editors.running() == 1
  })
}

test "--wait fails if its owner is killed, even if a successor takes the lock unseen" {
  with_machine(() => {
    _first = post(["y"])
    owner = start_command("own --app /bin/editor /here/a")
    launch = start_waiting("a/x")
    launch.signal(:stop)
    owner.signal(:kill)
    if each(true, false) { expect open("a/z").exit_code == 0 }

    launch.signal(:cont)
    expect launch.wait_for_exit(1s) == 1 and launch.stderr().ends_with("without closing it\n")
    expect Editors.opened().count(line => line.ends_with("/x")) == 1
  })
}

test "--wait follows its file to the next copy" {
  with_machine(() => {
    first = copy_of(open("a/quit"))
    launch = open("--wait a/brief")
    id = copy_of(launch)
    expect id != first and launch.stdout.ends_with("closed\t{id}\t/here/a\t/here/a/brief\n")
  })
}

test "a file that's closed just as its copy quits is reported as closed" {
  with_machine(() => {
    owner = lock_a()
    launch = start_waiting("a/x")
    answer_as_owner(oldest_request(), 0, :open)
    expect launch.wait_for_exit(1s) is none

    quit_at_each_step(owner, launch, :closed)
    expect launch.exit_code() == 0 and launch.stderr() == ""
    expect launch.stdout() == "opened\t7\t/here/a\t/here/a/x\nclosed\t7\t/here/a\t/here/a/x\n"
  })
}
