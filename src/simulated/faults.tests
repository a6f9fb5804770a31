// What has to hold through kills, hangs, power cuts and a failing disk.
import io
import server/scenarios { HostProcess, start_command, wait, write_file }
import ./editors { Editors, Journal }
import ./launches { open }
import ./machine { on_machine, with_machine }

with scenarios, Editors = Journal.new()

// Starts launches under faults. They may be held up meanwhile, as by a disk with no room for their
// answers, but have to end once the faults are over.
fn launch_under_faults(arguments: [Str]) -> List<HostProcess> {
  launches = simulate(() => {
    started = arguments.map(words => start_command("open --app editor --timeout 30s {words}"))
    for launch in started { _ = launch.wait_for_exit(15s) }
    started
  })

  for launch in launches { expect launch.wait_for_exit(1m) is not none }
  launches
}

test "whatever fails, a launch ends, and succeeds only if its file was opened" {
  set_time_limit(120s)
  with_machine(() => {
    _ = open("a/quit")
    wait(9900ms)
    launches = launch_under_faults(["a/x", "a/y"])
    for at, file in ["/here/a/x", "/here/a/y"] {
      if launches[at].exit_code() == 0 {
        expect Editors.opened().any(line => line.ends_with(file))
        expect launches[at].stdout().ends_with("\t{file}\n")
      }
    }

    // Nothing blocks the next launch. A copy that hung may still open what it had been sent, but
    // nothing is left for the copy after it.
    expect open("a/quit").exit_code == 0
    settled = Editors.opened().size
    expect open("a/z").exit_code == 0
    wait(5s)
    expect Editors.opened()[settled..] == ["{Editors.starts()} /here/a/z"]

    // The copy that a launch was told of did open its file, and no later copy did.
    for launch in launches {
      if launch.stdout().trim().split('\t').list() is ["opened", id, _, file] {
        expect Editors.last_opener(file) == id.to_int()
      }
    }
  })
}

test "whatever fails, a bad file is never reported as opened, and doesn't block the next launch" {
  set_time_limit(120s)
  with_machine(() => {
    launch = launch_under_faults(["a/poison a/x"])[0]
    expect launch.exit_code() != 0 and not launch.stdout().contains("poison")
    if launch.stdout() != "" { expect Editors.opened().any(line => line.ends_with("/x")) }
    expect open("a/y").exit_code == 0
  })
}

test "whatever fails, --wait ends, and succeeds only after its file was closed" {
  set_time_limit(120s)
  with_machine(() => {
    began = Clock.monotonic()
    launch = launch_under_faults(["--wait a/brief"])[0]
    if launch.exit_code() == 0 { expect Clock.monotonic() - began >= 10s }
  })
}

test "whatever fails, a file is opened at its own place or not at all" {
  set_time_limit(120s)
  with_machine(() => {
    for name in ["a/x", "a/x:1"] { write_file(name, "") }
    on_machine(() => io.sync_tree("a"))

    launch = launch_under_faults(["-g a/x:1 a/x:2:3"])[0]
    opened = Set.of(Editors.opened().map(line => copy (line.cut(' ').1 else "")))
    asked: Set<Text> = Set.of(["/here/a/x:1", "/here/a/x\t2\t3"])
    expect asked.has_all(opened)
    if launch.exit_code() == 0 { expect opened == asked }
  })
}
