import clock { FakeRandom }
import file_details
import system { FakeDisk }
import tasks

with Fs, Disk, FileInfo, FileControl = FakeDisk.new(), Random = FakeRandom.new()

fn project() -> Mailbox { Mailbox.open("/run/handoff", "/bin/editor", "/project") }

fn plain(paths: [Str]) -> List<Target> { paths.map(path => Target { path }) }

const accepted = Answer { copy_id: 7, state: :open }

test "each application and project has a lock of its own" {
  lock = project().try_lock(0s)
  expect lock is not none and project().try_lock(0s) is none
  expect Mailbox.open("/run/handoff", "/bin/editor", "/other").try_lock(0s) is not none
  expect Mailbox.open("/run/handoff", "/bin/viewer", "/project").try_lock(0s) is not none
  expect Mailbox.open("/run/handoff", "/bin", "/editor/project").try_lock(0s) is not none

  _ = take lock
  expect project().try_lock(0s) is not none
}

test "an answer reaches the launch, and any later owner" {
  posted = project().post(plain(["/project/a", "/project/b"]))
  expect project().request_names() == [posted.name]
  ticket = Ticket { request: posted.name, index: 1 }
  project().save_answer(ticket, accepted)

  expect posted.answer(0) is none and posted.answer(1) == accepted
  expect project().read_request(posted.name) is some([first, second])
    and first.answer is none
    and second == Entry { ticket, path: "/project/b", answer: accepted }
}

test "the oldest request is listed first" {
  posted = tasks.map_index(5, turn => {
    _ = tasks.sleep(1ms * turn)
    project().post([]).name
  })

  expect project().request_names() == posted
}

test "a request whose launch has gone is removed unread" {
  name = copy project().post(plain(["/project/a"])).name
  expect project().read_request(name) is none
  expect project().request_names() == []
}

test "a late answer doesn't bring back a request that was removed" {
  posted = project().post(plain(["/project/a"]))
  ticket = Ticket { request: posted.name, index: 0 }
  project().remove_request(posted)
  project().save_answer(ticket, accepted)
  expect project().request_names() == [] and project().read_request(ticket.request) is none
}

test "taking files back leaves out those with no answer, and an earlier release sees no change" {
  posted = project().post(plain(["/project/a", "/project/b"]))
  project().save_answer(Ticket { request: posted.name, index: 1 }, accepted)
  before = project().read_entries(posted.name)
  posted.take_back()

  expect project().read_request(posted.name) == [before[1]]
  expect project().read_entries(posted.name) == before
  expect not project().remove_if_abandoned(posted.name)
}

test "a request is awaited until it's taken back or abandoned, and is removed only if abandoned" {
  posted = project().post(plain(["/project/a"]))
  name = copy posted.name
  expect project().is_awaited(name)

  if each(true, false) {
    posted.take_back()
    expect not project().is_awaited(name) and project().request_names() == [name]
  }

  _ = take posted
  expect not project().is_awaited(name) and project().request_names() == []
}

test "a draft that was left behind is swept" {
  io.make_folders("{project().path}/drafts/left")
  project().sweep_drafts()
  expect io.list_names("{project().path}/drafts") == []
}

test "if the folder is removed, its launch is told and its owner sees no new requests" {
  first = project()
  posted = first.post(plain(["/project/a"]))
  io.remove_tree("/run/handoff")
  _later = project().post(plain(["/project/b"]))

  expect posted.answer(0) fails io.Error { reason: :missing, .. }
  expect first.request_names() == []
}

test "a mailbox is private, even in a folder that others can read" {
  io.make_folders("/run/handoff")
  expect file_details.metadata(project().path, true)?.mode == 0o700
}

test "a log is kept until it's over 1 MiB, and is then cut even if the disk is full" {
  size = each(1 << 20, (1 << 20) + 1)
  io.save(project().log(), List.filled(size, u8('x')))
  log = project().open_log()
  Fs.free_bytes = 0
  log.trim()
  expect io.read(project().log()).size == if size == 1 << 20 { size } else { 64 << 10 }
}

test "a log that's been removed is still cut, since its copy still writes to it" {
  io.save(project().log(), List.filled(2 << 20, u8('x')))
  (log, copys_end) = (project().open_log(), io.open(project().log()))
  io.remove_tree("/run/handoff")
  log.trim()
  expect copys_end.size() == 64 << 10
}

// A running owner may be of an earlier release than the launch, so these are real files' bytes.
test "a request and its answers are read as they were written" {
  posted = project().post([])
  posted.folder.save("request", `{"paths":["/project/a","/project/b","/project/c"]}`)
  posted.folder.save("0", `{"copy_id":7,"state":"open"}`)
  posted.folder.save("2", `{"copy_id":7,"state":{"refused":"too large"}}`)

  entries = project().read_request(posted.name) else panic("its launch is still here")
  expect entries.map(entry => (entry.path, entry.answer?.state))
    == [("/project/a", :open), ("/project/b", none), ("/project/c", :refused("too large"))]
}

test "strikes are read as they were written, and belong to one file" {
  posted = project().post(plain(["/project/a", "/project/b"]))
  expect not posted.has_met_failure()
  expect project().read_entries(posted.name).map(entry => entry.strikes) == [none, none]

  posted.folder.save("strikes", `{"index":1,"count":2}`)
  posted.folder.save("0", `{"copy_id":7,"state":"given_up"}`)
  expect posted.has_met_failure() and posted.answer(0)?.state == :given_up
  expect project().read_entries(posted.name).map(entry => entry.strikes) == [0, 2]
}

test "each file of each request is read with its own place" (first: [Target], second: [Target]) {
  (one, other) = (project().post(first), project().post(second))
  expect targets_of(one) == first and targets_of(other) == second
}

fn targets_of(posted: Posted) -> List<Target> {
  project().read_entries(posted.name).map(entry => Target { path: entry.path, place: entry.place })
}

test "places leave a request as the last release reads it, and have no file unless there are any" {
  placed = Target { path: "/project/b", place: Place { line: 12, column: 3 } }
  posted = project().post([Target { path: "/project/a" }, placed])
  expect posted.folder.read_text("request") == `{"paths":["/project/a","/project/b"]}`
  expect posted.folder.read_text("places") == `{"by_index":[[1,{"line":12,"column":3}]]}`
  expect project().post(plain(["/project/a"])).folder.list_names() == ["request"]
}

test "places that can't be read aren't taken for none" {
  posted = project().post(plain(["/project/a"]))
  posted.folder.save("places", each("?", `{"by_index":[[0,{"line":0,"column":3}]]}`))
  expect project().read_request(posted.name) fails json.Error { .. }
}
