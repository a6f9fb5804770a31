// The process that holds a project's lock, runs the application and feeds it the inbox.
import children { Children }
import error
import exec
import sockets
import system
import tasks
import ./application
import ./backlog { Backlog }
import ./doorbell { Doorbell }
import ./lines { Lines }
import ./mailbox { Answer, Entry, Mailbox, OpenLog, Ticket }
import ./protocol
import ./tabs { Tabs, Update }

// A launch takes a free lock for a moment, to see that it's free. An owner outwaits that.
const lock_wait = 1s

// The longest time between two rounds. A copy writes straight to the log, which wakes nobody, and
// what the disk failed to do has to be tried again.
const round_interval = 1s

// How long a copy's output is read after it has exited. A program that it started may keep that
// open for days, and the project has to pass to a successor long before then.
const last_output_wait = 200ms

// A line that's on its way to the copy can't be taken back, so there may be 128 KiB of them at
// most. That's this queue, the pipe's 64 KiB, and one line of up to 21 KiB that's waiting for room.
const max_queued_bytes = 32 << 10

// The exit code of an owner that didn't get the lock, and so has neither worked nor failed.
pub const gave_way_code = 3

// The key of the application, which is the owner's only child.
const app_key = 0

type Owner {
  mailbox: Mailbox,
  log: OpenLog,
  doorbell: Doorbell,
  backlog: Backlog,
  tabs: Tabs,
  // The requests in the inbox that have been read.
  known: Set<Text> = Set(),
  // Those whose launches wanted their files at the latest look, or none if the disk failed to say.
  awaited: Set<Text>? = none,
  // The one line that's waiting for room in the application's queue, or empty if there's none.
  unsent: List<u8> = [],
  // The answers that haven't been written to the mailbox yet.
  unsaved: Map<Ticket, Answer> = Map(),
  // Whether any answer of this copy's has been saved. Until then, no launch can know of one, so the
  // copy counts as having answered nothing.
  has_saved_answer: Bool = false,
  // The disk's failures in the latest round.
  last_failures: List<Text> = [],
}

// Runs one copy of `app` until it exits, unless the project already has an owner.
// Fails if it got the lock and answered nothing, so that a launch knows to stop starting more.
// Otherwise it returns the owner's exit code.
pub fn own(home: Path, app: Setting, root: Path) -> u8 {
  // An owner runs at most one copy, and only once it has the project's lock.
  claim before exec.start(_, _) { Mailbox.try_lock returned some(_) }
  claim exec.start.calls.size <= 1

  // Before that, it could read answers that another owner was about to change, or overwrite them.
  claim before Mailbox.read_request(_, _) { Mailbox.try_lock returned some(_) }
  claim before Mailbox.save_answer(_, _, _) { Mailbox.try_lock returned some(_) }

  // Before its copy starts, a new owner turns to each request that it finds in the inbox.
  claim before exec.start(_, _) {
    Mailbox.request_names called
      and after Mailbox.request_names(_) returned names {
        every name in names { Owner.take_up(name: name) called }
      }
  }

  // A request that came between a look and the start of the watch would wake nobody.
  claim before Mailbox.request_names(_) { Doorbell.new returned _ }

  // Files are queued and offered in no other way, so the claims on these functions cover them all.
  claim never uses Backlog.add except [Owner.take_up]
  claim never uses Backlog.next except [Owner.offer_files]
  claim never uses Owner.offer except [Owner.offer_files]
  claim never uses Tabs.offer except [Owner.offer]
  claim never uses protocol.open_line except [Owner.offer]

  mailbox = Mailbox.open(home, app, root.display())
  _lock = mailbox.try_lock(lock_wait) else return gave_way_code
  log = mailbox.open_log()
  log.trim()
  mailbox.sweep_drafts()

  doorbell = Doorbell.new(mailbox.inbox())
  var owner = Owner { mailbox, log, doorbell, backlog: Backlog.new(), tabs: Tabs.new() }
  owner.log_new_failures(owner.read_inbox())
  if owner.backlog.held.is_empty() { fail error.other("no request was waiting") }

  status = sockets.receive_signals([:term, :int, :hup], signals => {
    owner.serve(application.start(app, root), signals)
  })

  if not owner.has_saved_answer {
    fail error.other("{app} took no file, and {application.describe(status)}")
  }

  0
}

// This mustn't fail, since that would kill an application that may have unsaved work.
fn Owner.serve(edit self, take child: exec.Child, signals: sockets.SignalQueue) -> exec.ExitStatus {
  claim succeeds

  // Open files count as closed only if the copy exits with 0. Either way, it tries to tell them.
  claim Tabs.at_exit.calls.size == 1
  claim every Tabs.at_exit(_, is_clean) returned _ { is_clean == (result is :exited(0)) }
  claim after Tabs.at_exit(_, _) returned news {
    Owner.note(updates: news) called
      and after Owner.note(_, _, _) returned _ { Owner.save_answers called }
  }

  // A copy that answered and exited with 0 counts against no file, and any other is looked into.
  claim (Owner.save_blame called) != (result is :exited(0) and @has_saved_answer)

  copy_id = Exec.pid(child)
  var running = Children<Int>.new(max_queued_bytes)
  _ = running.add(app_key, :started(child), stop: exec.StopOptions { read_after: last_output_wait })
  var output = Lines.new()

  loop {
    @offer_files(edit running)
    (_, is_watching, signal) =
      tasks.race(() => running.wait(), () => @doorbell.wait(), () => signals.next(round_interval))
    if not is_watching { @doorbell = Doorbell.polling() }

    // The application decides whether to quit, and the owner keeps the lock until it has.
    if signal is some(kind) and running.child(app_key) is some(app) {
      _ = Exec.signal(app, kind, false)
    }

    while running.next() is some(event) {
      match take event {
        :output(_, bytes) => for line in output.add(bytes) { @hear(line, copy_id) }
        :exited(_, ending) => {
          is_clean = ending.status is :exited(0)
          @note(@tabs.at_exit(is_clean), copy_id)
          @log_new_failures(@trim_log() + @save_answers())
          if not (is_clean and @has_saved_answer) { @log_new_failures(@save_blame(copy_id)) }
          return ending.status
        }
        :error(_, _) | :writable(_) => {}
      }
    }

    @log_new_failures(@trim_log() + @save_answers() + @read_inbox())
  }
}

// Returns the failures. Do this before saving anything, since the log may have filled the disk.
fn Owner.trim_log(self) -> List<Text> {
  @log.trim() catch e { return ["{e}"] }
  []
}

fn Owner.hear(edit self, line: [u8], copy_id: Int) {
  // Whatever a message means for the launches is queued for them, under this copy's id.
  claim after Tabs.hear(_, _) returned news { Owner.note(updates: news, copy_id: copy_id) called }

  if protocol.parse(line) is some(message) {
    @note(@tabs.hear(@tabs.interpret(message)), copy_id)
  } else {
    Log.line("copy {copy_id} printed {line.utf8_lossy()}")
  }
}

fn Owner.note(edit self, updates: [Update], copy_id: Int) {
  // Each update is queued, under this copy's id, and no other answer is touched.
  claim every ticket: Ticket {
    if updates.last_where(update => update.ticket == ticket) is some(update) {
      @unsaved.get(ticket) == Answer { copy_id, state: update.state }
    } else {
      @unsaved.get(ticket) == (old @unsaved).get(ticket)
    }
  }

  for update in updates {
    @backlog.settle(update.ticket)
    @unsaved[update.ticket] = Answer { copy_id, state: update.state }
  }
}

// Returns the failures. An answer that couldn't be saved is kept for the next round.
fn Owner.save_answers(edit self) -> List<Text> {
  // An answer is saved as it stands, and is forgotten only once it has been.
  claim before Mailbox.save_answer(_, ticket, answer) { (old @unsaved).get(ticket) == answer }
  claim every ticket, answer in old @unsaved {
    @unsaved.get(ticket) == answer or Mailbox.save_answer(ticket: ticket) returned _
  }

  claim if result.is_empty() { Mailbox.save_answer never failed }

  var failures = List<Text>()
  for ticket in @unsaved.keys() {
    @mailbox.save_answer(ticket, @unsaved[ticket]) catch e {
      failures.push("{e}")
      continue
    }

    @unsaved.swap_remove(ticket)
    @has_saved_answer = true
  }

  failures
}

// Writes down what the copy's failure means for the files that are waiting. Returns the failures.
fn Owner.save_blame(self, copy_id: Int) -> List<Text> {
  claim before Mailbox.save_answer(_, ticket, answer) {
    last Backlog.blame returned found and found.failed.has(ticket) and answer.state is :given_up
  }

  blame = @backlog.blame(@has_saved_answer)
  var failures = List<Text>()
  for name, strikes in blame.strikes {
    @mailbox.save_strikes(name, strikes) catch e { failures.push("{e}") }
  }

  for ticket in blame.failed {
    @mailbox.save_answer(ticket, Answer { copy_id, state: :given_up }) catch e {
      failures.push("{e}")
    }
  }

  failures
}

// Takes up the new requests, and forgets those whose launches have gone. Returns the failures.
fn Owner.read_inbox(edit self) -> List<Text> {
  // No request is overlooked, and one that's known stays so for as long as it's in the inbox.
  claim Mailbox.request_names called
  claim after Mailbox.request_names(_) returned names {
    every name in names {
      if (old @known).has(name) { @known.has(name) } else { Owner.take_up(name: name) called }
    }
  }

  // Those that have left the inbox are forgotten, so a long-lived owner doesn't collect them.
  claim every Mailbox.request_names(_) returned names {
    every name in @known { names.has(name) }
  }

  // What an earlier round saw of the launches never passes for this round's.
  claim if @awaited is some(awaited) { last Owner.find_awaited returned awaited }

  // A failure is reported, and so is tried again.
  claim if result.is_empty() {
    Mailbox.request_names never failed and Owner.take_up never failed and @awaited is not none
  }

  @awaited = none
  names = @mailbox.request_names() catch e { return ["{e}"] }
  listed = Set.of(names)
  @known.retain(name => listed.has(name))

  var failures = List<Text>()
  for at, name in names {
    invariant every other in names {
      if (old @known).has(other) { @known.has(other) }
    }

    invariant every other: Text {
      if @known.has(other) { (old @known).has(other) or Owner.take_up(name: other) called }
    }

    invariant every other in names[..at] {
      (old @known).has(other) or Owner.take_up(name: other) called
    }

    if not @known.has(name) {
      @take_up(name) catch e { failures.push("{e}") }
    }
  }

  @awaited = @find_awaited() catch e { return failures + ["{e}"] }
  failures
}

// Returns the known requests whose launches still want their files opened. Those whose launches
// have gone are removed from the inbox.
fn Owner.find_awaited(self) -> Set<Text> {
  claim if succeeds {
    every name in result { Mailbox.is_awaited(name: name) returned true }
  }

  claim if succeeds {
    every name in @known {
      result.has(name) or Mailbox.is_awaited(name: name) returned false
    }
  }

  var awaited = Set<Text>()
  for name in @known {
    if @mailbox.is_awaited(name) { awaited.add(name) }
  }

  awaited
}

// Logs a round's failures unless the last round had the same, so that a disk that stays full isn't
// reported every second.
fn Owner.log_new_failures(edit self, take failures: List<Text>) {
  if failures != @last_failures {
    for failure in failures { Log.line("handoff: {system.unquoted_line(failure)}") }
  }

  @last_failures = failures
}

spec fn unanswered(entries: [Entry]) -> [Entry] { entries.filter(entry => entry.answer is none) }
spec fn was_left_open(entry: Entry) -> Bool { entry.answer?.state == :open }

fn Owner.take_up(edit self, name: Str) {
  // No request is taken up twice.
  proved require not @known.has(name)

  // It queues just the files that have no answer yet, each once and in order.
  claim if succeeds {
    last Mailbox.read_request(_, asked) returned found
      and asked == name
      and @backlog.held.into_list() == (old @backlog).held.into_list() + unanswered(found else [])
      and @known.has(name) == (found is not none)
  }

  // A file that an earlier copy had open is marked as lost, and no other answer is changed.
  claim before Mailbox.save_answer(_, ticket, answer) {
    answer.state is :lost
      and any Mailbox.read_request(_, _) returned some(entries) {
        any entry in entries { entry.ticket == ticket and was_left_open(entry) }
      }
  }

  claim if succeeds {
    after Mailbox.read_request(_, _) returned some(entries) {
      every entry in entries {
        not was_left_open(entry) or Mailbox.save_answer(ticket: entry.ticket) returned _
      }
    }
  }

  // Only the mailbox can make it fail, and the next round then starts on this request afresh.
  claim if fails {
    Mailbox.read_request failed _ or Mailbox.save_answer failed _
  }

  claim if fails { identical(@backlog, old @backlog) and not @known.has(name) }
  claim every other: Text {
    other == name or @known.has(other) == (old @known).has(other)
  }

  entries = @mailbox.read_request(name) else return

  // An earlier owner was killed with these open, and their launch may not have seen it go.
  for entry in entries {
    if entry.answer is some(answer) and answer.state is :open {
      @mailbox.save_answer(entry.ticket, Answer { ..answer, state: :lost })
    }
  }

  @known.add(name)
  for entry in entries {
    if entry.answer is none { @backlog.add(entry) }
  }
}

// Offers files for as long as the application's queue has room. The rest stay in the backlog, where
// their launches can still take them back.
fn Owner.offer_files(edit self, edit running: Children<Int>) {
  // It offers just what the backlog lets through, until that has no more or the queue is full.
  claim before Owner.offer(_, entry) { last Backlog.next returned some(ready) and ready == entry }
  claim Owner.offer.calls.size
    == Backlog.next.calls.size - (if Backlog.next returned none { 1 } else { 0 })
  claim @awaited is none or last Backlog.next returned none or last Children.send returned :full

  // It goes by the latest look at the inbox, and offers nothing if that failed.
  claim before Backlog.next(_, awaited, _) { old @awaited == awaited }

  now = Clock.monotonic()

  // If the application has closed its input, these requests stay in the inbox for the next copy.
  while running.send(app_key, @unsent) is not :full {
    @unsent.clear()
    awaited = @awaited else return
    entry = @backlog.next(awaited, now) else return
    @offer(entry)
  }
}

fn Owner.offer(edit self, entry: Entry) {
  // The line before this one has gone to the copy, so none is overwritten.
  proved require @unsent.is_empty()

  // An offer is one line for the copy, and one ticket for its answer to find.
  claim @unsent == protocol.open_line(entry.path, entry.place)
  claim any Tabs.offer(_, name, ticket, place) returned _ {
    name == protocol.name_of(entry.path) and ticket == entry.ticket and place == entry.place
  }

  claim Tabs.offer.calls.size == 1

  @tabs.offer(protocol.name_of(entry.path), entry.ticket, entry.place)
  @unsent = protocol.open_line(entry.path, entry.place)
}
