// One launch: it leaves a request with each file's project, and sees that somebody answers it.
import error
import exec
import io
import system
import tasks
import ./arguments { Wanted }
import ./attempts { Attempts, Progress }
import ./backlog
import ./mailbox { Answer, Mailbox, Posted }
import ./origins { Origin }
import ./places { Target }
import ./projects
import ./protocol

// `app` is an absolute path.
pub data Options { home: Path, app: Text, waits_for_close: Bool, timeout: Duration }

// A launch polls, since nothing wakes it when a lock is dropped. It starts fast and slows down.
const first_pause = 1ms
const longest_pause = 100ms

// A file whose project has been found.
type Located { target: Target, origin: Origin }

spec fn were_located(files: [Located], root: Str) -> Bool {
  every file in files {
    any projects.Finder.locate(_, _) returned found {
      found.path == file.target.path and found.root == root
    }
  }
}

// Returns whether every file was opened, and closed too if that's awaited. One that fails doesn't
// stop the others.
pub fn open_files(options: Options, files: [Wanted]) -> Bool {
  // A file is only ever handed to the project that was found for it.
  claim before hand_over(_, root, located) { were_located(located, root) }

  var finder = projects.Finder.new(), by_root = Map<Text, List<Located>>(), is_ok = true
  for wanted in files {
    invariant every root, located in by_root { were_located(located, root) }

    location = finder.locate(wanted.file) catch e {
      Log.line(wanted.origin.failure("{e}"))
      is_ok = false
      continue
    }

    target = Target { path: location.path, place: wanted.place }
    by_root.get_or_insert(location.root, []).push(Located { target, origin: wanted.origin })
  }

  // Each project has a task, so that a slow copy holds up only its own files.
  results = tasks.map(by_root.keys(), root => {
    hand_over(options, root, by_root[root]) catch e {
      Log.line("handoff: {root}: {e}")
      false
    }
  })

  is_ok and not results.has(false)
}

// A request to one project.
type Handover {
  options: Options,
  root: Text,
  targets: List<Target>,
  mailbox: Mailbox,
  posted: Posted,
  // When the wait that --timeout limits began.
  began: MonotonicTime,
}

// Why a launch stopped waiting for answers.
type Ending = answered | no_copy(tries: Int) | timed_out

// Returns whether each of one project's files was opened, and closed too if that's awaited.
fn hand_over(options: Options, root: Str, files: [Located]) -> Bool {
  // It leaves one request, for all these files, in this project's mailbox.
  claim before Mailbox.open(_, app, project) { app == options.app and project == root }
  claim before Mailbox.post(_, asked, _) { asked == files.map(file => file.target) }
  claim Mailbox.post.calls.size <= 1

  // With --wait, it succeeds only if each of its files was closed.
  claim if succeeds and result and options.waits_for_close {
    every index in 0..files.size { Handover.report_close(index: index) returned true }
  }

  // Files that it has given up on are taken back before it says so. If that fails, it leaves.
  claim before Handover.report_answers(_, ending) { ending is :answered or Posted.take_back called }
  claim before Handover.report_close(_, _) { Posted.take_back never failed }

  handover = Handover.post(options, root, files) catch e {
    reason: LogLine = "{e}"
    for message in files.filter_map(file => file.origin.mailbox_failure(reason)) {
      Log.line(message)
    }

    fail e
  }

  is_ok = handover.await_and_report()
  handover.mailbox.remove_request(take handover.posted)
  is_ok
}

fn Handover.post(options: Options, root: Str, files: [Located]) -> Handover {
  targets = files.map(file => file.target)
  mailbox = Mailbox.open(options.home, options.app, root)
  began = Clock.monotonic()
  posted = mailbox.post(targets, options.timeout)
  Handover { options, root, targets, mailbox, posted, began }
}

// Follows the request to its end, and returns whether every file succeeded.
fn Handover.await_and_report(self) -> Bool {
  ending = @await_answers()
  if ending is not :answered {
    @posted.take_back() catch e { return @report_and_leave(ending, e) }
  }

  accepted = @report_answers(ending)
  are_closed = not @options.waits_for_close or @report_closes(accepted)
  accepted.size == @targets.size and are_closed
}

// Ends a request whose files couldn't be marked as taken back. Leaving is the only other way to
// take them back, so this waits for no close.
fn Handover.report_and_leave(self, ending: Ending, cause: io.Error) -> Bool {
  accepted = @report_answers(ending)
  if @options.waits_for_close and not accepted.is_empty() {
    fail error.other("stopped waiting, to withdraw the files that failed: {cause}")
  }

  accepted.size == @targets.size
}

// Waits until each file has an answer, and starts an owner whenever the project has none. That
// covers both the first launch and a copy that quits without reading the request.
fn Handover.await_answers(self) -> Ending {
  // It starts an owner, or gives up on getting one, only if it has just found the project vacant.
  claim before Handover.start_owner(_) { last Mailbox.is_vacant returned true }
  claim if succeeds and result is :no_copy(_) { last Mailbox.is_vacant returned true }

  var next = 0, attempts = Attempts.new()
  var started: exec.ChildId? = none, pause = first_pause
  while next < @targets.size {
    if @posted.answer(next) is not none {
      next += 1
    } else if Clock.monotonic() - @began >= @options.timeout {
      return :timed_out
    } else if started is some(child) and Exec.has_ended(child) {
      attempts.note_end(exec.wait_for_end(child))
      started = none
    } else if started is none and @mailbox.is_vacant() {
      // Answers come in any order, and until their owner has gone, so only now can they be counted.
      progress = @progress()
      if progress.unanswered == 0 { return :answered }

      attempts.note_progress(progress)
      if attempts.limit_reached(@posted.has_met_failure()) is some(tries) { return :no_copy(tries) }

      started = @start_owner()
      pause = first_pause
    } else {
      back_off(edit pause)
    }
  }

  :answered
}

fn Handover.progress(self) -> Progress {
  var progress = Progress {}
  for index, target in @targets {
    match @posted.answer(index)?.state {
      none => progress.unanswered += 1
      some(:given_up) => { progress.bad_files.add(target.path) }
      some(:open | :closed | :lost | :refused(_)) => progress.replies += 1
    }
  }

  progress
}

fn back_off(edit pause: Duration) {
  _ = tasks.sleep(pause)
  pause = min(pause * 2, longest_pause)
}

// Starts a copy of this program that outlives the launch, and holds none of its streams open.
// Several launches may do so at once, and the project's lock then picks one.
fn Handover.start_owner(self) -> exec.ChildId {
  // Otherwise Ctrl-C at this launch, or closing its terminal, would end everyone's copy.
  claim before exec.start_detached(_, start) { start.group is :new_session }

  options = exec.Start {
    error: :file(@mailbox.log(), :append),
    folder: "/",
    group: :new_session,
    argv0: "handoff",
    settings: [exec.any_env("HANDOFF_DIR", @options.home.display())],
  }

  (app, root) = (exec.any_argument(@options.app), exec.any_argument(@root))
  match exec.start_detached("/proc/self/exe own --app={app} -- {root}", options) {
    :started(child) => child
    :not_runnable => fail error.other("an owner can't be run")
    :failed(reason) => fail error.other("an owner didn't start: {reason}")
  }
}

// Prints which copy took each file, and returns the positions of those that were accepted.
fn Handover.report_answers(self, ending: Ending) -> List<Int> {
  // A file counts as opened only if a copy has accepted it.
  claim if succeeds {
    every index in result {
      any Posted.answer(_, asked) returned some(answer) {
        asked == index and answer.state is :open | :closed | :lost
      }
    }
  }

  // Each is listed once, so a list that's as long as the request has them all.
  claim if succeeds {
    every at, index in result { at <= index < @targets.size - (result.size - 1 - at) }
  }

  var lines = List<u8>(), accepted = List<Int>()
  for index, target in @targets {
    answer = @posted.answer(index) else {
      Log.line("handoff: {target}: {@why_not_taken(ending)}")
      continue
    }

    match answer.state {
      :refused(reason) => Log.line("handoff: {target}: copy {answer.copy_id} refused it: {reason}")
      :given_up => Log.line("handoff: {target}: {@why_not_taken(:no_copy(backlog.max_strikes))}")
      :open | :closed | :lost => {
        accepted.push(index)
        lines.extend(@line("opened", answer, target))
      }
    }
  }

  io.write_stdout(lines)
  accepted
}

fn Handover.why_not_taken(self, ending: Ending) -> LogLine {
  match ending {
    :no_copy(tries) => "{tries} copies ended without taking it. See {@mailbox.log()}"
    :timed_out => "no copy took it in {@options.timeout}, though one still may"
    :answered => "its answer was removed"
  }
}

// Reports on each accepted file in turn, and returns whether all of them were closed.
fn Handover.report_closes(self, accepted: [Int]) -> Bool {
  claim if succeeds and result {
    every index in accepted { Handover.report_close(index: index) returned true }
  }

  var are_closed = true
  for index in accepted {
    if not @report_close(index) { are_closed = false }
  }

  are_closed
}

// Waits until a file that was accepted is no longer open, and returns whether it was closed.
fn Handover.report_close(self, index: Int) -> Bool {
  // `closed` is printed only if that's this file's last answer, and any other answer is a failure.
  claim before io.write_stdout(_) {
    last Posted.answer(_, asked) returned some(answer)
      and asked == index
      and answer.state is :closed
  }

  claim if succeeds {
    last Posted.answer(_, _) returned some(answer) and result == (answer.state is :closed)
  }

  (answer, target) = (@await_close(index), @targets[index])
  if answer.state is not :closed {
    Log.line("handoff: {target}: copy {answer.copy_id} ended without closing it")
    return false
  }

  io.write_stdout(@line("closed", answer, target))
  true
}

// Returns the file's last answer, which is still `open` if its owner was killed.
fn Handover.await_close(self, index: Int) -> Answer {
  claim if succeeds {
    last Posted.answer(_, asked) returned some(answer) and asked == index and answer == result
  }

  // It gives up on an open file only if that's still open after its owner was seen to be gone.
  claim if succeeds and result.state is :open {
    Mailbox.is_vacant returned true
      and after Mailbox.is_vacant(_) returned true { Posted.answer called }
  }

  var pause = first_pause, is_owner_gone = false
  loop {
    answer = @posted.answer(index) else fail error.other("an answer was removed")
    if answer.state is not :open or is_owner_gone { return answer }

    // An owner may answer and exit just before this, so the answer is read once more.
    is_owner_gone = @mailbox.is_vacant()
    if not is_owner_gone { back_off(edit pause) }
  }
}

fn Handover.line(self, event: Str, answer: Answer, target: Target) -> List<u8> {
  (root, path) = (protocol.field(@root), protocol.field(target.path))
  place = protocol.place_fields(target.place)
  concat(["{event}\t{answer.copy_id}\t", root, "\t", path, place, "\n"])
}
