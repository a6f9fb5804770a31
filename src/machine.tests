// A simulated machine with handoff, an editor and two projects. Its working folder is /here.
import file_details
import io
import tasks
import unix { Process, ProcessControl }
import server/scenarios { main_host }
import ./lines { Lines }
import ./mailbox { Answer, Mailbox, Posted, State, Ticket }
import ./main
import ./places { Target }

// What the editors have done. A copy is known here by the order in which it started.
pub shared port Editors = Journal {
  set_style,
  style,
  slow_down,
  is_slow,
  start,
  open,
  crash,
  stop,
  starts,
  running,
  most_running,
  opened,
  last_opener,
  crashes,
}

pub type Journal {
  chosen_style: Style? = none,
  is_slowed: Bool = false,
  start_count: Int = 0,
  running_count: Int = 0,
  peak: Int = 0,
  lines: List<Text> = [],
  // The number and process id of the newest copy that has opened each file.
  openers: Map<Text, (Int, Int)> = Map(),
  // The bad file that ended each copy, by the copy's number.
  killers: Map<Int, Text> = Map(),
}

fn Journal.set_style(edit self, style: Style) { @chosen_style = style }
fn Journal.style(self) -> Style? { @chosen_style }
fn Journal.slow_down(edit self) { @is_slowed = true }
fn Journal.is_slow(self) -> Bool { @is_slowed }

fn Journal.start(edit self) -> Int {
  @start_count += 1
  @running_count += 1
  @peak = max(@peak, @running_count)
  @start_count
}

fn Journal.open(edit self, number: Int, id: Int, path: Str) {
  @lines.push("{number} {path}")
  if (@openers.get(path)?.0 else 0) < number { @openers[path] = (number, id) }
}

fn Journal.crash(edit self, number: Int, path: Str) { @killers[number] = path }
fn Journal.stop(edit self) { @running_count -= 1 }
fn Journal.starts(self) -> Int { @start_count }
fn Journal.running(self) -> Int { @running_count }
fn Journal.most_running(self) -> Int { @peak }
fn Journal.opened(self) -> List<Text> { @lines }
fn Journal.last_opener(self, path: Str) -> Int? { @openers.get(path)?.1 }
fn Journal.crashes(self) -> Map<Int, Text> { @killers }

pub fn Journal.new() -> Journal { Journal {} }

fn run_editor() -> u8 {
  number = Editors.start()
  code = edit_files(number) catch _ { 1 }
  Editors.stop()
  code
}

// How an editor goes through the requests that are waiting, if a test has set its style.
pub type Style =
  | in_turn
  | reads_ahead  // It looks at them all before it answers any.
  | backward
  | background  // It goes on answering for a second after it has read a bad one.

// Takes 200 ms to start, and exits with 9 at a file whose name begins with "bad".
fn edit_in_style(number: Int, style: Style) -> u8 {
  _ = tasks.sleep(200ms)
  var killer: Text? = none, patience: Duration = forever
  while tasks.limit_waits(patience, () => Stdin.read(1 << 16)) is :ok(bytes) {
    var requests: List<Text> = bytes.utf8_lossy().lines().map(line => line.trim_prefix("open "))
    if style is :backward { requests.reverse() }
    if style is :reads_ahead { requests.sort_by(request => not request.contains("/bad")) }

    for request in requests {
      path = request.cut('\t').0
      if not path.contains("/bad") {
        Editors.open(number, Process.pid(), request)
        io.write_stdout("opened {path}\n")
      } else if style is :background {
        if killer is none { killer = path }
        patience = 1s
      } else {
        Editors.crash(number, path)
        return 9
      }
    }
  }

  Editors.crash(number, killer else return 0)
  9
}

// Hardly reads ahead, and takes 100 ms over each file. The first copy crashes at "flaky".
// "slow" takes three seconds, and "never" isn't answered.
fn edit_slowly(number: Int) -> u8 {
  var input = Lines.new()
  while Stdin.read(1024) is :ok(bytes) {
    for line in input.add(bytes) {
      path = line.utf8_lossy().trim_prefix("open ")
      Editors.open(number, Process.pid(), path)
      _ = tasks.sleep(if path.ends_with("/slow") { 3s } else { 100ms })
      if number == 1 and path.ends_with("/flaky") { return 3 }
      if path.ends_with("/never") { continue }

      io.write_stdout("opened {path}\n")
      if path.ends_with("/quit") { return 0 }
    }
  }

  0
}

// A file's name tells this editor what to do with it.
fn edit_files(number: Int) -> u8 {
  if Editors.is_slow() { return edit_slowly(number) }
  if Editors.style() is some(style) { return edit_in_style(number, style) }

  var input = io.stdin()
  while input.read_line() is some(line) {
    request = line.utf8_lossy().trim_prefix("open ")
    path = request.cut('\t').0
    name = path.cut_last('/').1 else path
    if name == "poison" { return 3 }
    if name == "ignored" { return 0 }
    if name == "unanswered" { continue }

    // flaky-1-2 crashes the first and second copies after a moment. Any other takes it and quits.
    // fatal-1-2 takes their owners with them, so that nobody notes the failure.
    is_flaky = name.starts_with("flaky") or name.starts_with("fatal")
    if is_flaky and name.split('-').has("{number}") {
      _ = tasks.sleep(2s)
      if name.starts_with("fatal") { _ = ProcessControl.signal(Process.identity().parent, :kill) }
      return 3
    }

    if name == "huge" {
      io.write_stdout("refused {path}\tit's too large\n")
      continue
    }

    if name == "no" {
      io.write_stdout("refused {path}\n")
      continue
    }

    if name == "crlf" {
      io.write_stdout("opened {path}\r\nclosed {path}\r\n")
      continue
    }

    if name == "no-newline" {
      io.write_stdout("opened {path}")
      return 0
    }

    // wordy-N-M is refused in a line of N bytes and then a false answer, written M bytes at a time.
    if name.split('-').list() is ["wordy", size, piece] {
      start = "refused {path}\t".pad_end(size.to_int() else 0, 'x')
      for part in "{start}opened /here/a/huge\n".bytes.chunks(piece.to_int() else 1) {
        io.write_stdout(part)
        _ = tasks.sleep(1ms)
      }

      continue
    }

    // Its chatter comes first, and then half of its answer.
    if name == "chatty" {
      io.write_stdout("loading\nopened {path[..5]}")
      _ = tasks.sleep(1s)
      io.write_stdout("{path[5..]}\nclosed /here/a/other\n")
      continue
    }

    Editors.open(number, Process.pid(), request)
    io.write_stdout("opened {path}\n")
    if name is "brief" | "quit" | "crash" { _ = tasks.sleep(10s) }
    if name == "brief" { io.write_stdout("closed {path}\n") }
    if name == "quit" or is_flaky { return 0 }
    if name == "crash" { return 3 }
  }

  0
}

fn install_editor() {
  file_details.chmod("/bin/editor", 0o755)
  io.sync("/bin/editor")  // A simulated power cut would otherwise undo that.
}

// Runs a step of a test on the machine, with its disk. The test fails if the step does.
pub fn on_machine<R, E: Shown>(step: fn() -> R fails E) -> R {
  main_host().run_function(() => step() catch e { panic("{e}") })
}

// Call this inside `on_machine`.
pub fn mailbox_of_a() -> Mailbox { Mailbox.open("/run/handoff", "/bin/editor", "/here/a") }

// Takes project a's lock, which has to be free.
pub fn lock_a() -> io.Lock {
  lock = on_machine(() => mailbox_of_a().try_lock(0s))
  lock else panic("the project has an owner")
}

// Drops a lock at once, as the end of its process would.
pub fn unlock(lock: io.Lock) {
  expect on_machine(() => FileControl.flock(lock.file, :unlock)) is :done
}

// Keeps launches from leaving a request for project a, as an owner does while it sweeps.
pub fn lock_drafts_of_a() -> io.Lock { on_machine(() => io.lock("{mailbox_of_a().path}/drafts/")) }

pub fn oldest_request() -> Text { on_machine(() => copy mailbox_of_a().request_names()[0]) }

// Plays an owner whose copy is number 7, and answers one file of a request.
pub fn answer_as_owner(request: Str, index: Int, state: State) {
  answer = Answer { copy_id: 7, state }
  on_machine(() => mailbox_of_a().save_answer(Ticket { request, index }, answer))
}

// Plays a launch, which stays for as long as the result is kept.
pub fn post(names: [Str]) -> Posted {
  post_targets(names.map(name => Target { path: "/here/a/{name}" }))
}

pub fn post_targets(targets: [Target]) -> Posted { on_machine(() => mailbox_of_a().post(targets)) }

// Runs a scene, in which the owner and the editor are processes of their own.
pub fn with_machine(scene: fn()) {
  scenarios.run(
    main.main,
    autostart: false,
    settings: ["HANDOFF_DIR=/run/handoff", "PATH=/bin"],
    files: [("a/.git", ""), ("a/inner/.git", ""), ("b/.git", ""), ("/bin/editor", "#!")],
    other_programs: name => if name.ends_with("editor") { run_editor() } else { main.main() },
    () => {
      on_machine(() => install_editor())
      scene()
    },
  )
}
