// The three editors that a simulated test can choose among, and a journal of what their copies did.
import io
import tasks
import unix { Process, ProcessControl }
import ../lines { Lines }

// The function that runs each one says which names it treats specially.
pub type Editor =
  | by_name       // It reads a line at a time. A test gets this one unless it chooses another.
  | batch(Style)  // It reads all that's waiting, and crashes at bad files.
  | slow          // It takes so long that files back up behind it.

// How the batch editor goes through the requests that are waiting.
pub type Style =
  | in_turn
  | reads_ahead  // It looks at them all before it answers any.
  | backward
  | background  // It goes on answering for a second after it has read a bad one.

// Which editor is installed, and what it has done. A copy is known here by the order in which it
// started.
pub shared port Editors = Journal {
  choose,
  start,
  open,
  crash,
  stop,
  starts,
  running,
  most_running,
  opened,
  last_opener,
  crashes,
}

pub type Journal {
  editor: Editor = :by_name,
  start_count: Int = 0,
  running_count: Int = 0,
  peak: Int = 0,
  lines: List<Text> = [],
  // The number and process id of the newest copy that has opened each file.
  openers: Map<Text, (Int, Int)> = Map(),
  // The bad file that ended each copy, by the copy's number.
  killers: Map<Int, Text> = Map(),
}

fn Journal.choose(edit self, editor: Editor) { @editor = editor }

// Returns the new copy's number, and which editor it is.
fn Journal.start(edit self) -> (Int, Editor) {
  @start_count += 1
  @running_count += 1
  @peak = max(@peak, @running_count)
  (@start_count, @editor)
}

fn Journal.open(edit self, number: Int, id: Int, path: Str) {
  @lines.push("{number} {path}")
  if (@openers.get(path)?.0 else 0) < number { @openers[path] = (number, id) }
}

fn Journal.crash(edit self, number: Int, path: Str) { @killers[number] = path }
fn Journal.stop(edit self) { @running_count -= 1 }
fn Journal.starts(self) -> Int { @start_count }
fn Journal.running(self) -> Int { @running_count }
fn Journal.most_running(self) -> Int { @peak }
fn Journal.opened(self) -> List<Text> { @lines }
fn Journal.last_opener(self, path: Str) -> Int? { @openers.get(path)?.1 }
fn Journal.crashes(self) -> Map<Int, Text> { @killers }

pub fn Journal.new() -> Journal { Journal {} }

// Runs one copy of the chosen editor.
pub fn run() -> u8 {
  (number, editor) = Editors.start()
  code = match editor {
    :by_name => edit_by_name(number)
    :batch(style) => edit_in_batches(number, style)
    :slow => edit_slowly(number)
  } catch _ {
    1
  }

  Editors.stop()
  code
}

// Takes 200 ms to start, and exits with 9 at a file whose name begins with "bad".
fn edit_in_batches(number: Int, style: Style) -> u8 {
  _ = tasks.sleep(200ms)
  var killer: Text? = none, patience: Duration = forever
  while tasks.limit_waits(patience, () => Stdin.read(1 << 16)) is :ok(bytes) {
    var requests: List<Text> = bytes.utf8_lossy().lines().map(line => line.trim_prefix("open "))
    if style is :backward { requests.reverse() }
    if style is :reads_ahead { requests.sort_by(request => not request.contains("/bad")) }

    for request in requests {
      path = request.cut('\t').0
      if not path.contains("/bad") {
        Editors.open(number, Process.pid(), request)
        io.write_stdout("opened {path}\n")
      } else if style is :background {
        if killer is none { killer = path }
        patience = 1s
      } else {
        Editors.crash(number, path)
        return 9
      }
    }
  }

  Editors.crash(number, killer else return 0)
  9
}

// Hardly reads ahead, and takes 100 ms over each file. The first copy crashes at "crash-once".
// "slow" takes three seconds, "never" isn't answered, and "quit" ends the copy once it's accepted.
fn edit_slowly(number: Int) -> u8 {
  var input = Lines.new()
  while Stdin.read(1024) is :ok(bytes) {
    for line in input.add(bytes) {
      path = line.utf8_lossy().trim_prefix("open ")
      Editors.open(number, Process.pid(), path)
      _ = tasks.sleep(if path.ends_with("/slow") { 3s } else { 100ms })
      if number == 1 and path.ends_with("/crash-once") { return 3 }
      if path.ends_with("/never") { continue }

      io.write_stdout("opened {path}\n")
      if path.ends_with("/quit") { return 0 }
    }
  }

  0
}

// A file's name tells this editor what to do with it. It accepts any name that isn't in here, and
// keeps that file open.
fn edit_by_name(number: Int) -> u8 {
  var input = io.stdin()
  while input.read_line() is some(line) {
    request = line.utf8_lossy().trim_prefix("open ")
    path = request.cut('\t').0
    name = path.cut_last('/').1 else path
    if name == "poison" { return 3 }
    if name == "ignored" { return 0 }
    if name == "unanswered" { continue }

    // flaky-1-2 crashes the first and second copies after a moment. Any other takes it and quits.
    // fatal-1-2 takes their owners with them, so that nobody notes the failure.
    is_flaky = name.starts_with("flaky") or name.starts_with("fatal")
    if is_flaky and name.split('-').has("{number}") {
      _ = tasks.sleep(2s)
      if name.starts_with("fatal") { _ = ProcessControl.signal(Process.identity().parent, :kill) }
      return 3
    }

    if name == "huge" {
      io.write_stdout("refused {path}\tit's too large\n")
      continue
    }

    if name == "no" {
      io.write_stdout("refused {path}\n")
      continue
    }

    if name == "crlf" {
      io.write_stdout("opened {path}\r\nclosed {path}\r\n")
      continue
    }

    if name == "no-newline" {
      io.write_stdout("opened {path}")
      return 0
    }

    // wordy-N-M is refused in a line of N bytes and then a false answer, written M bytes at a time.
    if name.split('-').list() is ["wordy", size, piece] {
      start = "refused {path}\t".pad_end(size.to_int() else 0, 'x')
      for part in "{start}opened /here/a/huge\n".bytes.chunks(piece.to_int() else 1) {
        io.write_stdout(part)
        _ = tasks.sleep(1ms)
      }

      continue
    }

    // Its chatter comes first, and then half of its answer.
    if name == "chatty" {
      io.write_stdout("loading\nopened {path[..5]}")
      _ = tasks.sleep(1s)
      io.write_stdout("{path[5..]}\nclosed /here/a/other\n")
      continue
    }

    Editors.open(number, Process.pid(), request)
    io.write_stdout("opened {path}\n")
    if name is "brief" | "quit" | "crash" { _ = tasks.sleep(10s) }
    if name == "brief" { io.write_stdout("closed {path}\n") }
    if name == "quit" or is_flaky { return 0 }
    if name == "crash" { return 3 }
  }

  0
}
