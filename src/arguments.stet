// Reads the arguments that name files, which may be addresses or give places. README.md has the
// rules.
import cli
import file_details
import io
import system
import ./addresses
import ./origins { Origin }
import ./places { Place }

// Linux takes no longer path. Long text could otherwise cost a look at the disk for each colon.
const max_path_bytes = 4095

// A file to open.
pub data Wanted { file: Path, place: Place? = none, origin: Origin = :path }

pub data Reading { wanted: List<Wanted> = [], failures: List<LogLine> = [] }

// The last argument is a place for the next one.
pub data NoFileFollows { argument: Text }

table Problem | message: LogLine {
  no_file     | "no such file. For a new one, put +LINE before its name"
  bad_line    | "a line has to be from 1 to 2147483647"
  in_folder   | "a folder has no lines"
}

Problem is Shown {
  fn text(self) -> LogLine { @message }
}

// A place as it was typed. `column` is whatever stood where a column would, if anything did.
type Digits { line: Text, column: Text }

type Meaning = plain_name | place_for_next(Digits) | file_at(Text, Digits)

// Reads an argument that gives no place.
pub fn path_of(file: cli.File) -> Path {
  // An address is never taken for a relative path, even if it fails.
  claim if succeeds and file.text().starts_with("file://") {
    any addresses.name_in(asked) returned name {
      asked == file.text() and result == system.any_path(name)
    }
  }

  if not addresses.is_address(file.text()) { return file.path() }
  system.any_path(addresses.name_in(file.text()))
}

// Reads the arguments of a plain `open`. One that fails doesn't stop the others.
pub fn read_plain(files: [cli.File]) -> Reading {
  var reading = Reading {}
  for argument in files {
    origin = Origin.of_plain(argument.text())
    file = path_of(argument) catch e {
      reading.failures.push(origin.failure("{e}"))
      continue
    }

    reading.wanted.push(Wanted { file, origin })
  }

  reading
}

// Reads the arguments of `open --goto`. One that fails doesn't stop the others.
pub fn read_with_goto(arguments: [Str]) -> Reading {
  var reading = Reading {}, next = 0
  while next < arguments.size {
    argument = arguments[next]
    next += 1

    var origin = Origin.of_goto(argument)
    wanted = {
      var name = addresses.name_in(argument), digits: Digits? = none
      match meaning_of(name) {
        :plain_name => {}
        :place_for_next(given) => {
          following = arguments.get(next) else fail NoFileFollows { argument }
          next += 1
          origin = Origin.of_goto(following, place: argument)
          name = addresses.name_in(following)
          digits = given
        }
        :file_at(file, given) => {
          name = file
          digits = given
        }
      }

      file = system.any_path(name)
      Wanted { file, place: digits.map(given => place_in(file, given)), origin }
    } catch e {
      if e is NoFileFollows(last) { fail last }
      reading.failures.push(origin.failure("{e}"))
      continue
    }

    reading.wanted.push(wanted)
  }

  reading
}

fn meaning_of(argument: Str) -> Meaning {
  // A name that exists is never read as a place.
  claim if succeeds and result is not :plain_name { exists(argument) returned false }

  // FILE is the start of the argument. It exists, and no longer one that a path could be does.
  claim if succeeds and result is :file_at(file, _) {
    argument.starts_with(file) and exists(file) returned true
  }

  claim if succeeds and result is :file_at(file, _) {
    every size in file.size + 1..min(argument.size, 4096) {
      if has_line_at(argument, size) {
        any exists(name) returned false { name.bytes == argument.bytes[..size] }
      }
    }
  }

  if exists(argument) { return :plain_name }

  if argument.strip_prefix("+") is some(rest) {
    (line, column) = rest.cut(':')
    if is_number(line) and (column is none or column is some(digits) and is_number(digits)) {
      return :place_for_next(Digits { line, column: column else "" })
    }
  }

  var has_place = false
  for size in reverse 1..argument.size {
    if not has_line_at(argument, size) { continue }

    has_place = true
    if size <= max_path_bytes and exists(argument[..size]) {
      (line, rest) = argument[size + 1..].cut(':')
      column = (rest else "").cut(':').0
      return :file_at(argument[..size], Digits { line, column })
    }
  }

  if has_place { fail Problem.no_file }
  :plain_name
}

// Whether `:LINE` comes after the first `size` bytes, and then a colon or the end.
fn has_line_at(argument: Str, size: Int) -> Bool {
  argument[size] == ':' and is_number(argument.bytes[size + 1..].cut(':').0)
}

fn is_number(text: [u8]) -> Bool { not text.is_empty() and text.all(byte => byte.is_digit()) }

// A dangling link exists. A name that's too long doesn't, and a hit's text often makes one.
fn exists(name: Str) -> Bool {
  // A Path's final slash is ignored here, though only a folder can be named that way.
  needs_folder = name.ends_with("/")
  found = file_details.metadata(
    system.any_path(name),
    needs_folder,
  ) catch io.Error { reason: :invalid, .. } {
    return false
  }

  found is some(details) and (details.kind is :folder or not needs_folder)
}

fn place_in(file: Path, digits: Digits) -> Place {
  line = places.position(digits.line) else fail Problem.bad_line
  if io.stat(file)?.kind == :folder { fail Problem.in_folder }
  Place { line, column: places.position(digits.column) else 1 }
}
