// The lines that an owner and its application exchange. README.md describes them.
import system
import ./places { Place }

// What an application says. Each `name` is a path as `open_line` wrote it.
pub type Message =
  | opened(name: Text)
  | closed(name: Text)
  | refused(name: Text, reason: Text)
  // An older application's answer, which has taken the place for a part of the name.
  | misread(name: Text, place: Place, reason: Text)

// The character that begins at `at`, if it's UTF-8 of up to three bytes. What comes before doesn't
// matter, since a reader starts afresh after bytes that aren't UTF-8.
spec fn code_point_at(bytes: [u8], at: Int) -> Int? {
  match (bytes.get(at), bytes.get(at + 1), bytes.get(at + 2)) {
    (some(a), _, _) if a < 0x80 => a
    (some(a), some(b), _) if 0xc2 <= a < 0xe0 and b / 64 == 2 => a % 32 * 64 + b % 64
    (some(a), some(b), some(c)) if a / 16 == 14 and b / 64 == 2 and c / 64 == 2 => {
      code = a % 16 * 4096 + b % 64 * 64 + c % 64
      if code >= 0x800 { code } else { none }
    }
    else => none
  }
}

// These include every character that Unicode ends a line at.
spec fn has_control_at(bytes: [u8], at: Int) -> Bool {
  code_point_at(bytes, at) is some(code)
    and (code < 0x20 or 0x7f <= code <= 0x9f or code == 0x2028 or code == 0x2029)
}

spec fn is_plain(bytes: [u8]) -> Bool {
  every at, byte in bytes { not has_control_at(bytes, at) and byte != '\\' }
}

// How an application reads a name, as README.md says.
spec fn read_back(line: [u8]) -> [u8] {
  first = line.first() else return []
  if first == '\\' and line.size >= 5 and line[1] == '0' {
    [u8.wrap((line[2] - '0') * 64 + (line[3] - '0') * 8 + (line[4] - '0'))] + read_back(line[5..])
  } else {
    [first] + read_back(line[1..])
  }
}

spec fn has_whole_escapes(line: [u8]) -> Bool {
  every at, byte in line { byte != '\\' or at + 5 <= line.size }
}

proof fn reads_in_parts(start: [u8], rest: [u8]) {
  require has_whole_escapes(start)
  claim read_back(start + rest) == read_back(start) + read_back(rest)

  if start.size > 0 {
    size = if start[0] == '\\' and start[1] == '0' { 5 } else { 1 }
    reads_in_parts(start[size..], rest)
  }
}

// Returns the size of the control character that these bytes begin with, or else 0.
fn control_size(bytes: [u8]) -> Int {
  claim (result > 0) == has_control_at(bytes, 0)

  match bytes {
    [0..=0x1f | 0x7f, ..] => 1
    [0xc2, 0x80..=0x9f, ..] => 2        // U+0080 to U+009F
    [0xe2, 0x80, 0xa8 | 0xa9, ..] => 3  // U+2028 and U+2029
    else => 0
  }
}

// Writes each byte of a control character or a backslash in octal, in the form that `printf %b`
// reads.
pub fn escape(bytes: [u8]) -> List<u8> {
  claim every at in 0..result.size { not has_control_at(result, at) }
  claim if is_plain(bytes) { result == bytes }

  // The name can be read back, so no two files are written alike.
  claim read_back(result) == bytes

  var escaped = List<u8>(), control_end = 0
  for at, byte in bytes {
    invariant has_whole_escapes(escaped) and read_back(escaped) == bytes[..at]
    invariant if is_plain(bytes) { escaped == bytes[..at] and control_end <= at }

    // No control character has been written, and the bytes that are left can't complete one.
    invariant every done in 0..escaped.size { not has_control_at(escaped + bytes[at..], done) }

    spec before = escaped
    control_end = max(control_end, at + control_size(bytes[at..]))
    if at < control_end or byte == '\\' {
      escaped.extend(['\\', '0', '0' + byte / 64, '0' + byte / 8 % 8, '0' + byte % 8])
    } else {
      escaped.push(byte)
    }

    proof reads_in_parts(before, escaped[before.size..])
  }

  escaped
}

// Returns a path's bytes as they appear in a line.
pub fn field(path: Str) -> List<u8> { escape(system.raw_name_bytes(path)) }

// Returns the name by which the application's messages refer to `path`.
pub fn name_of(path: Str) -> Text { system.decode_file_name(field(path)) }

// Returns what follows the path in a line about a request.
pub fn place_fields(place: Place?) -> Text {
  claim result.is_empty() == (place is none)
  claim place is none or result.starts_with("\t")

  Place { line, column } = place else return ""
  "\t{line}\t{column}"
}

// Returns the line that asks the application to open `path`.
pub fn open_line(path: Str, place: Place? = none) -> List<u8> {
  // Whatever a file is called, its request is exactly one line.
  claim result.size > 0 and result[result.size - 1] == '\n'
  claim every at in 0..result.size - 1 {
    not has_control_at(result, at) or result[at] == '\t' and at >= 5 + field(path).size
  }

  // That line asks for this file, and then has this place and nothing more.
  claim result.starts_with("open ")
    and read_back(result[5..5 + field(path).size]) == system.raw_name_bytes(path)
  claim result[5 + field(path).size..result.size - 1] == place_fields(place).bytes

  var line: List<u8> = ['o', 'p', 'e', 'n', ' ']
  line.extend(field(path))
  line.extend(place_fields(place))
  line.push('\n')
  line
}

// Returns none for a line that isn't a message, since an application may print other things.
pub fn parse(line: [u8]) -> Message? {
  text = system.decode_file_name(line)
  (verb, some(rest)) = text.cut(' ') else return none
  match verb {
    "opened" => if rest.cut('\t') is (name, some(fields))
        and split_place(fields) is some((place, none)) {
      :misread(name, place, "the application doesn't understand places")
    } else {
      :opened(rest)
    }
    // If this repeats a place it closes nothing, since no file's name has a tab in it here.
    "closed" => :closed(rest)
    "refused" => {
      (name, reason) = rest.cut('\t')
      :refused(name, reason else "no reason was given")
    }
    else => none
  }
}

// Reads a place from the first two of these fields, and returns it with any others.
pub fn split_place(fields: Str) -> (Place, Str?)? {
  (line, some(after_line)) = fields.cut('\t') else return none
  (column, rest) = after_line.cut('\t')
  (Place { line: try places.position(line), column: try places.position(column) }, rest)
}
