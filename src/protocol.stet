// The lines that an owner and its application exchange. README.md describes them.
import system
import ./places { Place }

// What an application says. Each `name` is a path as `open_line` wrote it.
pub type Message =
  | opened(name: Text)
  | closed(name: Text)
  | refused(name: Text, reason: Text)
  // An older application's answer, which has taken the place for a part of the name.
  | misread(name: Text, place: Place, reason: Text)

spec fn is_control(byte: u8) -> Bool { byte < 32 or byte == 127 }

// The character that begins at `at`, if it's UTF-8 of up to three bytes. What comes before doesn't
// matter, since a reader starts afresh after bytes that aren't UTF-8.
spec fn code_point_at(bytes: [u8], at: Int) -> Int? {
  match (bytes.get(at), bytes.get(at + 1), bytes.get(at + 2)) {
    (some(a), _, _) if a < 0x80 => a
    (some(a), some(b), _) if 0xc2 <= a < 0xe0 and b / 64 == 2 => a % 32 * 64 + b % 64
    (some(a), some(b), some(c)) if a / 16 == 14 and b / 64 == 2 and c / 64 == 2 => {
      code = a % 16 * 4096 + b % 64 * 64 + c % 64
      if code >= 0x800 { code } else { none }
    }
    else => none
  }
}

// These include every character that Unicode ends a line at.
spec fn has_control_at(bytes: [u8], at: Int) -> Bool {
  code_point_at(bytes, at) is some(code)
    and (code < 0x20 or 0x7f <= code <= 0x9f or code == 0x2028 or code == 0x2029)
}

// How a name is written.
spec fn written(bytes: [u8]) -> [u8] {
  last = bytes.last() else return []
  written(bytes[..bytes.size - 1]) + written_byte(last)
}

spec fn written_byte(byte: u8) -> [u8] {
  if is_control(byte) or byte == '\\' {
    ['\\', '0', u8('0' + byte / 64), u8('0' + byte / 8 % 8), u8('0' + byte % 8)]
  } else {
    [byte]
  }
}

// How an application reads one, as README.md says.
spec fn read_back(line: [u8]) -> [u8] {
  first = line.first() else return []
  if first == '\\' and line.size >= 5 and line[1] == '0' {
    [u8.wrap((line[2] - '0') * 64 + (line[3] - '0') * 8 + (line[4] - '0'))] + read_back(line[5..])
  } else {
    [first] + read_back(line[1..])
  }
}

proof fn reads_back(bytes: [u8], rest: [u8]) {
  claim read_back(written(bytes) + rest) == bytes + read_back(rest)

  if bytes.last() is some(last) {
    reads_back(bytes[..bytes.size - 1], written_byte(last) + rest)
    prove read_back(written_byte(last) + rest) == [last] + read_back(rest)
  }
}

// Writes each control character and backslash in octal, in the form that `printf %b` reads.
pub fn escape(bytes: [u8]) -> List<u8> {
  claim every at in 0..result.size { not has_control_at(result, at) }
  claim if bytes.all(byte => not is_control(byte) and byte != '\\') { result == bytes }

  // The name can be read back, so no two files are written alike.
  claim read_back(result) == bytes by { reads_back(bytes, []) }

  var escaped = List<u8>()
  for at, byte in bytes {
    invariant escaped == written(bytes[..at])

    if byte < ' ' or byte == 127 or byte == '\\' {
      escaped.extend(['\\', '0', '0' + byte / 64, '0' + byte / 8 % 8, '0' + byte % 8])
    } else {
      escaped.push(byte)
    }
  }

  escaped
}

// Returns a path's bytes as they appear in a line.
pub fn field(path: Str) -> List<u8> { escape(system.raw_name_bytes(path)) }

// Returns the name by which the application's messages refer to `path`.
pub fn name_of(path: Str) -> Text { system.decode_file_name(field(path)) }

// Returns what follows the path in a line about a request.
pub fn place_fields(place: Place?) -> Text {
  claim result.is_empty() == (place is none)
  claim place is none or result.starts_with("\t")

  Place { line, column } = place else return ""
  "\t{line}\t{column}"
}

// Returns the line that asks the application to open `path`.
pub fn open_line(path: Str, place: Place? = none) -> List<u8> {
  // Whatever a file is called, its request is exactly one line.
  claim result.size > 0 and result[result.size - 1] == '\n'
  claim every at in 0..result.size - 1 {
    not has_control_at(result, at) or result[at] == '\t' and at >= 5 + field(path).size
  }

  // That line asks for this file, and then has this place and nothing more.
  claim result.starts_with("open ")
    and read_back(result[5..5 + field(path).size]) == system.raw_name_bytes(path)
  claim result[5 + field(path).size..result.size - 1] == place_fields(place).bytes

  var line: List<u8> = ['o', 'p', 'e', 'n', ' ']
  line.extend(field(path))
  line.extend(place_fields(place))
  line.push('\n')
  line
}

// Returns none for a line that isn't a message, since an application may print other things.
pub fn parse(line: [u8]) -> Message? {
  text = system.decode_file_name(line)
  (verb, some(rest)) = text.cut(' ') else return none
  match verb {
    "opened" => if rest.cut('\t') is (name, some(fields))
        and split_place(fields) is some((place, none)) {
      :misread(name, place, "the application doesn't understand places")
    } else {
      :opened(rest)
    }
    // If this repeats a place it closes nothing, since no file's name has a tab in it here.
    "closed" => :closed(rest)
    "refused" => {
      (name, reason) = rest.cut('\t')
      :refused(name, reason else "no reason was given")
    }
    else => none
  }
}

// Reads a place from the first two of these fields, and returns it with any others.
pub fn split_place(fields: Str) -> (Place, Str?)? {
  (line, some(after_line)) = fields.cut('\t') else return none
  (column, rest) = after_line.cut('\t')
  (Place { line: try places.position(line), column: try places.position(column) }, rest)
}
