// The lines that an owner and its application exchange. README.md describes them.
import system

// What an application says. Each `name` is a path as `open_line` wrote it.
pub type Message = opened(name: Text) | closed(name: Text) | refused(name: Text, reason: Text)

spec fn is_control(byte: u8) -> Bool { byte < 32 or byte == 127 }

// Writes each control character and backslash in octal, in the form that `printf %b` reads.
pub fn escape(bytes: [u8]) -> List<u8> {
  claim every byte in result { not is_control(byte) }
  claim if bytes.all(byte => not is_control(byte) and byte != '\\') { result == bytes }

  var escaped = List<u8>()
  for byte in bytes {
    if byte < ' ' or byte == 127 or byte == '\\' {
      escaped.extend(['\\', '0', '0' + byte / 64, '0' + byte / 8 % 8, '0' + byte % 8])
    } else {
      escaped.push(byte)
    }
  }

  escaped
}

// Returns a path's bytes as they appear in a line.
pub fn field(path: Str) -> List<u8> { escape(system.raw_name_bytes(path)) }

// Returns the name by which the application's messages refer to `path`.
pub fn name_of(path: Str) -> Text { system.decode_file_name(field(path)) }

// Returns the line that asks the application to open `path`.
pub fn open_line(path: Str) -> List<u8> {
  // Whatever a file is called, its request is exactly one line.
  claim result.size > 0 and result[result.size - 1] == '\n'
  claim every at in 0..result.size - 1 { not is_control(result[at]) }

  var line: List<u8> = ['o', 'p', 'e', 'n', ' ']
  line.extend(field(path))
  line.push('\n')
  line
}

// Returns none for a line that isn't a message, since an application may print other things.
pub fn parse(line: [u8]) -> Message? {
  text = system.decode_file_name(line)
  (verb, some(rest)) = text.cut(' ') else return none
  match verb {
    "opened" => :opened(rest)
    "closed" => :closed(rest)
    "refused" => {
      (name, reason) = rest.cut('\t')
      :refused(name, reason else "no reason was given")
    }
    else => none
  }
}
