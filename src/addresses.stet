// Reads addresses such as file:///home/ann/my%20notes.txt. README.md has the rules.
import system

const scheme = "file://"

table Problem | message: LogLine {
  other_host  | "an address's host has to be empty or localhost"
  no_path     | "the address has no path"
  zero_byte   | "a path can't hold %00"
}

Problem is Shown {
  fn text(self) -> LogLine { @message }
}

pub fn is_address(argument: Str) -> Bool { argument.starts_with(scheme) }

// Returns the path that an address stands for, and any other argument as it is.
pub fn name_in(argument: Str) -> Text {
  rest = argument.strip_prefix(scheme) else return argument
  slash = rest.find('/') else fail Problem.no_path
  if rest[..slash] is not "" | "localhost" { fail Problem.other_host }

  // It's decoded as bytes, since a name needn't be UTF-8, and a character may be partly encoded.
  path = system.raw_name_bytes(rest[slash..]).percent_decode_lenient()
  if path.has(0) { fail Problem.zero_byte }
  system.decode_file_name(path)
}
