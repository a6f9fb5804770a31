// Reads addresses such as file:///home/ann/my%20notes.txt. README.md has the rules.
import system

const scheme = "file://"

table Problem | message: LogLine {
  other_host  | "an address's host has to be empty or localhost"
  no_path     | "the address has no path"
  zero_byte   | "a path can't hold %00"
}

Problem is Shown {
  fn text(self) -> LogLine { @message }
}

pub fn is_address(argument: Str) -> Bool { argument.starts_with(scheme) }

// The bytes that the rest of an address stands for, after its first `size`.
spec fn decoded_after(address: Str, size: Int) -> [u8] {
  system.raw_name_bytes(address[size..]).percent_decoded_leniently(false)
}

// Returns the path that an address stands for, and any other argument as it is.
pub fn name_in(argument: Str) -> Text {
  // Nothing but an address is ever decoded or refused.
  claim if not argument.starts_with("file://") { succeeds and result == argument }

  // An address on another host, or with no path, never gives a name.
  claim if succeeds and argument.starts_with("file://") {
    argument.starts_with("file:///") or argument.starts_with("file://localhost/")
  }

  // Any other gives the bytes of its path, decoded once, and fails only if one of them is zero.
  claim every start in ["file://", "file://localhost"] {
    if argument.starts_with(start + "/") {
      fails == decoded_after(argument, start.size).has(0)
        and if succeeds {
          system.raw_name_bytes(result) == decoded_after(argument, start.size)
        }
    }
  }

  rest = argument.strip_prefix(scheme) else return argument
  slash = rest.find('/') else fail Problem.no_path
  if rest[..slash] is not "" | "localhost" { fail Problem.other_host }

  // It's decoded as bytes, since a name needn't be UTF-8, and a character may be partly encoded.
  path = system.raw_name_bytes(rest[slash..]).percent_decode_lenient()
  if path.has(0) { fail Problem.zero_byte }
  system.decode_file_name(path)
}
