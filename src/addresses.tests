test "an address's path is all that follows an empty host or localhost" {
  (host, path) = (each("", "localhost"), each("/", "/w/a.c", "//w/../src/", "/file:///a"))
  expect name_in("file://{host}{path}") == path
}

test "an address fails if its host isn't empty or localhost" {
  host = each("elsewhere", "LOCALHOST", "localhost:80", "localhost.", "me@localhost", "127.0.0.1")
  expect name_in("file://{host}/w/a.c") fails Problem.other_host
  expect name_in("file://{each("%6Cocalhost", "%2F", ".", " ")}/w/a.c") fails Problem.other_host
}

test "an address with no path fails" {
  expect name_in("file://{each("", "a.c", "localhost", "localhost%2Fa.c")}") fails Problem.no_path
}

test "a percent sign and two hexadecimal digits stand for a byte, and are read once" {
  (typed, name) = each(
    ("my%20notes.txt", "my notes.txt"),
    ("caf%C3%A9", "café"),
    ("caf%c3%a9", "café"),
    ("a%2520b", "a%20b"),
    ("%2500", "%00"),
    ("%%341", "%41"),
    ("a%2Fb%0A", "a/b\n"),
  )
  expect name_in("file:///{typed}") == "/{name}"
}

test "all of an address's path but its percent escapes stands for itself" {
  name = each("100%", "%2", "%2x", "%x2", "%+1", "%-1", "%é", "%%", "c++#1?", "a b\\", "café")
  expect name_in("file:///{name}") == "/{name}"
}

test "a path with %00 fails" {
  expect name_in("file:///{each("a.c%00", "%00/a.c", "%%00", "%2%000")}") fails Problem.zero_byte
}

test "a byte is the same whether or not it's encoded, even as a part of a character" {
  expect name_in("file:///%FF") == system.decode_file_name(['/', 0xff])
  expect name_in("file:///caf{system.decode_file_name([0xc3])}%A9") == "/café"

  // These are the bytes of the character that stands for the byte 255 in a name.
  expect system.raw_name_bytes(name_in("file:///%F4%8F%BB%BF")) == ['/', 0xf4, 0x8f, 0xbb, 0xbf]
}

test "an argument that isn't an address is never decoded" {
  name = each("my%20notes.txt", "/%41%00", "file:a.c", "file:/%41", "FILE:///%41", "./file:///%41")
  expect name_in(name) == name and not is_address(name)
}

type Spelling = raw | lower_case | upper_case

test "any path comes back from its address, however that's spelled" (parts: List<(u8, Spelling)>) {
  var path: List<u8> = ['/'], address = copy "file:///".bytes
  for (byte, spelling) in parts {
    path.push(byte)
    escape = "%{byte.hex(2)}"
    match spelling {
      :raw if byte != '%' => address.push(byte)
      :upper_case => address.extend(escape.upper_ascii())
      else => address.extend(escape.lower_ascii())
    }
  }

  argument = system.decode_file_name(address)
  if path.has(0) {
    expect name_in(argument) fails Problem.zero_byte
  } else {
    expect system.raw_name_bytes(name_in(argument)) == path
  }
}
