import codec

expect open_line("/a b/é.c") == "open /a b/é.c\n".bytes
expect open_line("/a\nopen /b\\") == "open /a\\0012open /b\\0134\n".bytes
expect open_line(system.decode_file_name([0xff])) == concat(["open ", [0xff], "\n"])
expect open_line("/a", Place { line: 12, column: 3 }) == "open /a\t12\t3\n".bytes
expect open_line("/a\t12\t3") == "open /a\\001112\\00113\n".bytes

expect escape("a\u{2028}b") == `a\0342\0200\0250b`.bytes
expect escape("a\u{2029}b") == `a\0342\0200\0251b`.bytes
expect escape("a\u{9b}b") == `a\0302\0233b`.bytes
expect escape(['a', 226, 194, 133, 'b']) == concat(["a", [226], `\0302\0205b`])
expect escape("aÅ\u{a0}\u{2027}b") == "aÅ\u{a0}\u{2027}b".bytes
expect escape(['a', 133, 'b']) == ['a', 133, 'b']

expect parse("opened /a b ") == :opened("/a b ")
expect parse("closed /a") == :closed("/a")
expect parse("refused /a b\ttoo large") == :refused("/a b", "too large")
expect parse("refused /a") == :refused("/a", "no reason was given")
expect parse("opened /a\t12\t3") is some(:misread("/a", Place { line: 12, column: 3 }, _))
expect parse("opened") is none
expect parse("starting up") is none

// Reads escapes as `printf %b` does.
fn unescape(escaped: [u8]) -> List<u8> {
  var bytes = List<u8>(), at = 0
  while at < escaped.size {
    if escaped[at] == '\\' {
      bytes.push(u8(escaped[at + 1..at + 5].parse_digits(8) else panic("it isn't octal")))
      at += 5
    } else {
      bytes.push(escaped[at])
      at += 1
    }
  }

  bytes
}

test "an application can read any name, and is understood when it repeats it" (bytes: List<u8>) {
  path = system.decode_file_name(bytes)
  line = open_line(path)
  sent = line[5..line.size - 1]
  expect unescape(sent) == bytes
  expect parse(concat(["opened ", sent])) == :opened(name_of(path))
  expect parse(concat(["refused ", sent, "\tno"])) == :refused(name_of(path), "no")
}

// Control characters, their neighbors and their parts, which may join up into others.
const pieces: Str =
  "00 1f 20 5c 61 7f 80 85 9f a0 a8 a9 c2 c3 e2 f0 ff c285 e280 e281 e280a7 e280a8 e280a9 e280aa"

// Goes by characters, as README.md does.
fn plainly_escaped(bytes: [u8]) -> List<u8> {
  var escaped = List<u8>(), at = 0
  while at < bytes.size {
    (char, size) = bytes.decode_char(at) else ('?', 1)
    is_escaped = Int(char) is 0..=0x1f | 0x5c | 0x7f..=0x9f | 0x2028 | 0x2029
    for byte in bytes[at..at + size] {
      if is_escaped { escaped.extend("\\{Int(byte).to_radix(8, 4)}") } else { escaped.push(byte) }
    }

    at += size
  }

  escaped
}

test "just control characters and backslashes are escaped, whatever is beside them" (
  picks: List<u8>,
) {
  choices = pieces.words().map(hex => codec.from_hex(hex) else panic("it isn't hexadecimal"))
  bytes = picks.flat_map(pick => copy choices[Int(pick) % choices.size])
  expect field(system.decode_file_name(bytes)) == plainly_escaped(bytes)
}

test "every pair of bytes is escaped as the model says, alone or after U+2028's first byte" {
  for pair in 0..1 << 16 {
    bytes = concat([[0xe2], u16(pair).be_bytes()])
    expect escape(bytes) == plainly_escaped(bytes)
      and escape(bytes[1..]) == plainly_escaped(bytes[1..])
  }
}
