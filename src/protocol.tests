expect open_line("/a b/é.c") == "open /a b/é.c\n".bytes
expect open_line("/a\nopen /b\\") == "open /a\\0012open /b\\0134\n".bytes
expect open_line(system.decode_file_name([0xff])) == concat(["open ", [0xff], "\n"])
expect open_line("/a", Place { line: 12, column: 3 }) == "open /a\t12\t3\n".bytes
expect open_line("/a\t12\t3") == "open /a\\001112\\00113\n".bytes

expect escape("a\u{2028}b") == `a\0342\0200\0250b`.bytes
expect escape("a\u{2029}b") == `a\0342\0200\0251b`.bytes
expect escape("a\u{9b}b") == `a\0302\0233b`.bytes
expect escape(['a', 226, 194, 133, 'b']) == concat(["a", [226], `\0302\0205b`])
expect escape("aÅ\u{a0}\u{2027}b") == "aÅ\u{a0}\u{2027}b".bytes
expect escape(['a', 133, 'b']) == ['a', 133, 'b']

expect parse("opened /a b ") == :opened("/a b ")
expect parse("closed /a") == :closed("/a")
expect parse("refused /a b\ttoo large") == :refused("/a b", "too large")
expect parse("refused /a") == :refused("/a", "no reason was given")
expect parse("opened /a\t12\t3") is some(:misread("/a", Place { line: 12, column: 3 }, _))
expect parse("opened") is none
expect parse("starting up") is none

// Reads escapes as `printf %b` does.
fn unescape(escaped: [u8]) -> List<u8> {
  var bytes = List<u8>(), at = 0
  while at < escaped.size {
    if escaped[at] == '\\' {
      bytes.push(u8(escaped[at + 1..at + 5].parse_digits(8) else panic("it isn't octal")))
      at += 5
    } else {
      bytes.push(escaped[at])
      at += 1
    }
  }

  bytes
}

test "an application can read any name, and is understood when it repeats it" (bytes: List<u8>) {
  path = system.decode_file_name(bytes)
  line = open_line(path)
  sent = line[5..line.size - 1]
  expect unescape(sent) == bytes
  expect parse(concat(["opened ", sent])) == :opened(name_of(path))
  expect parse(concat(["refused ", sent, "\tno"])) == :refused(name_of(path), "no")
}
