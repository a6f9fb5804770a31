fn read_lines(pieces: [Text]) -> List<Text> {
  var lines = Lines.new(), found = List<Text>()
  for piece in pieces {
    found.append(lines.add(piece).map(line => line.utf8_lossy()))
  }

  found
}

expect read_lines(["a\r\n\nb", "c\r", "\nd\r\r\nunfinished"]) == ["a", "", "bc", "d\r"]

test "a long line is read as soon as it's cut, and only once" {
  full = "x".repeat(65_536)
  expect read_lines([full]) == []
  expect read_lines([full, "y"]) == [full]
  expect read_lines([full, each("", "\r", "y", full + full), "\nnext\n"]) == [full, "next"]
}
