import system { FakeDisk }

// The working folder is /here.
fn disk() -> FakeDisk {
  var fake = FakeDisk.new()
  for name in ["a.c", "b.c", "src/c.c"] { fake.files["/here/{name}"] = [] }
  fake
}

with Fs, Disk, FileInfo, FileControl = disk()

fn show(wanted: Wanted) -> Text {
  place = wanted.place else return wanted.file.display()
  "{wanted.file.display()} at {place.line} {place.column}"
}

// Returns the files, and then the failures.
fn shown(arguments: [Str]) -> List<Text> {
  reading = read_with_goto(arguments)
  reading.wanted.map(show) + reading.failures.map(failure => "{failure}")
}

test "the text after a place is dropped, and a column that's missing or out of range is 1" {
  (argument, place) = each(
    ("a.c:12:3: error: expected ';'", "12 3"),
    ("a.c:4:#include \"../q/x.h\"", "4 1"),
    ("a.c:5:", "5 1"),
    ("a.c:6:42 apples", "6 1"),
    ("a.c:007", "7 1"),
    ("a.c:8:0", "8 1"),
    ("a.c:8::2", "8 1"),
    ("a.c:8:+2", "8 1"),
    ("a.c:8:2147483648", "8 1"),
    ("a.c:8:99999999999999999999999", "8 1"),
    ("a.c:2147483647:2147483647:5", "2147483647 2147483647"),
    ("a.c:000000000000000000000000000012:000000000000000000000000000003", "12 3"),
  )
  expect shown([argument]) == ["a.c at {place}"]
}

test "the text after a place may be longer than any name or path" {
  text = each("x", "x/", "é:1:").repeat(each(300, 10_000))
  expect shown(["a.c:9:{text}"]) == ["a.c at 9 1"]
}

test "+LINE gives the place for the next argument alone, which is a plain name" {
  expect shown(["+12", "a.c", "b.c", "+3:4", "new 10:30", "new.c"])
    == ["a.c at 12 1", "b.c", "new 10:30 at 3 4", "new.c"]
  expect shown(["+1", "+2", "+03:0", "a.c:4"]) == ["+2 at 1 1", "a.c:4 at 3 1"]
  expect read_with_goto(["a.c", each("+12", "+0", "+1:2")]) fails NoFileFollows { .. }
}

test "a name that exists is that file, and otherwise the longest FILE is taken" {
  for name in ["a.c:12", "+5", "t\t1\t2"] { io.save("./{name}", "") }
  expect shown(["a.c:12", "a.c:12:3", "a.c:13", "+5", "b.c", "t\t1\t2"])
    == ["a.c:12", "a.c:12 at 3 1", "a.c at 13 1", "+5", "b.c", "t\t1\t2"]
  expect shown(["+5:6", "b.c", "+5:6:7", "a.c:12:x"]) == ["b.c at 5 6", "+5 at 6 7", "a.c at 12 1"]
}

test "a dangling link exists, and a file's name with a slash after it doesn't" {
  file_details.make_symlink("nothing", "a.c:1")
  io.save("a.c:2:", "")
  expect shown(["a.c:1", "a.c:1:5", "a.c:2://"]) == ["a.c:1", "a.c:1 at 5 1", "a.c at 2 1"]
}

test "an argument that only resembles a place is a plain name" {
  name =
    each("new.c", "a.c:", "a.c:x", "a.c:1x", "a.c:-1", "a.c:١", ":12", "+", "+1:", "+1:x", "++1")
  expect shown([name]) == [name]
}

test "each failure names its argument, and doesn't stop the others" {
  file_details.make_symlink("src", "link")
  expect shown(["gone.c:3", "a.c:0", "a.c:2147483648", "src:1", "+0", "a.c:1", "+1", "link", "src"])
    == [
      "src",
      "handoff: gone.c:3: no such file. For a new one, put +LINE before its name",
      "handoff: a.c:0: a line has to be from 1 to 2147483647",
      "handoff: a.c:2147483648: a line has to be from 1 to 2147483647",
      "handoff: src:1: a folder has no lines",
      "handoff: \"+0 a.c:1\": a line has to be from 1 to 2147483647",
      "handoff: \"+1 link\": a folder has no lines",
    ]
}

test "an address is read as its path would be, alone or after a +LINE" {
  for name in ["a.c:12", "my notes"] { io.save("./{name}", "") }
  (typed, path) = each(
    ("a.c:13:3", "a.c:13:3"),
    ("a.c:12", "a.c:12"),
    ("a.c%3A1%32%3a%34", "a.c:12:4"),
    ("my%20notes:4: 100% done", "my notes:4: 100% done"),
    ("new%2520one", "new%20one"),
  )
  expected = shown(["/here/{path}", "+7:2", "/here/{path}"])
  expect expected.all(line => line.starts_with("/here/"))
  expect shown(["file:///here/{typed}", "+7:2", "file://localhost/here/{typed}"]) == expected
}

test "an address that fails is named as it was typed, and uses up its +LINE" {
  expect shown([
    "file://far/here/a.c:1", "file://localhost:12", "file:///here/a.c:1:%00", "file:///here/%41:1",
    "file:///here/sr%63:1", "+0", "file:///here/%61.c", "+3", "file://far/here/a.c", "b.c",
  ])
    == [
      "b.c",
      "handoff: file://far/here/a.c:1: an address's host has to be empty or localhost",
      "handoff: file://localhost:12: the address has no path",
      "handoff: \"file:///here/a.c:1:%00\": a path can't hold %00",
      "handoff: \"file:///here/%41:1\": no such file. For a new one, put +LINE before its name",
      "handoff: \"file:///here/sr%63:1\": a folder has no lines",
      "handoff: \"+0 file:///here/%61.c\": a line has to be from 1 to 2147483647",
      "handoff: \"+3 file://far/here/a.c\": an address's host has to be empty or localhost",
    ]
}

// What may stand between two colons, and its number if it's digits.
table Part | spelling: Str | number: Int? {
  nothing  | ""            | none
  word     | "4 é"         | none
  zero     | "0"           | 0
  seven    | "007"         | 7
  twelve   | "12"          | 12
  huge     | "2147483648"  | 2147483648
}

// Each part comes with whether the name that ends with it exists.
type Parts = List<(Part, Bool)> where it.size <= 5

test "--goto reads an argument as a model does that tries every FILE, from the shortest" (
  stem_exists: Bool,
  parts: Parts,
) {
  var argument = "f", is_there = stem_exists, expected: Text? = none
  if is_there { io.save("f", "") }
  for at, (part, will_exist) in parts {
    if part.number is some(line) {
      next = parts.get(at + 1)?.0.number else 0
      column = if 0 < next < 1 << 31 { next } else { 1 }
      if is_there {
        expected = if 0 < line < 1 << 31 { "{argument} at {line} {column}" } else { "fails" }
      } else if expected is none {
        expected = "fails"
      }
    }

    argument.add(":{part.spelling}")
    is_there = will_exist
    if is_there { io.save("./{argument}", "") }
  }

  [found] = shown([argument]) else panic("one argument has one outcome")
  expect (if found.starts_with("handoff: ") { "fails" } else { found })
    == if is_there { argument } else { expected else argument }
}
