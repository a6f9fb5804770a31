fn file(request: Str, index: Int, path: Str, strikes: u8? = none) -> Entry {
  Entry { ticket: Ticket { request, index }, path, answer: none, strikes }
}

fn backlog_of(entries: [Entry]) -> Backlog {
  var backlog = Backlog.new()
  for entry in entries { backlog.add(entry) }
  backlog
}

// Returns the paths that can be sent now, if every launch is there but the one called "gone".
fn Backlog.send(edit self) -> List<Text> {
  var paths = List<Text>()
  while @next(Set.of(["first", "second"]), Clock.monotonic()) is some(entry) {
    paths.push(entry.path)
  }

  paths
}

test "files go one at a time from a failure until none is left, and then all at once again" {
  (a, b) = (file("first", 0, "/a", 0), file("second", 0, "/b"))
  var backlog = backlog_of([a, file("gone", 0, "/x", 0), b])
  expect backlog.send() == ["/a"] and backlog.send() == []

  backlog.settle(a.ticket)
  expect backlog.send() == ["/b"]

  backlog.settle(b.ticket)
  expect backlog.send() == []
  for index, path in ["/c", "/d"] { backlog.add(file("second", index + 1, path)) }
  expect backlog.send() == ["/c", "/d"]
}

test "a failure with two files unanswered is blamed on neither, and both are tried alone next" {
  var backlog = backlog_of([file("first", 0, "/a"), file("second", 0, "/b")])
  _ = backlog.send()
  untried = Strikes { index: 0, count: 0 }
  expect backlog.blame(each(true, false))
    == Blame { strikes: Map.of_pairs([("first", untried), ("second", untried)]), failed: [] }
}

test "a file's third strike fails each request for it, and no other" {
  (bad, again) = (file("first", 0, "/bad", 2), file("second", 1, "/bad", 0))
  var backlog = backlog_of([bad, file("second", 0, "/a", 0), again])
  _ = backlog.send()
  expect backlog.blame(each(true, false)).failed == [bad.ticket, again.ticket]
}
